// How Dad decides what to do. He's given only what he heard, and uses no random numbers.
part dad_answers, dad_guesses, dad_memory, dad_other, dad_promises, dad_proofs

import ./dictionary { kind_of }
import ./house { Room, Thing }
import ./line { Heard }
import ./meaning { is_figure_of_speech, means, passes_over_whats_in }
import ./orders { Order, Verb }
import ./paraphrase { usual_words }
import ./reading { Gist, gist_of_usual }

// All that Dad knows, apart from the layout of his own house.
pub data Mind {
  room: Room = :hall,
  topics: List<Thing> = [],  // the things mentioned lately, newest first
  last_verb: Verb? = none,   // what he did on the turn before
  last_job: Order? = none,   // the last thing that he set out to search, tidy, fix or remember
  done: List<Order> = [],
  unfinished: Gist? = none,  // the instruction so far, while he asks for the rest
}

pub type Choice =
  | obey(Order)
  | guess(Guess)
  | refrain  // he heard "don't"
  | ask(Question)

pub type Question =
  | strange_word(Text)
  | muddle      // the words go against each other, or aren't in a sense that he knows
  | too_much    // more steps than he can take at once
  | other_what  // "the other one", when he can't tell which thing that is
  | which(List<Order>)

pub fn Choice.order(self) -> Order? {
  match self {
    :obey(order) => order
    :guess(guess) => guess.order
    :refrain | :ask(_) => none
  }
}

pub fn Mind.choose(self, heard: Heard) -> Choice {
  spec said = @spell_out(heard)

  // He asks about an "other" that stands for nothing, unless a "don't" or a strange word comes
  // first.
  claim (result == :ask(:other_what)) == (said.has("other") and meaning.is_usable(said))
  claim if said.has("other") { result.order() is none }

  // He obeys the order that the words mean, and no other, unless they could answer his question.
  claim if not said.has("other") and not @could_be_answer(said) {
    every order: Order {
      if means(said, order, @room) {
        result == response(order, said, heard.crackled)
      } else {
        result != :obey(order)
      }
    }
  }

  // If they could, he obeys what they mean after the words that he asked about, and nothing else.
  claim if not said.has("other") and @could_be_answer(said) and @unfinished is some(start) {
    every earlier: List<Text>, order: Order {
      if meaning.sums_up(start.as_asked(), earlier) and meaning.is_usable(earlier) {
        if means(earlier + said, order, @room) {
          result == response(order, start.words + said, heard.crackled)
        } else {
          result != :obey(order)
        }
      }
    }
  }

  // He never obeys a figure of speech that he heard whole, in one line or in parts.
  claim if result is :obey(order) and not heard.crackled {
    not is_figure_of_speech(@words_so_far(said), order)
  }

  // Nor does he obey another order in place of a "what's in".
  claim if result is :obey(order) { not passes_over_whats_in(@words_so_far(said), order) }

  // He never guesses at a whole line.
  claim if not heard.crackled { result is not :guess(_) }

  // He holds back if and only if he hears a "don't", and never goes against a verb, room or name.
  claim (result == :refrain) == any word in said { word is "dont" | "not" | "never" }
  claim if result.order() is some(order) { meaning.agrees_with(said, order) }

  // He never acts on a line with a word that he doesn't know, whether or not it crackled. He asks
  // about such a word as you typed it, unless there's a "don't" too, and about no other.
  spec has_strange_word = any word in said { kind_of(word) == :strange }
  claim if has_strange_word { result is :refrain | :ask(:strange_word(_)) }
  claim if result is :ask(:strange_word(word)) {
    any usual in said {
      kind_of(usual) == :strange and word == paraphrase.as_typed(usual, heard.words)
    }
  }

  // He doesn't make up a verb if he heard one that would do.
  claim if result is :guess(guess) and not @is_scrap_of_answer(said) {
    meaning.could_complete(said, guess.order)
  }

  // A guess at an answer keeps to the words that he asked about, as well as to the answer's own.
  claim if result is :guess(guess) and @is_scrap_of_answer(said) and @unfinished is some(start) {
    every earlier: List<Text> {
      if meaning.sums_up(start.as_asked(), earlier) and meaning.is_usable(earlier) {
        meaning.could_complete(earlier + said, guess.order)
      }
    }
  }

  gist = @gist_of(heard)
  proof line_is_read_as_it_means(self, gist, said)
  proof scraps_are_read_with_the_question(self, gist, said)
  proof guess_completes_the_words(self, gist, said)
  proof if @unfinished is some(start) {
    answer_is_read_with_the_question(self, start.as_asked(), gist, said)
  }

  if gist.is_negative { return :refrain }
  if gist.strange_word is some(word) {
    return :ask(:strange_word(paraphrase.as_typed(word, heard.words)))
  }

  // An "other" that stands for a thing has been spelled out by now.
  if gist.keywords.has("other") { return :ask(:other_what) }

  instruction = @instruction_so_far(gist)
  if instruction.plain_order(@room) is some(order) {
    if instruction.passes_over_whats_in(order) { return :ask(:muddle) }
    if not heard.crackled and instruction.is_figure_of_speech(order) { return :ask(:muddle) }
    return :obey(order)
  }

  // Words that give an order by themselves, such as "kitchen", may be what's left of a new one.
  basis = if gist.plain_order(@room) is none { instruction } else { gist }

  // The check above needs a whole order. This one is for "tidy the tin and what's in it?", where he
  // mustn't ask or guess which tin, since the "what's in" would go unanswered with either.
  if basis.options().all(order => basis.passes_over_whats_in(order)) { return :ask(:muddle) }
  if heard.crackled and @guess_minding_stairs(basis) is some(guess) { return :guess(guess) }
  :ask(question_about(instruction))
}

// To obey, unless that would pass over a "what's in", or the words are a figure of speech and none
// was lost.
spec fn response(order: Order, words: [Text], crackled: Bool) -> Choice {
  if passes_over_whats_in(words, order) or (is_figure_of_speech(words, order) and not crackled) {
    :ask(:muddle)
  } else {
    :obey(order)
  }
}

pub fn Mind.gist_of(self, heard: Heard) -> Gist { gist_of_usual(@spell_out(heard)) }

fn question_about(gist: Gist) -> Question {
  options = gist.options()

  // An order such as "wait" has no missing part to ask for.
  if options is [] | [:look | :repeat | :read | :wait | :tea | :chat] { return :muddle }
  :which(options)
}
