// How Dad decides what to do. He's given only what he heard, and uses no random numbers.
part dad_promises

import ./dictionary { kind_of }
import ./house { Room, Thing }
import ./line { Heard }
import ./meaning { is_figure_of_speech, means, passes_over_whats_in }
import ./orders { Order, Verb }
import ./paraphrase { usual_words }
import ./reading { Gist, gist_of_usual }

const max_topics = 3

// All that Dad knows, apart from the layout of his own house.
pub data Mind {
  room: Room = :hall,
  topics: List<Thing> = [],  // the things mentioned lately, newest first
  last_verb: Verb? = none,   // what he did on the turn before
  last_job: Order? = none,   // the last thing that he set out to search, tidy, fix or remember
  done: List<Order> = [],
  unfinished: Gist? = none,  // the instruction so far, while he asks for the rest
}

pub type Choice =
  | obey(Order)
  | guess(Guess)
  | refrain  // he heard "don't"
  | ask(Question)

pub type Question =
  | strange_word(Text)
  | muddle      // the words go against each other, or aren't in a sense that he knows
  | too_much    // more steps than he can take at once
  | other_what  // "the other one", when he can't tell which thing that is
  | which(List<Order>)

pub data Guess { order: Order, verb_from: Source, target_from: Source }

// Where Dad gets part of an instruction from. He trusts the earlier ones more.
pub type Source = heard | conversation | habit | nearby | retry | elsewhere

pub fn Choice.order(self) -> Order? {
  match self {
    :obey(order) => order
    :guess(guess) => guess.order
    :refrain | :ask(_) => none
  }
}

// What Dad does with a thing if he's left to himself.
pub table habit(thing: Thing) -> Verb {
  :winter_coat or :top_shelf or :biscuit_tin or :green_folder                      => :search
  :pine_chest or :blue_bucket or :small_suitcase or :wooden_crate                  => :search
  :best_coat or :top_drawer or :bottom_shelf or :coffee_tin or :biscuit_jar        => :tidy
  :green_cabinet or :grey_folder or :pine_wardrobe or :oak_chest or :red_toolbox   => :tidy
  :small_trunk or :plastic_crate or :wooden_tub                                    => :tidy
  :bottom_drawer or :coffee_jar or :grey_cabinet or :oak_wardrobe or :blue_toolbox => :fix
  :red_bucket or :big_trunk or :big_suitcase or :plastic_tub                       => :fix
}

pub fn Mind.choose(self, heard: Heard) -> Choice {
  spec said = @spell_out(heard)

  // He asks about an "other" that stands for nothing, unless a "don't" or a strange word comes
  // first.
  claim (result == :ask(:other_what)) == (said.has("other") and meaning.is_usable(said))
  claim if said.has("other") { result.order() is none }

  // He obeys the order that the words mean, and no other, unless they could answer his question.
  claim if not said.has("other") and not @could_be_answer(said) {
    every order: Order {
      if means(said, order, @room) {
        result == response(order, said, heard.crackled)
      } else {
        result != :obey(order)
      }
    }
  }

  // If they could, he obeys what they mean after the words that he asked about, and nothing else.
  claim if not said.has("other") and @could_be_answer(said) and @unfinished is some(start) {
    every earlier: List<Text>, order: Order {
      if meaning.sums_up(start.as_asked(), earlier) and meaning.is_usable(earlier) {
        if means(earlier + said, order, @room) {
          result == response(order, start.words + said, heard.crackled)
        } else {
          result != :obey(order)
        }
      }
    }
  }

  // He never obeys a figure of speech that he heard whole, in one line or in parts.
  claim if result is :obey(order) and not heard.crackled {
    not is_figure_of_speech(@words_so_far(said), order)
  }

  // Nor does he obey another order in place of a "what's in".
  claim if result is :obey(order) { not passes_over_whats_in(@words_so_far(said), order) }

  // He never guesses at a whole line.
  claim if not heard.crackled { result is not :guess(_) }

  // He holds back if and only if he hears a "don't", and never goes against a verb, room or name.
  claim (result == :refrain) == any word in said { word is "dont" | "not" | "never" }
  claim if result.order() is some(order) { meaning.agrees_with(said, order) }

  // He never acts on a line with a word that he doesn't know, whether or not it crackled. He asks
  // about such a word as you typed it, unless there's a "don't" too, and about no other.
  spec has_strange_word = any word in said { kind_of(word) == :strange }
  claim if has_strange_word { result is :refrain | :ask(:strange_word(_)) }
  claim if result is :ask(:strange_word(word)) {
    any usual in said {
      kind_of(usual) == :strange and word == paraphrase.as_typed(usual, heard.words)
    }
  }

  // He doesn't make up a verb if he heard one that would do.
  claim if result is :guess(guess) and not @is_scrap_of_answer(said) {
    meaning.could_complete(said, guess.order)
  }

  // A guess at an answer keeps to the words that he asked about, as well as to the answer's own.
  claim if result is :guess(guess) and @is_scrap_of_answer(said) and @unfinished is some(start) {
    every earlier: List<Text> {
      if meaning.sums_up(start.as_asked(), earlier) and meaning.is_usable(earlier) {
        meaning.could_complete(earlier + said, guess.order)
      }
    }
  }

  gist = @gist_of(heard)
  proof meaning.plain_order_is_the_meaning(gist, said, @room)
  prove every order: Order { gist.allows(order) == meaning.agrees_with(said, order) }
  proof if @unfinished is some(start) and gist.plain_order(@room) is some(order) {
    meaning.answers_are_told_from_instructions(gist, said, start.as_asked(), order, @room)
  }

  if gist.is_negative { return :refrain }
  if gist.strange_word is some(word) {
    return :ask(:strange_word(paraphrase.as_typed(word, heard.words)))
  }

  if gist.keywords.has("other") { return :ask(:other_what) }

  instruction = @instruction_so_far(gist)
  proof if @unfinished is some(start) and @could_be_answer(said) {
    prove every earlier: List<Text>, order: Order {
      if meaning.sums_up(start.as_asked(), earlier) and meaning.is_usable(earlier) {
        (instruction.plain_order(@room) == order) == means(earlier + said, order, @room)
      }
    } by {
      meaning.gists_add_up(start.as_asked(), earlier, gist, said)
      meaning.plain_order_is_the_meaning(gist.after(start.as_asked()), earlier + said, @room)
    }
  }

  if instruction.plain_order(@room) is some(order) {
    if instruction.passes_over_whats_in(order) { return :ask(:muddle) }
    if not heard.crackled and instruction.is_figure_of_speech(order) { return :ask(:muddle) }
    return :obey(order)
  }

  // Words that give an order by themselves, such as "kitchen", may be what's left of a new one.
  basis = if gist.plain_order(@room) is none { instruction } else { gist }
  proof scraps_are_read_with_the_question(self, gist, said)
  proof guess_completes_the_words(self, gist, said)
  proof if @unfinished is some(start) and @is_scrap_of_answer(said) {
    prove every earlier: List<Text> {
      if meaning.sums_up(start.as_asked(), earlier)
          and meaning.is_usable(earlier)
          and @best_guess(basis) is some(guess) {
        meaning.could_complete(earlier + said, guess.order)
      }
    }
  }

  if basis.options().all(order => basis.passes_over_whats_in(order)) { return :ask(:muddle) }
  if heard.crackled and @best_guess(basis) is some(guess) { return :guess(guess) }
  :ask(question_about(instruction))
}

// To obey, unless that would pass over a "what's in", or the words are a figure of speech and none
// was lost.
spec fn response(order: Order, words: [Text], crackled: Bool) -> Choice {
  if passes_over_whats_in(words, order) or (is_figure_of_speech(words, order) and not crackled) {
    :ask(:muddle)
  } else {
    :obey(order)
  }
}

// These words, after those of any earlier parts of the same instruction.
pub spec fn Mind.words_so_far(self, said: [Text]) -> [Text] {
  if @could_be_answer(said) and @unfinished is some(start) { start.words + said } else { said }
}

// Whether he has a question open, and these words aren't a new instruction in their own right.
pub spec fn Mind.could_be_answer(self, said: [Text]) -> Bool {
  @unfinished is some(start)
    and not meaning.is_new_instruction(said, start.as_asked().options(), @room)
}

// Whether the words fit his question, and are no instruction by themselves.
pub spec fn Mind.is_scrap_of_answer(self, said: [Text]) -> Bool {
  @is_fitting_answer(said) and every order: Order { not means(said, order, @room) }
}

// The line in his usual words, with the name and any verb that "other" stands for.
pub fn Mind.spell_out(self, heard: Heard) -> List<Text> {
  spec usual = usual_words(heard.words)

  // No word but "other" is ever dropped, and a line without it is left as it is.
  claim every word in usual { word == "other" or result.has(word) }
  claim if not usual.has("other") or @job_for_other(usual) is none { result == usual }

  // Otherwise he adds the partner's name, and the last job's verb only if you gave none.
  claim if usual.has("other") and @job_for_other(usual) is some(job) and job.thing() is some(last) {
    result.has(last.partner().adjective)
      and result.has(last.partner().noun)
      and (result.has(job.verb().name)
        or @unfinished is not none
        or not meaning.lacks_a_verb(usual))
      and not result.has("other")
      and every word in result {
        usual.has(word)
          or last.partner().is_called(word)
          or (meaning.lacks_a_verb(usual)
            and (word == job.verb().name or (@unfinished is some(start) and start.words.has(word))))
      }
  }

  said = usual_words(heard.words)
  if not said.has("other") { return said }
  job = @job_for_other(said) else return said
  partner = job.thing()?.partner() else return said
  named = with_name(said, partner)

  // With a verb, it's a whole new instruction, so it has to bring any earlier parts along. They may
  // have an "other" that he had to ask about.
  so_far = @instruction_so_far(gist_of_usual(named)).words.filter(word => word != "other")
  prove every word in named { so_far.has(word) }
  prove every word in so_far {
    word != "other" and (named.has(word) or (@unfinished is some(start) and start.words.has(word)))
  }

  prove job.verb().name != "other"
  prove every verb: Verb {
    not verb.has_word(partner.adjective) and not verb.has_word(partner.noun)
  }

  prove kind_of(partner.adjective) == :keyword and kind_of(partner.noun) == :keyword
  prove meaning.lacks_a_verb(named) == meaning.lacks_a_verb(said)
  prove if meaning.lacks_a_verb(so_far) { meaning.lacks_a_verb(named) }
  proof meaning.gist_shows_what_is_missing(gist_of_usual(so_far), so_far)
  if gist_of_usual(so_far).has_no_verb() { [Text(job.verb().name)] + so_far } else { named }
}

// His last job, unless he's asking about things in a way that leaves "other" in doubt.
fn Mind.job_for_other(self, said: [Text]) -> Order? {
  claim result is none or (result == @last_job and result?.thing() is not none)
  claim if @last_job?.thing() is some(last) {
    (result is not none)
      == (said.has(last.noun)
        or @unfinished is none
        or (@unfinished is some(start) and meaning.leaves_other_clear(start.options(), last)))
  }

  last = try @last_job?.thing()
  asked = @unfinished?.options() else return @last_job
  things = asked.filter_map(order => order.thing())
  is_clear = if things.is_empty() {
    not asked.is_empty()  // Only "The other what, love?" can leave him with no options.
  } else {
    things.has(last) and (things.has(last.partner()) or things.all(thing => thing == last))
  }

  if is_clear or said.has(last.noun) { @last_job } else { none }
}

// Puts both words of the thing's name in place of each "other".
fn with_name(said: [Text], thing: Thing) -> List<Text> {
  claim every word in said {
    if word == "other" {
      result.has(thing.adjective) and result.has(thing.noun)
    } else {
      result.has(word)
    }
  }

  claim every word in result {
    thing.is_called(word) or (word != "other" and said.has(word))
  }

  var named = List<Text>()
  for word in said {
    if word == "other" { named.append([thing.adjective, thing.noun]) } else { named.push(word) }
  }

  named
}

pub fn Mind.gist_of(self, heard: Heard) -> Gist { gist_of_usual(@spell_out(heard)) }

// An answer is read together with the words that he asked about, and any other line by itself.
pub fn Mind.instruction_so_far(self, gist: Gist) -> Gist {
  claim every word in gist.words { result.words.has(word) }
  claim every word in result.words {
    gist.words.has(word) or (@unfinished is some(start) and start.words.has(word))
  }

  start = @unfinished?.as_asked() else return gist
  if gist.answers(start, @room) { gist.after(start) } else { gist }
}

// Whether the word is in this line, or in an earlier part of the same instruction.
pub fn Mind.has_heard(self, word: Str, heard: Heard) -> Bool {
  spec said = @spell_out(heard)

  // This line always counts, and so do the earlier parts if it's an answer that fits. Nothing else
  // does, and a new instruction starts afresh.
  claim if said.has(word) { result }
  claim if @is_fitting_answer(said) and @words_so_far(said).has(word) { result }
  claim if result { @words_so_far(said).has(word) }

  gist = @gist_of(heard)
  proof meaning.options_are_what_it_could_start(gist, said)
  proof meaning.plain_order_is_the_meaning(gist, said, @room)
  proof if @unfinished is some(start) and gist.plain_order(@room) is some(order) {
    meaning.answers_are_told_from_instructions(gist, said, start.as_asked(), order, @room)
  }

  prove if @unfinished is some(start) and @could_be_answer(said) and @is_fitting_answer(said) {
    gist.answers(start.as_asked(), @room)
  }

  @instruction_so_far(gist).words.has(word)
}

fn question_about(gist: Gist) -> Question {
  options = gist.options()

  // An order such as "wait" has no missing part to ask for.
  if options is [] | [:look | :repeat | :read | :wait | :tea | :chat] { return :muddle }
  :which(options)
}

fn Mind.best_guess(self, gist: Gist) -> Guess? {
  claim if result is some(guess) { gist.allows(guess.order) }

  claim if result is some(guess)
      and any order: Order { gist.allows(order) and gist.has_verb(order.verb()) } {
    gist.has_verb(guess.order.verb()) or (guess.order is :go(room) and gist.has_room(room))
  }

  claim if result is some(guess) and @guessed_room(gist, guess.order) is some(room) {
    gist.allows_walk(@room, room)
  }

  first = try @first_guess(gist)
  room = @guessed_room(gist, first.order) else return first
  if gist.allows_walk(@room, room) { return first }

  // He heard "up" or "down", so he picks from the rooms that lie that way.
  rooms = Room.all.filter(other => gist.allows(:go(other)) and gist.allows_walk(@room, other))
  guesses = rooms.map(other => {
    Guess { order: :go(other), verb_from: :heard, target_from: @room_source(gist, other) }
  })

  @preferred(guesses)
}

// The room that this order would take him to, if nothing that he heard says so.
fn Mind.guessed_room(self, gist: Gist, order: Order) -> Room? {
  room: Room = match order {
    :go(room) => room
    :tea if @room != :kitchen and not gist.has_verb(:tea) => :kitchen
    else => return none
  }

  if gist.has_room(room) { none } else { room }
}

// What he would guess if he gave no thought to the stairs.
fn Mind.first_guess(self, gist: Gist) -> Guess? {
  claim if result is some(guess) { gist.allows(guess.order) }

  claim if any order: Order { gist.allows(order) and gist.has_verb(order.verb()) } {
    result is some(guess)
      and (gist.has_verb(guess.order.verb()) or (guess.order is :go(room) and gist.has_room(room)))
  }

  proof orders.all_has_each_once()
  guesses = orders.all.filter(order => gist.allows(order)).filter_map(order => {
    Guess {
      order,
      verb_from: try @verb_source(gist, order),
      target_from: @target_source(gist, order),
    }
  })

  @preferred(guesses)
}

fn Mind.preferred(self, guesses: [Guess]) -> Guess? {
  guesses.min_by(
    guess => (
      guess.verb_from != :heard,
      Int(guess.target_from),
      @topic_age(guess.order) else max_topics,
      Int(guess.verb_from),
    )
  )
}

// Returns none if nothing would put this verb in his head.
fn Mind.verb_source(self, gist: Gist, order: Order) -> Source? {
  verb = order.verb()
  if gist.has_verb(verb) { return :heard }
  match order {
    :go(room) if gist.has_room(room) => :heard
    :go(_) if @topic_age(order) is not none => :conversation
    :search(_) | :tidy(_) | :fix(_) if @last_verb == verb => :conversation
    :search(thing) | :tidy(thing) | :fix(thing) if habit(thing) == verb => :habit
    :search(thing) if @done.has(:tidy(thing)) or @done.has(:fix(thing)) => :retry
    :tea if not @done.has(:tea) => :habit
    else => none
  }
}

fn Mind.target_source(self, gist: Gist, order: Order) -> Source {
  if order is :go(room) { return @room_source(gist, room) }
  thing = order.thing() else return if gist.has_verb(order.verb()) { :heard } else { :habit }
  if gist.names(thing) { return :heard }
  if thing.room != @room { return :elsewhere }
  if @done.has(order) { return :retry }
  if @topics.has(thing) { return :conversation }
  if gist.has_verb(order.verb()) and order.verb() == habit(thing) { :habit } else { :nearby }
}

fn Mind.room_source(self, gist: Gist, room: Room) -> Source {
  is_new = not @done.has(:go(room))
  if gist.has_room(room) { return :heard }
  if @topic_age(:go(room)) is not none { return :conversation }
  if room == :kitchen and @room != :kitchen and is_new { return :habit }
  if not room.is_next_to(@room) { return :elsewhere }
  if is_new and room != :hall { :nearby } else { :retry }
}

// How many things have been mentioned since the one that this order is about, or leads to.
fn Mind.topic_age(self, order: Order) -> Int? {
  @topics.find_where(topic => {
    order.thing() == topic or (order == :go(topic.room) and topic.room != @room)
  })
}

// Chooses what to do, and remembers the turn.
pub fn Mind.listen(edit self, heard: Heard) -> Choice {
  claim result == (old self).choose(heard)

  // He ends up where he chose to go, or with the thing that he's to search, tidy or fix if he heard
  // the name of its room. Otherwise he stays put.
  claim @room == match result.order() {
    :go(room) => room
    :tea => Room.kitchen
    :search(thing) | :tidy(thing) | :fix(thing) if (old self).has_heard(thing.room.name, heard) =>
      thing.room
    else => old @room
  }

  // He remembers any walk, and having done what he chose if it was then at hand, and nothing that
  // he didn't do.
  claim every order: Order {
    @done.has(order)
      == ((old @done).has(order)
        or (result.order() == order and order.is_at_hand(@room))
        or (order == :go(@room) and @room != old @room and result.order() != :tea))
  }

  // Whatever he sets out to do to a thing is his last job, and nothing else changes that.
  claim @last_job == match result.order() {
    :search(_) | :tidy(_) | :fix(_) | :remember(_) => result.order()
    else => old @last_job
  }

  // He remembers exactly what he has asked about, even if he repeats the question, and forgets it
  // when he does anything else.
  claim if result is :ask(:which(options)) {
    @unfinished is some(start)
      and start.options() == options
      and start == (old self).instruction_so_far((old self).gist_of(heard))
  } else if result == :ask(:other_what) {
    @unfinished == (old self).instruction_so_far((old self).gist_of(heard)).without_adjectives()
  } else if result.order() == :repeat {
    @unfinished == old @unfinished
  } else {
    @unfinished is none
  }

  choice = @choose(heard)
  gist = @instruction_so_far(@gist_of(heard))
  if choice is :ask(:which(_)) {
    @unfinished = gist
  } else if choice == :ask(:other_what) {
    @unfinished = gist.without_adjectives()
  } else if choice.order() != :repeat {
    @unfinished = none
  }

  @last_verb = choice.order()?.verb()

  // Even a thing that he's told to leave alone sticks in his mind.
  for thing in Thing.all.filter(thing => gist.names(thing)) { bring_up(edit @topics, thing) }
  order = choice.order() else return choice
  if order.thing() is not none { @last_job = order }
  if order.thing_to_reach()?.room is some(room) and room != @room and gist.words.has(room.name) {
    @carry_out(:go(room))
  }

  @carry_out(order)
  choice
}

fn Mind.carry_out(edit self, order: Order) {
  if order.thing() is some(thing) { bring_up(edit @topics, thing) }
  if not order.is_at_hand(@room) { return }
  if order is :search(thing) { @topics.retain(topic => topic != thing) }
  if order.room() is some(room) { @room = room }
  @done.push_unique(order)
}

fn bring_up(edit topics: List<Thing>, thing: Thing) {
  topics.retain(topic => topic != thing)
  topics.insert(0, thing)
  topics.truncate(max_topics)
}

// What he would know once he had heard this, for claims. To them, it's none if the call panics.
pub fn Mind.after(self, heard: Heard) -> Mind? {
  var mind = copy self
  _ = mind.listen(heard)
  mind
}
