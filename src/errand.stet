// The steps that Dad takes for one line. Like the rest of his thinking, they come only from what he
// heard.
part errand_cuts, errand_verbs

import ./dad { Choice, Mind }
import ./house { Room }
import ./line { Heard, Word }
import ./meaning
import ./orders { Verb }
import ./paraphrase { usual_words }
import ./reading { Gist, gist_of }

const max_steps = 3

// One instruction, what he knew before and after it, and what he chose to do.
pub data Step { before: Mind, heard: Heard, choice: Choice, after: Mind }

pub fn Step.new(before: Mind, heard: Heard) -> Step {
  claim result.before == before and result.heard == heard and result.is_taken_alone()
  claim if not heard.crackled { result.choice is not :guess(_) }

  var after = copy before
  choice = after.listen(heard)
  Step { before, heard, choice, after }
}

// The room that he walks to first, to get to the thing.
pub fn Step.walk(self) -> Room? {
  if @choice.order()?.thing_to_reach() is not none and @after.room != @before.room {
    @after.room
  } else {
    none
  }
}

// Where he is as he acts on his choice.
pub fn Step.room(self) -> Room { @walk() else @before.room }

pub fn Step.is_out_of_reach(self) -> Bool {
  @choice.order()?.thing_to_reach() is some(thing) and thing.room != @room()
}

// The steps that he would take for a line, if none of them stopped him.
pub fn plan(mind: Mind, heard: Heard) -> List<Step> {
  spec said = usual_words(heard.words)
  spec parts = cut_into_steps(mind, heard.words)

  // He never acts on any of a line that has a "don't" or a word that he doesn't know, and never on
  // any of four steps or more.
  claim if not meaning.is_usable(said) {
    result is [only] and only.is_taken_alone() and only.choice is :refrain | :ask(:strange_word(_))
  } else if parts.size > 3 {
    result is [only]
      and only.choice == :ask(:too_much)
      and only.after == Mind { ..mind, last_verb: none, unfinished: none }
  }

  // Otherwise he takes each step as he would that line alone, with its verb.
  claim if meaning.is_usable(said) and parts.size <= 3 {
    result.size == parts.size and every at, step in result {
      step.is_taken_alone()
        and if at == 0 {
          keeps_its_verb(step.heard.words, parts[0], mind)
        } else {
          has_its_verb(step.heard.words, parts[at], result[at - 1])
        }
    }
  }

  // Each step starts where the last left off, and is crackly just if the line was.
  claim 1 <= result.size <= 3 and every at, step in result {
    step.before == if at == 0 { mind } else { result[at - 1].after }
      and step.heard.crackled == heard.crackled
  }

  // A line with no "and" or "then" is taken just as it was heard.
  claim if has_no_joiner(heard.words) { result is [only] and only.heard == heard }

  // He never guesses at any step of a whole line.
  claim if not heard.crackled {
    every step in result { step.choice is not :guess(_) }
  }

  // A "don't" or a word that he doesn't know stops it all.
  gist = gist_of(heard.words)
  if gist.is_negative or gist.strange_word is not none { return [Step(mind, heard)] }

  lines = cut_into_steps(mind, heard.words)
  if lines.size > max_steps {
    after = Mind { ..mind, last_verb: none, unfinished: none }
    return [Step { before: mind, heard, choice: :ask(:too_much), after }]
  }

  var steps = List<Step>()
  for at, words in lines {
    invariant steps.size == at and every done, step in steps {
      step.is_taken_alone()
        and step.heard.crackled == heard.crackled
        and (heard.crackled or step.choice is not :guess(_))
        and if done == 0 {
          step.before == mind and keeps_its_verb(step.heard.words, lines[0], mind)
        } else {
          step.before == steps[done - 1].after
            and has_its_verb(step.heard.words, lines[done], steps[done - 1])
        }
    }

    last: read Step? = steps.last()
    before = if last is some(step) { step.after } else { mind }

    // He can't tell which step crackled.
    taken = Heard { words: with_its_verb(words, before, last), crackled: heard.crackled }
    steps.push(Step(before, taken))
  }

  steps
}

// The same, for claims. To them, it's none if the call panics.
pub fn known_plan(mind: Mind, heard: Heard) -> List<Step>? { plan(mind, heard) }

spec fn has_no_joiner(words: [Word]) -> Bool {
  every word in words { not paraphrase.is_joiner(word) }
}

// Whether he chose and remembers just what he would have if the step had been a line of its own.
spec fn Step.is_taken_alone(self) -> Bool {
  @choice == @before.choose(@heard) and @after == @before.after(@heard)
}
