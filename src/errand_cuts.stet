// Where he cuts a line into steps.
part of errand

// What a piece of the line is to the errand.
type Role =
  | no_step     // it joins the step before it, or else the first
  | first_step  // it takes in any pieces before it
  | next_step   // he cuts the line before it

// The words of each step in a line.
fn cut_into_steps(mind: Mind, words: [Word]) -> List<List<Word>> {
  // No word is dropped or moved.
  claim result.size >= 1 and result.flat_map(step => step) == words
  claim if has_no_joiner(words) { result.size == 1 }

  var steps = List<List<Word>>(), current = List<Word>(), has_step = false
  pieces = pieces_of(words)
  for at, piece in pieces {
    invariant steps.flat_map(step => step) + current == pieces[..at].flat_map(done => done)

    role = role_of(mind, piece, current, has_step)
    if role == :next_step { steps.push(replace(edit current, [])) }
    has_step = has_step or role != :no_step
    current.extend(piece)
  }

  steps.push(current)
  steps
}

// `before` is the words since the last cut, and `has_step` is whether any piece was a step yet.
fn role_of(mind: Mind, piece: [Word], before: [Word], has_step: Bool) -> Role {
  // An answer can follow pieces such as "right then", but not a step.
  gist = gist_of(piece)
  is_step = gist.has_name()
    or (not has_step and completes_the_instruction(mind, gist))
    or is_read_or_look_around(gist, mind.room)
  if not is_step { return :no_step }
  if has_step { return :next_step }

  // The words before the first step belong to it, unless they're an answer that it would drop.
  if before.is_empty() or not would_drop_answer(mind, before, piece) { return :first_step }
  :next_step
}

fn is_read_or_look_around(gist: Gist, room: Room) -> Bool {
  order = gist.plain_order(room)
  order == :read or (order == :look and not gist.is_bare_look())
}

// Whether these words are all that was missing from the instruction that he has asked about.
fn completes_the_instruction(mind: Mind, gist: Gist) -> Bool {
  start = mind.unfinished?.as_asked() else return false
  whole = gist.after(start)
  gist.answers(start, mind.room)
    and whole.plain_order(mind.room) is some(order)
    and not whole.passes_over_whats_in(order)
}

// Whether `answer` has the verb that his question lacked, and with `next` would be about something
// else. After "the coat", that's true of "search it" with "and the top drawer", but not with "and
// the best one".
fn would_drop_answer(mind: Mind, answer: [Word], next: [Word]) -> Bool {
  asked = mind.unfinished?.as_asked().options() else return false
  verb = verb_for_thing(mind, answer) else return false
  asked.any(order => order.verb() != verb)
    and not gist_of(answer + next).options().any(order => asked.has(order))
}

// Cuts before each "and" or "then" that comes after some other word, so "and then" is one cut.
fn pieces_of(words: [Word]) -> List<List<Word>> {
  claim result.size >= 1 and result.flat_map(piece => piece) == words
  claim if has_no_joiner(words) { result.size == 1 }

  var pieces = List<List<Word>>(), current = List<Word>(), has_word = false
  for word in words {
    if paraphrase.is_joiner(word) {
      if has_word { pieces.push(replace(edit current, [])) }
      has_word = false
    } else {
      has_word = has_word or not paraphrase.is_punctuation(word)
    }

    current.push(word)
  }

  pieces.push(current)
  pieces
}
