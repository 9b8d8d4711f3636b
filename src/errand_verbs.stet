// How a step gets its verb. He puts at most one word in front of what he heard, by two rules.
part of errand

// `mind` is what he knows as the step begins, and `last` is the step before it.
fn with_its_verb(words: [Word], mind: Mind, last: read Step?) -> List<Word> {
  claim match last {
    some(step) => step.after != mind or has_its_verb(result, words, step)
    none => keeps_its_verb(result, words, mind)
  }

  if last is some(step) and verb_to_pass_on(step, words) is some(verb) {
    return [Word(verb)] + words
  }

  if verb_to_protect(mind, words) is some(verb) { [Word(verb.name)] + words } else { words }
}

// The first rule passes a verb on. A step that has a thing and no verb takes the verb of the one
// before, if that was about a thing. Only its first piece counts, or "and the best coat, then tidy
// up" would never be searched.
fn verb_to_pass_on(last: Step, words: [Word]) -> Str? {
  order = try last.choice.order()
  if order.thing() is none { return none }

  opening = pieces_of(words)[0]
  gist = gist_of(opening)
  proof meaning.gist_shows_what_is_missing(gist, usual_words(opening))
  if not gist.has_thing() or not gist.has_no_verb() { return none }

  // "Search" in place of "try" would lose the figure of speech in "... and the best coat on".
  is_try = order is :search(_) and last.before.has_heard("try", last.heard)
  if is_try { "try" } else { order.verb().name }
}

// The second rule protects a verb. One that a thing has from his question or from "other", or a
// weak one such as "find", would give way to a verb after "and" or "then". If the thing would lose
// its verb in that way, it's said outright, so that he hears both and asks.
fn verb_to_protect(mind: Mind, words: [Word]) -> Verb? {
  claim if has_no_joiner(words) { result is none }

  pieces = pieces_of(words)
  var so_far = List<Word>()
  for piece in pieces[..pieces.size - 1] {
    // These are read again after each piece, so they leave out what may be a lot of punctuation.
    so_far.extend(piece.filter_map(word => Word.of(paraphrase.normalized(word))))
    if verb_for_thing(mind, so_far) is some(verb) {
      return if verb_for_thing(mind, words) == verb { none } else { verb }
    }
  }

  none
}

// What he would have been told to do to a thing if the line ended here, even if he'd still have to
// ask which. Words such as "right" tell him nothing, whatever he has asked.
fn verb_for_thing(mind: Mind, words: [Word]) -> Verb? {
  gist = mind.gist_of(Heard { words, crackled: false })
  if gist.keywords.is_empty() and not gist.has_verb(:search) { return none }
  instruction = mind.instruction_so_far(gist)
  options = instruction.options()
  verb = try options.first()?.verb()
  is_settled = options.all(order => order.thing() is not none and order.verb() == verb)

  // A room stands for a thing only in an answer, so "find the kitchen and go" is still a walk.
  has_thing = instruction.has_thing() or (instruction != gist and instruction.has_name())
  if is_settled and has_thing { verb } else { none }
}

// Whether `taken` is these words, after the last step's verb if and only if they need it.
spec fn has_its_verb(taken: [Word], words: [Word], last: Step) -> Bool {
  if last.choice.order() is some(order)
      and order.thing() is not none
      and meaning.is_thing_with_no_verb(usual_words(pieces_of(words)[0])) {
    taken.size > 0 and order.verb().has_word(taken[0]) and taken[1..] == words
  } else {
    keeps_its_verb(taken, words, last.after)
  }
}

// Whether `taken` is these words, after any verb that would otherwise be lost.
spec fn keeps_its_verb(taken: [Word], words: [Word], mind: Mind) -> Bool {
  match verb_to_protect(mind, words) {
    some(verb) => taken.size > 0 and verb.has_word(taken[0]) and taken[1..] == words
    none => taken == words
  }
}
