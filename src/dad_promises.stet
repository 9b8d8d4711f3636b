// What you can count on Dad for, beyond the claims about one choice.
part of dad

// These are never answers, whatever he has asked.
pub proof fn look_around_is_always_obeyed(mind: Mind, heard: Heard) {
  spec said = language.usual_words(heard.words)

  require said == ["look", "around"]

  claim mind.choose(heard) == :obey(:look)

  prove language.kind_of("look") == :keyword and language.kind_of("around") == :filler
  prove meaning.gives(said, :look)
  prove every thing: Thing { not said.has(thing.adjective) and not said.has(thing.noun) }
  prove every order: Order {
    if meaning.gives(said, order) { order == :look }
  }

  prove means(said, :look, mind.room)
  prove not mind.could_be_answer(said)
}

pub proof fn say_that_again_is_always_obeyed(mind: Mind, heard: Heard) {
  spec said = language.usual_words(heard.words)

  require said is ["say", "that" | "it", "again"]

  claim mind.choose(heard) == :obey(:repeat)

  prove language.kind_of("say") == :hint(:repeat)
  prove language.kind_of("that") == :filler
  prove language.kind_of("it") == :filler
  prove language.kind_of("again") == :filler
  prove every verb: Verb { meaning.says(said, verb) == (verb == :repeat) }
  prove meaning.gives(said, :repeat)
  prove every order: Order {
    if meaning.gives(said, order) { order == :repeat }
  }

  prove means(said, :repeat, mind.room)
  prove not mind.could_be_answer(said)
}
