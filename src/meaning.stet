// What a line means, for the claims to compare with what Dad makes of it. `said` is always a line
// in his usual words. Only the dictionary is shared with his own reading, and it has to stay that
// way.
import ./house { Room, Thing }
import ./language { Gist, Pointer, belongs_to, kind_of }
import ./orders { Order, Verb }

// Whether the words give this order, and no other that would do as well for someone in this room.
pub spec fn means(said: [Text], order: Order, room: Room) -> Bool {
  gives(said, order) and every other: Order {
    if other != order and gives(said, other) {
      order.is_at_hand(room) and not other.is_at_hand(room)
    }
  }
}

// Whether the words say to do this, and none of them is unknown or says otherwise.
pub spec fn gives(said: [Text], order: Order) -> Bool {
  is_usable(said) and agrees_with(said, order) and match order {
    :go(room) => said.has(room.name)
      and (says(said, :go) or every word in said { kind_of(word) is not :hint(_) })
    :search(thing) | :tidy(thing) | :fix(thing) =>
      says(said, order.verb()) and (said.has(thing.adjective) or said.has(thing.noun))
    :remember(thing) => says(said, :remember)
      and not says(said, :go)
      and (said.has(thing.adjective) or said.has(thing.noun))
    :tea => says(said, :tea)
    :chat => says(said, :chat)
      and not says(said, :go)
      and (not says(said, :search) or any word in said { kind_of(word) == :keyword })
    :look | :repeat | :read | :wait => says(said, order.verb()) and not says(said, :go)
  }
}

// Whether he knows every word, and none is a "don't".
pub spec fn is_usable(said: [Text]) -> Bool {
  every word in said { kind_of(word) is not :negative | :strange }
}

// Whether every verb, room and name could be part of this order.
pub spec fn agrees_with(said: [Text], order: Order) -> Bool {
  every word in said {
    if kind_of(word) == :keyword { belongs_to(word, order) }
  }
}

pub spec fn says(said: [Text], verb: Verb) -> Bool {
  any word in said { verb.has_word(word) or kind_of(word) == :hint(verb) }
}

// Whether the words are an instruction in their own right, when he has asked which of `asked` you
// want.
pub spec fn is_new_instruction(said: [Text], asked: [Order], room: Room) -> Bool {
  any order: Order {
    means(said, order, room) and not is_answer_too(said, order, asked, room)
  }
}

// Whether words that mean this order by themselves answer his question all the same. They can only
// if the question is about a thing.
pub spec fn is_answer_too(said: [Text], order: Order, asked: [Order], room: Room) -> Bool {
  at_thing = last_pointer(said) is :inside | :thing
  has_asked_verb = any option in asked { says(said, option.verb()) }
  (every option in asked { option.thing() is not none }) and match order {
    // "Have a look" or "describe it", but never "look around"
    :look => last_pointer(said) != :surroundings and (at_thing or has_asked_verb)
    // "What is in it?"
    :chat => at_thing or has_asked_verb
    // "What's it say?", but never "say it again"
    :repeat => at_thing
      and any option in asked { agrees_with(said, option) and says(said, option.verb()) }
    :go(there) => not says(said, :go)
      and not said.has("to")
      and (said.has("one")
        or ((any option in asked { agrees_with(said, option) })
          and (at_thing or there == room or any option in asked { option.room() != there })))
    // "The kettle" after "fix what?"
    :read | :tea => (every thing: Thing {
      any option in asked { option.thing() == thing }
    })
      and every word in said {
        word is "note" | "clue" | "kettle" | "the" | "that" | "your" | "just" | "ok" | "please"
          | "dad" | "love"
      }
    :search(_) | :tidy(_) | :fix(_) | :remember(_) | :wait => false
  }
}

// What the line ends up pointing at. Nothing before a "look" counts.
spec fn last_pointer(said: [Text]) -> Pointer? {
  last = said.last() else return none
  if last == "look" {
    none
  } else {
    language.pointer(last) else last_pointer(said[..said.size - 1])
  }
}

// A single line's gist also has the small words that tell an answer from a new instruction.
pub spec fn is_gist_of_line(gist: Gist, said: [Text]) -> Bool {
  sums_up(gist, said) and gist.words == said and gist.points_at == last_pointer(said)
}

// Whether the gist has all that matters in the words, and nothing that isn't in them.
pub spec fn sums_up(gist: Gist, said: [Text]) -> Bool {
  (every word in gist.keywords { said.has(word) and kind_of(word) == :keyword })
    and (every word in said {
      if kind_of(word) == :keyword { gist.keywords.has(word) }
    })
    and (every verb in gist.hints {
      any word in said { kind_of(word) == :hint(verb) }
    })
    and (every word in said {
      if kind_of(word) is :hint(verb) { gist.hints.has(verb) }
    })
    and gist.is_negative == (any word in said { kind_of(word) == :negative })
    and (gist.strange_word is not none) == (any word in said { kind_of(word) == :strange })
}

pub proof fn gist_states_what_words_give(gist: Gist, said: [Text], order: Order) {
  require sums_up(gist, said)

  claim gist.allows(order) == agrees_with(said, order)
  claim every verb: Verb { gist.has_verb(verb) == says(said, verb) }
  claim gist.states(order) == gives(said, order)

  prove gist.keywords.is_empty()
    or kind_of(gist.keywords[0]) == :keyword and said.has(gist.keywords[0])
  prove gist.keywords.is_empty() == not any word in said { kind_of(word) == :keyword }
}

pub proof fn plain_order_is_the_meaning(gist: Gist, said: [Text], room: Room) {
  require sums_up(gist, said)

  claim every order: Order {
    (gist.plain_order(room) == order) == means(said, order, room)
  }

  prove every order: Order { gist.states(order) == gives(said, order) } by {
    gist_states_what_words_give(gist, said, order)
  }
}

pub proof fn answers_are_told_from_instructions(
  gist: Gist,
  said: [Text],
  start: Gist,
  order: Order,
  room: Room,
) {
  require is_gist_of_line(gist, said), gist.plain_order(room) == order

  claim gist.answers(start, room) == is_answer_too(said, order, start.options(), room)

  prove every other: Order { gist.allows(other) == agrees_with(said, other) } by {
    gist_states_what_words_give(gist, said, other)
  }

  gist_states_what_words_give(gist, said, order)
  prove if order is :look | :chat {
    gist.answers(start, room) == is_answer_too(said, order, start.options(), room)
  }

  prove gist.states(order)
  prove if order is :go(_) {
    every verb: Verb {
      if verb != :go and not says(said, :go) { not says(said, verb) }
    }
  }

  prove if order is :go(_) {
    if not says(said, :go) {
      every other: Order { gist.options().has(other) == agrees_with(said, other) }
    }
  }

  prove if order is :repeat {
    every other: Order {
      gist.options().has(other) == (agrees_with(said, other) and says(said, other.verb()))
    }
  }

  prove if order is :repeat {
    gist.answers(start, room) == is_answer_too(said, order, start.options(), room)
  }

  prove if order is :read | :tea {
    gist.answers(start, room) == is_answer_too(said, order, start.options(), room)
  }

  prove if order is :go(_) {
    gist.answers(start, room) == is_answer_too(said, order, start.options(), room)
  }
}
