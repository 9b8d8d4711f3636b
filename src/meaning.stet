// What a line means, for the claims to compare with what Dad makes of it. `said` is always a line
// in his usual words. Only the dictionary is shared with his own reading, and it has to stay that
// way.
import ./house { Room }
import ./language { Gist, belongs_to, kind_of }
import ./orders { Order, Verb }

// Whether the words give this order, and no other that would do as well for someone in this room.
pub spec fn means(said: [Text], order: Order, room: Room) -> Bool {
  gives(said, order) and every other: Order {
    if other != order and gives(said, other) {
      order.is_at_hand(room) and not other.is_at_hand(room)
    }
  }
}

// Whether the words say to do this, and none of them is unknown or says otherwise.
pub spec fn gives(said: [Text], order: Order) -> Bool {
  is_usable(said) and agrees_with(said, order) and match order {
    :go(room) => said.has(room.name)
      and (says(said, :go) or every word in said { kind_of(word) is not :hint(_) })
    :search(thing) | :tidy(thing) | :fix(thing) =>
      says(said, order.verb()) and (said.has(thing.adjective) or said.has(thing.noun))
    :remember(thing) => says(said, :remember)
      and not says(said, :go)
      and (said.has(thing.adjective) or said.has(thing.noun))
    :tea => says(said, :tea)
    :chat => says(said, :chat)
      and not says(said, :go)
      and (not says(said, :search) or any word in said { kind_of(word) == :keyword })
    :look | :repeat | :read | :wait => says(said, order.verb()) and not says(said, :go)
  }
}

// Whether he knows every word, and none is a "don't".
pub spec fn is_usable(said: [Text]) -> Bool {
  every word in said { kind_of(word) is not :negative | :strange }
}

// Whether every verb, room and name could be part of this order.
pub spec fn agrees_with(said: [Text], order: Order) -> Bool {
  every word in said {
    if kind_of(word) == :keyword { belongs_to(word, order) }
  }
}

pub spec fn says(said: [Text], verb: Verb) -> Bool {
  any word in said { verb.has_word(word) or kind_of(word) == :hint(verb) }
}

// Whether the gist has all that matters in the words, and nothing that isn't in them.
pub spec fn sums_up(gist: Gist, said: [Text]) -> Bool {
  (every word in gist.keywords { said.has(word) and kind_of(word) == :keyword })
    and (every word in said {
      if kind_of(word) == :keyword { gist.keywords.has(word) }
    })
    and (every verb in gist.hints {
      any word in said { kind_of(word) == :hint(verb) }
    })
    and (every word in said {
      if kind_of(word) is :hint(verb) { gist.hints.has(verb) }
    })
    and gist.is_negative == (any word in said { kind_of(word) == :negative })
    and (gist.strange_word is not none) == (any word in said { kind_of(word) == :strange })
}

pub proof fn gist_states_what_words_give(gist: Gist, said: [Text], order: Order) {
  require sums_up(gist, said)

  claim gist.allows(order) == agrees_with(said, order)
  claim every verb: Verb { gist.has_verb(verb) == says(said, verb) }
  claim gist.states(order) == gives(said, order)

  prove gist.keywords.is_empty()
    or kind_of(gist.keywords[0]) == :keyword and said.has(gist.keywords[0])
  prove gist.keywords.is_empty() == not any word in said { kind_of(word) == :keyword }
}

pub proof fn plain_order_is_the_meaning(gist: Gist, said: [Text], room: Room) {
  require sums_up(gist, said)

  claim every order: Order {
    (gist.plain_order(room) == order) == means(said, order, room)
  }

  prove every order: Order { gist.states(order) == gives(said, order) } by {
    gist_states_what_words_give(gist, said, order)
  }
}
