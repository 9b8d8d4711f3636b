// What a line means, for the claims to compare with what Dad makes of it. `said` is always a line
// in his usual words. Only the dictionary is shared with his own reading, and it has to stay that
// way.
part meaning_proofs

import ./dictionary { Pointer, belongs_to, kind_of }
import ./house { Room, Thing }
import ./orders { Order, Verb }
import ./reading { Gist }

// Whether the words give this order, and no other that would do as well for someone in this room.
pub spec fn means(said: [Text], order: Order, room: Room) -> Bool {
  gives(said, order) and every other: Order {
    if other != order and gives(said, other) {
      order.is_at_hand(room) and not other.is_at_hand(room)
    }
  }
}

// Whether the words say to do this, and none of them is unknown or says otherwise.
pub spec fn gives(said: [Text], order: Order) -> Bool {
  is_usable(said) and agrees_with(said, order) and is_in_his_sense(said, order) and match order {
    :go(room) => said.has(room.name)
      and (says(said, :go) or every word in said { kind_of(word) is not :hint(_) })
    :search(thing) | :tidy(thing) | :fix(thing) =>
      says(said, order.verb()) and (said.has(thing.adjective) or said.has(thing.noun))
    :remember(thing) => says(said, :remember)
      and not says(said, :go)
      and (said.has(thing.adjective) or said.has(thing.noun))
    :tea => says(said, :tea)
    :chat => says(said, :chat)
      and not says(said, :go)
      and (not says(said, :search) or any word in said { kind_of(word) == :keyword })
    :look | :repeat | :read | :wait => says(said, order.verb()) and not says(said, :go)
  }
}

// Whether he knows every word, and none is a "don't".
pub spec fn is_usable(said: [Text]) -> Bool {
  every word in said { kind_of(word) is not :negative | :strange }
}

// Whether every verb, room and name could be part of this order.
pub spec fn agrees_with(said: [Text], order: Order) -> Bool {
  every word in said {
    if kind_of(word) == :keyword { belongs_to(word, order) }
  }
}

// Whether each word has the company that it needs, if the order names no thing.
pub spec fn is_in_his_sense(said: [Text], order: Order) -> Bool {
  order.thing() is not none or every word in said {
    if orders.company(order.verb(), word) is some(others) {
      any other in others { said.has(other) }
    }
  }
}

// Whether the small words could give this order about a thing another sense, as they do in "try the
// coat on", "search the bottom of the drawer" and "the coat, tidy the room".
pub spec fn is_figure_of_speech(said: [Text], order: Order) -> Bool {
  order.thing() is some(thing)
    and ((said.has("try") and said.has("on"))
      or said.has("of")
      or (any at, word in said { word == "room" and not ends_a_place(said, at) })
      or is_done_to_the_room(said, order.verb(), thing))
}

// Whether the words ask what's in something, and this order wouldn't tell you.
pub spec fn passes_over_whats_in(said: [Text], order: Order) -> Bool {
  order is not :search(_) | :look | :read and any at in 0..said.size { asks_whats_in(said, at) }
}

// Whether "what's in" starts at this position, and isn't what he's to tidy, fix or remember.
pub spec fn asks_whats_in(said: [Text], at: Int) -> Bool {
  said.get(at) == "whats" and said.get(at + 1) is "in" | "inside" and every start, word in said {
    if start < at and dictionary.is_tidy_fix_or_remember(word) {
      any between, other in said { start < between < at and other != "whats" }
    }
  }
}

// Whether the word at this position ends a phrase such as "in this room" or "living room".
pub spec fn ends_a_place(said: [Text], at: Int) -> Bool {
  any start, word in said {
    start < at and dictionary.starts_a_place(word) and every between, other in said {
      if start < between < at { dictionary.continues_a_place(other) }
    }
  }
}

// Whether "room" comes after the verb and the thing doesn't, as in "the shelf, tidy the living
// room".
pub spec fn is_done_to_the_room(said: [Text], verb: Verb, thing: Thing) -> Bool {
  (any at, word in said { word == "room" and follows(said, at, verb) }) and every at, word in said {
    if thing.is_called(word) or dictionary.pointer(word) == :thing { not follows(said, at, verb) }
  }
}

pub spec fn follows(said: [Text], at: Int, verb: Verb) -> Bool {
  any earlier, word in said {
    earlier < at and (verb.has_word(word) or verb.has_hint(word))
  }
}

pub spec fn says(said: [Text], verb: Verb) -> Bool {
  any word in said { verb.has_word(word) or kind_of(word) == :hint(verb) }
}

// Whether there's "other" or a word of a thing's name, and no verb.
pub spec fn is_thing_with_no_verb(said: [Text]) -> Bool {
  (any word in said { word == "other" or is_name(word) }) and lacks_a_verb(said)
}

// Whether there's no verb, weak or strong. Small talk isn't a verb.
pub spec fn lacks_a_verb(said: [Text]) -> Bool {
  every word in said, verb: Verb {
    not verb.has_word(word) and (verb == :chat or kind_of(word) != :hint(verb))
  }
}

// Whether the words are an instruction in their own right, when he has asked which of `asked` you
// want. A figure of speech isn't, if it fits, since "room, search the best coat" may follow "in
// this".
pub spec fn is_new_instruction(said: [Text], asked: [Order], room: Room) -> Bool {
  any order: Order {
    means(said, order, room)
      and not is_answer_too(said, order, asked, room)
      and not (is_figure_of_speech(said, order) and asked.has(order))
  }
}

// Whether words that mean this order by themselves answer his question all the same. They can only
// if the question is about a thing.
pub spec fn is_answer_too(said: [Text], order: Order, asked: [Order], room: Room) -> Bool {
  at_thing = last_pointer(said) is :inside | :thing
  has_asked_verb = any option in asked { says(said, option.verb()) }
  (every option in asked { option.thing() is not none }) and match order {
    // "Have a look" or "look around inside", but never "look around"
    :look => last_pointer(said) != :surroundings and (at_thing or has_asked_verb)
    // "Are you in it?"
    :chat => at_thing or has_asked_verb
    // "What's it say?", but never "say it again"
    :repeat => at_thing
      and any option in asked { agrees_with(said, option) and says(said, option.verb()) }
    :go(there) => not says(said, :go)
      and not said.has("to")
      and (said.has("one")
        or ((any option in asked { agrees_with(said, option) })
          and (at_thing or there == room or any option in asked { option.room() != there })))
    // "The kettle" after "fix what?" or "fix the kitchen", unless it comes with a verb of its own
    :read | :tea => (every word in said { not dictionary.is_verb_for_object(word) })
      and every thing: Thing {
        if order == :read or thing.room == :kitchen {
          any option in asked { option.thing() == thing }
        }
      }
    :search(_) | :tidy(_) | :fix(_) | :remember(_) | :wait => false
  }
}

// Whether a question about these orders is about no thing, the last thing alone, or both of its
// pair.
pub spec fn leaves_other_clear(asked: [Order], last: Thing) -> Bool {
  (asked.size > 0 and every order in asked { order.thing() is none })
    or ((any order in asked { order.thing() == last })
      and ((every order in asked { order.thing() is none or order.thing() == last })
        or any order in asked { order.thing() == last.partner() }))
}

// Whether the words could be the start of this order. If they have a verb that would do, it's that
// one.
pub spec fn could_start(said: [Text], order: Order) -> Bool {
  agrees_with(said, order)
    and (says(said, order.verb())
      or every other: Order { not (agrees_with(said, other) and says(said, other.verb())) })
}

// Whether the order is a fair guess from what's left of a line. A room's name counts as a "go".
pub spec fn could_complete(said: [Text], order: Order) -> Bool {
  could_start(said, order)
    or (order is :go(room) and said.has(room.name) and agrees_with(said, order))
}

// What the line ends up pointing at. Nothing before a "look" counts.
spec fn last_pointer(said: [Text]) -> Pointer? {
  last = said.last() else return none
  if last == "look" {
    none
  } else {
    dictionary.pointer(last) else last_pointer(said[..said.size - 1])
  }
}

// A single line's gist also has the small words that tell an answer from a new instruction.
pub spec fn is_gist_of_line(gist: Gist, said: [Text]) -> Bool {
  sums_up(gist, said) and gist.words == said and gist.points_at == last_pointer(said)
}

spec fn has_same_words(gist: Gist, said: [Text]) -> Bool {
  (every word in gist.words { said.has(word) }) and (every word in said { gist.words.has(word) })
}

spec fn is_name(word: Str) -> Bool {
  any thing: Thing { thing.is_called(word) }
}

// Whether the gist has all that decides which order the words give, and nothing that isn't in them.
// The small words have no say in that once a thing is named.
pub spec fn sums_up(gist: Gist, said: [Text]) -> Bool {
  (has_same_words(gist, said) or any word in said { is_name(word) })
    and (every word in gist.keywords { said.has(word) and kind_of(word) == :keyword })
    and (every word in said {
      if kind_of(word) == :keyword { gist.keywords.has(word) }
    })
    and (every verb in gist.hints {
      any word in said { kind_of(word) == :hint(verb) }
    })
    and (every word in said {
      if kind_of(word) is :hint(verb) { gist.hints.has(verb) }
    })
    and gist.is_negative == (any word in said { kind_of(word) == :negative })
    and match gist.strange_word {
      some(word) => said.has(word) and kind_of(word) == :strange
      none => every word in said { kind_of(word) != :strange }
    }
}
