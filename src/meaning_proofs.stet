// The lemmas that tie Dad's reading of a line to what it means.
part of meaning

pub proof fn gist_states_what_words_give(gist: Gist, said: [Text], order: Order) {
  require sums_up(gist, said)

  claim gist.allows(order) == agrees_with(said, order)
  claim every verb: Verb { gist.has_verb(verb) == says(said, verb) }
  claim gist.states(order) == gives(said, order)

  prove gist.keywords.is_empty() == not any word in said { kind_of(word) == :keyword }

  gist_keeps_the_sense(gist, said, order)
}

proof fn gist_keeps_the_sense(gist: Gist, said: [Text], order: Order) {
  require has_same_words(gist, said) or any word in said { is_name(word) }

  claim if agrees_with(said, order) {
    is_in_his_sense(said, order)
      == (order.thing() is not none or not gist.has_other_sense(order.verb()))
  }

  prove every word in said, thing: Thing {
    if thing.is_called(word) and agrees_with(said, order) { order.thing() is not none }
  } by {
    names_are_only_names(word, thing, order)
  }
}

pub proof fn plain_order_is_the_meaning(gist: Gist, said: [Text], room: Room) {
  require sums_up(gist, said)

  claim every order: Order {
    (gist.plain_order(room) == order) == means(said, order, room)
  }

  prove every order: Order { gist.states(order) == gives(said, order) } by {
    gist_states_what_words_give(gist, said, order)
  }
}

pub proof fn answers_are_told_from_instructions(
  gist: Gist,
  said: [Text],
  start: Gist,
  order: Order,
  room: Room,
) {
  require is_gist_of_line(gist, said), gist.plain_order(room) == order

  claim gist.answers(start, room)
    == (is_answer_too(said, order, start.options(), room)
      or (is_figure_of_speech(said, order) and start.options().has(order)))

  prove every other: Order { gist.allows(other) == agrees_with(said, other) }

  gist_states_what_words_give(gist, said, order)
  prove if order is :look | :chat {
    gist.answers(start, room) == is_answer_too(said, order, start.options(), room)
  }

  prove if order is :go(_) {
    every verb: Verb {
      if verb != :go and not says(said, :go) { not says(said, verb) }
    }
  }

  prove if order is :go(_) {
    if not says(said, :go) {
      every other: Order { gist.options().has(other) == agrees_with(said, other) }
    }
  }

  prove if order is :repeat {
    every other: Order {
      gist.options().has(other) == (agrees_with(said, other) and says(said, other.verb()))
    }
  }

  prove if order is :repeat {
    gist.answers(start, room) == is_answer_too(said, order, start.options(), room)
  }

  prove if order is :read | :tea {
    gist.answers(start, room) == is_answer_too(said, order, start.options(), room)
  }

  prove if order is :go(_) {
    gist.answers(start, room) == is_answer_too(said, order, start.options(), room)
  }
}

pub proof fn options_are_what_it_could_start(gist: Gist, said: [Text]) {
  require sums_up(gist, said)

  claim every order: Order { gist.options().has(order) == could_start(said, order) }

  prove every order: Order { gist.allows(order) == agrees_with(said, order) } by {
    gist_states_what_words_give(gist, said, order)
  }
}

pub proof fn gist_shows_what_is_missing(gist: Gist, said: [Text]) {
  require sums_up(gist, said)

  claim gist.has_no_verb() == lacks_a_verb(said)
  claim gist.has_thing() == any word in said { word == "other" or is_name(word) }

  prove kind_of("other") == :keyword
  prove every word in said, verb: Verb {
    if verb.has_word(word) { kind_of(word) == :keyword }
  }

  prove every word in said, thing: Thing {
    if thing.is_called(word) { kind_of(word) == :keyword }
  }
}

pub proof fn gists_add_up(start: Gist, earlier: [Text], gist: Gist, said: [Text]) {
  require sums_up(start, earlier), is_usable(earlier), sums_up(gist, said)

  claim sums_up(gist.after(start), earlier + said)
}

// Once unfinished words can only be about one thing, its name can stand in for them.
pub proof fn name_is_enough(earlier: [Text], thing: Thing, rest: [Text], order: Order, room: Room) {
  require any option: Order { could_start(earlier, option) }
  require every option: Order {
    if could_start(earlier, option) { option.thing() == thing }
  }

  require every other: Order { not means(earlier, other, room) }
  require means(earlier + rest, order, room)

  claim means([thing.adjective, thing.noun] + rest, order, room)

  spec named = [thing.adjective, thing.noun] + rest
  prove kind_of(thing.adjective) == :keyword and kind_of(thing.noun) == :keyword
  prove is_usable(earlier)
    and is_usable(rest)
    and agrees_with(earlier, order)
    and agrees_with(rest, order)

  prove every verb: Verb { says(named, verb) == says(rest, verb) }
  prove every option: Order {
    if could_start(earlier, option) {
      order.thing() == thing and (earlier.has(thing.adjective) or earlier.has(thing.noun))
    }
  } by {
    only_one_thing_agrees(earlier, option, thing, order)
  }

  prove every other: Order {
    if gives(earlier, other) and gives(earlier, order) { other == order }
  } by {
    one_verb_to_a_thing(earlier, order, other)
  }

  prove not gives(earlier, order)
  prove every other: Order {
    if gives(named, other) { other == order }
  } by {
    names_are_only_names(thing.adjective, thing, other)
    names_are_only_names(thing.noun, thing, other)
    prove belongs_to(thing.adjective, other) and belongs_to(thing.noun, other)
    prove other.thing() == thing
    one_verb_to_a_thing(named, order, other)
  }
}

proof fn only_one_thing_agrees(said: [Text], option: Order, thing: Thing, order: Order) {
  require could_start(said, option), agrees_with(said, order)
  require every other: Order {
    if could_start(said, other) { other.thing() == thing }
  }

  claim said.has(thing.adjective) or said.has(thing.noun)
  claim order.thing() == thing

  // Without a word of its name, the words could as well be about another thing in its room.
  prove any other: Thing { other != thing and other.room == thing.room }
  prove every other: Thing {
    if other != thing and other.room == thing.room {
      said.has(thing.adjective) or said.has(thing.noun)
    }
  } by {
    prove not could_start(said, done_to(option, other))
  }

  spec name = if said.has(thing.adjective) { thing.adjective } else { thing.noun }
  names_are_only_names(name, thing, order)
  if order.thing() is some(other) { prove could_start(said, done_to(option, other)) }
}

pub spec fn done_to(order: Order, thing: Thing) -> Order {
  match order {
    :search(_) => :search(thing)
    :tidy(_) => :tidy(thing)
    :fix(_) => :fix(thing)
    else => :remember(thing)
  }
}

pub proof fn whole_name_is_one_thing(said: [Text], thing: Thing, order: Order) {
  require said.has(thing.adjective), said.has(thing.noun), agrees_with(said, order)

  claim order.thing() == thing

  prove kind_of(thing.adjective) == :keyword and kind_of(thing.noun) == :keyword

  names_are_only_names(thing.adjective, thing, order)
  names_are_only_names(thing.noun, thing, order)
}

// A verb and a whole name mean just one order, and these small words make no figure of speech.
pub proof fn verb_and_name_are_plain(said: [Text], order: Order, thing: Thing, room: Room) {
  require order.thing() == thing
  require said.has(order.verb().name), said.has(thing.adjective), said.has(thing.noun)
  require every word in said {
    word == order.verb().name or word is "ok" | "the" | "one" or thing.is_called(word)
  }

  claim means(said, order, room) and not is_figure_of_speech(said, order) and not said.has("other")

  prove kind_of("ok") == :filler and kind_of("the") == :filler and kind_of("one") == :filler
  prove order.verb().has_word(order.verb().name)
  prove every word in said { kind_of(word) == :filler or belongs_to(word, order) }
  prove every word in said { kind_of(word) is :filler | :keyword }
  prove every word in said { not Verb.go.has_word(word) }
  prove every other: Order {
    if gives(said, other) { other == order }
  } by {
    whole_name_is_one_thing(said, thing, other)
    one_verb_to_a_thing(said, order, other)
  }
}

// No word of a thing's name is a verb or a room, or names anything in another room.
proof fn names_are_only_names(word: Str, thing: Thing, order: Order) {
  claim if thing.is_called(word) and belongs_to(word, order) {
    order.thing() is some(other) and other.is_called(word) and other.room == thing.room
  }

  prove every verb: Verb { not (thing.is_called(word) and verb.has_word(word)) }
  prove every other: Thing {
    if thing.is_called(word) and other.is_called(word) { other.room == thing.room }
  }
}

proof fn one_verb_to_a_thing(said: [Text], one: Order, other: Order) {
  require gives(said, one),
    gives(said, other),
    one.thing() is not none,
    one.thing() == other.thing()

  claim one == other

  prove every word in said {
    if one.verb().has_word(word) { other.verb() == one.verb() }
  } by {
    verbs_are_only_verbs(word, one, other)
  }

  prove every word in said {
    if other.verb().has_word(word) { other.verb() == one.verb() }
  } by {
    verbs_are_only_verbs(word, other, one)
  }

  prove every word in said { kind_of(word) is not :hint(:tidy | :fix | :remember) }
}

proof fn verbs_are_only_verbs(word: Str, one: Order, other: Order) {
  require one.thing() is not none, other.thing() is not none

  claim if one.verb().has_word(word) and belongs_to(word, other) { one.verb() == other.verb() }
}
