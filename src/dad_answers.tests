import ./helpers { hear }
import ./line
import ./phrasebook { phrasings }

// ---- Parts that add up

test "on a clear line he asks, and takes the answer" {
  expect choice_after(["kitchen", "search the tin"])
    == :ask(:which([:search(:biscuit_tin), :search(:coffee_tin)]))
  expect choice_after(["kitchen", "search the tin", "the coffee one"])
    == :obey(:search(:coffee_tin))
  expect choice_after(["kitchen", "the coffee jar", "open it"]) == :obey(:search(:coffee_jar))
  expect choice_after(["kitchen", "search the tin", "hello", "coffee"]) is :ask(:which(_))
  expect choice_after(["burn the best coat"]) == :ask(:strange_word("burn"))
  expect choice_after(["go to the loft and the cellar"]) == :ask(:muddle)
}

// Says one part to a line until he acts, and expects each choice to be the one that he makes when
// the parts so far are all in one line.
fn order_from_parts(room: Room, parts: [Str]) -> Order? {
  var mind = Mind { room }
  for at, part in parts {
    choice = mind.listen(hear(part))
    so_far = parts[..at + 1]
    expect (so_far, choice) == (so_far, Mind { room }.choose(hear(so_far.join(" "))))
    if choice.order() is some(order) { return order }
  }

  none
}

test "an instruction's parts add up to it, in any order" {
  set_time_limit(120s)
  thing = each(Thing.all)
  for order in orders.all.filter(order => order.thing() == thing) {
    parts = [order.verb().name, thing.adjective, thing.noun]
    for (a, b, c) in [(0, 1, 2), (0, 2, 1), (1, 0, 2), (1, 2, 0), (2, 0, 1), (2, 1, 0)] {
      expect order_from_parts(thing.room, [parts[a], parts[b], parts[c]]) == order
    }
  }
}

test "the thing's room can be one of the parts" {
  set_time_limit(120s)
  thing = each(Thing.all)
  here = each(Room.hall, :cellar)
  for order in orders.all.filter(order => order.thing() == thing) {
    (verb, room) = (order.verb().name, thing.room.name)
    expect order_from_parts(here, [verb, room, thing.noun, thing.adjective]) == order
    expect order_from_parts(here, [verb, thing.noun, "the {room} one", thing.adjective]) == order
    expect order_from_parts(here, [thing.noun, thing.adjective, "in the {room}", verb]) == order
  }
}

// The proof about parts starts from his usual words, and this starts from what was typed.
test "any phrase can be cut in two, wherever he asks for the rest" {
  set_time_limit(120s)
  order = each(orders.all.filter(order => order.thing() is none or order.thing() == :big_trunk))
  for words in phrasings(order).map(text => text.words().list()) {
    for cut in 1..words.size {
      parts = [words[..cut].join(" "), words[cut..].join(" ")]
      if parts == ["look in", "here"] {
        // "Look in" has to mean just what "search it" does, so he asks again. See NOTES.md.
        expect choice_after(["look in", "here"]) == choice_after(["search it"])
      } else if choice_after([parts[0]]) is :ask(:which(_)) {
        expect (parts, choice_after([parts[0], parts[1]])) == (parts, :obey(order))
      }
    }
  }
}

// Lines to say in the kitchen, where it takes a verb, an adjective and a noun to give an order.
table KitchenLine | slot: Size? {
  search          | 0
  tidy            | 0
  biscuit         | 1
  coffee          | 1
  tin             | 2
  jar             | 2
  ok              | none
  what            | none
  wait            | none
}

test "he keeps the answers that fit, until he acts or is told something else" (
  lines: List<KitchenLine>,
) {
  blank: [KitchenLine?; 3] = [none, none, none]
  var mind = Mind { room: :kitchen }, slots = copy blank
  for said in lines {
    if said.slot is some(at) {
      if slots[at] is some(earlier) and earlier != said { slots = copy blank }
      slots[at] = said
    }

    choice = mind.listen(hear(said.name))
    if slots is [some(verb), some(adjective), some(noun)] {
      expect choice.order()?.title() == "{verb.name} the {adjective.name} {noun.name}"
      slots = copy blank
    } else if said == :wait {
      expect choice == :obey(:wait)
      slots = copy blank
    } else if said == :what {
      expect choice == :obey(:repeat)
    } else {
      expect choice is :ask(:which(_))
    }
  }
}

test "an answer that doesn't fit starts a new instruction" {
  expect choice_after(["search", "go upstairs", "the loft"]) == :obey(:go(:loft))
  expect choice_after(["go", "the best coat", "remember it"]) == :obey(:remember(:best_coat))
  expect choice_after(["tidy", "find the coat", "the best one"]) == :obey(:search(:best_coat))
}

// ---- Verbs and looks as answers

test "an answer about a thing means what it would with the thing's name in it" {
  set_time_limit(120s)
  verb = each(Verb.search, :tidy, :fix, :remember, :look, :chat)
  for word in verb.words + verb.hints() {
    for phrase in ["_", "at _", "in _", "through _", "around inside _", "in _, love"] {
      answer = "{word} {phrase}"
      in_one_line = choice_after([answer.replace("_", "the best coat")])
      in_parts = choice_after(["the best coat", answer.replace("_", "it")])
      expect (answer, in_parts.order()) == (answer, in_one_line.order())
    }
  }
}

test "once he asks what to do with a thing, any verb is an answer" {
  start = each("go to the best coat", "go and remember the best coat")
  expect choice_after([start, "remember it"]) == :obey(:remember(:best_coat))
  expect choice_after([start, "have a look"]) == :obey(:search(:best_coat))
}

test "whichever thing he has asked about, a look is a search of it" {
  thing = each(Thing.all)
  looks = ["look", "have a look", "Here, have a look", "what about a look?"]
  for answer in looks[..] + ["look inside", "look in there", "say what's in it"] {
    expect choice_after([thing.room.name, thing.title(), answer]) == :obey(:search(thing))
  }
}

test "looking inside is searching it, whatever he has asked" {
  opening = each(openings)
  for text in ["look inside", "look in it", "look through it", "Here, have a look right into it"] {
    expect choice_after([opening, text]) == choice_after([opening, "search it"])
    expect choice_after([opening, "{text} ~"]) == choice_after([opening, "search it ~"])
    expect choice_after([opening, text, "winter"]) == choice_after([opening, "search it", "winter"])
  }
}

test "a look that could be at the room or in a thing is asked about" {
  expect choice_after(["search", "have a look"]) == choice_after(["search"])
  expect choice_after(["the coat", "have a look"]) == choice_after(["search the coat"])
  expect choice_after(["the coat", "have a look", "the best one"]) == :obey(:search(:best_coat))
  expect choice_after(["the coat", "the best one", "have a look"]) == :obey(:search(:best_coat))
}

test "a look is at the room if his question isn't about a thing" {
  start = each("go", "ok", "go upstairs and look around")
  expect choice_after([start, "have a look"]) == :obey(:look)
}

// ---- Rooms as answers

test "a room can say where the thing is, and not where to go" {
  expect choice_after(["search", "the kitchen"]) == choice_after(["search the kitchen"])
  for answer in ["the one in the hall", "hall"] {
    expect choice_after(["search the coat", answer, "the best one"]) == :obey(:search(:best_coat))
  }
}

test "a room that doesn't answer his question is somewhere to go" {
  opening = each(openings)
  for text in ["go kitchen", "back to the kitchen", "through to the kitchen"] {
    expect choice_after([opening, text]) == :obey(:go(:kitchen))
  }

  for start in ["go", "ok", "search the coat", "search the tin", "the coffee tin"] {
    expect choice_after([start, "kitchen"]) == :obey(:go(:kitchen))
  }
}

// ---- Objects as answers

test "an answer that he can't use isn't taken for another instruction" {
  for (start, answer) in [
    ("fix", "the kettle"),
    ("search", "note, Dad"),
    ("tidy", "just that clue please"),
    ("search the coat", "the one in the kitchen"),
    ("the best coat", "the loft one"),
  ] {
    expect (answer, choice_after([start, answer])) == (answer, :ask(:muddle))
    expect choice_after(["{start} {answer}"]) == :ask(:muddle)
  }
}

test "an object with no verb answers a question about what, whatever small words it comes with" {
  set_time_limit(120s)
  (start, object) = each(
    ("fix", "kettle"),
    ("tidy the kitchen", "kettle"),
    ("search", "tea"),
    ("search", "note"),
    ("remember", "clue"),
  )

  befores = ["", "a", "my", "this", "some", "yes, the", "okay, that", "for the", "what about the"]
  for before in befores {
    for after in ["", "now", "then", "again", "there", "in here", "please, Dad", "thanks"] {
      answer = "{before} {object} {after}"
      expect (answer, choice_after([start, answer])) == (answer, choice_after(["{start} {answer}"]))
    }
  }
}

test "those words still give an instruction when they can't be the answer" {
  expect choice_after(["the kettle"]) == :obey(:tea)
  expect choice_after(["fix", "kettle on"]) == :obey(:tea)
  expect choice_after(["search the coat", "the note"]) == :obey(:read)
  expect choice_after(["search", "~ the note"]).order() == :read
  expect choice_after(["search the coat", "up into the loft"]) == :obey(:go(:loft))
  expect choice_after(["go", "the kitchen one"]) == :obey(:go(:kitchen))
}

// ---- Instructions that are never answers

test "a whole new instruction is obeyed, whatever he has asked" {
  opening = each(openings)
  for order in orders.all {
    expect choice_after([opening, order.title()]) == :obey(order)
  }

  for order in orders.all.filter(order => order.thing() is none or order.thing() == :best_coat) {
    for text in phrasings(order) {
      expect (opening, text, choice_after([opening, text])) == (opening, text, :obey(order))
    }
  }

  for text in ["hold it", "say it again", "read it", "try the loft", "where are you?"] {
    expect choice_after([opening, text]) == choice_after([text])
  }
}

test "looking around is describing the room, whatever he has asked" {
  opening = each(openings)
  for text in [
    "look around", "what do you see", "have a look round", "look in here", "look in the room",
  ] {
    expect choice_after([opening, text]) == :obey(:look)
  }
}

// ---- Answers that crackle

test "when an answer crackles, he still knows what he asked" {
  expect choice_after(["loft", "search", "~ big ~"]).order() == :search(:big_trunk)
  expect choice_after(["loft", "search trunk", "the ~ one"]).order() == :search(:big_trunk)
}

test "what's left of a new instruction isn't made to fit his question" {
  expect choice_after(["loft", "search", "~ ~ the kitchen"]).order() == :go(:kitchen)
  expect choice_after(["loft", "search", "go ~ the ~"]).order() is :go(_)
  expect choice_after(["loft", "search trunk", "tidy ~ suitcase"]).order() is :tidy(_)
}

test "whatever is lost of an answer, he does one of the things that he asked about" (
  conversation: Conversation,
  thing: Thing,
  verb: u8,
  given: u8,
  mask: u8,
) {
  var mind = mind_after_scraps(conversation)
  _ = mind.listen(hear("go to the {thing.room.name}"))
  words = line.words_of("{["search", "tidy", "fix", "remember"][verb % 4]} {thing.title()}")
  start = fragment(words.join(" "), given)
  if mind.listen(Heard { words: start, crackled: false }) is not :ask(:which(_)) { return }

  answer = fragment(words.filter(word => not start.has(word)).join(" "), mask)
  order = mind.choose(Heard { words: answer, crackled: true }).order() else panic("he gave up")
  for word in start + answer { expect order.title().words().has(word) }
}
