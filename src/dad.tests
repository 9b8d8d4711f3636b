import ./helpers { filled_in, hear }
import ./line
import ./phrasebook { Manner, Phrase, phrasings }

// What Dad chooses at the last of these lines, and what he knows by then. Each is one instruction,
// and is never cut into an errand's steps.
fn listen_to(lines: [Str]) -> (Choice, Mind) {
  var mind = Mind {}, choice = Choice.refrain
  for text in lines { choice = mind.listen(hear(text)) }
  (choice, mind)
}

fn choice_after(lines: [Str]) -> Choice { listen_to(lines).0 }

fn room_after(lines: [Str]) -> Room { listen_to(lines).1.room }

fn guessed(order: Order, verb_from: Source, target_from: Source) -> Choice {
  :guess(Guess { order, verb_from, target_from })
}

test "an instruction heard whole is obeyed, whatever is on his mind" (mind: Mind, order: Order) {
  expect mind.choose(hear(order.title())) == :obey(order)
}

// The words that are left when the mask has picked some out.
fn fragment(text: Str, mask: u16) -> List<line.Word> {
  var kept = List<line.Word>()
  for at, word in line.words_of(text) {
    if ((mask >> (at % 16)) & 1) == 0 { kept.push(word) }
  }

  kept
}

// Part of a phrase, which was either all that you said or all that got through.
data Scrap { phrase: Phrase, mask: u16, crackled: Bool }

type Conversation = List<Scrap> where it.size <= 6

// Unlike a Mind that's drawn at random, this one often has a real question open.
fn mind_after_scraps(conversation: Conversation) -> Mind {
  var mind = Mind {}
  for scrap in conversation {
    words = fragment(scrap.phrase.text(), scrap.mask)
    _ = mind.listen(Heard { words, crackled: scrap.crackled })
  }

  mind
}

test "after any conversation, an instruction heard whole is obeyed however it's put" (
  conversation: Conversation,
  opening: u8,
  phrase: Phrase,
) {
  var mind = mind_after_scraps(conversation)
  if openings.get(opening % 32) is some(text) { _ = mind.listen(hear(text)) }
  expect (phrase.text(), mind.choose(hear(phrase.text()))) == (phrase.text(), :obey(phrase.order))
}

test "he completes every fragment of an instruction" (mind: Mind, order: Order, mask: u8) {
  kept = fragment(order.title(), mask)
  expect mind.choose(Heard { words: kept, crackled: true }).order() is not none
}

test "he fills in from what's nearby, and doesn't make the same mistake twice" {
  expect choice_after(["study", "search the ~ cabinet"])
    == guessed(:search(:grey_cabinet), :heard, :nearby)
  expect choice_after(["study", "search the ~ cabinet", "search the ~ cabinet"])
    == guessed(:search(:green_cabinet), :heard, :nearby)
  expect choice_after(["bedroom", "go ~ the ~"]) == guessed(:go(:kitchen), :heard, :habit)
  expect choice_after(["kitchen", "go ~ the ~"]) == guessed(:go(:garage), :heard, :nearby)
}

test "he fills in from recent conversation" {
  expect choice_after(["remember the small trunk", "go ~"])
    == guessed(:go(:loft), :heard, :conversation)
  expect choice_after(["remember the small trunk", "loft", "search ~ ~"])
    == guessed(:search(:small_trunk), :heard, :conversation)
  expect choice_after(["loft", "search the big trunk", "~ the big suitcase"])
    == guessed(:search(:big_suitcase), :conversation, :heard)
  expect choice_after(["kitchen", "don't touch the coffee jar", "search ~"])
    == guessed(:search(:coffee_jar), :heard, :conversation)
}

test "he forgets all but the last three things" {
  lines = [
    "remember small trunk",
    "remember red bucket",
    "remember oak chest",
    "remember top shelf",
  ]
  expect choice_after(lines + ["loft", "search ~ trunk"]).order() == :search(:big_trunk)
}

test "he fills in from habit" {
  expect choice_after(["loft", "~ the big trunk"]) == guessed(:fix(:big_trunk), :habit, :heard)
  expect choice_after(["cellar", "search ~ ~"]) == guessed(:search(:wooden_crate), :heard, :habit)
  expect choice_after(["cellar", "~ the ~ ~"]) == guessed(:tea, :habit, :habit)
  expect choice_after(["tea", "cellar", "~"]) == guessed(:search(:wooden_crate), :habit, :nearby)
}

test "once he has fiddled with a thing, it occurs to him to look inside" {
  expect choice_after(["cellar", "~ the wooden tub", "wait", "~ the ~ ~"])
    == guessed(:search(:wooden_tub), :retry, :conversation)
}

test "everything hangs on whether the don't gets through" {
  expect choice_after(["don't ~ the loft"]) == :refrain
  expect choice_after(["~ go to the loft"]) == :obey(:go(:loft))
}

test "on a clear line he asks, and takes the answer" {
  expect choice_after(["kitchen", "search the tin"])
    == :ask(:which([:search(:biscuit_tin), :search(:coffee_tin)]))
  expect choice_after(["kitchen", "search the tin", "the coffee one"])
    == :obey(:search(:coffee_tin))
  expect choice_after(["kitchen", "the coffee jar", "open it"]) == :obey(:search(:coffee_jar))
  expect choice_after(["kitchen", "search the tin", "hello", "coffee"]) is :ask(:which(_))
  expect choice_after(["burn the best coat"]) == :ask(:strange_word("burn"))
  expect choice_after(["go to the loft and the cellar"]) == :ask(:muddle)
}

test "an answer about a thing means what it would with the thing's name in it" {
  set_time_limit(120s)
  verb = each(Verb.search, :tidy, :fix, :remember, :look, :chat)
  for word in verb.words + verb.hints() {
    for phrase in ["_", "at _", "in _", "through _", "around inside _", "in _, love"] {
      answer = "{word} {phrase}"
      in_one_line = choice_after([answer.replace("_", "the best coat")])
      in_parts = choice_after(["the best coat", answer.replace("_", "it")])
      expect (answer, in_parts.order()) == (answer, in_one_line.order())
    }
  }
}

test "whichever thing he has asked about, a look is a search of it" {
  thing = each(Thing.all)
  looks = ["look", "have a look", "Here, have a look", "what about a look?"]
  for answer in looks[..] + ["look inside", "look in there", "say what's in it"] {
    expect choice_after([thing.room.name, thing.title(), answer]) == :obey(:search(thing))
  }
}

// Lines that leave him with no question open, and then with each kind that he asks.
const openings: List<Text> = [
  "wait",
  "ok",
  "go",
  "try",
  "search",
  "tidy",
  "the coat",
  "search the coat",
  "fix the tin",
  "the best coat",
  "the big trunk",
  "burn it",
  "loft cellar",
  "say hello",
  "find it, love",
]

test "looking inside is searching it, whatever he has asked" {
  opening = each(openings)
  for text in ["look inside", "look in it", "look through it", "Here, have a look right into it"] {
    expect choice_after([opening, text]) == choice_after([opening, "search it"])
    expect choice_after([opening, "{text} ~"]) == choice_after([opening, "search it ~"])
    expect choice_after([opening, text, "winter"]) == choice_after([opening, "search it", "winter"])
  }
}

test "looking around is describing the room, whatever he has asked" {
  opening = each(openings)
  for text in [
    "look around", "what do you see", "have a look round", "look in here", "look in the room",
  ] {
    expect choice_after([opening, text]) == :obey(:look)
  }
}

test "a whole new instruction is obeyed, whatever he has asked" {
  opening = each(openings)
  for order in orders.all {
    expect choice_after([opening, order.title()]) == :obey(order)
  }

  for order in orders.all.filter(order => order.thing() is none or order.thing() == :best_coat) {
    for text in phrasings(order) {
      expect (opening, text, choice_after([opening, text])) == (opening, text, :obey(order))
    }
  }

  for text in ["hold it", "say it again", "read it", "try the loft", "where are you?"] {
    expect choice_after([opening, text]) == choice_after([text])
  }
}

// Says one part to a line until he acts, and expects each choice to be the one that he makes when
// the parts so far are all in one line.
fn order_from_parts(room: Room, parts: [Str]) -> Order? {
  var mind = Mind { room }
  for at, part in parts {
    choice = mind.listen(hear(part))
    so_far = parts[..at + 1]
    expect (so_far, choice) == (so_far, Mind { room }.choose(hear(so_far.join(" "))))
    if choice.order() is some(order) { return order }
  }

  none
}

test "an instruction's parts add up to it, in any order" {
  set_time_limit(120s)
  thing = each(Thing.all)
  for order in orders.all.filter(order => order.thing() == thing) {
    parts = [order.verb().name, thing.adjective, thing.noun]
    for (a, b, c) in [(0, 1, 2), (0, 2, 1), (1, 0, 2), (1, 2, 0), (2, 0, 1), (2, 1, 0)] {
      expect order_from_parts(thing.room, [parts[a], parts[b], parts[c]]) == order
    }
  }
}

test "the thing's room can be one of the parts" {
  set_time_limit(120s)
  thing = each(Thing.all)
  here = each(Room.hall, :cellar)
  for order in orders.all.filter(order => order.thing() == thing) {
    (verb, room) = (order.verb().name, thing.room.name)
    expect order_from_parts(here, [verb, room, thing.noun, thing.adjective]) == order
    expect order_from_parts(here, [verb, thing.noun, "the {room} one", thing.adjective]) == order
    expect order_from_parts(here, [thing.noun, thing.adjective, "in the {room}", verb]) == order
  }
}

test "a room that doesn't answer his question is somewhere to go" {
  opening = each(openings)
  for text in ["go kitchen", "back to the kitchen", "through to the kitchen"] {
    expect choice_after([opening, text]) == :obey(:go(:kitchen))
  }

  for start in ["go", "ok", "search the coat", "search the tin", "the coffee tin"] {
    expect choice_after([start, "kitchen"]) == :obey(:go(:kitchen))
  }
}

// Lines to say in the kitchen, where it takes a verb, an adjective and a noun to give an order.
table KitchenLine | slot: Size? {
  search          | 0
  tidy            | 0
  biscuit         | 1
  coffee          | 1
  tin             | 2
  jar             | 2
  ok              | none
  what            | none
  wait            | none
}

test "he keeps the answers that fit, until he acts or is told something else" (
  lines: List<KitchenLine>,
) {
  blank: [KitchenLine?; 3] = [none, none, none]
  var mind = Mind { room: :kitchen }, slots = copy blank
  for said in lines {
    if said.slot is some(at) {
      if slots[at] is some(earlier) and earlier != said { slots = copy blank }
      slots[at] = said
    }

    choice = mind.listen(hear(said.name))
    if slots is [some(verb), some(adjective), some(noun)] {
      expect choice.order()?.title() == "{verb.name} the {adjective.name} {noun.name}"
      slots = copy blank
    } else if said == :wait {
      expect choice == :obey(:wait)
      slots = copy blank
    } else if said == :what {
      expect choice == :obey(:repeat)
    } else {
      expect choice is :ask(:which(_))
    }
  }
}

test "an answer that doesn't fit starts a new instruction" {
  expect choice_after(["search", "go upstairs", "the loft"]) == :obey(:go(:loft))
  expect choice_after(["go", "the best coat", "remember it"]) == :obey(:remember(:best_coat))
  expect choice_after(["tidy", "find the coat", "the best one"]) == :obey(:search(:best_coat))
}

test "once he asks what to do with a thing, any verb is an answer" {
  start = each("go to the best coat", "go and remember the best coat")
  expect choice_after([start, "remember it"]) == :obey(:remember(:best_coat))
  expect choice_after([start, "have a look"]) == :obey(:search(:best_coat))
}

test "a look that could be at the room or in a thing is asked about" {
  expect choice_after(["search", "have a look"]) == choice_after(["search"])
  expect choice_after(["the coat", "have a look"]) == choice_after(["search the coat"])
  expect choice_after(["the coat", "have a look", "the best one"]) == :obey(:search(:best_coat))
  expect choice_after(["the coat", "the best one", "have a look"]) == :obey(:search(:best_coat))
}

test "a look is at the room if his question isn't about a thing" {
  start = each("go", "ok", "go upstairs and look around")
  expect choice_after([start, "have a look"]) == :obey(:look)
}

test "a room can say where the thing is, and not where to go" {
  expect choice_after(["search", "the kitchen"]) == choice_after(["search the kitchen"])
  for answer in ["the one in the hall", "hall"] {
    expect choice_after(["search the coat", answer, "the best one"]) == :obey(:search(:best_coat))
  }
}

test "calling him love doesn't turn a line into small talk" {
  for text in ["find the passport", "what's in it", "search", "go", "the best coat"] {
    expect (text, choice_after(["{text}, love"]).order()) == (text, none)
  }

  expect choice_after(["find the passport, love", "the best coat"]) == :obey(:search(:best_coat))
  expect choice_after(["what, love?"]) == :obey(:repeat)
  for order in orders.all {
    for text in phrasings(order) {
      expect (text, choice_after(["{text}, love"]).order() else order) == (text, order)
    }
  }
}

test "asking him to say what's in a thing isn't asking him to repeat himself" {
  opening = each(openings)
  for text in ["what's in it", "what's there"] {
    expect choice_after([opening, "say {text}"]) == choice_after([opening, text])
  }

  expect choice_after([opening, "what's that you say?"]) == :obey(:repeat)
}

test "an answer that he can't use isn't taken for another instruction" {
  for (start, answer) in [
    ("fix", "the kettle"),
    ("search", "note, Dad"),
    ("tidy", "just that clue please"),
    ("search the coat", "the one in the kitchen"),
    ("the best coat", "the loft one"),
  ] {
    expect (answer, choice_after([start, answer])) == (answer, :ask(:muddle))
    expect choice_after(["{start} {answer}"]) == :ask(:muddle)
  }
}

test "an object with no verb answers a question about what, whatever small words it comes with" {
  set_time_limit(120s)
  (start, object) = each(
    ("fix", "kettle"),
    ("tidy the kitchen", "kettle"),
    ("search", "tea"),
    ("search", "note"),
    ("remember", "clue"),
  )

  befores = ["", "a", "my", "this", "some", "yes, the", "okay, that", "for the", "what about the"]
  for before in befores {
    for after in ["", "now", "then", "again", "there", "in here", "please, Dad", "thanks"] {
      answer = "{before} {object} {after}"
      expect (answer, choice_after([start, answer])) == (answer, choice_after(["{start} {answer}"]))
    }
  }
}

test "those words still give an instruction when they can't be the answer" {
  expect choice_after(["the kettle"]) == :obey(:tea)
  expect choice_after(["fix", "kettle on"]) == :obey(:tea)
  expect choice_after(["search the coat", "the note"]) == :obey(:read)
  expect choice_after(["search", "~ the note"]).order() == :read
  expect choice_after(["search the coat", "up into the loft"]) == :obey(:go(:loft))
  expect choice_after(["go", "the kitchen one"]) == :obey(:go(:kitchen))
}

// The proof about parts starts from his usual words, and this starts from what was typed.
test "any phrase can be cut in two, wherever he asks for the rest" {
  set_time_limit(120s)
  order = each(orders.all.filter(order => order.thing() is none or order.thing() == :big_trunk))
  for words in phrasings(order).map(text => text.words().list()) {
    for cut in 1..words.size {
      parts = [words[..cut].join(" "), words[cut..].join(" ")]
      if parts == ["look in", "here"] {
        // "Look in" has to mean just what "search it" does, so he asks again. See NOTES.md.
        expect choice_after(["look in", "here"]) == choice_after(["search it"])
      } else if choice_after([parts[0]]) is :ask(:which(_)) {
        expect (parts, choice_after([parts[0], parts[1]])) == (parts, :obey(order))
      }
    }
  }
}

test "he doesn't ask what to wait, or what to tea" {
  text = each("go and wait", "go and read the note", "hang it up", "put the kettle down")
  expect choice_after([text]) == :ask(:muddle)
}

test "half a phrase is enough for a guess, since the rest may have been lost" {
  for (text, order) in [("hang ~", Order.wait), ("put ~ kettle ~", :tea), ("I ~ hear ~", :repeat)] {
    expect choice_after([text]) == guessed(order, :heard, :heard)
  }

  expect choice_after(["could you ~ ~ the loft"]) == guessed(:go(:loft), :heard, :heard)
}

test "when an answer crackles, he still knows what he asked" {
  expect choice_after(["loft", "search", "~ big ~"]).order() == :search(:big_trunk)
  expect choice_after(["loft", "search trunk", "the ~ one"]).order() == :search(:big_trunk)
}

test "what's left of a new instruction isn't made to fit his question" {
  expect choice_after(["loft", "search", "~ ~ the kitchen"]).order() == :go(:kitchen)
  expect choice_after(["loft", "search", "go ~ the ~"]).order() is :go(_)
  expect choice_after(["loft", "search trunk", "tidy ~ suitcase"]).order() is :tidy(_)
}

test "whatever is lost of an answer, he does one of the things that he asked about" (
  conversation: Conversation,
  thing: Thing,
  verb: u8,
  given: u8,
  mask: u8,
) {
  var mind = mind_after_scraps(conversation)
  _ = mind.listen(hear("go to the {thing.room.name}"))
  words = line.words_of("{["search", "tidy", "fix", "remember"][verb % 4]} {thing.title()}")
  start = fragment(words.join(" "), given)
  if mind.listen(Heard { words: start, crackled: false }) is not :ask(:which(_)) { return }

  answer = fragment(words.filter(word => not start.has(word)).join(" "), mask)
  order = mind.choose(Heard { words: answer, crackled: true }).order() else panic("he gave up")
  for word in start + answer { expect order.title().words().has(word) }
}

test "a don't that's typed with an accent for its apostrophe still holds him back" {
  expect choice_after(["don´t go ~ the cellar"]) == :refrain
}

test "the word that he asks about on a crackly line is the first that he doesn't know" {
  for (text, word) in [
    ("~ mustn't go to the cellar", "mustn't"),
    ("you shouldn't fix ~ coffee jar", "shouldn't"),
    ("leave ~ biscuit tin alone", "leave"),
  ] {
    expect choice_after([text]) == :ask(:strange_word(word))
  }
}

test "after any conversation, a strange word among any others has him ask and start afresh" (
  conversation: Conversation,
  scrap: Scrap,
  place: u8,
) {
  var mind = mind_after_scraps(conversation), words = fragment(scrap.phrase.text(), scrap.mask)
  before = copy mind
  words.insert(Int(place) % (words.size + 1), "avoid")
  expect mind.listen(Heard { words, crackled: scrap.crackled }) == :ask(:strange_word("avoid"))
  expect (mind.room, mind.done, mind.unfinished) == (before.room, before.done, none)

  words.push("never")
  expect before.choose(Heard { words, crackled: scrap.crackled }) == :refrain
}

// Each | is a cut. He has to ask after each part but the last, and end up just as he does when
// they're all in one line.
fn expect_whole_or_in_parts(text: Str, right: Choice) {
  var mind = Mind {}
  parts = text.split('|').list()
  for part in parts[..parts.size - 1] { expect mind.listen(hear(part)) is :ask(:which(_)) }

  expect (text, mind.listen(hear(parts[parts.size - 1]))) == (text, right)
  expect mind.unfinished is none
  expect (text, choice_after([parts.join(" ")])) == (text, right)
}

test "whatever the thing and the verb, a figure of speech has him ask and start afresh" {
  set_time_limit(120s)
  thing = each(Thing.all)
  for order in orders.all.filter(order => order.thing() == thing) {
    for pattern in [
      "V the N of|the A one",
      "the A of the N|V it",
      "the A N|V some of it",
      "the A N|V the room",
      "the A N|V up this room, Dad",
      "V the room|the A N",
      "the room|the A N|ok|V it",
      "the A N in this room|V the room",
      "the A N in the R|V the room",
      "the A N|V in this room",
    ] {
      expect_whole_or_in_parts(filled_in(pattern, order.verb().name, thing), :ask(:muddle))
    }
  }

  for pattern in ["try on|the A N", "try|the A N on", "the A N|try it on", "on the A N|ok|try it"] {
    expect_whole_or_in_parts(filled_in(pattern, "search", thing), :ask(:muddle))
  }
}

test "whatever the thing and the verb, a room that says where it is does no harm" {
  set_time_limit(120s)
  thing = each(Thing.all)
  for order in orders.all.filter(order => order.thing() == thing) {
    for pattern in [
      "V|the A N in this room",
      "the A N|V it in the R",
      "the A N in|that|room|V it",
      "V in the|room|the A N",
      "in this|room, V the A N",
      "V the R|the A N",
      "the A N|V the R one",
      "V V|A A N N in in your your room room",
    ] {
      expect_whole_or_in_parts(filled_in(pattern, order.verb().name, thing), :obey(order))
    }
  }
}

test "a room that has the verb to itself doesn't say where the thing is" {
  text = each("the top drawer|tidy the living room", "the best coat|what's in the room?")
  expect_whole_or_in_parts(text, :ask(:muddle))
}

test "a figure of speech doesn't spoil the next instruction" {
  start = each("try on", "the bottom of the drawer", "tidy the room", "try the best coat on")
  expect choice_after([start, "try the best coat"]) == :obey(:search(:best_coat))
}

test "on a crackly line he takes a figure of speech at its word" {
  text = each("try ~ best coat on", "search the best coat ~ this room")
  expect choice_after([text]) == :obey(:search(:best_coat))
}

test "asking if he can hear you does just what hello does, whatever comes before or with it" (
  conversation: Conversation,
  scrap: Scrap,
  is_first: Bool,
) {
  question = each("Can you hear me?", "do you hear me", "can can you you hear hear me me")
  mind = mind_after_scraps(conversation)
  rest = fragment(scrap.phrase.text(), scrap.mask).join(" ")
    + if scrap.crackled { " ~" } else { "" }
  text = if is_first { "_ {rest}" } else { "{rest} _" }
  expect (text, mind.choose(hear(text.replace("_", question))))
    == (text, mind.choose(hear(text.replace("_", "hello"))))
}

test "other lines about hearing aren't a hello" {
  expect choice_after(["I can hear you"]) == :ask(:muddle)
  for text in ["I can't hear you", "can't you hear me?", "didn't you hear me?"] {
    expect choice_after([text]) == :obey(:repeat)
  }
}

test "he walks to a thing if any part of the instruction named its room, even to guess" {
  parts = each(
    "search|the lounge|the top drawer",
    "the top drawer in the living room|tidy it",
    "the top drawer|the lounge one|what?|fix it",
    "search the drawer in the lounge|~ ~",
    "lounge ~ the top drawer",
  )

  expect room_after(parts.split('|').list()) == :lounge
}

test "he doesn't walk to remember a thing, to ask, or for a name from another instruction" {
  parts = each(
    "remember the top drawer in the lounge",
    "search the drawer in the lounge",
    "don't search the top drawer in the lounge",
    "search the bottom of the drawer in the lounge",
    "search the drawer in the lounge|search the top drawer",
    "tidy the drawer in the lounge|search the shelf|the top one",
  )

  expect room_after(parts.split('|').list()) == :hall
}

test "other is the partner of the last thing, whatever he set out to do to it" {
  thing = each(Thing.all)
  for job in orders.all.filter(order => order.thing() == thing) {
    for name in ["the other one", "the other {thing.noun}", "OTHER!", "other other one one"] {
      expect choice_after([job.title(), "search {name}"]) == :obey(:search(thing.partner()))
    }
  }
}

test "only a thing that he sets out to do something to changes what other means" {
  between = each(
    "look around",
    "loft",
    "make some tea",
    "what?",
    "the coffee tin",
    "search the tin",
    "don't search the coffee tin",
    "burn the coffee tin",
    "try the coffee tin on",
  )

  expect choice_after(["search the winter coat", between, "wait", "fix the other one"])
    == :obey(:fix(:best_coat))
  expect choice_after(["search the winter coat", between, "fix the other coat"])
    == :obey(:fix(:best_coat))
}

test "other can answer his question, and is asked about if it goes against the line" {
  expect choice_after(["fix the winter coat", "tidy the coat", "the other one"])
    == :obey(:tidy(:best_coat))

  for text in [
    "search the other tin",
    "the other tin",
    "the other room",
    "search the other winter coat",
    "search the other room",
    "search the other one in the loft",
    "read the other note",
    "try the other one on",
  ] {
    expect (text, choice_after(["search the winter coat", text])) == (text, :ask(:muddle))
  }
}

test "a partner that he's told to leave alone sticks in his mind, as its name would" {
  expect choice_after(["loft", "search the big trunk", "not the other one", "search ~"])
    == guessed(:search(:small_trunk), :heard, :conversation)
}

test "until there has been a thing, he asks about other, and never guesses or goes by a name" {
  opening = each(openings)
  for text in [
    "other",
    "the other tin",
    "search the other one",
    "~ other ~",
    "search the other best coat",
    "go to the other room",
  ] {
    expect (text, choice_after([opening, text])) == (text, :ask(:other_what))
  }

  expect choice_after([opening, "not the other one"]) == :refrain
  expect choice_after([opening, "other than that"]) == :ask(:strange_word("than"))
}

test "he keeps the verb, noun and room for the answer to that" {
  parts = each(
    "fix the other one|the coffee tin",
    "fix|the other one|the coffee tin",
    "the other one|the coffee tin|fix it",
    "fix the other one|what?|the other one|the tin|the coffee one",
    "fix the other tin|the coffee one",
    "the biscuit tin|fix the other one|the coffee one",
  )

  expect choice_after(parts.split('|').list()) == :obey(:fix(:coffee_tin))
  expect room_after(["fix the other one in the kitchen", "the coffee tin"]) == :kitchen
  expect choice_after(["tidy the other one", "~ ~ coat"]).order() == :tidy(:best_coat)
}

test "it's a question about a thing, so the answer isn't taken for another instruction" {
  start = each("the other one", "try the other one")
  for answer in ["the one in the kitchen", "the kettle", "the note"] {
    expect (answer, choice_after([start, answer]).order()) == (answer, none)
  }

  for order in orders.all { expect choice_after([start, order.title()]) == :obey(order) }
}

test "with no verb, he does to the partner what he set out to do to the last thing" {
  thing = each(Thing.all)
  for job in orders.all.filter(order => order.thing() == thing) {
    by_name = choice_after(["{job.verb().name} the {thing.partner().title()}"])
    for text in ["the other one", "the other {thing.noun}", "other", "~ other ~", "other, love"] {
      expect (text, choice_after([job.title(), "loft", text])) == (text, by_name)
    }
  }
}

test "a weak verb is a verb, and he doesn't swap it for the last one" {
  expect choice_after(["tidy the winter coat", "find the other one"]) == :obey(:search(:best_coat))
  expect choice_after(["tidy the winter coat", "go to the other one"])
    == choice_after(["go to the best coat"])
}

test "the earlier parts of an instruction still count when other brings the verb" {
  lines = ["search the coffee tin", "the tin in the kitchen", "the other one"]
  expect choice_after(lines) == :obey(:search(:biscuit_tin)) and room_after(lines) == :kitchen
  expect choice_after(["search the top drawer", "the bottom of the drawer", "the other drawer"])
    == :ask(:muddle)
}

test "if the partner doesn't fit his question, it starts a new instruction" {
  lines = ["tidy the coffee tin", "search the drawer in the lounge", "the other tin"]
  expect choice_after(lines) == :obey(:tidy(:biscuit_tin)) and room_after(lines) == :hall
}

test "a no just before the other one makes no difference" {
  opening = each("wait", "tidy", "fix the winter coat")
  for no in ["no,", "No, Dad,", "no no", "NO - love -"] {
    for text in ["the other one", "the other coat", "other", "the the other other one ~"] {
      expect (no, choice_after([opening, "{no} {text}"])) == (no, choice_after([opening, text]))
    }
  }
}

test "nor does one with any wording of a search or a chore in between" {
  set_time_limit(120s)
  opening = each("wait", "fix the winter coat")
  for order in orders.all.filter(order => order.thing() == :best_coat) {
    for phrase in phrasings(order) + ["find the best coat", "I need you to sort the best coat"] {
      for manner in Manner.all {
        text = manner.say(phrase.replace("best", "other"))
        expect (text, choice_after([opening, "No, {text}"]))
          == (text, choice_after([opening, text]))
      }
    }
  }
}

test "any other no still tells him to wait, which goes against the rest" {
  text = each(
    "no need for the other one",
    "the other one? no",
    "no need to search the other one",
    "no, no need to tidy the other one",
    "no, go to the other one",
    "no, search the hallway for the other one",
  )
  expect choice_after(["search the winter coat", text]) == :ask(:muddle)
}

test "the last thing makes no difference to a line that has no other" (
  conversation: Conversation,
  scrap: Scrap,
  job: Order?,
) {
  var mind = mind_after_scraps(conversation)
  var twin = Mind { ..mind, last_job: job }
  heard = Heard { words: fragment(scrap.phrase.text(), scrap.mask), crackled: scrap.crackled }
  expect mind.listen(heard) == twin.listen(heard)
  expect Mind { ..mind, last_job: none } == Mind { ..twin, last_job: none }
}

test "two instructions in one step lose him, however each is put and whichever comes first" {
  set_time_limit(120s)
  between = each("and", "and then", "")
  other = each(
    Order.go(:kitchen),
    :tidy(:best_coat),
    :fix(:best_coat),
    :remember(:best_coat),
    :wait,
    :tea,
  )
  requests = phrasings(:repeat) + ["say again", "what's in it?", "say what's inside"]
  for request in requests + ["what's in the winter coat in this room?"] {
    // With no verb, "to the kitchen, what's in it?" is one search, and he asks which thing.
    texts =
      phrasings(other).filter(text => not (text.starts_with("to ") and request.contains("what's")))
    for text in texts {
      for both in ["{request}, {between} {text}", "{text}, {between} {request}"] {
        expect (both, choice_after([both])) == (both, :ask(:muddle))
        expect (both, choice_after(["{both} ~"])) == (both, :ask(:muddle))
      }
    }
  }
}

test "after any conversation, say that again does just what repeat that does, beside any words" (
  conversation: Conversation,
  scrap: Scrap,
  is_first: Bool,
) {
  request = each("say that again", "say it again", "say say that that again again")
  mind = mind_after_scraps(conversation)
  rest = fragment(scrap.phrase.text(), scrap.mask).join(" ")
    + if scrap.crackled { " ~" } else { "" }
  text = if is_first { "_ and {rest}" } else { "{rest} and _" }
  same = request.replace("say", "repeat")
  expect (text, mind.choose(hear(text.replace("_", request))))
    == (text, mind.choose(hear(text.replace("_", same))))
}

test "what's in loses him beside a chore, before he asks or guesses which thing" {
  text =
    each("tidy the tin and what's in it?", "fix ~ ~ and say what's in it", "what's in it? tidy")
  expect choice_after([text]) == :ask(:muddle)
}

test "what's in and say are still part of one instruction when they ask for nothing more" {
  (text, order) = each(
    ("remember what's in the big trunk", Order.remember(:big_trunk)),
    ("tidy tidy what's what's in in the best coat", :tidy(:best_coat)),
    ("read the note and say what's in it", :read),
    ("what does the note say again?", :read),
    ("say the clue again", :read),
    ("look around and say what's in here", :look),
    ("say that again and repeat it", :repeat),
    ("I say, search the best coat again", :search(:best_coat)),
  )

  expect choice_after([text]) == :obey(order)
}

// This goes by the question that he asked aloud, and not by what he keeps in mind.
test "whatever he has asked, he acts on other only if that leaves no doubt which thing it is" (
  last: Thing,
  elsewhere: Thing,
  crackled: Bool,
) {
  set_time_limit(120s)
  asked_about = [last, last.partner(), elsewhere].flat_map(thing => {
    ["the A N", "the N", "fix the A one", "V the N", "V the R", "R, love"].map(
      pattern => filled_in(pattern, "search", thing)
    )
  })

  for start in asked_about + openings {
    var mind = Mind {}
    _ = mind.listen(hear("tidy the {last.title()}"))
    :ask(:which(options)) = mind.listen(hear(start)) else continue
    things = Thing.all.filter(thing => options.any(order => order.thing() == thing))
    is_clear =
      things.is_empty() or things == [last] or (things.has(last) and things.has(last.partner()))
    end = if crackled { " ~" } else { "" }
    for text in ["the other one", "no, other", "search the other one", "remember the other one"] {
      var next = copy mind, fresh = Mind { ..mind, last_job: none }
      choice = next.listen(hear(text + end))
      if is_clear {
        expect (start, text, choice.order()?.thing()) == (start, text, last.partner())
      } else {
        // He asks and keeps just what he would if there had been no thing yet.
        expect (start, text, choice) == (start, text, fresh.listen(hear(text + end)))
        expect choice == :ask(:other_what) and next.unfinished == fresh.unfinished
      }

      // The last thing's noun settles it, before or after that.
      for state in [mind, next] {
        with_noun = state.choose(hear("the other {last.noun}{end}"))
        if state.last_job == mind.last_job {
          expect (start, text, with_noun.order()?.thing()) == (start, text, last.partner())
        }
      }
    }
  }
}

// The floors are written out again here, from the bottom.
const floors: [Str] = ["cellar", "hall lounge kitchen study garage", "bedroom", "loft"]

fn floor_of(room: Room) -> Int {
  floors.find_where(names => names.words().has(room.name)) else panic("each room is on a floor")
}

test "whatever is on his mind, he guesses a room the way that he heard, or asks if there's none" (
  conversation: Conversation,
  topic: Thing,
) {
  set_time_limit(120s)
  var start = mind_after_scraps(conversation)
  _ = start.listen(hear("remember the {topic.title()}"))
  for room in Room.all {
    for (way, sign) in [("up", 1), ("upstairs", 1), ("down", -1), ("downstairs", -1)] {
      rooms = Room.all.filter(other => (floor_of(other) - floor_of(room)).sign() == sign)
      for lines in [
        "go _ to the ~",
        "go _|~",
        "climb _|go to the ~",
        "~ _ to the ~",
        "_|~",
        "try _ ~",
      ] {
        var mind = Mind { ..start, room }, choice = Choice.refrain
        for text in lines.replace("_", way).split('|') { choice = mind.listen(hear(text)) }
        is_right = if choice.order() is :go(_) or mind.room != room {
          rooms.has(mind.room)
        } else {
          true
        }

        expect (lines, room, way, is_right) == (lines, room, way, true)
        if lines.contains("go") {
          expect if rooms.is_empty() { choice is :ask(:which(_)) } else { choice.order() is :go(_) }
        }
      }
    }
  }
}

test "up and down don't stop him going where he heard, or doing what he heard" {
  (text, order) = each(
    ("go downstairs ~ the loft", Order.go(:loft)),
    ("you ~ up in the cellar", :go(:cellar)),
    ("put ~ kettle ~ upstairs", :tea),
    ("tidy up the ~ coat", :tidy(:best_coat)),
  )

  expect choice_after([text]).order() == order
}

test "the word that he asks about is spelled as you typed it, but for its capitals" (
  conversation: Conversation,
  scrap: Scrap,
  place: u8,
) {
  mind = mind_after_scraps(conversation)
  for mark in ["'", "’", "‘", "`", "´", "ʼ", "′", "-", ""] {
    for pattern in ["it_s", "mustn_t", "rock_n_roll"] {
      word = pattern.replace("_", mark)
      for typed in [word, "{word.upper_ascii()}!", "(“{word}”),"] {
        var words = fragment(scrap.phrase.text(), scrap.mask)
        words.insert(Int(place) % (words.size + 1), line.Word(typed))
        expect mind.choose(Heard { words, crackled: scrap.crackled }) == :ask(:strange_word(word))
      }
    }
  }
}
