// The tests of answers, guesses and "other" are beside those parts, and share these helpers.
import ./helpers { filled_in, hear }
import ./line
import ./phrasebook { Manner, Phrase, phrasings }

// Lines that leave him with no question open, and then with each kind that he asks.
const openings: List<Text> = [
  "wait",
  "ok",
  "go",
  "try",
  "search",
  "tidy",
  "the coat",
  "search the coat",
  "fix the tin",
  "the best coat",
  "the big trunk",
  "burn it",
  "loft cellar",
  "say hello",
  "find it, love",
]

// Part of a phrase, which was either all that you said or all that got through.
data Scrap { phrase: Phrase, mask: u16, crackled: Bool }

type Conversation = List<Scrap> where it.size <= 6

// What Dad chooses at the last of these lines, and what he knows by then. Each is one instruction,
// and is never cut into an errand's steps.
fn listen_to(lines: [Str]) -> (Choice, Mind) {
  var mind = Mind {}, choice = Choice.refrain
  for text in lines { choice = mind.listen(hear(text)) }
  (choice, mind)
}

fn choice_after(lines: [Str]) -> Choice { listen_to(lines).0 }

fn room_after(lines: [Str]) -> Room { listen_to(lines).1.room }

fn guessed(order: Order, verb_from: Source, target_from: Source) -> Choice {
  :guess(Guess { order, verb_from, target_from })
}

// The words that are left when the mask has picked some out.
fn fragment(text: Str, mask: u16) -> List<line.Word> {
  var kept = List<line.Word>()
  for at, word in line.words_of(text) {
    if ((mask >> (at % 16)) & 1) == 0 { kept.push(word) }
  }

  kept
}

// Unlike a Mind that's drawn at random, this one often has a real question open.
fn mind_after_scraps(conversation: Conversation) -> Mind {
  var mind = Mind {}
  for scrap in conversation {
    words = fragment(scrap.phrase.text(), scrap.mask)
    _ = mind.listen(Heard { words, crackled: scrap.crackled })
  }

  mind
}

// ---- Instructions that he hears whole

test "an instruction heard whole is obeyed, whatever is on his mind" (mind: Mind, order: Order) {
  expect mind.choose(hear(order.title())) == :obey(order)
}

test "after any conversation, an instruction heard whole is obeyed however it's put" (
  conversation: Conversation,
  opening: u8,
  phrase: Phrase,
) {
  var mind = mind_after_scraps(conversation)
  if openings.get(opening % 32) is some(text) { _ = mind.listen(hear(text)) }
  expect (phrase.text(), mind.choose(hear(phrase.text()))) == (phrase.text(), :obey(phrase.order))
}

// ---- "Don't", and words that he doesn't know

test "everything hangs on whether the don't gets through" {
  expect choice_after(["don't ~ the loft"]) == :refrain
  expect choice_after(["~ go to the loft"]) == :obey(:go(:loft))
}

test "a don't that's typed with an accent for its apostrophe still holds him back" {
  expect choice_after(["don´t go ~ the cellar"]) == :refrain
}

test "the word that he asks about on a crackly line is the first that he doesn't know" {
  for (text, word) in [
    ("~ mustn't go to the cellar", "mustn't"),
    ("you shouldn't fix ~ coffee jar", "shouldn't"),
    ("leave ~ biscuit tin alone", "leave"),
  ] {
    expect choice_after([text]) == :ask(:strange_word(word))
  }
}

test "after any conversation, a strange word among any others has him ask and start afresh" (
  conversation: Conversation,
  scrap: Scrap,
  place: u8,
) {
  var mind = mind_after_scraps(conversation), words = fragment(scrap.phrase.text(), scrap.mask)
  before = copy mind
  words.insert(Int(place) % (words.size + 1), "avoid")
  expect mind.listen(Heard { words, crackled: scrap.crackled }) == :ask(:strange_word("avoid"))
  expect (mind.room, mind.done, mind.unfinished) == (before.room, before.done, none)

  words.push("never")
  expect before.choose(Heard { words, crackled: scrap.crackled }) == :refrain
}

test "the word that he asks about is spelled as you typed it, but for its capitals" (
  conversation: Conversation,
  scrap: Scrap,
  place: u8,
) {
  mind = mind_after_scraps(conversation)
  for mark in ["'", "’", "‘", "`", "´", "ʼ", "′", "-", ""] {
    for pattern in ["it_s", "mustn_t", "rock_n_roll"] {
      word = pattern.replace("_", mark)
      for typed in [word, "{word.upper_ascii()}!", "(“{word}”),"] {
        var words = fragment(scrap.phrase.text(), scrap.mask)
        words.insert(Int(place) % (words.size + 1), line.Word(typed))
        expect mind.choose(Heard { words, crackled: scrap.crackled }) == :ask(:strange_word(word))
      }
    }
  }
}

// ---- Small talk and other phrases

test "calling him love doesn't turn a line into small talk" {
  for text in ["find the passport", "what's in it", "search", "go", "the best coat"] {
    expect (text, choice_after(["{text}, love"]).order()) == (text, none)
  }

  expect choice_after(["find the passport, love", "the best coat"]) == :obey(:search(:best_coat))
  expect choice_after(["what, love?"]) == :obey(:repeat)
  for order in orders.all {
    for text in phrasings(order) {
      expect (text, choice_after(["{text}, love"]).order() else order) == (text, order)
    }
  }
}

test "asking if he can hear you does just what hello does, whatever comes before or with it" (
  conversation: Conversation,
  scrap: Scrap,
  is_first: Bool,
) {
  question = each("Can you hear me?", "do you hear me", "can can you you hear hear me me")
  mind = mind_after_scraps(conversation)
  rest = fragment(scrap.phrase.text(), scrap.mask).join(" ")
    + if scrap.crackled { " ~" } else { "" }
  text = if is_first { "_ {rest}" } else { "{rest} _" }
  expect (text, mind.choose(hear(text.replace("_", question))))
    == (text, mind.choose(hear(text.replace("_", "hello"))))
}

test "other lines about hearing aren't a hello" {
  expect choice_after(["I can hear you"]) == :ask(:muddle)
  for text in ["I can't hear you", "can't you hear me?", "didn't you hear me?"] {
    expect choice_after([text]) == :obey(:repeat)
  }
}

test "he doesn't ask what to wait, or what to tea" {
  text = each("go and wait", "go and read the note", "hang it up", "put the kettle down")
  expect choice_after([text]) == :ask(:muddle)
}

// ---- Figures of speech

// Each | is a cut. He has to ask after each part but the last, and end up just as he does when
// they're all in one line.
fn expect_whole_or_in_parts(text: Str, right: Choice) {
  var mind = Mind {}
  parts = text.split('|').list()
  for part in parts[..parts.size - 1] { expect mind.listen(hear(part)) is :ask(:which(_)) }

  expect (text, mind.listen(hear(parts[parts.size - 1]))) == (text, right)
  expect mind.unfinished is none
  expect (text, choice_after([parts.join(" ")])) == (text, right)
}

test "whatever the thing and the verb, a figure of speech has him ask and start afresh" {
  set_time_limit(120s)
  thing = each(Thing.all)
  for order in orders.all.filter(order => order.thing() == thing) {
    for pattern in [
      "V the N of|the A one",
      "the A of the N|V it",
      "the A N|V some of it",
      "the A N|V the room",
      "the A N|V up this room, Dad",
      "V the room|the A N",
      "the room|the A N|ok|V it",
      "the A N in this room|V the room",
      "the A N in the R|V the room",
      "the A N|V in this room",
    ] {
      expect_whole_or_in_parts(filled_in(pattern, order.verb().name, thing), :ask(:muddle))
    }
  }

  for pattern in ["try on|the A N", "try|the A N on", "the A N|try it on", "on the A N|ok|try it"] {
    expect_whole_or_in_parts(filled_in(pattern, "search", thing), :ask(:muddle))
  }
}

test "whatever the thing and the verb, a room that says where it is does no harm" {
  set_time_limit(120s)
  thing = each(Thing.all)
  for order in orders.all.filter(order => order.thing() == thing) {
    for pattern in [
      "V|the A N in this room",
      "the A N|V it in the R",
      "the A N in|that|room|V it",
      "V in the|room|the A N",
      "in this|room, V the A N",
      "V the R|the A N",
      "the A N|V the R one",
      "V V|A A N N in in your your room room",
    ] {
      expect_whole_or_in_parts(filled_in(pattern, order.verb().name, thing), :obey(order))
    }
  }
}

test "a room that has the verb to itself doesn't say where the thing is" {
  text = each("the top drawer|tidy the living room", "the best coat|what's in the room?")
  expect_whole_or_in_parts(text, :ask(:muddle))
}

test "a figure of speech doesn't spoil the next instruction" {
  start = each("try on", "the bottom of the drawer", "tidy the room", "try the best coat on")
  expect choice_after([start, "try the best coat"]) == :obey(:search(:best_coat))
}

test "on a crackly line he takes a figure of speech at its word" {
  text = each("try ~ best coat on", "search the best coat ~ this room")
  expect choice_after([text]) == :obey(:search(:best_coat))
}

// ---- "What's in" and "say that again"

test "two instructions in one step lose him, however each is put and whichever comes first" {
  set_time_limit(120s)
  between = each("and", "and then", "")
  other = each(
    Order.go(:kitchen),
    :tidy(:best_coat),
    :fix(:best_coat),
    :remember(:best_coat),
    :wait,
    :tea,
  )
  requests = phrasings(:repeat) + ["say again", "what's in it?", "say what's inside"]
  for request in requests + ["what's in the winter coat in this room?"] {
    // With no verb, "to the kitchen, what's in it?" is one search, and he asks which thing.
    texts =
      phrasings(other).filter(text => not (text.starts_with("to ") and request.contains("what's")))
    for text in texts {
      for both in ["{request}, {between} {text}", "{text}, {between} {request}"] {
        expect (both, choice_after([both])) == (both, :ask(:muddle))
        expect (both, choice_after(["{both} ~"])) == (both, :ask(:muddle))
      }
    }
  }
}

test "what's in loses him beside a chore, before he asks or guesses which thing" {
  text =
    each("tidy the tin and what's in it?", "fix ~ ~ and say what's in it", "what's in it? tidy")
  expect choice_after([text]) == :ask(:muddle)
}

test "what's in and say are still part of one instruction when they ask for nothing more" {
  (text, order) = each(
    ("remember what's in the big trunk", Order.remember(:big_trunk)),
    ("tidy tidy what's what's in in the best coat", :tidy(:best_coat)),
    ("read the note and say what's in it", :read),
    ("what does the note say again?", :read),
    ("say the clue again", :read),
    ("look around and say what's in here", :look),
    ("say that again and repeat it", :repeat),
    ("I say, search the best coat again", :search(:best_coat)),
  )

  expect choice_after([text]) == :obey(order)
}

test "asking him to say what's in a thing isn't asking him to repeat himself" {
  opening = each(openings)
  for text in ["what's in it", "what's there"] {
    expect choice_after([opening, "say {text}"]) == choice_after([opening, text])
  }

  expect choice_after([opening, "what's that you say?"]) == :obey(:repeat)
}

test "after any conversation, say that again does just what repeat that does, beside any words" (
  conversation: Conversation,
  scrap: Scrap,
  is_first: Bool,
) {
  request = each("say that again", "say it again", "say say that that again again")
  mind = mind_after_scraps(conversation)
  rest = fragment(scrap.phrase.text(), scrap.mask).join(" ")
    + if scrap.crackled { " ~" } else { "" }
  text = if is_first { "_ and {rest}" } else { "{rest} and _" }
  same = request.replace("say", "repeat")
  expect (text, mind.choose(hear(text.replace("_", request))))
    == (text, mind.choose(hear(text.replace("_", same))))
}

// ---- Walking to a thing

test "he walks to a thing if any part of the instruction named its room, even to guess" {
  parts = each(
    "search|the lounge|the top drawer",
    "the top drawer in the living room|tidy it",
    "the top drawer|the lounge one|what?|fix it",
    "search the drawer in the lounge|~ ~",
    "lounge ~ the top drawer",
  )

  expect room_after(parts.split('|').list()) == :lounge
}

test "he doesn't walk to remember a thing, to ask, or for a name from another instruction" {
  parts = each(
    "remember the top drawer in the lounge",
    "search the drawer in the lounge",
    "don't search the top drawer in the lounge",
    "search the bottom of the drawer in the lounge",
    "search the drawer in the lounge|search the top drawer",
    "tidy the drawer in the lounge|search the shelf|the top one",
  )

  expect room_after(parts.split('|').list()) == :hall
}
