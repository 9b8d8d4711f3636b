import ./helpers { filled_in, hear }
import ./phrasebook { Manner, phrasings }

// ---- Which thing it is

test "other is the partner of the last thing, whatever he set out to do to it" {
  thing = each(Thing.all)
  for job in orders.all.filter(order => order.thing() == thing) {
    for name in ["the other one", "the other {thing.noun}", "OTHER!", "other other one one"] {
      expect choice_after([job.title(), "search {name}"]) == :obey(:search(thing.partner()))
    }
  }
}

test "only a thing that he sets out to do something to changes what other means" {
  between = each(
    "look around",
    "loft",
    "make some tea",
    "what?",
    "the coffee tin",
    "search the tin",
    "don't search the coffee tin",
    "burn the coffee tin",
    "try the coffee tin on",
  )

  expect choice_after(["search the winter coat", between, "wait", "fix the other one"])
    == :obey(:fix(:best_coat))
  expect choice_after(["search the winter coat", between, "fix the other coat"])
    == :obey(:fix(:best_coat))
}

test "a partner that he's told to leave alone sticks in his mind, as its name would" {
  expect choice_after(["loft", "search the big trunk", "not the other one", "search ~"])
    == guessed(:search(:small_trunk), :heard, :conversation)
}

test "the last thing makes no difference to a line that has no other" (
  conversation: Conversation,
  scrap: Scrap,
  job: Order?,
) {
  var mind = mind_after_scraps(conversation)
  var twin = Mind { ..mind, last_job: job }
  heard = Heard { words: fragment(scrap.phrase.text(), scrap.mask), crackled: scrap.crackled }
  expect mind.listen(heard) == twin.listen(heard)
  expect Mind { ..mind, last_job: none } == Mind { ..twin, last_job: none }
}

// ---- Its verb

test "with no verb, he does to the partner what he set out to do to the last thing" {
  thing = each(Thing.all)
  for job in orders.all.filter(order => order.thing() == thing) {
    by_name = choice_after(["{job.verb().name} the {thing.partner().title()}"])
    for text in ["the other one", "the other {thing.noun}", "other", "~ other ~", "other, love"] {
      expect (text, choice_after([job.title(), "loft", text])) == (text, by_name)
    }
  }
}

test "a weak verb is a verb, and he doesn't swap it for the last one" {
  expect choice_after(["tidy the winter coat", "find the other one"]) == :obey(:search(:best_coat))
  expect choice_after(["tidy the winter coat", "go to the other one"])
    == choice_after(["go to the best coat"])
}

test "the earlier parts of an instruction still count when other brings the verb" {
  lines = ["search the coffee tin", "the tin in the kitchen", "the other one"]
  expect choice_after(lines) == :obey(:search(:biscuit_tin)) and room_after(lines) == :kitchen
  expect choice_after(["search the top drawer", "the bottom of the drawer", "the other drawer"])
    == :ask(:muddle)
}

// ---- While he has a question open

test "other can answer his question, and is asked about if it goes against the line" {
  expect choice_after(["fix the winter coat", "tidy the coat", "the other one"])
    == :obey(:tidy(:best_coat))

  for text in [
    "search the other tin",
    "the other tin",
    "the other room",
    "search the other winter coat",
    "search the other room",
    "search the other one in the loft",
    "read the other note",
    "try the other one on",
  ] {
    expect (text, choice_after(["search the winter coat", text])) == (text, :ask(:muddle))
  }
}

test "if the partner doesn't fit his question, it starts a new instruction" {
  lines = ["tidy the coffee tin", "search the drawer in the lounge", "the other tin"]
  expect choice_after(lines) == :obey(:tidy(:biscuit_tin)) and room_after(lines) == :hall
}

// This goes by the question that he asked aloud, and not by what he keeps in mind.
test "whatever he has asked, he acts on other only if that leaves no doubt which thing it is" (
  last: Thing,
  elsewhere: Thing,
  crackled: Bool,
) {
  set_time_limit(120s)
  asked_about = [last, last.partner(), elsewhere].flat_map(thing => {
    ["the A N", "the N", "fix the A one", "V the N", "V the R", "R, love"].map(
      pattern => filled_in(pattern, "search", thing)
    )
  })

  for start in asked_about + openings {
    var mind = Mind {}
    _ = mind.listen(hear("tidy the {last.title()}"))
    :ask(:which(options)) = mind.listen(hear(start)) else continue
    things = Thing.all.filter(thing => options.any(order => order.thing() == thing))
    is_clear =
      things.is_empty() or things == [last] or (things.has(last) and things.has(last.partner()))
    end = if crackled { " ~" } else { "" }
    for text in ["the other one", "no, other", "search the other one", "remember the other one"] {
      var next = copy mind, fresh = Mind { ..mind, last_job: none }
      choice = next.listen(hear(text + end))
      if is_clear {
        expect (start, text, choice.order()?.thing()) == (start, text, last.partner())
      } else {
        // He asks and keeps just what he would if there had been no thing yet.
        expect (start, text, choice) == (start, text, fresh.listen(hear(text + end)))
        expect choice == :ask(:other_what) and next.unfinished == fresh.unfinished
      }

      // The last thing's noun settles it, before or after that.
      for state in [mind, next] {
        with_noun = state.choose(hear("the other {last.noun}{end}"))
        if state.last_job == mind.last_job {
          expect (start, text, with_noun.order()?.thing()) == (start, text, last.partner())
        }
      }
    }
  }
}

// ---- "The other what, love?"

test "until there has been a thing, he asks about other, and never guesses or goes by a name" {
  opening = each(openings)
  for text in [
    "other",
    "the other tin",
    "search the other one",
    "~ other ~",
    "search the other best coat",
    "go to the other room",
  ] {
    expect (text, choice_after([opening, text])) == (text, :ask(:other_what))
  }

  expect choice_after([opening, "not the other one"]) == :refrain
  expect choice_after([opening, "other than that"]) == :ask(:strange_word("than"))
}

test "he keeps the verb, noun and room for the answer to that" {
  parts = each(
    "fix the other one|the coffee tin",
    "fix|the other one|the coffee tin",
    "the other one|the coffee tin|fix it",
    "fix the other one|what?|the other one|the tin|the coffee one",
    "fix the other tin|the coffee one",
    "the biscuit tin|fix the other one|the coffee one",
  )

  expect choice_after(parts.split('|').list()) == :obey(:fix(:coffee_tin))
  expect room_after(["fix the other one in the kitchen", "the coffee tin"]) == :kitchen
  expect choice_after(["tidy the other one", "~ ~ coat"]).order() == :tidy(:best_coat)
}

test "it's a question about a thing, so the answer isn't taken for another instruction" {
  start = each("the other one", "try the other one")
  for answer in ["the one in the kitchen", "the kettle", "the note"] {
    expect (answer, choice_after([start, answer]).order()) == (answer, none)
  }

  for order in orders.all { expect choice_after([start, order.title()]) == :obey(order) }
}

// ---- "No" before it

test "a no just before the other one makes no difference" {
  opening = each("wait", "tidy", "fix the winter coat")
  for no in ["no,", "No, Dad,", "no no", "NO - love -"] {
    for text in ["the other one", "the other coat", "other", "the the other other one ~"] {
      expect (no, choice_after([opening, "{no} {text}"])) == (no, choice_after([opening, text]))
    }
  }
}

test "nor does one with any wording of a search or a chore in between" {
  set_time_limit(120s)
  opening = each("wait", "fix the winter coat")
  for order in orders.all.filter(order => order.thing() == :best_coat) {
    for phrase in phrasings(order) + ["find the best coat", "I need you to sort the best coat"] {
      for manner in Manner.all {
        text = manner.say(phrase.replace("best", "other"))
        expect (text, choice_after([opening, "No, {text}"]))
          == (text, choice_after([opening, text]))
      }
    }
  }
}

test "any other no still tells him to wait, which goes against the rest" {
  text = each(
    "no need for the other one",
    "the other one? no",
    "no need to search the other one",
    "no, no need to tidy the other one",
    "no, go to the other one",
    "no, search the hallway for the other one",
  )
  expect choice_after(["search the winter coat", text]) == :ask(:muddle)
}
