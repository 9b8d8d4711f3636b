import ./helpers { filled_in, hear }
import ./house { Thing }
import ./orders { Order }

// Wordings of a search or a chore, and words that could follow one without being a step.
const verbs: [Str] = [
  "search", "look in", "try", "find", "what's in", "what's on", "tidy", "go and mend", "remember",
]

const afterthoughts: [Str] = [
  "tidy up",
  "go and fix it",
  "remember it",
  "have a look",
  "look inside",
  "find it",
  "say what's in it",
  "come back",
  "wait",
  "make some tea",
  "say that again",
  "thanks",
  "come back and sort it",
  "find it and tidy it",
]

// Ways to give a thing a verb, as patterns for `filled_in`, with a | between lines.
const ways: [Str] = [
  "V the A N",
  "V the N|the A one",
  "V the N|right then, the A N",
  "V|the A N",
  "V|the N|A",
  "the A N|V it",
  "V the other one|the A N",
  "V the P|the other one",
  "V the P and the A N",
  "V the P then the other one",
  "V the P and the N|the A one",
  "V the P then hall then the other one",
]

// ---- Passing a verb on

test "a thing with no verb takes the verb of the step before" {
  verb = each("search", "look in", "find", "try", "go and clean", "mend", "remember")
  steps = ["the winter coat", "the best one, love", "the top drawer in the lounge"]
  alone = steps.flat_map(step => choices([], "{verb} {step}"))
  expect alone.all(choice => choice is :obey(_))
  expect choices([], "{verb} {steps.join(" and ")}") == alone
  expect choices([verb], steps.join(" then ")) == alone
}

test "it takes a verb that he guessed, and keeps it while he asks which thing" {
  expect choices([], "~ the best coat and the winter coat").map(choice => choice.order())
    == [Order.tidy(:best_coat), :tidy(:winter_coat)]

  asked = plan(Mind {}, hear("fix the winter coat and the coat"))[1].after
  expect asked.choose(hear("the best one")) == :obey(:fix(:best_coat))
}

test "it takes none if it has a weak verb or no thing, or the step before had no thing" {
  (first, second) = each(
    ("tidy the winter coat", "go to the best coat"),
    ("tidy the winter coat", "find the best coat"),
    ("tidy the winter coat", "the lounge"),
    ("tidy the winter coat then hall", "the best coat"),
    ("look around", "the best coat"),
  )

  expect choices([], "{first} and {second}").last() == choices([], second).last()
}

test "a try that's passed on can still make a figure of speech" {
  expect choices([], "try the winter coat and the best coat on")[1] == :ask(:muddle)
  expect choices(["try"], "the winter coat and the best coat on")[1] == :ask(:muddle)
}

test "a verb that's passed on does just what it would if you repeated it" (thing: Thing) {
  for verb in ["search", "tidy", "fix", "remember"] {
    for name in ["the A N", "the N", "the other one", "the A one in the {thing.room.name}"] {
      for afterthought in afterthoughts {
        passed_on = filled_in("V the P and {name}, then {afterthought}", verb, thing)
        repeated = filled_in("V the P and V {name}, then {afterthought}", verb, thing)
        expect (passed_on, choices([], passed_on)) == (passed_on, choices([], repeated))
      }
    }
  }
}

// ---- Protecting a verb

test "however a thing got its verb, what follows an and or then never replaces it" (
  thing: Thing,
  is_then: Bool,
) {
  set_time_limit(120s)
  for way in ways {
    for verb in verbs {
      lines = filled_in(way, verb, thing)
      :obey(given) = last_choice(lines) else panic("he didn't obey {lines}")
      for afterthought in afterthoughts {
        rest = "{if is_then { ", then" } else { " and" }} {afterthought}"
        choice = last_choice(lines + rest)
        expect (lines + rest, choice.order() else given) == (lines + rest, given)

        // He asks just when he would if it were all in one line.
        in_one_line = last_choice(filled_in("V the A N", verb, thing) + rest)
        expect (lines + rest, choice) == (lines + rest, in_one_line)
      }
    }
  }
}

test "an answer that's only part of the name keeps his verb too" {
  answer = each("the tin", "coffee", "the one in the kitchen", "kitchen")
  expect last_choice("search|{answer}, then tidy up") == :ask(:muddle)
}

test "a go and that opens a search doesn't clash with what came before it" {
  expect choices([], "find the kitchen and go and open the coffee tin")
    == [:obey(:go(:kitchen)), :obey(:search(:coffee_tin))]
  expect choices(["kitchen", "what's in the kitchen?"], "go and search the coffee tin")
    == [:obey(:search(:coffee_tin))]
}
