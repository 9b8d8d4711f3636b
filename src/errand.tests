import ./helpers { filled_in, hear }
import ./house { Thing }
import ./line
import ./orders { Order }

// This supposes that nothing stops him before a line's last step.
fn mind_after_errands(lines: [Str]) -> Mind {
  var mind = Mind {}
  for text in lines {
    mind = plan(mind, hear(text)).last()?.after else panic("there's a step")
  }

  mind
}

// Each | is where he should start a new step.
fn expect_cuts(earlier: [Str], text: Str) {
  steps = cut_into_steps(mind_after_errands(earlier), line.words_of(text.replace("|", " ")))
  expect steps.map(words => words.join(" ")).join("|") == text
}

test "a piece is a step if it names a room or a thing, or has him read or look around" {
  text = each(
    "go to the kitchen|and search the coffee tin",
    "search the winter coat|and the best coat|and then lounge",
    "Attic,|THEN the large one|and, the living room",
    "kitchen|and look around|and read the note",
    "what do you see|then what does the clue say?|then look in here|then describe the room",
    "hall|then hall|then hall|then hall|then hall",
  )

  expect_cuts([], text)
}

test "any other piece joins the step before it, or else the first" {
  text = each(
    "",
    "and then",
    "go and wait",
    "go and search the best coat",
    "search the best coat and come back",
    "go to the best coat and have a look",
    "go to the best coat and look",
    "go to the best coat and here, have a quick look",
    "open the best coat and look inside",
    "kitchen and make some tea and say that again",
    "kitchen and find the note",
    "go and get to the lounge and go|and search the top drawer and come back",
    "kitchen, search the coffee tin",
  )

  expect_cuts([], text)
}

test "a first piece is a step if it gives the verb that he asked for" {
  expect_cuts(["the best coat"], "search it|and go to the lounge")
  expect_cuts(["the best coat"], "have a look|then lounge")
  expect_cuts(["the best coat"], "... and then tidy it|and lounge")
  expect_cuts([], "search it and go to the lounge")
  expect_cuts(["the coat"], "search it|and go to the lounge")
  expect_cuts(["search the coat"], "try and go to the lounge")
  expect_cuts(["the best coat"], "wait and go to the lounge")
  expect_cuts(["the best coat"], "lounge and search it")
}

fn choices(earlier: [Str], text: Str) -> List<Choice> {
  plan(mind_after_errands(earlier), hear(text)).map(step => step.choice)
}

test "a thing with no verb takes the verb of the step before" {
  verb = each("search", "look in", "find", "try", "go and clean", "mend", "remember")
  steps = ["the winter coat", "the best one, love", "the top drawer in the lounge"]
  alone = steps.flat_map(step => choices([], "{verb} {step}"))
  expect alone.all(choice => choice is :obey(_))
  expect choices([], "{verb} {steps.join(" and ")}") == alone
  expect choices([verb], steps.join(" then ")) == alone
}

test "it takes a verb that he guessed, and keeps it while he asks which thing" {
  expect choices([], "~ the best coat and the winter coat").map(choice => choice.order())
    == [Order.tidy(:best_coat), :tidy(:winter_coat)]

  asked = plan(Mind {}, hear("fix the winter coat and the coat"))[1].after
  expect asked.choose(hear("the best one")) == :obey(:fix(:best_coat))
}

test "it takes none if it has a weak verb or no thing, or the step before had no thing" {
  (first, second) = each(
    ("tidy the winter coat", "go to the best coat"),
    ("tidy the winter coat", "find the best coat"),
    ("tidy the winter coat", "the lounge"),
    ("tidy the winter coat then hall", "the best coat"),
    ("look around", "the best coat"),
  )

  expect choices([], "{first} and {second}").last() == choices([], second).last()
}

test "a try that's passed on can still make a figure of speech" {
  expect choices([], "try the winter coat and the best coat on")[1] == :ask(:muddle)
  expect choices(["try"], "the winter coat and the best coat on")[1] == :ask(:muddle)
}

test "three steps aren't too much, whatever walks and other pieces they have" {
  text = "go and search the top drawer in the lounge and the best coat in the hall and then loft"
  expect plan(Mind {}, hear(text)).map(step => step.after.room) == [Room.lounge, :hall, :loft]
}

test "four are, and he drops what he asked about and keeps none of them in mind" {
  text = each("search it and lounge and read the note and the top drawer", "hall ~ and ".repeat(4))
  mind = mind_after_errands(["the best coat"])
  [step] = plan(mind, hear(text)) else panic("he took several steps")
  expect step.choice == :ask(:too_much) and step.after == Mind { topics: [:best_coat] }
}

test "a don't or a strange word comes before there being too much" {
  expect choices([], "hall then loft then cellar then not the study") == [:refrain]
  expect choices([], "hall then loft then cellar then study then shed")
    == [:ask(:strange_word("shed"))]
}

test "the other one is a step, and follows the last thing of the steps before it" {
  expect_cuts([], "search the winter coat|and the other one|then no, other")
  expect choices([], "fix the winter coat and the other one then no, other")
    == [:obey(:fix(:winter_coat)), :obey(:fix(:best_coat)), :obey(:fix(:winter_coat))]
  expect choices(["fix the best coat"], "tidy the big trunk then loft then the other one")
    == [:obey(:tidy(:big_trunk)), :obey(:go(:loft)), :obey(:tidy(:small_trunk))]
  expect choices([], "try the winter coat and the other one on")[1] == :ask(:muddle)
}

// Wordings of a search or a chore, and words that could follow one without being a step.
const verbs: [Str] = [
  "search", "look in", "try", "find", "what's in", "what's on", "tidy", "go and mend", "remember",
]

const afterthoughts: [Str] = [
  "tidy up",
  "go and fix it",
  "remember it",
  "have a look",
  "look inside",
  "find it",
  "say what's in it",
  "come back",
  "wait",
  "make some tea",
  "say that again",
  "thanks",
  "come back and sort it",
  "find it and tidy it",
]

// Ways to give a thing a verb, as patterns for `filled_in`, with a | between lines.
const ways: [Str] = [
  "V the A N",
  "V the N|the A one",
  "V the N|right then, the A N",
  "V|the A N",
  "V|the N|A",
  "the A N|V it",
  "V the other one|the A N",
  "V the P|the other one",
  "V the P and the A N",
  "V the P then the other one",
  "V the P and the N|the A one",
  "V the P then hall then the other one",
]

// What he chooses at the last step of the last line.
fn last_choice(lines: Str) -> Choice {
  texts = lines.split('|').list()
  choices(texts[..texts.size - 1], texts[texts.size - 1]).last() else panic("there's always a step")
}

test "however a thing got its verb, what follows an and or then never replaces it" (
  thing: Thing,
  is_then: Bool,
) {
  set_time_limit(120s)
  for way in ways {
    for verb in verbs {
      lines = filled_in(way, verb, thing)
      :obey(given) = last_choice(lines) else panic("he didn't obey {lines}")
      for afterthought in afterthoughts {
        rest = "{if is_then { ", then" } else { " and" }} {afterthought}"
        choice = last_choice(lines + rest)
        expect (lines + rest, choice.order() else given) == (lines + rest, given)

        // He asks just when he would if it were all in one line.
        in_one_line = last_choice(filled_in("V the A N", verb, thing) + rest)
        expect (lines + rest, choice) == (lines + rest, in_one_line)
      }
    }
  }
}

test "an answer that's only part of the name keeps his verb too" {
  answer = each("the tin", "coffee", "the one in the kitchen", "kitchen")
  expect last_choice("search|{answer}, then tidy up") == :ask(:muddle)
}

test "a verb that's passed on does just what it would if you repeated it" (thing: Thing) {
  for verb in ["search", "tidy", "fix", "remember"] {
    for name in ["the A N", "the N", "the other one", "the A one in the {thing.room.name}"] {
      for afterthought in afterthoughts {
        passed_on = filled_in("V the P and {name}, then {afterthought}", verb, thing)
        repeated = filled_in("V the P and V {name}, then {afterthought}", verb, thing)
        expect (passed_on, choices([], passed_on)) == (passed_on, choices([], repeated))
      }
    }
  }
}

// Some of these finish the instruction, and after others he still has to ask.
test "an answer does just what it would alone, however it opens and whatever step follows" (
  thing: Thing,
) {
  set_time_limit(120s)
  elsewhere = if thing.room == :loft { "the oak chest" } else { "the big trunk" }
  walk = if thing.room == :study { "go to the garage" } else { "go to the study" }
  for (start, answer) in [
    ("the A N", "search it"),
    ("the A N", "have a look"),
    ("the A N", "what's in it?"),
    ("the A N", "remember it"),
    ("the N", "tidy it"),
    ("the N", "have a look"),
    ("the N", "the A one"),
    ("fix the N", "the A one"),
    ("fix", "the N"),
  ] {
    question = filled_in(start, "", thing)
    for opening in ["", "and", "right then,", "go and", "ok then, Dad, go and", "thanks, and"] {
      alone = "{opening} {filled_in(answer, "", thing)}"
      [step] = plan(mind_after_errands([question]), hear(alone)) else panic("an answer is one step")
      for next in [walk, elsewhere, "search {elsewhere}", "read the note"] {
        text = "{alone} and {next}"
        steps = plan(mind_after_errands([question]), hear(text))
        expect (question, text, steps.size, steps[0].after, steps[0].choice)
          == (question, text, 2, step.after, step.choice)
      }
    }
  }
}

test "a walk to the room that he's asking about goes on with the answer, which he keeps" {
  expect last_choice("the cabinet|tidy it and go to the study")
    == :ask(:which([:tidy(:grey_cabinet), :tidy(:green_cabinet)]))
  mind = mind_after_errands(["the cabinet", "tidy it and go to the study", "the grey one"])
  expect mind.done == [Order.go(:study), :tidy(:grey_cabinet)]
}

test "words that answer nothing, or only start an answer, stay with the step after them" {
  text = each(
    "go and search the top drawer",
    "right then, go to the kitchen",
    "thanks, and tidy the top drawer",
    "try and search the best coat",
    "search it and the best one",
  )

  expect_cuts([each("the coat", "search the coat", "ok")], text)
}

test "a go and that opens a search doesn't clash with what came before it" {
  expect choices([], "find the kitchen and go and open the coffee tin")
    == [:obey(:go(:kitchen)), :obey(:search(:coffee_tin))]
  expect choices(["kitchen", "what's in the kitchen?"], "go and search the coffee tin")
    == [:obey(:search(:coffee_tin))]
}
