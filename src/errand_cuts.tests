import ./helpers { filled_in, hear }
import ./house { Thing }
import ./orders { Order }

// ---- What makes a step

test "a piece is a step if it names a room or a thing, or has him read or look around" {
  text = each(
    "go to the kitchen|and search the coffee tin",
    "search the winter coat|and the best coat|and then lounge",
    "Attic,|THEN the large one|and, the living room",
    "kitchen|and look around|and read the note",
    "what do you see|then what does the clue say?|then look in here|then describe the room",
    "hall|then hall|then hall|then hall|then hall",
  )

  expect_cuts([], text)
}

test "any other piece joins the step before it, or else the first" {
  text = each(
    "",
    "and then",
    "go and wait",
    "go and search the best coat",
    "search the best coat and come back",
    "go to the best coat and have a look",
    "go to the best coat and look",
    "go to the best coat and here, have a quick look",
    "open the best coat and look inside",
    "kitchen and make some tea and say that again",
    "kitchen and find the note",
    "go and get to the lounge and go|and search the top drawer and come back",
    "kitchen, search the coffee tin",
  )

  expect_cuts([], text)
}

// ---- An answer as the first step

test "a first piece is a step if it gives the verb that he asked for" {
  expect_cuts(["the best coat"], "search it|and go to the lounge")
  expect_cuts(["the best coat"], "have a look|then lounge")
  expect_cuts(["the best coat"], "... and then tidy it|and lounge")
  expect_cuts([], "search it and go to the lounge")
  expect_cuts(["the coat"], "search it|and go to the lounge")
  expect_cuts(["search the coat"], "try and go to the lounge")
  expect_cuts(["the best coat"], "wait and go to the lounge")
  expect_cuts(["the best coat"], "lounge and search it")
}

// Some of these finish the instruction, and after others he still has to ask.
test "an answer does just what it would alone, however it opens and whatever step follows" (
  thing: Thing,
) {
  set_time_limit(120s)
  elsewhere = if thing.room == :loft { "the oak chest" } else { "the big trunk" }
  walk = if thing.room == :study { "go to the garage" } else { "go to the study" }
  for (start, answer) in [
    ("the A N", "search it"),
    ("the A N", "have a look"),
    ("the A N", "what's in it?"),
    ("the A N", "remember it"),
    ("the N", "tidy it"),
    ("the N", "have a look"),
    ("the N", "the A one"),
    ("fix the N", "the A one"),
    ("fix", "the N"),
  ] {
    question = filled_in(start, "", thing)
    for opening in ["", "and", "right then,", "go and", "ok then, Dad, go and", "thanks, and"] {
      alone = "{opening} {filled_in(answer, "", thing)}"
      [step] = plan(mind_after_errands([question]), hear(alone)) else panic("an answer is one step")
      for next in [walk, elsewhere, "search {elsewhere}", "read the note"] {
        text = "{alone} and {next}"
        steps = plan(mind_after_errands([question]), hear(text))
        expect (question, text, steps.size, steps[0].after, steps[0].choice)
          == (question, text, 2, step.after, step.choice)
      }
    }
  }
}

test "a walk to the room that he's asking about goes on with the answer, which he keeps" {
  expect last_choice("the cabinet|tidy it and go to the study")
    == :ask(:which([:tidy(:grey_cabinet), :tidy(:green_cabinet)]))
  mind = mind_after_errands(["the cabinet", "tidy it and go to the study", "the grey one"])
  expect mind.done == [Order.go(:study), :tidy(:grey_cabinet)]
}

test "words that answer nothing, or only start an answer, stay with the step after them" {
  text = each(
    "go and search the top drawer",
    "right then, go to the kitchen",
    "thanks, and tidy the top drawer",
    "try and search the best coat",
    "search it and the best one",
  )

  expect_cuts([each("the coat", "search the coat", "ok")], text)
}
