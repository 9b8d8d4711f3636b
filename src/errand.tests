import ./line

// A ~ stands for a word that was lost.
fn hear(text: Str) -> Heard {
  words = line.words_of(text)
  Heard { words: words.filter(word => word != "~"), crackled: words.has("~") }
}

fn mind_after(lines: [Str]) -> Mind {
  var mind = Mind {}
  for text in lines { _ = mind.listen(hear(text)) }
  mind
}

// Each | is where he should start a new step.
fn expect_cuts(earlier: [Str], text: Str) {
  steps = cut_into_steps(mind_after(earlier), line.words_of(text.replace("|", " ")))
  expect steps.map(words => words.join(" ")).join("|") == text
}

test "a piece is a step if it names a room or a thing, or has him read or look around" {
  text = each(
    "go to the kitchen|and search the coffee tin",
    "search the winter coat|and the best coat|and then lounge",
    "Attic,|THEN the large one|and, the living room",
    "kitchen|and look around|and read the note",
    "what do you see|then what does the clue say?|then look in here|then describe the room",
    "hall|then hall|then hall|then hall|then hall",
  )

  expect_cuts([], text)
}

test "any other piece joins the step before it, or else the first" {
  text = each(
    "",
    "and then",
    "go and wait",
    "go and search the best coat",
    "search the best coat and come back",
    "go to the best coat and have a look",
    "go to the best coat and look",
    "go to the best coat and here, have a quick look",
    "open the best coat and look inside",
    "kitchen and make some tea and say that again",
    "kitchen and find the note",
    "go and get to the lounge and go|and search the top drawer and come back",
    "kitchen, search the coffee tin",
  )

  expect_cuts([], text)
}

test "a first piece is a step if it completes what he asked about" {
  expect_cuts(["the best coat"], "search it|and go to the lounge")
  expect_cuts(["the best coat"], "have a look|then lounge")
  expect_cuts(["the best coat"], "... and then tidy it|and lounge")
  expect_cuts([], "search it and go to the lounge")
  expect_cuts(["the coat"], "search it and go to the lounge")
  expect_cuts(["the best coat"], "wait and go to the lounge")
  expect_cuts(["the best coat"], "lounge and search it")
}
