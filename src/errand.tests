// The tests of cuts and verbs are beside those parts, and share these helpers.
import ./helpers { hear }
import ./line

// This supposes that nothing stops him before a line's last step.
fn mind_after_errands(lines: [Str]) -> Mind {
  var mind = Mind {}
  for text in lines {
    mind = plan(mind, hear(text)).last()?.after else panic("there's a step")
  }

  mind
}

// Each | is where he should start a new step.
fn expect_cuts(earlier: [Str], text: Str) {
  steps = cut_into_steps(mind_after_errands(earlier), line.words_of(text.replace("|", " ")))
  expect steps.map(words => words.join(" ")).join("|") == text
}

fn choices(earlier: [Str], text: Str) -> List<Choice> {
  plan(mind_after_errands(earlier), hear(text)).map(step => step.choice)
}

// What he chooses at the last step of the last line.
fn last_choice(lines: Str) -> Choice {
  texts = lines.split('|').list()
  choices(texts[..texts.size - 1], texts[texts.size - 1]).last() else panic("there's always a step")
}

test "three steps aren't too much, whatever walks and other pieces they have" {
  text = "go and search the top drawer in the lounge and the best coat in the hall and then loft"
  expect plan(Mind {}, hear(text)).map(step => step.after.room) == [Room.lounge, :hall, :loft]
}

test "four are, and he drops what he asked about and keeps none of them in mind" {
  text = each("search it and lounge and read the note and the top drawer", "hall ~ and ".repeat(4))
  mind = mind_after_errands(["the best coat"])
  [step] = plan(mind, hear(text)) else panic("he took several steps")
  expect step.choice == :ask(:too_much) and step.after == Mind { topics: [:best_coat] }
}

test "a don't or a strange word comes before there being too much" {
  expect choices([], "hall then loft then cellar then not the study") == [:refrain]
  expect choices([], "hall then loft then cellar then study then shed")
    == [:ask(:strange_word("shed"))]
}

test "the other one is a step, and follows the last thing of the steps before it" {
  expect_cuts([], "search the winter coat|and the other one|then no, other")
  expect choices([], "fix the winter coat and the other one then no, other")
    == [:obey(:fix(:winter_coat)), :obey(:fix(:best_coat)), :obey(:fix(:winter_coat))]
  expect choices(["fix the best coat"], "tidy the big trunk then loft then the other one")
    == [:obey(:tidy(:big_trunk)), :obey(:go(:loft)), :obey(:tidy(:small_trunk))]
  expect choices([], "try the winter coat and the other one on")[1] == :ask(:muddle)
}
