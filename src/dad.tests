import ./line

// A ~ stands for a word that was lost.
fn hear(text: Str) -> Heard {
  words = line.words_of(text)
  Heard { words: words.filter(word => word != "~"), crackled: words.has("~") }
}

// What Dad chooses at the last of these lines.
fn choice_after(lines: [Str]) -> Choice {
  var mind = Mind {}, choice = Choice.refrain
  for text in lines { choice = mind.listen(hear(text)) }
  choice
}

fn guessed(order: Order, verb_from: Source, target_from: Source) -> Choice {
  :guess(Guess { order, verb_from, target_from })
}

test "an instruction heard whole is obeyed, whatever is on his mind" (mind: Mind, order: Order) {
  expect mind.choose(hear(order.title())) == :obey(order)
}

test "he completes every fragment of an instruction" (mind: Mind, order: Order, mask: u8) {
  words = line.words_of(order.title())
  var kept = List<line.Word>()
  for at, word in words {
    if ((mask >> at) & 1) == 0 { kept.push(word) }
  }

  expect mind.choose(Heard { words: kept, crackled: true }).order() is not none
}

test "he fills in from what's nearby, and doesn't make the same mistake twice" {
  expect choice_after(["study", "search the ~ cabinet"])
    == guessed(:search(:grey_cabinet), :heard, :nearby)
  expect choice_after(["study", "search the ~ cabinet", "search the ~ cabinet"])
    == guessed(:search(:green_cabinet), :heard, :nearby)
  expect choice_after(["bedroom", "go ~ the ~"]) == guessed(:go(:kitchen), :heard, :habit)
  expect choice_after(["kitchen", "go ~ the ~"]) == guessed(:go(:garage), :heard, :nearby)
}

test "he fills in from recent conversation" {
  expect choice_after(["remember the small trunk", "go ~"])
    == guessed(:go(:loft), :heard, :conversation)
  expect choice_after(["remember the small trunk", "loft", "search ~ ~"])
    == guessed(:search(:small_trunk), :heard, :conversation)
  expect choice_after(["loft", "search the big trunk", "~ the big suitcase"])
    == guessed(:search(:big_suitcase), :conversation, :heard)
  expect choice_after(["kitchen", "don't touch the coffee jar", "search ~"])
    == guessed(:search(:coffee_jar), :heard, :conversation)
}

test "he forgets all but the last three things" {
  lines = [
    "remember small trunk",
    "remember red bucket",
    "remember oak chest",
    "remember top shelf",
  ]
  expect choice_after(lines + ["loft", "search ~ trunk"]).order() == :search(:big_trunk)
}

test "he fills in from habit" {
  expect choice_after(["loft", "~ the big trunk"]) == guessed(:fix(:big_trunk), :habit, :heard)
  expect choice_after(["cellar", "search ~ ~"]) == guessed(:search(:wooden_crate), :heard, :habit)
  expect choice_after(["cellar", "~ the ~ ~"]) == guessed(:tea, :habit, :habit)
  expect choice_after(["tea", "cellar", "~"]) == guessed(:search(:wooden_crate), :habit, :nearby)
}

test "once he has fiddled with a thing, it occurs to him to look inside" {
  expect choice_after(["cellar", "~ the wooden tub", "wait", "~ the ~ ~"])
    == guessed(:search(:wooden_tub), :retry, :conversation)
}

test "everything hangs on whether the don't gets through" {
  expect choice_after(["don't ~ the loft"]) == :refrain
  expect choice_after(["~ go to the loft"]) == :obey(:go(:loft))
}

test "on a clear line he asks, and takes the answer" {
  expect choice_after(["kitchen", "search the tin"])
    == :ask(:which([:search(:biscuit_tin), :search(:coffee_tin)]))
  expect choice_after(["kitchen", "search the tin", "the coffee one"])
    == :obey(:search(:coffee_tin))
  expect choice_after(["kitchen", "the coffee jar", "open it"]) == :obey(:search(:coffee_jar))
  expect choice_after(["kitchen", "search the tin", "hello", "coffee"]) is :ask(:which(_))
  expect choice_after(["burn the best coat"]) == :ask(:strange_word("burn"))
  expect choice_after(["go to the loft and the cellar"]) == :ask(:muddle)
}
