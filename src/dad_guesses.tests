import ./helpers { hear }

// ---- Filling a gap

test "he completes every fragment of an instruction" (mind: Mind, order: Order, mask: u8) {
  kept = fragment(order.title(), mask)
  expect mind.choose(Heard { words: kept, crackled: true }).order() is not none
}

test "half a phrase is enough for a guess, since the rest may have been lost" {
  for (text, order) in [("hang ~", Order.wait), ("put ~ kettle ~", :tea), ("I ~ hear ~", :repeat)] {
    expect choice_after([text]) == guessed(order, :heard, :heard)
  }

  expect choice_after(["could you ~ ~ the loft"]) == guessed(:go(:loft), :heard, :heard)
}

test "he fills in from what's nearby, and doesn't make the same mistake twice" {
  expect choice_after(["study", "search the ~ cabinet"])
    == guessed(:search(:grey_cabinet), :heard, :nearby)
  expect choice_after(["study", "search the ~ cabinet", "search the ~ cabinet"])
    == guessed(:search(:green_cabinet), :heard, :nearby)
  expect choice_after(["bedroom", "go ~ the ~"]) == guessed(:go(:kitchen), :heard, :habit)
  expect choice_after(["kitchen", "go ~ the ~"]) == guessed(:go(:garage), :heard, :nearby)
}

test "he fills in from recent conversation" {
  expect choice_after(["remember the small trunk", "go ~"])
    == guessed(:go(:loft), :heard, :conversation)
  expect choice_after(["remember the small trunk", "loft", "search ~ ~"])
    == guessed(:search(:small_trunk), :heard, :conversation)
  expect choice_after(["loft", "search the big trunk", "~ the big suitcase"])
    == guessed(:search(:big_suitcase), :conversation, :heard)
  expect choice_after(["kitchen", "don't touch the coffee jar", "search ~"])
    == guessed(:search(:coffee_jar), :heard, :conversation)
}

test "he forgets all but the last three things" {
  lines = [
    "remember small trunk",
    "remember red bucket",
    "remember oak chest",
    "remember top shelf",
  ]
  expect choice_after(lines + ["loft", "search ~ trunk"]).order() == :search(:big_trunk)
}

test "he fills in from habit" {
  expect choice_after(["loft", "~ the big trunk"]) == guessed(:fix(:big_trunk), :habit, :heard)
  expect choice_after(["cellar", "search ~ ~"]) == guessed(:search(:wooden_crate), :heard, :habit)
  expect choice_after(["cellar", "~ the ~ ~"]) == guessed(:tea, :habit, :habit)
  expect choice_after(["tea", "cellar", "~"]) == guessed(:search(:wooden_crate), :habit, :nearby)
}

test "once he has fiddled with a thing, it occurs to him to look inside" {
  expect choice_after(["cellar", "~ the wooden tub", "wait", "~ the ~ ~"])
    == guessed(:search(:wooden_tub), :retry, :conversation)
}

// ---- Up and down

// The floors are written out again here, from the bottom.
const floors: [Str] = ["cellar", "hall lounge kitchen study garage", "bedroom", "loft"]

fn floor_of(room: Room) -> Int {
  floors.find_where(names => names.words().has(room.name)) else panic("each room is on a floor")
}

test "whatever is on his mind, he guesses a room the way that he heard, or asks if there's none" (
  conversation: Conversation,
  topic: Thing,
) {
  set_time_limit(120s)
  var start = mind_after_scraps(conversation)
  _ = start.listen(hear("remember the {topic.title()}"))
  for room in Room.all {
    for (way, sign) in [("up", 1), ("upstairs", 1), ("down", -1), ("downstairs", -1)] {
      rooms = Room.all.filter(other => (floor_of(other) - floor_of(room)).sign() == sign)
      for lines in [
        "go _ to the ~",
        "go _|~",
        "climb _|go to the ~",
        "~ _ to the ~",
        "_|~",
        "try _ ~",
      ] {
        var mind = Mind { ..start, room }, choice = Choice.refrain
        for text in lines.replace("_", way).split('|') { choice = mind.listen(hear(text)) }
        is_right = if choice.order() is :go(_) or mind.room != room {
          rooms.has(mind.room)
        } else {
          true
        }

        expect (lines, room, way, is_right) == (lines, room, way, true)
        if lines.contains("go") {
          expect if rooms.is_empty() { choice is :ask(:which(_)) } else { choice.order() is :go(_) }
        }
      }
    }
  }
}

test "up and down don't stop him going where he heard, or doing what he heard" {
  (text, order) = each(
    ("go downstairs ~ the loft", Order.go(:loft)),
    ("you ~ up in the cellar", :go(:cellar)),
    ("put ~ kettle ~ upstairs", :tea),
    ("tidy up the ~ coat", :tidy(:best_coat)),
  )

  expect choice_after([text]).order() == order
}
