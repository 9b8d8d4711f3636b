// What the player reads, apart from the call itself.
import ./house { Room }

// The strength of the signal, from one bar to five.
pub fn bars(room: Room) -> Text { "|".repeat(5 - room.loss() / 10).pad_end(5, '.') }

pub fn map() -> Text {
  var lines: List<Text> = ["The house, and what Mum keeps where:"]
  for room in Room.all {
    way = if room.reached_from is some(outer) {
      "off the {outer.name}"
    } else {
      "by the phone's base"
    }

    lines.push("  {bars(room)} {room.name.upper_ascii()}, {way}")
    for pair in room.things().chunks(2) {
      cells = pair.map(thing => "{thing.title()}: {thing.contents}".pad_end(35))
      lines.push("        {cells.join("").trim_end()}")
    }
  }

  lines.join("\n")
}

expect bars(:hall) == "|||||"
expect bars(:cellar) == "|...."
expect map().contains("  |.... LOFT, off the bedroom\n        big trunk: Christmas lights ")
