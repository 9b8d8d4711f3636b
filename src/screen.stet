// What the player reads while the game is on.
import unicode
import unicode/wrapping
import ./call { Call, Seconds }
import ./house { Room }
import ./line { Speech }

const columns = 78

// Wraps the text, with its later rows lined up after the label.
pub fn labeled(label: Str, text: Str) -> Text {
  rows =
    wrapping.at_spaces(text, F64(columns - label.size), word => F64(unicode.display_width(word)))
  label + rows.join("\n" + " ".repeat(label.size))
}

pub fn opening() -> Text {
  "YOU'RE BREAKING UP, DAD\n\n{map()}\n\n{help()}\n\nThe phone rings."
}

pub fn help() -> Text {
  """
    Type what you say to Dad, such as:
      go to the kitchen        search the coffee tin    remember the big trunk
      read the note            say that again           look around
    If he picks the wrong one of a pair, such as the two tins, put him right:
      no, the other one        search the other tin
    Or send him on an errand of up to three steps, joined by "and" or "then":
      go to the kitchen and search the coffee tin and the coffee jar
    He stops early if he finds something, has to ask, or can't reach a thing.
    Deeper in the house, more words get lost (~~~), and he fills in the gaps
    from what's near him, what you last talked about, and habit.
    Each word costs a second of his battery, and each step costs {call.seconds_for(:wait)} or more.
    These are free, and he doesn't hear them: map, help, hang up.
    """
}

// What you hear of Dad's speech, and then the state of the line if the call is still on.
pub fn turn(speech: Speech, phone: Call) -> Text {
  heard = "\n" + labeled("Dad: ", speech.live())
  if phone.ending() is not none { return heard }
  "{heard}\n     (signal {bars(phone.mind.room)}  battery {phone.battery}s)"
}

pub fn too_long(battery: Seconds) -> Text {
  "His battery won't last that long. Say it in {battery.with_noun("word", "words")} at most."
}

pub fn outcome(phone: Call) -> Text {
  text = match phone.ending() {
    :found_passport =>
      "He's got his passport, with {phone.battery}s of battery to spare. Outside, a taxi toots."
    :flat_battery => "Beep. Beep. The line goes dead. {hiding_place(phone)}"
    none => "You hang up. He carries on talking for some time. {hiding_place(phone)}"
  }

  labeled("", text)
}

fn hiding_place(phone: Call) -> Text {
  trail = phone.hunt.trail
  "The passport was in a strongbox in the {trail.strongbox.title()}, and the key was in the {trail.key.title()}."
}

// The strength of the signal, from one bar to five.
pub fn bars(room: Room) -> Text { "|".repeat(5 - room.loss() / 10).pad_end(5, '.') }

pub fn map() -> Text {
  var lines: List<Text> = ["The house, and what Mum keeps where:"]
  for room in Room.all {
    way = if room.reached_from is some(outer) {
      "off the {outer.name}"
    } else {
      "by the phone's base"
    }

    lines.push("  {bars(room)} {room.name.upper_ascii()}, {way}")
    for pair in room.things().chunks(2) {
      cells = pair.map(thing => "{thing.title()}: {thing.contents}".pad_end(35))
      lines.push("        {cells.join("").trim_end()}")
    }
  }

  lines.join("\n")
}

expect bars(:hall) == "|||||"
expect bars(:cellar) == "|...."
expect map().contains("  |.... LOFT, off the bedroom\n        big trunk: Christmas lights ")
expect labeled("Dad: ", "hello ".repeat(13)) == "Dad: {"hello ".repeat(11)}hello\n     hello"
