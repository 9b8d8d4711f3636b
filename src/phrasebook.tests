// Ways to put each order in English. They're written by hand, and not made from Dad's vocabulary or
// from an order's title, so that a slip in one of those can't hide itself. None of them means
// anything else as the answer to a question, as a bare "look" or a room's name can.
import ./house { Room, Thing }
import ./orders { Order }

pub fn phrasings(order: Order) -> List<Text> {
  (patterns, names): (Str, List<Text>) = match order {
    :go(room) => (
      "go to the _|to the _|walk through to the _|head back to the _|get to the _|come into the _|climb up to the _|return to the _|move to the _",
      names_of_room(room),
    )
    :search(thing) => (
      "search the _|look in the _|have a look inside the _|go and open the _|check the _ for your passport|what's in the _?|rummage through the _|try the _|examine the _|look at the _|say what's in the _",
      names_of_thing(thing),
    )
    :tidy(thing) => ("tidy up the _|sort the _|go and clean the _", names_of_thing(thing))
    :fix(thing) => ("fix the _|mend the _|go and repair the _", names_of_thing(thing))
    :remember(thing) => ("remember the _|just remember that _", names_of_thing(thing))
    :look => ("look around|have a look round|what do you see?|describe the room|look in here", [""])
    :repeat => (
      "say that again|say it again|repeat that|pardon?|you're breaking up|I can't hear you|I didn't hear that",
      [""],
    )
    :read => ("read the note|read it again|what does the clue say?|what's on the note?", [""])
    :wait => ("wait|stop|stay there|hold on|hold it|hang on|no", [""])
    :tea => ("make some tea|put the kettle on|go and have a cuppa|have a cup of tea", [""])
    :chat => (
      "hello|hi|thanks|thank you|how are you?|where are you?|can you hear me?|do you hear me",
      [""],
    )
  }

  patterns.split('|').list().flat_map(pattern => names.map(name => pattern.replace("_", name)))
}

fn names_of_room(room: Room) -> List<Text> {
  match room {
    :hall => ["hall", "hallway"]
    :lounge => ["lounge", "living room", "sitting room"]
    :study => ["study", "office"]
    :loft => ["loft", "attic"]
    :cellar => ["cellar", "basement"]
    :kitchen | :bedroom | :garage => [room.name]
  }
}

fn names_of_thing(thing: Thing) -> List<Text> {
  name = thing.name.replace("_", " ")
  other = name.replace("grey", "gray").replace("big", "large").replace("small", "little")
  [name, "{other} in the {thing.room.name}"]
}

// Ways of saying a phrase that leave its meaning alone.
pub type Manner = plain | polite | shouted | punctuated | every_word_twice

pub fn Manner.say(self, phrase: Str) -> Text {
  match self {
    :plain => phrase
    :polite => "Dad, could you please {phrase} for me?"
    :shouted => phrase.upper_ascii()
    :punctuated => "OK... now “{phrase.replace("'", "’")}”!"
    :every_word_twice => phrase.words().map(word => "{word} {word}").join(" ")
  }
}

// One of the ways to put an order.
pub data Phrase { order: Order, variant: u8, manner: Manner }

pub fn Phrase.text(self) -> Text {
  all = phrasings(@order)
  @manner.say(all[Int(@variant) % all.size])
}
