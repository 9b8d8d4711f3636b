// What Dad says, before the line gets at it.
import ./dad { Question }
import ./house { Room, Thing }
import ./hunt { Find, Hunt }
import ./orders { Order }

pub fn greeting(clue: Thing) -> Text {
  "Hello? It's your dad. The taxi's on its way and I can't find my passport. Your mother's gone on ahead and left a note: \"It's with the {clue.contents}.\" Well, I don't know where she keeps those. Where do I go?"
}

// He never admits to guessing.
pub fn bluff(turn: Size) -> Str {
  match turn % 4 {
    0 => "Got the gist."
    1 => "Say no more."
    2 => "Way ahead of you."
    else => "Crackly, but I'm with you."
  }
}

pub const refraining = "Right you are, I won't. So what DO you want me to do?"

pub const leaving_the_rest = "I'll leave the rest."

pub fn asking(question: Question) -> Text {
  match question {
    :strange_word(word) =>
      "What do you mean, \"{word}\"? Keep it simple: a room to go to, or a thing to search."
    :muddle => "You've lost me. One thing at a time, love."
    :too_much => "That's too much at once. Three things at most, love."
    :other_what => "The other what, love?"
    :which(options) => asking_which(options)
  }
}

fn asking_which(options: [Order]) -> Text {
  things = Thing.all.filter(thing => options.any(order => order.thing() == thing))
  if options.all(order => order is :go(_)) { return "Go where? Give me a room." }
  if things is [only] { return "The {only.title()}? What do you want doing with it?" }
  if 2 <= things.size <= 4 { return "Which one, {listed(things, "or")}?" }
  if options is [first, ..] and options.all(order => order.verb() == first.verb()) {
    return "You want me to {first.verb().name} what, exactly?"
  }

  "Go on, I'm listening. What shall I do?"
}

fn listed(things: [Thing], conjunction: Str) -> Text {
  names = things.map(thing => "the {thing.title()}")
  [.., _, last] = names else return names.join("")
  "{names[..names.size - 1].join(", ")} {conjunction} {last}"
}

pub fn out_of_reach(thing: Thing, room: Room) -> Text {
  "The {thing.title()} is in the {thing.room.name}, and I'm in the {room.name}. Get me there first."
}

pub table arriving(room: Room) -> Str {
  :hall    => "Back in the hall. Oh, that's better, you could be stood next to me."
  :lounge  => "I'm in the lounge. Who's left the big light on?"
  :kitchen => "I'm in the kitchen, and I'm not even looking at the kettle."
  :study   => "I'm in the study. That printer's flashing at me again."
  :bedroom => "Up in the bedroom. Why does one bed need eleven cushions?"
  :garage  => "I'm in the garage. One day we'll get a car in here."
  :loft    => "I'm up in the loft. Ow. That beam's moved. Can you hear me in the loft?"
  :cellar  => "I'm down in the cellar. It's not damp, it's just a cellar. Hello?"
}

pub fn already_there(room: Room) -> Text { "I'm already in the {room.name}. That was quick." }

pub fn looking(room: Room) -> Text {
  "I'm in the {room.name}. There's {listed(room.things(), "and")}."
}

pub fn remembering(thing: Thing) -> Text {
  "The {thing.title()}, in the {thing.room.name}. I'll bear it in mind."
}

pub fn chatting(room: Room) -> Text {
  "I'm still here, love, in the {room.name}. It's nice to talk. You should ring more."
}

pub const waiting = "Not moving a muscle. You're the boss."

pub const making_tea = "Quite right, nobody ever found anything without a cup of tea. I'm in the kitchen now. Ahh. Where were we?"

pub fn reading(hunt: Hunt) -> Text {
  "Glasses on. She's put \"with the {hunt.clue.contents}.\" That's {hunt.clue.contents}."
}

pub fn searching(thing: Thing, find: Find) -> Text {
  name = thing.title()
  match find {
    :nothing =>
      "Nothing in the {name} but {thing.contents}. {aside(:search(thing)) else "No passport."}"
    :first_note(next) => "There's another note in the {name}! \"First place a burglar would look. Moved it in with the {next.contents}.\""
    :second_note(next) => "Another blessed note in the {name}. \"Second place a burglar would look. Try the {next.contents}.\""
    :key(next) => "A key! There's a little key in the {name}, with a label. \"Strongbox is under the {next.contents}.\""
    :strongbox => "Your mother's strongbox is in the {name}! It's locked. I'll bring it along, but we need the key."
    :passport => "In the {name}! Key, strongbox, and there's my passport! Got it! Look at that hair. I knew where it was all along."
  }
}

pub fn tidying(thing: Thing) -> Text {
  "I've tidied the {thing.title()}. {aside(:tidy(thing)) else "Only the outside, mind."}"
}

pub fn fixing(thing: Thing) -> Text {
  "I've fixed the {thing.title()}. {aside(:fix(thing)) else "It wasn't broken, but now it's less so."}"
}

// What he has to add when he does one of the things that he does out of habit.
table aside(order: Order) -> Str? {
  :search(:winter_coat)    => "And a mint. Still good."
  :search(:top_shelf)      => "That's you in Tenby, crying."
  :search(:biscuit_tin)    => "Forty years, and it fools me every time."
  :search(:green_folder)   => "We never did go to Norway."
  :search(:pine_chest)     => "Who's Graham?"
  :search(:blue_bucket)    => "Or onions. That explains the stew."
  :search(:small_suitcase) => "She looks lovely. I look arrested."
  :search(:wooden_crate)   => "I'd better check it hasn't gone off."
  :tidy(:best_coat)        => "Gave it a brush. It's got two more funerals in it."
  :tidy(:top_drawer)       => "By which I mean it shuts."
  :tidy(:bottom_shelf)     => "It's all in order of height."
  :tidy(:coffee_tin)       => "The label faces the front now, like a civilised house."
  :tidy(:biscuit_jar)      => "Polished it till I could see my face. Wish I hadn't."
  :tidy(:green_cabinet)    => "I've labelled it. The label says CABINET."
  :tidy(:grey_folder)      => "It's dead square with the edge of the desk."
  :tidy(:pine_wardrobe)    => "All the hangers face the same way. Was that so hard?"
  :tidy(:oak_chest)        => "I moved the pile on top of it to the chair."
  :tidy(:red_toolbox)      => "Found a very good bit of wood behind it. I'm keeping that."
  :tidy(:small_trunk)      => "Blew the dust off. It's on me now."
  :tidy(:plastic_crate)    => "Moved it an inch to the left. Transforms the place."
  :tidy(:wooden_tub)       => "The spider and I have come to an arrangement."
  :fix(:bottom_drawer)     => "It doesn't stick any more. It doesn't stop, either."
  :fix(:coffee_jar)        => "That lid will never come loose again."
  :fix(:grey_cabinet)      => "It only wanted a thump."
  :fix(:oak_wardrobe)      => "Three screws left over. That's profit."
  :fix(:blue_toolbox)      => "Tricky, with the tools being inside it."
  :fix(:red_bucket)        => "Bit of tape. A man would have charged eighty quid for that."
  :fix(:big_trunk)         => "Oiled the hinges. And the floor, and a slipper."
  :fix(:big_suitcase)      => "It's got three good wheels, same as your uncle's car."
  :fix(:plastic_tub)       => "Superglue. I'll be holding it for a bit."
  else                     => none
}
