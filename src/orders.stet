// The things that Dad can be told to do.
import ./house { Room, Thing }

// A verb's `words` rule out every verb that lacks them. Its `hints` give way to another verb, as
// "go" does in "go and search the biscuit tin".
pub table Verb | words: [Str] {
  go           | ["try"]
  search       | ["search", "open", "check", "look", "try", "rummage", "examine"]
  tidy         | ["tidy", "sort", "clean"]
  fix          | ["fix", "mend", "repair"]
  remember     | ["remember"]
  look         | ["look", "see", "describe"]
  repeat       | ["repeat", "pardon", "breaking", "hear", "cant", "didnt"]
  read         | ["read", "note", "clue"]
  wait         | ["wait", "stop", "stay", "hold", "hang", "no"]
  tea          | ["tea", "kettle", "cuppa"]
  chat         | ["is", "are", "how", "where"]
}

pub table Verb.hints(self) -> [Str] {
  :go     => ["go", "walk", "head", "come", "get", "climb", "return", "move"]
  :search => ["find", "whats"]
  :repeat => ["say"]
  :chat   => ["hello", "hi", "love", "thanks", "thank"]
  else    => []
}

pub fn Verb.has_word(self, word: Str) -> Bool { @words.has(word) }

pub fn Verb.has_hint(self, word: Str) -> Bool { @hints().has(word) }

// An order that names no thing rests on a word or two, which the words around them can give another
// sense. So a word that's listed here counts toward the verb only in a line that has some of this
// company for it. "Put the kettle on" is an order to make tea, and "put the kettle down" isn't.
pub table company(verb: Verb, word: Str) -> [Str]? {
  :go     | "you" or "youre" or "what"              => words_of_motion
  :look   | "see"                                   => ["what", "whats", "around", "round"]
  :look   | "it" or "one"                           => []
  :look   | "this" or "that"                        => words_of_the_room
  :look   | "in" or "inside" or "into" or "through" => words_of_the_room
  :repeat | "hear"                                  => ["cant", "didnt"]
  :repeat | "cant" or "didnt"                       => ["hear"]
  :repeat | "breaking"                              => ["up"]
  :read   | "take" or "find"                        => ["read"]
  :wait   | "hang"                                  => ["on", "about"]
  :wait   | "hold"                                  => ["on", "it"]
  :wait   | "up" or "down" or "back" or "in"        => ["wait", "stay", "stop"]
  :wait   | "upstairs" or "downstairs"              => ["wait", "stay", "stop"]
  :wait   | "need"                                  => ["i"]
  :wait   | "key" or "passport"                     => []
  :tea    | "put" or "take" or "find"               => ["on", "make", "have"]
  :tea    | "move" or "return"                      => ["make", "have"]
  :chat   | "is" or "are" or "how" or "where"       => ["you"]
  :chat   | "what"                                  => ["room"]
  _       | "put"                                   => []
  _       | _                                       => none
}

const words_of_motion: [Str] = [
  "to", "into", "about", "try", "go", "walk", "head", "come", "get", "climb", "return", "move",
]

const words_of_the_room: [Str] = ["here", "room", "around", "round", "about", "what"]

pub type Order =
  | go(Room)
  | search(Thing)
  | tidy(Thing)
  | fix(Thing)
  | remember(Thing)
  | look
  | repeat
  | read
  | wait
  | tea
  | chat

pub const all: List<Order> = Room.all.map(room => Order.go(room))
  + Thing.all.map(thing => Order.search(thing))
  + Thing.all.map(thing => Order.tidy(thing))
  + Thing.all.map(thing => Order.fix(thing))
  + Thing.all.map(thing => Order.remember(thing))
  + [Order.look, :repeat, :read, :wait, :tea, :chat]

pub proof fn all_has_each_once() {
  claim every order: Order { all.count_of(order) == 1 }
  claim every order: Order { all.has(order) }
  claim all.all_distinct(order => order)
}

pub fn Order.verb(self) -> Verb {
  match self {
    :go(_) => :go
    :search(_) => :search
    :tidy(_) => :tidy
    :fix(_) => :fix
    :remember(_) => :remember
    :look => :look
    :repeat => :repeat
    :read => :read
    :wait => :wait
    :tea => :tea
    :chat => :chat
  }
}

pub fn Order.thing(self) -> Thing? {
  match self {
    :search(thing) | :tidy(thing) | :fix(thing) | :remember(thing) => thing
    :go(_) | :look | :repeat | :read | :wait | :tea | :chat => none
  }
}

// The thing that he has to reach to do this. He can remember one from anywhere.
pub fn Order.thing_to_reach(self) -> Thing? {
  if self is :remember(_) { none } else { @thing() }
}

// The room that the order is about, if it's about one.
pub fn Order.room(self) -> Room? {
  match self {
    :go(room) => room
    :tea => :kitchen
    else => @thing()?.room
  }
}

// Dad can walk anywhere, but only the things in his own room are at hand.
pub fn Order.is_at_hand(self, room: Room) -> Bool {
  if @thing() is some(thing) { thing.room == room } else { true }
}

// Whether "go and" adds nothing to this order. "Go up and look around" is two instructions.
pub fn Order.can_follow_go(self) -> Bool { self is :go(_) | :search(_) | :tidy(_) | :fix(_) | :tea }

pub fn Order.title(self) -> Text {
  match self {
    :go(room) => "go to the {room.name}"
    :search(thing) | :tidy(thing) | :fix(thing) | :remember(thing) =>
      "{@verb().name} the {thing.title()}"
    :look => "look around"
    :repeat => "say that again"
    :read => "read the note"
    :wait => "wait"
    :tea => "make some tea"
    :chat => "hello"
  }
}
