// The things that Dad can be told to do.
import ./house { Room, Thing }

// A verb's `words` rule out every verb that lacks them. Its `hints` give way to another verb, as
// "go" does in "go and search the biscuit tin".
pub table Verb | words: [Str] {
  go           | ["try"]
  search       | ["search", "open", "check", "look", "try", "rummage", "examine"]
  tidy         | ["tidy", "sort", "clean"]
  fix          | ["fix", "mend", "repair"]
  remember     | ["remember"]
  look         | ["look", "see", "describe"]
  repeat       | ["repeat", "pardon", "breaking", "hear", "cant", "didnt"]
  read         | ["read", "note", "clue"]
  wait         | ["wait", "stop", "stay", "hold", "hang", "no"]
  tea          | ["tea", "kettle", "cuppa"]
  chat         | ["is", "are", "how", "where"]
}

pub table Verb.hints(self) -> [Str] {
  :go     => ["go", "walk", "head", "come", "get", "climb", "return", "move"]
  :search => ["find", "whats"]
  :repeat => ["say"]
  :chat   => ["hello", "hi", "love", "thanks", "thank"]
  else    => []
}

pub fn Verb.has_word(self, word: Str) -> Bool { @words.has(word) }

pub fn Verb.has_hint(self, word: Str) -> Bool { @hints().has(word) }

pub type Order =
  | go(Room)
  | search(Thing)
  | tidy(Thing)
  | fix(Thing)
  | remember(Thing)
  | look
  | repeat
  | read
  | wait
  | tea
  | chat

pub const all: List<Order> = Room.all.map(room => Order.go(room))
  + Thing.all.map(thing => Order.search(thing))
  + Thing.all.map(thing => Order.tidy(thing))
  + Thing.all.map(thing => Order.fix(thing))
  + Thing.all.map(thing => Order.remember(thing))
  + [Order.look, :repeat, :read, :wait, :tea, :chat]

pub proof fn all_has_each_once() {
  claim every order: Order { all.count_of(order) == 1 }
  claim every order: Order { all.has(order) }
  claim all.all_distinct(order => order)
}

pub fn Order.verb(self) -> Verb {
  match self {
    :go(_) => :go
    :search(_) => :search
    :tidy(_) => :tidy
    :fix(_) => :fix
    :remember(_) => :remember
    :look => :look
    :repeat => :repeat
    :read => :read
    :wait => :wait
    :tea => :tea
    :chat => :chat
  }
}

pub fn Order.thing(self) -> Thing? {
  match self {
    :search(thing) | :tidy(thing) | :fix(thing) | :remember(thing) => thing
    :go(_) | :look | :repeat | :read | :wait | :tea | :chat => none
  }
}

// The room that the order is about, if it's about one.
pub fn Order.room(self) -> Room? {
  match self {
    :go(room) => room
    :tea => :kitchen
    else => @thing()?.room
  }
}

// Dad can walk anywhere, but only the things in his own room are at hand.
pub fn Order.is_at_hand(self, room: Room) -> Bool {
  if @thing() is some(thing) { thing.room == room } else { true }
}

// Whether "go and" adds nothing to this order. "Go up and look around" is two instructions.
pub fn Order.can_follow_go(self) -> Bool { self is :go(_) | :search(_) | :tidy(_) | :fix(_) | :tea }

pub fn Order.title(self) -> Text {
  match self {
    :go(room) => "go to the {room.name}"
    :search(thing) | :tidy(thing) | :fix(thing) | :remember(thing) =>
      "{@verb().name} the {thing.title()}"
    :look => "look around"
    :repeat => "say that again"
    :read => "read the note"
    :wait => "wait"
    :tea => "make some tea"
    :chat => "hello"
  }
}
