// What each word means to Dad by itself. Both src/reading.stet and src/meaning.stet rest on this.
import ./house { Room, Thing }
import ./orders { Order, Verb }

pub type Kind = keyword | hint(Verb) | negative | filler | strange

pub fn kind_of(word: Str) -> Kind {
  // No verb, room or name is ever passed over.
  claim every order: Order {
    if belongs_to(word, order) { result == :keyword }
  }

  // Nor is a "don't".
  claim (result == :negative) == (word is "dont" | "not" | "never")

  if is_keyword(word) { return :keyword }
  if Verb.all.first_where(verb => verb.has_hint(word)) is some(verb) { return :hint(verb) }
  if negatives.has(word) { return :negative }
  if fillers.has(word) { :filler } else { :strange }
}

pub fn is_keyword(word: Str) -> Bool {
  Verb.all.any(verb => verb.has_word(word))
    or Room.from_name(word) is not none
    or Thing.all.any(thing => thing.is_called(word))
    or word == "other"
}

// Whether the word could be part of an instruction to do this. Until it's spelled out, "other"
// could be any thing.
pub fn belongs_to(word: Str, order: Order) -> Bool {
  order.verb().has_word(word)
    or (order.room() is some(room) and room.name == word)
    or (order.thing() is some(thing) and (thing.is_called(word) or word == "other"))
}

// Words that make no difference to an instruction that has its verb and names a thing. One that
// could, such as "out", "from" or "under", mustn't be added, because Dad would then misinterpret a
// line that he heard whole.
pub const fillers: [Str] = [
  "a", "about", "again", "an", "and", "around", "at", "back", "can", "carefully", "could", "cup",
  "dad", "do", "does", "down", "downstairs", "for", "have", "here", "i", "in", "inside", "into",
  "it", "just", "key", "lets", "make", "me", "my", "need", "now", "of", "ok", "okay", "on", "one",
  "passport", "please", "put", "quick", "quickly", "right", "room", "round", "so", "some", "take",
  "that", "the", "then", "there", "this", "through", "to", "up", "upstairs", "want", "well", "what",
  "will", "would", "yes", "you", "your", "youre",
]

const negatives: [Str] = ["dont", "not", "never"]

// The word that he would use himself.
pub table usual_word(word: Str) -> Str {
  "attic"               => "loft"
  "basement"            => "cellar"
  "hallway"             => "hall"
  "living" or "sitting" => "lounge"
  "office"              => "study"
  "gray"                => "grey"
  "large"               => "big"
  "little"              => "small"
  else                  => word
}

// What a filler points at, which matters when the line names nothing.
pub type Pointer = surroundings | inside | thing

pub table pointer(word: Str) -> Pointer? {
  "around" or "round" or "about" or "here" or "room" => :surroundings
  "in" or "inside" or "into" or "through" => :inside
  "it" or "one"                           => :thing
  else                                    => none
}

// "Room" can say where a thing is after one of these, as in "in this room" or "the living room
// one".
pub fn starts_a_place(word: Str) -> Bool {
  word is "in" | "inside" or Room.from_name(word) is not none
}

// These can come in between. "Room" is one, since it may be said twice.
pub fn continues_a_place(word: Str) -> Bool {
  word is "the" | "this" | "that" | "a" | "my" | "your" | "back" | "upstairs" | "downstairs"
    | "room"
}

// Whether the word makes an instruction of "the note" or "the kettle", as "on" does in "kettle on".
pub fn is_verb_for_object(word: Str) -> Bool {
  word is "read" | "make" | "put" | "have" | "on" or kind_of(word) is :hint(:go | :search | :repeat)
}

pub fn is_adjective(word: Str) -> Bool { Thing.all.any(thing => thing.adjective == word) }

pub fn is_tidy_fix_or_remember(word: Str) -> Bool {
  Verb.tidy.has_word(word) or Verb.fix.has_word(word) or Verb.remember.has_word(word)
}
