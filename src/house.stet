// The house: its rooms, what's in them, and how well the phone works in each.

pub type Percent = Int where 0 <= it <= 100

// The phone's base is in the hall. `metres` and `walls` lie between a room and the base, and
// `reached_from` is the next room on the way back to it. The ground floor is 0.
pub table Room | reached_from: Room? | metres: u8 | walls: u8 | floor: Int {
  hall         | none                | 0          | 0         | 0
  lounge       | :hall               | 4          | 1         | 0
  kitchen      | :hall               | 6          | 1         | 0
  study        | :lounge             | 9          | 2         | 0
  bedroom      | :hall               | 10         | 2         | 1
  garage       | :kitchen            | 12         | 2         | 0
  loft         | :bedroom            | 14         | 4         | 2
  cellar       | :garage             | 17         | 4         | -1
}

// The chance that a word is lost, in either direction, while Dad is in this room.
pub fn Room.loss(self) -> Percent { Int(@metres) + 8 * Int(@walls) }

// Each step deeper into the house makes the line worse, but it's never hopeless.
claim every room: Room {
  if room.reached_from is some(outer) { outer.loss() < room.loss() < 50 }
}

pub fn Room.is_next_to(self, other: Room) -> Bool {
  @reached_from == other or other.reached_from == self
}

pub fn Room.things(self) -> List<Thing> {
  claim every thing: Thing { result.has(thing) == (thing.room == self) }

  Thing.all.filter(thing => thing.room == self)
}

// Names and contents share their words on purpose, so that one lost word leaves a real doubt.
pub table Thing  | room: Room | adjective: Str | noun: Str  | contents: Str {
  winter_coat    | :hall      | "winter"       | "coat"     | "old receipts"
  best_coat      | :hall      | "best"         | "coat"     | "wedding confetti"
  top_drawer     | :lounge    | "top"          | "drawer"   | "birthday cards"
  bottom_drawer  | :lounge    | "bottom"       | "drawer"   | "spare batteries"
  top_shelf      | :lounge    | "top"          | "shelf"    | "holiday photos"
  bottom_shelf   | :lounge    | "bottom"       | "shelf"    | "jigsaw puzzles"
  biscuit_tin    | :kitchen   | "biscuit"      | "tin"      | "sewing needles"
  coffee_tin     | :kitchen   | "coffee"       | "tin"      | "birthday candles"
  biscuit_jar    | :kitchen   | "biscuit"      | "jar"      | "foreign coins"
  coffee_jar     | :kitchen   | "coffee"       | "jar"      | "rubber bands"
  grey_cabinet   | :study     | "grey"         | "cabinet"  | "old payslips"
  green_cabinet  | :study     | "green"        | "cabinet"  | "school reports"
  grey_folder    | :study     | "grey"         | "folder"   | "boiler manuals"
  green_folder   | :study     | "green"        | "folder"   | "holiday brochures"
  oak_wardrobe   | :bedroom   | "oak"          | "wardrobe" | "wedding shoes"
  pine_wardrobe  | :bedroom   | "pine"         | "wardrobe" | "Christmas jumpers"
  oak_chest      | :bedroom   | "oak"          | "chest"    | "spare blankets"
  pine_chest     | :bedroom   | "pine"         | "chest"    | "old letters"
  red_toolbox    | :garage    | "red"          | "toolbox"  | "spare fuses"
  blue_toolbox   | :garage    | "blue"         | "toolbox"  | "foreign plugs"
  red_bucket     | :garage    | "red"          | "bucket"   | "tennis shoes"
  blue_bucket    | :garage    | "blue"         | "bucket"   | "tulip bulbs"
  big_trunk      | :loft      | "big"          | "trunk"    | "Christmas lights"
  small_trunk    | :loft      | "small"        | "trunk"    | "school photos"
  big_suitcase   | :loft      | "big"          | "suitcase" | "baby blankets"
  small_suitcase | :loft      | "small"        | "suitcase" | "wedding photos"
  wooden_crate   | :cellar    | "wooden"       | "crate"    | "Christmas wine"
  plastic_crate  | :cellar    | "plastic"      | "crate"    | "spare bulbs"
  wooden_tub     | :cellar    | "wooden"       | "tub"      | "baby shoes"
  plastic_tub    | :cellar    | "plastic"      | "tub"      | "bicycle lights"
}

pub fn Thing.title(self) -> Text { "{@adjective} {@noun}" }

pub fn Thing.is_called(self, word: Str) -> Bool { word == @adjective or word == @noun }

pub fn Thing.partner(self) -> Thing {
  // Things come in pairs, so it's the only other one with this noun.
  claim every other: Thing { (other == result) == (other != self and other.noun == @noun) }

  Thing.all.first_where(other => other != self and other.noun == @noun)
    else panic("things come in pairs")
}

expect Thing.biscuit_tin.partner() == :coffee_tin
expect Thing.all.all(thing => thing.partner().partner() == thing)
expect Room.hall.loss() == 0
expect Room.cellar.loss() == 49

test "a name or a clue that's heard whole picks out one thing" {
  thing = each(Thing.all)
  expect Thing.all.count(other => other.title() == thing.title()) == 1
  expect Thing.all.count(other => other.contents == thing.contents) == 1
}
