// Where Mum has hidden the passport, and how far Dad has got.
import random
import ./house { Room, Thing }

// Two notes lead to the key, whose label leads to the strongbox that holds the passport.
pub data Trail { first_note: Thing, second_note: Thing, key: Thing, strongbox: Thing }
  where 0 < first_note.room.walls < second_note.room.walls < key.room.walls
    and key.room.walls == strongbox.room.walls
    and key.room != strongbox.room

pub fn Trail.lay(edit rng: random.Rng) -> Trail {
  first_note = pick(edit rng, room => room.walls == 1)
  second_note = pick(edit rng, room => room.walls == 2)
  key = pick(edit rng, room => room.walls > 2)
  strongbox = pick(edit rng, room => room.walls > 2 and room != key.room)
  Trail { first_note, second_note, key, strongbox }
}

fn pick(edit rng: random.Rng, suits: fn(Room) -> Bool) -> Thing {
  rng.choice(Thing.all.filter(thing => suits(thing.room))) else panic("the house has such a room")
}

// What a search turns up. A note and the key's label each lead on to another thing.
pub type Find = nothing | first_note(Thing) | second_note(Thing) | key(Thing) | strongbox | passport

pub type Hunt {
  pub readonly trail: Trail,
  pub readonly clue: Thing,  // where the furthest note that he has found leads
  pub readonly has_key: Bool = false,
  has_strongbox: Bool = false,
}
  claim if @has_key {
    @clue == @trail.strongbox
  } else {
    @clue == @trail.first_note or @clue == @trail.second_note or @clue == @trail.key
  }

pub fn Hunt.new(trail: Trail) -> Hunt { Hunt { trail, clue: trail.first_note } }

pub fn Hunt.has_passport(self) -> Bool { @has_key and @has_strongbox }

// What he would find if he searched the thing now.
pub spec fn Hunt.find_in(self, thing: Thing) -> Find {
  Trail { first_note, second_note, key, strongbox } = @trail
  if (thing == key and @has_strongbox) or (thing == strongbox and @has_key) { return :passport }
  if thing == strongbox { return :strongbox }
  if thing == key { return :key(strongbox) }
  if thing == second_note { return :second_note(key) }
  if thing == first_note { :first_note(second_note) } else { :nothing }
}

// The hunt once he has searched the thing, for claims.
pub fn Hunt.after(self, thing: Thing) -> Hunt {
  var hunt = copy self
  _ = hunt.search(thing)
  hunt
}

pub fn Hunt.search(edit self, thing: Thing) -> Find {
  // No search, however wrong, moves anything or loses what he has.
  claim @trail == old @trail
  claim @has_key == (old @has_key or thing == @trail.key)
  claim @has_strongbox == (old @has_strongbox or thing == @trail.strongbox)
  claim result == (old self).find_in(thing)

  // The clue moves on only to where the note that he has just found leads, and always does if he
  // followed it. So it's never anything that he hasn't had in front of him to read out.
  claim if thing == old @clue or @clue != old @clue {
    result == :passport
      or (result is :first_note(next) | :second_note(next) | :key(next) and next == @clue)
  }

  // He finds the passport at the moment when he has both the key and the strongbox.
  claim if not (old self).has_passport() { (result == :passport) == @has_passport() }

  if thing == @trail.first_note {
    if @clue == thing { @clue = @trail.second_note }
    :first_note(@trail.second_note)
  } else if thing == @trail.second_note {
    if not @has_key { @clue = @trail.key }
    :second_note(@trail.key)
  } else if thing == @trail.key {
    @has_key = true
    @clue = @trail.strongbox
    if @has_strongbox { :passport } else { :key(@trail.strongbox) }
  } else if thing == @trail.strongbox {
    @has_strongbox = true
    if @has_key { :passport } else { :strongbox }
  } else {
    :nothing
  }
}

// Whatever he has searched so far, four more searches that follow the notes find the passport.
pub fn notes_lead_to_passport(start: Hunt) -> Bool {
  claim result

  var hunt = copy start
  _ = hunt.search(hunt.clue)
  _ = hunt.search(hunt.clue)
  _ = hunt.search(hunt.clue)
  _ = hunt.search(hunt.clue)
  hunt.has_passport()
}
