const trail = Trail {
  first_note: :coffee_tin,
  second_note: :oak_chest,
  key: :big_trunk,
  strongbox: :wooden_tub,
}

test "any seed lays a trail that leads deeper, and to the passport" (seed: Int) {
  var rng = random.new(seed)
  expect notes_lead_to_passport(Hunt(Trail.lay(edit rng)))
}

test "each note leads to the next, and an old one doesn't set him back" {
  var hunt = Hunt(trail)
  expect hunt.search(:biscuit_tin) == :nothing
  expect hunt.search(:coffee_tin) == :first_note(:oak_chest)
  expect hunt.search(:oak_chest) == :second_note(:big_trunk)
  expect hunt.search(:coffee_tin) == :first_note(:oak_chest)
  expect hunt.clue == :big_trunk
  expect hunt.search(:big_trunk) == :key(:wooden_tub)
  expect not hunt.has_passport()
  expect hunt.search(:wooden_tub) == :passport
}

test "he can stumble on the strongbox before the key" {
  var hunt = Hunt(trail)
  expect hunt.search(:wooden_tub) == :strongbox
  expect not hunt.has_passport()
  expect hunt.search(:big_trunk) == :passport
}
