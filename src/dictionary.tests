test "no word is in two classes, where one would hide the other" {
  hints = Verb.all.flat_map(verb => copy verb.hints())
  others = hints + negatives + fillers
  for word in others {
    expect not is_keyword(word) and others.count(other => other == word) == 1
  }

  for thing in Thing.all {
    expect Room.all.all(room => not thing.is_called(room.name))
    expect Verb.all.all(
      verb => not verb.has_word(thing.adjective) and not verb.has_word(thing.noun)
    )
  }
}
