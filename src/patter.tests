import ./orders

test "he has a remark for each of his habits, and for nothing else" {
  for order in orders.all {
    is_habit = order.thing() is some(thing) and dad.habit(thing) == order.verb()
    expect (aside(order) is not none) == is_habit
  }
}

test "he says what's missing from an instruction" {
  expect asking(:which([:go(:hall), :go(:loft)])) == "Go where? Give me a room."
  expect asking(:which([:search(:big_trunk), :fix(:big_trunk)]))
    == "The big trunk? What do you want doing with it?"
  expect asking(:which([:search(:big_trunk), :search(:small_trunk)]))
    == "Which one, the big trunk or the small trunk?"
  expect asking(:which(Thing.all.map(thing => Order.tidy(thing))))
    == "You want me to tidy what, exactly?"
  expect asking(:which(orders.all)) == "Go on, I'm listening. What shall I do?"
}

test "a note gives what's kept in the next place, and not the place" {
  next = each(Thing.all)
  here = if next.room == :bedroom { Thing.top_drawer } else { :oak_chest }
  for find in [Find.first_note(next), :second_note(next), :key(next)] {
    report = searching(here, find)
    expect Thing.all.filter(thing => report.contains(thing.contents)) == [next]
    expect not report.contains(next.noun)
  }
}

expect looking(:loft)
  == "I'm in the loft. There's the big trunk, the small trunk, the big suitcase and the small suitcase."
