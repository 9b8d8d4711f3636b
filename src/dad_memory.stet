// What he remembers of a turn.
part of dad

const max_topics = 3

// Chooses what to do, and remembers the turn.
pub fn Mind.listen(edit self, heard: Heard) -> Choice {
  claim result == (old self).choose(heard)

  // He ends up where he chose to go, or with the thing that he's to search, tidy or fix if he heard
  // the name of its room. Otherwise he stays put.
  claim @room == match result.order() {
    :go(room) => room
    :tea => Room.kitchen
    :search(thing) | :tidy(thing) | :fix(thing) if (old self).has_heard(thing.room.name, heard) =>
      thing.room
    else => old @room
  }

  // He remembers any walk, and having done what he chose if it was then at hand, and nothing that
  // he didn't do.
  claim every order: Order {
    @done.has(order)
      == ((old @done).has(order)
        or (result.order() == order and order.is_at_hand(@room))
        or (order == :go(@room) and @room != old @room and result.order() != :tea))
  }

  // Whatever he sets out to do to a thing is his last job, and nothing else changes that.
  claim @last_job == match result.order() {
    :search(_) | :tidy(_) | :fix(_) | :remember(_) => result.order()
    else => old @last_job
  }

  // He remembers exactly what he has asked about, even if he repeats the question, and forgets it
  // when he does anything else.
  claim if result is :ask(:which(options)) {
    @unfinished is some(start)
      and start.options() == options
      and start == (old self).instruction_so_far((old self).gist_of(heard))
  } else if result == :ask(:other_what) {
    @unfinished == (old self).instruction_so_far((old self).gist_of(heard)).without_adjectives()
  } else if result.order() == :repeat {
    @unfinished == old @unfinished
  } else {
    @unfinished is none
  }

  choice = @choose(heard)
  gist = @instruction_so_far(@gist_of(heard))
  if choice is :ask(:which(_)) {
    @unfinished = gist
  } else if choice == :ask(:other_what) {
    @unfinished = gist.without_adjectives()
  } else if choice.order() != :repeat {
    @unfinished = none
  }

  @last_verb = choice.order()?.verb()

  // Even a thing that he's told to leave alone sticks in his mind.
  for thing in Thing.all.filter(thing => gist.names(thing)) { bring_up(edit @topics, thing) }
  order = choice.order() else return choice
  if order.thing() is not none { @last_job = order }
  if order.thing_to_reach()?.room is some(room) and room != @room and gist.words.has(room.name) {
    @carry_out(:go(room))
  }

  @carry_out(order)
  choice
}

fn Mind.carry_out(edit self, order: Order) {
  if order.thing() is some(thing) { bring_up(edit @topics, thing) }
  if not order.is_at_hand(@room) { return }
  if order is :search(thing) { @topics.retain(topic => topic != thing) }
  if order.room() is some(room) { @room = room }
  @done.push_unique(order)
}

fn bring_up(edit topics: List<Thing>, thing: Thing) {
  topics.retain(topic => topic != thing)
  topics.insert(0, thing)
  topics.truncate(max_topics)
}

// What he would know once he had heard this, for claims. To them, it's none if the call panics.
pub fn Mind.after(self, heard: Heard) -> Mind? {
  var mind = copy self
  _ = mind.listen(heard)
  mind
}
