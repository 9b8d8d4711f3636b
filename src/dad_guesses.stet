// How he fills in the words that were lost.
part of dad

pub data Guess { order: Order, verb_from: Source, target_from: Source }

// Where Dad gets part of an instruction from. He trusts the earlier ones more.
pub type Source = heard | conversation | habit | nearby | retry | elsewhere

// What Dad does with a thing if he's left to himself.
pub table habit(thing: Thing) -> Verb {
  :winter_coat or :top_shelf or :biscuit_tin or :green_folder                      => :search
  :pine_chest or :blue_bucket or :small_suitcase or :wooden_crate                  => :search
  :best_coat or :top_drawer or :bottom_shelf or :coffee_tin or :biscuit_jar        => :tidy
  :green_cabinet or :grey_folder or :pine_wardrobe or :oak_chest or :red_toolbox   => :tidy
  :small_trunk or :plastic_crate or :wooden_tub                                    => :tidy
  :bottom_drawer or :coffee_jar or :grey_cabinet or :oak_wardrobe or :blue_toolbox => :fix
  :red_bucket or :big_trunk or :big_suitcase or :plastic_tub                       => :fix
}

// His guess, which never takes him against an "up" or "down" that he heard.
fn Mind.guess_minding_stairs(self, gist: Gist) -> Guess? {
  claim if result is some(guess) { gist.allows(guess.order) }

  claim if result is some(guess)
      and any order: Order { gist.allows(order) and gist.has_verb(order.verb()) } {
    gist.has_verb(guess.order.verb()) or (guess.order is :go(room) and gist.has_room(room))
  }

  claim if result is some(guess) and @guessed_room(gist, guess.order) is some(room) {
    gist.allows_walk(@room, room)
  }

  guess = try @guess_ignoring_stairs(gist)
  room = @guessed_room(gist, guess.order) else return guess
  if gist.allows_walk(@room, room) { guess } else { @guess_room_the_right_way(gist) }
}

// The likeliest of all the orders that the words allow.
fn Mind.guess_ignoring_stairs(self, gist: Gist) -> Guess? {
  claim if result is some(guess) { gist.allows(guess.order) }

  claim if any order: Order { gist.allows(order) and gist.has_verb(order.verb()) } {
    result is some(guess)
      and (gist.has_verb(guess.order.verb()) or (guess.order is :go(room) and gist.has_room(room)))
  }

  proof orders.all_has_each_once()
  guesses = orders.all.filter(order => gist.allows(order)).filter_map(order => {
    Guess {
      order,
      verb_from: try @verb_source(gist, order),
      target_from: @target_source(gist, order),
    }
  })

  @preferred(guesses)
}

// The likeliest of the rooms that lie up or down, as he heard.
fn Mind.guess_room_the_right_way(self, gist: Gist) -> Guess? {
  rooms = Room.all.filter(room => gist.allows(:go(room)) and gist.allows_walk(@room, room))
  guesses = rooms.map(room => {
    Guess { order: :go(room), verb_from: :heard, target_from: @room_source(gist, room) }
  })

  @preferred(guesses)
}

// The room that this order would take him to, if nothing that he heard says so.
fn Mind.guessed_room(self, gist: Gist, order: Order) -> Room? {
  room: Room = match order {
    :go(room) => room
    :tea if @room != :kitchen and not gist.has_verb(:tea) => :kitchen
    else => return none
  }

  if gist.has_room(room) { none } else { room }
}

fn Mind.preferred(self, guesses: [Guess]) -> Guess? {
  guesses.min_by(
    guess => (
      guess.verb_from != :heard,
      Int(guess.target_from),
      @topic_age(guess.order) else max_topics,
      Int(guess.verb_from),
    )
  )
}

// Returns none if nothing would put this verb in his head.
fn Mind.verb_source(self, gist: Gist, order: Order) -> Source? {
  verb = order.verb()
  if gist.has_verb(verb) { return :heard }
  match order {
    :go(room) if gist.has_room(room) => :heard
    :go(_) if @topic_age(order) is not none => :conversation
    :search(_) | :tidy(_) | :fix(_) if @last_verb == verb => :conversation
    :search(thing) | :tidy(thing) | :fix(thing) if habit(thing) == verb => :habit
    :search(thing) if @done.has(:tidy(thing)) or @done.has(:fix(thing)) => :retry
    :tea if not @done.has(:tea) => :habit
    else => none
  }
}

fn Mind.target_source(self, gist: Gist, order: Order) -> Source {
  if order is :go(room) { return @room_source(gist, room) }
  thing = order.thing() else return if gist.has_verb(order.verb()) { :heard } else { :habit }
  if gist.names(thing) { return :heard }
  if thing.room != @room { return :elsewhere }
  if @done.has(order) { return :retry }
  if @topics.has(thing) { return :conversation }
  if gist.has_verb(order.verb()) and order.verb() == habit(thing) { :habit } else { :nearby }
}

fn Mind.room_source(self, gist: Gist, room: Room) -> Source {
  is_new = not @done.has(:go(room))
  if gist.has_room(room) { return :heard }
  if @topic_age(:go(room)) is not none { return :conversation }
  if room == :kitchen and @room != :kitchen and is_new { return :habit }
  if not room.is_next_to(@room) { return :elsewhere }
  if is_new and room != :hall { :nearby } else { :retry }
}

// How many things have been mentioned since the one that this order is about, or leads to.
fn Mind.topic_age(self, order: Order) -> Int? {
  @topics.find_where(topic => {
    order.thing() == topic or (order == :go(topic.room) and topic.room != @room)
  })
}
