// How Dad reads a line: its gist, and what that orders or answers before he does any guessing.
import ./dictionary { Pointer, kind_of, pointer }
import ./house { Room, Thing }
import ./line { Word }
import ./meaning
import ./orders { Order, Verb }
import ./paraphrase { usual_words }

// The words of a line that matter.
pub data Gist {
  keywords: List<Text> = [],  // verbs, rooms and the names of things
  hints: List<Verb> = [],
  points_at: Pointer? = none,  // the last pointer, so "in here" is his surroundings
  words: List<Text> = [],      // all of them, since the small ones can change the sense
  is_negative: Bool = false,
  strange_word: Text? = none,  // the first that Dad doesn't know
}

pub fn gist_of(words: [Word]) -> Gist {
  claim meaning.is_gist_of_line(result, usual_words(words))

  gist_of_usual(usual_words(words))
}

// The same, for a line that's in his usual words already.
pub fn gist_of_usual(said: [Text]) -> Gist {
  claim meaning.is_gist_of_line(result, said)

  var gist = Gist {}
  for at, word in said {
    invariant meaning.is_gist_of_line(gist, said[..at])

    gist.add(word)
  }

  gist
}

fn Gist.add(edit self, word: Str) {
  @words.push(word)
  if word == "look" { @points_at = none }  // "What about a look?" isn't "look about".
  @points_at = pointer(word) else @points_at
  match kind_of(word) {
    :keyword => @keywords.push_unique(word)
    :hint(verb) => @hints.push_unique(verb)
    :negative => @is_negative = true
    :filler => {}
    :strange => if @strange_word is none { @strange_word = word }
  }
}

// Reads these words as the rest of an instruction that began with `start`.
pub fn Gist.after(self, start: Gist) -> Gist {
  Gist {
    ..self,
    keywords: start.keywords + @keywords,
    hints: start.hints + @hints,
    words: start.words + @words,
  }
}

// "The other tin" says which tin, so no adjective is settled while he asks what that means.
pub fn Gist.without_adjectives(self) -> Gist {
  Gist {
    ..self,
    keywords: @keywords.filter(word => not dictionary.is_adjective(word)),
    words: @words.filter(word => not dictionary.is_adjective(word)),
  }
}

// Whether the order goes against none of the keywords.
pub fn Gist.allows(self, order: Order) -> Bool {
  @keywords.all(word => dictionary.belongs_to(word, order))
}

pub fn Gist.has_verb(self, verb: Verb) -> Bool {
  @hints.has(verb) or @keywords.any(word => verb.has_word(word))
}

pub fn Gist.has_room(self, room: Room) -> Bool { @keywords.has(room.name) }

// Whether there's a word of any thing's name, or "other", which counts as one.
pub fn Gist.has_thing(self) -> Bool {
  @keywords.has("other") or Thing.all.any(thing => @keywords.any(word => thing.is_called(word)))
}

// Whether there's a word of any room's or thing's name.
pub fn Gist.has_name(self) -> Bool { @has_thing() or Room.all.any(room => @has_room(room)) }

// Whether there's no verb at all, even a weak one. "Love" and "thanks" aren't verbs.
pub fn Gist.has_no_verb(self) -> Bool {
  @hints.all(verb => verb == :chat)
    and not Verb.all.any(verb => @keywords.any(word => verb.has_word(word)))
}

// Whether a walk between these rooms keeps to any "up" or "down" in the words.
pub fn Gist.allows_walk(self, from: Room, to: Room) -> Bool {
  is_up = @words.has("up") or @words.has("upstairs")
  is_down = @words.has("down") or @words.has("downstairs")
  (not is_up or to.floor > from.floor) and (not is_down or to.floor < from.floor)
}

// True of "look" and "have a look", which don't say where.
pub fn Gist.is_bare_look(self) -> Bool { @keywords is ["look"] and @points_at is none }

// Whether both words of the thing's name are there.
pub fn Gist.names(self, thing: Thing) -> Bool {
  @keywords.has(thing.adjective) and @keywords.has(thing.noun)
}

// Whether the words say to do this, with nothing against it and nothing to make up.
pub fn Gist.states(self, order: Order) -> Bool {
  if @is_negative or @strange_word is not none or not @allows(order) { return false }
  if @has_verb(:go) and not order.can_follow_go() { return false }
  if order.thing() is none and @has_other_sense(order.verb()) { return false }
  if order is :go(room) {
    @has_room(room) and (@has_verb(:go) or @hints.is_empty())  // A room's name is enough.
  } else if order.thing() is some(thing) {
    @has_verb(order.verb()) and @keywords.any(word => thing.is_called(word))
  } else if order == :chat and @keywords.is_empty() {
    @has_verb(:chat) and not @has_verb(:search)  // "Find it, love" isn't small talk.
  } else {
    @has_verb(order.verb())
  }
}

// True of "hang it up", which lacks the "on" that would make it an order to wait.
pub fn Gist.has_other_sense(self, verb: Verb) -> Bool {
  @words.any(
    word => orders.company(verb, word) is some(others)
      and not others.any(other => @words.has(other))
  )
}

// Whether he would leave a "what's in" unanswered by doing this.
pub fn Gist.passes_over_whats_in(self, order: Order) -> Bool {
  claim result == meaning.passes_over_whats_in(@words, order)

  order is not :search(_) | :look | :read and asks_whats_in(@words)
}

// True of "what's in it?", but not of "tidy what's in it".
fn asks_whats_in(words: [Text]) -> Bool {
  claim result == any at in 0..words.size { meaning.asks_whats_in(words, at) }

  for at, word in words {
    if word == "whats"
        and words.get(at + 1) is "in" | "inside"
        and not (words[..at].last_where(earlier => earlier != word) is some(verb)
          and dictionary.is_tidy_fix_or_remember(verb)) {
      return true
    }
  }

  false
}

// True of "try the coat on", whose small words could give this order about a thing another sense.
pub fn Gist.is_figure_of_speech(self, order: Order) -> Bool {
  claim result == meaning.is_figure_of_speech(@words, order)

  thing = order.thing() else return false
  (@words.has("try") and @words.has("on"))
    or @words.has("of")
    or has_stray_room(@words)
    or has_room_for_object(@words, order.verb(), thing)
}

// True of "tidy the room", but not of "in this room" or "the living room".
fn has_stray_room(words: [Text]) -> Bool {
  claim result == any at, word in words { word == "room" and not meaning.ends_a_place(words, at) }

  var is_in_place = false
  for at, word in words {
    invariant is_in_place == meaning.ends_a_place(words, at)

    if word == "room" and not is_in_place { return true }
    is_in_place =
      dictionary.starts_a_place(word) or (is_in_place and dictionary.continues_a_place(word))
  }

  false
}

// True of "the top shelf, tidy the living room", but not if the thing comes up after the verb too.
fn has_room_for_object(words: [Text], verb: Verb, thing: Thing) -> Bool {
  claim result == meaning.is_done_to_the_room(words, verb, thing)

  at = words.find_where(word => verb.has_word(word) or verb.has_hint(word)) else return false
  object = words[at + 1..]
  object.has("room") and not object.any(word => thing.is_called(word) or pointer(word) == :thing)
}

// The orders that the words could be stating. "Search the tin" means one in this room, if any is.
fn Gist.readings(self, room: Room) -> List<Order> {
  stated = orders.all.filter(order => @states(order))
  at_hand = stated.filter(order => order.is_at_hand(room))
  if at_hand.is_empty() { stated } else { at_hand }
}

// The order that the words give to someone in this room, if they give exactly one.
pub fn Gist.plain_order(self, room: Room) -> Order? {
  // It's the only one that they state, or the only one of those that he could do where he is.
  claim every order: Order {
    (result == order)
      == (@states(order) and every other: Order {
        if other != order and @states(other) {
          order.is_at_hand(room) and not other.is_at_hand(room)
        }
      })
  }

  proof orders.all_has_each_once()
  [only] = @readings(room) else return none
  only
}

// The orders that the words could be the start of, which are what Dad asks about.
pub fn Gist.options(self) -> List<Order> {
  claim every order: Order {
    result.has(order)
      == (@allows(order)
        and (@has_verb(order.verb())
          or every other: Order { not (@allows(other) and @has_verb(other.verb())) }))
  }

  proof orders.all_has_each_once()
  allowed = orders.all.filter(order => @allows(order))
  with_verb = allowed.filter(order => @has_verb(order.verb()))
  if with_verb.is_empty() { allowed } else { with_verb }
}

// The part of these words that his question takes as settled. Once they pick out one thing, he asks
// what to do with it, so any verb will do, even after "go and remember the big trunk". The small
// words are kept, since they can still make a figure of speech.
pub fn Gist.as_asked(self) -> Gist {
  things = @options().map(order => order.thing())
  if things is [some(thing), ..] and things.all(other => other == thing) {
    return Gist { keywords: [thing.adjective, thing.noun], words: @words }
  }

  self
}

// Whether these words answer his question about `start`, and aren't a new instruction.
pub fn Gist.answers(self, start: Gist, room: Room) -> Bool {
  asked = start.options()
  fits = @options().any(order => asked.has(order))
  asked_about_things = asked.all(order => order.thing() is not none)

  // Some words that would be a whole instruction by themselves are an answer all the same.
  match @plain_order(room) {
    none => fits or @after(start).plain_order(room) is not none
    :look if @points_at == :surroundings => false
    // "Have a look", "look around inside", "are you in it?"
    :look | :chat =>
      asked_about_things and (@points_at_a_thing() or asked.any(order => @has_verb(order.verb())))
    :repeat => fits and asked_about_things and @points_at_a_thing()  // "What's it say?"
    :go(there) => asked_about_things and @says_where_it_is(there, asked, fits, room)
    // "The kettle" after "fix what?", but not "put the kettle on"
    :read => asked_about_things and @is_bare_object() and has_each(asked, Thing.all)
    :tea => asked_about_things and @is_bare_object() and has_each(asked, Room.kitchen.things())
    :wait => false
    // "Room, search the best coat" after "in this"
    some(order) => asked.has(order) and @is_figure_of_speech(order)
  }
}

// Whether the name of `there` says where the thing that he asked about is, and not where to go.
// `fits` is whether the thing could be there, and `here` is the room that he's in.
fn Gist.says_where_it_is(self, there: Room, asked: [Order], fits: Bool, here: Room) -> Bool {
  if @has_verb(:go) or @words.has("to") { return false }  // "Go kitchen", "to the kitchen"
  if @words.has("one") { return true }  // "The one in the kitchen", even if there's none there
  if not fits { return false }

  narrows_the_choice = asked.any(order => order.room() != there)  // "Kitchen" after "search"
  narrows_the_choice or there == here or @points_at_a_thing()
}

// True of "in the kitchen" and "have a look at it".
fn Gist.points_at_a_thing(self) -> Bool { @points_at is :inside | :thing }

fn Gist.is_bare_object(self) -> Bool { not @words.any(dictionary.is_verb_for_object) }

fn has_each(asked: [Order], things: [Thing]) -> Bool {
  claim result == every thing: Thing {
    if things.has(thing) {
      any order in asked { order.thing() == thing }
    }
  }

  things.all(thing => asked.any(order => order.thing() == thing))
}
