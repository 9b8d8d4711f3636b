import ./dad { Choice }
import ./house { Thing }
import ./orders
import ./phrasebook { Phrase }

fn Call.tell(edit self, text: Str) -> Exchange { @say(line.words_of(text)) }

fn Exchange.choices(self) -> List<Choice> { @deeds.map(deed => deed.step.choice) }

fn said(speech: Speech) -> Text { speech.words.map(word => word.text).join(" ") }

test "he acts only on the things in his own room" {
  var call = Call(1)
  clue = call.hunt.clue
  expect said(call.tell("go and search the {clue.title()}").reply).contains("Get me there first")
  expect call.hunt.clue == clue and call.mind.room == :hall
}

test "he repeats his last report, or reads the note again" {
  var call = Call(1)
  expect said(call.tell("what?").reply) == said(call.greeting)
  report = said(call.tell("search the winter coat").reply)
  expect report == "Nothing in the winter coat but old receipts. And a mint. Still good."
  expect said(call.tell("say again").reply) == report
  expect said(call.tell("read the note").reply).contains(call.hunt.clue.contents)
}

test "words and chores drain the battery, until the call ends" {
  var call = Call(1)
  _ = call.tell("tidy the best coat")
  expect call.battery == full_battery - 4 - 8
  expect not call.has_time_for(line.words_of("wait ".repeat(call.battery + 1)))
  _ = call.tell("wait ".repeat(call.battery))
  expect call.ending() == :flat_battery
}

test "each direction uses the signal where Dad is at that moment" {
  var lost_going = 0, lost_coming = 0, sent_coming = 0
  for seed in 0..500 {
    var call = Call(seed)
    down = call.tell("go to the cellar")
    expect down.instruction.lost_count() == 0
    lost_coming += down.reply.lost_count()
    sent_coming += down.reply.words.size
    up = call.tell("hall ".repeat(20))
    expect up.reply.lost_count() == 0
    lost_going += up.instruction.lost_count()
  }

  // The cellar loses 49%.
  expect 47 <= 100 * lost_coming / sent_coming <= 51
  expect 47 <= 100 * lost_going / (500 * 20) <= 51
}

test "in any call, an instruction that arrives whole is the one he follows" (
  seed: Int,
  script: List<(Order, Phrase?)>,
) {
  var call = Call(seed)
  for (titled, phrase) in script {
    order = phrase?.order else titled
    words = line.words_of(phrase?.text() else titled.title())
    if call.ending() is not none or not call.has_time_for(words) { break }
    exchange = call.say(words)
    if exchange.instruction.lost_count() == 0 { expect exchange.choices() == [:obey(order)] }
  }
}

// Plays by the map and the clues that come down the line, though unlike a person it always knows
// what Dad just did. Returns whether he found the passport.
fn plays_and_wins(seed: Int, phrase: fn(Order, Room) -> Text) -> Bool {
  var call = Call(seed)
  var suspects = matching(Thing.all, call.greeting)
  while call.ending() is none {
    order: Order = match suspects {
      [thing, ..] if suspects.size <= 2 => if thing.room == call.mind.room {
        :search(thing)
      } else {
        :go(thing.room)
      }
      else => :read
    }

    words = line.words_of(phrase(order, call.mind.room)).first_items(call.battery)
    clue = call.hunt.clue
    exchange = call.say(words)
    [choice] = exchange.choices() else panic("that was one step")
    done = choice.order()
    if call.hunt.clue != clue {
      deeper = Thing.all.filter(
        thing => thing.room.walls >= min(clue.room.walls + 1, 4) and thing.room != clue.room
      )
      suspects = matching(deeper, exchange.reply)
    } else if done == :read {
      suspects = matching(suspects, exchange.reply)
    } else if done is :search(thing) and thing.room == exchange.room {
      suspects.retain(suspect => suspect != thing)
    }
  }

  call.ending() == :found_passport
}

// The suspects whose contents agree with what's left of the clue in a report.
fn matching(suspects: [Thing], report: Speech) -> List<Thing> {
  heard = report.heard().words.map(word => word.replace(".", "").replace("\"", ""))
  clue_words = heard.filter(word => Thing.all.any(thing => thing.contents.words().has(word)))
  suspects.filter(thing => clue_words.all(word => thing.contents.words().has(word)))
}

fn wins_in_100(phrase: fn(Order, Room) -> Text) -> Int {
  var wins = 0
  for seed in 0..100 {
    if plays_and_wins(seed, phrase) { wins += 1 }
  }

  wins
}

fn terse(order: Order) -> Text { order.title().replace("go to the ", "").replace("the ", "") }

// This pins the game's balance, so that a change to the house, the battery or Dad shows its effect.
test "how you talk to him matters" {
  set_time_limit(120s)
  wordy = wins_in_100((order, _) => "Dad, could you please {order.title()} for me?")
  plain = wins_in_100((order, _) => order.title())
  careful = wins_in_100((order, room) => "{terse(order)} ".repeat(1 + room.loss() / 25))
  nagging = wins_in_100((order, _) => "{order.title()} ".repeat(5))
  expect (careful, plain, wordy, nagging) == (100, 93, 6, 0)
}

// The claims say which of his lines he uses, and this checks that its words tell you so.
test "his report names what he did, and what he did it to" {
  order = each(orders.all)
  var hunt = Call(1).hunt
  find: Find = if order is :search(thing) { hunt.search(thing) } else { :nothing }
  report = report_on(order, order.room() else :hall, find, hunt, "")
  for thing in Thing.all {
    if order != :look {
      expect report.contains(thing.title()) == (order.thing() == thing)
    }
  }

  expect report.contains("I've tidied") == (order is :tidy(_))
  expect report.contains("I've fixed") == (order is :fix(_))
  if order is :go(room) {
    for text in [report, patter.arriving(room)] {
      expect Room.all.filter(other => text.contains("in the {other.name}")) == [room]
    }
  }
}

test "a chore in another room, which he doesn't do, costs only a reply" {
  var call = Call(1)
  expect said(call.tell("fix the big trunk").reply).contains("Get me there first")
  expect call.battery == full_battery - 4 - 3
}

test "he walks to a thing if he hears its room's name, as if he had been sent there first" {
  order = each(orders.all.filter(order => order is :search(_) | :tidy(_) | :fix(_)))
  room = order.room() else panic("each thing is in a room")
  if room == :hall { return }

  var call = Call(1)
  reply = call.tell("{order.title()} in the {room.name}").reply
  expect said(reply).starts_with(patter.arriving(room))
  expect call.battery == full_battery - 7 - 3 - if order is :search(_) { 3 } else { 8 }

  var twin = Mind {}
  for text in [room.name, order.title()] {
    _ = twin.listen(line.Heard { words: line.words_of(text), crackled: false })
  }

  expect call.mind == twin
}

// Says the words on a line that happens to lose none of them.
fn Call.tell_whole(edit self, text: Str) -> Exchange {
  loop {
    var rng = copy @rng
    if line.transmit(line.words_of(text), @mind.room.loss(), edit rng).lost_count() == 0 { break }
    @rng = rng
  }

  @tell(text)
}

// A place to send him. Those on the trail come up often, so that he has something to find.
type Place = first_note | second_note | key | strongbox | other(Thing) | coat

fn Place.thing(self, trail: Trail) -> Thing {
  match self {
    :first_note => trail.first_note
    :second_note => trail.second_note
    :key => trail.key
    :strongbox => trail.strongbox
    :other(thing) => thing
    :coat => :best_coat
  }
}

type Wording = room | look | read | vague | no_verb | other | search | tidy | fix | remember

data Leg { wording: Wording, place: Place, names_the_room: Bool }

type Legs = List<Leg> where 1 <= it.size <= 3

fn Leg.text(self, trail: Trail) -> Text {
  thing = @place.thing(trail)
  room = if @names_the_room { " {thing.room.name}" } else { "" }
  match @wording {
    :room => thing.room.name
    :look => "look around"
    :read => "read the note"
    :vague => "search {thing.noun}{room}"
    :no_verb => "{thing.title()}{room}"
    :other => "the other one{room}"
    :search | :tidy | :fix | :remember => "{@wording.name} {thing.title()}{room}"
  }
}

// The twin is told the steps a line at a time, by someone who goes only by what he says.
test "an errand does what its steps would do in turn, up to where he stops" (
  seed: Int,
  earlier: Place?,
  legs: Legs,
) {
  var call = Call(seed)
  trail = call.hunt.trail
  if earlier?.thing(trail) is some(thing) {
    _ = call.tell_whole("{thing.room.name} search {thing.title()}")
    _ = call.tell_whole("hall")
  }

  var twin = copy call, reports = List<Text>(), seconds = 0, verb = ""
  var job = "search"  // what he did to the last thing
  for leg in legs {
    text = if leg.wording == :no_verb { "{verb} {leg.text(trail)}" } else { leg.text(trail) }
    twin.battery = full_battery
    report = said(twin.tell_whole(text).reply)
    reports.push(report)
    seconds += full_battery - twin.battery - text.words().count()

    signs = [
      "note in the", "A key!", "strongbox", "Get me there", "Which one", "want doing", "other what",
      "lost me",
    ]
    if signs.any(sign => report.contains(sign)) { break }
    verb = match leg.wording {
      :room | :look | :read => ""
      :no_verb => verb
      :other => job
      else => leg.wording.name
    }

    if not verb.is_empty() { job = verb }
  }

  is_cut_short = reports.size < legs.size
  if is_cut_short and not twin.hunt.has_passport() { reports.push("I'll leave the rest.") }

  errand = legs.map(leg => leg.text(trail)).join(" and ")
  battery = call.battery - errand.words().count() - seconds
  exchange = call.tell_whole(errand)
  expect (said(exchange.reply), exchange.has_left_the_rest) == (reports.join(" "), is_cut_short)
  expect call.hunt == twin.hunt and call.battery == battery
  expect Mind { ..call.mind, unfinished: none } == Mind { ..twin.mind, unfinished: none }
  expect call.mind.unfinished?.options() == twin.mind.unfinished?.options()
  if call.ending() is none {
    expect said(call.tell_whole("pardon").reply) == reports.join(" ")
  }
}

test "he doesn't mention the rest once he has the passport" {
  var call = Call(3)
  Trail { key, strongbox, .. } = call.hunt.trail
  first = call.tell_whole("{key.room.name} search {key.title()} then hall")
  expect said(first.reply).ends_with("I'll leave the rest.")

  _ = call.tell_whole("hall")
  last = call.tell_whole("{strongbox.room.name} search {strongbox.title()} then hall")
  expect said(last.reply).ends_with("I knew where it was all along.") and last.has_left_the_rest
  expect call.ending() == :found_passport and call.mind.room == strongbox.room
}

test "he goes on after remembering a thing that's in another room" {
  var call = Call(3)
  expect call.tell("remember the big trunk and go to the loft").choices()
    == [:obey(:remember(:big_trunk)), :obey(:go(:loft))]
}

test "a thing that he leaves with the rest of an errand isn't the last thing" {
  var call = Call(3)
  expect call.tell("fix the big trunk and search the best coat").has_left_the_rest
  _ = call.tell("tidy the best coat then hall then hall then hall")
  expect call.tell("the other one").choices() == [:obey(:fix(:small_trunk))]
}

// The thing that he last set out to do something to, by the record of the call.
fn Call.last_thing(self) -> Thing? {
  choices = @exchanges.flat_map(exchange => exchange.choices())
  choices.filter_map(choice => choice.order()?.thing()).last()
}

// The earlier lines lose words as usual, so he has often guessed, or has a question open.
test "searching the other one does just what searching the partner by name would" (
  seed: Int,
  beside: Place,
  legs: Legs,
  count: u8,
  names_the_room: Bool,
) {
  var call = Call(seed)
  trail = call.hunt.trail
  _ = call.tell("remember the {beside.thing(trail).partner().title()}")
  for leg in legs.first_items(count % 4) {
    if call.ending() is none { _ = call.tell(leg.text(trail)) }
  }

  if call.ending() is not none { return }
  last = call.last_thing() else panic("he has remembered one")
  [partner] = Thing.all.filter(thing => thing.noun == last.noun and thing != last)
    else panic("things come in pairs")
  room = if names_the_room { "in the {partner.room.name}" } else { "" }

  var twin = copy call
  by_name = twin.tell_whole("search the {partner.title()} {room}")

  // It takes the noun only if his question leaves a doubt.
  is_in_doubt =
    call.mind.choose(line.Heard { words: ["other"], crackled: false }) == :ask(:other_what)
  expect not is_in_doubt or call.mind.unfinished is not none
  by_other =
    call.tell_whole("search the other {if is_in_doubt { last.noun } else { "one" }} {room}")
  expect by_other.choices() == [:obey(:search(partner))]
  expect said(by_other.reply) == said(by_name.reply)
  expect (call.hunt, call.mind, call.battery) == (twin.hunt, twin.mind, twin.battery)
}
