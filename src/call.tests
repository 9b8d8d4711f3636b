import ./dad { Choice }
import ./house { Thing }
import ./orders
import ./phrasebook { Phrase }

fn Call.tell(edit self, text: Str) -> Exchange { @say(line.words_of(text)) }

fn Exchange.choices(self) -> List<Choice> { @deeds.map(deed => deed.step.choice) }

fn said(speech: Speech) -> Text { speech.words.map(word => word.text).join(" ") }

test "he acts only on the things in his own room" {
  var call = Call(1)
  clue = call.hunt.clue
  expect said(call.tell("go and search the {clue.title()}").reply).contains("Get me there first")
  expect call.hunt.clue == clue and call.mind.room == :hall
}

test "he repeats his last report, or reads the note again" {
  var call = Call(1)
  expect said(call.tell("what?").reply) == said(call.greeting)
  report = said(call.tell("search the winter coat").reply)
  expect report == "Nothing in the winter coat but old receipts. And a mint. Still good."
  expect said(call.tell("say again").reply) == report
  expect said(call.tell("read the note").reply).contains(call.hunt.clue.contents)
}

test "words and chores drain the battery, until the call ends" {
  var call = Call(1)
  _ = call.tell("tidy the best coat")
  expect call.battery == full_battery - 4 - 8
  expect not call.has_time_for(line.words_of("wait ".repeat(call.battery + 1)))
  _ = call.tell("wait ".repeat(call.battery))
  expect call.ending() == :flat_battery
}

test "each direction uses the signal where Dad is at that moment" {
  var lost_going = 0, lost_coming = 0, sent_coming = 0
  for seed in 0..500 {
    var call = Call(seed)
    down = call.tell("go to the cellar")
    expect down.instruction.lost_count() == 0
    lost_coming += down.reply.lost_count()
    sent_coming += down.reply.words.size
    up = call.tell("hall ".repeat(20))
    expect up.reply.lost_count() == 0
    lost_going += up.instruction.lost_count()
  }

  // The cellar loses 49%.
  expect 47 <= 100 * lost_coming / sent_coming <= 51
  expect 47 <= 100 * lost_going / (500 * 20) <= 51
}

test "in any call, an instruction that arrives whole is the one he follows" (
  seed: Int,
  script: List<(Order, Phrase?)>,
) {
  var call = Call(seed)
  for (titled, phrase) in script {
    order = phrase?.order else titled
    words = line.words_of(phrase?.text() else titled.title())
    if call.ending() is not none or not call.has_time_for(words) { break }
    exchange = call.say(words)
    if exchange.instruction.lost_count() == 0 { expect exchange.choices() == [:obey(order)] }
  }
}

// Plays by the map and the clues that come down the line, though unlike a person it always knows
// what Dad just did. Returns whether he found the passport.
fn plays_and_wins(seed: Int, phrase: fn(Order, Room) -> Text) -> Bool {
  var call = Call(seed)
  var suspects = matching(Thing.all, call.greeting)
  while call.ending() is none {
    order: Order = match suspects {
      [thing, ..] if suspects.size <= 2 => if thing.room == call.mind.room {
        :search(thing)
      } else {
        :go(thing.room)
      }
      else => :read
    }

    words = line.words_of(phrase(order, call.mind.room)).first_items(call.battery)
    clue = call.hunt.clue
    exchange = call.say(words)
    [choice] = exchange.choices() else panic("that was one step")
    done = choice.order()
    if call.hunt.clue != clue {
      deeper = Thing.all.filter(
        thing => thing.room.walls >= min(clue.room.walls + 1, 4) and thing.room != clue.room
      )
      suspects = matching(deeper, exchange.reply)
    } else if done == :read {
      suspects = matching(suspects, exchange.reply)
    } else if done is :search(thing) and thing.room == exchange.room {
      suspects.retain(suspect => suspect != thing)
    }
  }

  call.ending() == :found_passport
}

// The suspects whose contents agree with what's left of the clue in a report.
fn matching(suspects: [Thing], report: Speech) -> List<Thing> {
  heard = report.heard().words.map(word => word.replace(".", "").replace("\"", ""))
  clue_words = heard.filter(word => Thing.all.any(thing => thing.contents.words().has(word)))
  suspects.filter(thing => clue_words.all(word => thing.contents.words().has(word)))
}

fn wins_in_100(phrase: fn(Order, Room) -> Text) -> Int {
  var wins = 0
  for seed in 0..100 {
    if plays_and_wins(seed, phrase) { wins += 1 }
  }

  wins
}

fn terse(order: Order) -> Text { order.title().replace("go to the ", "").replace("the ", "") }

// This pins the game's balance, so that a change to the house, the battery or Dad shows its effect.
test "how you talk to him matters" {
  set_time_limit(120s)
  wordy = wins_in_100((order, _) => "Dad, could you please {order.title()} for me?")
  plain = wins_in_100((order, _) => order.title())
  careful = wins_in_100((order, room) => "{terse(order)} ".repeat(1 + room.loss() / 25))
  nagging = wins_in_100((order, _) => "{order.title()} ".repeat(5))
  expect (careful, plain, wordy, nagging) == (100, 93, 6, 0)
}

// The claims say which of his lines he uses, and this checks that its words tell you so.
test "his report names what he did, and what he did it to" {
  order = each(orders.all)
  var hunt = Call(1).hunt
  find: Find = if order is :search(thing) { hunt.search(thing) } else { :nothing }
  report = report_on(order, order.room() else :hall, find, hunt, "")
  for thing in Thing.all {
    if order != :look {
      expect report.contains(thing.title()) == (order.thing() == thing)
    }
  }

  expect report.contains("I've tidied") == (order is :tidy(_))
  expect report.contains("I've fixed") == (order is :fix(_))
  if order is :go(room) {
    for text in [report, patter.arriving(room)] {
      expect Room.all.filter(other => text.contains("in the {other.name}")) == [room]
    }
  }
}

test "a chore in another room, which he doesn't do, costs only a reply" {
  var call = Call(1)
  expect said(call.tell("fix the big trunk").reply).contains("Get me there first")
  expect call.battery == full_battery - 4 - 3
}

test "he walks to a thing if he hears its room's name, as if he had been sent there first" {
  order = each(orders.all.filter(order => order is :search(_) | :tidy(_) | :fix(_)))
  room = order.room() else panic("each thing is in a room")
  if room == :hall { return }

  var call = Call(1)
  reply = call.tell("{order.title()} in the {room.name}").reply
  expect said(reply).starts_with(patter.arriving(room))
  expect call.battery == full_battery - 7 - 3 - if order is :search(_) { 3 } else { 8 }

  var twin = Mind {}
  for text in [room.name, order.title()] {
    _ = twin.listen(line.Heard { words: line.words_of(text), crackled: false })
  }

  expect call.mind == twin
}
