// One phone call, from hello to the end, with a record of every word.
import random
import ./dad { Choice, Guess, Mind }
import ./house { Room }
import ./hunt { Hunt, Trail }
import ./line { Speech, Word }
import ./orders { Order }
import ./patter

// The battery is counted in seconds. Each word that you say takes one, and then Dad takes his.
pub const full_battery = 120

pub type Seconds = Int where 0 <= it <= full_battery

pub table seconds_for(order: Order?) -> Seconds {
  :tea                => 15
  :tidy(_) or :fix(_) => 8
  else                => 3
}

pub data Exchange {
  room: Room,  // where Dad was as he listened
  instruction: Speech,
  choice: Choice,
  reply: Speech,
}

pub type Ending = found_passport | flat_battery

pub type Call {
  rng: random.Rng,
  last_report: Text,
  pub readonly hunt: Hunt,
  pub readonly mind: Mind = Mind {},
  pub readonly battery: Seconds = full_battery,
  pub readonly greeting: Speech,
  pub readonly exchanges: List<Exchange> = [],
}
  // All that Dad knows, and each choice that he has made, comes from what got through to him.
  claim @mind == mind_after(@exchanges)
  claim has_his_own_choices(@exchanges)

spec fn mind_after(exchanges: [Exchange]) -> Mind? {
  last = exchanges.last() else return Mind {}
  mind = try mind_after(exchanges[..exchanges.size - 1])
  mind.after(last.instruction.heard())
}

spec fn has_his_own_choices(exchanges: [Exchange]) -> Bool {
  every at, exchange in exchanges {
    mind_after(exchanges[..at]) is some(mind)
      and exchange.choice == mind.choose(exchange.instruction.heard())
  }
}

pub fn Call.new(seed: Int) -> Call {
  // The record starts with all of his greeting, which gives the first clue.
  claim result.last_report == patter.greeting(result.hunt.trail.first_note)
  claim result.greeting.is_record_of(line.words_of(result.last_report))
  claim result.exchanges.is_empty()

  var rng = random.new(seed)
  hunt = Hunt(Trail.lay(edit rng))
  last_report = patter.greeting(hunt.clue)
  greeting = line.transmit(line.words_of(last_report), Room.hall.loss(), edit rng)
  Call { rng, last_report, hunt, greeting }
}

pub fn Call.ending(self) -> Ending? {
  if @hunt.has_passport() { :found_passport } else if @battery == 0 { :flat_battery } else { none }
}

pub fn Call.has_time_for(self, words: [Word]) -> Bool { words.size <= @battery }

// Says the words to Dad, who does something about them and replies.
pub fn Call.say(edit self, words: [Word]) -> Exchange {
  require @ending() is none, @has_time_for(words)

  // His choice comes from what he knew and what got through.
  claim result.choice == (old @mind).choose(result.instruction.heard())

  // Every word of yours and of his goes on the record, and the record is never changed. All that he
  // says is his report, after a bluff if he guessed.
  claim result.instruction.is_record_of(words)
  claim result.reply.is_record_of(
    line.words_of(
      if result.choice is :guess(_) {
        "{patter.bluff(old @exchanges.size)} {@last_report}"
      } else {
        @last_report
      }
    )
  )
  claim @exchanges == old @exchanges + [result] and @greeting == old @greeting

  // He does what he chose, and nothing else. He walks only where he chose to go, and searches only
  // what he chose to, if it's in his room.
  claim result.room == old @mind.room
  claim @mind.room == match result.choice.order() {
    :go(room) => room
    :tea => Room.kitchen
    else => result.room
  }

  claim @hunt == match result.choice.order() {
    :search(thing) if thing.room == result.room => (old @hunt).after(thing)
    else => old @hunt
  }

  // His report is about what he did, or is the question that he chose to ask.
  claim @last_report == match result.choice {
    :refrain => patter.refraining
    :ask(question) => patter.asking(question)
    :obey(order) | :guess(Guess { order, .. }) => match order {
      :search(thing) if thing.room == result.room =>
        patter.searching(thing, (old @hunt).find_in(thing))
      :tidy(thing) if thing.room == result.room => patter.tidying(thing)
      :fix(thing) if thing.room == result.room => patter.fixing(thing)
      :search(thing) | :tidy(thing) | :fix(thing) => patter.out_of_reach(thing, result.room)
      :remember(thing) => patter.remembering(thing)
      :go(room) if room == result.room => patter.already_there(room)
      :go(room) => patter.arriving(room)
      :look => patter.looking(result.room)
      :repeat => old @last_report
      :read => patter.reading(old @hunt)
      :wait => patter.waiting
      :tea => patter.making_tea
      :chat => patter.chatting(result.room)
    }
  }

  // You pay for your words, and for no more than he really did. So the call can't go on for ever.
  claim @battery == max(
    old @battery - words.size - match result.choice.order() {
      :tea => 15
      :tidy(thing) | :fix(thing) if thing.room == result.room => 8
      else => 3
    },
    0,
  )
  claim @battery < old @battery

  room = @mind.room
  instruction = line.transmit(words, room.loss(), edit @rng)
  choice = @mind.listen(instruction.heard())

  @last_report = respond(choice, room, edit @hunt, @last_report)

  // He replies from wherever he has got to.
  reply_text = reply_to(choice, @last_report, @exchanges.size)
  reply = line.transmit(line.words_of(reply_text), @mind.room.loss(), edit @rng)

  // The battery always lasts until he has finished his reply.
  done = if choice.order() is some(order) and order.is_at_hand(room) { order } else { none }
  @battery = max(@battery - words.size - seconds_for(done), 0)
  exchange = Exchange { room, instruction, choice, reply }
  @exchanges.push(exchange)
  exchange
}

// The lost words could have been anything, or anywhere in their lines, and Dad would have known
// and chosen just the same, on that turn and on every later one.
pub proof fn lost_words_make_no_difference(one: Call, other: Call) {
  require one.exchanges.size == other.exchanges.size
  require every at, exchange in one.exchanges {
    sound_alike(exchange.instruction, other.exchanges[at].instruction)
  }

  claim one.mind == other.mind
  claim every at, exchange in one.exchanges { exchange.choice == other.exchanges[at].choice }

  prove every n in 0..=one.exchanges.size {
    mind_after(one.exchanges[..n]) == mind_after(other.exchanges[..n])
  }
}

spec fn sound_alike(one: Speech, other: Speech) -> Bool {
  one.heard().words == other.heard().words and (one.lost_count() > 0) == (other.lost_count() > 0)
}

// All that Dad says on a turn.
fn reply_to(choice: Choice, report: Str, turn: Size) -> Text {
  if choice is :guess(_) { "{patter.bluff(turn)} {report}" } else { report }
}

// Has Dad act on his choice, and returns his report. `room` is where he was when he chose.
fn respond(choice: Choice, room: Room, edit hunt: Hunt, last_report: Str) -> Text {
  match choice {
    :obey(order) => perform(order, room, edit hunt, last_report)
    :guess(guess) => perform(guess.order, room, edit hunt, last_report)
    :refrain => patter.refraining
    :ask(question) => patter.asking(question)
  }
}

fn perform(order: Order, room: Room, edit hunt: Hunt, last_report: Str) -> Text {
  match order {
    :search(thing) | :tidy(thing) | :fix(thing) if thing.room != room =>
      patter.out_of_reach(thing, room)
    :search(thing) => patter.searching(thing, hunt.search(thing))
    :tidy(thing) => patter.tidying(thing)
    :fix(thing) => patter.fixing(thing)
    :remember(thing) => patter.remembering(thing)
    :go(next) => if next == room { patter.already_there(room) } else { patter.arriving(next) }
    :look => patter.looking(room)
    :repeat => last_report
    :read => patter.reading(hunt)
    :wait => patter.waiting
    :tea => patter.making_tea
    :chat => patter.chatting(room)
  }
}
