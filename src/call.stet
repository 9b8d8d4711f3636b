// One phone call, from hello to the end, with a record of every word.
import random
import ./dad { Choice, Guess, Mind }
import ./errand { Step }
import ./house { Room }
import ./hunt { Find, Hunt, Trail }
import ./line { Speech, Word }
import ./orders { Order }
import ./patter

// The battery is counted in seconds. Each word that you say takes one, and then Dad takes his.
pub const full_battery = 120

pub type Seconds = Int where 0 <= it <= full_battery

pub table seconds_for(order: Order?) -> Seconds {
  :tea                => 15
  :tidy(_) or :fix(_) => 8
  else                => 3
}

// A step that Dad took, and what came of it.
pub data Deed { step: Step, find: Find, report: Text, seconds: Seconds }

pub data Exchange {
  room: Room,  // where Dad was as he listened
  instruction: Speech,
  deed: Deed,
  reply: Speech,
}

pub type Ending = found_passport | flat_battery

pub type Call {
  rng: random.Rng,
  last_report: Text,
  pub readonly hunt: Hunt,
  pub readonly mind: Mind = Mind {},
  pub readonly battery: Seconds = full_battery,
  pub readonly greeting: Speech,
  pub readonly exchanges: List<Exchange> = [],
}
  // All that Dad knows, and each choice that he has made, comes from what got through to him.
  claim @mind == mind_after(@exchanges)
  claim has_his_own_choices(@exchanges)

spec fn mind_after(exchanges: [Exchange]) -> Mind? {
  last = exchanges.last() else return Mind {}
  mind = try mind_after(exchanges[..exchanges.size - 1])
  mind.after(last.instruction.heard())
}

spec fn has_his_own_choices(exchanges: [Exchange]) -> Bool {
  every at, exchange in exchanges {
    mind_after(exchanges[..at]) is some(mind)
      and exchange.deed.step.choice == mind.choose(exchange.instruction.heard())
  }
}

pub fn Call.new(seed: Int) -> Call {
  // The record starts with all of his greeting, which gives the first clue.
  claim result.last_report == patter.greeting(result.hunt.trail.first_note)
  claim result.greeting.is_record_of(line.words_of(result.last_report))
  claim result.exchanges.is_empty()

  var rng = random.new(seed)
  hunt = Hunt(Trail.lay(edit rng))
  last_report = patter.greeting(hunt.clue)
  greeting = line.transmit(line.words_of(last_report), Room.hall.loss(), edit rng)
  Call { rng, last_report, hunt, greeting }
}

pub fn Call.ending(self) -> Ending? {
  if @hunt.has_passport() { :found_passport } else if @battery == 0 { :flat_battery } else { none }
}

pub fn Call.has_time_for(self, words: [Word]) -> Bool { words.size <= @battery }

// Says the words to Dad, who does something about them and replies.
pub fn Call.say(edit self, words: [Word]) -> Exchange {
  require @ending() is none, @has_time_for(words)

  // His choice comes from what he knew and what got through.
  claim result.deed.step == Step(old @mind, result.instruction.heard())
  claim result.room == old @mind.room and @mind == result.deed.step.after

  // Every word of yours and of his goes on the record, and the record is never changed. All that he
  // says is his report, after a bluff if he guessed.
  claim result.instruction.is_record_of(words)
  claim result.reply.is_record_of(
    line.words_of(
      if result.deed.step.choice is :guess(_) {
        "{patter.bluff(old @exchanges.size)} {@last_report}"
      } else {
        @last_report
      }
    )
  )
  claim @exchanges == old @exchanges + [result] and @greeting == old @greeting

  // He does what he chose, and nothing else, and says so.
  claim result.deed.is_true_to_its_step(old @hunt, old @last_report)
  claim @hunt == hunt_after(old @hunt, result.deed.step)
  claim @last_report == result.deed.report

  // You pay for your words, and for no more than he really did. So the call can't go on for ever.
  claim @battery == max(old @battery - words.size - result.deed.seconds, 0)
  claim @battery < old @battery

  room = @mind.room
  instruction = line.transmit(words, room.loss(), edit @rng)
  deed = take_step(Step(@mind, instruction.heard()), edit @hunt, @last_report)
  @mind = deed.step.after
  @last_report = deed.report

  // He replies from wherever he has got to.
  reply_text = reply_to(deed.step.choice, @last_report, @exchanges.size)
  reply = line.transmit(line.words_of(reply_text), @mind.room.loss(), edit @rng)

  // The battery always lasts until he has finished his reply.
  @battery = max(@battery - words.size - deed.seconds, 0)
  exchange = Exchange { room, instruction, deed, reply }
  @exchanges.push(exchange)
  exchange
}

// He searches only what he chose to, if he's in its room.
spec fn hunt_after(hunt: Hunt, step: Step) -> Hunt {
  match step.choice.order() {
    :search(thing) if thing.room == step.after.room => hunt.after(thing)
    else => hunt
  }
}

// Whether he found, reported and was charged for just what he chose to do, and any walk there.
spec fn Deed.is_true_to_its_step(self, hunt: Hunt, last_report: Text) -> Bool {
  (order, start, here) = (@step.choice.order(), @step.before.room, @step.after.room)
  has_walked = here != start and order is :search(_) | :tidy(_) | :fix(_)
  find: Find = match order {
    :search(thing) if thing.room == here => hunt.find_in(thing)
    else => :nothing
  }

  seconds = match order {
    :tea => 15
    :tidy(thing) | :fix(thing) if thing.room == here => 8
    else => 3
  }

  report = match @step.choice {
    :refrain => patter.refraining
    :ask(question) => patter.asking(question)
    :obey(chosen) | :guess(Guess { order: chosen, .. }) => match chosen {
      :search(thing) if thing.room == here => patter.searching(thing, find)
      :tidy(thing) if thing.room == here => patter.tidying(thing)
      :fix(thing) if thing.room == here => patter.fixing(thing)
      :search(thing) | :tidy(thing) | :fix(thing) => patter.out_of_reach(thing, here)
      :remember(thing) => patter.remembering(thing)
      :go(room) if room == start => patter.already_there(room)
      :go(room) => patter.arriving(room)
      :look => patter.looking(here)
      :repeat => last_report
      :read => patter.reading(hunt)
      :wait => patter.waiting
      :tea => patter.making_tea
      :chat => patter.chatting(here)
    }
  }

  @find == find
    and if has_walked {
      @seconds == 3 + seconds and @report == "{patter.arriving(here)} {report}"
    } else {
      @seconds == seconds and @report == report
    }
}

// The lost words could have been anything, or anywhere in their lines, and Dad would have known
// and chosen just the same, on that turn and on every later one.
pub proof fn lost_words_make_no_difference(one: Call, other: Call) {
  require one.exchanges.size == other.exchanges.size
  require every at, exchange in one.exchanges {
    sound_alike(exchange.instruction, other.exchanges[at].instruction)
  }

  claim one.mind == other.mind
  claim every at, exchange in one.exchanges {
    exchange.deed.step.choice == other.exchanges[at].deed.step.choice
  }

  prove every n in 0..=one.exchanges.size {
    mind_after(one.exchanges[..n]) == mind_after(other.exchanges[..n])
  }
}

spec fn sound_alike(one: Speech, other: Speech) -> Bool {
  one.heard().words == other.heard().words and (one.lost_count() > 0) == (other.lost_count() > 0)
}

// All that Dad says on a turn.
fn reply_to(choice: Choice, report: Str, turn: Size) -> Text {
  if choice is :guess(_) { "{patter.bluff(turn)} {report}" } else { report }
}

// Has Dad act on his choice, after any walk that it needs.
fn take_step(step: Step, edit hunt: Hunt, last_report: Str) -> Deed {
  done = if step.is_out_of_reach() { none } else { step.choice.order() }
  find: Find = if done is :search(thing) { hunt.search(thing) } else { :nothing }
  report = match step.choice {
    :obey(order) | :guess(Guess { order, .. }) =>
      report_on(order, step.room(), find, hunt, last_report)
    :refrain => patter.refraining
    :ask(question) => patter.asking(question)
  }

  seconds = seconds_for(done)
  room = step.walk() else return Deed { step, find, report, seconds }
  Deed {
    step,
    find,
    report: "{patter.arriving(room)} {report}",
    seconds: seconds_for(:go(room)) + seconds,
  }
}

fn report_on(order: Order, room: Room, find: Find, hunt: Hunt, last_report: Str) -> Text {
  match order {
    :search(thing) | :tidy(thing) | :fix(thing) if thing.room != room =>
      patter.out_of_reach(thing, room)
    :search(thing) => patter.searching(thing, find)
    :tidy(thing) => patter.tidying(thing)
    :fix(thing) => patter.fixing(thing)
    :remember(thing) => patter.remembering(thing)
    :go(next) => if next == room { patter.already_there(room) } else { patter.arriving(next) }
    :look => patter.looking(room)
    :repeat => last_report
    :read => patter.reading(hunt)
    :wait => patter.waiting
    :tea => patter.making_tea
    :chat => patter.chatting(room)
  }
}
