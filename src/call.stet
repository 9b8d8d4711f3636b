// One phone call, from hello to the end, with a record of every word.
import random
import ./dad { Guess, Mind }
import ./errand { Step }
import ./house { Room }
import ./hunt { Find, Hunt, Trail }
import ./line { Speech, Word }
import ./orders { Order }
import ./patter

// The battery is counted in seconds. Each word that you say takes one, and then Dad takes his.
pub const full_battery = 120

pub type Seconds = Int where 0 <= it <= full_battery

pub table seconds_for(order: Order?) -> Seconds {
  :tea                => 15
  :tidy(_) or :fix(_) => 8
  else                => 3
}

// A step that Dad took, and what came of it.
pub data Deed { step: Step, find: Find, report: Text, seconds: Seconds }

pub fn Deed.is_guess(self) -> Bool { @step.choice is :guess(_) }

fn Deed.ends_the_errand(self) -> Bool {
  claim result == @has_to_stop_him()

  @find != :nothing or @step.choice is :ask(_) or @step.is_out_of_reach()
}

pub data Exchange {
  room: Room,  // where Dad was as he listened
  instruction: Speech,
  deeds: List<Deed>,
  has_left_the_rest: Bool,
  reply: Speech,
}

pub type Ending = found_passport | flat_battery

pub type Call {
  rng: random.Rng,
  last_report: Text,
  pub readonly hunt: Hunt,
  pub readonly mind: Mind = Mind {},
  pub readonly battery: Seconds = full_battery,
  pub readonly greeting: Speech,
  pub readonly exchanges: List<Exchange> = [],
}
  // All that Dad knows, and each choice that he has made, comes from what got through to him and
  // what he found.
  claim @mind == mind_after(@exchanges)
  claim has_his_own_choices(@exchanges)

spec fn mind_after(exchanges: [Exchange]) -> Mind? {
  last = exchanges.last() else return Mind {}
  last.deeds.last()?.step.after
}

spec fn has_his_own_choices(exchanges: [Exchange]) -> Bool {
  every at, exchange in exchanges {
    mind_after(exchanges[..at]) is some(mind)
      and errand.known_plan(mind, exchange.instruction.heard()) is some(plan)
      and follows(exchange.deeds, plan)
  }
}

// Whether he took the plan's steps in order, up to the first that had to stop him and no further.
spec fn follows(deeds: [Deed], plan: [Step]) -> Bool {
  1 <= deeds.size <= plan.size and every at, deed in deeds {
    deed.step == plan[at]
      and (at == deeds.size - 1) == (at == plan.size - 1 or deed.has_to_stop_him())
  }
}

// A find, a question or a thing that he can't reach.
spec fn Deed.has_to_stop_him(self) -> Bool {
  @find is :first_note(_) | :second_note(_) | :key(_) | :strongbox | :passport
    or @step.choice is :ask(_)
    or (@step.choice.order() is :search(thing) | :tidy(thing) | :fix(thing)
      and thing.room != @step.after.room)
}

pub fn Call.new(seed: Int) -> Call {
  // The record starts with all of his greeting, which gives the first clue.
  claim result.last_report == patter.greeting(result.hunt.trail.first_note)
  claim result.greeting.is_record_of(line.words_of(result.last_report))
  claim result.exchanges.is_empty()

  var rng = random.new(seed)
  hunt = Hunt(Trail.lay(edit rng))
  last_report = patter.greeting(hunt.clue)
  greeting = line.transmit(line.words_of(last_report), Room.hall.loss(), edit rng)
  Call { rng, last_report, hunt, greeting }
}

pub fn Call.ending(self) -> Ending? {
  if @hunt.has_passport() { :found_passport } else if @battery == 0 { :flat_battery } else { none }
}

pub fn Call.has_time_for(self, words: [Word]) -> Bool { words.size <= @battery }

// Says the words to Dad, who does something about them and replies.
pub fn Call.say(edit self, words: [Word]) -> Exchange {
  require @ending() is none, @has_time_for(words)

  // His choices come from what he knew and what got through. He never goes on past a find, a
  // question or a thing that he can't reach, and nothing else stops him.
  claim errand.known_plan(old @mind, result.instruction.heard()) is some(plan)
    and follows(result.deeds, plan)
    and result.has_left_the_rest == (result.deeds.size < plan.size)
  claim result.room == old @mind.room and @mind == result.deeds.last()?.step.after

  // Every word of yours and of his goes on the record, and the record is never changed. All that he
  // says is his report, after one bluff if he guessed.
  claim result.instruction.is_record_of(words)
  claim result.reply.is_record_of(
    line.words_of(
      if any deed in result.deeds { deed.step.choice is :guess(_) } {
        "{patter.bluff(old @exchanges.size)} {@last_report}"
      } else {
        @last_report
      }
    )
  )
  claim @exchanges == old @exchanges + [result] and @greeting == old @greeting

  // He does what he chose, and nothing else, and says so. Only his last step can find anything.
  claim every deed in result.deeds { deed.is_true_to_its_step(old @hunt, old @last_report) }
  claim result.deeds.last() is some(last) and @hunt == hunt_after(old @hunt, last.step)
  claim @last_report
    == full_report(result.deeds, result.has_left_the_rest and not @hunt.has_passport())

  // You pay for your words, and for no more than he really did. So the call can't go on for ever.
  claim @battery == max(old @battery - words.size - result.deeds.sum(deed => deed.seconds), 0)
  claim @battery < old @battery

  room = @mind.room
  instruction = line.transmit(words, room.loss(), edit @rng)
  plan = errand.plan(@mind, instruction.heard())
  deeds = take_steps(plan, edit @hunt, @last_report)
  has_left_the_rest = deeds.size < plan.size

  // The steps that he left leave no trace in his mind.
  @mind = deeds[deeds.size - 1].step.after
  @last_report = full_report(deeds, has_left_the_rest and not @hunt.has_passport())

  // He replies from wherever he has got to.
  reply_text = reply_to(deeds, @last_report, @exchanges.size)
  reply = line.transmit(line.words_of(reply_text), @mind.room.loss(), edit @rng)

  // The battery always lasts until he has finished his errand and his reply.
  @battery = max(@battery - words.size - deeds.sum(deed => deed.seconds), 0)
  exchange = Exchange { room, instruction, deeds, has_left_the_rest, reply }
  @exchanges.push(exchange)
  exchange
}

// He searches only what he chose to, if he's in its room.
spec fn hunt_after(hunt: Hunt, step: Step) -> Hunt {
  match step.choice.order() {
    :search(thing) if thing.room == step.after.room => hunt.after(thing)
    else => hunt
  }
}

// Whether he found, reported and was charged for just what he chose to do, and any walk there.
spec fn Deed.is_true_to_its_step(self, hunt: Hunt, last_report: Str) -> Bool {
  (order, start, here) = (@step.choice.order(), @step.before.room, @step.after.room)
  has_walked = here != start and order is :search(_) | :tidy(_) | :fix(_)
  find: Find = match order {
    :search(thing) if thing.room == here => hunt.find_in(thing)
    else => :nothing
  }

  seconds = match order {
    :tea => 15
    :tidy(thing) | :fix(thing) if thing.room == here => 8
    else => 3
  }

  report = match @step.choice {
    :refrain => patter.refraining
    :ask(question) => patter.asking(question)
    :obey(chosen) | :guess(Guess { order: chosen, .. }) => match chosen {
      :search(thing) if thing.room == here => patter.searching(thing, find)
      :tidy(thing) if thing.room == here => patter.tidying(thing)
      :fix(thing) if thing.room == here => patter.fixing(thing)
      :search(thing) | :tidy(thing) | :fix(thing) => patter.out_of_reach(thing, here)
      :remember(thing) => patter.remembering(thing)
      :go(room) if room == start => patter.already_there(room)
      :go(room) => patter.arriving(room)
      :look => patter.looking(start)
      :repeat => last_report
      :read => patter.reading(hunt)
      :wait => patter.waiting
      :tea => patter.making_tea
      :chat => patter.chatting(start)
    }
  }

  @find == find
    and if has_walked {
      @seconds == 3 + seconds and @report == "{patter.arriving(here)} {report}"
    } else {
      @seconds == seconds and @report == report
    }
}

// The lost words could have been anything, or anywhere in their lines, and the trail could lead
// anywhere. If Dad found the same things, he would have known and chosen just the same, on that
// turn and on every later one.
pub proof fn lost_words_make_no_difference(one: Call, other: Call) {
  require one.exchanges.size == other.exchanges.size
  require every at, exchange in one.exchanges {
    sound_alike(exchange.instruction, other.exchanges[at].instruction)
      and find_alike(exchange.deeds, other.exchanges[at].deeds)
  }

  claim one.mind == other.mind
  claim every at, exchange in one.exchanges {
    take_the_same_steps(exchange.deeds, other.exchanges[at].deeds)
  }

  prove every n in 0..=one.exchanges.size {
    mind_after(one.exchanges[..n]) == mind_after(other.exchanges[..n])
      and (n == 0 or take_the_same_steps(one.exchanges[n - 1].deeds, other.exchanges[n - 1].deeds))
  } by {
    alike_so_far(one.exchanges, other.exchanges, n)
  }
}

proof fn alike_so_far(one: [Exchange], other: [Exchange], n: Int) {
  require 0 <= n <= one.size,
    one.size == other.size,
    has_his_own_choices(one),
    has_his_own_choices(other)
  require every at, exchange in one {
    sound_alike(exchange.instruction, other[at].instruction)
      and find_alike(exchange.deeds, other[at].deeds)
  }

  decreases n

  claim mind_after(one[..n]) == mind_after(other[..n])
  claim n == 0 or take_the_same_steps(one[n - 1].deeds, other[n - 1].deeds)

  if n > 0 {
    alike_so_far(one, other, n - 1)
    spec heard = one[n - 1].instruction.heard()
    if mind_after(one[..n - 1]) is some(mind) and errand.known_plan(mind, heard) is some(plan) {
      stops_at_the_same_step(one[n - 1].deeds, other[n - 1].deeds, plan)
    }
  }
}

proof fn stops_at_the_same_step(one: [Deed], other: [Deed], plan: [Step]) {
  require follows(one, plan), follows(other, plan), find_alike(one, other)

  claim take_the_same_steps(one, other)
}

// Whether each step that he took in both turned up the same thing.
spec fn find_alike(one: [Deed], other: [Deed]) -> Bool {
  every at, deed in one {
    if at < other.size and deed.step == other[at].step { deed.find == other[at].find }
  }
}

spec fn take_the_same_steps(one: [Deed], other: [Deed]) -> Bool {
  one.size == other.size and every at, deed in one { deed.step == other[at].step }
}

spec fn sound_alike(one: Speech, other: Speech) -> Bool {
  one.heard().words == other.heard().words and (one.lost_count() > 0) == (other.lost_count() > 0)
}

// All that Dad says on a turn.
fn reply_to(deeds: [Deed], report: Str, turn: Size) -> Text {
  if deeds.any(deed => deed.is_guess()) { "{patter.bluff(turn)} {report}" } else { report }
}

fn full_report(deeds: [Deed], mentions_the_rest: Bool) -> Text {
  report = deeds.map(deed => deed.report).join(" ")
  if mentions_the_rest { "{report} {patter.leaving_the_rest}" } else { report }
}

fn take_steps(plan: [Step], edit hunt: Hunt, last_report: Str) -> List<Deed> {
  claim if plan.size > 0 { follows(result, plan) }
  claim every deed in result { deed.is_true_to_its_step(old hunt, last_report) }
  claim if result.last() is some(last) { hunt == hunt_after(old hunt, last.step) }

  var deeds = List<Deed>()
  for at, step in plan {
    // A search that finds nothing changes nothing.
    invariant hunt == old hunt and deeds.size == at and every done, deed in deeds {
      deed.step == plan[done]
        and not deed.has_to_stop_him()
        and deed.is_true_to_its_step(old hunt, last_report)
        and hunt == hunt_after(old hunt, deed.step)
    }

    deed = take_step(step, edit hunt, last_report)
    deeds.push(deed)
    if deed.ends_the_errand() { break }
  }

  deeds
}

// Has Dad act on his choice, after any walk that it needs.
fn take_step(step: Step, edit hunt: Hunt, last_report: Str) -> Deed {
  claim result.step == step and result.is_true_to_its_step(old hunt, last_report)
  claim hunt == hunt_after(old hunt, step) and (result.find != :nothing or hunt == old hunt)

  done = if step.is_out_of_reach() { none } else { step.choice.order() }
  find: Find = if done is :search(thing) { hunt.search(thing) } else { :nothing }
  report = match step.choice {
    :obey(order) | :guess(Guess { order, .. }) =>
      report_on(order, step.room(), find, hunt, last_report)
    :refrain => patter.refraining
    :ask(question) => patter.asking(question)
  }

  seconds = seconds_for(done)
  room = step.walk() else return Deed { step, find, report, seconds }
  Deed {
    step,
    find,
    report: "{patter.arriving(room)} {report}",
    seconds: seconds_for(:go(room)) + seconds,
  }
}

fn report_on(order: Order, room: Room, find: Find, hunt: Hunt, last_report: Str) -> Text {
  match order {
    :search(thing) | :tidy(thing) | :fix(thing) if thing.room != room =>
      patter.out_of_reach(thing, room)
    :search(thing) => patter.searching(thing, find)
    :tidy(thing) => patter.tidying(thing)
    :fix(thing) => patter.fixing(thing)
    :remember(thing) => patter.remembering(thing)
    :go(next) => if next == room { patter.already_there(room) } else { patter.arriving(next) }
    :look => patter.looking(room)
    :repeat => last_report
    :read => patter.reading(hunt)
    :wait => patter.waiting
    :tea => patter.making_tea
    :chat => patter.chatting(room)
  }
}
