// Both sides of the call, to be read afterward.
import ./call { Call, Exchange }
import ./dad { Choice, Guess, Source }
import ./line { Speech }
import ./screen { labeled }

pub fn of_call(phone: Call) -> Text {
  var parts: List<Text> = [
    "THE CALL, FROM BOTH ENDS\nThe words in square brackets were lost on the way.",
    labeled("Dad: ", phone.greeting.marked()),
  ]

  for at, exchange in phone.exchanges { parts.push(entry(at + 1, exchange)) }
  parts.push(totals(phone))
  parts.join("\n\n")
}

fn entry(number: Int, exchange: Exchange) -> Text {
  var rows: List<Text> = [
    "{number}. In the {exchange.room.name}",
    labeled("You: ", exchange.instruction.marked()),
  ]

  for deed in exchange.deeds {
    if deed.step.walk() is some(room) { rows.push(labeled("   > ", thinking(:obey(:go(room))))) }
    rows.push(labeled("   > ", thinking(deed.step.choice)))
  }

  if exchange.has_left_the_rest { rows.push(labeled("   > ", "He left the rest.")) }
  rows.push(labeled("Dad: ", exchange.reply.marked()))
  rows.join("\n")
}

fn thinking(choice: Choice) -> Text {
  match choice {
    :obey(order) => "He took that to mean \"{order.title()}\"."
    :guess(guess) => "He guessed \"{guess.order.title()}\"{reasons(guess)}."
    :refrain => "He understood that he wasn't to do something."
    :ask(_) => "He had to ask."
  }
}

// Says where each part that he didn't hear came from.
fn reasons(guess: Guess) -> Text {
  for_verb = if guess.order.thing() is none { none } else { verb_reason(guess.verb_from) }
  given = [target_reason(guess.target_from), for_verb].filter_map(reason => reason)
  if given.is_empty() { "" } else { ", because {given.join(" and ")}" }
}

table target_reason(source: Source) -> Str? {
  :heard        => none
  :conversation => "it had come up lately"
  :habit        => "he's a creature of habit"
  :nearby       => "it was nearby"
  :retry        => "it was worth another go"
  :elsewhere    => "nothing nearer fitted"
}

table verb_reason(source: Source) -> Str? {
  :conversation => "that's what he'd just been doing"
  :habit        => "that's what he always does with it"
  :retry        => "fiddling with it hadn't helped"
  else          => none
}

fn totals(phone: Call) -> Text {
  yours = phone.exchanges.map(exchange => exchange.instruction)
  his = [phone.greeting] + phone.exchanges.map(exchange => exchange.reply)
  guesses = phone.exchanges.sum(exchange => exchange.deeds.count(deed => deed.is_guess()))
  "Lost: {tally(yours)} of your words, and {tally(his)} of his. He made {guesses.with_noun("guess", "guesses")}."
}

fn tally(speeches: [Speech]) -> Text {
  "{speeches.sum(speech => speech.lost_count())}/{speeches.sum(speech => speech.words.size)}"
}
