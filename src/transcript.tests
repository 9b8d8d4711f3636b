import ./dad { Mind }
import ./errand
import ./helpers { speeches_in }
import ./line { Heard }
import ./orders { Order }

// What a player might type: an order or two, an order not to, or anything at all.
type Typed = order(Order) | errand(Order, Order) | ban(Order) | forgery(Order) | other(Text)

fn Typed.text(self) -> Text {
  match self {
    :order(order) => order.title()
    :errand(first, second) => "{first.title()} and {second.title()}"
    :ban(order) => "don't {order.title()}"
    :forgery(order) => "[please] {order.title()} ~~~"
    :other(text) => text
  }
}

fn is_marked(word: Str) -> Bool { word.starts_with("[") and word.ends_with("]") }

test "the page shows exactly the words that each side missed" (seed: Int, script: List<Typed>) {
  var phone = Call(seed), typed = List<List<line.Word>>()
  var live: List<Text> = [phone.greeting.live()]
  for step in script {
    words = line.words_of(step.text())
    if phone.ending() is not none { break }
    if words.is_empty() or not phone.has_time_for(words) { continue }
    live.push(phone.say(words).reply.live())
    typed.push(words)
  }

  page = of_call(phone)

  // His marked words are the ones that you heard as static.
  his = speeches_in(page, "Dad")
  expect his.map(words => words.map(word => if is_marked(word) { "~~~" } else { word }).join(" "))
    == live

  // Yours are all there, and another Dad who's given only the unmarked ones does just the same.
  yours = speeches_in(page, "You")
  expect yours.size == typed.size
  var twin = Mind {}
  for at, words in yours {
    expect words.map(word => word.replace("[", "").replace("]", "")) == typed[at]
    kept = words.filter(word => not is_marked(word)).map(word => line.Word(word))
    plan = errand.plan(twin, Heard { words: kept, crackled: words.any(is_marked) })
    exchange = phone.exchanges[at]
    steps = exchange.deeds.map(deed => deed.step)
    expect steps == if exchange.has_left_the_rest { plan[..steps.size] } else { plan[..] }
    twin = steps[steps.size - 1].after
  }

  expect twin == phone.mind
}

test "a guess comes with its reasons" {
  expect thinking(:guess(Guess { order: :tea, verb_from: :habit, target_from: :habit }))
    == "He guessed \"make some tea\", because he's a creature of habit."
  expect thinking(:guess(Guess {
    order: :fix(:big_trunk),
    verb_from: :habit,
    target_from: :nearby,
  }))
    == "He guessed \"fix the big trunk\", because it was nearby and that's what he always does with it."
}

test "a short call, in full" {
  var phone = Call(7)
  _ = phone.say(line.words_of("go to the kitchen"))
  expect of_call(phone).ends_with("""
    1. In the hall
    You: go to the kitchen
       > He took that to mean "go to the kitchen".
    Dad: I'm in the kitchen, and I'm not [even] looking at the [kettle.]

    Lost: 0/4 of your words, and 2/53 of his. He made 0 guesses.
    """)
}

test "an errand has one bluff, and a guess for each guessed step but none for a walk" {
  var phone = Call(6)
  _ = phone.say(line.words_of("lounge"))
  exchange = phone.say(line.words_of("tidy the hall coat and the coat and loft"))
  page = of_call(phone)
  expect page.ends_with("He made 2 guesses.") and page.contains("""
    2. In the lounge
    You: tidy the hall coat and [the] coat and loft
       > He took that to mean "go to the hall".
       > He guessed "tidy the winter coat", because nothing nearer fitted.
       > He guessed "tidy the best coat", because he's a creature of habit.
       > He took that to mean "go to the loft".
    Dad: Say no more. Back [in] [the] hall.
    """)

  _ = phone.say(line.words_of("pardon ".repeat(8)))
  (reply, repeated) = (exchange.reply, phone.exchanges[2].reply)
  expect repeated.words.map(word => word.text) == reply.words[3..].map(word => word.text)
}
