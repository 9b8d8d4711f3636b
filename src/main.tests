// These tests run the real main on a simulated machine.
import server/scenarios { becomes_true, run_command, start_command }
import ./helpers { speeches_in }
import ./house { Room }
import ./orders { Order }

// Rows of the transcript
const to_kitchen = obeyed("go to the kitchen")
const to_lounge = obeyed("go to the lounge")
const in_best_coat = obeyed("search the best coat")
const in_winter_coat = obeyed("search the winter coat")
const in_biscuit_tin = obeyed("search the biscuit tin")
const in_coffee_tin = obeyed("search the coffee tin")
const best_coat_tidied = obeyed("tidy the best coat")
const winter_coat_tidied = obeyed("tidy the winter coat")
const looked_around = obeyed("look around")
const refrained = "He understood that he wasn't to do something."
const had_to_ask = "He had to ask."
const rest_left = "He left the rest."

// Things that Dad says
const best_coat_searched = "Nothing in the best coat but wedding confetti. No passport."
const hall_described = "I'm in the hall. There's the winter coat and the best coat."
const kitchen_reached = "I'm in the kitchen, and I'm not even looking at the kettle."
const note_found = "There's another note in the coffee tin!"
const search_what = "You want me to search what, exactly?"
const which_coat = "Which one, the winter coat or the best coat?"
const what_with_best_coat = "The best coat? What do you want doing with it?"
const other_what = "The other what, love?"
const lost_me = "You've lost me. One thing at a time, love."
const holding_back = "Right you are, I won't. So what DO you want me to do?"

const readme: [u8] = embed "../README.md"

// Few enough that the battery lasts, even if he makes tea every time.
type Script = List<Order> where it.size <= 5

fn obeyed(order: Str) -> Text { "He took that to mean \"{order}\"." }

fn guessed(order: Str, reason: Str) -> Text { "He guessed \"{order}\", because {reason}." }

fn with_game(scene: fn()) { scenarios.run(main, autostart: false, scene) }

// Plays a call, and returns all that's printed, with single spaces between its words.
fn output_of(input: [u8], seed: Int = 7) -> Text {
  outcome = run_command("--seed {seed}", input: input)
  expect outcome.exit_code == 0 and outcome.stderr == ""
  outcome.stdout.words().list().join(" ")
}

fn unmarked(text: Str) -> Text { text.replace("[", "").replace("]", "") }

// How the words of a speech in the transcript came across during the call.
fn as_heard(words: [Text]) -> Text {
  words.map(word => if word.starts_with("[") { "~~~" } else { word }).join(" ")
}

// Plays a call in which just your words in square brackets are lost, and checks its last turn: the
// rows in the transcript, the reply on the screen, the time that's left and the signal in the room
// where he ends up. Returns that reply, lost words and all.
fn last_reply(seed: Int, lines: [Str], rows: [Text], battery: Int, room: Room = :hall) -> Text {
  output = output_of(unmarked(lines.join("\n")), seed)
  entries = output.split_text("You: ").map(entry => "{entry}")[1..]
  expect entries.map(entry => "{entry.cut_text(" > ").0}") == lines.map(text => "{text}")

  (yours, some(rest)) = entries[entries.size - 1].cut_text(" Dad: ") else panic("there's no reply")
  expect yours.split_text(" > ").map(row => "{row}")[1..] == rows

  his = rest.cut_text(" Lost: ").0
  on_screen = as_heard(his.words().map(word => "{word}"))
  status = "(signal {screen.bars(room)} battery {battery}s)"
  expect output.contains("Dad: {on_screen} {status} You hang up.")
  if room == :hall { expect on_screen == unmarked(his) }
  unmarked(his)
}

// ---- The command, and what it prints

test "he replies to each line before the next is typed" with scenarios {
  with_game(() => {
    game = start_command("--seed 7")
    expect becomes_true(1s, () => game.stdout().ends_with("battery 120s)\n"))
    game.type_text("go to the kitchen\n")
    expect becomes_true(1s, () => game.stdout().ends_with("(signal ||||.  battery 113s)\n"))
    game.type_text("Hang  up\n")
    expect game.wait_for_exit(1s) == 0
    expect game.stdout().contains("You hang up.")
  })
}

test "help, the map, blank lines and lines that are too long cost nothing" with scenarios {
  with_game(() => {
    output = output_of("help\n\n \nMAP\n{"hello ".repeat(121)}\nhello\n")
    expect output.count("Type what you say") == 2 and output.count("what Mum keeps where") == 2
    expect output.contains("Say it in 120 words at most.")
    expect output.count("(signal") == 2 and output.contains("battery 116s")
  })
}

test "a command is still free with a full stop after it" with scenarios {
  command = each("map", "Help", "hang up", "quit", "exit", "Bye")
  mark = each(".", "!", "?", " ...")
  with_game(() => {
    expect output_of("{command}{mark}\nhello\n") == output_of("{command}\nhello\n")
  })
}

test "a question mark alone asks for help" with scenarios {
  with_game(() => { expect output_of("?\n") == output_of("help\n") })
}

test "any input at all is survived" (input: List<u8>) with scenarios {
  with_game(() => { expect output_of(input).ends_with("use --seed 7.") })
}

test "a seed has to be a number" with scenarios {
  with_game(() => { expect run_command("--seed x").exit_code == 2 })
}

test "the printed transcript agrees with what was typed and with what was on the screen" (
  seed: u16,
  room: Room,
  script: Script,
) with scenarios {
  typed = ["{room.name}"] + script.map(order => "Dad, {order.title()}!")
  with_game(() => {
    printed = run_command("--seed {seed}", input: typed.join("\n")).stdout
    (live, some(page)) = printed.cut_text("THE CALL, FROM BOTH ENDS") else panic("no transcript")
    his = speeches_in(page, "Dad")

    // The row that shows the signal is indented like his words, but isn't part of them.
    on_screen = speeches_in(live.replace("\n     (signal", "\n(signal"), "Dad")
    expect on_screen.map(words => words.join(" ")) == his.map(words => as_heard(words))

    yours = speeches_in(page, "You").map(words => unmarked(words.join(" ")))
    expect his.size == yours.size + 1
    expect yours == if live.contains("He's got his passport") { typed[..yours.size] } else { typed }
  })
}

test "the short call in README.md runs as shown" with scenarios {
  section = readme.utf8_lossy().cut_text("### A short call").1?.cut_text("###").0
    else panic("there's no such section")
  [typed, entry, next_entry] = section.split_text("\n\n").filter(block => block.starts_with("    "))
    else panic("it has the lines to type, and two entries")
  expect section.contains("`tmp/main --seed 20`")

  shown = "{entry}\n\n{next_entry}".lines().map(row => "{row.trim_prefix("    ")}").join("\n")
  with_game(() => {
    expect run_command("--seed 20", input: typed).stdout.contains(shown)
  })
}

// ---- The battery

test "a flat battery ends the call, and gives the hiding place away" with scenarios {
  with_game(() => {
    output = output_of("wait\n".repeat(100))
    expect output.count("(signal") == 30
    expect output.contains(
      "The line goes dead. The passport was in a strongbox in the small suitcase"
    )
  })
}

test "the battery lasts to the end of an errand" with scenarios {
  with_game(() => {
    output = output_of("{"wait\n".repeat(28)}kitchen then search the coffee tin\n", 3)
    expect output.contains("battery 8s)") and output.contains("The line goes dead.")
    expect output.contains("> {to_kitchen} > {in_coffee_tin} Dad:")
    expect unmarked(output).contains("{note_found} \"First place")
  })
}

test "he can find the passport with his last second" with scenarios {
  with_game(() => {
    start = ["search the small suitcase in the loft", "[hall] [hall] [hall] hall"]
    lines = start[..] + List.filled(23, Str("wait"))
    _ = last_reply(7, lines, [obeyed("wait")], 8)
    expect output_of("{unmarked(lines.join("\n"))}\nsearch the wooden tub in the cellar")
      .contains("He's got his passport, with 0s of battery to spare.")
  })
}

// ---- "Don't", and words that he doesn't know

test "he asks about a word that he doesn't know, though the line crackled" with scenarios {
  with_game(() => {
    warning = ["garage", "[you] mustn't go to the cellar"]
    _ = last_reply(9, warning, [had_to_ask], 107, :garage)
    expect output_of("{unmarked(warning.join("\n"))}\nwait", 9).contains("3. In the garage")
    _ = last_reply(
      6,
      ["kitchen", "you shouldn't fix [the] coffee jar"],
      [had_to_ask],
      107,
      :kitchen,
    )
    _ = last_reply(8, ["kitchen", "leave [the] biscuit tin alone"], [had_to_ask], 108, :kitchen)
  })
}

test "he goes by the rest if he knows all the words that are left" with scenarios {
  with_game(() => {
    warning = ["garage", "you [mustn't] go to the cellar"]
    _ = last_reply(39, warning, [obeyed("go to the cellar")], 107, :cellar)

    row = guessed("search the biscuit tin", "he's a creature of habit")
    _ = last_reply(7, ["kitchen", "search the [biscuit] tin"], [row], 109, :kitchen)
  })
}

test "he quotes a word that he doesn't know with its apostrophe" (seed: u16) with scenarios {
  with_game(() => {
    expect last_reply(seed, ["it's in the coffee tin"], [had_to_ask], 112)
      .starts_with("What do you mean, \"it's\"?")
  })
}

test "a don't or a strange word anywhere stops the whole errand" (seed: u16) with scenarios {
  with_game(() => {
    expect last_reply(seed, ["go to the kitchen and don't search the coffee tin"], [refrained], 107)
      == holding_back
    expect last_reply(seed, ["go to the kitchen and sniff the coffee tin"], [had_to_ask], 108)
      .starts_with("What do you mean, \"sniff\"?")
  })
}

// ---- Phrases and figures of speech

test "asked if he can hear you, he says that he's still there" (seed: u16) with scenarios {
  text = each("Dad, can you hear me?", "do you hear me")
  with_game(() => {
    expect last_reply(seed, [text], [obeyed("hello")], 117 - text.words().count())
      == "I'm still here, love, in the hall. It's nice to talk. You should ring more."
  })
}

test "a word that he knows, used in another sense, has him ask" with scenarios {
  text = each(
    "put the kettle down",
    "hang it up",
    "find the note",
    "you're in the kitchen",
    "I can hear you",
    "see what's inside",
    "what is in it?",
  )

  with_game(() => {
    _ = last_reply(7, [text], [had_to_ask], 117 - text.words().count())
  })
}

test "a look at something, a key to keep and a question aren't taken for other orders" (seed: u16)
    with scenarios {
  text = each("look at that", "hang on to the key", "what do you have, love?")
  with_game(() => {
    _ = last_reply(seed, [text], [had_to_ask], 117 - text.words().count())
  })
}

test "a figure of speech about a thing has him ask" with scenarios {
  with_game(() => {
    _ = last_reply(0, ["try the best coat on"], [had_to_ask], 112)
    _ = last_reply(0, ["the best coat", "try it on"], [had_to_ask], 108)
    _ = last_reply(0, ["the best coat", "tidy the room"], [had_to_ask], 108)
    _ = last_reply(0, ["lounge", "search the bottom of the drawer"], [had_to_ask], 107, :lounge)
  })
}

test "the same small words do no harm in a plain instruction" with scenarios {
  with_game(() => {
    for (text, battery) in [
      ("try the best coat", 113),
      ("come on, search the best coat", 111),
      ("search the best coat in this room", 110),
    ] {
      expect last_reply(0, [text], [in_best_coat], battery) == best_coat_searched
    }

    rows = [to_lounge, obeyed("search the top drawer")]
    _ = last_reply(0, ["search the top drawer in the living room"], rows, 106, :lounge)
    expect last_reply(0, ["the best coat", "tidy it"], [best_coat_tidied], 104)
      .starts_with("I've tidied the best coat.")
    _ = last_reply(0, ["have a cup of tea"], [obeyed("make some tea")], 100, :kitchen)
  })
}

// ---- Answers

test "he remembers the verb through two questions" with scenarios {
  with_game(() => {
    lines = ["search", "the coat", "the best one"]
    expect last_reply(7, lines[..1], [had_to_ask], 116) == search_what
    expect last_reply(7, lines[..2], [had_to_ask], 111) == which_coat
    expect last_reply(7, lines, [in_best_coat], 105) == best_coat_searched
  })
}

test "a question that he has repeated can still be answered" with scenarios {
  with_game(() => {
    lines = ["the best coat", "what?", "have a look"]
    expect last_reply(7, lines[..2], [obeyed("say that again")], 110) == what_with_best_coat
    expect last_reply(7, lines, [in_best_coat], 104) == best_coat_searched
  })
}

test "a whole new instruction replaces the unfinished one for good" with scenarios {
  with_game(() => {
    waited = ["search", "the coat", "wait", "the best one"]
    expect last_reply(7, waited, [had_to_ask], 101) == what_with_best_coat
    expect not output_of(waited.join("\n")).contains("Nothing in")

    changed = ["tidy", "the coat", "search the best one"]
    expect last_reply(7, changed, [in_best_coat], 104) == best_coat_searched
    expect not output_of(changed.join("\n")).contains("tidied")
  })
}

test "asked what to fix, he doesn't take a kettle for an order to make tea" with scenarios {
  answer = each("a kettle", "the kettle now")
  with_game(() => {
    _ = last_reply(7, ["fix", answer], [had_to_ask], 113 - answer.words().count())
  })
}

test "told to look inside the thing that he asked about, he searches it" with scenarios {
  with_game(() => {
    lines = ["go to the kitchen", "the coffee tin", "look inside"]
    expect last_reply(7, lines, [in_coffee_tin], 102, :kitchen)
      .contains("in with the holiday brochures.")
  })
}

test "other ways to say look do the same" with scenarios {
  answer = each("look in it", "look through it", "have a look")
  with_game(() => {
    expect last_reply(7, ["the best coat", answer], [in_best_coat], 108) == best_coat_searched
  })
}

test "he describes the room if told to look around, or to look with no question open"
    with scenarios {
  with_game(() => {
    expect last_reply(7, ["the best coat", "look around"], [looked_around], 109) == hall_described
    expect last_reply(7, ["have a look"], [looked_around], 114) == hall_described
  })
}

test "told to look inside with no question open, he asks what to search" with scenarios {
  with_game(() => {
    expect last_reply(7, ["look inside"], [had_to_ask], 115) == search_what
    expect last_reply(7, ["look inside", "the winter coat"], [in_winter_coat], 109)
      == "Nothing in the winter coat but old receipts. And a mint. Still good."
  })
}

test "he leaves the rest if he has to ask, and the answer finishes only that step" (seed: u16)
    with scenarios {
  with_game(() => {
    errand = "search the coat and go to the lounge"
    expect last_reply(seed, [errand], [had_to_ask, rest_left], 109)
      == "{which_coat} I'll leave the rest."
    expect last_reply(seed, [errand, "the best one"], [in_best_coat], 103) == best_coat_searched
  })
}

test "an answer that opens with right then or go and is a step like any other" (seed: u16)
    with scenarios {
  opening = each("right then,", "go and")
  with_game(() => {
    both = ["the best coat", "{opening} search it and the winter coat"]
    _ = last_reply(seed, both, [in_best_coat, in_winter_coat], 100)

    and_walk = ["the best coat", "{opening} search it and go to the kitchen"]
    _ = last_reply(seed, and_walk, [in_best_coat, to_kitchen], 99, :kitchen)
  })
}

test "a go and after an answer that can't go with it has him ask again" (seed: u16) with scenarios {
  with_game(() => {
    lines = ["the best coat", "remember it and go and search the winter coat"]
    expect last_reply(seed, lines, [had_to_ask, rest_left], 102)
      == "{what_with_best_coat} I'll leave the rest."
  })
}

// ---- Verbs

test "one verb does for two things" (seed: u16) with scenarios {
  with_game(() => {
    errand = "search the winter coat and the best coat and then lounge"
    rows = [in_winter_coat, in_best_coat, to_lounge]
    expect last_reply(seed, [errand], rows, 100, :lounge)
      .contains("{best_coat_searched} I'm in the lounge.")
  })
}

test "a chore at the end of an errand doesn't replace a verb that was passed on" (seed: u16)
    with scenarios {
  with_game(() => {
    errand = "go to the kitchen and search the biscuit tin and the coffee tin, then tidy up"
    expect last_reply(7, [errand], [to_kitchen, in_biscuit_tin, had_to_ask], 95, :kitchen)
      .ends_with(lost_me)

    chores = "tidy the winter coat and the best coat, then have a look"
    expect last_reply(seed, [chores], [winter_coat_tidied, had_to_ask], 97).ends_with(lost_me)
  })
}

test "an answer that goes on to another verb loses him" (seed: u16) with scenarios {
  with_game(() => {
    lines = ["go to the kitchen", "search the tin", "the coffee tin, then tidy up"]
    expect last_reply(7, lines, [had_to_ask], 98, :kitchen) == lost_me
    expect last_reply(seed, ["search the coat", "the best one and remember it"], [had_to_ask], 105)
      == lost_me
  })
}

test "an answer can repeat his verb, or be a change of mind" (seed: u16) with scenarios {
  with_game(() => {
    _ = last_reply(seed, ["search the coat", "the best one and look inside"], [in_best_coat], 105)
    _ = last_reply(seed, ["search the coat", "tidy the best one"], [best_coat_tidied], 102)
    _ = last_reply(
      seed,
      ["search the coat", "right then, tidy the best one"],
      [best_coat_tidied],
      100,
    )
    _ = last_reply(seed, ["search the coat", "go and tidy the best one"], [best_coat_tidied], 100)
  })
}

test "to find a thing is to search it, so a chore after that loses him" (seed: u16) with scenarios {
  with_game(() => {
    expect last_reply(seed, ["find the best coat and tidy it"], [had_to_ask], 110) == lost_me
    expect last_reply(seed, ["find the best coat and open it"], [in_best_coat], 110)
      == best_coat_searched
  })
}

test "what's in and say that again don't give way to another instruction" (seed: u16)
    with scenarios {
  (text, battery) = each(
    ("what's in the best coat? then tidy up", 109),
    ("tidy the best coat and what's in it?", 109),
    ("say that again and then go to the kitchen", 108),
    ("search the best coat and say that again", 109),
  )

  with_game(() => {
    expect last_reply(seed, [text], [had_to_ask], battery) == lost_me
  })
}

test "asking for the same search twice is one search" (seed: u16) with scenarios {
  with_game(() => {
    expect last_reply(seed, ["search the best coat and say what's in it"], [in_best_coat], 108)
      == best_coat_searched
  })
}

// ---- The other one

test "told to search the other one, he searches the last thing's partner" (seed: u16)
    with scenarios {
  with_game(() => {
    expect last_reply(seed, ["tidy the best coat", "search the other one"], [in_winter_coat], 101)
      .starts_with("Nothing in the winter coat")
    expect last_reply(seed, ["search the winter coat", "not the other one"], [refrained], 106)
      == holding_back
  })
}

test "the other one goes back and forth between a pair" (seed: u16) with scenarios {
  with_game(() => {
    lines = ["search the winter coat", "the other one", "the other one"]
    expect last_reply(seed, lines[..2], [in_best_coat], 107) == best_coat_searched
    expect last_reply(seed, lines, [in_winter_coat], 101).starts_with("Nothing in the winter coat")
  })
}

test "other works after no, with the noun, alone, and after a turn with no thing" (seed: u16)
    with scenarios {
  (text, battery) = each(
    ("no, the other one", 106),
    ("the other coat", 107),
    ("other", 109),
    ("look around|the other one", 102),
  )
  with_game(() => {
    lines = ["search the winter coat"] + text.split('|').list()
    expect last_reply(seed, lines, [in_best_coat], battery) == best_coat_searched
  })
}

test "a verb can come between no and the other one" (seed: u16) with scenarios {
  (text, row, battery) = each(
    ("no, search the other one", in_best_coat, 105),
    ("no, look in the other one", in_best_coat, 104),
    ("no, go and open the other one", in_best_coat, 103),
    ("no need to search the other one", had_to_ask, 103),
  )

  with_game(() => {
    reply = last_reply(seed, ["search the winter coat", text], [row], battery)
    expect reply == if row == had_to_ask { lost_me } else { best_coat_searched }
  })
}

test "after a chore, the other one gets the same chore" (seed: u16) with scenarios {
  with_game(() => {
    expect last_reply(seed, ["tidy the best coat", "the other one"], [winter_coat_tidied], 97)
      .starts_with("I've tidied the winter coat.")
  })
}

test "the other one puts a wrong guess right, and isn't a guess itself" with scenarios {
  with_game(() => {
    lines = ["kitchen", "search the [coffee] tin", "the other one"]
    row = guessed("search the biscuit tin", "he's a creature of habit")
    _ = last_reply(20, lines[..2], [row], 109, :kitchen)
    expect last_reply(20, lines, [in_coffee_tin], 103, :kitchen).starts_with(note_found)
    expect output_of(unmarked(lines.join("\n")), 20).contains("He made 1 guess.")
  })
}

test "he walks to the other one only if he hears its room's name" (seed: u16) with scenarios {
  with_game(() => {
    expect last_reply(seed, ["search the coffee tin", "the other one"], [in_biscuit_tin], 107)
      == "The biscuit tin is in the kitchen, and I'm in the hall. Get me there first."

    lines = ["search the coffee tin", "the other one in the kitchen"]
    expect last_reply(seed, lines, [to_kitchen, in_biscuit_tin], 101, :kitchen)
      .starts_with(kitchen_reached)
  })
}

test "the other one can be a step of an errand" (seed: u16) with scenarios {
  with_game(() => {
    errand = "search the winter coat and the other one then lounge"
    expect last_reply(seed, [errand], [in_winter_coat, in_best_coat, to_lounge], 101, :lounge)
      .contains("{best_coat_searched} I'm in the lounge.")
    expect last_reply(seed, ["the other one then lounge"], [had_to_ask, rest_left], 112)
      == "{other_what} I'll leave the rest."
  })
}

test "help shows the other one, in words that he obeys" (seed: u16) with scenarios {
  (text, battery) = each(("no, the other one", 106), ("search the other tin", 106))
  with_game(() => {
    expect output_of("help\n").count(text) == 2
    _ = last_reply(seed, ["search the biscuit tin", text], [in_coffee_tin], battery)
  })
}

test "with no thing yet, he asks the other what, and keeps the verb" (seed: u16) with scenarios {
  with_game(() => {
    expect last_reply(seed, ["the other one"], [had_to_ask], 114) == other_what
    expect last_reply(seed, ["search the other one"], [had_to_ask], 113) == other_what
    expect last_reply(seed, ["search the other one", "the best coat"], [in_best_coat], 107)
      == best_coat_searched
  })
}

test "while he asks which tin, the other one isn't a coat" (seed: u16) with scenarios {
  with_game(() => {
    lines = ["search the winter coat", "search the tin", "the other one"]
    expect last_reply(seed, lines, [had_to_ask], 101) == other_what

    answered = lines[..] + ["the coffee one in the kitchen"]
    _ = last_reply(seed, answered, [to_kitchen, in_coffee_tin], 89, :kitchen)
    _ = last_reply(seed, lines[..2] + ["search the other coat"], [in_best_coat], 100)
  })
}

test "other stands only if he's asking about the last thing alone, or the pair" (seed: u16)
    with scenarios {
  (start, answer, row, battery) = each(
    ("the coffee tin", "no, the other one", had_to_ask, 100),
    ("the best coat", "no, the other one", had_to_ask, 100),
    ("the winter coat", "no, the other one", in_best_coat, 100),
    ("tidy the coat", "the other one", best_coat_tidied, 96),
  )

  with_game(() => {
    reply = last_reply(seed, ["search the winter coat", start, answer], [row], battery)
    expect (reply == other_what) == (row == had_to_ask)
  })
}

test "a second other stands if what he kept covers the pair" (seed: u16) with scenarios {
  with_game(() => {
    lines = ["search the winter coat", "the best coat", "the other one", "the other one"]
    expect last_reply(seed, lines[..3], [had_to_ask], 101) == other_what
    expect last_reply(seed, lines, [in_best_coat], 95) == best_coat_searched
  })
}

// ---- Errands and walks

test "he walks to a thing if he hears the name of its room, and not otherwise" with scenarios {
  with_game(() => {
    expect last_reply(
      3,
      ["kitchen, search the coffee tin"],
      [to_kitchen, in_coffee_tin],
      109,
      :kitchen,
    ).starts_with("{kitchen_reached} {note_found}")
    expect last_reply(3, ["search the coffee tin"], [in_coffee_tin], 113)
      == "The coffee tin is in the kitchen, and I'm in the hall. Get me there first."
  })
}

test "the room's name can be in an earlier part" (seed: u16) with scenarios {
  with_game(() => {
    lines = ["search the tin in the kitchen", "the coffee one"]
    expect last_reply(seed, lines, [to_kitchen, in_coffee_tin], 102, :kitchen)
      .starts_with(kitchen_reached)
  })
}

test "he takes each step of an errand in turn" (seed: u16) with scenarios {
  with_game(() => {
    errand = "go to the kitchen and search the coffee tin"
    expect last_reply(3, [errand], [to_kitchen, in_coffee_tin], 105, :kitchen)
      .starts_with("{kitchen_reached} {note_found}")

    expect last_reply(
      seed,
      ["go to the kitchen and look around"],
      [to_kitchen, looked_around],
      107,
      :kitchen,
    ).starts_with("{kitchen_reached} I'm in the kitchen. There's the biscuit tin,")

    lines = ["the best coat", "search it and go to the lounge"]
    expect last_reply(seed, lines, [in_best_coat, to_lounge], 101, :lounge)
      .starts_with(best_coat_searched)
  })
}

test "an and that joins no second step leaves one instruction" (seed: u16) with scenarios {
  (text, battery) = each(
    ("go and search the best coat", 111),
    ("search the best coat and come back", 110),
    ("go to the best coat and have a look", 108),
  )

  with_game(() => {
    expect last_reply(seed, [text], [in_best_coat], battery) == best_coat_searched
  })
}

test "he leaves the rest once he has found a note" with scenarios {
  with_game(() => {
    errand = "kitchen then search the coffee tin then hall"
    reply = last_reply(3, [errand], [to_kitchen, in_coffee_tin, rest_left], 106, :kitchen)
    expect reply.contains(note_found) and reply.ends_with("I'll leave the rest.")
    expect output_of("{errand}\nwait", 3).contains("2. In the kitchen")
  })
}

test "his one reply comes from where he ends up, and he can say it all again" with scenarios {
  with_game(() => {
    lines = ["kitchen then search the biscuit tin then hall", "say that again"]
    reply = "{kitchen_reached} Nothing in the biscuit tin but sewing needles. Forty years, and it fools me every time. Back in the hall. Oh, that's better, you could be stood next to me."
    rows = [to_kitchen, in_biscuit_tin, obeyed("go to the hall")]
    expect last_reply(3, lines[..1], rows, 103) == reply
    expect last_reply(3, lines, [obeyed("say that again")], 97) == reply
  })
}

test "four steps are too much at once" (seed: u16) with scenarios {
  with_game(() => {
    expect last_reply(seed, ["lounge then kitchen then garage then cellar"], [had_to_ask], 110)
      == "That's too much at once. Three things at most, love."
  })
}

test "the errand that help shows is one that he carries out" with scenarios {
  with_game(() => {
    errand = "go to the kitchen and search the coffee tin and the coffee jar"
    expect output_of("help\n").count(errand) == 2

    in_coffee_jar = obeyed("search the coffee jar")
    _ = last_reply(6, [errand], [to_kitchen, in_coffee_tin, in_coffee_jar], 98, :kitchen)
  })
}

// ---- Guesses

test "he may guess at any step if a word of the line was lost" with scenarios {
  with_game(() => {
    whole = ["lounge", "go to the kitchen and search the tin"]
    expect last_reply(1, whole, [to_kitchen, had_to_ask], 102, :kitchen)
      == "{kitchen_reached} Which one, the biscuit tin or the coffee tin?"

    crackly = ["lounge", "go to [the] kitchen and search the tin"]
    rows = [to_kitchen, guessed("search the biscuit tin", "he's a creature of habit")]
    expect last_reply(41, crackly, rows, 102, :kitchen)
      .starts_with("Say no more. {kitchen_reached} Nothing in the biscuit tin")
  })
}

test "what becomes of an errand depends on which word is lost" with scenarios {
  with_game(() => {
    no_and = ["lounge", "go to the kitchen [and] search the coffee tin"]
    expect last_reply(35, no_and, [to_kitchen, in_coffee_tin], 101, :kitchen)
      .starts_with(kitchen_reached)

    no_verb = ["lounge", "go to the kitchen and [search] the coffee tin"]
    rows = [to_kitchen, guessed("tidy the coffee tin", "that's what he always does with it")]
    expect last_reply(17, no_verb, rows, 96, :kitchen).contains("I've tidied the coffee tin.")

    no_room = ["lounge", "go to the [kitchen] and search the coffee tin"]
    expect last_reply(8, no_room, [in_coffee_tin], 104, :lounge)
      .ends_with("I'm in the lounge. Get me there first.")
  })
}

test "he searches a thing that he has fiddled with only if he missed part of its name"
    with scenarios {
  with_game(() => {
    start = ["tidy the coffee tin in the kitchen", "look around"]
    again = guessed("tidy the coffee tin", "that's what he always does with it")
    _ = last_reply(8, start[..] + ["[search] the coffee tin"], [again], 85, :kitchen)

    reason = "it had come up lately and fiddling with it hadn't helped"
    searched = guessed("search the coffee tin", reason)
    _ = last_reply(167, start[..] + ["[search] the [coffee] tin"], [searched], 90, :kitchen)
  })
}

test "a room that he guesses is up or down, as he heard" with scenarios {
  (seed, lines, rooms) = each(
    (10, "kitchen|bedroom|go downstairs to the kitchen", "hall lounge kitchen study garage cellar"),
    (0, "bedroom|go upstairs to the loft", "loft"),
    (9, "remember the big trunk|garage|go down to the cellar", "cellar"),
  )

  with_game(() => {
    output = output_of(lines.replace("|", "\n"), seed)
    expect output.contains("He made 1 guess.")
    expect rooms.words().any(room => output.contains("] > He guessed \"go to the {room}\""))
  })
}

test "he asks for a room if he heard both up and down" with scenarios {
  with_game(() => {
    expect last_reply(32, ["kitchen", "go up and down to the [loft]"], [had_to_ask], 106, :kitchen)
      == "Go where? Give me a room."
  })
}

test "the up of tidy up stops him going down to make tea, but not up" with scenarios {
  with_game(() => {
    tea = guessed("make some tea", "he's a creature of habit")
    _ = last_reply(23, ["loft", "[tidy] the [big] [trunk]"], [tea], 97, :kitchen)
    expect last_reply(149, ["loft", "[tidy] up the [big] [trunk]"], [had_to_ask], 108, :loft)
      == "Go on, I'm listening. What shall I do?"
    _ = last_reply(18, ["cellar", "[tidy] up the [wooden] [tub]"], [tea], 96, :kitchen)
  })
}
