// What you can count on Dad for, beyond the claims about one choice.
part of dad

// These are never answers, whatever he has asked.
pub proof fn look_around_is_always_obeyed(mind: Mind, heard: Heard) {
  spec said = usual_words(heard.words)

  require said == ["look", "around"]

  claim mind.choose(heard) == :obey(:look)

  prove kind_of("look") == :keyword and kind_of("around") == :filler
  prove meaning.gives(said, :look)
  prove every thing: Thing { not said.has(thing.adjective) and not said.has(thing.noun) }
  prove every order: Order {
    if meaning.gives(said, order) { order == :look }
  }

  prove means(said, :look, mind.room)
  prove not mind.could_be_answer(said)
}

pub proof fn say_that_again_is_always_obeyed(mind: Mind, heard: Heard) {
  spec said = usual_words(heard.words)

  require said is ["repeat", "that" | "it", "again"]  // "say that again", in his usual words

  claim mind.choose(heard) == :obey(:repeat)

  prove kind_of("repeat") == :keyword
  prove kind_of("that") == :filler
  prove kind_of("it") == :filler
  prove kind_of("again") == :filler
  prove every verb: Verb { meaning.says(said, verb) == (verb == :repeat) }
  prove meaning.gives(said, :repeat)
  prove every order: Order {
    if meaning.gives(said, order) { order == :repeat }
  }

  prove means(said, :repeat, mind.room)
  prove not mind.could_be_answer(said)
}

// Whatever else is in the line or lost from it, he acts on "other" only by doing something to the
// last thing's partner.
pub proof fn other_is_only_ever_the_partner(mind: Mind, heard: Heard, order: Order) {
  require usual_words(heard.words).has("other"), mind.choose(heard).order() == order

  claim mind.last_job?.thing() is some(last)
    and order.thing() is some(thing)
    and thing != last
    and thing.noun == last.noun

  if mind.last_job?.thing() is some(last) {
    meaning.whole_name_is_one_thing(mind.spell_out(heard), last.partner(), order)
  }
}

// In a line without "other", it makes no difference what his last job was.
pub proof fn last_job_matters_only_to_other(mind: Mind, heard: Heard, job: Order?) {
  require not usual_words(heard.words).has("other")

  claim Mind { ..mind, last_job: job }.choose(heard) == mind.choose(heard)
}

// While he's asking about other things, he never acts on "other" without the last thing's noun.
pub proof fn other_is_asked_about_if_in_doubt(mind: Mind, heard: Heard, start: Gist, last: Thing) {
  spec usual = usual_words(heard.words)

  require mind.last_job?.thing() == last, mind.unfinished == start
  require usual.has("other"), meaning.is_usable(usual), not usual.has(last.noun)
  require not meaning.leaves_other_clear(start.options(), last)

  claim mind.choose(heard) == :ask(:other_what)
}

// Otherwise it goes just as it does by name, whether or not the line crackled.
pub proof fn search_the_other_one_is_always_obeyed(mind: Mind, heard: Heard, last: Thing) {
  spec usual = usual_words(heard.words)

  require mind.last_job?.thing() == last
  require usual is ["search", "the", "other", "one"] | ["search", "other"]
    or usual == ["search", "the", "other", last.noun]
    or usual == ["search", "the", last.partner().adjective, last.noun]

  require usual.has(last.noun)
    or mind.unfinished is none
    or (mind.unfinished is some(start) and meaning.leaves_other_clear(start.options(), last))

  // He hears no room's name, so he stays where he is.
  claim if mind.spell_out(heard) returns _ {
    mind.choose(heard) == :obey(:search(last.partner()))
      and not mind.has_heard(last.partner().room.name, heard)
  }

  spec said = mind.spell_out(heard)
  prove Verb.search.has_word(usual[0])
  if mind.spell_out(heard) returns _ {
    prove every word in said {
      word is "search" | "the" | "one" or last.partner().is_called(word)
    }

    verb_and_name_are_obeyed(mind, heard, :search(last.partner()), last.partner())
    prove not said.has(last.partner().room.name)
  }
}

// This supposes that he has no question open, since an earlier part could have a verb of its own.
pub proof fn the_other_one_gets_the_last_verb(mind: Mind, heard: Heard, job: Order, last: Thing) {
  spec usual = usual_words(heard.words)

  require mind.last_job == job, job.thing() == last, mind.unfinished is none
  require usual.has("other"),
    every word in usual { word is "ok" | "the" | "other" | "one" or word == last.noun }

  claim mind.choose(heard) is :obey(order)
    and order.verb() == job.verb()
    and order.thing() == last.partner()

  spec said = mind.spell_out(heard)
  prove kind_of("ok") == :filler and kind_of("the") == :filler and kind_of("one") == :filler
  prove kind_of("other") == :keyword and kind_of(last.noun) == :keyword
  prove every verb: Verb { not verb.has_word(last.noun) }
  prove meaning.lacks_a_verb(usual)
  prove said.has(job.verb().name)
  prove every word in said {
    word == job.verb().name or word is "ok" | "the" | "one" or last.partner().is_called(word)
  }

  verb_and_name_are_obeyed(mind, heard, meaning.done_to(job, last.partner()), last.partner())
}

proof fn verb_and_name_are_obeyed(mind: Mind, heard: Heard, order: Order, thing: Thing) {
  spec said = mind.spell_out(heard)

  require order.thing() == thing
  require said.has(order.verb().name), said.has(thing.adjective), said.has(thing.noun)
  require every word in said {
    word == order.verb().name or word is "ok" | "the" | "one" or thing.is_called(word)
  }

  claim mind.choose(heard) == :obey(order) and not mind.could_be_answer(said)

  meaning.verb_and_name_are_plain(said, order, thing, mind.room)
}

// One line of a conversation, as he heard it and in his usual words, and what came of it.
pub data Turn { mind: Mind, heard: Heard, said: List<Text>, choice: Choice, next: Mind }

pub fn Mind.turn(self, heard: Heard) -> Turn? {
  said = @spell_out(heard)
  Turn { mind: self, heard, said, choice: @choose(heard), next: try @after(heard) }
}

pub spec fn Turn.is_real(self) -> Bool { @mind.turn(@heard) == self }

// Whether he asks for more after each turn but the last, and the next turn is an answer. Any answer
// but the last has to fit one of the things that he asked about, or it starts a new instruction.
pub spec fn is_question_and_answer(turns: [Turn]) -> Bool {
  (every turn in turns { turn.is_real() }) and every at in 1..turns.size {
    turns[at - 1].choice is :ask(:which(_))
      and turns[at - 1].next == turns[at].mind
      and turns[at].mind.could_be_answer(turns[at].said)
      and (at == turns.size - 1 or turns[at].mind.is_fitting_answer(turns[at].said))
  }
}

// With no word lost, he obeys no figure of speech, however it's spread over the parts.
pub proof fn figure_of_speech_in_parts_is_not_obeyed(turns: [Turn], order: Order) {
  require turns.size > 0, is_question_and_answer(turns), turns[0].mind.unfinished is none
  require turns[turns.size - 1].choice == :obey(order), not turns[turns.size - 1].heard.crackled

  claim not is_figure_of_speech(turns.flat_map(turn => turn.said), order)

  no_word_is_forgotten(turns, turns.size - 1)
}

// The words that he reads on a turn are those of every part so far.
proof fn no_word_is_forgotten(turns: [Turn], at: Int) {
  require 0 <= at < turns.size, is_question_and_answer(turns), turns[0].mind.unfinished is none
  decreases at

  claim turns[at].words_so_far() == turns[..at + 1].flat_map(turn => turn.said)

  if at > 0 {
    no_word_is_forgotten(turns, at - 1)
    question_keeps_every_word(turns[at - 1])
  }
}

spec fn Turn.words_so_far(self) -> [Text] { @mind.words_so_far(@said) }

proof fn question_keeps_every_word(turn: Turn) {
  require turn.is_real(), turn.choice is :ask(:which(_))
  require turn.mind.unfinished is none
    or (turn.mind.could_be_answer(turn.said) and turn.mind.is_fitting_answer(turn.said))

  claim turn.next.unfinished is some(start) and start.words == turn.words_so_far()

  if turn.mind.unfinished is some(start) { fitting_answer_is_taken(turn, start) }
}

proof fn fitting_answer_is_taken(turn: Turn, start: Gist) {
  require turn.is_real(), turn.mind.unfinished == start
  require turn.mind.could_be_answer(turn.said), turn.mind.is_fitting_answer(turn.said)

  claim gist_of_usual(turn.said).answers(start.as_asked(), turn.mind.room)

  spec gist = gist_of_usual(turn.said)
  meaning.options_are_what_it_could_start(gist, turn.said)
  meaning.plain_order_is_the_meaning(gist, turn.said, turn.mind.room)
  if gist.plain_order(turn.mind.room) is some(order) {
    meaning.answers_are_told_from_instructions(
      gist,
      turn.said,
      start.as_asked(),
      order,
      turn.mind.room,
    )
  }
}

// An instruction in any number of parts gets the action that its words would in one line.
pub proof fn parts_add_up(turns: [Turn], line: Turn, order: Order) {
  require turns.size > 0, is_question_and_answer(turns), turns[0].mind.unfinished is none
  require line.is_real(), line.mind == turns[0].mind, line.said == turns.flat_map(turn => turn.said)
  require line.choice == :obey(order), not line.heard.crackled

  // This only keeps the proof's lists within the size of a real one. No battery comes near it.
  require line.said.size + 2 * turns.size <= Size.max_items()

  claim turns[turns.size - 1].choice == :obey(order)

  prove line.said == turns[0].said + turns[1..].flat_map(turn => turn.said)

  if turns.size > 1 {
    first_part_is_kept(turns[0])
    no_word_is_forgotten(turns, turns.size - 1)
    rest_adds_up(turns, 1, turns[0].said, line.said[turns[0].said.size..], order)
  }
}

// Whether his open question is about these words, which aren't yet an instruction.
spec fn Mind.is_asking_about(self, kept: [Text]) -> Bool {
  @unfinished is some(start)
    and meaning.sums_up(start, kept)
    and meaning.is_usable(kept)
    and every order: Order { not means(kept, order, @room) }
}

// The words that his question takes as settled, when `start` sums up the `earlier` ones. That's all
// of them, unless they pick out one thing. Then it's just that thing's name, so any verb will do.
spec fn words_asked_about(start: Gist, earlier: [Text]) -> [Text] {
  if start.as_asked() == start { earlier } else { start.as_asked().keywords }
}

proof fn first_part_is_kept(turn: Turn) {
  require turn.mind.unfinished is none, turn.is_real()
  require turn.choice is :ask(:which(_))

  claim turn.next.is_asking_about(turn.said) and turn.next.room == turn.mind.room
}

proof fn rest_adds_up(turns: [Turn], at: Int, earlier: [Text], rest: [Text], order: Order) {
  require 1 <= at < turns.size,
    is_question_and_answer(turns),
    turns[at].mind.is_asking_about(earlier)
  require rest == turns[at..].flat_map(turn => turn.said), not rest.has("other")
  require means(earlier + rest, order, turns[at].mind.room)
  require response(order, turns[turns.size - 1].words_so_far(), false) == :obey(order)
  require earlier.size + rest.size + 2 * (turns.size - at) <= Size.max_items()
  decreases turns.size - at

  claim turns[turns.size - 1].choice == :obey(order)

  spec turn = turns[at]
  prove rest == turn.said + turns[at + 1..].flat_map(next => next.said)
  spec later = rest[turn.said.size..]
  if turn.mind.unfinished is some(start) {
    spec kept = words_asked_about(start, earlier)
    question_keeps_the_meaning(start, earlier, turn.said + later, order, turn.mind.room)
    if at == turns.size - 1 {
      prove later.size == 0
      last_part_completes_it(turn, start, kept, order)
    } else {
      prove turn.choice is :ask(:which(_)) and turn.next == turns[at + 1].mind
      answer_is_kept(turn, start, kept)
      rest_adds_up(turns, at + 1, kept + turn.said, later, order)
    }
  }
}

proof fn question_keeps_the_meaning(
  start: Gist,
  earlier: [Text],
  rest: [Text],
  order: Order,
  room: Room,
) {
  spec kept = words_asked_about(start, earlier)

  require meaning.sums_up(start, earlier),
    meaning.is_usable(earlier),
    means(earlier + rest, order, room)
  require every other: Order { not means(earlier, other, room) }

  claim meaning.sums_up(start.as_asked(), kept) and meaning.is_usable(kept)
  claim means(kept + rest, order, room) and kept.size <= earlier.size + 2

  meaning.options_are_what_it_could_start(start, earlier)
  if start.as_asked() != start and start.options()[0].thing() is some(thing) {
    meaning.name_is_enough(earlier, thing, rest, order, room)
  }
}

proof fn answer_is_kept(turn: Turn, start: Gist, kept: [Text]) {
  require turn.mind.unfinished == start,
    meaning.sums_up(start.as_asked(), kept),
    meaning.is_usable(kept)
  require turn.is_real()
  require turn.mind.could_be_answer(turn.said), turn.mind.is_fitting_answer(turn.said)
  require turn.choice is :ask(:which(_))

  claim turn.next.is_asking_about(kept + turn.said) and turn.next.room == turn.mind.room

  spec gist = gist_of_usual(turn.said)
  fitting_answer_is_taken(turn, start)
  meaning.gists_add_up(start.as_asked(), kept, gist, turn.said)
  meaning.plain_order_is_the_meaning(gist.after(start.as_asked()), kept + turn.said, turn.mind.room)
}

proof fn last_part_completes_it(turn: Turn, start: Gist, kept: [Text], order: Order) {
  require turn.mind.unfinished == start,
    meaning.sums_up(start.as_asked(), kept),
    meaning.is_usable(kept)
  require turn.is_real(), turn.mind.could_be_answer(turn.said)
  require means(kept + turn.said, order, turn.mind.room), not turn.said.has("other")
  require response(order, turn.words_so_far(), false) == :obey(order)

  claim turn.choice == :obey(order)

  prove turn.choice == response(order, start.words + turn.said, turn.heard.crackled)
}

// Wherever a guess takes him, it isn't against an "up" or "down" in the line or in the words that
// he asked about, unless he heard where to go or was told to make tea.
pub proof fn guess_never_takes_the_wrong_stairs(turn: Turn, guess: Guess) {
  spec (from, to) = (turn.mind.room, turn.next.room)
  spec said = if turn.mind.is_scrap_of_answer(turn.said) { turn.words_so_far() } else { turn.said }
  spec instruction = turn.mind.instruction_so_far(gist_of_usual(turn.said))

  require turn.is_real(), turn.choice == :guess(guess), to != from
  require not turn.words_so_far().has(to.name), not instruction.has_room(to)
  require not instruction.has_verb(:tea)

  claim if said.has("up") or said.has("upstairs") { to.floor > from.floor }
  claim if said.has("down") or said.has("downstairs") { to.floor < from.floor }

  spec gist = gist_of_usual(turn.said)
  spec basis = if gist.plain_order(from) is none { instruction } else { gist }
  prove instruction.plain_order(from) is none and turn.mind.guess_minding_stairs(basis) == guess
  scraps_are_read_with_the_question(turn.mind, gist, turn.said)
  prove not basis.has_room(to) and not basis.has_verb(:tea)
  prove guess.order == :go(to) or (guess.order == :tea and to == :kitchen)
  prove turn.mind.guessed_room(basis, guess.order) == to
}
