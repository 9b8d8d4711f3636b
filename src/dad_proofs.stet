// The lemmas behind the claims of `Mind.choose`.
part of dad

proof fn line_is_read_as_it_means(mind: Mind, gist: Gist, said: [Text]) {
  require meaning.is_gist_of_line(gist, said)

  claim every order: Order {
    (gist.plain_order(mind.room) == order) == means(said, order, mind.room)
  }

  claim every order: Order { gist.allows(order) == meaning.agrees_with(said, order) }
  claim if mind.unfinished is some(start) and gist.plain_order(mind.room) is not none {
    gist.answers(start.as_asked(), mind.room) == mind.could_be_answer(said)
  }

  meaning.plain_order_is_the_meaning(gist, said, mind.room)
  if mind.unfinished is some(start) and gist.plain_order(mind.room) is some(order) {
    meaning.answers_are_told_from_instructions(gist, said, start.as_asked(), order, mind.room)
  }
}

// `start` is the part of an instruction that he asked about, and `gist` is your answer.
proof fn answer_is_read_with_the_question(mind: Mind, start: Gist, gist: Gist, said: [Text]) {
  require meaning.is_gist_of_line(gist, said)

  claim every earlier: List<Text>, order: Order {
    if meaning.sums_up(start, earlier) and meaning.is_usable(earlier) {
      (gist.after(start).plain_order(mind.room) == order) == means(earlier + said, order, mind.room)
    }
  } by {
    meaning.gists_add_up(start, earlier, gist, said)
    meaning.plain_order_is_the_meaning(gist.after(start), earlier + said, mind.room)
  }

  claim every earlier: List<Text> {
    if meaning.sums_up(start, earlier)
        and meaning.is_usable(earlier)
        and gist.after(start) returns _
        and mind.guess_minding_stairs(gist.after(start)) is some(guess) {
      meaning.could_complete(earlier + said, guess.order)
    }
  } by {
    // The two gists together sum up all the words, so this is a guess at one longer line.
    meaning.gists_add_up(start, earlier, gist, said)
    guess_completes_the_words(mind, gist.after(start), earlier + said)
  }
}

proof fn guess_completes_the_words(mind: Mind, gist: Gist, said: [Text]) {
  require meaning.sums_up(gist, said)

  claim if mind.guess_minding_stairs(gist) is some(guess) {
    meaning.could_complete(said, guess.order)
  }

  meaning.gist_states_what_words_give(gist, said, :look)
  prove every order: Order { gist.allows(order) == meaning.agrees_with(said, order) }
}

proof fn scraps_are_read_with_the_question(mind: Mind, gist: Gist, said: [Text]) {
  require meaning.sums_up(gist, said)

  claim if mind.instruction_so_far(gist).plain_order(mind.room) is none {
    if mind.is_scrap_of_answer(said) {
      gist.plain_order(mind.room) is none
        and mind.unfinished is some(start)
        and mind.instruction_so_far(gist) == gist.after(start.as_asked())
    } else {
      gist.plain_order(mind.room) is not none or mind.instruction_so_far(gist) == gist
    }
  }

  meaning.options_are_what_it_could_start(gist, said)
  meaning.plain_order_is_the_meaning(gist, said, mind.room)
}
