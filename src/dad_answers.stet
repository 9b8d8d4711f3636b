// How he reads a line while he has a question open, and what the claims count as an answer.
part of dad

// An answer is read together with the words that he asked about, and any other line by itself.
pub fn Mind.instruction_so_far(self, gist: Gist) -> Gist {
  claim every word in gist.words { result.words.has(word) }
  claim every word in result.words {
    gist.words.has(word) or (@unfinished is some(start) and start.words.has(word))
  }

  start = @unfinished?.as_asked() else return gist
  if gist.answers(start, @room) { gist.after(start) } else { gist }
}

// Whether the word is in this line, or in an earlier part of the same instruction.
pub fn Mind.has_heard(self, word: Str, heard: Heard) -> Bool {
  spec said = @spell_out(heard)

  // This line always counts, and so do the earlier parts if it's an answer that fits. Nothing else
  // does, and a new instruction starts afresh.
  claim if said.has(word) { result }
  claim if @is_fitting_answer(said) and @words_so_far(said).has(word) { result }
  claim if result { @words_so_far(said).has(word) }

  gist = @gist_of(heard)
  proof meaning.options_are_what_it_could_start(gist, said)
  proof meaning.plain_order_is_the_meaning(gist, said, @room)
  proof if @unfinished is some(start) and gist.plain_order(@room) is some(order) {
    meaning.answers_are_told_from_instructions(gist, said, start.as_asked(), order, @room)
  }

  prove if @unfinished is some(start) and @could_be_answer(said) and @is_fitting_answer(said) {
    gist.answers(start.as_asked(), @room)
  }

  @instruction_so_far(gist).words.has(word)
}

// Whether he has a question open, and these words aren't a new instruction in their own right.
pub spec fn Mind.could_be_answer(self, said: [Text]) -> Bool {
  @unfinished is some(start)
    and not meaning.is_new_instruction(said, start.as_asked().options(), @room)
}

// Whether the words could be the start of one of the things that he asked about.
pub spec fn Mind.is_fitting_answer(self, said: [Text]) -> Bool {
  @unfinished is some(start)
    and any option in start.as_asked().options() { meaning.could_start(said, option) }
}

// Whether the words fit his question, and are no instruction by themselves.
pub spec fn Mind.is_scrap_of_answer(self, said: [Text]) -> Bool {
  @is_fitting_answer(said) and every order: Order { not means(said, order, @room) }
}

// These words, after those of any earlier parts of the same instruction.
pub spec fn Mind.words_so_far(self, said: [Text]) -> [Text] {
  if @could_be_answer(said) and @unfinished is some(start) { start.words + said } else { said }
}
