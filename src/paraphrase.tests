import ./line

test "an apostrophe is the same however it's typed" {
  mark = each("’", "‘", "`", "´", "ʼ", "′", "")
  for word in ["don't", "can't", "didn't", "what's", "you're", "let's"] {
    typed = line.words_of(word.replace("'", mark))
    expect (word, usual_words(typed)) == (word, usual_words(line.words_of(word)))
  }
}

// The proof that it's always obeyed starts from these words.
expect usual_words(line.words_of("Say that again?")) == ["repeat", "that", "again"]
