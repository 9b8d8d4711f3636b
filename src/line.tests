expect words_of(" search\tthe\u{a0}tin, Dad! ") == ["search", "the", "tin,", "Dad!"]
expect words_of("[not lost] \u{1b}c") == ["(not", "lost)", "\u{fffd}c"]
expect words_of("  ").is_empty()

test "any text can be split into words" (text: Text) {
  expect words_of(text).all(word => not word.has(' '))
}

test "splitting text drops nothing but its spaces" (text: Text) {
  kept = text.char_list().filter(c => not c.is_space()).map(c => match c {
    '[' => '('
    ']' => ')'
    else => if c.is_unsafe_to_print() { '\u{fffd}' } else { c }
  })

  expect words_of(text).join("").char_list() == kept
}

test "one speech, as it's heard and as it's written down" {
  speech = Speech {
    words: [
      SentWord { text: "Don't", is_lost: true },
      SentWord { text: "go", is_lost: false },
      SentWord { text: "there!", is_lost: true },
    ],
  }

  expect speech.heard() == Heard { words: ["go"], crackled: true }
  expect speech.live() == "~~~ go ~~~"
  expect speech.marked() == "[Don't] go [there!]"
  expect speech.lost_count() == 2
}

test "words are lost at the rate that's asked for" {
  loss = each(0, 12, 49, 100)
  var rng = random.new(1)
  lost = transmit(words_of("hello ".repeat(10_000)), loss, edit rng).lost_count()
  expect (lost - loss * 100).abs() <= 150
}
