// The phone line, which loses words. Both directions go through it in the same way.
import printf
import random
import unicode
import ./house { Percent }

// The transcript puts lost words in square brackets, so no word can have one of its own.
pub type Word = Text where not it.is_empty() and not it.has('[') and not it.has(']')

// Splits text at its spaces. Punctuation stays with its word, and is lost with it.
pub fn words_of(text: Str) -> List<Word> {
  // No word is dropped, and only square brackets and characters that are unsafe to print change.
  spec pieces = unicode.words(text)
  claim result.size == pieces.size
  claim every at, piece in pieces {
    result[at] == piece
      or piece.has('[')
      or piece.has(']')
      or piece.chars.remaining().any(c => c.is_unsafe_to_print())
  }

  unicode.words(text).map(word => {
    Word(printf.replace_control_chars(word).replace("[", "(").replace("]", ")"))
  })
}

pub data SentWord { text: Word, is_lost: Bool }

// All that someone said in one turn, and what became of each word.
pub data Speech { words: List<SentWord> }

// Whether it holds just these words, in order, whatever became of them.
pub spec fn Speech.is_record_of(self, said: [Word]) -> Bool {
  @words.size == said.size and every at in 0..said.size { @words[at].text == said[at] }
}

// What comes out at the other end. It has no trace of which words were lost, or how many.
pub data Heard { words: List<Word>, crackled: Bool }

pub fn transmit(words: [Word], loss: Percent, edit rng: random.Rng) -> Speech {
  // The line only loses words. It never changes, adds or reorders them.
  claim result.is_record_of(words)
  claim if loss == 0 {
    every word in result.words { not word.is_lost }
  }

  var sent = List<SentWord>()
  for text in words { sent.push(SentWord { text, is_lost: rng.below(100) < loss }) }
  Speech { words: sent }
}

pub fn Speech.lost_count(self) -> Size { @words.count(word => word.is_lost) }

pub fn Speech.heard(self) -> Heard {
  claim result.words == @words.filter(word => not word.is_lost).map(word => word.text)
  claim result.crackled == any word in @words { word.is_lost }

  Heard {
    words: @words.filter(word => not word.is_lost).map(word => word.text),
    crackled: @words.any(word => word.is_lost),
  }
}

// How a word comes across during the call.
pub fn SentWord.live(self) -> Text {
  claim result == if @is_lost { "~~~" } else { @text }

  if @is_lost { "~~~" } else { @text }
}

// How a word is written in the transcript.
pub fn SentWord.marked(self) -> Text {
  claim result == if @is_lost { "[" + @text + "]" } else { @text }

  // A word that got through can't be mistaken for a lost one.
  claim result.has('[') == @is_lost

  if @is_lost { "[" + @text + "]" } else { @text }
}

pub fn Speech.live(self) -> Text { @words.map(word => word.live()).join(" ") }

pub fn Speech.marked(self) -> Text { @words.map(word => word.marked()).join(" ") }
