// Puts a line into Dad's own words, each of which means the same wherever it comes.
import unicode
import ./dictionary { pointer, usual_word }
import ./line { Word }
import ./orders { Verb }

// Keyboards and autocorrection give all of these for an apostrophe.
const apostrophes: [Str] = ["'", "’", "‘", "`", "´", "ʼ", "′"]

// Drops capitals and the punctuation around a word.
fn trimmed_lower(word: Str) -> Text {
  unicode.lower(unicode.trim_where(word, unicode.is_punctuation_or_symbol))
}

// The spelling that he looks a word up by, which has no apostrophes either.
pub fn normalized(word: Str) -> Text {
  var plain = trimmed_lower(word)
  for mark in apostrophes { plain = plain.replace(mark, "") }
  plain
}

// Gives one of his own words the apostrophes that it has in this line, if it's there.
pub fn as_typed(word: Str, words: [Word]) -> Text {
  claim if any typed in words { normalized(typed) == word } {
    any typed in words { normalized(typed) == word and result == trimmed_lower(typed) }
  } else {
    result == word
  }

  words.first_where(typed => normalized(typed) == word).map(typed => trimmed_lower(typed)) else word
}

pub fn is_joiner(word: Word) -> Bool { normalized(word) is "and" | "then" }

pub fn is_punctuation(word: Word) -> Bool { normalized(word).is_empty() }

// The line in his usual words, which is what src/reading.stet and src/meaning.stet go by.
pub fn usual_words(words: [Word]) -> List<Text> {
  // Unless it's all a puzzled noise, each word keeps its place, and only five depend on the
  // words around them.
  spec typed = words.map(word => normalized(word)).filter(word => not word.is_empty())
  claim if is_puzzled_noise(typed) {
    result == ["repeat"]
  } else {
    result.size == typed.size and every at in 0..typed.size { stands_for(result[at], typed, at) }
  }

  // A "don't" is never dropped, and never made up.
  claim (any word in result { word is "dont" | "not" | "never" })
    == any word in words { normalized(word) is "dont" | "not" | "never" }

  plain = words.map(word => normalized(word)).filter(word => not word.is_empty())
  if is_puzzled_noise(plain) { return ["repeat"] }

  List.filled_by(plain.size, at => word_in_context(plain, at))
}

// Whether he may take the word at this position for `usual`.
spec fn stands_for(usual: Str, typed: [Text], at: Int) -> Bool {
  word = typed.get(at) else return false
  usual == usual_word(word)
    or (word == "look"
      and usual == "search"
      and any next in typed[at + 1..] { pointer(next) == :inside })
    or (word == "say" and usual == "whats" and typed[at + 1..].has("whats"))
    or (word == "say" and usual == "repeat" and typed[at + 1..].has("again"))
    or (word is "you" | "hear" and usual == "hello" and typed[at + 1..].has("me"))
    or (word == "no" and usual == "ok" and typed[at + 1..].has("other"))
}

// These mean "repeat" only when they're all that's said.
fn is_puzzled_noise(words: [Text]) -> Bool {
  words.filter(word => word is not "dad" | "love") is ["again" | "what" | "sorry" | "eh"]
    | ["come", "again"]
}

// A few words take their sense from those around them. The rest of this file says when.
fn word_in_context(words: [Text], at: Size) -> Text {
  claim stands_for(result, words, at)

  (word, rest) = (words[at], words[at + 1..])
  match word {
    "look" if points_inside(rest) => "search"
    "say" if rest.first_where(next => next != word) == "whats" => "whats"  // "Say what's in it"
    "say" if asks_again(words, at) => "repeat"
    "you" | "hear" if checks_the_line(words, at) => "hello"

    // "No" tells him to wait, which would go against the rest of "no, the other one". There it only
    // puts him right, so it becomes a filler, which keeps the word's place and orders nothing.
    "no" if leads_to_other(rest) => "ok"
    else => usual_word(word)
  }
}

// True of the "say" in "say that again" and "say again", but not in "what does the note say again?"
fn asks_again(words: [Text], at: Size) -> Bool {
  claim if result { words[at + 1..].has("again") }

  rest = words[at + 1..]
  match rest.first_where(word => word != "say") {
    "again" => not ends_in_a_subject(words[..at])
    "that" | "it" => rest.first_where(word => not can_come_before_again(word)) == "again"
    else => false
  }
}

// True of "what does the note" and "what's it", but not of "hold it".
fn ends_in_a_subject(words: [Text]) -> Bool {
  words.last_where(word => word != "say") is "note" | "clue" | "it"
    and words.any(word => word is "does" | "whats")
}

fn can_come_before_again(word: Str) -> Bool {
  word == "say" or (dictionary.fillers.has(word) and word is not "again" | "and" | "then")
}

// Whether "hear me" or "you hear me" starts here, with any word repeated, and not after a "can't".
fn checks_the_line(words: [Text], at: Size) -> Bool {
  from_hear = after_any(words[at..], "you")
  from_hear.first() == "hear"
    and after_any(from_hear, "hear").first() == "me"
    and words[..at].last_where(word => word is not "you" | "hear") is not "cant" | "didnt"
}

// True of what follows the "no" in "no, Dad, the other one" and "no, look in the other one", with
// any word repeated, but not in "no need to search the other one".
fn leads_to_other(words: [Text]) -> Bool {
  claim if result { words.has("other") }

  at = words.find("other") else return false
  between = words[..at].filter(word => word is not "no" | "the" | "dad" | "love")
  between.is_empty() or (is_wording_of_a_job(between) and after_any(words, "no").first() != "need")
}

// Whether the words say to search, tidy, fix or remember, and have no name or other strong verb.
fn is_wording_of_a_job(words: [Text]) -> Bool {
  words.any(is_job)
    and words.all(word => is_job(word) or not dictionary.is_keyword(usual_word(word)))
}

// A job is to search, tidy, fix or remember a thing.
fn is_job(word: Str) -> Bool {
  Verb.search.has_word(word)
    or Verb.search.has_hint(word)
    or dictionary.is_tidy_fix_or_remember(word)
}

fn after_any(words: [Text], skipped: Str) -> [Text] {
  words[words.find_where(word => word != skipped) else words.size..]
}

// True of "in it", but not of "in here" or "around inside", which could be the room.
fn points_inside(words: [Text]) -> Bool {
  pointers = words.filter_map(word => pointer(word))
  pointers.has(:inside) and not pointers.has(:surroundings)
}
