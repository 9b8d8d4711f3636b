// Helpers that the tests of several modules share.
import ./house { Thing }
import ./line { Heard }

// A ~ stands for a word that was lost.
pub fn hear(text: Str) -> Heard {
  words = line.words_of(text)
  Heard { words: words.filter(word => word != "~"), crackled: words.has("~") }
}

// In a pattern, V is the verb, A is the thing's adjective, N is its noun, R is its room and P is
// its partner's name.
pub fn filled_in(pattern: Str, verb: Str, thing: Thing) -> Text {
  room = if thing.room == :lounge { "living room" } else { thing.room.name }
  named = pattern.replace("A", thing.adjective).replace("N", thing.noun)
  named.replace("R", room).replace("P", thing.partner().title()).replace("V", verb)
}

// Reads printed text as a person would, and returns the words of each speech by `who`.
pub fn speeches_in(printed: Str, who: Str) -> List<List<Text>> {
  rows = printed.replace("\n     ", " ")
  rows.lines()
    .filter_map(row => row.strip_prefix("{who}: "))
    .map(row => row.words().map(word => "{word}"))
}
