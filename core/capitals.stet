// Puts a supplier's words into the table's capitals, so that "KG Co2e" becomes "kg CO2e".

import ./problem { Problem }
import ./tokens { Token, read_token, read_word }
import ./vocabulary { Vocabulary, Word, normalize }

// Returns the text of a unit with its typography made plain, and its words as the table has them.
pub fn respell(text: Str, words: Vocabulary) -> Text fails Problem {
  plain = normalize(text)
  var respelled = "", tokens = List<Token>(), rest: Str = plain
  while not rest.is_empty() {
    (spelling, after) = if word_to_respell(rest, words) is some(word) {
      (word.meaning.text(), read_word(rest, word, edit tokens).trim_start())
    } else {
      ("", read_token(rest, words, edit tokens).trim_start())
    }

    respelled.add(spelling)
    respelled.add(rest[spelling.size..rest.size - after.size])
    rest = after
  }

  respelled
}

// Returns the longest word that `text` starts with in any capitals, unless that much of it can be
// left as it's written.
fn word_to_respell(text: Str, words: Vocabulary) -> Word? fails Problem {
  spelling = text[..words.longest_in_any_capitals(text)]
  if words.is_known(spelling) or reads_as_written(text, spelling.size, words) { return none }
  Word { spelling, meaning: try words.look_up_in_any_capitals(spelling) }
}

// Whether exact words, numbers and signs cover the first `size` bytes. If the table has "t" and
// "Coal", then "t Coal" already means something, and mustn't become its word "t coal".
fn reads_as_written(text: Str, size: Size, words: Vocabulary) -> Bool {
  var tokens = List<Token>(), rest = text
  while text.size - rest.size < size {
    rest = read_token(rest, words, edit tokens).trim_start() catch _ { return false }
  }

  true
}
