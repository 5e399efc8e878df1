// Puts a supplier's words into the table's capitals, so that "KG Co2e" becomes "kg CO2e".

import ./problem { Problem }
import ./tokens { Token, read_token, read_word }
import ./vocabulary { Vocabulary, Word, normalize }

pub data Respelling {
  // The unit with its typography made plain, and its words as the table has them.
  text: Text,
  // Its tokens in the supplier's capitals, for a refusal to quote.
  as_written: List<Token>,
}

pub fn respell(text: Str, words: Vocabulary) -> Respelling fails Problem {
  plain = normalize(text)
  var respelled = "", tokens = List<Token>(), rest: Str = plain
  while not rest.is_empty() {
    (spelling, after) = if word_to_respell(rest, words) is some(word) {
      written = Word { ..word, meaning: word.meaning.spelled_as(word.spelling) }
      (word.meaning.text(), read_word(rest, written, edit tokens).trim_start())
    } else {
      ("", read_token(rest, words, edit tokens).trim_start())
    }

    respelled.add(spelling)
    respelled.add(rest[spelling.size..rest.size - after.size])
    rest = after
  }

  Respelling { text: respelled, as_written: tokens }
}

// Returns the longest word that `text` starts with in any capitals, unless that much of it can be
// left as it's written.
fn word_to_respell(text: Str, words: Vocabulary) -> Word? fails Problem {
  spelling = text[..words.longest_in_any_capitals(text)]
  if words.is_known(spelling) or reads_as_written(text, spelling.size, words) { return none }
  Word { spelling, meaning: try words.look_up_in_any_capitals(spelling) }
}

// Whether exact words, numbers and signs cover the first `size` bytes. If the table has "t" and
// "Coal", then "t Coal" already means something, and mustn't become its word "t coal".
fn reads_as_written(text: Str, size: Size, words: Vocabulary) -> Bool {
  var tokens = List<Token>(), rest = text
  while text.size - rest.size < size {
    rest = read_token(rest, words, edit tokens).trim_start() catch _ { return false }
  }

  true
}
