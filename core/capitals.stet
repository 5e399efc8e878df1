// Puts a supplier's words into the table's capitals, so that "KG Co2e" becomes "kg CO2e".

import ./number { is_suffix }
import ./problem { Problem }
import ./tokens { Token, read_token, read_word, tokenize }
import ./typography { normalize }
import ./vocabulary { Meaning, Vocabulary, Word, is_alike }

part capitals_meaning

pub data Respelling {
  // The unit with its typography made plain, and its words as the table has them.
  text: Text,
  // Its tokens in the supplier's capitals, for a refusal to quote.
  as_written: List<Token>,
}

pub fn respell(text: Str, words: Vocabulary) -> Respelling fails Problem {
  claim every respell_token failed problem { fails failure and failure == problem }
  claim if succeeds {
    is_respelled(result.text, normalize(text), normalize(text).size, words)
  }

  plain = normalize(text)
  var respelled = "", tokens = List<Token>(), rest: Str = plain
  while not rest.is_empty() {
    invariant respell_token never failed _

    // All that comes before `rest` has been respelled.
    invariant is_suffix(rest, plain)
      and is_respelled(respelled, plain, plain.size - rest.size, words)

    spec before = respelled
    (spelling, after) = respell_token(rest, words, edit tokens)
    next = after.trim_start()
    respelled.add(spelling)
    respelled.add(rest[spelling.size..rest.size - next.size])
    proof respells_more(before, respelled, plain, rest, spelling, next, words)
    rest = next
  }

  Respelling { text: respelled, as_written: tokens }
}

// Reads as `read_token` does, but in any capitals. It also returns the table's spelling of a word
// that was in others, or else "".
fn respell_token(text: Str, words: Vocabulary, edit tokens: List<Token>) -> (Text, Str) {
  from text, words
  claim every Vocabulary.look_up_in_any_capitals failed problem {
    fails failure and failure == problem
  }

  // Only a longer word can stand in for one that's ambiguous as it's written.
  claim if words.first_word(text) fails problem
      and words.longest_in_any_capitals(text) == problem.word.size {
    fails failure and failure == problem
  }

  claim if succeeds {
    is_suffix(result.1, text)
      and result.0.size <= text.size - result.1.size
      and (result.0.is_empty() or is_table_spelling(result.0, text, words))
  }

  word = word_to_respell(text, words) else return ("", read_token(text, words, edit tokens))
  written = Word { ..word, meaning: word.meaning.spelled_as(word.spelling) }
  (word.meaning.text(), read_word(text, written, edit tokens))
}

// Returns the longest word that `text` starts with in any capitals, unless that much of it can be
// left as it's written.
fn word_to_respell(text: Str, words: Vocabulary) -> Word? fails Problem {
  claim if succeeds and result is some(word) {
    word.spelling.size == word.meaning.spelling().size
      and is_table_spelling(word.meaning.spelling(), text, words)
  }

  spelling = text[..words.longest_in_any_capitals(text)]
  if words.is_known(spelling) or reads_as_written(text, spelling.size, words) { return none }
  Word { spelling, meaning: try words.look_up_in_any_capitals(spelling) }
}

// Whether exact words, numbers and signs cover the first `size` bytes. If the table has "t" and
// "Coal", then "t Coal" already means something, and mustn't become its word "t coal".
fn reads_as_written(text: Str, size: Size, words: Vocabulary) -> Bool {
  var tokens = List<Token>(), rest = text
  while text.size - rest.size < size {
    rest = read_token(rest, words, edit tokens).trim_start() catch _ { return false }
  }

  true
}
