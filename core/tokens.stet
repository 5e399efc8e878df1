// Splits the text of a unit into words, numbers and signs.

import ./fraction { Fraction }
import ./number { is_suffix, is_value_of, read_positive, taken }
import ./problem { Problem, problem }
import ./typography { delimiters, is_word_end, normalize }
import ./vocabulary { Label, Meaning, NamedUnit, Vocabulary, Word }

part tokens_meaning

// A power is written with one digit.
pub type Power = Int where -9 <= it <= 9

// What's joined to the end of a unit's spelling, as in "t", "m3" and "tCO2e".
pub type Suffix = nothing | power(Power) | label

pub fn Suffix.to_power(self) -> Power {
  if self is :power(power) { power } else { 1 }
}

// The 100 of "L/100 km".
pub data Count { spelling: Text, value: Fraction } where value.is_positive()

pub type Token =
  | unit(NamedUnit, Suffix)
  | label(Label)
  | count(Count)
  | per
  | of
  | times
  | open
  | close

pub fn tokenize(text: Str, words: Vocabulary) -> List<Token> fails Problem {
  claim every Vocabulary.first_word failed ambiguity { fails failure and failure == ambiguity }
  claim if succeeds { covers(result, normalize(text), normalize(text).size, words) }

  plain = normalize(text)
  var tokens = List<Token>(), rest: Str = plain
  while not rest.is_empty() {
    invariant Vocabulary.first_word never failed _

    // The tokens so far account for all that comes before `rest`.
    invariant is_suffix(rest, plain) and covers(tokens, plain, plain.size - rest.size, words)

    spec before = tokens
    after = read_token(rest, words, edit tokens)
    proof covers_more(before, tokens, plain, rest, after, after.trim_start(), words)
    rest = after.trim_start()
  }

  tokens
}

// Adds what `text` starts with to `tokens`, and returns the text after it.
pub fn read_token(text: Str, words: Vocabulary, edit tokens: List<Token>) -> Str {
  spec count = (old tokens).size
  claim if succeeds {
    count < tokens.size and identical(tokens[..count], old tokens)
  }

  claim if succeeds {
    is_suffix(result, text) and says(tokens[count..], text, text.size - result.size, words)
  }

  if words.first_word(text) is some(word) { return read_word(text, word, edit tokens) }

  if starts_with_digit(text) {
    (value, rest) = read_positive(text)
    tokens.push(:count(Count { spelling: text[..text.size - rest.size], value }))
    return rest
  }

  if text.starts_with("^") { fail problem(:bad_unit, "a power has to follow a unit") }

  spelling = if delimiters.has(text[0]) { text[..1] } else { text.cut_in(delimiters).0 }
  tokens.push(connective(spelling.lower_ascii()) else fail unknown_word(text))
  text[spelling.size..]
}

// The same, for a text that starts with `word`.
pub fn read_word(text: Str, word: Word, edit tokens: List<Token>) -> Str {
  from text

  rest = text[word.spelling.size..]
  match word.meaning {
    :unit(unit) => {
      (suffix, after_power) = read_power(rest)
      tokens.push(:unit(unit, suffix))
      return after_power
    }
    :label(label) => tokens.push(:label(label))
    :labelled_unit(unit, label) => tokens.extend([:unit(unit, :label), :label(label)])
  }

  // A label has no power, so a table that lists only "CO" doesn't know "CO2".
  if starts_with_digit(rest) { fail unknown_word(text) }
  rest
}

pub fn connective(spelling: Str) -> Token? {
  match spelling {
    "/" | "per" => :per
    "of" => :of
    "*" | "-" | "." => :times
    "(" => :open
    ")" => :close
    else => none
  }
}

// Reads the power just after a unit, as in "m3", "m^3", "kWh-1" or "kWh^-1".
fn read_power(text: Str) -> (Suffix, Str) {
  claim if succeeds {
    is_suffix(result.1, text) and is_power(taken(text, result.1), result.0)
  }

  signed = text.trim_prefix("^")
  digits = signed.trim_prefix("-")
  if not text.starts_with("^") and not starts_with_digit(digits) { return (:nothing, text) }

  if digits.get(0) is some(digit) and digit is '1'..='9' {
    rest = digits[1..]
    size = Int(digit - '0')
    if is_word_end(rest) and not starts_with_digit(rest) {
      return (:power(if signed.starts_with("-") { -size } else { size }), rest)
    }
  }

  fail problem(:bad_unit, "expected a power from 1 to 9 at '{text}'")
}

fn starts_with_digit(text: Str) -> Bool { text.get(0) is some(byte) and byte.is_digit() }

// A hyphen or a point may be part of a name, such as "HFC-134a", so the word is reported with them.
fn unknown_word(text: Str) -> Problem {
  word = text.cut_in(word_breaks).0
  Problem { reason: :unknown_word, message: "'{word}' isn't in the unit table", word }
}

const word_breaks = ascii_set(" /*()")
