// The characters that a unit is written in, whatever the table's words are.

import ./number { decimal_digits }

pub const delimiters = ascii_set(" /*.()^-")

// Whether a word may end just before `rest`. Digits there are its power, as in "m3".
pub fn is_word_end(rest: Str) -> Bool {
  next = rest.get(rest.skip(0, decimal_digits)) else return true
  delimiters.has(next)
}

// Rewrites the typography of a unit in one way, so "CO₂e·m³" becomes "CO2e*m^3". It isn't Unicode's
// NFKC, which would drop the difference between a digit and a power.
pub fn normalize(text: Str) -> Text {
  var plain = "", is_raised = false
  for char in text.chars {
    raised = superscript(char)
    if raised is not none and not is_raised { plain.push('^') }
    is_raised = raised is not none

    if not char.is_space() {
      plain.push_char(raised else plain_form(char))
    } else if not plain.ends_with(" ") {
      plain.push(' ')
    }
  }

  plain.trim()
}

table superscript(char: Char) -> Char? {
  '⁰'  => '0'
  '¹'  => '1'
  '²'  => '2'
  '³'  => '3'
  '⁴'  => '4'
  '⁵'  => '5'
  '⁶'  => '6'
  '⁷'  => '7'
  '⁸'  => '8'
  '⁹'  => '9'
  '⁻'  => '-'
  else => none
}

fn plain_form(char: Char) -> Char {
  match char {
    '₀'..='₉' => Char(u8(Int('0') + Int(char) - Int('₀')))
    '·' | '⋅' | '×' => '*'
    '−' | '–' | '\u{2010}' | '\u{2011}' => '-'
    '\u{b5}' => '\u{3bc}'  // The micro sign, and the Greek letter that looks just like it.
    else => char
  }
}
