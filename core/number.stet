// Reads decimal numbers exactly, and remembers how precisely they were written.

import big { Integer, Nat }
import unicode

import ./fraction { Fraction }
import ./problem { problem }

part number_meaning

pub data Number {
  value: Fraction,
  // The power of ten that the last digit stands for: -1 in "1.2", 0 in "340" and 2 in "1.2e3".
  last_place: Int,
}

pub const decimal_digits = ascii_set("0123456789")
const group_separators: List<Text> = [",", " ", "\u{a0}", "\u{2009}", "\u{202f}"]

// As many as a spreadsheet writes. With more, a few bytes could ask for all of the memory.
const max_exponent_digits = 3

pub fn power_of_ten(exponent: Int) -> Fraction {
  claim result.top() == big.power(10, exponent) and result.bottom() == big.power(10, -exponent)

  ten = Nat.from_u64(10)
  Fraction {
    numerator: ten.pow(max(exponent, 0)).to_integer(),
    denominator: ten.pow(max(-exponent, 0)),
  }
}

// Reads the number at the start of `text`, and returns it with the text that follows.
pub fn read_number(text: Str) -> (Number, Str) {
  claim if succeeds {
    is_suffix(result.1, text) and result.0.is_written_as(taken(text, result.1))
  }

  (is_negative, unsigned) = read_sign(text)
  (whole, after_whole) = read_grouped_digits(unsigned)
  (decimals, after_decimals) = read_decimals(after_whole)
  digits = whole + decimals
  magnitude = Nat.parse_decimal(digits, digits.size)
    else fail problem(:bad_number, "expected a number at '{text}'")

  (exponent, rest) = read_exponent(after_decimals)
  if rest.starts_with(",") or rest.starts_with(".") {
    fail problem(:bad_number, "write a number like 1,234.5, with a point for decimals")
  }

  last_place = exponent - decimals.size
  mantissa = Fraction.from_integer(Integer.from_sign_and_magnitude(is_negative, magnitude))
  number = Number { value: mantissa.times(power_of_ten(last_place)), last_place }
  proof number.parts_are_written(text, unsigned, after_whole, after_decimals, rest)
  (number, rest)
}

// Reads a number that's more than zero, for the size of something.
pub fn read_positive(text: Str) -> (Fraction, Str) {
  claim if succeeds { result.0.is_positive() }
  claim if succeeds {
    is_suffix(result.1, text) and is_value_of(taken(text, result.1), result.0)
  }

  (number, rest) = read_number(text)
  if not number.value.is_positive() {
    fail problem(:bad_number, "expected a number above zero at '{text}'")
  }

  (number.value, rest)
}

// Returns true for a minus sign.
fn read_sign(text: Str) -> (Bool, Str) {
  claim is_suffix(result.1, text) and is_sign(taken(text, result.1))
  claim result.0 == is_minus(taken(text, result.1))

  if (text.strip_prefix("-") else text.strip_prefix("−")) is some(rest) { return (true, rest) }
  (false, text.trim_prefix("+"))
}

fn read_digits(text: Str) -> (Str, Str) {
  claim is_suffix(result.1, text) and result.0 == taken(text, result.1) and are_digits(result.0)

  end = text.skip(0, decimal_digits)
  (text[..end], text[end..])
}

// Reads "1200", "1,200" or "1 200", and returns just the digits. Groups have to be regular, or the
// decimal comma of "1,2" or "0,200" would be skipped as a separator.
fn read_grouped_digits(text: Str) -> (Text, Str) {
  claim is_suffix(result.1, text) and is_grouped(taken(text, result.1))
  claim result.0 == digits_in(taken(text, result.1))

  (first, after_first) = read_digits(text)
  if not 1 <= first.size <= 3 or first.starts_with("0") { return (first, after_first) }
  separator = group_separators.first_where(each => after_first.starts_with(each))
    else return (first, after_first)

  var digits: Text = first, rest = after_first
  while rest.strip_prefix(separator) is some(after_separator) {
    invariant is_suffix(rest, text) and is_in_threes(taken(text, rest))
    invariant digits == digits_in(taken(text, rest))

    (group, after_group) = read_digits(after_separator)
    if group.size != 3 { break }
    proof one_more_group(taken(text, rest), separator, group)
    prove taken(text, after_group) == taken(text, rest) + separator.bytes + group.bytes
    digits.add(group)
    rest = after_group
  }

  (digits, rest)
}

fn read_decimals(text: Str) -> (Str, Str) {
  claim is_suffix(result.1, text) and are_digits(result.0)
  claim taken(text, result.1) == if result.0.is_empty() { "".bytes } else { ['.'] + result.0.bytes }

  (digits, rest) = read_digits(text.strip_prefix(".") else "")
  if digits.is_empty() { ("", text) } else { (digits, rest) }
}

// An "e" with no digits after it is left alone, since it starts a unit, as in "5EJ".
fn read_exponent(text: Str) -> (Int, Str) {
  claim if succeeds {
    is_suffix(result.1, text) and is_exponent(taken(text, result.1), result.0)
  }

  after_e = text.strip_prefix("e") else text.strip_prefix("E") else return (0, text)
  (is_negative, unsigned) = read_sign(after_e)
  (digits, rest) = read_digits(unsigned)
  if digits.size > max_exponent_digits {
    fail problem(:bad_number, "an exponent has at most {max_exponent_digits} digits")
  }

  size = digits.to_int() else return (0, text)
  spec at = text.size - unsigned.size
  prove taken(text, rest)[1..at] == taken(after_e, unsigned) and taken(text, rest)[at..] == digits
  (if is_negative { -size } else { size }, rest)
}

// Reads a size that the office wrote. It may be a ratio, such as "1/60", which no decimal can give.
pub fn read_exact(text: Str) -> (Fraction, Str) {
  claim if succeeds { result.0.is_positive() }
  claim if succeeds {
    (first, after) = read_positive(text)
    if divisor_in(after) is some(second_text) {
      (second, left) = read_positive(second_text)
      result.1 == left
        and result.0.equals(first.top() * second.bottom(), first.bottom() * second.top())
    } else {
      result == (first, after)
    }
  }

  (top, after_top) = read_positive(text)
  divisor = divisor_in(after_top) else return (top, after_top)
  (bottom, rest) = read_positive(divisor)
  (top.times(bottom.inverse()), rest)
}

// If the text after a number makes it a ratio, returns what follows the slash.
pub fn divisor_in(rest: Str) -> Str? {
  divisor = unicode.trim(try unicode.trim(rest).strip_prefix("/"))
  if decimal_digits.has(try divisor.get(0)) { divisor } else { none }
}
