// What a written number says, byte by byte. The code in number.stet is proved to agree with it.

part of number

// Whether `numeral` is a sign, digits, decimals and an exponent that say this number, with nothing
// left over.
pub spec fn Number.is_written_as(self, numeral: [u8]) -> Bool {
  opaque

  any a in 0..=numeral.size {
    any b in a..=numeral.size {
      any c in b..=numeral.size {
        @has_parts(numeral[..a], numeral[a..b], numeral[b..c], numeral[c..])
      }
    }
  }
}

pub spec fn is_value_of(numeral: [u8], value: Fraction) -> Bool {
  any number: Number { number.value == value and number.is_written_as(numeral) }
}

pub spec fn Number.has_parts(
  self,
  sign: [u8],
  whole: [u8],
  decimals: [u8],
  exponent: [u8],
) -> Bool {
  after_point = decimals[min(1, decimals.size)..]
  digits = digits_in(whole) + after_point
  is_sign(sign)
    and is_grouped(whole)
    and (decimals.size == 0 or (decimals[0] == '.' and are_digits(after_point)))
    and digits.size > 0
    and is_exponent(exponent, @last_place + after_point.size)
    and @value.equals(
      signed(sign, value_of_digits(digits, 10)) * big.power(10, @last_place),
      big.power(10, -@last_place),
    )
}

pub spec fn are_digits(text: [u8]) -> Bool {
  every byte in text { '0' <= byte <= '9' }
}

pub spec fn digits_in(text: [u8]) -> [u8] { text.filter(byte => '0' <= byte <= '9') }

pub spec fn is_minus(text: [u8]) -> Bool { text == "-" or text == "−" }

pub spec fn is_sign(text: [u8]) -> Bool { text == "" or text == "+" or is_minus(text) }

pub spec fn signed(sign: [u8], size: Int) -> Int {
  if is_minus(sign) { -size } else { size }
}

// Plain digits, or else a first group that's not led by a zero, and then groups of three.
pub spec fn is_grouped(text: [u8]) -> Bool { are_digits(text) or is_in_threes(text) }

pub spec fn is_in_threes(text: [u8]) -> Bool {
  decreases text.size

  if 1 <= text.size <= 3 { return are_digits(text) and text[0] != '0' }
  last = text.size - 3
  last > 0
    and are_digits(text[last..])
    and any at in 0..last { is_separator(text[at..last]) and is_in_threes(text[..at]) }
}

pub spec fn is_separator(text: [u8]) -> Bool {
  text == "," or text == " " or text == "\u{a0}" or text == "\u{2009}" or text == "\u{202f}"
}

pub spec fn is_exponent(text: [u8], exponent: Int) -> Bool {
  if text.size == 0 { return exponent == 0 }
  (text[0] == 'e' or text[0] == 'E') and any at in 1..text.size {
    is_sign(text[1..at])
      and are_digits(text[at..])
      and exponent == signed(text[1..at], value_of_digits(text[at..], 10))
  }
}

pub spec fn is_suffix(rest: [u8], text: [u8]) -> Bool {
  rest.size <= text.size and text[text.size - rest.size..] == rest
}

// What was read from the start of `text`, if `rest` is left.
pub spec fn taken(text: [u8], rest: [u8]) -> [u8] { text[..max(text.size - rest.size, 0)] }

proof fn Number.parts_are_written(self, text: [u8], a: [u8], b: [u8], c: [u8], rest: [u8]) {
  require is_suffix(a, text), is_suffix(b, a), is_suffix(c, b), is_suffix(rest, c)
  require @has_parts(taken(text, a), taken(a, b), taken(b, c), taken(c, rest))
  claim is_suffix(rest, text) and @is_written_as(taken(text, rest))

  spec numeral = taken(text, rest)
  spec i = text.size - a.size
  spec j = text.size - b.size
  spec k = text.size - c.size
  prove numeral[..i] == taken(text, a) and numeral[i..j] == taken(a, b)
  prove numeral[j..k] == taken(b, c) and numeral[k..] == taken(c, rest)
}

proof fn one_more_group(done: [u8], separator: [u8], group: [u8]) {
  require is_in_threes(done), is_separator(separator), are_digits(group), group.size == 3
  claim is_in_threes(done + separator + group)
  claim digits_in(done + separator + group) == digits_in(done) + group

  prove digits_in(separator).size == 0 and digits_in(group) == group
}
