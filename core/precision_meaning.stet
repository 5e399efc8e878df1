// What a printed number says to its reader, and how near that is to the exact value.

part of precision

// Whether the text is digits, with perhaps a minus sign in front and a point among them.
pub spec fn is_decimal(text: [u8]) -> Bool {
  start = if is_negative(text) { 1 } else { 0 }
  point = text.find('.') else text.size
  start < point and every at in start..text.size { at == point or '0' <= text[at] <= '9' }
}

pub spec fn is_negative(text: [u8]) -> Bool { text.size > 0 and text[0] == '-' }

// The text says the number `printed_top(text) / printed_bottom(text)`.
pub spec fn printed_top(text: [u8]) -> Int {
  size = value_of_digits(digits_in(text), 10)
  if is_negative(text) { -size } else { size }
}

pub spec fn printed_bottom(text: [u8]) -> Int {
  point = text.find('.') else return 1
  big.power(10, text.size - point - 1)
}

// Whether the text is a number that's no further from `value` than half of `top / bottom`.
pub spec fn is_within_half(text: [u8], value: Fraction, top: Int, bottom: Int) -> Bool {
  opaque

  error = printed_top(text) * value.bottom() - value.top() * printed_bottom(text)
  is_decimal(text)
    and 2 * max(error, -error) * bottom <= top * printed_bottom(text) * value.bottom()
}

// Whether `rounded` is no further from `value` than half of `resolution`.
pub spec fn Rounded.is_near(self, value: Fraction, resolution: Fraction) -> Bool {
  step = power_of_ten(@place)
  error = @digits.value() * step.top() * value.bottom() - value.top() * step.bottom()
  2 * max(error, -error) * resolution.bottom() <= resolution.top() * step.bottom() * value.bottom()
}

pub spec fn Rounded.is_printed_as(self, text: [u8]) -> Bool {
  is_decimal(text)
    and printed_top(text) == @digits.value() * big.power(10, @place)
    and printed_bottom(text) == big.power(10, -@place)
}

proof fn zeros_in_front(count: Int, digits: [u8]) {
  claim value_of_digits(repeated_byte('0', count) + digits, 10) == value_of_digits(digits, 10)

  decreases (digits.size, max(count, 0))

  if digits.size > 0 {
    zeros_in_front(count, digits[..digits.size - 1])
  } else if count > 0 {
    zeros_in_front(count - 1, digits)
  }
}

proof fn zeros_behind(digits: [u8], count: Int) {
  require count >= 0
  claim value_of_digits(digits + repeated_byte('0', count), 10)
    == value_of_digits(digits, 10) * big.power(10, count)

  if count > 0 { zeros_behind(digits, count - 1) }
}

proof fn whole_number_prints(sign: [u8], digits: [u8]) {
  require sign == "" or sign == "-", are_digits(digits), digits.size > 0

  spec text = sign + digits
  claim is_decimal(text) and printed_bottom(text) == 1
  claim printed_top(text) == signed(sign, value_of_digits(digits, 10))
}

proof fn decimals_print(sign: [u8], digits: [u8], point: Int) {
  require sign == "" or sign == "-", are_digits(digits), 0 < point <= digits.size

  spec text = sign + digits[..point] + ['.'] + digits[point..]
  claim is_decimal(text) and printed_bottom(text) == big.power(10, digits.size - point)
  claim printed_top(text) == signed(sign, value_of_digits(digits, 10))

  prove digits_in(text) == digits
}

// A bound that's written as a/b may also be written as c/d. The error is in units of 1/k.
proof fn same_bound(error: Int, k: Int, a: Int, b: Int, c: Int, d: Int) {
  require b > 0, d > 0, a * d == c * b, error * b <= a * k
  claim error * d <= c * k
}
