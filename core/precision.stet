// Writes a converted value as precisely as its entry was written.

import big { Integer }

import ./fraction {
  Fraction, bottom_is_positive, bottom_of, lowest_terms_are_unique, product, products_multiply,
  top_of,
}
import ./number { are_digits, digits_in, power_of_ten, signed }

part precision_meaning

// The number `digits` times ten to the power `place`.
pub data Rounded { digits: Integer, place: Int }

pub data Printed { number: Text, is_rounded: Bool }

// Prints the value of an entry whose last digit stood for ten to the power `last_place`, and which
// has since been multiplied by each of `multipliers`.
pub fn print_value(value: Fraction, last_place: Int, multipliers: [Fraction]) -> Printed {
  spec top = big.power(10, last_place) * top_of(multipliers)
  spec bottom = big.power(10, -last_place) * bottom_of(multipliers)
  claim is_within_half(result.number, value, top, bottom)
  claim if value.is_in_lowest_terms() {
    result.is_rounded != value.equals(printed_top(result.number), printed_bottom(result.number))
  }

  resolution = product(multipliers + [power_of_ten(last_place)])
  rounded = round(value, resolution)
  number = "{rounded}"
  shown = rounded.value()
  proof products_multiply(multipliers, [power_of_ten(last_place)])
  proof bottom_is_positive(multipliers)
  spec error = printed_top(number) * value.bottom() - value.top() * printed_bottom(number)
  proof same_bound(
    2 * max(error, -error),
    printed_bottom(number) * value.bottom(),
    resolution.top(),
    resolution.bottom(),
    top,
    bottom,
  )
  prove shown.equals(printed_top(number), printed_bottom(number))
  prove if value.is_in_lowest_terms()
      and value.equals(printed_top(number), printed_bottom(number)) {
    shown == value
  } by {
    lowest_terms_are_unique(shown, value)
  }

  Printed { number, is_rounded: shown != value }
}

// Rounds to the largest power of ten that's no larger than `resolution`, which is what the entry's
// last digit is worth. Keeping the count of digits instead would turn 3 kWh, 10.8 MJ, into "10".
pub fn round(value: Fraction, resolution: Fraction) -> Rounded {
  require resolution.is_positive()
  claim result.is_near(value, resolution)

  // This starts at the answer, or one above it.
  var place = resolution.numerator.decimal().size - resolution.denominator.decimal().size
  while resolution.is_less_than(power_of_ten(place)) { place -= 1 }

  step = power_of_ten(place)
  spec top = step.top()
  spec bottom = step.bottom()
  dividend = value.numerator.mul(step.denominator.to_integer())
  divisor = step.numerator.mul(value.denominator.to_integer())
  digits = dividend.div_rounded(divisor, :half_up) else panic("a power of ten isn't zero")
  spec error = digits.value() * top * value.bottom() - value.top() * bottom
  proof within_half(
    max(error, -error),
    top,
    bottom,
    value.bottom(),
    resolution.top(),
    resolution.bottom(),
  )
  Rounded { digits, place }
}

// Within half of a/b is also within half of anything larger, c/d. The error is in units of 1/(b k).
proof fn within_half(error: Int, a: Int, b: Int, k: Int, c: Int, d: Int) {
  require k > 0, d > 0, 2 * error <= a * k, a * d <= c * b
  claim 2 * error * d <= c * b * k
}

pub fn Rounded.value(self) -> Fraction {
  Fraction.from_integer(@digits).times(power_of_ten(@place))
}

pub Rounded is Shown {
  fn text(self) -> Text {
    claim @is_printed_as(result)

    sign = if @digits.negative { "-" } else { "" }
    digits = @digits.magnitude.decimal()
    if @place >= 0 {
      if @digits.is_zero() { return "0" }
      zeros = "0".repeat(@place)
      prove zeros == repeated_byte('0', @place)
      proof zeros_behind(digits, @place)
      proof whole_number_prints(sign, digits.bytes + zeros.bytes)
      return "{sign}{digits}{zeros}"
    }

    padded = digits.pad_start(1 - @place, '0')
    point = padded.size + @place
    proof zeros_in_front(padded.size - digits.size, digits)
    proof decimals_print(sign, padded, point)
    "{sign}{padded[..point]}.{padded[point..]}"
  }
}
