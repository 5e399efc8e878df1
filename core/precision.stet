// Writes a converted value as precisely as its entry was written.

import big { Integer }

import ./fraction { Fraction }
import ./number { power_of_ten }

// The number `digits` times ten to the power `place`.
pub data Rounded { digits: Integer, place: Int }

// Whether `rounded` is no further from `value` than half of `resolution`.
pub spec fn Rounded.is_near(self, value: Fraction, resolution: Fraction) -> Bool {
  step = power_of_ten(@place)
  error = @digits.value() * step.top() * value.bottom() - value.top() * step.bottom()
  2 * max(error, -error) * resolution.bottom() <= resolution.top() * step.bottom() * value.bottom()
}

// Rounds to the largest power of ten that's no larger than `resolution`, which is what the entry's
// last digit is worth. Keeping the count of digits instead would turn 3 kWh, 10.8 MJ, into "10".
pub fn round(value: Fraction, resolution: Fraction) -> Rounded {
  require resolution.is_positive()
  claim result.is_near(value, resolution)

  // This starts at the answer, or one above it.
  var place = resolution.numerator.decimal().size - resolution.denominator.decimal().size
  while resolution.is_less_than(power_of_ten(place)) { place -= 1 }

  step = power_of_ten(place)
  spec top = step.top()
  spec bottom = step.bottom()
  dividend = value.numerator.mul(step.denominator.to_integer())
  divisor = step.numerator.mul(value.denominator.to_integer())
  digits = dividend.div_rounded(divisor, :half_up) else panic("a power of ten isn't zero")
  spec error = digits.value() * top * value.bottom() - value.top() * bottom
  proof within_half(
    max(error, -error),
    top,
    bottom,
    value.bottom(),
    resolution.top(),
    resolution.bottom(),
  )
  Rounded { digits, place }
}

// Within half of a/b is also within half of anything larger, c/d. The error is in units of 1/(b k).
proof fn within_half(error: Int, a: Int, b: Int, k: Int, c: Int, d: Int) {
  require k > 0, d > 0, 2 * error <= a * k, a * d <= c * b
  claim 2 * error * d <= c * b * k
}

pub fn Rounded.value(self) -> Fraction {
  Fraction.from_integer(@digits).times(power_of_ten(@place))
}

pub Rounded is Shown {
  fn text(self) -> Text {
    if @place >= 0 {
      return if @digits.is_zero() { "0" } else { "{@digits}" + "0".repeat(@place) }
    }

    padded = @digits.magnitude.decimal().pad_start(1 - @place, '0')
    point = padded.size + @place
    sign = if @digits.negative { "-" } else { "" }
    "{sign}{padded[..point]}.{padded[point..]}"
  }
}
