// Exact fractions of any size.

import big { Integer, Nat }

part fraction_meaning, fraction_proofs

// Arithmetic always returns a fraction in lowest terms, but accepts any.
pub data Fraction { numerator: Integer, denominator: Nat } where not denominator.is_zero()

// Euclid's algorithm. The result of big's own `gcd` isn't proved, and the round trip rests on it.
fn gcd(a: Nat, b: Nat) -> Nat {
  claim result.value() == common_divisor(a.value(), b.value())

  var larger = a, smaller = b
  loop {
    // Taking a remainder doesn't change the common divisor.
    invariant common_divisor(larger.value(), smaller.value())
      == common_divisor(a.value(), b.value())

    division = larger.div_rem(smaller) else return larger
    larger = smaller
    smaller = division.remainder
  }
}

// Returns `numerator / denominator` in lowest terms.
pub fn Fraction.new(numerator: Integer, denominator: Nat) -> Fraction {
  require not denominator.is_zero()
  claim result.equals(numerator.value(), denominator.value())
  claim result.is_in_lowest_terms()

  divisor = gcd(numerator.magnitude, denominator)
  top = numerator.magnitude.div_rem(divisor) else panic("the divisor isn't zero")
  bottom = denominator.div_rem(divisor) else panic("the divisor isn't zero")
  proof dividing_leaves_lowest_terms(numerator.magnitude.value(), denominator.value())
  Fraction {
    numerator: Integer.from_sign_and_magnitude(numerator.negative, top.quotient),
    denominator: bottom.quotient,
  }
}

pub fn Fraction.from_integer(take numerator: Integer) -> Fraction {
  Fraction { numerator, denominator: Nat.from_u64(1) }
}

pub fn Fraction.whole(n: Int) -> Fraction {
  claim result.top() == n and result.bottom() == 1

  Fraction.from_integer(Integer.from_int(n))
}

pub fn Fraction.is_less_than(self, other: Fraction) -> Bool {
  claim result == (@top() * other.bottom() < other.top() * @bottom())

  left = @numerator.mul(other.denominator.to_integer())
  left.compare(other.numerator.mul(@denominator.to_integer())) < 0
}

pub fn Fraction.is_positive(self) -> Bool {
  claim result == (@top() > 0)

  not @numerator.negative and not @numerator.is_zero()
}

pub fn Fraction.times(self, other: Fraction) -> Fraction {
  claim result.is_product(self, other)
  claim result.is_in_lowest_terms()

  Fraction(@numerator.mul(other.numerator), @denominator.mul(other.denominator))
}

// Returns one divided by this fraction.
pub fn Fraction.inverse(self) -> Fraction {
  require @is_positive()
  claim result.top() == @bottom() and result.bottom() == @top()

  Fraction { numerator: @denominator.to_integer(), denominator: @numerator.magnitude }
}

// Returns this fraction to a power, which may be negative.
pub fn Fraction.pow(self, exponent: Int) -> Fraction {
  require @is_positive()
  claim result.is_positive()
  claim result.top() == big.power(@top(), exponent) * big.power(@bottom(), -exponent)
  claim result.bottom() == big.power(@bottom(), exponent) * big.power(@top(), -exponent)

  base = if exponent < 0 { @inverse() } else { self }
  count = exponent.abs()
  Fraction { numerator: base.numerator.pow(count), denominator: base.denominator.pow(count) }
}

// Multiplies fractions together. It reduces only once, since that's the slow part of a long
// product.
pub fn product(fractions: [Fraction]) -> Fraction {
  claim if fractions.all(each => each.top() > 0) { result.is_positive() }
  claim result.equals(top_of(fractions), bottom_of(fractions))

  var numerator = Integer.from_int(1), denominator = Nat.from_u64(1)
  for at, fraction in fractions {
    invariant numerator.value() == top_of(fractions[..at])
    invariant denominator.value() == bottom_of(fractions[..at])

    numerator = numerator.mul(fraction.numerator)
    denominator = denominator.mul(fraction.denominator)
  }

  Fraction(numerator, denominator)
}

pub Fraction is Shown {
  fn text(self) -> Text {
    if @denominator.to_u64() == 1 { "{@numerator}" } else { "{@numerator}/{@denominator}" }
  }
}
