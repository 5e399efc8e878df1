// Which number a fraction is, in the exact integers of claims.

part of fraction

pub spec fn Fraction.top(self) -> Int { @numerator.value() }

pub spec fn Fraction.bottom(self) -> Int { @denominator.value() }

// Claims have only integers, so they multiply out numerators and denominators apart.
pub type Component = top | bottom

pub spec fn Fraction.get(self, component: Component) -> Int {
  if component is :top { @top() } else { @bottom() }
}

pub spec fn Component.other(self) -> Component {
  if self is :top { :bottom } else { :top }
}

// To divide by a fraction is to multiply by it upside down.
pub spec fn Component.swapped_if(self, is_divided: Bool) -> Component {
  if is_divided { @other() } else { self }
}

// Whether this is the number `top / bottom`.
pub spec fn Fraction.equals(self, top: Int, bottom: Int) -> Bool {
  @top() * bottom == top * @bottom()
}

pub spec fn Fraction.is_product(self, a: Fraction, b: Fraction) -> Bool {
  @equals(a.top() * b.top(), a.bottom() * b.bottom())
}

pub spec fn Fraction.is_in_lowest_terms(self) -> Bool {
  common_divisor(@numerator.magnitude.value(), @bottom()) == 1
}

// The greatest common divisor of two numbers that aren't negative.
pub spec fn common_divisor(a: Int, b: Int) -> Int {
  decreases max(b, 0)

  if b <= 0 { a } else { common_divisor(b, a % b) }
}

pub spec fn product_of(numbers: [Int]) -> Int {
  last = numbers.last() else return 1
  product_of(numbers[..numbers.size - 1]) * last
}

pub spec fn top_of(fractions: [Fraction]) -> Int { product_of(fractions.map(each => each.top())) }

pub spec fn bottom_of(fractions: [Fraction]) -> Int {
  product_of(fractions.map(each => each.bottom()))
}
