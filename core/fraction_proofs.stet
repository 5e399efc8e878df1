// Why a number has just one fraction in lowest terms.

part of fraction

proof fn common_divisor_scales(a: Int, b: Int, k: Int) {
  require a >= 0, b >= 0, k > 0
  decreases b
  claim common_divisor(k * a, k * b) == k * common_divisor(a, b)

  if b > 0 { common_divisor_scales(b, a % b, k) }
}

proof fn common_divisor_divides(a: Int, b: Int) {
  require a >= 0, b >= 0, a > 0 or b > 0
  decreases b

  spec g = common_divisor(a, b)
  claim g > 0 and a == g * (a / g) and b == g * (b / g)

  if b > 0 {
    common_divisor_divides(b, a % b)
    division_is_unique(a, g, (a / b) * (b / g) + (a % b) / g, 0)
  }
}

proof fn dividing_leaves_lowest_terms(a: Int, b: Int) {
  require a >= 0, b > 0

  spec g = common_divisor(a, b)
  claim g > 0 and b / g > 0
  claim (a / g) * b == a * (b / g)
  claim common_divisor(a / g, b / g) == 1

  common_divisor_divides(a, b)
  common_divisor_scales(a / g, b / g, g)
}

pub proof fn lowest_terms_are_unique(a: Fraction, b: Fraction) {
  require a.is_in_lowest_terms(), b.is_in_lowest_terms(), a.equals(b.top(), b.bottom())
  claim a == b

  common_divisor_scales(a.numerator.magnitude.value(), a.bottom(), b.bottom())
  common_divisor_scales(b.numerator.magnitude.value(), b.bottom(), a.bottom())
  prove a.bottom() == b.bottom()
  a.numerator.equals_by_value(b.numerator)
  a.denominator.equals_by_value(b.denominator)
}

proof fn product_of_joined(a: [Int], b: [Int]) {
  claim product_of(a + b) == product_of(a) * product_of(b)

  if b.size > 0 { product_of_joined(a, b[..b.size - 1]) }
}

pub proof fn product_reversed(numbers: [Int]) {
  claim product_of(numbers.reversed()) == product_of(numbers)

  if numbers.last() is some(last) {
    spec earlier = numbers[..numbers.size - 1]
    product_reversed(earlier)
    product_of_joined([last], earlier.reversed())
  }
}

pub proof fn products_multiply(a: [Fraction], b: [Fraction]) {
  claim top_of(a + b) == top_of(a) * top_of(b)
  claim bottom_of(a + b) == bottom_of(a) * bottom_of(b)

  product_of_joined(a.map(each => each.top()), b.map(each => each.top()))
  product_of_joined(a.map(each => each.bottom()), b.map(each => each.bottom()))
}

pub proof fn bottom_is_positive(fractions: [Fraction]) {
  claim bottom_of(fractions) > 0

  if fractions.size > 0 { bottom_is_positive(fractions[..fractions.size - 1]) }
}
