// The algebra of a conversion's steps, and of undoing them.

part of conversion

// If a/b is top/bottom, and c/d is a/b times m/n, then c/d is top/bottom times m/n.
proof fn substitute(top: Int, bottom: Int, a: Int, b: Int, m: Int, n: Int, c: Int, d: Int) {
  require b > 0, a * bottom == top * b, c * (b * n) == a * m * d
  claim c * (bottom * n) == top * m * d
}

proof fn three_steps(
  value: Fraction,
  from: Fraction,
  in_base: Fraction,
  factor: Fraction,
  bridged: Fraction,
  to: Fraction,
  converted: Fraction,
) {
  require in_base.is_product(value, from), bridged.is_product(in_base, factor)
  require converted.equals(bridged.top() * to.bottom(), bridged.bottom() * to.top())
  claim is_scaled(converted, value, from, factor, to)

  spec top = value.top() * from.top()
  spec bottom = value.bottom() * from.bottom()
  substitute(
    top,
    bottom,
    in_base.top(),
    in_base.bottom(),
    factor.top(),
    factor.bottom(),
    bridged.top(),
    bridged.bottom(),
  )
  substitute(
    top * factor.top(),
    bottom * factor.bottom(),
    bridged.top(),
    bridged.bottom(),
    to.bottom(),
    to.top(),
    converted.top(),
    converted.bottom(),
  )
}

// Multiplying by m/n and then by n/m changes nothing.
proof fn cancel(top: Int, bottom: Int, a: Int, b: Int, m: Int, n: Int, c: Int, d: Int) {
  require b > 0, m > 0, n > 0, a * (bottom * n) == top * m * b, c * (b * m) == a * n * d
  claim c * bottom == top * d

  substitute(top * m, bottom * n, a, b, n, m, c, d)
}

pub proof fn scaling_reverses(
  value: Fraction,
  there: Fraction,
  back: Fraction,
  from: Fraction,
  factor: Fraction,
  inverse: Fraction,
  to: Fraction,
) {
  require value.is_in_lowest_terms(), back.is_in_lowest_terms()
  require from.top() > 0, factor.top() > 0, to.top() > 0
  require factor.top() == inverse.bottom(), factor.bottom() == inverse.top()
  require is_scaled(there, value, from, factor, to), is_scaled(back, there, to, inverse, from)
  claim back == value

  spec m = from.top() * factor.top() * to.bottom()
  spec n = from.bottom() * factor.bottom() * to.top()
  cancel(value.top(), value.bottom(), there.top(), there.bottom(), m, n, back.top(), back.bottom())
  lowest_terms_are_unique(back, value)
}

proof fn short_product(all: [Fraction]) {
  claim if all is [a, b] {
    top_of(all) == a.top() * b.top() and bottom_of(all) == a.bottom() * b.bottom()
  }

  claim if all is [a, b, c] {
    top_of(all) == a.top() * b.top() * c.top()
      and bottom_of(all) == a.bottom() * b.bottom() * c.bottom()
  }
}
