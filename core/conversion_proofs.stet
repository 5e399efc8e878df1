// The algebra of a conversion's steps, and of undoing them.

part of conversion

// If a/b is top/bottom, and c/d is a/b times m/n, then c/d is top/bottom times m/n.
proof fn substitute(top: Int, bottom: Int, a: Int, b: Int, m: Int, n: Int, c: Int, d: Int) {
  require b > 0, a * bottom == top * b, c * (b * n) == a * m * d
  claim c * (bottom * n) == top * m * d
}

// Multiplying by m/n and then by n/m changes nothing.
proof fn cancel(top: Int, bottom: Int, a: Int, b: Int, m: Int, n: Int, c: Int, d: Int) {
  require b > 0, m > 0, n > 0, a * (bottom * n) == top * m * b, c * (b * m) == a * n * d
  claim c * bottom == top * d

  substitute(top * m, bottom * n, a, b, n, m, c, d)
}

pub proof fn scaling_reverses(
  value: Fraction,
  there: Fraction,
  back: Fraction,
  from: Fraction,
  out: [Link],
  home: [Link],
  factors: [Factor],
  to: Fraction,
) {
  require value.is_in_lowest_terms(), back.is_in_lowest_terms()
  require from.top() > 0, to.top() > 0
  require route_part(out, factors, true) == route_part(home, factors, false)
  require route_part(out, factors, false) == route_part(home, factors, true)
  require is_scaled(there, value, from, out, factors, to)
  require is_scaled(back, there, to, home, factors, from)
  claim back == value

  spec m = from.top() * route_part(out, factors, true) * to.bottom()
  spec n = from.bottom() * route_part(out, factors, false) * to.top()
  cancel(value.top(), value.bottom(), there.top(), there.bottom(), m, n, back.top(), back.bottom())
  lowest_terms_are_unique(back, value)
}
