// The algebra of a conversion's steps, and of undoing them.

part of conversion

// If a/b is top/bottom, and c/d is a/b times m/n, then c/d is top/bottom times m/n.
proof fn substitute(top: Int, bottom: Int, a: Int, b: Int, m: Int, n: Int, c: Int, d: Int) {
  require b > 0, a * bottom == top * b, c * (b * n) == a * m * d
  claim c * (bottom * n) == top * m * d
}

proof fn steps_multiply_out(start: Fraction, steps: [Step], end: Fraction) {
  require leads_to(start, steps, end)
  claim end.equals(
    start.top() * steps_product(steps, :top),
    start.bottom() * steps_product(steps, :bottom),
  )

  if steps.size > 1 {
    spec earlier = steps[..steps.size - 1]
    spec before = steps[steps.size - 2].value
    spec last = steps[steps.size - 1].multiplier
    steps_multiply_out(start, earlier, before)
    substitute(
      start.top() * steps_product(earlier, :top),
      start.bottom() * steps_product(earlier, :bottom),
      before.top(),
      before.bottom(),
      last.top(),
      last.bottom(),
      end.top(),
      end.bottom(),
    )
  }
}

// A step for the next link keeps the steps' product in line with the route's.
proof fn one_more_step(
  before: [Step],
  so_far: [Step],
  all: [Step],
  route: [Link],
  at: Int,
  factors: [Factor],
) {
  require 0 <= at < route.size
  require every component: Component {
    steps_product(so_far, component)
      == steps_product(before, component) * route_product(route[..at], factors, component)
  }

  require every component: Component {
    steps_product(all, component)
      == steps_product(so_far, component) * route[at].scale(factors, component)
  }

  claim every component: Component {
    steps_product(all, component)
      == steps_product(before, component) * route_product(route[..at + 1], factors, component)
  }

  one_more_link(route, at, factors)
}

proof fn three_stages(
  in_base: [Step],
  bridged: [Step],
  all: [Step],
  from: Fraction,
  route: [Link],
  factors: [Factor],
  to: Fraction,
) {
  require steps_product(in_base, :top) == from.top(),
    steps_product(in_base, :bottom) == from.bottom()
  require steps_product(bridged, :top)
    == steps_product(in_base, :top) * route_product(route, factors, :top)
  require steps_product(bridged, :bottom)
    == steps_product(in_base, :bottom) * route_product(route, factors, :bottom)
  require steps_product(all, :top) == steps_product(bridged, :top) * to.bottom()
  require steps_product(all, :bottom) == steps_product(bridged, :bottom) * to.top()
  claim come_to(all, from, route, factors, to)
}

proof fn steps_scale(
  start: Fraction,
  steps: [Step],
  end: Fraction,
  from: Fraction,
  route: [Link],
  factors: [Factor],
  to: Fraction,
) {
  require leads_to(start, steps, end), come_to(steps, from, route, factors, to)
  claim is_scaled(end, start, from, route, factors, to)

  steps_multiply_out(start, steps, end)
}

proof fn multipliers_multiply_out(steps: [Step]) {
  spec multipliers = steps.map(step => step.multiplier)
  claim top_of(multipliers) == steps_product(steps, :top)
  claim bottom_of(multipliers) == steps_product(steps, :bottom)

  if steps.size > 0 { multipliers_multiply_out(steps[..steps.size - 1]) }
}

// Multiplying by m/n and then by n/m changes nothing.
proof fn cancel(top: Int, bottom: Int, a: Int, b: Int, m: Int, n: Int, c: Int, d: Int) {
  require b > 0, m > 0, n > 0, a * (bottom * n) == top * m * b, c * (b * m) == a * n * d
  claim c * bottom == top * d

  substitute(top * m, bottom * n, a, b, n, m, c, d)
}

pub proof fn scaling_reverses(
  value: Fraction,
  there: Fraction,
  back: Fraction,
  from: Fraction,
  out: [Link],
  home: [Link],
  factors: [Factor],
  to: Fraction,
) {
  require value.is_in_lowest_terms(), back.is_in_lowest_terms()
  require from.top() > 0, to.top() > 0
  require route_product(out, factors, :top) == route_product(home, factors, :bottom)
  require route_product(out, factors, :bottom) == route_product(home, factors, :top)
  require is_scaled(there, value, from, out, factors, to)
  require is_scaled(back, there, to, home, factors, from)
  claim back == value

  spec m = from.top() * route_product(out, factors, :top) * to.bottom()
  spec n = from.bottom() * route_product(out, factors, :bottom) * to.top()
  cancel(value.top(), value.bottom(), there.top(), there.bottom(), m, n, back.top(), back.bottom())
  lowest_terms_are_unique(back, value)
}

pub proof fn scaling_is_unique(
  a: Fraction,
  b: Fraction,
  value: Fraction,
  from: Fraction,
  route: [Link],
  factors: [Factor],
  to: Fraction,
) {
  require a.is_in_lowest_terms(), b.is_in_lowest_terms(), to.top() > 0
  require is_scaled(a, value, from, route, factors, to),
    is_scaled(b, value, from, route, factors, to)
  claim a == b

  spec top = value.top() * from.top() * route_product(route, factors, :top) * to.bottom()
  spec bottom = value.bottom() * from.bottom() * route_product(route, factors, :bottom) * to.top()
  same_number(a.top(), a.bottom(), b.top(), b.bottom(), top, bottom)
  lowest_terms_are_unique(a, b)
}

// If a/b and c/d are both top/bottom, they're equal.
proof fn same_number(a: Int, b: Int, c: Int, d: Int, top: Int, bottom: Int) {
  require bottom > 0, a * bottom == top * b, c * bottom == top * d
  claim a * d == c * b
}

pub proof fn units_ignore_order(
  units: UnitTable,
  value: Fraction,
  from: Unit,
  to: Unit,
  factors: [Factor],
  places: [Size],
  others: [Factor],
  origins: [Size],
) {
  require is_reordered(factors, places, others, origins)
  claim ways(from, to, factors) == ways(from, to, others)
  claim if convert(value, from, to, factors, units) returns first
      and convert(value, from, to, others, units) returns second {
    first.value == second.value
  }

  routes_ignore_order(from.measure(), to.measure(), factors, places, others, origins)
  if convert(value, from, to, factors, units) returns first
      and convert(value, from, to, others, units) returns second {
    spec route = find_route(from.measure(), to.measure(), factors)
    prove is_scaled(second.value, value, from.size(), route, factors, to.size())
    scaling_is_unique(first.value, second.value, value, from.size(), route, factors, to.size())
  }
}
