// When a value has been scaled rightly, and when some steps lead to it.

part of conversion

// Whether `scaled` is `value * from / to`, times each factor of the route.
pub spec fn is_scaled(
  scaled: Fraction,
  value: Fraction,
  from: Fraction,
  route: [Link],
  factors: [Factor],
  to: Fraction,
) -> Bool {
  scaled.equals(
    value.top() * from.top() * route_product(route, factors, :top) * to.bottom(),
    value.bottom() * from.bottom() * route_product(route, factors, :bottom) * to.top(),
  )
}

// Whether each step's value is the one before it times its multiplier, from `start` to `end`.
pub spec fn leads_to(start: Fraction, steps: [Step], end: Fraction) -> Bool {
  steps.size > 0 and steps[steps.size - 1].value == end and every at, step in steps {
    before = if at == 0 { start } else { steps[at - 1].value }
    step.value.is_product(before, step.multiplier)
  }
}

// The steps' multipliers, multiplied out into one.
pub spec fn steps_product(steps: [Step], component: Component) -> Int {
  last = steps.last() else return 1
  steps_product(steps[..steps.size - 1], component) * last.multiplier.get(component)
}

// Whether the steps' multipliers come to `from / to`, times each factor of the route.
spec fn come_to(
  steps: [Step],
  from: Fraction,
  route: [Link],
  factors: [Factor],
  to: Fraction,
) -> Bool {
  steps_product(steps, :top) == from.top() * route_product(route, factors, :top) * to.bottom()
    and steps_product(steps, :bottom)
      == from.bottom() * route_product(route, factors, :bottom) * to.top()
}

pub spec fn uses_no_factor(steps: [Step]) -> Bool {
  every step in steps { step.kind is not :apply_factor }
}
