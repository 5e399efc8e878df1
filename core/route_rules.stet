// The rules of NOTES.md that are about which factors are used, and which way up.

part of route

pub proof fn a_route_is_justified(from: Measure, to: Measure, factors: [Factor]) {
  about is_justified(from, to, factors)
  claim if find_route(from, to, factors) succeeds { is_justified(from, to, factors) }

  if find_route(from, to, factors) returns route {
    prove if route.size == 1 { connects(factors[route[0].at], from, to) }
    prove if route.size > 1 { connects_by_chain(from, route, to, factors) }
  }
}

// A factor's top over its bottom measures just what its whole unit does, shares included.
pub proof fn a_factor_is_its_two_sides(unit: Unit, top: Measure, bottom: Measure, axis: Axis) {
  require unit.has_side(top, false), unit.has_side(bottom, true)
  claim top.power(axis) - bottom.power(axis) == unit.power(axis)
  claim top.canceled_by(bottom, axis) == unit.share(axis)
}

// The claims on values say `route_product`. A value is multiplied by a factor that leads to the
// expected unit, divided by one that leads from it, and left alone if none is needed. No chain is
// used in place of those.
pub proof fn a_factor_is_the_right_way_up(from: Measure, to: Measure, factors: [Factor]) {
  claim if find_route(from, to, factors) returns route {
    used = (route_product(route, factors, :top), route_product(route, factors, :bottom))
    if from.is_same_as(to) {
      used == (1, 1)
    } else if any factor in factors { connects(factor, from, to) } {
      route.size == 1 and any factor in factors {
        (is_difference(from, factor.top, factor.bottom, to)
            and used == (factor.size.top(), factor.size.bottom()))
          or (is_difference(to, factor.top, factor.bottom, from)
            and used == (factor.size.bottom(), factor.size.top()))
      }
    } else {
      connects_by_chain(from, route, to, factors)
    }
  }

  prove every at, factor in factors {
    from.is_same_as(to)
      or (leads(from, [Link { at, is_divided: false }], to, factors)
          or leads(from, [Link { at, is_divided: true }], to, factors))
        == connects(factor, from, to)
  }
}

// Where a single factor fits, chains make no difference to whether the units convert.
pub proof fn single_factors_come_first(from: Measure, to: Measure, factors: [Factor]) {
  spec count = factors.count(factor => connects(factor, from, to))
  claim if count > 0 and not from.is_same_as(to) { route_count(from, to, factors) == min(count, 2) }

  if not from.is_same_as(to)
      and factors.find_where(factor => connects(factor, from, to)) is some(first) {
    a_factor_leads(from, first, to, factors)
    if factors[first + 1..].find_where(factor => connects(factor, from, to)) is some(gap) {
      a_factor_leads(from, first + 1 + gap, to, factors)
    } else {
      prove every other: List<Link> {
        if other.size <= 1 and leads(from, other, to, factors) {
          other == [only_link(from, first, to, factors)]
        }
      } by {
        if other.size == 1 { a_factor_leads(from, other[0].at, to, factors) }
      }
    }
  }
}

// A factor can't lead both ways between two different measures.
proof fn a_factor_leads(from: Measure, at: Size, to: Measure, factors: [Factor]) {
  require at < factors.size, not from.is_same_as(to)

  spec multiplies = leads(from, [Link { at, is_divided: false }], to, factors)
  spec divides = leads(from, [Link { at, is_divided: true }], to, factors)
  claim connects(factors[at], from, to) == (multiplies or divides)
  claim not (multiplies and divides)
  claim connects(factors[at], from, to)
    == leads(from, [only_link(from, at, to, factors)], to, factors)
}

// Multiply the factors' units out by hand, each the way up that the value has it, and they make up
// exactly the difference between the two units. Nothing in the middle of a chain is left over.
pub proof fn a_chain_multiplies_out(from: Measure, to: Measure, factors: [Factor], axis: Axis) {
  claim if find_route(from, to, factors) returns route {
    to.power(axis) - from.power(axis) == route.sum(link => power_of(link, factors, axis))
  }

  if find_route(from, to, factors) returns route {
    if route.size > 0 { powers_cancel(route, factors, axis) }
  }
}

proof fn powers_cancel(route: [Link], factors: [Factor], axis: Axis) {
  require route.size > 0, every link in route { link.at < factors.size }
  require every at in 1..route.size {
    route[at].takes(factors).is_same_as(route[at - 1].gives(factors))
  }

  claim route.sum(link => power_of(link, factors, axis))
    == route[route.size - 1].gives(factors).power(axis) - route[0].takes(factors).power(axis)

  if route.size > 1 { powers_cancel(route[..route.size - 1], factors, axis) }
}
