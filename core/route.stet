// Decides whether one measure may become another, and by which of the supplied factors.

import ./fraction { Fraction }
import ./measure { Measure, bridges }
import ./problem { Problem, problem }
import ./unit { Unit }

// A supplied factor, such as "28 kg CO2e per kg CH4". `top` and `bottom` are what the two sides of
// its line measure, and its size is in base units.
pub data Factor { text: Text, top: Measure, bottom: Measure, size: Fraction }
  where size.is_positive()

// The number is a position in the list of factors.
pub type Route = direct | multiply(Int) | divide(Int)

pub fn Factor.connects(self, from: Measure, to: Measure) -> Bool {
  bridges(from, @top, @bottom, to) or bridges(to, @top, @bottom, from)
}

// Every factor would turn "%" into its own unit, which answers some other question. For an entry,
// `from` is the unit as it was written, before any label is filled in.
pub fn usable_factors(from: Unit, to: Unit, supplied: [Factor]) -> [Factor] {
  claim if from.has_only_numbers() or to.has_only_numbers() {
    result.is_empty()
  } else {
    identical(result, supplied)
  }

  if from.is_number() or to.is_number() { [] } else { supplied }
}

pub fn find_route(from: Measure, to: Measure, factors: [Factor]) -> Route fails Problem {
  claim succeeds == (from.is_same_as(to) or factors.count(each => each.connects(from, to)) == 1)
  claim if succeeds {
    match result {
      :direct => from.is_same_as(to)
      :multiply(at) =>
        0 <= at < factors.size and bridges(from, factors[at].top, factors[at].bottom, to)
      :divide(at) =>
        0 <= at < factors.size and bridges(to, factors[at].top, factors[at].bottom, from)
    }
  }

  if from.is_same_as(to) { return :direct }

  at = factors.find_where(each => each.connects(from, to)) else fail mismatch(from, to)
  if factors.count(each => each.connects(from, to)) > 1 {
    texts = factors.filter(each => each.connects(from, to)).map(each => "'{each.text}'")
    fail problem(:several_factors, "more than one factor fits: {texts.join(" and ")}")
  }

  if bridges(from, factors[at].top, factors[at].bottom, to) { :multiply(at) } else { :divide(at) }
}

fn mismatch(from: Measure, to: Measure) -> Problem {
  has_same_dimensions = from.without_substances().is_same_as(to.without_substances())
  problem(
    if has_same_dimensions { :different_substance } else { :different_dimension },
    "no factor converts {from} into {to}",
  )
}

// What the route multiplies a value in base units by.
pub fn Route.multiplier(self, factors: [Factor]) -> Fraction {
  match self {
    :direct => Fraction.whole(1)
    :multiply(at) => factors[at].size
    :divide(at) => factors[at].size.inverse()
  }
}

pub fn Route.explain(self, factors: [Factor]) -> Text {
  match self {
    :direct => "no factor"
    :multiply(at) => "multiplied by {factors[at].text}"
    :divide(at) => "divided by {factors[at].text}"
  }
}

// The way back exists, and its multiplier is the inverse.
pub proof fn route_reverses(from: Measure, to: Measure, factors: [Factor]) {
  require find_route(from, to, factors) succeeds

  spec there = find_route(from, to, factors).multiplier(factors)
  spec back = find_route(to, from, factors).multiplier(factors)
  claim find_route(to, from, factors) succeeds
  claim there.top() > 0 and there.top() == back.bottom() and there.bottom() == back.top()
}
