// Decides whether one measure may become another, and by which of the supplied factors.

import ./fraction { Fraction, product_of }
import ./measure { Measure, bridges }
import ./problem { Problem, problem }
import ./unit { Unit, part_of }

// A supplied factor, such as "28 kg CO2e per kg CH4". `top` and `bottom` are what the two sides of
// its line measure, and its size is in base units.
pub data Factor { text: Text, top: Measure, bottom: Measure, size: Fraction }
  where size.is_positive()

// One use of a factor, which `at` finds in the list of factors. A route is a list of these, and is
// empty if no factor is needed.
pub data Link { at: Size, is_divided: Bool }

pub fn Factor.connects(self, from: Measure, to: Measure) -> Bool {
  bridges(from, @top, @bottom, to) or bridges(to, @top, @bottom, from)
}

// Every factor would turn "%" into its own unit, which answers some other question. For an entry,
// `from` is the unit as it was written, before any label is filled in.
pub fn usable_factors(from: Unit, to: Unit, supplied: [Factor]) -> [Factor] {
  claim if from.has_only_numbers() or to.has_only_numbers() {
    result.is_empty()
  } else {
    identical(result, supplied)
  }

  if from.is_number() or to.is_number() { [] } else { supplied }
}

pub fn find_route(from: Measure, to: Measure, factors: [Factor]) -> List<Link> fails Problem {
  claim succeeds == (from.is_same_as(to) or factors.count(each => each.connects(from, to)) == 1)
  claim if succeeds {
    match result {
      [] => from.is_same_as(to)
      [link] =>
        link.at < factors.size and bridges(from, link.gives(factors), link.takes(factors), to)
      else => false
    }
  }

  if from.is_same_as(to) { return [] }

  at = factors.find_where(each => each.connects(from, to)) else fail mismatch(from, to)
  if factors.count(each => each.connects(from, to)) > 1 {
    texts = factors.filter(each => each.connects(from, to)).map(each => "'{each.text}'")
    fail problem(:several_factors, "more than one factor fits: {texts.join(" and ")}")
  }

  [Link { at, is_divided: not bridges(from, factors[at].top, factors[at].bottom, to) }]
}

fn mismatch(from: Measure, to: Measure) -> Problem {
  has_same_dimensions = from.without_substances().is_same_as(to.without_substances())
  problem(
    if has_same_dimensions { :different_substance } else { :different_dimension },
    "no factor converts {from} into {to}",
  )
}

// What a link uses up, such as the diesel of "kg CO2e/L diesel".
pub fn Link.takes(self, factors: [Factor]) -> read Measure {
  if @is_divided { factors[@at].top } else { factors[@at].bottom }
}

pub fn Link.gives(self, factors: [Factor]) -> read Measure {
  if @is_divided { factors[@at].bottom } else { factors[@at].top }
}

// What a link multiplies a value in base units by.
pub fn Link.multiplier(self, factors: [Factor]) -> Fraction {
  if @is_divided { factors[@at].size.inverse() } else { factors[@at].size }
}

pub fn Link.explain(self, factors: [Factor]) -> Text {
  "{if @is_divided { "divided" } else { "multiplied" }} by {factors[@at].text}"
}

// The numerator of the route's factors multiplied out into one, or else the denominator.
pub spec fn route_part(route: [Link], factors: [Factor], is_top: Bool) -> Int {
  claim result > 0

  product_of(route.map(link => link.size_part(factors, is_top)))
}

pub spec fn Link.size_part(self, factors: [Factor], is_top: Bool) -> Int {
  factor = factors.get(@at) else return 1
  part_of(factor.size, is_top != @is_divided)
}

// The way back exists, and its multiplier is the inverse.
pub proof fn route_reverses(from: Measure, to: Measure, factors: [Factor]) {
  require find_route(from, to, factors) succeeds

  spec there = find_route(from, to, factors)
  spec back = find_route(to, from, factors)
  claim find_route(to, from, factors) succeeds
  claim route_part(there, factors, true) == route_part(back, factors, false)
  claim route_part(there, factors, false) == route_part(back, factors, true)
}
