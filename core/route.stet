// Decides whether one measure may become another, and by which of the supplied factors.

import ./fraction { Component, Fraction, product_of, product_reversed }
import ./measure { Axis, Measure, bridges, is_bridged }
import ./problem { Problem, problem }
import ./unit { Unit }

part route_meaning, route_proofs, route_rules, route_search, route_search_meaning

// A supplied factor, such as "28 kg CO2e per kg CH4". `top` and `bottom` are what the two sides of
// its line measure, and its size is in base units.
pub data Factor { text: Text, top: Measure, bottom: Measure, size: Fraction, linking: Linking }
  where size.is_positive()

// Whether a factor may be in a chain, and whether it may be turned over to make a link.
pub type Linking = alone | one_way | either_way

// Only a factor about one substance, such as a density, may be turned over. Otherwise diesel would
// become electricity because both have an emission factor.
pub fn linking_of(unit: Unit) -> Linking {
  claim (result is :alone) == (unit.has_only_numbers_on(false) or unit.has_only_numbers_on(true))
  claim result is :alone or (result is :either_way) == unit.has_one_substance_on_both_sides()

  if unit.side_is_number(is_below: false) or unit.side_is_number(is_below: true) { return :alone }
  if unit.is_about_one_substance() { :either_way } else { :one_way }
}

// One use of a factor, which `at` finds in the list of factors. A route is a list of these, and is
// empty if no factor is needed.
pub data Link { at: Size, is_divided: Bool }

// Every factor would turn "%" into its own unit, which answers some other question. For an entry,
// `from` is the unit as it was written, before any label is filled in.
pub fn usable_factors(from: Unit, to: Unit, supplied: [Factor]) -> [Factor] {
  claim if from.has_only_numbers() or to.has_only_numbers() {
    result.is_empty()
  } else {
    identical(result, supplied)
  }

  if from.is_number() or to.is_number() { [] } else { supplied }
}

pub fn find_route(from: Measure, to: Measure, factors: [Factor]) -> List<Link> fails Problem {
  claim succeeds == (route_count(from, to, factors) == 1)
  claim if succeeds { is_best(from, result, to, factors) }

  routes = shortest_routes(from, to, factors)
  if routes.is_empty() { fail mismatch(from, to) }
  if routes.size > 1 { fail several(routes, factors) }
  routes[0]
}

// Returns the routes that have the fewest factors. If those are chains, it only returns two.
pub fn shortest_routes(from: Measure, to: Measure, factors: [Factor]) -> List<List<Link>> {
  claim min(result.size, 2) == route_count(from, to, factors)
  claim if result.size == 1 { is_best(from, result[0], to, factors) }

  var routes = if from.is_same_as(to) { [[]] } else { single_factors(from, to, factors) }
  if routes.is_empty() { routes = shortest_chains(from, to, factors) }
  proof shortest_are_counted(from, routes, to, factors)
  routes
}

fn single_factors(from: Measure, to: Measure, factors: [Factor]) -> List<List<Link>> {
  claim if not from.is_same_as(to) { are_routes_of(1, from, result, to, factors) }

  var routes = List<List<Link>>()
  for at, factor in factors {
    invariant every route in routes {
      route.size == 1 and route[0].at < at and leads(from, route, to, factors)
    }

    invariant routes.size < 2 or routes[0] != routes[1]
    invariant from.is_same_as(to) or every route: List<Link> {
      if route.size == 1 and route[0].at < at and leads(from, route, to, factors) {
        routes.has(route)
      }
    }

    if bridges(from, factor.top, factor.bottom, to) {
      routes.push([Link { at, is_divided: false }])
    } else if bridges(from, factor.bottom, factor.top, to) {
      routes.push([Link { at, is_divided: true }])
    }
  }

  routes
}

fn several(routes: [List<Link>], factors: [Factor]) -> Problem {
  texts = routes.map(route => route.map(link => "'{factors[link.at].text}'").join(" then "))
  problem(
    :several_factors,
    if routes[0].size == 1 {
      "more than one factor fits: {texts.join(" and ")}"
    } else {
      "more than one chain of factors fits: {texts.join(", and ")}"
    },
  )
}

fn mismatch(from: Measure, to: Measure) -> Problem {
  has_same_dimensions = from.without_substances().is_same_as(to.without_substances())
  problem(
    if has_same_dimensions { :different_substance } else { :different_dimension },
    "no factor converts {from} into {to}",
  )
}

// What a link uses up, such as the diesel of "kg CO2e/L diesel".
pub fn Link.takes(self, factors: [Factor]) -> read Measure {
  if @is_divided { factors[@at].top } else { factors[@at].bottom }
}

pub fn Link.gives(self, factors: [Factor]) -> read Measure {
  if @is_divided { factors[@at].bottom } else { factors[@at].top }
}

// What a link multiplies a value in base units by.
pub fn Link.multiplier(self, factors: [Factor]) -> Fraction {
  claim result.top() == @scale(factors, :top) and result.bottom() == @scale(factors, :bottom)

  if @is_divided { factors[@at].size.inverse() } else { factors[@at].size }
}

pub fn Link.explain(self, factors: [Factor]) -> Text {
  "{if @is_divided { "divided" } else { "multiplied" }} by {factors[@at].text}"
}
