// What follows from a route's being the one shortest.

part of route

pub proof fn one_more_link(route: [Link], at: Int, factors: [Factor]) {
  require 0 <= at < route.size
  claim every component: Component {
    route_product(route[..at + 1], factors, component)
      == route_product(route[..at], factors, component) * route[at].scale(factors, component)
  }
}

pub proof fn either_order(route: [Link], factors: [Factor]) {
  claim every component: Component {
    route_product(route.reversed(), factors, component) == route_product(route, factors, component)
  }

  product_reversed(route.map(link => link.scale(factors, :top)))

  // The same goes for the denominators.
  product_reversed(route.map(link => link.scale(factors, :bottom)))
}

proof fn way_back_leads(from: Measure, route: [Link], to: Measure, factors: [Factor]) {
  require leads(from, route, to, factors)
  claim leads(to, way_back(route), from, factors)
}

proof fn way_back_is_best(from: Measure, route: [Link], to: Measure, factors: [Factor]) {
  require is_best(from, route, to, factors)
  claim is_best(to, way_back(route), from, factors)

  way_back_leads(from, route, to, factors)

  // A rival on the way back, read from its other end, would be a rival on the way there.
  prove every other: List<Link> {
    if leads(to, other, from, factors) { other.size > route.size or other == way_back(route) }
  } by {
    // The rival's own way back leads from `from` to `to`.
    way_back_leads(to, other, from, factors)
  }
}

proof fn way_back_inverts(route: [Link], factors: [Factor], component: Component) {
  claim route_product(way_back(route), factors, component)
    == route_product(route, factors, component.other())

  either_order(route, factors)
  prove way_back(route).map(link => link.scale(factors, component))
    == route.reversed().map(link => link.scale(factors, component.other()))
}

// The way back exists, and its multiplier is the inverse.
pub proof fn route_reverses(from: Measure, to: Measure, factors: [Factor]) {
  require find_route(from, to, factors) succeeds

  spec there = find_route(from, to, factors)
  claim route_count(to, from, factors) == 1
  claim if find_route(to, from, factors) returns back {
    route_product(there, factors, :top) == route_product(back, factors, :bottom)
      and route_product(there, factors, :bottom) == route_product(back, factors, :top)
  }

  way_back_is_best(from, there, to, factors)
  way_back_inverts(there, factors, :top)
  way_back_inverts(there, factors, :bottom)
}

proof fn moved_route_leads(
  from: Measure,
  route: [Link],
  to: Measure,
  factors: [Factor],
  places: [Size],
  others: [Factor],
  origins: [Size],
) {
  require is_reordered(factors, places, others, origins), leads(from, route, to, factors)

  spec other = moved(route, places)
  claim leads(from, other, to, others) and moved(other, origins) == route
  claim every component: Component {
    route_product(other, others, component) == route_product(route, factors, component)
  }

  prove every at, link in route {
    other[at].at < others.size
      and identical(others[other[at].at], factors[link.at])
      and other[at].is_divided == link.is_divided
  }

  prove other.map(link => link.scale(others, :top)) == route.map(link => link.scale(factors, :top))
  prove other.map(link => link.scale(others, :bottom))
    == route.map(link => link.scale(factors, :bottom))
}

proof fn moved_route_is_best(
  from: Measure,
  route: [Link],
  to: Measure,
  factors: [Factor],
  places: [Size],
  others: [Factor],
  origins: [Size],
) {
  require is_reordered(factors, places, others, origins), is_best(from, route, to, factors)
  claim is_best(from, moved(route, places), to, others)

  moved_route_leads(from, route, to, factors, places, others, origins)
  prove every other: List<Link> {
    if leads(from, other, to, others) { other.size > route.size or other == moved(route, places) }
  } by {
    moved_route_leads(from, other, to, others, origins, factors, places)
  }
}

proof fn moved_routes_still_count(
  from: Measure,
  to: Measure,
  factors: [Factor],
  places: [Size],
  others: [Factor],
  origins: [Size],
) {
  require is_reordered(factors, places, others, origins)
  claim if route_count(from, to, factors) == 1 { route_count(from, to, others) == 1 }
  claim if route_count(from, to, factors) > 0 { route_count(from, to, others) > 0 }

  prove every route: List<Link> {
    if is_best(from, route, to, factors) { is_best(from, moved(route, places), to, others) }
  } by {
    moved_route_is_best(from, route, to, factors, places, others, origins)
  }

  prove every route: List<Link> {
    if leads(from, route, to, factors) { leads(from, moved(route, places), to, others) }
  } by {
    moved_route_leads(from, route, to, factors, places, others, origins)
  }
}

// In another order, the factors give as many routes, and the one that's used has the same product.
pub proof fn routes_ignore_order(
  from: Measure,
  to: Measure,
  factors: [Factor],
  places: [Size],
  others: [Factor],
  origins: [Size],
) {
  require is_reordered(factors, places, others, origins)
  claim route_count(from, to, factors) == route_count(from, to, others)
  claim if find_route(from, to, factors) returns route
      and find_route(from, to, others) returns other {
    route_product(route, factors, :top) == route_product(other, others, :top)
      and route_product(route, factors, :bottom) == route_product(other, others, :bottom)
  }

  moved_routes_still_count(from, to, factors, places, others, origins)
  moved_routes_still_count(from, to, others, origins, factors, places)
  if find_route(from, to, factors) returns route {
    moved_route_leads(from, route, to, factors, places, others, origins)
    moved_route_is_best(from, route, to, factors, places, others, origins)
  }
}

proof fn shortest_are_counted(from: Measure, routes: [List<Link>], to: Measure, factors: [Factor]) {
  require are_shortest(from, routes, to, factors)
  claim min(routes.size, 2) == route_count(from, to, factors)
  claim if routes.size == 1 { is_best(from, routes[0], to, factors) }

  prove if routes.size == 1 { is_best(from, routes[0], to, factors) }
}

// Like measures convert in just one way, and with no factors they're the only ones that do.
pub proof fn no_factor_is_needed(from: Measure, to: Measure, factors: [Factor]) {
  about route_count(from, to, factors)
  claim if from.is_same_as(to) { route_count(from, to, factors) == 1 }
  claim if factors.size == 0 and route_count(from, to, factors) > 0 { from.is_same_as(to) }

  if from.is_same_as(to) { prove is_best(from, [], to, factors) }
}
