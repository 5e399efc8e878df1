// What follows from a route's being the one shortest.

part of route

pub proof fn one_more_link(route: [Link], at: Int, factors: [Factor]) {
  require 0 <= at < route.size
  claim every is_top: Bool {
    route_part(route[..at + 1], factors, is_top)
      == route_part(route[..at], factors, is_top) * route[at].size_part(factors, is_top)
  }
}

pub proof fn either_order(route: [Link], factors: [Factor]) {
  claim every is_top: Bool {
    route_part(route.reversed(), factors, is_top) == route_part(route, factors, is_top)
  }

  product_reversed(route.map(link => link.size_part(factors, true)))
  product_reversed(route.map(link => link.size_part(factors, false)))
}

// The same factors, read from the other end.
pub spec fn way_back(route: [Link]) -> [Link] {
  claim result.size == route.size
  claim every at, link in result {
    link.at == route[route.size - 1 - at].at
      and link.is_divided != route[route.size - 1 - at].is_divided
  }

  route.reversed().map(link => Link { at: link.at, is_divided: not link.is_divided })
}

proof fn way_back_leads(from: Measure, route: [Link], to: Measure, factors: [Factor]) {
  require leads(from, route, to, factors)
  claim leads(to, way_back(route), from, factors)
}

proof fn way_back_is_best(from: Measure, route: [Link], to: Measure, factors: [Factor]) {
  require is_best(from, route, to, factors)
  claim is_best(to, way_back(route), from, factors)

  way_back_leads(from, route, to, factors)

  // A rival on the way back, read from its other end, would be a rival on the way there.
  prove every other: List<Link> {
    if leads(to, other, from, factors) { other.size > route.size or other == way_back(route) }
  } by {
    way_back_leads(to, other, from, factors)
  }
}

proof fn way_back_inverts(route: [Link], factors: [Factor], is_top: Bool) {
  claim route_part(way_back(route), factors, is_top) == route_part(route, factors, not is_top)

  either_order(route, factors)
  prove way_back(route).map(link => link.size_part(factors, is_top))
    == route.reversed().map(link => link.size_part(factors, not is_top))
}

// The way back exists, and its multiplier is the inverse.
pub proof fn route_reverses(from: Measure, to: Measure, factors: [Factor]) {
  require find_route(from, to, factors) succeeds

  spec there = find_route(from, to, factors)
  claim route_count(to, from, factors) == 1
  claim if find_route(to, from, factors) returns back {
    route_part(there, factors, true) == route_part(back, factors, false)
      and route_part(there, factors, false) == route_part(back, factors, true)
  }

  way_back_is_best(from, there, to, factors)
  way_back_inverts(there, factors, true)
  way_back_inverts(there, factors, false)
}

// Whether `others` has each of `items` at the position that `places` gives, and nothing else.
// `origins` leads back.
pub spec fn is_reordered<T: Exact>(
  items: [T],
  places: [Size],
  others: [T],
  origins: [Size],
) -> Bool {
  places.size == items.size
    and others.size == items.size
    and origins.size == items.size
    and (every at, place in places {
      place < items.size and origins[place] == at and identical(others[place], items[at])
    })
    and every at, origin in origins {
      origin < items.size and places[origin] == at and identical(items[origin], others[at])
    }
}

// The same route, once its factors have moved.
spec fn moved(route: [Link], places: [Size]) -> [Link] {
  route.map(link => Link { ..link, at: places.get(link.at) else link.at })
}

proof fn moved_route_leads(
  from: Measure,
  route: [Link],
  to: Measure,
  factors: [Factor],
  places: [Size],
  others: [Factor],
  origins: [Size],
) {
  require is_reordered(factors, places, others, origins), leads(from, route, to, factors)

  spec other = moved(route, places)
  claim leads(from, other, to, others) and moved(other, origins) == route
  claim every is_top: Bool {
    route_part(other, others, is_top) == route_part(route, factors, is_top)
  }

  prove every at, link in route {
    other[at].at < others.size
      and identical(others[other[at].at], factors[link.at])
      and other[at].is_divided == link.is_divided
  }

  prove other.map(link => link.size_part(others, true))
    == route.map(link => link.size_part(factors, true))
  prove other.map(link => link.size_part(others, false))
    == route.map(link => link.size_part(factors, false))
}

proof fn moved_route_is_best(
  from: Measure,
  route: [Link],
  to: Measure,
  factors: [Factor],
  places: [Size],
  others: [Factor],
  origins: [Size],
) {
  require is_reordered(factors, places, others, origins), is_best(from, route, to, factors)
  claim is_best(from, moved(route, places), to, others)

  moved_route_leads(from, route, to, factors, places, others, origins)
  prove every other: List<Link> {
    if leads(from, other, to, others) { other.size > route.size or other == moved(route, places) }
  } by {
    moved_route_leads(from, other, to, others, origins, factors, places)
  }
}

proof fn moved_routes_still_count(
  from: Measure,
  to: Measure,
  factors: [Factor],
  places: [Size],
  others: [Factor],
  origins: [Size],
) {
  require is_reordered(factors, places, others, origins)
  claim if route_count(from, to, factors) == 1 { route_count(from, to, others) == 1 }
  claim if route_count(from, to, factors) > 0 { route_count(from, to, others) > 0 }

  prove every route: List<Link> {
    if is_best(from, route, to, factors) { is_best(from, moved(route, places), to, others) }
  } by {
    moved_route_is_best(from, route, to, factors, places, others, origins)
  }

  prove every route: List<Link> {
    if leads(from, route, to, factors) { leads(from, moved(route, places), to, others) }
  } by {
    moved_route_leads(from, route, to, factors, places, others, origins)
  }
}

// In another order, the factors give as many routes, and the one that's used has the same product.
pub proof fn routes_ignore_order(
  from: Measure,
  to: Measure,
  factors: [Factor],
  places: [Size],
  others: [Factor],
  origins: [Size],
) {
  require is_reordered(factors, places, others, origins)
  claim route_count(from, to, factors) == route_count(from, to, others)
  claim if find_route(from, to, factors) returns route
      and find_route(from, to, others) returns other {
    route_part(route, factors, true) == route_part(other, others, true)
      and route_part(route, factors, false) == route_part(other, others, false)
  }

  moved_routes_still_count(from, to, factors, places, others, origins)
  moved_routes_still_count(from, to, others, origins, factors, places)
  if find_route(from, to, factors) returns route {
    moved_route_leads(from, route, to, factors, places, others, origins)
    moved_route_is_best(from, route, to, factors, places, others, origins)
    prove if find_route(from, to, others) returns other { other == moved(route, places) }
  }
}

// Whether these are the routes that have `size` factors, or at least two of them.
spec fn are_routes_of(
  size: Int,
  from: Measure,
  routes: [List<Link>],
  to: Measure,
  factors: [Factor],
) -> Bool {
  (every route in routes { route.size == size and leads(from, route, to, factors) })
    and if routes.size >= 2 {
      routes[0] != routes[1]
    } else {
      every route: List<Link> {
        if route.size == size and leads(from, route, to, factors) { routes.has(route) }
      }
    }
}

spec fn none_is_under(size: Int, from: Measure, to: Measure, factors: [Factor]) -> Bool {
  every route: List<Link> {
    if leads(from, route, to, factors) { route.size >= size }
  }
}

spec fn are_shortest(from: Measure, routes: [List<Link>], to: Measure, factors: [Factor]) -> Bool {
  if routes.size == 0 { return none_is_under(5, from, to, factors) }
  none_is_under(routes[0].size, from, to, factors)
    and are_routes_of(routes[0].size, from, routes, to, factors)
}

proof fn shortest_are_counted(from: Measure, routes: [List<Link>], to: Measure, factors: [Factor]) {
  require are_shortest(from, routes, to, factors)
  claim min(routes.size, 2) == route_count(from, to, factors)
  claim if routes.size == 1 { is_best(from, routes[0], to, factors) }

  prove if routes.size == 1 { is_best(from, routes[0], to, factors) }
}

// Like measures convert in just one way, and with no factors they're the only ones that do.
pub proof fn no_factor_is_needed(from: Measure, to: Measure, factors: [Factor]) {
  about route_count(from, to, factors)
  claim if from.is_same_as(to) { route_count(from, to, factors) == 1 }
  claim if factors.size == 0 and route_count(from, to, factors) > 0 { from.is_same_as(to) }

  if from.is_same_as(to) { prove is_best(from, [], to, factors) }
}

// Whether `lasts` has just the links that could end a chain whose first link takes `taken`.
spec fn are_lasts(
  lasts: [Link],
  from: Measure,
  taken: Measure,
  links: [Link],
  to: Measure,
  factors: [Factor],
) -> Bool {
  every last: Link {
    lasts.has(last) == (links.has(last) and is_bridged(from, last.gives(factors), taken, to))
  }
}

proof fn equal_sides_share_lasts(
  lasts: [Link],
  from: Measure,
  a: Measure,
  b: Measure,
  links: [Link],
  to: Measure,
  factors: [Factor],
) {
  require a == b, are_lasts(lasts, from, a, links, to, factors)
  claim are_lasts(lasts, from, b, links, to, factors)

  prove every axis: Axis {
    a.above.get(axis) == b.above.get(axis) and a.below.get(axis) == b.below.get(axis)
  }
}

// Whether the search has the links that may face this way, and knows which follow each other.
spec fn Search.is_for(
  self,
  from: Measure,
  to: Measure,
  factors: [Factor],
  is_divided: Bool,
) -> Bool {
  (every link: Link { @links.has(link) == link.may_face(is_divided, factors) })
    and (every at, first in @links {
      every last: Link {
        @lasts[at].has(last)
          == (@links.has(last) and is_bridged(from, last.gives(factors), first.takes(factors), to))
      }
    })
    and every link in @links {
      every next in @links {
        (@takes(next) == @gives(link)) == next.takes(factors).is_same_as(link.gives(factors))
      }
    }
}

spec fn Search.is_path(self, route: [Link]) -> Bool {
  (every link in route { @links.has(link) })
    and (every at in 1..route.size { @takes(route[at]) == @gives(route[at - 1]) })
    and has_no_repeat(route)
}

// Whether the route goes on from `start` for `more` links, and ends with one of `lasts`.
spec fn Search.completes(self, route: [Link], start: [Link], more: Int, lasts: [Link]) -> Bool {
  route.size == start.size + more
    and route.size > 0
    and more >= 0
    and (every at, link in start { route[at] == link })
    and @is_path(route)
    and lasts.has(route[route.size - 1])
}

// Whether `found` has kept what it had, and still has no route twice.
spec fn keeps(found: [List<Link>], before: [List<Link>]) -> Bool {
  before.size <= found.size
    and (every route in before { found.has(route) })
    and ((before.size >= 2 and before[0] == before[1]) or found.size < 2 or found[0] != found[1])
}

spec fn Search.finds(self, route: [Link]) -> Bool {
  route.size > 0
    and @is_path(route)
    and any at, first in @links { route[0] == first and @lasts[at].has(route[route.size - 1]) }
}

proof fn search_finds_chains(
  search: Search,
  from: Measure,
  to: Measure,
  factors: [Factor],
  is_divided: Bool,
) {
  require search.is_for(from, to, factors, is_divided)
  claim every route: List<Link> {
    if 2 <= route.size <= 4 {
      search.finds(route) == (leads(from, route, to, factors) and faces(route, is_divided, factors))
    }
  }
}

// Two sides have the same number just when they measure the same.
proof fn numbers_tell_sides_apart(
  factors: [Factor],
  a: Measure,
  a_number: Int,
  b: Measure,
  b_number: Int,
) {
  about is_number_of(a_number, a, factors), is_number_of(b_number, b, factors)
  claim if is_number_of(a_number, a, factors) and is_number_of(b_number, b, factors) {
    (a_number == b_number) == a.is_same_as(b)
  }
}

spec fn is_number_of(number: Int, side: Measure, factors: [Factor]) -> Bool {
  opaque

  0 <= number < 2 * factors.size
    and (if number < factors.size {
      factors[number].top
    } else {
      factors[number - factors.size].bottom
    }).is_same_as(side)
    and every at, factor in factors {
      (at >= number or not factor.top.is_same_as(side))
        and (factors.size + at >= number or not factor.bottom.is_same_as(side))
    }
}
