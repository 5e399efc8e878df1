// Which lists of factors lead from one measure to another, in the words of README.md and NOTES.md.
// The search in route_search.stet is proved to agree with it.

part of route

// Whether the route is empty and none is needed, or is a factor or a chain that fits.
pub spec fn leads(from: Measure, route: [Link], to: Measure, factors: [Factor]) -> Bool {
  if route.size == 0 { return from.is_same_as(to) }

  (every link in route { link.at < factors.size })
    and (route.size == 1 or is_chain(route, factors))
    and is_bridged(from, route[route.size - 1].gives(factors), route[0].takes(factors), to)
}

// Each factor takes up what the one before it gave, and none is used twice. Those that can't be
// turned over all multiply, or else all divide.
pub spec fn is_chain(route: [Link], factors: [Factor]) -> Bool {
  2 <= route.size <= 4
    and (faces(route, false, factors) or faces(route, true, factors))
    and (every at in 1..route.size {
      route[at].takes(factors).is_same_as(route[at - 1].gives(factors))
    })
    and has_no_repeat(route)
}

pub spec fn faces(route: [Link], is_divided: Bool, factors: [Factor]) -> Bool {
  every link in route { link.may_face(is_divided, factors) }
}

pub spec fn Link.may_face(self, is_divided: Bool, factors: [Factor]) -> Bool {
  factor = factors.get(@at) else return false
  factor.linking is :either_way or (factor.linking is :one_way and @is_divided == is_divided)
}

pub spec fn has_no_repeat(route: [Link]) -> Bool {
  every later in 0..route.size {
    every earlier in 0..later { route[earlier].at != route[later].at }
  }
}

// Whether the route leads there, and any other that does has more factors.
pub spec fn is_best(from: Measure, route: [Link], to: Measure, factors: [Factor]) -> Bool {
  leads(from, route, to, factors) and every other: List<Link> {
    if leads(from, other, to, factors) { other.size > route.size or other == route }
  }
}

// How many of the shortest routes there are, where 2 stands for several.
pub spec fn route_count(from: Measure, to: Measure, factors: [Factor]) -> Int {
  if any route: List<Link> { is_best(from, route, to, factors) } { return 1 }
  if any route: List<Link> { leads(from, route, to, factors) } { 2 } else { 0 }
}

// In how many ways one unit can become another with the fewest factors. 2 stands for several.
pub spec fn ways(from: Unit, to: Unit, factors: [Factor]) -> Int {
  route_count(from.measure(), to.measure(), factors)
}

// The route's factors, multiplied out into one.
pub spec fn route_product(route: [Link], factors: [Factor], component: Component) -> Int {
  claim result > 0

  product_of(route.map(link => link.scale(factors, component)))
}

pub spec fn Link.scale(self, factors: [Factor], component: Component) -> Int {
  factor = factors.get(@at) else return 1
  factor.size.get(component.swapped_if(@is_divided))
}

// Whether these are the routes that have `size` factors, or at least two of them.
spec fn are_routes_of(
  size: Int,
  from: Measure,
  routes: [List<Link>],
  to: Measure,
  factors: [Factor],
) -> Bool {
  (every route in routes { route.size == size and leads(from, route, to, factors) })
    and if routes.size >= 2 {
      routes[0] != routes[1]
    } else {
      every route: List<Link> {
        if route.size == size and leads(from, route, to, factors) { routes.has(route) }
      }
    }
}

spec fn none_is_under(size: Int, from: Measure, to: Measure, factors: [Factor]) -> Bool {
  every route: List<Link> {
    if leads(from, route, to, factors) { route.size >= size }
  }
}

// Whether these are the shortest routes, or at least two of them.
spec fn are_shortest(from: Measure, routes: [List<Link>], to: Measure, factors: [Factor]) -> Bool {
  if routes.size == 0 {
    return every route: List<Link> { not leads(from, route, to, factors) }
  }

  none_is_under(routes[0].size, from, to, factors)
    and are_routes_of(routes[0].size, from, routes, to, factors)
}

// The same factors, read from the other end.
pub spec fn way_back(route: [Link]) -> [Link] {
  claim result.size == route.size
  claim every at, link in result {
    link.at == route[route.size - 1 - at].at
      and link.is_divided != route[route.size - 1 - at].is_divided
  }

  route.reversed().map(link => Link { at: link.at, is_divided: not link.is_divided })
}

// Whether `others` has each of `items` at the position that `places` gives, and nothing else.
// `origins` leads back.
pub spec fn is_reordered<T: Exact>(
  items: [T],
  places: [Size],
  others: [T],
  origins: [Size],
) -> Bool {
  places.size == items.size
    and others.size == items.size
    and origins.size == items.size
    and (every at, place in places {
      place < items.size and origins[place] == at and identical(others[place], items[at])
    })
    and every at, origin in origins {
      origin < items.size and places[origin] == at and identical(items[origin], others[at])
    }
}

// The same route, once its factors have moved.
spec fn moved(route: [Link], places: [Size]) -> [Link] {
  route.map(link => Link { ..link, at: places.get(link.at) else link.at })
}

// Whether two units have the same power and share of every dimension and every substance, or differ
// by exactly one of the factors, or by the two ends of a chain of them.
pub spec fn is_justified(from: Measure, to: Measure, factors: [Factor]) -> Bool {
  (every axis: Axis { from.agrees_on(to, axis) })
    or (any factor in factors { connects(factor, from, to) })
    or any chain: List<Link> { connects_by_chain(from, chain, to, factors) }
}

pub spec fn connects(factor: Factor, from: Measure, to: Measure) -> Bool {
  is_difference(from, factor.top, factor.bottom, to)
    or is_difference(to, factor.top, factor.bottom, from)
}

pub spec fn connects_by_chain(
  from: Measure,
  chain: [Link],
  to: Measure,
  factors: [Factor],
) -> Bool {
  is_chain(chain, factors)
    and is_difference(from, chain[chain.size - 1].gives(factors), chain[0].takes(factors), to)
}

// A share only comes or goes where the factor has a power, and one that the factor holds is only
// applied to something that it's a share of.
pub spec fn is_difference(from: Measure, top: Measure, bottom: Measure, to: Measure) -> Bool {
  every axis: Axis {
    power = top.power(axis) - bottom.power(axis)
    to.power(axis) - from.power(axis) == power
      and (from.canceled(axis) == to.canceled(axis) or power != 0)
      and (top.canceled_by(bottom, axis) == 0 or (from.has(axis) and to.has(axis)))
  }
}

spec fn only_link(from: Measure, at: Size, to: Measure, factors: [Factor]) -> Link {
  Link { at, is_divided: not leads(from, [Link { at, is_divided: false }], to, factors) }
}

pub spec fn power_of(link: Link, factors: [Factor], axis: Axis) -> Int {
  factor = factors.get(link.at) else return 0
  power = factor.top.power(axis) - factor.bottom.power(axis)
  if link.is_divided { -power } else { power }
}
