// What the search for chains knows at each point, and why it misses none.

part of route

// Whether `lasts` has just the links that could end a chain whose first link takes `taken`.
spec fn are_lasts(
  lasts: [Link],
  from: Measure,
  taken: Measure,
  links: [Link],
  to: Measure,
  factors: [Factor],
) -> Bool {
  every last: Link {
    lasts.has(last) == (links.has(last) and is_bridged(from, last.gives(factors), taken, to))
  }
}

proof fn equal_sides_share_lasts(
  lasts: [Link],
  from: Measure,
  a: Measure,
  b: Measure,
  links: [Link],
  to: Measure,
  factors: [Factor],
) {
  require a == b, are_lasts(lasts, from, a, links, to, factors)
  claim are_lasts(lasts, from, b, links, to, factors)

  prove every axis: Axis {
    a.above.get(axis) == b.above.get(axis) and a.below.get(axis) == b.below.get(axis)
  }
}

// Whether the search has the links that may face this way, and knows which follow each other.
spec fn Search.is_for(
  self,
  from: Measure,
  to: Measure,
  factors: [Factor],
  is_divided: Bool,
) -> Bool {
  (every link: Link { @links.has(link) == link.may_face(is_divided, factors) })
    and (every at, first in @links {
      every last: Link {
        @lasts[at].has(last)
          == (@links.has(last) and is_bridged(from, last.gives(factors), first.takes(factors), to))
      }
    })
    and every link in @links {
      every next in @links {
        (@takes(next) == @gives(link)) == next.takes(factors).is_same_as(link.gives(factors))
      }
    }
}

spec fn Search.is_path(self, route: [Link]) -> Bool {
  (every link in route { @links.has(link) })
    and (every at in 1..route.size { @takes(route[at]) == @gives(route[at - 1]) })
    and has_no_repeat(route)
}

// Whether the route goes on from `start` for `more` links, and ends with one of `lasts`.
spec fn Search.completes(self, route: [Link], start: [Link], more: Int, lasts: [Link]) -> Bool {
  route.size == start.size + more
    and route.size > 0
    and more >= 0
    and (every at, link in start { route[at] == link })
    and @is_path(route)
    and lasts.has(route[route.size - 1])
}

// Whether `found` has kept what it had, and still has no route twice.
spec fn keeps(found: [List<Link>], before: [List<Link>]) -> Bool {
  before.size <= found.size
    and (every route in before { found.has(route) })
    and ((before.size >= 2 and before[0] == before[1]) or found.size < 2 or found[0] != found[1])
}

spec fn Search.finds(self, route: [Link]) -> Bool {
  route.size > 0
    and @is_path(route)
    and any at, first in @links { route[0] == first and @lasts[at].has(route[route.size - 1]) }
}

proof fn search_finds_chains(
  search: Search,
  from: Measure,
  to: Measure,
  factors: [Factor],
  is_divided: Bool,
) {
  require search.is_for(from, to, factors, is_divided)
  claim every route: List<Link> {
    if 2 <= route.size <= 4 {
      search.finds(route) == (leads(from, route, to, factors) and faces(route, is_divided, factors))
    }
  }
}

// Two sides have the same number just when they measure the same.
proof fn numbers_tell_sides_apart(
  factors: [Factor],
  a: Measure,
  a_number: Int,
  b: Measure,
  b_number: Int,
) {
  about is_number_of(a_number, a, factors), is_number_of(b_number, b, factors)
  claim if is_number_of(a_number, a, factors) and is_number_of(b_number, b, factors) {
    (a_number == b_number) == a.is_same_as(b)
  }
}

spec fn is_number_of(number: Int, side: Measure, factors: [Factor]) -> Bool {
  opaque

  0 <= number < 2 * factors.size
    and (if number < factors.size {
      factors[number].top
    } else {
      factors[number - factors.size].bottom
    }).is_same_as(side)
    and every at, factor in factors {
      (at >= number or not factor.top.is_same_as(side))
        and (factors.size + at >= number or not factor.bottom.is_same_as(side))
    }
}
