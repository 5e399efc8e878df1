// Finds the shortest chains of factors. Trying every four of 200 factors would take far too long,
// so a chain is only extended by links from which one of its possible ends is still in reach.

part of route

const max_chain_size = 4

// Returns the shortest chains that lead from one measure to the other, but stops at two.
fn shortest_chains(from: Measure, to: Measure, factors: [Factor]) -> List<List<Link>> {
  claim if none_is_under(2, from, to, factors) { are_shortest(from, result, to, factors) }

  if factors.size < 2 { return [] }

  multiplying = Search(from, to, factors, is_divided: false)
  dividing = Search(from, to, factors, is_divided: true)
  for size in 2..max_chain_size + 1 {
    invariant if none_is_under(2, from, to, factors) { none_is_under(size, from, to, factors) }

    var found = List<List<Link>>()
    multiplying.add_chains(size, edit found)
    dividing.add_chains(size, edit found)
    proof search_finds_chains(multiplying, from, to, factors, false)
    proof search_finds_chains(dividing, from, to, factors, true)

    // Every chain faces one way or the other, so between them the two searches miss none.
    prove are_routes_of(size, from, found, to, factors)
    if not found.is_empty() { return found }
  }

  []
}

// A search for the chains whose one-way factors all multiply, or for those where they all divide.
type Search {
  links: List<Link>,
  // For each link that could start a chain, those that could end it.
  lasts: List<List<Link>>,
  // A number for each side of each factor. Sides that measure the same share one.
  tops: List<Int>,
  bottoms: List<Int>,
} where lasts.size == links.size
  claim every link in @links { link.at < @tops.size and link.at < @bottoms.size }

fn Search.new(from: Measure, to: Measure, factors: [Factor], is_divided: Bool) -> Search {
  claim result.is_for(from, to, factors, is_divided)

  links = links_facing(is_divided, factors)
  Search {
    links,
    lasts: lasts_for_each(from, links, to, factors),
    tops: factors.map(factor => number_of(factor.top, factors)),
    bottoms: factors.map(factor => number_of(factor.bottom, factors)),
  }
}

// Links that take the same thing share one answer. Testing a pair that fits takes a pass over both
// units, which is too slow to do for every pair if those are long.
fn lasts_for_each(
  from: Measure,
  links: [Link],
  to: Measure,
  factors: [Factor],
) -> List<List<Link>> {
  claim result.size == links.size
  claim every at, lasts in result {
    are_lasts(lasts, from, links[at].takes(factors), links, to, factors)
  }

  var all = List<List<Link>>()
  for at, first in links {
    invariant all.size == at
    invariant every done, lasts in all {
      are_lasts(lasts, from, links[done].takes(factors), links, to, factors)
    }

    taken = first.takes(factors)
    if links[..at].find_where(earlier => earlier.takes(factors) == taken) is some(earlier) {
      proof equal_sides_share_lasts(
        all[earlier],
        from,
        links[earlier].takes(factors),
        taken,
        links,
        to,
        factors,
      )
      all.push(copy all[earlier])
    } else {
      all.push(links.filter(last => bridges(from, last.gives(factors), taken, to)))
    }
  }

  all
}

fn links_facing(is_divided: Bool, factors: [Factor]) -> List<Link> {
  claim every link: Link { result.has(link) == link.may_face(is_divided, factors) }

  var links = List<Link>()
  for at, factor in factors {
    if factor.linking is not :alone { links.push(Link { at, is_divided }) }
    if factor.linking is :either_way { links.push(Link { at, is_divided: not is_divided }) }
  }

  links
}

// The position of the first side that measures the same, counting the tops and then the bottoms.
fn number_of(side: Measure, factors: [Factor]) -> Int {
  claim is_number_of(result, side, factors)

  if factors.find_where(factor => factor.top.is_same_as(side)) is some(at) { return at }

  at = factors.find_where(factor => factor.bottom.is_same_as(side))
    else panic("it's a side of a factor")
  factors.size + at
}

fn Search.takes(self, link: Link) -> Int {
  if link.is_divided { @tops[link.at] } else { @bottoms[link.at] }
}

fn Search.gives(self, link: Link) -> Int {
  if link.is_divided { @bottoms[link.at] } else { @tops[link.at] }
}

fn Search.add_chains(self, size: Int, edit found: List<List<Link>>) {
  proved require size >= 2,
    every lasts in @lasts {
      every last in lasts { @links.has(last) }
    }

  claim keeps(found, old found)
  claim every route in found {
    (old found).has(route) or (route.size == size and @finds(route))
  }

  claim found.size >= 2 or every route: List<Link> {
    if route.size == size and @finds(route) { found.has(route) }
  }

  for at, first in @links {
    invariant found.size >= 2 or every route: List<Link> {
      every done in 0..at {
        if route.size == size
            and @is_path(route)
            and route[0] == @links[done]
            and @lasts[done].has(route[size - 1]) {
          found.has(route)
        }
      }
    }

    @extend([first], size - 1, @lasts[at], edit found)
  }
}

// Adds the chains that go on from `start` for `more` links and end with one of `lasts`, until two
// have been found.
fn Search.extend(self, start: [Link], more: Int, lasts: [Link], edit found: List<List<Link>>) {
  proved require start.size > 0, more >= 0, @is_path(start)
  proved require every last in lasts { @links.has(last) }
  proved require more > 0 or lasts.has(start[start.size - 1])
  claim keeps(found, old found)
  claim every route in found {
    (old found).has(route) or @completes(route, start, more, lasts)
  }

  claim found.size >= 2 or every route: List<Link> {
    if @completes(route, start, more, lasts) { found.has(route) }
  }

  if found.size >= 2 or lasts.is_empty() { return }

  // Both searches find a chain whose factors can all be turned over.
  if more == 0 {
    found.push_unique(copy start)
    return
  }

  given = @gives(start[start.size - 1])
  links = @leading_to(lasts, more - 1)
  for at, link in links {
    invariant found.size >= 2 or every route: List<Link> {
      if @completes(route, start, more, lasts) and links[..at].has(route[start.size]) {
        found.has(route)
      }
    }

    if @takes(link) == given and start.all(used => used.at != link.at) {
      @extend(start + [link], more - 1, lasts, edit found)
    }
  }
}

// Returns the links that could come `distance` places before one of `lasts`.
fn Search.leading_to(self, lasts: [Link], distance: Int) -> List<Link> {
  proved require distance >= 0
  claim every link in result {
    if distance == 0 { lasts.has(link) } else { @links.has(link) }
  }

  claim every route: List<Link> {
    if distance < route.size and @is_path(route) and lasts.has(route[route.size - 1]) {
      result.has(route[route.size - 1 - distance])
    }
  }

  if distance == 0 { return copy lasts }

  var wanted = Set<Int>()
  for next in @leading_to(lasts, distance - 1) { wanted.add(@takes(next)) }
  @links.filter(link => wanted.has(@gives(link)))
}
