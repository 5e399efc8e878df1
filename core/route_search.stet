// Finds the shortest chains of factors. Trying every four of 200 factors would take far too long,
// so a chain is only extended by links from which one of its possible ends is still in reach.

part of route

const max_chain_size = 4

// Returns the shortest chains that lead from one measure to the other, but stops at two.
fn shortest_chains(from: Measure, to: Measure, factors: [Factor]) -> List<List<Link>> {
  if factors.size < 2 { return [] }

  multiplying = Search(from, to, factors, is_divided: false)
  dividing = Search(from, to, factors, is_divided: true)
  var found = List<List<Link>>()
  for size in 2..=max_chain_size {
    multiplying.add_chains(size, edit found)
    dividing.add_chains(size, edit found)
    if not found.is_empty() { break }
  }

  found
}

// A search for the chains whose one-way factors all multiply, or for those where they all divide.
type Search {
  links: List<Link>,
  // For each link that could start a chain, those that could end it.
  lasts: List<List<Link>>,
  // A number for each side of each factor. Sides that measure the same share one.
  tops: List<Int>,
  bottoms: List<Int>,
}

fn Search.new(from: Measure, to: Measure, factors: [Factor], is_divided: Bool) -> Search {
  links = links_facing(is_divided, factors)
  Search {
    links,
    lasts: links.map(first => {
      links.filter(last => bridges(from, last.gives(factors), first.takes(factors), to))
    }),
    tops: factors.map(factor => number_of(factor.top, factors)),
    bottoms: factors.map(factor => number_of(factor.bottom, factors)),
  }
}

fn links_facing(is_divided: Bool, factors: [Factor]) -> List<Link> {
  var links = List<Link>()
  for at, factor in factors {
    if factor.linking is not :alone { links.push(Link { at, is_divided }) }
    if factor.linking is :either_way { links.push(Link { at, is_divided: not is_divided }) }
  }

  links
}

// The position of the first side that measures the same, counting the tops and then the bottoms.
fn number_of(side: Measure, factors: [Factor]) -> Int {
  if factors.find_where(factor => factor.top.is_same_as(side)) is some(at) { return at }

  at = factors.find_where(factor => factor.bottom.is_same_as(side))
    else panic("it's a side of a factor")
  factors.size + at
}

fn Search.takes(self, link: Link) -> Int {
  if link.is_divided { @tops[link.at] } else { @bottoms[link.at] }
}

fn Search.gives(self, link: Link) -> Int {
  if link.is_divided { @bottoms[link.at] } else { @tops[link.at] }
}

fn Search.add_chains(self, size: Int, edit found: List<List<Link>>) {
  for at, first in @links { @extend([first], size - 1, @lasts[at], edit found) }
}

// Adds the chains that go on from `start` for `more` links and end with one of `lasts`, until two
// have been found.
fn Search.extend(self, start: [Link], more: Int, lasts: [Link], edit found: List<List<Link>>) {
  if found.size >= 2 or lasts.is_empty() { return }

  // Both searches find a chain whose factors can all be turned over.
  if more == 0 {
    found.push_unique(copy start)
    return
  }

  given = @gives(start[start.size - 1])
  for link in @leading_to(lasts, more - 1) {
    if @takes(link) == given and start.all(used => used.at != link.at) {
      @extend(start + [link], more - 1, lasts, edit found)
    }
  }
}

// Returns the links that could come `distance` places before one of `lasts`.
fn Search.leading_to(self, lasts: [Link], distance: Int) -> List<Link> {
  if distance == 0 { return copy lasts }

  var wanted = Set<Int>()
  for next in @leading_to(lasts, distance - 1) { wanted.add(@takes(next)) }
  @links.filter(link => wanted.has(@gives(link)))
}
