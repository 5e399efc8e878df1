// The order in which a chain's factors are shown, and what the quantity measures between them. The
// value is the same in either order.

import ./measure { Measure }
import ./route { Factor, Link }

// Whether a chain is applied from its last link, to what's below the entry's line. So
// "kg CO2e/kg diesel" becomes per litre, and only then per joule.
pub fn works_below(from: Measure, route: [Link], to: Measure, factors: [Factor]) -> Bool {
  if route.size < 2 { return false }

  // In "L/km", the length above the line could be mistaken for the one that the chain takes.
  if from.top().is_same_as(to.top()) { return true }

  from.includes(route[route.size - 1].gives(factors), is_below: true)
    and not from.includes(route[0].takes(factors), is_below: false)
}

// What `from` has become once the links from `first` to `latest` have been applied to it.
pub fn measure_after(
  from: Measure,
  first: Link,
  latest: Link,
  is_below: Bool,
  factors: [Factor],
) -> Measure {
  if is_below {
    from.replacing(first.gives(factors), latest.takes(factors), is_below)
  } else {
    from.replacing(first.takes(factors), latest.gives(factors), is_below)
  }
}
