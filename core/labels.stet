// Suppliers often leave the substance unsaid, as in "340 g per kWh", because the question named it.

import ./measure { Axis }
import ./route { Factor, is_reordered, routes_ignore_order, shortest_routes, ways }
import ./unit { Group, Unit }
import ./vocabulary { Label }

part labels_meaning

// An entry reaches the expected unit both as it's written and as `labelled`.
pub data UnclearLabels { labelled: Unit }

// Returns the unit that an entry is taken to have. A label is only filled in where that's the one
// way to reach the expected unit.
pub fn fill_labels(written: Unit, expected: Unit, factors: [Factor]) -> Unit fails UnclearLabels {
  claim if succeeds { only_adds_labels(written, result) }
  claim if succeeds {
    identical(result, written) or takes_labels_from(expected, written, result)
  }

  claim fits(written, expected, factors) == (succeeds and ways(result, expected, factors) == 1)

  if written.measure().is_same_as(expected.measure()) { return written }

  labelled = with_implied_labels(written, expected)
  if labelled == written or not can_reach(labelled, expected, factors) { return written }
  if can_reach(written, expected, factors) { fail UnclearLabels { labelled } }

  labelled
}

fn with_implied_labels(written: Unit, expected: Unit) -> Unit {
  claim only_adds_labels(written, result) and takes_labels_from(expected, written, result)

  groups = written.groups.map(group => {
    Group { ..group, label: group.label else implied_label(group, expected) }
  })

  Unit { groups }
}

// The label that the expected unit has on the same dimensions, on the same side of the line.
fn implied_label(group: Group, expected: Unit) -> Label? {
  claim is_label_in_place(result, group, expected)

  alike = expected.groups.filter(other => is_alike(group, other))
  if alike is [only] { only.label } else { none }
}

fn is_alike(group: Group, other: Group) -> Bool {
  claim result == has_same_place(group, other)

  group.is_below == other.is_below
    and unlabelled(group).measure().is_same_as(unlabelled(other).measure())
}

fn unlabelled(group: Group) -> Unit { Unit { groups: [Group { ..group, label: none }] } }

fn can_reach(from: Unit, to: Unit, factors: [Factor]) -> Bool {
  claim result == (ways(from, to, factors) > 0)

  not shortest_routes(from.measure(), to.measure(), factors).is_empty()
}

pub proof fn labels_ignore_order(
  written: Unit,
  expected: Unit,
  factors: [Factor],
  places: [Size],
  others: [Factor],
  origins: [Size],
) {
  require is_reordered(factors, places, others, origins)
  claim fits(written, expected, factors) == fits(written, expected, others)
  claim if fill_labels(written, expected, factors) returns first
      and fill_labels(written, expected, others) returns second {
    identical(first, second)
  }

  spec labelled = with_implied_labels(written, expected)
  routes_ignore_order(written.measure(), expected.measure(), factors, places, others, origins)
  routes_ignore_order(labelled.measure(), expected.measure(), factors, places, others, origins)
}
