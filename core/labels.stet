// Suppliers often leave the substance unsaid, as in "340 g per kWh", because the question named it.

import ./measure { Axis }
import ./route { Factor, is_reordered, route_count, routes_ignore_order, shortest_routes }
import ./unit { Group, Unit }
import ./vocabulary { Label }

// An entry reaches the expected unit both as it's written and as `labelled`.
pub data UnclearLabels { labelled: Unit }

// Returns the unit that an entry is taken to have. A label is only filled in where that's the one
// way to reach the expected unit.
pub fn fill_labels(written: Unit, expected: Unit, factors: [Factor]) -> Unit fails UnclearLabels {
  claim if succeeds { only_adds_labels(written, result) }
  claim if succeeds {
    identical(result, written) or takes_labels_from(expected, written, result)
  }

  claim fits(written, expected, factors) == (succeeds and ways(result, expected, factors) == 1)

  if written.measure().is_same_as(expected.measure()) { return written }

  labelled = with_implied_labels(written, expected)
  if labelled == written or not can_reach(labelled, expected, factors) { return written }
  if can_reach(written, expected, factors) { fail UnclearLabels { labelled } }

  labelled
}

// Whether an entry's unit measures what's expected, or there's just one way to get there, with its
// missing labels filled in or without.
pub spec fn fits(written: Unit, expected: Unit, factors: [Factor]) -> Bool {
  labelled = with_implied_labels(written, expected)
  with_labels = if labelled == written { 0 } else { ways(labelled, expected, factors) }
  written.measure().is_same_as(expected.measure())
    or ways(written, expected, factors) + with_labels == 1
}

// In how many ways one unit can become another with the fewest factors. 2 stands for several.
pub spec fn ways(from: Unit, to: Unit, factors: [Factor]) -> Int {
  route_count(from.measure(), to.measure(), factors)
}

fn with_implied_labels(written: Unit, expected: Unit) -> Unit {
  claim only_adds_labels(written, result) and takes_labels_from(expected, written, result)

  groups = written.groups.map(group => {
    Group { ..group, label: group.label else implied_label(group, expected) }
  })

  Unit { groups }
}

// A substance that the supplier named is never replaced, and nothing else changes.
pub spec fn only_adds_labels(written: Unit, labelled: Unit) -> Bool {
  labelled.groups.size == written.groups.size and every at, group in written.groups {
    after = labelled.groups[at]
    identical(after, Group { ..group, label: after.label })
      and (group.label is none or after.label == group.label)
  }
}

// Each group that had no label has the one that the expected unit has in its place.
pub spec fn takes_labels_from(expected: Unit, written: Unit, labelled: Unit) -> Bool {
  labelled.groups.size == written.groups.size and every at, group in written.groups {
    group.label is not none or is_label_in_place(labelled.groups[at].label, group, expected)
  }
}

// There's no label for a group that has no place in the expected unit, or could have several.
pub spec fn is_label_in_place(label: Label?, group: Group, expected: Unit) -> Bool {
  if expected.groups.count(other => has_same_place(group, other)) != 1 { return label is none }
  any other in expected.groups { has_same_place(group, other) and label == other.label }
}

// Whether two groups are on the same side of the line, and have the same dimensions.
pub spec fn has_same_place(group: Group, other: Group) -> Bool {
  opaque

  a = Unit { groups: [Group { ..group, label: none }] }
  b = Unit { groups: [Group { ..other, label: none }] }
  group.is_below == other.is_below and every axis: Axis {
    a.power(axis) == b.power(axis) and a.share(axis) == b.share(axis)
  }
}

// The label that the expected unit has on the same dimensions, on the same side of the line.
fn implied_label(group: Group, expected: Unit) -> Label? {
  claim is_label_in_place(result, group, expected)

  alike = expected.groups.filter(other => is_alike(group, other))
  if alike is [only] { only.label } else { none }
}

fn is_alike(group: Group, other: Group) -> Bool {
  claim result == has_same_place(group, other)

  group.is_below == other.is_below
    and unlabelled(group).measure().is_same_as(unlabelled(other).measure())
}

fn unlabelled(group: Group) -> Unit { Unit { groups: [Group { ..group, label: none }] } }

fn can_reach(from: Unit, to: Unit, factors: [Factor]) -> Bool {
  claim result == (ways(from, to, factors) > 0)

  not shortest_routes(from.measure(), to.measure(), factors).is_empty()
}

pub proof fn labels_ignore_order(
  written: Unit,
  expected: Unit,
  factors: [Factor],
  places: [Size],
  others: [Factor],
  origins: [Size],
) {
  require is_reordered(factors, places, others, origins)
  claim fits(written, expected, factors) == fits(written, expected, others)
  claim if fill_labels(written, expected, factors) returns first
      and fill_labels(written, expected, others) returns second {
    identical(first, second)
  }

  spec labelled = with_implied_labels(written, expected)
  routes_ignore_order(written.measure(), expected.measure(), factors, places, others, origins)
  routes_ignore_order(labelled.measure(), expected.measure(), factors, places, others, origins)
}
