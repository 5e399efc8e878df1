// Which labels an entry may gain, and when it fits the expected unit.

part of labels

// Whether an entry's unit measures what's expected, or there's just one way to get there, with its
// missing labels filled in or without.
pub spec fn fits(written: Unit, expected: Unit, factors: [Factor]) -> Bool {
  labelled = with_implied_labels(written, expected)
  with_labels = if labelled == written { 0 } else { ways(labelled, expected, factors) }
  written.measure().is_same_as(expected.measure())
    or ways(written, expected, factors) + with_labels == 1
}

// A substance that the supplier named is never replaced, and nothing else changes.
pub spec fn only_adds_labels(written: Unit, labelled: Unit) -> Bool {
  labelled.groups.size == written.groups.size and every at, group in written.groups {
    after = labelled.groups[at]
    identical(after, Group { ..group, label: after.label })
      and (group.label is none or after.label == group.label)
  }
}

// Each group that had no label has the one that the expected unit has in its place.
pub spec fn takes_labels_from(expected: Unit, written: Unit, labelled: Unit) -> Bool {
  labelled.groups.size == written.groups.size and every at, group in written.groups {
    group.label is not none or is_label_in_place(labelled.groups[at].label, group, expected)
  }
}

// There's no label for a group that has no place in the expected unit, or could have several.
pub spec fn is_label_in_place(label: Label?, group: Group, expected: Unit) -> Bool {
  if expected.groups.count(other => has_same_place(group, other)) != 1 { return label is none }
  any other in expected.groups { has_same_place(group, other) and label == other.label }
}

// Whether two groups are on the same side of the line, and have the same dimensions.
pub spec fn has_same_place(group: Group, other: Group) -> Bool {
  opaque

  a = Unit { groups: [Group { ..group, label: none }] }
  b = Unit { groups: [Group { ..other, label: none }] }
  group.is_below == other.is_below and every axis: Axis {
    a.power(axis) == b.power(axis) and a.share(axis) == b.share(axis)
  }
}
