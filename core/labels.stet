// Suppliers often leave the substance unsaid, as in "340 g per kWh", because the question named it.

import ./problem { Problem, problem }
import ./route { Factor }
import ./unit { Group, Unit }
import ./vocabulary { Label }

// Returns the unit that an entry is taken to have. A label is only filled in where that's the one
// way to reach the expected unit.
pub fn fill_labels(written: Unit, expected: Unit, factors: [Factor]) -> Unit fails Problem {
  claim if succeeds { only_adds_labels(written, result) }

  if written.measure().is_same_as(expected.measure()) { return written }

  groups = written.groups.map(group => {
    Group { ..group, label: group.label else implied_label(group, expected) }
  })

  labelled = Unit { groups }
  if labelled == written or not can_reach(labelled, expected, factors) { return written }
  if can_reach(written, expected, factors) {
    fail problem(:unclear_substance, "'{written}' could be '{labelled}', or what a factor is for")
  }

  labelled
}

// A substance that the supplier named is never replaced, and nothing else changes.
pub spec fn only_adds_labels(written: Unit, labelled: Unit) -> Bool {
  labelled.groups.size == written.groups.size and every at, group in written.groups {
    after = labelled.groups[at]
    identical(after, Group { ..group, label: after.label })
      and (group.label is none or after.label == group.label)
  }
}

// The label that the expected unit has on the same dimensions, on the same side of the line.
fn implied_label(group: Group, expected: Unit) -> Label? {
  dimensions = Unit { groups: [group] }.measure()
  alike = expected.groups.filter(other => {
    other.is_below == group.is_below
      and Unit { groups: [other] }.measure().without_substances().is_same_as(dimensions)
  })

  if alike is [only] { only.label } else { none }
}

fn can_reach(from: Unit, to: Unit, factors: [Factor]) -> Bool {
  source = from.measure()
  target = to.measure()
  source.is_same_as(target) or factors.any(factor => factor.connects(source, target))
}
