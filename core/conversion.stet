// Converts an exact value from one unit to another, a step at a time.

import unicode

import ./fraction { Fraction }
import ./number { read_exact }
import ./problem { Problem }
import ./route { Factor, Route, find_route }
import ./unit { Group, Term, Unit, parse_unit }
import ./unit_table { UnitTable }
import ./vocabulary { NamedUnit }

pub type StepKind = to_base_units | apply_factor | from_base_units

pub data Step {
  kind: StepKind,
  // Where the multiplier comes from, such as "1 kt = 1000000 kg".
  explanation: Text,
  multiplier: Fraction,
  // The quantity after this step.
  value: Fraction,
  unit: Text,
}

pub data Conversion { value: Fraction, steps: List<Step> }

pub fn parse_factor(text: Str, units: UnitTable) -> Factor fails Problem {
  (amount, rest) = read_exact(unicode.trim(text))
  unit = parse_unit(rest, units.words)
  Factor { text: unicode.trim(text), measure: unit.measure(), size: amount.times(unit.size()) }
}

pub fn convert(
  value: Fraction,
  from: Unit,
  to: Unit,
  factors: [Factor],
  units: UnitTable,
) -> Conversion fails Problem {
  route = find_route(from.measure(), to.measure(), factors)
  var conversion = Conversion { value, steps: [] }
  conversion.add_step(
    :to_base_units,
    from.size(),
    sizes_in(from, units),
    in_base_units(from, units),
  )
  if route is not :direct {
    explanation = route.explain(factors)
    conversion.add_step(
      :apply_factor,
      route.multiplier(factors),
      explanation,
      in_base_units(to, units),
    )
  }

  conversion.add_step(:from_base_units, to.size().inverse(), sizes_in(to, units), "{to}")
  conversion
}

fn Conversion.add_step(
  edit self,
  kind: StepKind,
  take multiplier: Fraction,
  take explanation: Text,
  take unit: Text,
) {
  @value = @value.times(multiplier)
  @steps.push(Step { kind, explanation, multiplier, value: @value, unit })
}

fn in_base_units(unit: Unit, units: UnitTable) -> Text {
  unit.measure().describe(dimension => {
    units.base_units.get(dimension) else panic("every dimension comes from a base unit")
  })
}

// Gives the size of each unit that's named, as in "1 g = 1/1000 kg, 1 kWh = 3600000 J".
fn sizes_in(unit: Unit, units: UnitTable) -> Text {
  var sizes = Set<Text>()
  for group in unit.groups {
    for term in group.terms { sizes.add(size_of(term.unit, units)) }
  }

  sizes.keys().join(", ")
}

fn size_of(unit: NamedUnit, units: UnitTable) -> Text {
  equation = "1 {unit.spelling} = {unit.size}"
  if unit.dimensions.is_empty() { return equation }

  alone = Unit { groups: [Group { is_below: false, terms: [Term { unit, power: 1 }] }] }
  "{equation} {in_base_units(alone, units).trim_prefix("a number ")}"
}
