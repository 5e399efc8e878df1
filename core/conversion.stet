// Converts an exact value from one unit to another, a step at a time.

import unicode

import ./chain_order { measure_after, works_below }
import ./fraction { Component, Fraction, bottom_of, lowest_terms_are_unique, top_of }
import ./measure { Measure }
import ./number { divisor_in, read_exact, read_positive }
import ./problem { Problem, problem }
import ./route {
  Factor, Link, either_order, find_route, is_reordered, linking_of, one_more_link, route_product,
  routes_ignore_order, ways,
}
import ./unit { Group, Term, Unit, parse_unit }
import ./unit_table { UnitTable }
import ./vocabulary { NamedUnit }

part conversion_meaning, conversion_proofs

pub type StepKind = assume_substance | to_base_units | apply_factor | from_base_units

pub data Step {
  kind: StepKind,
  // Where the multiplier comes from, such as "1 kt = 1000000 kg".
  explanation: Text,
  multiplier: Fraction,
  // The quantity after this step.
  value: Fraction,
  unit: Text,
}

pub data Conversion { value: Fraction, steps: List<Step> }

pub fn parse_factor(text: Str, units: UnitTable) -> Factor fails Problem {
  claim if succeeds {
    (written, after) = read_exact(unicode.trim(text))
    its_unit = parse_unit(after, units.words)
    its_unit.has_side(result.top, false)
      and its_unit.has_side(result.bottom, true)
      and result.linking == linking_of(its_unit)
      and result.size.is_product(written, its_unit.size())
  }

  (amount, rest) = read_exact(unicode.trim(text))
  unit = parse_unit(rest, units.words)
  check_slash(unicode.trim(text), unit)
  Factor {
    text: unicode.trim(text),
    top: unit.side(is_below: false),
    bottom: unit.side(is_below: true),
    size: amount.times(unit.size()),
    linking: linking_of(unit),
  }
}

// "2/100 yr" could be 0.02 yr, or 2 per 100 yr. A factor works in either direction, so both would
// fit, with different answers. Only one reading of "44/12 t CO2/t C" or "2/100 per yr" can fit.
fn check_slash(text: Str, unit: Unit) {
  if divisor_in(read_positive(text).1) is none { return }

  above = Unit { groups: unit.groups.filter(group => not group.is_below) }
  below = Unit { groups: unit.groups.filter(group => group.is_below) }
  if not below.measure().has_power()
      or not (above.groups.is_empty() or above.measure().has_power()) {
    fail problem(
      :bad_number,
      "the first '/' could be a fraction or a 'per', so use a decimal or 'per'",
    )
  }
}

pub fn convert(
  value: Fraction,
  from: Unit,
  to: Unit,
  factors: [Factor],
  units: UnitTable,
) -> Conversion fails Problem {
  claim succeeds == (find_route(from.measure(), to.measure(), factors) succeeds)
  claim if succeeds {
    way = find_route(from.measure(), to.measure(), factors)
    is_scaled(result.value, value, from.size(), way, factors, to.size())
  }

  claim if succeeds {
    way = find_route(from.measure(), to.measure(), factors)
    multipliers = result.steps.map(step => step.multiplier)
    top_of(multipliers)
        == from.size().top() * route_product(way, factors, :top) * to.size().bottom()
      and bottom_of(multipliers)
        == from.size().bottom() * route_product(way, factors, :bottom) * to.size().top()
  }

  claim if succeeds { result.value.is_in_lowest_terms() }
  claim if succeeds { leads_to(value, result.steps, result.value) }
  claim if succeeds {
    every step in result.steps {
      step.kind is not :assume_substance and (step.kind is not :apply_factor or factors.size > 0)
    }
  }

  (source, target) = (from.measure(), to.measure())
  route = find_route(source, target, factors)
  var done = Conversion { value, steps: [] }
  done.add(:to_base_units, sizes_in(from, units), from.size(), in_base_units(source, units))
  spec in_base = done.steps
  done.apply_route(source, route, target, factors, units)
  spec bridged = done.steps
  done.add(:from_base_units, sizes_in(to, units), to.size().inverse(), "{to}")
  proof three_stages(in_base, bridged, done.steps, from.size(), route, factors, to.size())
  proof steps_scale(value, done.steps, done.value, from.size(), route, factors, to.size())
  proof multipliers_multiply_out(done.steps)
  done
}

// Adds a step for each factor, from the entry's end of the route.
fn Conversion.apply_route(
  edit self,
  from: Measure,
  route: [Link],
  to: Measure,
  factors: [Factor],
  units: UnitTable,
) {
  spec before = old @steps
  claim every start: Fraction {
    if leads_to(start, before, old @value) { leads_to(start, @steps, @value) }
  }

  claim every component: Component {
    steps_product(@steps, component)
      == steps_product(before, component) * route_product(route, factors, component)
  }

  claim every step in @steps {
    before.has(step) or (step.kind is :apply_factor and factors.size > 0)
  }

  is_below = works_below(from, route, to, factors)
  links = if is_below { route.reversed() } else { copy route }
  proof either_order(route, factors)
  for at, link in links {
    invariant every component: Component {
      steps_product(@steps, component)
        == steps_product(before, component) * route_product(links[..at], factors, component)
    }

    invariant every step in @steps {
      before.has(step) or (step.kind is :apply_factor and factors.size > 0)
    }

    unit = if at == links.size - 1 {
      in_base_units(to, units)
    } else {
      in_base_units(measure_after(from, links[0], link, is_below, factors), units)
    }

    spec so_far = @steps
    @add(:apply_factor, link.explain(factors), link.multiplier(factors), unit)
    proof one_more_step(before, so_far, @steps, links, at, factors)
  }
}

fn Conversion.add(
  edit self,
  kind: StepKind,
  take explanation: Text,
  take multiplier: Fraction,
  take unit: Text,
) {
  spec before = old @steps
  claim @value.is_in_lowest_terms()
  claim if before.size == 0 { leads_to(old @value, @steps, @value) }
  claim every start: Fraction {
    if leads_to(start, before, old @value) { leads_to(start, @steps, @value) }
  }

  claim every component: Component {
    steps_product(@steps, component)
      == steps_product(before, component) * (old multiplier).get(component)
  }

  claim every step in @steps { before.has(step) or step.kind == kind }

  @value = @value.times(multiplier)
  @steps.push(Step { kind, explanation, multiplier, value: @value, unit })
}

fn in_base_units(measure: Measure, units: UnitTable) -> Text {
  measure.describe(dimension => {
    units.base_units.get(dimension) else panic("every dimension comes from a base unit")
  })
}

// Gives the size of each unit that's named, as in "1 g = 1/1000 kg, 1 kWh = 3600000 J".
fn sizes_in(unit: Unit, units: UnitTable) -> Text {
  var sizes = Set<Text>()
  for group in unit.groups {
    for term in group.terms { sizes.add(size_of(term.unit, units)) }
  }

  sizes.keys().join(", ")
}

fn size_of(unit: NamedUnit, units: UnitTable) -> Text {
  equation = "1 {unit.spelling} = {unit.size}"
  if unit.is_number() { return equation }

  alone = Unit { groups: [Group { is_below: false, terms: [Term { unit, power: 1 }] }] }
  "{equation} {in_base_units(alone.measure(), units).trim_prefix("a number ")}"
}
