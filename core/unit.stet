// Compound units, such as "g CO2e per t·km", with what they measure and how large they are.

import big

import ./fraction { Component, Fraction, bottom_of, product, product_of, products_multiply, top_of }
import ./measure { Axis, Exponent, Measure }
import ./number { read_number }
import ./problem { Problem, problem }
import ./tokens { Count, Token, covers, tokenize }
import ./typography { normalize }
import ./vocabulary { Label, NamedUnit, Vocabulary }

part unit_meaning, unit_parsing, unit_writing

pub data Term { unit: NamedUnit, power: Int } where 1 <= power <= 9

// Units that are multiplied together on one side of the line, and share a label.
pub data Group {
  is_below: Bool,
  count: Count? = none,
  terms: List<Term> = [],
  label: Label? = none,
}

pub data Unit { groups: List<Group> }

// A share of something, such as "kWh/MWh", isn't just a number, and nor is "% CO2".
pub fn Unit.is_number(self) -> Bool {
  claim result == @has_only_numbers()

  @groups.all(group => group.is_number())
}

// Whether one side of the line has nothing, or only bare numbers.
pub fn Unit.side_is_number(self, is_below: Bool) -> Bool {
  claim result == @has_only_numbers_on(is_below)

  @groups.all(group => group.is_below != is_below or group.is_number())
}

fn Group.is_number(self) -> Bool { @label is none and @terms.all(term => term.unit.is_number()) }

// Whether there's a label on each side of the line, and all of the labels name one substance.
pub fn Unit.is_about_one_substance(self) -> Bool {
  claim result == @has_one_substance_on_both_sides()

  above =
    @groups.first_where(group => not group.is_below and group.label is not none) else return false
  label = above.label else return false
  @groups.any(group => group.is_below and group.label is not none)
    and @groups.all(
      group => not (group.label is some(other) and other.substance != label.substance)
    )
}

pub fn Unit.measure(self) -> Measure {
  claim every axis: Axis {
    result.power(axis) == @power(axis) and result.canceled(axis) == @share(axis)
  }

  var measure = Measure {}
  for at, group in @groups {
    invariant every axis: Axis {
      every is_below: Bool {
        measure.on_side(axis, is_below) == @groups[..at].sum(each => each.on_side(axis, is_below))
      }
    }

    group.add_to(edit measure)
  }

  measure
}

// What the words on one side of the line measure by themselves, so that the bottom of "g/kWh" is
// an energy.
pub fn Unit.side(self, is_below: Bool) -> Measure {
  claim @has_side(result, is_below)

  var measure = Measure {}
  for at, group in @groups {
    invariant every axis: Axis {
      every side: Bool {
        measure.on_side(axis, side) == from_side(@groups[..at], is_below, axis, side)
      }
    }

    if group.is_below == is_below { group.add_to(edit measure) }
  }

  if is_below { swap(edit measure.above, edit measure.below) }
  measure
}

fn Group.add_to(self, edit measure: Measure) {
  claim every axis: Axis {
    every is_below: Bool {
      measure.on_side(axis, is_below)
        == (old measure).on_side(axis, is_below) + @on_side(axis, is_below)
    }
  }

  for at, term in @terms {
    invariant every axis: Axis {
      every is_below: Bool {
        measure.on_side(axis, is_below)
          == (old measure).on_side(axis, is_below)
            + @terms[..at].sum(each => @term_on_side(each, axis, is_below))
      }
    }

    @add_term(term, edit measure)
  }

  if @label is some(label) { measure.add(:substance(label.substance), 1, @is_below) }
}

fn Group.add_term(self, term: Term, edit measure: Measure) {
  claim every axis: Axis {
    every is_below: Bool {
      measure.on_side(axis, is_below)
        == (old measure).on_side(axis, is_below) + @term_on_side(term, axis, is_below)
    }
  }

  for dimension, exponent in term.unit.dimensions {
    invariant every axis: Axis {
      every is_below: Bool {
        is_done = not (axis is :dimension(name) | :dimension_of(name, _) and _rest.has(name))
        measure.on_side(axis, is_below)
          == (old measure).on_side(axis, is_below)
            + if is_done { @term_on_side(term, axis, is_below) } else { 0 }
      }
    }

    axis: Axis = match @label {
      some(label) => :dimension_of(dimension, label.substance)
      none => :dimension(dimension)
    }

    measure.add_share(axis, exponent.share * term.power)
    measure.add(axis, exponent.power * term.power, @is_below)
  }
}

// How many base units one of this unit is.
pub fn Unit.size(self) -> Fraction {
  claim result.is_positive()
  claim result.equals(groups_product(@groups, :top), groups_product(@groups, :bottom))

  var sizes = List<Fraction>()
  for at, group in @groups {
    invariant sizes.all(each => each.top() > 0)
    invariant top_of(sizes) == groups_product(@groups[..at], :top)
    invariant bottom_of(sizes) == groups_product(@groups[..at], :bottom)

    more = group.sizes()
    proof products_multiply(sizes, more)
    sizes.append(more)
  }

  product(sizes)
}

// What the group multiplies a unit's size by.
fn Group.sizes(self) -> List<Fraction> {
  spec into_top = Component.top.swapped_if(@is_below)
  spec into_bottom = Component.bottom.swapped_if(@is_below)
  claim result.all(each => each.top() > 0)
  claim top_of(result) == @product(into_top) and bottom_of(result) == @product(into_bottom)

  sign = if @is_below { -1 } else { 1 }
  var sizes = @terms.map(term => term.unit.size.pow(sign * term.power))
  prove sizes.map(each => each.top())
    == @terms.map(term => big.power(term.unit.size.get(into_top), term.power))
  prove sizes.map(each => each.bottom())
    == @terms.map(term => big.power(term.unit.size.get(into_bottom), term.power))
  if @count is some(count) {
    size = count.value.pow(sign)
    proof products_multiply(sizes, [size])
    sizes.push(size)
  }

  sizes
}
