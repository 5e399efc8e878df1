// A supplier's entry, such as "1.2 kt CO2e", and what it comes to in the report's unit.

import unicode

import ./conversion { Step, convert }
import ./fraction { Fraction }
import ./labels { fill_labels }
import ./number { Number, divisor_in, read_number }
import ./precision { print_value }
import ./problem { Problem, problem }
import ./route { Factor }
import ./unit { Unit }
import ./unit_table { UnitTable }
import ./wording { Wording, read_wording }

part entry_meaning

// In bytes. Entries come from a public form, and the time for one can grow with its size squared.
export const max_entry_size = 1000

pub data Entry {
  number: Number,
  // In the table's spelling.
  unit: Unit,
  wording: Wording,
}

pub data Reading {
  // The exact value, in the expected unit.
  value: Fraction,
  // The value at the entry's precision, such as "1200".
  number: Text,
  // The same with its unit, such as "1200 t CO2e".
  text: Text,
  // Whether the text differs from the exact value.
  is_rounded: Bool,
  // What the entry was taken to say. Converting the value to this unit gives this fraction, or is
  // refused if the table leaves no way to spell the unit.
  original: Fraction,
  original_unit: Text,
  steps: List<Step>,
}

pub fn parse_entry(text: Str, units: UnitTable) -> Entry fails Problem {
  if text.size > max_entry_size {
    limit = max_entry_size.with_commas()
    fail problem(:too_long, "an entry can have at most {limit} bytes, counting spaces")
  }

  (number, rest) = read_number(unicode.trim(text))

  // Otherwise "1/2 %" would be read as 1 per 2 %.
  if divisor_in(rest) is not none { fail problem(:bad_number, "write a fraction as a decimal") }

  wording = read_wording(rest, units.words)
  Entry { number, unit: wording.unit(units.words), wording }
}

// `expected_text` is the expected unit as the office wrote it.
pub fn rewrite(
  entry: Entry,
  expected: Unit,
  expected_text: Str,
  factors: [Factor],
  units: UnitTable,
) -> Reading fails Problem {
  unit = fill_labels(entry.unit, expected, factors) catch unclear {
    written = entry.wording.usual_form()
    message = "'{written}' could be '{unclear.labelled}', or what a factor is for"
    fail problem(:unclear_substance, message)
  }

  conversion = convert(entry.number.value, unit, expected, factors, units)
  multipliers = conversion.steps.map(step => step.multiplier)
  printed = print_value(conversion.value, entry.number.last_place, multipliers)
  original_unit = unit.text_for(units.words)
  Reading {
    value: conversion.value,
    number: printed.number,
    text: "{printed.number} {unicode.trim(expected_text)}",
    is_rounded: printed.is_rounded,
    original: entry.number.value,
    original_unit,
    steps: assumption(entry, unit, original_unit) + conversion.steps,
  }
}

// The step that owns up to a label that the supplier didn't write, if `unit` has one.
fn assumption(entry: Entry, unit: Unit, original_unit: Str) -> List<Step> {
  if unit == entry.unit { return [] }

  [
    Step {
      kind: :assume_substance,
      explanation: "'{entry.unit}' is taken as '{original_unit}', since that's what was asked for",
      multiplier: Fraction.whole(1),
      value: entry.number.value,
      unit: original_unit,
    },
  ]
}
