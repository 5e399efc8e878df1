// The rules of NOTES.md that are about whole calls. This file is only here for its proofs.

import big
import unicode

import ./core/capitals { in_table_spelling, is_respelled }
import ./core/conversion {
  convert, is_scaled, leads_to, scaling_reverses, units_ignore_order, uses_no_factor,
}
import ./core/entry { parse_entry }
import ./core/fraction { Fraction, bottom_of, top_of }
import ./core/labels { fill_labels, fits, labels_ignore_order, only_adds_labels, takes_labels_from }
import ./core/number { divisor_in, is_suffix, read_number, taken }
import ./core/precision { is_within_half, printed_bottom, printed_top }
import ./core/route {
  find_route, is_justified, is_reordered, route_product, route_reverses, usable_factors, ways,
}
import ./core/tokens { covers, tokenize }
import ./core/typography { normalize }
import ./core/unit { measure_alike, parse_unit }
import ./core/unit_table { Rows, UnitTable, lists_rows }
import ./core/wording { checked_unit }
import ./quantity { Table }

// Converts a value, and then converts the answer back. If the first call succeeds then so does the
// second, and it gives the very same numerator and denominator.
pub fn there_and_back(
  table: Table,
  value: Fraction,
  from: Str,
  to: Str,
  factors: [Text],
) -> Fraction? {
  proved require value.is_in_lowest_terms()
  claim succeeds and (result is none or result == value)

  there = table.convert(value, from, to, factors) catch _ { return none }
  spec source = table.unit(from, :entry)
  spec target = table.unit(to, :expected_unit)
  spec usable = usable_factors(source, target, table.factors(factors))
  proof route_reverses(source.measure(), target.measure(), usable)

  back = table.convert(there.value, to, from, factors)
  proof scaling_reverses(
    value,
    there.value,
    back.value,
    source.size(),
    find_route(source.measure(), target.measure(), usable),
    find_route(target.measure(), source.measure(), usable),
    usable,
    target.size(),
  )
  back.value
}

pub proof fn no_conversion_without_a_factor(
  table: Table,
  value: Fraction,
  from: Str,
  to: Str,
  factors: [Text],
) {
  claim if table.convert(value, from, to, factors) returns _ {
    source = table.unit(from, :entry)
    target = table.unit(to, :expected_unit)
    is_justified(source.measure(), target.measure(), table.factors(factors))
  }
}

// Whatever factors are supplied, a bare number is never taken for a quantity of something, nor such
// a quantity for a bare number. The most that an entry can gain is the expected unit's label.
pub proof fn no_factor_touches_a_number(
  table: Table,
  value: Fraction,
  from: Str,
  to: Str,
  factors: [Text],
) {
  claim if table.convert(value, from, to, factors) returns conversion {
    source = parse_unit(from, table.units.words)
    target = parse_unit(to, table.units.words)
    if source.has_only_numbers() or target.has_only_numbers() {
      measure_alike(source, target) and uses_no_factor(conversion.steps)
    }
  }

  claim if table.read_entry(from, to, factors) returns reading {
    written = parse_entry(from, table.units).unit
    target = parse_unit(to, table.units.words)
    if written.has_only_numbers() or target.has_only_numbers() {
      measure_alike(fill_labels(written, target, []), target) and uses_no_factor(reading.steps)
    }
  }
}

// A supplier's amount is never multiplied or divided by a percentage that they wrote beside it.
pub proof fn no_percentage_scales_an_amount(
  table: Table,
  text: Str,
  expected: Str,
  factors: [Text],
) {
  claim if table.read_entry(text, expected, factors) returns _ {
    parse_entry(text, table.units).unit.has_percentages_alone()
  }
}

// Coming back to the same fraction doesn't show that it went the right way. The answer is the value
// times the size of `from` and any factor, over the size of `to`, and the steps multiply out to it.
pub proof fn a_value_is_converted(
  table: Table,
  value: Fraction,
  from: Str,
  to: Str,
  factors: [Text],
) {
  claim if table.convert(value, from, to, factors) returns conversion {
    source = parse_unit(from, table.units.words)
    target = parse_unit(to, table.units.words)
    usable = usable_factors(source, target, table.factors(factors))
    route = find_route(source.measure(), target.measure(), usable)
    is_scaled(conversion.value, value, source.size(), route, usable, target.size())
      and leads_to(value, conversion.steps, conversion.value)
  }
}

// An entry gets what a conversion would give it, once any labels that it left out are filled in.
pub proof fn an_entry_is_converted(table: Table, text: Str, expected: Str, factors: [Text]) {
  claim if table.read_entry(text, expected, factors) returns reading {
    entry = parse_entry(text, table.units)
    target = table.unit(expected, :expected_unit)
    supplied = table.factors(factors)
    usable = usable_factors(entry.unit, target, supplied)
    source = fill_labels(entry.unit, target, usable)
    only_adds_labels(entry.unit, source)
      and is_justified(source.measure(), target.measure(), supplied)
      and reading.original == entry.number.value
      and reading.value == convert(reading.original, source, target, usable, table.units).value
      and leads_to(reading.original, reading.steps, reading.value)
  }
}

// The only label that's ever filled in is the expected unit's, and the first step says so if and
// only if one was.
pub proof fn a_label_is_owned_up_to(table: Table, text: Str, expected: Str, factors: [Text]) {
  claim if table.read_entry(text, expected, factors) returns reading {
    written = parse_entry(text, table.units).unit
    target = table.unit(expected, :expected_unit)
    source = fill_labels(written, target, usable_factors(written, target, table.factors(factors)))
    (identical(source, written) or takes_labels_from(target, written, source))
      and reading.owns_up_to(written, source, table.units)
  }
}

// Once the three texts have been parsed, an entry is accepted exactly when it fits.
pub proof fn an_entry_that_fits_is_accepted(
  table: Table,
  text: Str,
  expected: Str,
  factors: [Text],
) {
  claim if parse_entry(text, table.units) returns entry
      and table.unit(expected, :expected_unit) returns target
      and table.factors(factors) returns supplied {
    usable = usable_factors(entry.unit, target, supplied)
    (if table.read_entry(text, expected, factors) returns _ { fits(entry.unit, target, usable) })
      and if table.read_entry(text, expected, factors) fails _ {
        not fits(entry.unit, target, usable)
      }
  }
}

// The same goes for a conversion, which fills in no labels.
pub proof fn a_unit_that_fits_is_converted(
  table: Table,
  value: Fraction,
  from: Str,
  to: Str,
  factors: [Text],
) {
  claim if table.unit(from, :entry) returns source
      and table.unit(to, :expected_unit) returns target
      and table.factors(factors) returns supplied {
    usable = usable_factors(source, target, supplied)
    (if table.convert(value, from, to, factors) returns _ { ways(source, target, usable) == 1 })
      and if table.convert(value, from, to, factors) fails _ { ways(source, target, usable) != 1 }
  }
}

// Once the factors have been parsed, their order changes neither a conversion's value nor whether
// it's refused.
pub proof fn a_conversion_ignores_order(
  table: Table,
  value: Fraction,
  from: Str,
  to: Str,
  factors: [Text],
  places: [Size],
  others: [Text],
  origins: [Size],
) {
  require is_reordered(factors, places, others, origins)
  claim if table.convert(value, from, to, factors) returns first
      and table.factors(others) returns _ {
    (if table.convert(value, from, to, others) fails _ { false })
      and if table.convert(value, from, to, others) returns second { second.value == first.value }
  }

  if table.convert(value, from, to, factors) returns _ and table.factors(others) returns reordered {
    spec source = table.unit(from, :entry)
    spec target = table.unit(to, :expected_unit)
    spec usable = usable_factors(source, target, table.factors(factors))
    spec other_usable = usable_factors(source, target, reordered)
    prove is_reordered(table.factors(factors), places, reordered, origins)
    if usable.size == 0 {
      units_ignore_order(table.units, value, source, target, usable, [], other_usable, [])
    } else {
      units_ignore_order(table.units, value, source, target, usable, places, other_usable, origins)
    }
  }
}

// The same goes for an entry, whether or not a label is filled in.
pub proof fn an_entry_ignores_order(
  table: Table,
  text: Str,
  expected: Str,
  factors: [Text],
  places: [Size],
  others: [Text],
  origins: [Size],
) {
  require is_reordered(factors, places, others, origins)
  claim if table.read_entry(text, expected, factors) returns first
      and table.factors(others) returns _ {
    (if table.read_entry(text, expected, others) fails _ { false })
      and if table.read_entry(text, expected, others) returns second { second.value == first.value }
  }

  if table.read_entry(text, expected, factors) returns _
      and table.factors(others) returns reordered {
    spec entry = parse_entry(text, table.units)
    spec target = table.unit(expected, :expected_unit)
    spec usable = usable_factors(entry.unit, target, table.factors(factors))
    spec other_usable = usable_factors(entry.unit, target, reordered)
    spec source = fill_labels(entry.unit, target, usable)
    spec moves = if usable.size == 0 { places[..0] } else { places }
    spec returns_to = if usable.size == 0 { origins[..0] } else { origins }
    prove is_reordered(table.factors(factors), places, reordered, origins)
    prove is_reordered(usable, moves, other_usable, returns_to)
    labels_ignore_order(entry.unit, target, usable, moves, other_usable, returns_to)
    units_ignore_order(
      table.units, entry.number.value, source, target, usable, moves, other_usable, returns_to,
    )
  }
}

// The time that an entry takes can grow with the square of its length, and anyone can send one.
pub proof fn no_long_entry_is_accepted(table: Table, text: Str, expected: Str, factors: [Text]) {
  claim if table.read_entry(text, expected, factors) returns _ { text.size <= 1000 }

  // Only a mistake of the office's is reported ahead of the length.
  claim if text.size > 1000
      and table.unit(expected, :expected_unit) returns _
      and table.factors(factors) returns _ {
    table.read_entry(text, expected, factors) fails refusal
      and refusal.input == :entry
      and refusal.problem.reason == :too_long
  }
}

// An entry that's accepted is a number and then some tokens, with nothing left over, once its words
// are in the table's capitals. Its unit has every word and number among those tokens. `covers` also
// says that each word has one meaning.
pub proof fn no_part_is_ignored(table: Table, text: Str, expected: Str, factors: [Text]) {
  claim if table.read_entry(text, expected, factors) returns reading {
    words = table.units.words
    entry = parse_entry(text, table.units)
    trimmed = unicode.trim(text)
    rest = read_number(trimmed).1
    spelled = in_table_spelling(rest, words)
    tokens = tokenize(spelled, words)
    is_suffix(rest, trimmed)
      and entry.number.is_written_as(taken(trimmed, rest))
      and reading.original == entry.number.value
      and (spelled == rest or is_respelled(spelled, normalize(rest), normalize(rest).size, words))
      and covers(tokens, normalize(spelled), normalize(spelled).size, words)
      and entry.unit.is_made_of(tokens)
  }
}

// If all of an entry's words can be read exactly as written, it has the unit that the same text has
// in the office's strict reading. Only the checks that any entry gets can refuse it.
pub proof fn exact_words_are_read_strictly(units: UnitTable, text: Str) {
  claim if read_number(unicode.trim(text)) returns (number, rest)
      and tokenize(rest, units.words) returns tokens {
    (if parse_entry(text, units) returns entry {
      entry.number == number and identical(entry.unit, parse_unit(rest, units.words))
    })
      and if parse_entry(text, units) fails _ {
        text.size > 1000 or divisor_in(rest) is not none or checked_unit(tokens) fails _
      }
  }
}

// An entry in other capitals gets the whole reading that it does in the table's own spelling, with
// the same value, text, steps and original unit.
pub proof fn capitals_change_no_reading(
  table: Table,
  text: Str,
  own: Str,
  expected: Str,
  factors: [Text],
) {
  spec words = table.units.words
  claim if table.read_entry(text, expected, factors) returns first
      and read_number(unicode.trim(text)) returns (number, rest)
      and read_number(unicode.trim(own)) returns (own_number, own_rest)
      and own_number == number
      and tokenize(own_rest, words) returns tokens
      and identical(tokens, tokenize(in_table_spelling(rest, words), words)) {
    (if table.read_entry(own, expected, factors) returns second { first == second })
      and if table.read_entry(own, expected, factors) fails _ {
        own.size > 1000 or divisor_in(own_rest) is not none
      }
  }
}

// The text is a decimal number and then the expected unit. That number is off by at most half of
// what the entry's last digit is worth in that unit, and `is_rounded` says whether it's off at all.
pub proof fn the_text_is_near(table: Table, text: Str, expected: Str, factors: [Text]) {
  claim if table.read_entry(text, expected, factors) returns reading {
    entry = parse_entry(text, table.units)
    target = table.unit(expected, :expected_unit)
    usable = usable_factors(entry.unit, target, table.factors(factors))
    source = fill_labels(entry.unit, target, usable)
    route = find_route(source.measure(), target.measure(), usable)
    top = source.size().top() * route_product(route, usable, :top) * target.size().bottom()
    bottom = source.size().bottom() * route_product(route, usable, :bottom) * target.size().top()
    place = entry.number.last_place
    is_exact = reading.value.equals(printed_top(reading.number), printed_bottom(reading.number))
    is_within_half(
      reading.number,
      reading.value,
      big.power(10, place) * top,
      big.power(10, -place) * bottom,
    )
      and reading.text.bytes == reading.number.bytes + [' '] + unicode.trim(expected).bytes
      and reading.is_rounded != is_exact
  }

  if table.read_entry(text, expected, factors) returns reading {
    spec entry = parse_entry(text, table.units)
    spec target = table.unit(expected, :expected_unit)
    spec usable = usable_factors(entry.unit, target, table.factors(factors))
    spec source = fill_labels(entry.unit, target, usable)
    spec route = find_route(source.measure(), target.measure(), usable)
    spec multipliers = convert(entry.number.value, source, target, usable, table.units).steps
      .map(step => step.multiplier)
    spec place = entry.number.last_place
    prove top_of(multipliers)
      == source.size().top() * route_product(route, usable, :top) * target.size().bottom()
    prove bottom_of(multipliers)
      == source.size().bottom() * route_product(route, usable, :bottom) * target.size().top()
    prove is_within_half(
      reading.number,
      reading.value,
      big.power(10, place) * top_of(multipliers),
      big.power(10, -place) * bottom_of(multipliers),
    )
  }
}

// Every row's words have the meaning that it gives them, with its definition read by the whole
// table.
pub proof fn a_table_has_its_rows(rows: Rows) {
  claim if Table.new(rows) returns units { lists_rows(units.units.words, rows) }
}
