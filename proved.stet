// The rules of NOTES.md that are about whole calls. This file is only here for its proofs.

import big
import unicode

import ./core/capitals { is_respelled, respell }
import ./core/conversion { Step, convert, is_scaled, leads_to, scaling_is_unique, scaling_reverses }
import ./core/entry { parse_entry }
import ./core/fraction { Fraction, bottom_of, top_of }
import ./core/labels {
  fill_labels, fits, labels_ignore_order, only_adds_labels, takes_labels_from, ways,
}
import ./core/measure { Axis, Measure }
import ./core/number { divisor_in, is_suffix, read_number, taken }
import ./core/precision { is_within_half, printed_bottom, printed_top }
import ./core/route {
  Factor, Link, find_route, is_best, is_chain, is_reordered, leads, routes_ignore_order,
  route_count, route_part, route_reverses, usable_factors,
}
import ./core/tokens { covers, tokenize }
import ./core/typography { normalize }
import ./core/unit { Group, Term, Unit, parse_unit }
import ./core/unit_table { Quantity, Rows, UnitTable, lists_rows }
import ./core/vocabulary { Meaning, NamedUnit, Vocabulary }
import ./core/wording { checked_unit }
import ./quantity { Table }

// Converts a value, and then converts the answer back. If the first call succeeds then so does the
// second, and it gives the very same numerator and denominator.
pub fn there_and_back(
  units: Table,
  value: Fraction,
  from: Str,
  to: Str,
  factors: [Text],
) -> Fraction? {
  proved require value.is_in_lowest_terms()
  claim succeeds and (result is none or result == value)

  there = units.convert(value, from, to, factors) catch _ { return none }
  spec source = units.unit(from, :entry)
  spec target = units.unit(to, :expected_unit)
  spec usable = usable_factors(source, target, units.factors(factors))
  proof route_reverses(source.measure(), target.measure(), usable)

  back = units.convert(there.value, to, from, factors)
  proof scaling_reverses(
    value,
    there.value,
    back.value,
    source.size(),
    find_route(source.measure(), target.measure(), usable),
    find_route(target.measure(), source.measure(), usable),
    usable,
    target.size(),
  )
  back.value
}

// Whether two units have the same power and share of every dimension and every substance, or differ
// by exactly one of the factors, or by the two ends of a chain of them.
pub spec fn is_justified(from: Measure, to: Measure, factors: [Factor]) -> Bool {
  (every axis: Axis { from.agrees_on(to, axis) })
    or (any factor in factors { connects(factor, from, to) })
    or any chain: List<Link> { connects_by_chain(from, chain, to, factors) }
}

pub spec fn connects(factor: Factor, from: Measure, to: Measure) -> Bool {
  is_difference(from, factor.top, factor.bottom, to)
    or is_difference(to, factor.top, factor.bottom, from)
}

pub spec fn connects_by_chain(
  from: Measure,
  chain: [Link],
  to: Measure,
  factors: [Factor],
) -> Bool {
  is_chain(chain, factors)
    and is_difference(from, chain[chain.size - 1].gives(factors), chain[0].takes(factors), to)
}

// A share only comes or goes where the factor has a power, and one that the factor holds is only
// applied to something that it's a share of.
pub spec fn is_difference(from: Measure, top: Measure, bottom: Measure, to: Measure) -> Bool {
  every axis: Axis {
    power = top.power(axis) - bottom.power(axis)
    to.power(axis) - from.power(axis) == power
      and (from.canceled(axis) == to.canceled(axis) or power != 0)
      and (top.canceled_by(bottom, axis) == 0 or (from.has(axis) and to.has(axis)))
  }
}

proof fn a_route_is_justified(from: Measure, to: Measure, factors: [Factor]) {
  about is_justified(from, to, factors)
  claim if find_route(from, to, factors) succeeds { is_justified(from, to, factors) }

  if find_route(from, to, factors) returns route {
    prove if route.size == 1 { connects(factors[route[0].at], from, to) }
    prove if route.size > 1 { connects_by_chain(from, route, to, factors) }
  }
}

// A factor's top over its bottom measures just what its whole unit does, shares included.
pub proof fn a_factor_is_its_two_sides(unit: Unit, top: Measure, bottom: Measure, axis: Axis) {
  require unit.has_side(top, false), unit.has_side(bottom, true)
  claim top.power(axis) - bottom.power(axis) == unit.power(axis)
  claim top.canceled_by(bottom, axis) == unit.share(axis)
}

// The claims on values say `route_part`. A value is multiplied by a factor that leads to the
// expected unit, divided by one that leads from it, and left alone if none is needed. No chain is
// used in place of those.
pub proof fn a_factor_is_the_right_way_up(from: Measure, to: Measure, factors: [Factor]) {
  claim if find_route(from, to, factors) returns route {
    used = (route_part(route, factors, true), route_part(route, factors, false))
    if from.is_same_as(to) {
      used == (1, 1)
    } else if any factor in factors { connects(factor, from, to) } {
      route.size == 1 and any factor in factors {
        (is_difference(from, factor.top, factor.bottom, to)
            and used == (factor.size.top(), factor.size.bottom()))
          or (is_difference(to, factor.top, factor.bottom, from)
            and used == (factor.size.bottom(), factor.size.top()))
      }
    } else {
      connects_by_chain(from, route, to, factors)
    }
  }

  prove every at, factor in factors {
    from.is_same_as(to)
      or (leads(from, [Link { at, is_divided: false }], to, factors)
          or leads(from, [Link { at, is_divided: true }], to, factors))
        == connects(factor, from, to)
  }
}

// Where a single factor fits, chains make no difference to whether the units convert.
pub proof fn single_factors_come_first(from: Measure, to: Measure, factors: [Factor]) {
  spec count = factors.count(factor => connects(factor, from, to))
  claim if count > 0 and not from.is_same_as(to) { route_count(from, to, factors) == min(count, 2) }

  if not from.is_same_as(to)
      and factors.find_where(factor => connects(factor, from, to)) is some(first) {
    a_factor_leads(from, first, to, factors)
    if factors[first + 1..].find_where(factor => connects(factor, from, to)) is some(gap) {
      a_factor_leads(from, first + 1 + gap, to, factors)
    } else {
      prove every other: List<Link> {
        if other.size <= 1 and leads(from, other, to, factors) {
          other == [only_link(from, first, to, factors)]
        }
      } by {
        if other.size == 1 { a_factor_leads(from, other[0].at, to, factors) }
      }
    }
  }
}

spec fn only_link(from: Measure, at: Size, to: Measure, factors: [Factor]) -> Link {
  Link { at, is_divided: not leads(from, [Link { at, is_divided: false }], to, factors) }
}

// A factor can't lead both ways between two different measures.
proof fn a_factor_leads(from: Measure, at: Size, to: Measure, factors: [Factor]) {
  require at < factors.size, not from.is_same_as(to)

  spec multiplies = leads(from, [Link { at, is_divided: false }], to, factors)
  spec divides = leads(from, [Link { at, is_divided: true }], to, factors)
  claim connects(factors[at], from, to) == (multiplies or divides)
  claim not (multiplies and divides)
  claim connects(factors[at], from, to)
    == leads(from, [only_link(from, at, to, factors)], to, factors)
}

// Multiply the factors' units out by hand, each the way up that the value has it, and they make up
// exactly the difference between the two units. Nothing in the middle of a chain is left over.
pub proof fn a_chain_multiplies_out(from: Measure, to: Measure, factors: [Factor], axis: Axis) {
  claim if find_route(from, to, factors) returns route {
    to.power(axis) - from.power(axis) == route.sum(link => power_of(link, factors, axis))
  }

  if find_route(from, to, factors) returns route {
    if route.size > 0 { powers_cancel(route, factors, axis) }
  }
}

pub spec fn power_of(link: Link, factors: [Factor], axis: Axis) -> Int {
  factor = factors.get(link.at) else return 0
  power = factor.top.power(axis) - factor.bottom.power(axis)
  if link.is_divided { -power } else { power }
}

proof fn powers_cancel(route: [Link], factors: [Factor], axis: Axis) {
  require route.size > 0, every link in route { link.at < factors.size }
  require every at in 1..route.size {
    route[at].takes(factors).is_same_as(route[at - 1].gives(factors))
  }

  claim route.sum(link => power_of(link, factors, axis))
    == route[route.size - 1].gives(factors).power(axis) - route[0].takes(factors).power(axis)

  if route.size > 1 { powers_cancel(route[..route.size - 1], factors, axis) }
}

pub proof fn no_conversion_without_a_factor(
  units: Table,
  value: Fraction,
  from: Str,
  to: Str,
  factors: [Text],
) {
  claim if units.convert(value, from, to, factors) returns _ {
    source = units.unit(from, :entry)
    target = units.unit(to, :expected_unit)
    is_justified(source.measure(), target.measure(), units.factors(factors))
  }
}

// Whatever factors are supplied, a bare number is never taken for a quantity of something, nor such
// a quantity for a bare number. The most that an entry can gain is the expected unit's label.
pub proof fn no_factor_touches_a_number(
  units: Table,
  value: Fraction,
  from: Str,
  to: Str,
  factors: [Text],
) {
  claim if units.convert(value, from, to, factors) returns conversion {
    source = parse_unit(from, units.units.words)
    target = parse_unit(to, units.units.words)
    if source.has_only_numbers() or target.has_only_numbers() {
      measure_alike(source, target) and uses_no_factor(conversion.steps)
    }
  }

  claim if units.read_entry(from, to, factors) returns reading {
    written = parse_entry(from, units.units).unit
    target = parse_unit(to, units.units.words)
    if written.has_only_numbers() or target.has_only_numbers() {
      measure_alike(fill_labels(written, target, []), target) and uses_no_factor(reading.steps)
    }
  }
}

pub spec fn uses_no_factor(steps: [Step]) -> Bool {
  every step in steps { step.kind is not :apply_factor }
}

// A supplier's amount is never multiplied or divided by a percentage that they wrote beside it.
pub proof fn no_percentage_scales_an_amount(
  units: Table,
  text: Str,
  expected: Str,
  factors: [Text],
) {
  claim if units.read_entry(text, expected, factors) returns _ {
    parse_entry(text, units.units).unit.has_percentages_alone()
  }
}

// Coming back to the same fraction doesn't show that it went the right way. The answer is the value
// times the size of `from` and any factor, over the size of `to`, and the steps multiply out to it.
pub proof fn a_value_is_converted(
  units: Table,
  value: Fraction,
  from: Str,
  to: Str,
  factors: [Text],
) {
  claim if units.convert(value, from, to, factors) returns conversion {
    source = parse_unit(from, units.units.words)
    target = parse_unit(to, units.units.words)
    usable = usable_factors(source, target, units.factors(factors))
    route = find_route(source.measure(), target.measure(), usable)
    is_scaled(conversion.value, value, source.size(), route, usable, target.size())
      and leads_to(value, conversion.steps, conversion.value)
  }
}

// An entry gets what a conversion would give it, once any labels that it left out are filled in.
pub proof fn an_entry_is_converted(units: Table, text: Str, expected: Str, factors: [Text]) {
  claim if units.read_entry(text, expected, factors) returns reading {
    entry = parse_entry(text, units.units)
    target = units.unit(expected, :expected_unit)
    supplied = units.factors(factors)
    usable = usable_factors(entry.unit, target, supplied)
    source = fill_labels(entry.unit, target, usable)
    only_adds_labels(entry.unit, source)
      and is_justified(source.measure(), target.measure(), supplied)
      and reading.original == entry.number.value
      and reading.value == convert(reading.original, source, target, usable, units.units).value
      and leads_to(reading.original, reading.steps, reading.value)
  }
}

// The only label that's ever filled in is the expected unit's, and the first step says so if and
// only if one was.
pub proof fn a_label_is_owned_up_to(units: Table, text: Str, expected: Str, factors: [Text]) {
  claim if units.read_entry(text, expected, factors) returns reading {
    written = parse_entry(text, units.units).unit
    target = units.unit(expected, :expected_unit)
    source = fill_labels(written, target, usable_factors(written, target, units.factors(factors)))
    (identical(source, written) or takes_labels_from(target, written, source))
      and reading.owns_up_to(written, source, units.units)
  }
}

// Once the three texts have been parsed, an entry is accepted exactly when it fits.
pub proof fn an_entry_that_fits_is_accepted(
  units: Table,
  text: Str,
  expected: Str,
  factors: [Text],
) {
  claim if parse_entry(text, units.units) returns entry
      and units.unit(expected, :expected_unit) returns target
      and units.factors(factors) returns supplied {
    usable = usable_factors(entry.unit, target, supplied)
    (if units.read_entry(text, expected, factors) returns _ { fits(entry.unit, target, usable) })
      and if units.read_entry(text, expected, factors) fails _ {
        not fits(entry.unit, target, usable)
      }
  }
}

// The same goes for a conversion, which fills in no labels.
pub proof fn a_unit_that_fits_is_converted(
  units: Table,
  value: Fraction,
  from: Str,
  to: Str,
  factors: [Text],
) {
  claim if units.unit(from, :entry) returns source
      and units.unit(to, :expected_unit) returns target
      and units.factors(factors) returns supplied {
    usable = usable_factors(source, target, supplied)
    (if units.convert(value, from, to, factors) returns _ { ways(source, target, usable) == 1 })
      and if units.convert(value, from, to, factors) fails _ { ways(source, target, usable) != 1 }
  }
}

// Once the factors have been parsed, their order changes neither a conversion's value nor whether
// it's refused.
pub proof fn a_conversion_ignores_order(
  units: Table,
  value: Fraction,
  from: Str,
  to: Str,
  factors: [Text],
  places: [Size],
  others: [Text],
  origins: [Size],
) {
  require is_reordered(factors, places, others, origins)
  claim if units.convert(value, from, to, factors) returns first
      and units.factors(others) returns _ {
    (if units.convert(value, from, to, others) fails _ { false })
      and if units.convert(value, from, to, others) returns second { second.value == first.value }
  }

  if units.convert(value, from, to, factors) returns _ and units.factors(others) returns reordered {
    spec source = units.unit(from, :entry)
    spec target = units.unit(to, :expected_unit)
    spec usable = usable_factors(source, target, units.factors(factors))
    spec other_usable = usable_factors(source, target, reordered)
    prove is_reordered(units.factors(factors), places, reordered, origins)
    if usable.size == 0 {
      units_ignore_order(units.units, value, source, target, usable, [], other_usable, [])
    } else {
      units_ignore_order(units.units, value, source, target, usable, places, other_usable, origins)
    }
  }
}

// The same goes for an entry, whether or not a label is filled in.
pub proof fn an_entry_ignores_order(
  units: Table,
  text: Str,
  expected: Str,
  factors: [Text],
  places: [Size],
  others: [Text],
  origins: [Size],
) {
  require is_reordered(factors, places, others, origins)
  claim if units.read_entry(text, expected, factors) returns first
      and units.factors(others) returns _ {
    (if units.read_entry(text, expected, others) fails _ { false })
      and if units.read_entry(text, expected, others) returns second { second.value == first.value }
  }

  if units.read_entry(text, expected, factors) returns _
      and units.factors(others) returns reordered {
    spec entry = parse_entry(text, units.units)
    spec target = units.unit(expected, :expected_unit)
    spec usable = usable_factors(entry.unit, target, units.factors(factors))
    spec other_usable = usable_factors(entry.unit, target, reordered)
    spec source = fill_labels(entry.unit, target, usable)
    spec moves = if usable.size == 0 { places[..0] } else { places }
    spec returns_to = if usable.size == 0 { origins[..0] } else { origins }
    prove is_reordered(units.factors(factors), places, reordered, origins)
    prove is_reordered(usable, moves, other_usable, returns_to)
    labels_ignore_order(entry.unit, target, usable, moves, other_usable, returns_to)
    units_ignore_order(
      units.units, entry.number.value, source, target, usable, moves, other_usable, returns_to,
    )
  }
}

proof fn units_ignore_order(
  units: UnitTable,
  value: Fraction,
  from: Unit,
  to: Unit,
  factors: [Factor],
  places: [Size],
  others: [Factor],
  origins: [Size],
) {
  require is_reordered(factors, places, others, origins)
  claim ways(from, to, factors) == ways(from, to, others)
  claim if convert(value, from, to, factors, units) returns first
      and convert(value, from, to, others, units) returns second {
    first.value == second.value
  }

  routes_ignore_order(from.measure(), to.measure(), factors, places, others, origins)
  if convert(value, from, to, factors, units) returns first
      and convert(value, from, to, others, units) returns second {
    spec route = find_route(from.measure(), to.measure(), factors)
    prove is_scaled(second.value, value, from.size(), route, factors, to.size())
    scaling_is_unique(first.value, second.value, value, from.size(), route, factors, to.size())
  }
}

// The time that an entry takes can grow with the square of its length, and anyone can send one.
pub proof fn no_long_entry_is_accepted(units: Table, text: Str, expected: Str, factors: [Text]) {
  claim if units.read_entry(text, expected, factors) returns _ { text.size <= 1000 }

  // Only a mistake of the office's is reported ahead of the length.
  claim if text.size > 1000
      and units.unit(expected, :expected_unit) returns _
      and units.factors(factors) returns _ {
    units.read_entry(text, expected, factors) fails refusal
      and refusal.input == :entry
      and refusal.problem.reason == :too_long
  }
}

// An entry that's accepted is a number and then some tokens, with nothing left over, once its words
// are in the table's capitals. Its unit has every word and number among those tokens. `covers` also
// says that each word has one meaning.
pub proof fn no_part_is_ignored(units: Table, text: Str, expected: Str, factors: [Text]) {
  claim if units.read_entry(text, expected, factors) returns reading {
    words = units.units.words
    entry = parse_entry(text, units.units)
    trimmed = unicode.trim(text)
    rest = read_number(trimmed).1
    spelled = in_table_spelling(rest, words)
    tokens = tokenize(spelled, words)
    is_suffix(rest, trimmed)
      and entry.number.is_written_as(taken(trimmed, rest))
      and reading.original == entry.number.value
      and (spelled == rest or is_respelled(spelled, normalize(rest), normalize(rest).size, words))
      and covers(tokens, normalize(spelled), normalize(spelled).size, words)
      and entry.unit.is_made_of(tokens)
  }
}

// The text that an entry's unit is read from.
pub fn in_table_spelling(text: Str, words: Vocabulary) -> Text {
  _ = tokenize(text, words) catch _ { return respell(text, words).text }
  text
}

// If all of an entry's words can be read exactly as written, it has the unit that the same text has
// in the office's strict reading. Only the checks that any entry gets can refuse it.
pub proof fn exact_words_are_read_strictly(units: UnitTable, text: Str) {
  claim if read_number(unicode.trim(text)) returns (number, rest)
      and tokenize(rest, units.words) returns tokens {
    (if parse_entry(text, units) returns entry {
      entry.number == number and identical(entry.unit, parse_unit(rest, units.words))
    })
      and if parse_entry(text, units) fails _ {
        text.size > 1000 or divisor_in(rest) is not none or checked_unit(tokens) fails _
      }
  }
}

// An entry in other capitals gets the whole reading that it does in the table's own spelling, with
// the same value, text, steps and original unit.
pub proof fn capitals_change_no_reading(
  units: Table,
  text: Str,
  own: Str,
  expected: Str,
  factors: [Text],
) {
  spec words = units.units.words
  claim if units.read_entry(text, expected, factors) returns first
      and read_number(unicode.trim(text)) returns (number, rest)
      and read_number(unicode.trim(own)) returns (own_number, own_rest)
      and own_number == number
      and tokenize(own_rest, words) returns tokens
      and identical(tokens, tokenize(in_table_spelling(rest, words), words)) {
    (if units.read_entry(own, expected, factors) returns second { first == second })
      and if units.read_entry(own, expected, factors) fails _ {
        own.size > 1000 or divisor_in(own_rest) is not none
      }
  }
}

// The text is a decimal number and then the expected unit. That number is off by at most half of
// what the entry's last digit is worth in that unit, and `is_rounded` says whether it's off at all.
pub proof fn the_text_is_near(units: Table, text: Str, expected: Str, factors: [Text]) {
  claim if units.read_entry(text, expected, factors) returns reading {
    entry = parse_entry(text, units.units)
    target = units.unit(expected, :expected_unit)
    usable = usable_factors(entry.unit, target, units.factors(factors))
    source = fill_labels(entry.unit, target, usable)
    route = find_route(source.measure(), target.measure(), usable)
    top = source.size().top() * route_part(route, usable, true) * target.size().bottom()
    bottom = source.size().bottom() * route_part(route, usable, false) * target.size().top()
    place = entry.number.last_place
    is_exact = reading.value.equals(printed_top(reading.number), printed_bottom(reading.number))
    is_within_half(
      reading.number,
      reading.value,
      big.power(10, place) * top,
      big.power(10, -place) * bottom,
    )
      and reading.text.bytes == reading.number.bytes + [' '] + unicode.trim(expected).bytes
      and reading.is_rounded != is_exact
  }

  if units.read_entry(text, expected, factors) returns reading {
    spec entry = parse_entry(text, units.units)
    spec target = units.unit(expected, :expected_unit)
    spec usable = usable_factors(entry.unit, target, units.factors(factors))
    spec source = fill_labels(entry.unit, target, usable)
    spec route = find_route(source.measure(), target.measure(), usable)
    spec multipliers = convert(entry.number.value, source, target, usable, units.units).steps
      .map(step => step.multiplier)
    spec place = entry.number.last_place
    prove top_of(multipliers)
      == source.size().top() * route_part(route, usable, true) * target.size().bottom()
    prove bottom_of(multipliers)
      == source.size().bottom() * route_part(route, usable, false) * target.size().top()
    prove is_within_half(
      reading.number,
      reading.value,
      big.power(10, place) * top_of(multipliers),
      big.power(10, -place) * bottom_of(multipliers),
    )
  }
}

// Every row's words have the meaning that it gives them, with its definition read by the whole
// table.
pub proof fn a_table_has_its_rows(rows: Rows) {
  claim if Table.new(rows) returns units { lists_rows(units.units.words, rows) }
}

pub spec fn alone(unit: NamedUnit) -> Unit {
  Unit { groups: [Group { is_below: false, terms: [Term { unit, power: 1 }] }] }
}

pub spec fn measure_alike(a: Unit, b: Unit) -> Bool {
  every axis: Axis {
    a.power(axis) == b.power(axis) and a.share(axis) == b.share(axis)
  }
}

// A word that has a definition's quantity measures just what the definition does, shares included.
pub proof fn a_word_measures_its_definition(
  word: NamedUnit,
  quantity: Quantity,
  amount: Fraction,
  definition: Unit,
) {
  require quantity.is_amount_of(amount, definition), word.dimensions == quantity.dimensions
  claim measure_alike(alone(word), definition)
}

proof fn same_dimensions_measure_alike(a: NamedUnit, b: NamedUnit) {
  about alone(a), alone(b)
  claim if a.dimensions == b.dimensions { measure_alike(alone(a), alone(b)) }

  if a.dimensions == b.dimensions {
    prove every name: Text { a.dimensions.get(name) == b.dimensions.get(name) }
    prove every axis: Axis {
      every is_below: Bool {
        alone(a).on_side(axis, is_below) == alone(b).on_side(axis, is_below)
      }
    }
  }
}

// A table counts two meanings as one only if they're the same substance, or the same size and
// measure.
pub proof fn one_meaning_is_one_thing(a: Meaning, b: Meaning) {
  require a.is_same_as(b)
  claim match (a, b) {
    (:unit(first), :unit(second)) =>
      first.size == second.size and measure_alike(alone(first), alone(second))
    (:label(first), :label(second)) => first.substance == second.substance
    else => a == b
  }
}
