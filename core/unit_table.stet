// Checks the office's unit table, and turns its rows into a vocabulary.

import unicode

import ./fraction { Fraction }
import ./measure { Axis, Exponent }
import ./number { read_exact }
import ./problem { Problem, problem }
import ./tokens { Power, connective }
import ./typography { delimiters, normalize }
import ./unit { Unit, alone, measure_alike, parse_unit }
import ./vocabulary { Label, Meaning, NamedUnit, Vocabulary, holds }

part unit_table_meaning, unit_table_rules

// A prefix such as kilo, whose size is "1000".
pub data PrefixRow { name: Text, spellings: List<Text>, size: Text }

// A unit has either a dimension or a definition.
pub data UnitRow {
  name: Text,
  spellings: List<Text>,
  // Makes this the base unit of a dimension, such as "mass".
  dimension: Text = "",
  // In terms of the rows above, such as "3600 J". A word like "million" is a bare number.
  definition: Text = "",
  // The names of the prefixes that it takes.
  prefixes: List<Text> = [],
}

pub data SubstanceRow { name: Text, spellings: List<Text> }

pub data Rows { prefixes: List<PrefixRow>, units: List<UnitRow>, substances: List<SubstanceRow> }

pub type UnitTable {
  pub readonly words: Vocabulary,
  // How the base unit of each dimension is spelled.
  pub readonly base_units: Map<Text, Text>,
}

pub data Prefix { spellings: List<Text>, size: Fraction } where size.is_positive()

// What a unit's row says that it is, in base units.
pub data Quantity { size: Fraction, dimensions: Map<Text, Exponent> } where size.is_positive()

pub fn build_table(rows: Rows) -> UnitTable fails Problem {
  claim if succeeds { lists_rows(result.words, rows) }

  var units = UnitTable { words: Vocabulary(), base_units: Map() }, prefixes = Map<Text, Prefix>()
  for at, row in rows.prefixes {
    invariant are_prefixes_of(prefixes, rows.prefixes[..at])

    add_prefix(edit prefixes, row) catch e { fail in_row("prefix", row.name, e) }
  }

  for at, row in rows.substances {
    invariant every done in rows.substances[..at] { lists_substance(units.words, done) }

    units.add_substance(row) catch e { fail in_row("substance", row.name, e) }
  }

  var quantities = List<Quantity>()
  for at, row in rows.units {
    invariant every done in rows.substances { lists_substance(units.words, done) }
    invariant quantities.size == at and every done in 0..at {
      lists_unit(units.words, rows.units[done], quantities[done], prefixes)
        and (not rows.units[done].definition.is_empty()
          or quantities[done].is_base_of(rows.units[done].dimension))
    }

    quantities.push(units.add_unit(row, prefixes) catch e { fail in_row("unit", row.name, e) })
  }

  for at, row in rows.units {
    invariant every done in 0..at { quantities[done].is_said_by(rows.units[done], units.words) }

    check_definition(row, quantities[at], units.words) catch e { fail in_row("unit", row.name, e) }
  }

  units
}

// A definition was read with only the rows above it. If it said "ton" and a later row gave that a
// second meaning, or it said "lb ft" and a later row listed that as one word, then a meaning was
// picked without anyone choosing it.
fn check_definition(row: UnitRow, quantity: Quantity, words: Vocabulary) {
  if not row.definition.is_empty() and read_definition(row.definition, words) != quantity {
    fail problem(:bad_table, "'{row.definition}' means something else once the later rows are read")
  }
}

fn in_row(kind: Str, name: Str, cause: Problem) -> Problem {
  Problem { ..cause, reason: :bad_table, message: "{kind} '{name}': {cause.message}" }
}

fn add_prefix(edit prefixes: Map<Text, Prefix>, row: PrefixRow) {
  if prefixes.has(row.name) { fail problem(:bad_table, "it's listed twice") }
  (size, rest) = read_exact(unicode.trim(row.size))
  if not rest.is_empty() { fail problem(:bad_table, "its size has to be a bare number") }
  prefixes[row.name] = Prefix { spellings: checked_spellings(row.name, row.spellings), size }
}

fn UnitTable.add_substance(edit self, row: SubstanceRow) {
  claim keeps(@words, old @words)
  claim if succeeds { lists_substance(@words, row) }

  spellings = checked_spellings(row.name, row.spellings)
  for at, spelling in spellings {
    invariant keeps(@words, old @words)
    invariant every done in spellings[..at] { has_label(@words, done, row.name) }

    @words.add(spelling, :label(Label { substance: row.name, spelling }))
  }
}

fn UnitTable.add_unit(edit self, row: UnitRow, prefixes: Map<Text, Prefix>) -> Quantity {
  claim keeps(@words, old @words)
  claim if succeeds { lists_unit(@words, row, result, prefixes) }
  claim if succeeds and row.definition.is_empty() { result.is_base_of(row.dimension) }

  spellings = checked_spellings(row.name, row.spellings)
  if row.dimension.is_empty() == row.definition.is_empty() {
    fail problem(:bad_table, "it needs either a dimension or a definition")
  }

  quantity = if row.dimension.is_empty() {
    read_definition(row.definition, @words)
  } else {
    @add_dimension(row.dimension, spellings[0])
  }

  check_leading_per(spellings, quantity)
  @add_spellings(row.name, spellings, quantity)
  for prefix_name in row.prefixes {
    invariant keeps(@words, old @words) and lists_row(@words, row, quantity)

    prefix = prefixes.get(prefix_name)
      else fail problem(:bad_table, "there's no prefix named '{prefix_name}'")

    name = "{row.name} with the prefix {prefix_name}"
    prefixed = join_each(prefix.spellings, spellings)
    check_spellings(prefixed)
    check_leading_per(prefixed, quantity)
    size = prefix.size.times(quantity.size)
    @add_spellings(name, prefixed, Quantity { size, dimensions: copy quantity.dimensions })
    prove every start in prefix.spellings {
      every end in spellings {
        has_multiple(@words, start.bytes + end.bytes, prefix.size, quantity)
      }
    }

    prove lists_prefixed(@words, prefix, row, quantity)
  }

  quantity
}

fn join_each(starts: [Text], ends: [Text]) -> List<Text> {
  claim every start in starts {
    every end in ends {
      any word in result { word.bytes == start.bytes + end.bytes }
    }
  }

  starts.flat_map(start => ends.map(end => start + end))
}

fn UnitTable.add_spellings(edit self, name: Str, spellings: [Text], quantity: Quantity) {
  claim keeps(@words, old @words)
  claim every spelling in spellings { has_unit(@words, spelling, quantity) }

  for at, spelling in spellings {
    invariant every done in spellings[..at] { has_unit(@words, done, quantity) }

    dimensions = copy quantity.dimensions
    @words.add(spelling, :unit(NamedUnit { name, spelling, size: copy quantity.size, dimensions }))
  }
}

// Returns the base unit.
fn UnitTable.add_dimension(edit self, dimension: Str, spelling: Str) -> Quantity {
  // Two base units would silently convert one for one.
  if @base_units.get(dimension) is some(base) {
    fail problem(:bad_table, "{dimension} already has the base unit '{base}'")
  }

  @base_units[dimension] = spelling
  dimensions = Map<Text, Exponent>.of_pairs([(dimension, Exponent { power: 1 })])
  Quantity { size: Fraction.whole(1), dimensions }
}

pub fn read_definition(definition: Str, words: Vocabulary) -> Quantity {
  claim if succeeds {
    (written, after) = read_exact(unicode.trim(definition))
    if after.is_empty() {
      result.size == written and result.dimensions.is_empty()
    } else {
      result.is_amount_of(written, parse_unit(after, words))
    }
  }

  (amount, rest) = read_exact(unicode.trim(definition))
  var dimensions = Map<Text, Exponent>()
  if rest.is_empty() { return Quantity { size: amount, dimensions } }

  unit = parse_unit(rest, words)
  measure = unit.measure()
  axes = measure.axes()
  for at, axis in axes {
    invariant every done in axes[..at] { done is :dimension(_) }
    invariant every name: Text {
      exponent = dimensions.get(name) else Exponent { power: 0 }
      if axes[..at].has(:dimension(name)) {
        exponent.power == measure.power(:dimension(name))
          and exponent.share == measure.canceled(:dimension(name))
      } else {
        not dimensions.has(name)
      }
    }

    :dimension(dimension) =
      axis else fail problem(:bad_table, "a definition can't name a substance")

    // Powers multiply from row to row, so without this they'd soon overflow.
    exponent = measure.exponent(axis)
    if Power.of(exponent.power) is none or Power.of(exponent.share) is none {
      fail problem(:bad_table, "a dimension's power has to be from -9 to 9")
    }

    if exponent != Exponent { power: 0 } { dimensions[dimension] = exponent }
  }

  Quantity { size: amount.times(unit.size()), dimensions }
}

fn checked_spellings(name: Str, spellings: [Text]) -> List<Text> {
  claim if succeeds { are_normalized(result, spellings) }

  if name.is_blank() { fail problem(:bad_table, "it needs a name") }
  if spellings.is_empty() { fail problem(:bad_table, "it needs a spelling") }

  plain = spellings.map(spelling => normalize(spelling))
  check_spellings(plain)
  plain
}

fn check_spellings(spellings: [Text]) {
  if spellings.first_where(spelling => not can_be_spelling(spelling)) is some(spelling) {
    fail problem(:bad_table, "'{spelling}' can't be a spelling")
  }
}

// A listed word is matched before a "per", so the "per annum" of "kg per m2 per annum" would be put
// below the line, and turned over twice. A number or a share measures the same either way up.
fn check_leading_per(spellings: [Text], quantity: Quantity) {
  if quantity.dimensions.all((_, exponent) => exponent.power == 0) { return }
  spelling =
    spellings.first_where(each => each.cut_in(delimiters).0.lower_ascii() == "per") else return
  fail problem(
    :bad_table,
    "'{spelling}' can't start with 'per', so list the rest of it, such as 'annum' for a year",
  )
}

// A listed word is matched before any sign, so listing "km/h" would turn "g/km/h" upside down.
fn can_be_spelling(spelling: Str) -> Bool {
  first = spelling.get(0) else return false
  has_inner_per = spelling.lower_ascii().contains(" per ")
  not delimiters.has(first)
    and connective(spelling.lower_ascii()) is none
    and not spelling.has('/')
    and not spelling.has('*')
    and not has_inner_per
}
