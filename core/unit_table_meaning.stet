// What the rows of a table say, for the claims that the built table agrees with them.

part of unit_table

// Whether a word has a meaning with this size and these dimensions.
pub spec fn has_unit(words: Vocabulary, spelling: [u8], quantity: Quantity) -> Bool {
  any word: Text {
    word.bytes == spelling and any meaning in words.listed(word) {
      meaning is :unit(unit)
        and unit.size == quantity.size
        and unit.dimensions == quantity.dimensions
    }
  }
}

pub spec fn has_label(words: Vocabulary, spelling: Text, substance: Text) -> Bool {
  any meaning in words.listed(spelling) {
    meaning is :label(label) and label.substance == substance
  }
}

// Whether the word with a prefix in front has a meaning that's `multiple` times the quantity.
pub spec fn has_multiple(
  words: Vocabulary,
  spelling: [u8],
  multiple: Fraction,
  quantity: Quantity,
) -> Bool {
  any word: Text {
    word.bytes == spelling and any meaning in words.listed(word) {
      meaning is :unit(unit)
        and unit.size.is_product(multiple, quantity.size)
        and unit.dimensions == quantity.dimensions
    }
  }
}

// Whether no meaning has been lost since `earlier`.
spec fn keeps(words: Vocabulary, earlier: Vocabulary) -> Bool {
  every word: Text {
    every meaning in earlier.listed(word) { holds(words.listed(word), meaning) }
  }
}

pub spec fn Quantity.is_base_of(self, dimension: Text) -> Bool {
  @size.equals(1, 1) and every other: Text {
    @dimensions.get(other) == if other == dimension { some(Exponent { power: 1 }) } else { none }
  }
}

// Whether the quantity is `amount` times the unit, with the same power and share of every axis.
pub spec fn Quantity.is_amount_of(self, amount: Fraction, unit: Unit) -> Bool {
  @size.is_product(amount, unit.size()) and every axis: Axis {
    exponent = @exponent(axis)
    exponent.power == unit.power(axis) and exponent.share == unit.share(axis)
  }
}

pub spec fn Quantity.exponent(self, axis: Axis) -> Exponent {
  if axis is :dimension(name) and @dimensions.get(name) is some(exponent) {
    exponent
  } else {
    Exponent { power: 0 }
  }
}

// Whether the quantity is what the row says, with its definition read by all of `words`.
pub spec fn Quantity.is_said_by(self, row: UnitRow, words: Vocabulary) -> Bool {
  if row.definition.is_empty() { return @is_base_of(row.dimension) }
  read_definition(row.definition, words) returns defined and defined == self
}

// Whether each of the row's spellings means the quantity.
pub spec fn lists_row(words: Vocabulary, row: UnitRow, quantity: Quantity) -> Bool {
  every spelling in row.spellings {
    if normalize(spelling) returns plain { has_unit(words, plain, quantity) }
  }
}

// Whether each of the row's spellings, after each of the prefix's, means that multiple of it.
pub spec fn lists_prefixed(
  words: Vocabulary,
  prefix: Prefix,
  row: UnitRow,
  quantity: Quantity,
) -> Bool {
  opaque

  every start in prefix.spellings {
    every spelling in row.spellings {
      if normalize(spelling) returns plain {
        has_multiple(words, start.bytes + plain.bytes, prefix.size, quantity)
      }
    }
  }
}

pub spec fn lists_substance(words: Vocabulary, row: SubstanceRow) -> Bool {
  every spelling in row.spellings {
    if normalize(spelling) returns plain { has_label(words, plain, row.name) }
  }
}

pub spec fn are_normalized(plain: [Text], spellings: [Text]) -> Bool {
  plain.size == spellings.size and every at, spelling in spellings {
    if normalize(spelling) returns each { plain[at] == each }
  }
}

pub spec fn Prefix.is_said_by(self, row: PrefixRow) -> Bool {
  are_normalized(@spellings, row.spellings)
    and if read_exact(unicode.trim(row.size)) returns written { @size == written.0 }
}

// Whether the row's words mean the quantity, and each prefix that it takes multiplies that.
pub spec fn lists_unit(
  words: Vocabulary,
  row: UnitRow,
  quantity: Quantity,
  prefixes: Map<Text, Prefix>,
) -> Bool {
  lists_row(words, row, quantity) and every name in row.prefixes {
    prefixes.get(name) is some(prefix) and lists_prefixed(words, prefix, row, quantity)
  }
}

pub spec fn are_prefixes_of(prefixes: Map<Text, Prefix>, rows: [PrefixRow]) -> Bool {
  every row in rows {
    prefixes.get(row.name) is some(prefix) and prefix.is_said_by(row)
  }
}

// Whether every row's words have the meaning that it gives them, whatever others they have.
pub spec fn lists_rows(words: Vocabulary, rows: Rows) -> Bool {
  (every row in rows.substances { lists_substance(words, row) })
    and any prefixes: Map<Text, Prefix> {
      are_prefixes_of(prefixes, rows.prefixes) and every row in rows.units {
        any quantity: Quantity {
          quantity.is_said_by(row, words) and lists_unit(words, row, quantity, prefixes)
        }
      }
    }
}

proof fn prefixed_words_stay(
  words: Vocabulary,
  earlier: Vocabulary,
  prefix: Prefix,
  row: UnitRow,
  quantity: Quantity,
) {
  about keeps(words, earlier), lists_prefixed(earlier, prefix, row, quantity)
  claim if keeps(words, earlier) and lists_prefixed(earlier, prefix, row, quantity) {
    lists_prefixed(words, prefix, row, quantity)
  }
}
