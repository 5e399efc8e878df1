// The rules of NOTES.md that are about what a table's words measure.

part of unit_table

// A word that has a definition's quantity measures just what the definition does, shares included.
pub proof fn a_word_measures_its_definition(
  word: NamedUnit,
  quantity: Quantity,
  amount: Fraction,
  definition: Unit,
) {
  require quantity.is_amount_of(amount, definition), word.dimensions == quantity.dimensions
  claim measure_alike(alone(word), definition)
}

// A table counts two meanings as one only if they're the same substance, or the same size and
// measure.
pub proof fn one_meaning_is_one_thing(a: Meaning, b: Meaning) {
  require a.is_same_as(b)
  claim match (a, b) {
    (:unit(first), :unit(second)) =>
      first.size == second.size and measure_alike(alone(first), alone(second))
    (:label(first), :label(second)) => first.substance == second.substance
    else => a == b
  }
}
