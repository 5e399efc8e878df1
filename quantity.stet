// Reads quantities from suppliers' returns, and rewrites them in a report's units.

import unicode

import ./core/capitals { respell }
import ./core/conversion { Conversion, convert, parse_factor }
import ./core/entry { Reading, parse_entry, rewrite }
import ./core/fraction { Fraction }
import ./core/problem { Problem }
import ./core/route { Factor, usable_factors }
import ./core/unit { Unit, parse_unit }
import ./core/unit_table { Rows, UnitTable, build_table }
import ./core/vocabulary { Vocabulary }

part quantity_meaning

// Which argument was at fault. Only the entry is for a supplier to mend.
pub type Input = entry | expected_unit | factor

pub data Refusal { input: Input, problem: Problem }

// A unit table that has been checked. It never changes, so calls may share it.
pub type Table { pub readonly units: UnitTable }

export fn Table.new(rows: Rows) -> Table fails Problem { Table { units: build_table(rows) } }

// Reads an entry such as "1.2 kt CO2e", and rewrites it in the expected unit. A factor, such as
// "28 kg CO2e per kg CH4", is used if the two measure different things and it alone connects them.
// If none does, the one shortest chain of up to four factors is used. No factor is used if either
// unit is just a number, such as "%". Only the entry's words may be in other capitals than the
// table's.
export fn Table.read_entry(self, entry: Str, expected: Str, factors: [Text]) -> Reading
    fails Refusal {
  claim every parse_unit failed problem { fails refusal and refusal.passes_on(problem) }
  claim every respell failed problem { fails refusal and refusal.passes_on(problem) }

  // An entry's word that's ambiguous may yet be the start of a longer one in other capitals.
  claim if respell never called {
    every Vocabulary.first_word failed problem { fails refusal and refusal.passes_on(problem) }
  }

  claim after respell returned _ {
    every Vocabulary.first_word failed problem { fails refusal and refusal.passes_on(problem) }
  }

  // The office's arguments come first, so that a supplier isn't asked to mend what can't succeed.
  expected_unit = @unit(expected, :expected_unit)
  supplied = @factors(factors)
  written = parse_entry(entry, @units) catch problem { fail Refusal { input: :entry, problem } }
  usable = usable_factors(written.unit, expected_unit, supplied)
  rewrite(written, expected_unit, expected, usable, @units) catch problem {
    fail refuse(problem, written.wording.text, expected)
  }
}

// Converts an exact value, using factors as `read_entry` does. Here `from` counts as the entry.
export fn Table.convert(self, value: Fraction, from: Str, to: Str, factors: [Text]) -> Conversion
    fails Refusal {
  claim every Vocabulary.first_word failed problem { fails refusal and refusal.passes_on(problem) }

  to_unit = @unit(to, :expected_unit)
  supplied = @factors(factors)
  from_unit = @unit(from, :entry)
  usable = usable_factors(from_unit, to_unit, supplied)
  convert(value, from_unit, to_unit, usable, @units) catch problem {
    fail refuse(problem, from, to)
  }
}

pub fn Table.unit(self, text: Str, input: Input) -> Unit fails Refusal {
  claim if succeeds { identical(result, parse_unit(text, @units.words)) }

  parse_unit(text, @units.words) catch problem { fail Refusal { input, problem } }
}

pub fn Table.factors(self, texts: [Text]) -> List<Factor> fails Refusal {
  claim every Vocabulary.first_word failed problem { fails refusal and refusal.passes_on(problem) }
  claim if succeeds {
    result.size == texts.size
      and every at, text in texts { identical(result[at], parse_factor(text, @units)) }
  }

  texts.map(text => {
    parse_factor(text, @units) catch problem {
      message = "'{text}': {problem.message}"
      fail Refusal { input: :factor, problem: Problem { ..problem, message } }
    }
  })
}

// The refusal for two units that were read, but don't convert. Only a choice of factors can still
// be the office's fault.
fn refuse(take problem: Problem, from: Str, to: Str) -> Refusal {
  // Two measures can read alike, as those of "ppmv CH4" and "mL CH4/L CH4" do.
  if problem.reason is :different_dimension | :different_substance {
    problem.message = "'{unicode.trim(from)}' doesn't fit '{unicode.trim(to)}': {problem.message}"
  }

  Refusal { input: if problem.reason is :several_factors { :factor } else { :entry }, problem }
}
