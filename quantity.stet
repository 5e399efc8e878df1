// Reads quantities from suppliers' returns, and rewrites them in a report's units.

import ./core/conversion { Conversion, convert, parse_factor }
import ./core/fraction { Fraction }
import ./core/problem { Problem }
import ./core/route { Factor }
import ./core/unit { Unit, parse_unit }
import ./core/unit_table { Rows, UnitTable, build_table }

// Which argument was at fault. Only the entry is for a supplier to mend.
pub type Input = entry | expected_unit | factor

pub data Refusal { input: Input, problem: Problem }

// A unit table that has been checked. It never changes, so calls may share it.
pub type Table { pub readonly units: UnitTable }

export fn Table.new(rows: Rows) -> Table fails Problem { Table { units: build_table(rows) } }

// Converts an exact value. A factor, such as "28 kg CO2e per kg CH4", is used if the units measure
// different things and it's the only one that connects them. Here `from` counts as the entry.
export fn Table.convert(self, value: Fraction, from: Str, to: Str, factors: [Text]) -> Conversion
    fails Refusal {
  to_unit = @unit(to, :expected_unit)
  supplied = @factors(factors)
  from_unit = @unit(from, :entry)
  convert(value, from_unit, to_unit, supplied, @units) catch problem { fail blame(problem) }
}

pub fn Table.unit(self, text: Str, input: Input) -> Unit fails Refusal {
  parse_unit(text, @units.words) catch problem { fail Refusal { input, problem } }
}

pub fn Table.factors(self, texts: [Text]) -> List<Factor> fails Refusal {
  texts.map(text => {
    parse_factor(text, @units) catch problem {
      message = "factor '{text}': {problem.message}"
      fail Refusal { input: :factor, problem: Problem { ..problem, message } }
    }
  })
}

// Says whose fault it is that well-formed units can't be converted.
fn blame(problem: Problem) -> Refusal {
  Refusal { input: if problem.reason is :several_factors { :factor } else { :entry }, problem }
}
