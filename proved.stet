// The rules of NOTES.md that are about whole calls. This file is only here for its proofs.

import ./core/conversion { scaling_reverses }
import ./core/fraction { Fraction }
import ./core/route { find_route, route_reverses }
import ./quantity { Table }

// Converts a value, and then converts the answer back. If the first call succeeds then so does the
// second, and it gives the very same numerator and denominator.
pub fn there_and_back(
  units: Table,
  value: Fraction,
  from: Str,
  to: Str,
  factors: [Text],
) -> Fraction? {
  proved require value.is_in_lowest_terms()
  claim succeeds and (result is none or result == value)

  there = units.convert(value, from, to, factors) catch _ { return none }
  spec source = units.unit(from, :entry)
  spec target = units.unit(to, :expected_unit)
  spec supplied = units.factors(factors)
  proof route_reverses(source.measure(), target.measure(), supplied)

  back = units.convert(there.value, to, from, factors)
  proof scaling_reverses(
    value,
    there.value,
    back.value,
    source.size(),
    find_route(source.measure(), target.measure(), supplied).multiplier(supplied),
    find_route(target.measure(), source.measure(), supplied).multiplier(supplied),
    target.size(),
  )
  back.value
}
