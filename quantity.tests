import big { Integer, Nat }

import ./core/sample { sample_rows }

const warming = "28 kg CO2e per kg CH4"

fn sample() -> Table { Table(sample_rows()) }

test "a refusal says which argument was at fault" {
  one = Fraction.whole(1)
  expect sample().convert(one, "ton", "kg", []) fails Refusal { input: :entry, .. }
  expect sample().convert(one, "kWh", "kg", []) fails Refusal { input: :entry, .. }
  expect sample().convert(one, "kg", "ton", []) fails Refusal { input: :expected_unit, .. }
  expect sample().convert(one, "kg", "t", ["1 ton/kWh"]) fails Refusal { input: :factor, .. }
  expect sample().convert(one, "t CH4", "t CO2e", [warming, warming]) fails Refusal {
    input: :factor,
    ..,
  }
}

test "there and back is the same fraction" (top: Int, bottom: u32) {
  value = Fraction(Integer.from_int(top), Nat.from_u64(u64(bottom) + 1))
  (from, to) = each(("lb/mi", "g/km"), ("long ton CH4/yr", "g CO2e/min"))
  units = sample()
  there = units.convert(value, from, to, [warming])
  expect units.convert(there.value, to, from, [warming]).value == value
}
