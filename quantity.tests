import big { Integer, Nat }

import ./core/problem { Reason }
import ./core/sample { base, defined, sample_rows_with, substance }
import ./core/unit_table { SubstanceRow, UnitRow }

const warming = "28 kg CO2e per kg CH4"

// The sample table, with any rows added.
fn sample(units: [UnitRow] = [], substances: [SubstanceRow] = []) -> Table {
  Table(sample_rows_with(units, substances)) catch e { panic("the table is refused: {e}") }
}

fn rewritten(entry: Str, expected: Str, factors: [Text] = []) -> Text {
  sample().read_entry(entry, expected, factors).text
}

fn refusal_of(entry: Str, expected: Str, factors: [Text] = []) -> Refusal {
  text = rewritten(entry, expected, factors) catch refusal { return refusal }
  panic("'{entry}' was read as '{text}'")
}

fn reason(entry: Str, expected: Str, factors: [Text] = []) -> Reason {
  refusal_of(entry, expected, factors).problem.reason
}

// Converts a reading back to its original unit.
fn way_back(table: Table, reading: Reading, expected: Str) -> Fraction fails Problem {
  conversion = table.convert(reading.value, expected, reading.original_unit, []) catch refusal {
    fail refusal.problem
  }

  conversion.value
}

test "a refusal says which argument was at fault" {
  one = Fraction.whole(1)
  expect sample().convert(one, "ton", "kg", []) fails Refusal { input: :entry, .. }
  expect sample().convert(one, "kWh", "kg", []) fails Refusal { input: :entry, .. }
  expect sample().convert(one, "kg", "ton", []) fails Refusal { input: :expected_unit, .. }
  expect sample().convert(one, "kg", "t", ["1 ton/kWh"]) fails Refusal { input: :factor, .. }
  expect sample().convert(one, "t CH4", "t CO2e", [warming, warming]) fails Refusal {
    input: :factor,
    ..,
  }
}

test "there and back is the same fraction" (top: Int, bottom: u32) {
  value = Fraction(Integer.from_int(top), Nat.from_u64(u64(bottom) + 1))
  (from, to) = each(("lb/mi", "g/km"), ("long ton CH4/yr", "g CO2e/min"))
  table = sample()
  there = table.convert(value, from, to, [warming])
  expect table.convert(there.value, to, from, [warming]).value == value
}

test "an entry is rewritten in the report's unit" {
  reading = sample().read_entry(" 1.2 kt CO2e\n", "t CO2e", [])
  expect reading.value == Fraction.whole(1200) and not reading.is_rounded
  expect reading.number == "1200" and reading.text == "1200 t CO2e"
  expect "{reading.original} {reading.original_unit}" == "6/5 kt CO2e"
}

test "the text is as precise as the entry, and the value is exact" {
  reading = sample().read_entry("340 gCO₂e per kWh", "kg CO2e per GJ", [])
  expect reading.text == "94.4 kg CO2e per GJ" and reading.is_rounded
  expect "{reading.value}" == "850/9"

  expect rewritten("340 g", "kg") == "0.340 kg"
  expect rewritten("3 kWh", "MJ") == "11 MJ"
  expect rewritten("3.00 kWh", "MJ") == "10.80 MJ"
  expect rewritten("1.2 million short ton", "kt") == "1090 kt"
  expect rewritten("1.5e3 lb", "t") == "0.68 t"
  expect rewritten("-0.25 t CH4", "t CO2e", [warming]) == "-7.0 t CO2e"
  expect rewritten("0 kg", "t") == "0.000 t"
}

test "ton is ambiguous, with each of its meanings" {
  meanings: List<Text> = ["tonne", "short ton", "long ton"]
  refusal = refusal_of(each("5 ton", "5 ton CO2e", "5 g/ton", "5 ton-km"), "t CO2e")
  expect refusal.problem.reason == :ambiguous and refusal.problem.word == "ton"
  expect refusal.problem.meanings == meanings
}

test "an ambiguous word is reported from any argument, even with a label joined on" {
  (entry, expected, factor, input) = each(
    ("5 g/tonCH4", "t CO2e", warming, Input.entry),
    ("5 t", "g/tonCH4", warming, Input.expected_unit),
    ("5 t", "t", "28 t CO2e/tonCH4", Input.factor),
  )
  refusal = refusal_of(entry, expected, [factor])
  expect refusal.input == input
    and refusal.problem.reason == :ambiguous
    and refusal.problem.word == "tonCH4"
  expect refusal.problem.meanings.join(", ")
    == "tonne of methane, short ton of methane, long ton of methane"
}

test "a listed substance isn't also a unit joined to another substance" {
  table = sample(substances: ["ethane", "oil", "soil"].map(name => substance(name, name)))
  expect table.read_entry(each("5 t methane", "5 tmethane"), "kg CH4", []).text == "5000 kg CH4"
  expect table.read_entry("5 t", "kg soil", []).original_unit == "t soil"
}

test "an entry that's more or less than one quantity is refused" {
  expect reason(each("", "n/a", "about 5 t", "<5 t", "1,5 t", "1/2 t", "1 / 2 t"), "t")
    == :bad_number
  expect reason(each("5", "5-10 t", "5 t 300 kg", "10³ t", "5 t/2023"), "t") == :bad_unit
  expect reason(each("5 t approx", "5 to 10 t", "5 Tonez", "5 t, 6 t"), "t") == :unknown_word
  expect reason("5 kWh", "t") == :different_dimension
  expect reason("5 t CH4", "t CO2e") == :different_substance
}

test "only an entry has a limit on its length" {
  expect rewritten("5 t".pad_end(1000), "kg".pad_end(2000), [warming.pad_end(2000)]) == "5000 kg"
  expect reason(each("5 t", "5 ton", "5 parsec", "").pad_end(1001), "kg") == :too_long
  expect reason("5 t" + "\u{a0}".repeat(499), "kg") == :too_long
  expect reason("5 t".pad_end(1001), "parsec") == :unknown_word
  expect sample().convert(Fraction.whole(5), "t".pad_end(2001), "kg", []).value
    == Fraction.whole(5000)
}

test "a range or a footnote isn't read as a power of a number" {
  expect reason(each("2 million-3 million t", "2 million–3 million t", "2 million² t"), "t")
    == :bad_unit
  expect reason(each("5 %-6 %", "12 %²"), "%") == :bad_unit
  expect rewritten("2 t per million", "g") == "2 g"
}

test "a word that's just a number takes no power, however or wherever it's written" {
  digit = each(1..10)
  raised = "⁰¹²³⁴⁵⁶⁷⁸⁹".char_list()[digit]
  power = each("{digit}", "^{digit}", "-{digit}", "^-{digit}", "{raised}", "⁻{raised}")
  word = each("million", "%", "per cent") + power
  unit = each("{word}", "{word} CH4", "({word})/yr", "t/{word}")
  expect reason("2 {unit}", "t") == :bad_unit
  expect reason("2 t", unit) == :bad_unit
  expect reason("2 t", "t", ["2 {unit}"]) == :bad_unit
}

test "a range isn't read as a power of its first unit" {
  expect reason(each("500 g-1 kg CO2e", "500 g–1 kg"), "kg CO2e/kg steel") == :bad_unit
  expect reason("5 ppmv-6 ppmv m", "ppmv m") == :bad_unit
  expect rewritten("500 g CO2e kg-1", "kg CO2e/kg steel") == "0.500 kg CO2e/kg steel"
  expect rewritten("5 W m-2 ppmv-1", "W/m2/ppmv") == "5 W/m2/ppmv"
  expect rewritten("5 g/km", "km-1 kg") == "0.005 km-1 kg"
}

test "a number that's said twice isn't applied twice" {
  expect reason(each("45 per cent (%)", "45% %", "5%/6%"), "%") == :bad_unit
  expect reason("1.2 million (million) t", "t") == :bad_unit
  expect reason(each("5 ppmv (ppmv) m", "5 ppmv² m"), "ppmv m") == :bad_unit
  expect rewritten("2 million t per million km", "t/km") == "2 t/km"
  expect rewritten("5 % per million t", "%/kt") == "0.005 %/kt"
}

test "an entry with no label is taken to answer the question, and a step says so" {
  reading = sample().read_entry("340 g per kWh", "t CO2e/MWh", [warming])
  expect reading.text == "0.340 t CO2e/MWh" and reading.original_unit == "g CO2e/kWh"
  expect reading.steps.map(step => step.kind)
    == [:assume_substance, :to_base_units, :from_base_units]
  expect reading.steps[0].explanation.starts_with("'g/kWh' is taken as 'g CO2e/kWh'")
}

test "each side's label is filled in by itself" {
  expect rewritten(each("1.85 t/t", "1.85 t CO2e/t", "1.85 t/t steel"), "kg CO2e/t steel")
    == "1850 kg CO2e/t steel"
  expect rewritten("2 g CH4/kWh", "kg CO2e/MWh electricity", [warming])
    == "60 kg CO2e/MWh electricity"
}

test "a label is only filled in from the one part of the expected unit that matches" {
  expect reason("5 t t", "t CO2e t steel") == :different_substance
  expect reason("5 t CO2e t", "t CO2e t steel") == :different_substance
  expect rewritten("5 t CO2e km", "t CO2e km steel") == "5 t CO2e km steel"
  expect sample().read_entry("5 t/t", "t/t", []).steps[0].kind == :to_base_units
}

test "a label that was written is never replaced or dropped" {
  expect reason("5 t CO2", "t CO2e", [warming]) == :different_substance
  expect reason("5 t CH4", "t") == :different_substance
  expect reason("5 t steel/t CO2e", "t CO2e/t steel") == :different_substance
  expect reason("340 g/kWh CO2e", "g CO2e/kWh") == :different_substance
}

test "a label isn't moved to where it was expected" {
  expect reason("5 t/yr CO2e", "t CO2e/yr") == :different_substance
  expect reason("1.9 ppmv CH4", "mL CH4/m3") == :different_substance
}

test "the point is the only decimal mark" {
  expect rewritten("1.200 t", "kg") == "1200 kg"
  expect rewritten("1,200 kg", "t") == "1.200 t"
}

test "a label isn't taken from a factor" {
  expect reason("500 L", "t CO2e", ["2.68 kg CO2e/L diesel"]) == :different_dimension
  expect rewritten("500 kWh", "t CO2e", ["0.2 kg CO2e/kWh"]) == "0.1000 t CO2e"
}

test "an entry that could be the answer, or what a factor is for, is refused" {
  expect reason("5 t", "t CO2e", ["0.5 t CO2e per t"]) == :unclear_substance
}

test "the original unit reads back, even where its usual text would mean something else" {
  table = sample(
    units: [
      defined("tonne of diesel equivalent", ["t diesel"], "42.6 GJ"),
      defined("floor area", ["mi²"], "2 m2"),
      defined("trip", ["100 km"], "3 h"),
      defined("week", ["7"], "168 h"),
      base("coulomb", "C", "charge"),
    ],
    substances: [substance("carbon", "C")],
  )
  (entry, expected, original_unit) = each(
    ("5 t-diesel", "kg diesel", "t·diesel"),
    ("5 t", "kg diesel", "t·diesel"),
    ("5 tC/h", "kgC/h", "tC/h"),
    ("5 t", "kgC", "tC"),
    ("5 t mi-2", "kg/m2", "t/mi·mi"),
    ("5 L/100km", "L/m", "L/(100) km"),
    ("5 L per 2 (100 km)", "L/h", "L/(2) 100 km"),
    ("5 L/100km·h", "L/m h", "L/(100) km·h"),
    ("5 L/75km", "L/m", "L/75km"),
    ("5 kt diesel/10 km2", "kg diesel/m2", "kt diesel/10 km^2"),
  )
  reading = table.read_entry(entry, expected, [])
  expect reading.original_unit == original_unit
  expect way_back(table, reading, expected) == Fraction.whole(5)
}

test "an original unit that the table can't spell is ambiguous, and isn't misread" {
  table = sample(
    units: [base("coulomb", "C", "charge"), defined("other", ["tC"], "2 h")],
    substances: [substance("carbon", "C")],
  )
  reading = table.read_entry("5 t", "kgC", [])
  expect reading.text == "5000 kgC"
  expect way_back(table, reading, "kgC") fails Problem { reason: :ambiguous, word: "tC", .. }
}

test "an original unit whose count the table can't spell is refused, and isn't misread" {
  table = sample(units: [defined("trip", ["100 km", "2)"], "3 km")])
  reading = table.read_entry("6 L per 2 (100 km)", "L/km", [])
  expect reading.value == Fraction.whole(1)
  expect way_back(table, reading, "L/km") fails Problem { reason: :bad_unit, .. }
}

test "an original unit isn't written as the name of another substance" {
  table = sample(
    units: [base("newton", "N", "force"), defined("tonne", ["T"], "1 t")],
    substances: [substance("nitrogen", "N"), substance("total nitrogen", "TN")],
  )
  (entry, expected) = each(("5 T", "kgN"), ("5 km T", "km kgN"))
  reading = table.read_entry(entry, expected, [])
  expect way_back(table, reading, expected) fails Problem { reason: :ambiguous, word: "N", .. }
}

test "however a label collides with other words, the way back is exact or ambiguous" {
  var units = List<UnitRow>(), substances: List<SubstanceRow> = [substance("carbon", "C")]
  for spelling in ["C", "tC", "t C"] {
    if each(false, true) { units.push(defined("other", [spelling], "2 h")) }
    if spelling != "C" and each(false, true) { substances.push(substance("other", spelling)) }
  }

  table = sample(units, substances)
  (entry, expected) = each(("5 t", "kgC"), ("5 km t", "m kgC"), ("5 J/10 t2", "J/kg kgC"))
  reading = table.read_entry(entry, expected, [])
  back = way_back(table, reading, expected) catch problem {
    expect problem.reason == :ambiguous and table.units.words.is_ambiguous("C")
    return
  }

  expect back == Fraction.whole(5)
}

test "an entry's words are read whatever their capitals" {
  (entry, own, expected) = each(
    ("900 KWH", "900 kWh", "MJ"),
    ("5 T", "5 t", "kg CO2e"),
    ("1.2 Kilotonnes CO₂E", "1.2 kilotonnes CO2e", "t CO2e"),
    ("5 Short Ton OF Co2-EQ", "5 short ton of CO2-eq", "t CO2e"),
    ("62 GCH4 PER Tonne-KM", "62 gCH4 per tonne-km", "kg CO2e/t km"),
    ("8 l Diesel/100KM", "8 L diesel/100km", "L diesel/km"),
    ("3 KG M⁻³", "3 kg m-3", "g/L"),
    ("45 Per Cent", "45 per cent", "%"),
  )
  expect sample().read_entry(entry, expected, [warming])
    == sample().read_entry(own, expected, [warming])
}

test "the office's texts keep to the table's capitals" {
  one = Fraction.whole(1)
  expect rewritten("5 T", "KG") fails Refusal { input: :expected_unit, .. }
  expect rewritten("5 T", "kg", ["28 kg co2e/kg CH4"]) fails Refusal { input: :factor, .. }
  expect sample().convert(one, "T", "kg", []) fails Refusal { input: :entry, .. }
  expect sample().convert(one, "t", "KG", []) fails Refusal { input: :expected_unit, .. }

  rows = sample_rows_with([defined("stone", ["st"], "14 LB")])
  expect Table(rows) fails Problem { reason: :bad_table, word: "LB", .. }
}

test "a longer spelling in other capitals wins over a word that's exact" {
  table = sample(units: [defined("short ton", ["ton (US)"], "2000 lb")])
  expect table.read_entry("5 ton (us)", "lb", []).original_unit == "ton (US)"
  expect table.read_entry("5 t CO2-EQ", "t CO2e", []).original_unit == "t CO2-eq"
}

test "words that can all be read as written aren't replaced by a longer spelling" {
  table = sample(
    units: [
      defined("tonne of coal equivalent", ["t coal"], "29.3 GJ"),
      defined("floor area", ["M2"], "3 m2"),
      base("cent", "cent", "money"),
    ],
    substances: [substance("coal", "Coal"), substance("coal gas", "Coal gas")],
  )
  (entry, unit) = each(
    ("5 t Coal", "t Coal"),
    ("5 t Coal/YR", "t Coal/yr"),
    ("5 t Coal gas/YR", "t Coal gas/yr"),
    ("5 t Coal GAS", "t Coal gas"),
    ("5 t COAL", "t coal"),
    ("5 KG/m2", "kg/m^2"),
    ("5 KG Per cent", "kg/cent"),
  )
  expect table.read_entry(entry, unit, []).original_unit == unit
  expect table.read_entry("5 t Coal", "GJ", []) fails Refusal {
    problem: Problem { reason: :different_dimension, .. },
    ..,
  }
}

test "other capitals don't get an entry past a check" {
  expect reason(each("5 TON", "5 Ton CO2e", "5 G/TONCH4", "5 PPM"), "t") == :ambiguous
  expect reason(each("500 G-1 KG", "2 Million-3 Million T", "2 Million (MILLION) T"), "t")
    == :bad_unit
  expect reason("5 T".pad_end(1001), "t") == :too_long
}

test "a refusal quotes the entry in the supplier's capitals" {
  (entry, message) = each(
    ("5 T ch4", "'T ch4' doesn't fit 't CO2e': no factor converts mass of methane into"),
    ("5 T Tonez", "'Tonez' isn't in the unit table"),
    ("5 T Diesel2", "'Diesel2' isn't in the unit table"),
    ("5 TON", "'TON' could mean tonne or short ton or long ton"),
    ("5 KM^0 KG", "expected a power from 1 to 9 at '^0 KG'"),
    ("5 T CO2E Diesel", "'Diesel' has to follow a unit"),
    ("5 MILLION2 T", "'MILLION' is just a number, so it can't have a power"),
    ("5 % PER CENT", "'PER CENT' would be applied more than once"),
    ("5 T/PER CENT", "'PER CENT' has to be the only unit above the line"),
    ("5M T", "'M' could be a million or a length, so write 'million', or put the length last"),
    ("5 Million TONNES", "'Million·TONNES' could be 'million·tonnes CO2e', or what a factor is"),
    ("5 million tonnes", "'million·tonnes' could be 'million·tonnes CO2e', or what a factor is"),
  )
  refusal = refusal_of(entry, "t CO2e", ["0.5 t CO2e per t"])
  expect refusal.input == :entry and refusal.problem.message.first_bytes(message.size) == message
}
