import ./number { read_number }
import ./sample { sample_rows }
import ./unit_table { build_table }

fn converted(value: Str, from: Str, to: Str, factors: [Text] = []) -> Conversion {
  units = build_table(sample_rows())
  convert(
    read_number(value).0.value,
    parse_unit(from, units.words),
    parse_unit(to, units.words),
    factors.map(factor => parse_factor(factor, units)),
    units,
  )
}

fn value_of(value: Str, from: Str, to: Str, factors: [Text] = []) -> Text {
  "{converted(value, from, to, factors).value}"
}

fn shown(step: Step) -> Text {
  "{step.explanation}: ×{step.multiplier} = {step.value} {step.unit}"
}

const warming = "28 kg CO2e per kg CH4"
const burning = "2.68 kg CO2e/L diesel"

test "units of one kind convert exactly" {
  expect value_of("1.2", "kt CO2e", "t CO2e") == "1200"
  expect value_of("340", "g/kWh", "kg/GJ") == "850/9"
  expect value_of("-1", "short ton", "lb") == "-2000"
  expect value_of("8766", "kWh/yr", "kW") == "1"
  expect value_of("6.5", "L/100 km", "mL/km") == "65"
  expect value_of("2", "million t methane", "Mt CH4") == "2"
}

test "different dimensions are refused" {
  (from, to) =
    each(("t", "kWh"), ("kW", "kWh"), ("g/kWh", "kWh/g"), ("g/kg", "mL/L"), ("t CO2e", "t CO2e/yr"))
  expect converted("1", from, to) fails Problem { reason: :different_dimension, .. }
}

test "a unit that's defined as a share is still that share" {
  expect value_of("5", "ppmw", "g/t") == "5"
  expect value_of("5", "ppmv/h", "mL/L/h") == "1/200"
  expect value_of("5", "ppmw t", "g") == "5"
  expect converted("5", "ppmw", each("ppmv", "mL/L", "%")) fails Problem {
    reason: :different_dimension,
    ..,
  }
}

test "different substances are refused" {
  (from, to) = each(
    ("t CH4", "t CO2e"),
    ("t CO2", "t CO2e"),
    ("t CH4", "t"),
    ("t", "t CH4"),
    ("% CH4", "% CO2"),
    ("g CH4/t CH4", "g CO2/t CO2"),
  )
  expect converted("1", from, to) fails Problem { reason: :different_substance, .. }
}

test "a supplied factor is used either way round, and inside a ratio" {
  factors: List<Text> = [warming, burning]
  expect value_of("2", "t CH4", "t CO2e", factors) == "56"
  expect value_of("56", "t CO2e", "t CH4", factors) == "2"
  expect value_of("5", "L diesel/100 km", "g CO2e/km", factors) == "134"
  expect value_of("2.68", "km/L diesel", "km/kg CO2e", factors) == "1"
  expect value_of("1", "t CO2e", "kg CO2e", factors) == "1000"
}

test "a factor for something else is no help, and nor are two that don't link" {
  expect converted("1", "t CO2", "t CO2e", [warming]) fails Problem {
    reason: :different_substance,
    ..,
  }

  expect converted("1", "L", "t CO2e", [burning]) fails Problem { reason: :different_dimension, .. }
  expect converted("1", "L diesel", "t CH4", [warming, burning]) fails Problem {
    reason: :different_dimension,
    ..,
  }
}

test "a factor that holds a share is only for what it's a share of" {
  leak: List<Text> = ["3 g CH4/t CH4 per yr"]
  expect value_of("5", "t CH4 yr", "g CH4", leak) == "15"
  expect value_of("15", "g CH4", "t CH4 yr", leak) == "5"
  expect value_of("500", "t km", "kg", ["62 g/t km"]) == "31"

  (from, to, factor) = each(
    ("t CO2 yr", "t CO2", "3 g CH4/t CH4 per yr"),
    ("t h", "t", "2 mL/L per h"),
    ("h", "%", "2 ppmv/h"),
    ("%", "km", "62 g/t km"),
  )
  expect converted("1", from, to, [factor]) fails Problem { reason: :different_dimension, .. }
}

test "a factor doesn't change a share that it has nothing to do with" {
  expect value_of("1", "ppmw h", "g J/t", ["2 W"]) == "7200"
  expect converted("1", "ppmw h", each("ppmv J", "% J"), ["2 W"]) fails Problem {
    reason: :different_dimension,
    ..,
  }
}

test "neither of two factors that fit is picked" {
  other = each("25 t CO2e/t CH4", "1/25 t CH4/t CO2e")
  expect converted("1", "t CH4", "t CO2e", [warming, other]) fails Problem {
    reason: :several_factors,
    ..,
  }
}

test "a factor that could be a fraction or a count is refused" {
  expect converted("100", "t CH4 yr", "t CH4", [
    each("2/100 yr", "2/100 million/yr"),
  ]) fails Problem { reason: :bad_number, .. }

  expect value_of("100", "t CH4 yr", "t CH4", [each("2 per 100 yr", "2/100 per yr")]) == "2"
  expect value_of("16", "t CH4", "t CO2", ["44/16 t CO2/t CH4"]) == "44"
}

test "a factor of zero is refused, since there'd be no way back" {
  expect converted("1", "kWh", "t CO2e", ["0 kg CO2e/kWh"]) fails Problem {
    reason: :bad_number,
    ..,
  }
}

test "the steps show where each multiplier comes from" {
  expect converted("5", "g CH4/kWh", "t CO2e/GWh", [warming]).steps.map(shown) == [
    "1 g = 1/1000 kg, 1 kWh = 3600000 J: ×1/3600000000 = 1/720000000 kg of methane per J",
    "multiplied by 28 kg CO2e per kg CH4: ×28 = 7/180000000 kg of CO2e per J",
    "1 t = 1000 kg, 1 GWh = 3600000000000 J: ×3600000000 = 140 t CO2e/GWh",
  ]
}

const density = "0.84 kg diesel/L diesel"
const mileage = "8 L diesel/100 km"

test "factors are chained where no single one fits, in either direction" {
  factors: List<Text> = each([density, burning, mileage], [mileage, burning, density])
  expect value_of("10.5", "t diesel", "t CO2e", factors) == "67/2"
  expect value_of("33.5", "t CO2e", "t diesel", factors) == "21/2"
  expect value_of("100", "km/h", "kg CO2e/h", factors) == "536/25"
  expect value_of("1", "J/km", "J/g diesel", factors) == "5/336"
}

test "a chain's steps each give the unit so far" {
  expect converted("21", "t diesel/s", "t CO2e/s", [burning, density]).steps[1..3].map(shown) == [
    "divided by 0.84 kg diesel/L diesel: ×1/840 = 25 m^3 of diesel per s",
    "multiplied by 2.68 kg CO2e/L diesel: ×2680 = 67000 kg of CO2e per s",
  ]
}

test "only a factor about one substance is turned over to make a link" {
  expect value_of("6", "L diesel", "J diesel", ["2 kg diesel/L diesel", "3 kg diesel/J diesel"])
    == "4"
  expect value_of("6", "L CH4", "J CH4", ["2 kg CH4/L CH4", "3 kg methane/J CH4"]) == "4"
  (to, other) =
    each(("kWh", "0.2 kg CO2e/kWh"), ("kWh CO2e km steel", "0.2 kg CO2e/kWh CO2e km steel"))
  expect converted("1", "L diesel", to, [burning, other]) fails Problem {
    reason: :different_dimension,
    ..,
  }

  expect converted("1", "L", "J", ["2 kg/L", "3 kg/J"]) fails Problem {
    reason: :different_dimension,
    ..,
  }
}

test "a link needs the whole side, with its share" {
  expect value_of("1", "h", "J", ["2 ppmv/h", "3 J/ppmv"]) == "6"
  expect value_of("1", "h", "J", ["2 % CH4/h", "3 J/% CH4"]) == "6"
  (first, second) = each(
    ("2 ppmv/h", "3 J/ppmw"),
    ("2 t km/h", "3 J/t"),
    ("2 %/h", "3 J/%"),
    ("2 L/h", "3 J/L diesel"),
  )
  expect converted("1", "h", "J", [first, second]) fails Problem {
    reason: :different_dimension,
    ..,
  }
}

test "a chain that comes to a share is only for what it's a share of" {
  factors: List<Text> = ["2 J/t CH4 yr", "3 g CH4/J"]
  expect value_of("5", "t CH4 yr", "g CH4", factors) == "30"
  expect converted("5", "t CO2 yr", "t CO2", factors) fails Problem {
    reason: :different_dimension,
    ..,
  }
}

test "a chain is the same from either end, but a factor that's listed twice makes two" {
  heat = "36 MJ diesel/L diesel"
  expect value_of("0.84", "kg diesel", "MJ diesel", [density, heat]) == "36"
  expect converted("1", "kg diesel", "MJ diesel", [density, heat, heat]) fails Problem {
    reason: :several_factors,
    message: "more than one chain of factors fits: '0.84 kg diesel/L diesel' then '36 MJ diesel/L diesel', and '0.84 kg diesel/L diesel' then '36 MJ diesel/L diesel'",
    ..,
  }
}

test "a chain starts from the end that the entry has, above or below its line" {
  (from, to, first, between) = each(
    ("J/km", "J/kg CO2e", "divided by {mileage}", "J per m^3 of diesel"),
    ("J/kg CO2e", "J/km", "multiplied by {burning}", "J per m^3 of diesel"),
    ("L/kg CO2e", "L/km", "multiplied by {burning}", "m^3 per m^3 of diesel"),
    ("km/L", "kg CO2e/L", "multiplied by {mileage}", "m^3 of diesel per m^3"),
    ("kg CO2e/t CO2e", "kg CO2e/km", "multiplied by {burning}", "kg of CO2e per m^3 of diesel"),
    ("kg CO2e/t CO2e", "km/t CO2e", "divided by {burning}", "m^3 of diesel per kg of CO2e"),
    ("W/kg CO2e", "J/km h", "multiplied by {burning}", "J per s × m^3 of diesel"),
    ("h", "kg CO2e h/km", "multiplied by {mileage}", "m^3 of diesel × s per m"),
  )
  step = converted("1", from, to, [mileage, burning]).steps[1]
  expect step.explanation == first and step.unit == between
}
