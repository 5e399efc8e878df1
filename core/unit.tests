import ./measure { Exponent }
import ./vocabulary { Meaning }

fn sample_words() -> Vocabulary {
  var words = Vocabulary()
  units = [("g", "mass", 1), ("t", "mass", 1_000_000), ("km", "length", 1000), ("h", "time", 3600)]
  for (spelling, dimension, size) in units {
    dimensions = Map<Text, Exponent>.of_pairs([(dimension, Exponent { power: 1 })])
    unit = NamedUnit { name: spelling, spelling, size: Fraction.whole(size), dimensions }
    words.add(spelling, :unit(unit))
  }

  for spelling in ["CO2e", "CO", "steel"] {
    words.add(spelling, :label(Label { substance: spelling, spelling }))
  }

  words
}

fn parsed(text: Str) -> Unit { parse_unit(text, sample_words()) }

test "a ratio can be written in many ways" {
  text = each(
    "g CO2e per t km",
    "gCO2e/t.km",
    "g-CO₂e / (t·km)",
    "g of CO2e Per t-km",
    "g (CO2e)/t*km",
    "g CO2e t-1 km⁻¹",
    "g CO2e t^-1 km^-1",
  )
  unit = parsed(text)
  expect "{unit}" == "g CO2e/t·km"
  expect "{unit.measure()}" == "mass of CO2e per mass × length"
  expect "{unit.size()}" == "1/1000000000"
}

test "powers and counts scale a unit" {
  expect "{parsed(each("km2", "km^2", "km²", "km km")).size()}" == "1000000"
  expect "{parsed(each("t/100 km", "t per 100km", "t/(100 km)")).size()}" == "10"
  expect "{parsed("t per 1,000 km per h").size()}" == "1/3600"
}

test "a label covers the units since the last label" {
  expect "{parsed("t steel km").measure()}" == "mass of steel × length"
  expect "{parsed("t km steel").measure()}" == "mass of steel × length of steel"
  expect "{parsed("g/t steel/h").measure()}" == "mass per mass of steel × time"
}

test "a unit that isn't well formed is refused" {
  expect parsed(each("", "g/", "g//t", "g*", "*g", "g**t", "g of", "g of t", "()")) fails Problem {
    reason: :bad_unit,
    ..,
  }

  expect parsed(each("CO2e", "g CO2e steel", "g/steel", "g/100 steel")) fails Problem {
    reason: :bad_unit,
    ..,
  }

  expect parsed(each("g/(t/h)", "(g", "g)", ")g(")) fails Problem { reason: :bad_unit, .. }
  expect parsed(each("km0", "km23", "km^", "km^x", "km^2g", "g/h-1")) fails Problem {
    reason: :bad_unit,
    ..,
  }
}

test "a stray number, such as a year or the end of a range, is refused" {
  expect parsed(each("t/2023", "t 2023", "-20 t", "100 t", "t/km 100", "t/2 3 km")) fails Problem {
    reason: :bad_unit,
    ..,
  }

  expect parsed("t/0 km") fails Problem { reason: :bad_number, .. }
}

test "an unknown word is named" {
  expect parsed("t CO2/h") fails Problem { reason: :unknown_word, word: "CO2", .. }
  expect parsed("t HFC-134a") fails Problem { reason: :unknown_word, word: "HFC-134a", .. }
  expect parsed("t (estimated)") fails Problem { reason: :unknown_word, word: "estimated", .. }
}

const pieces: List<Text> = [
  "g ", "t ", "km", "h ", "CO2e ", "steel ", "t", "/", "per ", "2 ", "-1 ", "100 ", "(", ")", "·",
  "of ",
]

test "a unit's text reads back as the same unit" (choices: List<u8>) {
  text = "g " + choices.first_items(6).map(choice => pieces[choice % 16]).join("")
  unit = parsed(text) catch _ { return }
  again = parsed("{unit}")
  expect again.size() == unit.size() and again.measure().is_same_as(unit.measure())
}

test "any text is read or refused, without a panic" (text: Text) {
  _ = parsed(text) catch _ { return }
}

test "each side of the line has its own measure" {
  unit = parsed(each("g CO2e/t steel/100 km", "g CO2e t-1 steel km-1"))
  expect unit.side(is_below: false).is_same_as(parsed("t CO2e").measure())
  expect unit.side(is_below: true).is_same_as(parsed("g steel km").measure())
}
