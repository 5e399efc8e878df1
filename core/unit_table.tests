import ./sample { base, defined, sample_rows, sample_rows_with }

fn size_of(text: Str) -> Text {
  "{parse_unit(text, build_table(sample_rows()).words).size()}"
}

fn with_units(extra: [UnitRow]) -> UnitTable { build_table(sample_rows_with(extra)) }

fn refusal(extra: [UnitRow]) -> Text {
  _ = with_units(extra) catch e {
    return if e.reason is :bad_table { e.message } else { "" }
  }

  "accepted"
}

test "definitions and prefixes build on each other" {
  expect size_of("kWh") == "3600000"
  expect size_of("kilotonnes") == "1000000"
  expect size_of("short ton") == "45359237/50000"
  expect size_of("km2") == "1000000"
  expect size_of("min") == "60"
  expect size_of("million t") == "1000000000"
  expect size_of("per cent") == "1/100"
  expect size_of("kg") == "1"
}

test "a unit takes only the prefixes that it lists" {
  expect size_of(each("mt", "kh", "kkg")) fails Problem { reason: :unknown_word, .. }
}

test "a prefix doesn't hide an ambiguity, and may cause one" {
  expect size_of("kton") fails Problem { reason: :ambiguous, .. }
  words = with_units([defined("knot", ["kt"], "1852 m/h")]).words
  expect parse_unit("kt", words) fails Problem {
    meanings: ["tonne with the prefix kilo", "knot"],
    ..,
  }
}

test "shares of different things are two meanings, even if they're the same size" {
  expect size_of("ppmw") == size_of("ppmv")
  expect size_of("ppm") fails Problem { meanings: ["ppm by mass", "ppm by volume"], .. }
}

test "a row that could give wrong answers is refused, by name" {
  expect refusal([base("stone", "st", "mass")])
    == "unit 'stone': mass already has the base unit 'kg'"
  expect refusal([defined("a", ["a"], "2 b")]) == "unit 'a': 'b' isn't in the unit table"
  expect refusal([defined("a", ["a"], "0 kg")])
    == "unit 'a': expected a number above zero at '0 kg'"
  expect refusal([defined("a", ["a"], "1 t CO2e")])
    == "unit 'a': a definition can't name a substance"
  expect refusal([defined("a", ["a"], each("1 L9", "1 L4/L4"))])
    == "unit 'a': a dimension's power has to be from -9 to 9"
  expect refusal([defined("a", ["a"], "")])
    == "unit 'a': it needs either a dimension or a definition"
  expect refusal([defined("a", [], "1 t")]) == "unit 'a': it needs a spelling"
  expect refusal([defined("a", ["a"], "1 t", ["x"])]) == "unit 'a': there's no prefix named 'x'"

  spelling = each("", "km/h", "km per h", "Per", "of", "(", "t*km")
  expect refusal([defined("a", [spelling], "1 t")]) == "unit 'a': '{spelling}' can't be a spelling"
}

test "only a number or a share has a spelling that starts with 'per'" {
  expect refusal([defined("a", ["Per annum"], "1 per yr")])
    == "unit 'a': 'Per annum' can't start with 'per', so list the rest of it, such as 'annum' for a year"
  expect refusal([defined("a", ["per mille"], each("0.001", "1 g/kg"))]) == "accepted"
  expect refusal([base("a", "person", "people")]) == "accepted"
}

test "a definition can't use a word that a later row makes ambiguous" {
  rows = [defined("convoy", ["convoy"], "3 mi"), defined("nautical mile", ["mi"], "1852 m")]
  expect refusal(rows) == "unit 'convoy': 'mi' could mean mile or nautical mile"
}

test "a later row can't change what a definition says" {
  haul = defined("haul", ["haul"], "3 lb mi")
  expect refusal([haul, defined("other", ["lb mi"], each("2 kg m", "1 J"))])
    == "unit 'haul': '3 lb mi' means something else once the later rows are read"

  // The litre is defined as 0.001 m3.
  expect refusal([defined("cubic metre", ["m3"], "1000 L")]) == "accepted"
  expect refusal([defined("cubic metre", ["m3"], "100 L")]).starts_with("unit 'litre'")
}

test "a prefix can't make a spelling that a row couldn't list" {
  var rows = sample_rows()
  rows.prefixes.push(PrefixRow { name: "pico", spellings: ["p"], size: "1e-12" })
  rows.units.push(defined("a", ["er"], "2", ["pico"]))
  expect build_table(rows) fails Problem { message: "unit 'a': 'per' can't be a spelling", .. }
}

test "a prefix is listed once, with a bare number" {
  var rows = sample_rows()
  (name, size) = each(("kilo", "1024"), ("hecto", "100 kg"), ("hecto", "-100"))
  rows.prefixes.push(PrefixRow { name, spellings: ["x"], size })
  expect build_table(rows) fails Problem { reason: :bad_table, .. }
}
