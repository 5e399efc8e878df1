fn mass(name: Str, spelling: Str, grams: Int) -> Meaning {
  dimensions = Map<Text, Exponent>.of_pairs([("mass", Exponent { power: 1 })])
  :unit(NamedUnit { name, spelling, size: Fraction.whole(grams), dimensions })
}

pub fn sample_words() -> Vocabulary {
  var words = Vocabulary()
  words.add("g", mass("gram", "g", 1))
  words.add("t", mass("tonne", "t", 1_000_000))
  words.add("ton", mass("tonne", "ton", 1_000_000))
  words.add("ton", mass("short ton", "ton", 907_185))
  words.add("ton (US)", mass("short ton", "ton (US)", 907_185))
  for spelling in ["CO2e", "CO2-eq"] {
    words.add(spelling, :label(Label { substance: "CO2e", spelling }))
  }

  words.add("CO", :label(Label { substance: "CO", spelling: "CO" }))
  words
}

fn first_name(text: Str) -> Text? {
  sample_words().first_word(text).map(word => word.meaning.name())
}

test "the longest word wins" {
  expect first_name("t/yr") == "tonne"
  expect first_name("ton (US) CO2e") == "short ton"
  expect first_name("CO2-eq") == "CO2e"
  expect first_name("gCO2e/kWh") == "gram of CO2e"
}

test "the start of an unknown word isn't a word" {
  expect first_name(each("tonnage", "T", "gCH4", "g2x", "té", "")) is none
}

test "a word with several meanings is ambiguous, even with a label joined on" {
  expect first_name("ton CO2e") fails Problem { word: "ton", meanings: ["tonne", "short ton"], .. }
  expect first_name("tonCO2e") fails Problem {
    meanings: ["tonne of CO2e", "short ton of CO2e"],
    ..,
  }
}

test "a word that's both a unit and a label is ambiguous" {
  var words = sample_words()
  words.add("g", :label(Label { substance: "gas", spelling: "g" }))
  expect words.look_up("g") fails Problem { reason: :ambiguous, meanings: ["gram", "gas"], .. }
}

test "listing the same unit twice doesn't make it ambiguous" {
  var words = sample_words()
  words.add("t", mass("megagram", "t", 1_000_000))
  expect words.look_up("t")?.name() == "tonne"
}

fn add_label(edit words: Vocabulary, substance: Str, spelling: Str) {
  words.add(spelling, :label(Label { substance, spelling }))
}

test "a listed or joined word is found in any capitals, with the table's spelling" {
  (word, spelling) = each(("T", "t"), ("TON (us)", "ton (US)"), ("co", "CO"), ("Gco2E", "gCO2e"))
  expect sample_words().look_up_in_any_capitals(word)?.text() == spelling
  expect sample_words().longest_in_any_capitals("{word}/yr") == word.size
  expect sample_words().longest_in_any_capitals("{word}x") == if word.has(' ') { 3 } else { 0 }
}

test "only the capitals of A to Z are overlooked" {
  var words = sample_words()
  add_label(edit words, "oil", "kölÖ")
  expect words.look_up_in_any_capitals("KöLÖ")?.text() == "kölÖ"
  expect words.look_up_in_any_capitals(each("KÖLÖ", "kölö", "\u{212a}ölÖ", "")) is none
}

test "a word that matches several meanings is ambiguous, and they're in the table's order" {
  var words = sample_words()
  words.add("Ton", mass("refrigeration ton", "Ton", 5))
  words.add("ton", mass("long ton", "ton", 1_016_047))
  expect words.look_up_in_any_capitals("TON") fails Problem {
    reason: :ambiguous,
    word: "TON",
    meanings: ["tonne", "short ton", "refrigeration ton", "long ton"],
    ..,
  }

  add_label(edit words, "cobalt", "Co")
  expect words.look_up_in_any_capitals("GCO") fails Problem {
    meanings: ["gram of CO", "gram of cobalt"],
    ..,
  }
}

test "spellings of one thing aren't ambiguous, and the first is used" {
  var words = sample_words()
  words.add("Mg", mass("megagram", "Mg", 1_000_000))
  words.add("MG", mass("tonne", "MG", 1_000_000))
  add_label(edit words, "CO2e", "co2e")
  (word, spelling) = each(("mg", "Mg"), ("CO2E", "CO2e"), ("mgCO2E", "MgCO2e"))
  expect words.look_up_in_any_capitals(word)?.text() == spelling
}

test "a substance's name isn't split in other capitals either" {
  var words = sample_words()
  for name in ["oil", "toil"] { add_label(edit words, name, name) }
  expect words.look_up_in_any_capitals("TOIL")?.name() == "toil"
}
