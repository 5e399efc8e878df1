import ./problem { Problem }

fn shown(text: Str) -> Text {
  (number, rest) = read_number(text)
  "{number.value} at {number.last_place}|{rest}"
}

test "a number keeps its exact value and the place of its last digit" {
  expect shown("1.2 kt") == "6/5 at -1| kt"
  expect shown("340g") == "340 at 0|g"
  expect shown("0.10") == "1/10 at -2|"
  expect shown(".5") == "1/2 at -1|"
  expect shown("-0.0") == "0 at -1|"
  expect shown("+7") == "7 at 0|"
  expect shown("−7") == "-7 at 0|"
  expect shown("18446744073709551617") == "18446744073709551617 at 0|"
}

test "exponents are told apart from units that start with an e" {
  expect shown("1.2e3 t") == "1200 at 2| t"
  expect shown("1.20E-02") == "3/250 at -4|"
  expect shown("5EJ") == "5 at 0|EJ"
  expect shown("5e-") == "5 at 0|e-"
  expect read_number("1e999").0.last_place == 999
  expect read_number("1e1000") fails Problem { reason: :bad_number, .. }
}

test "digits may be grouped in threes" {
  gap = each(",", " ", "\u{a0}", "\u{202f}")
  expect shown("1{gap}234{gap}567.5 t") == "2469135/2 at -1| t"
}

test "numbers that only stand side by side aren't joined" {
  expect shown("2023 500 t") == "2023 at 0| 500 t"
  expect shown("1 2 t") == "1 at 0| 2 t"
  expect shown("1,000 500 t") == "1000 at 0| 500 t"
}

test "a decimal comma, or anything else that isn't a number, is refused" {
  text =
    each("1,2", "0,200", "1,2345", "1234,567", "1.200,5", "1.2.3", "1,00,000", "5.", "", "-", "<5")
  expect read_number(text) fails Problem { reason: :bad_number, .. }
}

test "a size is more than zero" {
  expect read_positive(each("0", "-1", "0.00")) fails Problem { reason: :bad_number, .. }
}

test "any digits read as their value" (whole: u32, thousandths: u16) {
  decimals = Int(thousandths) % 1000
  expected = Fraction(Integer.from_int(Int(whole) * 1000 + decimals), Nat.from_u64(1000))
  written = Int(whole).with_commas()
  expect read_number("{written}.{decimals.zero_pad(3)}").0
    == Number { value: expected, last_place: -3 }
}

test "the office may write a size as a ratio" {
  expect read_exact("1/60 h") == (Fraction.whole(60).inverse(), " h")
  expect read_exact("2 /h") == (Fraction.whole(2), " /h")
  expect read_exact("1/0 h") fails Problem { reason: :bad_number, .. }
}
