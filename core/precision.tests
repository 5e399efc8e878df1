import ./number { read_exact, read_number }

fn written(value: Str, resolution: Str) -> Text {
  "{round(read_number(value).0.value, read_exact(resolution).0)}"
}

test "the text stops at the power of ten at or below the resolution" {
  expect written("1234.5678", "100") == "1200"
  expect written("1234.5678", "99") == "1230"
  expect written("1234.5678", "3.6") == "1235"
  expect written("1234.5678", "1/3") == "1234.6"
  expect written("1234.5678", "0.01") == "1234.57"
}

test "zeros are kept where they're significant" {
  expect written("0.34", "0.001") == "0.340"
  expect written("-0.005", "0.001") == "-0.005"
  expect written("9.96", "0.1") == "10.0"
  expect written("0", "0.01") == "0.00"
  expect written("0", "1000") == "0"
}

test "a half is rounded away from zero" {
  expect written("2.5", "1") == "3"
  expect written("-2.5", "1") == "-3"
}

test "the text reads back as the rounded value, and no digit is finer than it need be" (
  top: Int,
  over: u32,
  under: u32,
) {
  value = Fraction.whole(top).times(Fraction.whole(7000).inverse())
  resolution = Fraction.whole(Int(over) + 1).times(Fraction.whole(Int(under) + 1).inverse())
  rounded = round(value, resolution)
  text = "{rounded}"
  (number, rest) = read_number(text)
  expect number.value == rounded.value() and rest == ""
  expect resolution.is_less_than(power_of_ten(rounded.place + 1))
}
