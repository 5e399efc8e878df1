pub fn ratio(top: Int, bottom: u64) -> Fraction {
  Fraction(Integer.from_int(top), Nat.from_u64(bottom))
}

test "fractions come out in lowest terms" {
  expect "{ratio(340, 1000)}" == "17/50"
  expect "{ratio(-6, 3)}" == "-2"
  expect "{ratio(0, 7)}" == "0"
  expect ratio(2, 3).times(ratio(9, 4)) == ratio(3, 2)
}

test "powers may be negative, and outgrow a machine word" {
  expect ratio(2, 3).pow(-2) == ratio(9, 4)
  expect ratio(2, 3).pow(0) == ratio(1, 1)
  expect "{ratio(10, 1).pow(30)}" == "1" + "0".repeat(30)
}

test "a product is the same as multiplying one by one" (pairs: List<(i16, u16)>) {
  fractions = pairs.map(((top, bottom)) => ratio(top, u64(bottom) + 1))
  var expected = Fraction.whole(1)
  for fraction in fractions { expected = expected.times(fraction) }
  expect product(fractions) == expected
}
