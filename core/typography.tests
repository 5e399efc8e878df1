test "typography is made plain" {
  expect normalize(" g\u{a0}\tCO₂e·m⁻³ ") == "g CO2e*m^-3"
  expect normalize("\u{b5}g") == normalize("\u{3bc}g")
}
