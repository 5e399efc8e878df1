// Each item is a dimension, and then its substance if it has one.
fn ratio_of(above: [Str], below: [Str]) -> Measure {
  var measure = Measure {}
  for item in above { measure.add_item(item, is_below: false) }
  for item in below { measure.add_item(item, is_below: true) }
  measure
}

fn Measure.add_item(edit self, item: Str, is_below: Bool) {
  (dimension, label) = item.cut(' ')
  substance = label else return @add(:dimension(dimension), 1, is_below)
  @add(:dimension_of(dimension, substance), 1, is_below)
  @add(:substance(substance), 1, is_below)
}

test "order doesn't matter, and a power may cancel in part" {
  expect ratio_of(["mass", "length"], []).is_same_as(ratio_of(["length", "mass"], []))
  expect ratio_of(["length", "length"], ["length"]).is_same_as(ratio_of(["length"], []))
}

test "substances differ even where their dimensions don't" {
  methane = ratio_of(["mass CH4"], [])
  expect not methane.is_same_as(ratio_of(["mass CO2e"], []))
  expect not methane.is_same_as(ratio_of(["mass"], []))
  expect methane.without_substances().is_same_as(ratio_of(["mass"], []))
}

test "a share remembers what it's a share of" {
  leak = ratio_of(["mass CH4"], ["mass CH4"])
  expect not leak.is_same_as(ratio_of(["mass CO2"], ["mass CO2"]))
  expect not ratio_of(["mass"], ["mass"]).is_same_as(ratio_of(["volume"], ["volume"]))

  (top, bottom) = (ratio_of(["mass CO2e"], []), ratio_of(["mass CH4"], []))
  warming = ratio_of(["mass CO2e"], ["mass CH4"])
  expect bridges(leak, top, bottom, warming)
  expect not bridges(ratio_of(["mass CO2"], ["mass CO2"]), top, bottom, warming)
}

test "a factor bridges in one direction" {
  fuel = ratio_of(["volume diesel"], ["length"])
  emissions = ratio_of(["mass CO2e"], ["length"])
  (top, bottom) = (ratio_of(["mass CO2e"], []), ratio_of(["volume diesel"], []))
  expect bridges(fuel, top, bottom, emissions)
  expect not bridges(emissions, top, bottom, fuel)
}

test "a measure is described in words" {
  expect "{ratio_of(["mass CO2e"], ["mass", "length"])}" == "mass of CO2e per mass × length"
  expect "{ratio_of([], ["length", "length"])}" == "a number per length^2"
}
