// What a unit measures, whatever its size, and when one measure may become another.

part measure_meaning

// Something that a unit has a power of. "t CO2e" has `substance("CO2e")` and
// `dimension_of("mass", "CO2e")`. The first keeps the label of a unit with no dimension, as in
// "ppm CO2", and the second tells "kg CO2/kg steel" from "L CO2/L steel".
pub type Axis = dimension(Text) | substance(Text) | dimension_of(Text, Text)

// The powers above and below the line are kept apart, since "g CH4/kg CH4" and "mL/L" would both
// cancel to nothing.
pub data Measure { above: Map<Axis, Int> = Map(), below: Map<Axis, Int> = Map() }

// How much of one axis something has. Where the power cancels out completely, `share` is what
// canceled: "mL/L" has a share of 3 in length.
pub data Exponent { power: Int, share: Int = 0 }

pub fn Measure.add(edit self, take axis: Axis, power: Int, is_below: Bool) {
  claim every other: Axis {
    @on_side(other, is_below)
        == (old self).on_side(other, is_below) + if other == old axis { power } else { 0 }
      and @on_side(other, not is_below) == (old self).on_side(other, not is_below)
  }

  edit side = if is_below { @below } else { @above }
  side.get_or_insert(axis, 0) += power
}

pub fn Measure.add_share(edit self, axis: Axis, share: Int) {
  if share == 0 { return }
  @add(axis, share, is_below: false)
  @add(axis, share, is_below: true)
}

// Every axis that's mentioned. One that's on both sides of the line comes twice.
pub fn Measure.axes(self) -> List<Axis> { @above.keys() + @below.keys() }

// Whether it's more than a number or a share.
pub fn Measure.has_power(self) -> Bool { @axes().any(axis => @exponent(axis).power != 0) }

pub fn Measure.exponent(self, axis: Axis) -> Exponent {
  claim result.power == @power(axis) and result.share == @canceled(axis)

  above = @above.get(axis) else 0
  power = above - (@below.get(axis) else 0)
  Exponent { power, share: if power == 0 { max(above, 0) } else { 0 } }
}

// Whether multiplying by a factor of `top` per `bottom` turns `from` into `to`.
pub fn bridges(from: Measure, top: Measure, bottom: Measure, to: Measure) -> Bool {
  claim result == is_bridged(from, top, bottom, to)

  // A search tries many factors, and most fail on their own axes.
  top.all_axes(axis => bridges_on(from, top, bottom, to, axis))
    and bottom.all_axes(axis => bridges_on(from, top, bottom, to, axis))
    and from.all_axes(axis => bridges_on(from, top, bottom, to, axis))
    and to.all_axes(axis => bridges_on(from, top, bottom, to, axis))
}

pub fn Measure.is_same_as(self, other: Measure) -> Bool {
  claim result == every axis: Axis { @agrees_on(other, axis) }

  bridges(self, Measure {}, Measure {}, other)
}

fn Measure.all_axes(self, holds: fn(Axis) -> Bool) -> Bool {
  @above.all((axis, _) => holds(axis)) and @below.all((axis, _) => holds(axis))
}

fn bridges_on(from: Measure, top: Measure, bottom: Measure, to: Measure, axis: Axis) -> Bool {
  (from_above, from_below) = from.sides(axis)
  (top_above, top_below) = top.sides(axis)
  (bottom_above, bottom_below) = bottom.sides(axis)
  (factor_above, factor_below) = (top_above + bottom_below, top_below + bottom_above)
  (to_above, to_below) = to.sides(axis)
  if from_above + factor_above - to_above != from_below + factor_below - to_below { return false }

  is_canceled = from_above == from_below and to_above == to_below
  if not is_canceled { return true }
  max(from_above, 0) == max(to_above, 0) and (factor_above <= 0 or from_above > 0)
}

fn Measure.sides(self, axis: Axis) -> (i128, i128) {
  (i128(@above.get(axis) else 0), i128(@below.get(axis) else 0))
}

// What's above the line, by itself.
pub fn Measure.top(self) -> Measure { Measure { above: @above } }

// Whether there's some of each thing that `other` has a power of, on this side of the line.
pub fn Measure.includes(self, other: Measure, is_below: Bool) -> Bool {
  other.all_axes(axis => {
    wanted = other.exponent(axis).power.sign() * if is_below { -1 } else { 1 }
    wanted == 0 or wanted == @exponent(axis).power.sign()
  })
}

// This measure with `added` in place of `removed`, on one side of the line.
pub fn Measure.replacing(self, removed: Measure, added: Measure, is_below: Bool) -> Measure {
  // `added` comes first, since `describe` needs a substance to come after its dimensions.
  var measure = Measure {}
  measure.add_all(added, 1, is_below)
  measure.add_all(self, 1, is_below: false)
  measure.add_all(removed, -1, is_below)
  measure
}

fn Measure.add_all(edit self, other: Measure, times: Int, is_below: Bool) {
  for axis, power in other.above { @add(axis, times * power, is_below) }
  for axis, power in other.below { @add(axis, times * power, not is_below) }
}

pub fn Measure.without_substances(self) -> Measure {
  var plain = Measure {}
  for axis, power in @above { plain.add_dimension(axis, power, is_below: false) }
  for axis, power in @below { plain.add_dimension(axis, power, is_below: true) }
  plain
}

fn Measure.add_dimension(edit self, axis: Axis, power: Int, is_below: Bool) {
  match axis {
    :dimension(name) | :dimension_of(name, _) => @add(:dimension(name), power, is_below)
    :substance(_) => {}
  }
}

// As in "mass of CO2e per energy".
pub Measure is Shown {
  fn text(self) -> Text { @describe(dimension => dimension) }
}

// Puts the measure in words, with each dimension named by `name_of`.
pub fn Measure.describe(self, name_of: fn(Str) -> Text) -> Text {
  var over = List<Text>(), under = List<Text>()
  for axis, power in @above { describe_axis(axis, power, name_of, edit over, edit under) }
  for axis, power in @below { describe_axis(axis, power, name_of, edit under, edit over) }

  if over.is_empty() { over.push("a number") }
  if under.is_empty() { over.join(" × ") } else { over.join(" × ") + " per " + under.join(" × ") }
}

fn describe_axis(
  axis: Axis,
  power: Int,
  name_of: fn(Str) -> Text,
  edit positive: List<Text>,
  edit negative: List<Text>,
) {
  if power == 0 { return }

  exponent = if power.abs() == 1 { "" } else { "^{power.abs()}" }
  edit side = if power > 0 { positive } else { negative }
  match axis {
    :dimension(name) => side.push("{name_of(name)}{exponent}")
    :dimension_of(name, substance) => side.push("{name_of(name)}{exponent} of {substance}")
    // Its dimensions come first, and name it if there are any.
    :substance(name) => if not side.any(each => each.ends_with(" of {name}")) {
      side.push("a number of {name}")
    }
  }
}
