// How much of each axis a measure has, and when a factor makes up a difference.

part of measure

pub spec fn Measure.on_side(self, axis: Axis, is_below: Bool) -> Int {
  if is_below { @below.get(axis) else 0 } else { @above.get(axis) else 0 }
}

pub spec fn Measure.power(self, axis: Axis) -> Int {
  (@above.get(axis) else 0) - (@below.get(axis) else 0)
}

// The power of an axis that cancels out completely, as mass does in "g/kg".
pub spec fn Measure.canceled(self, axis: Axis) -> Int {
  if @power(axis) == 0 { max(@above.get(axis) else 0, 0) } else { 0 }
}

pub spec fn Measure.has(self, axis: Axis) -> Bool { @power(axis) != 0 or @canceled(axis) != 0 }

pub spec fn Measure.agrees_on(self, other: Measure, axis: Axis) -> Bool {
  @power(axis) == other.power(axis) and @canceled(axis) == other.canceled(axis)
}

// The factor accounts for every difference, and what it doesn't mention stays as it was. If it
// holds a share, such as "g CH4/t CH4" each year, it's only for a quantity that has some of that.
pub spec fn is_bridged(from: Measure, top: Measure, bottom: Measure, to: Measure) -> Bool {
  opaque

  every axis: Axis {
    from.power(axis) + top.power(axis) - bottom.power(axis) == to.power(axis)
      and (top.power(axis) != bottom.power(axis) or from.agrees_on(to, axis))
      and (top.canceled_by(bottom, axis) == 0 or from.has(axis))
  }
}

// What `canceled` would say of this measure per `bottom`.
pub spec fn Measure.canceled_by(self, bottom: Measure, axis: Axis) -> Int {
  if @power(axis) != bottom.power(axis) { return 0 }
  max(@on_side(axis, false) + bottom.on_side(axis, true), 0)
}
