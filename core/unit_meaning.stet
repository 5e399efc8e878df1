// What a unit measures and how large it is, said from its words alone. The code in unit.stet is
// proved to agree with it.

part of unit

// How much of an axis one word brings. A label moves its dimensions onto that substance's axes.
pub spec fn Group.exponent_of(self, term: Term, axis: Axis) -> Exponent? {
  match axis {
    :dimension(name) => if @label is none { term.unit.dimensions.get(name) } else { none }
    :dimension_of(name, substance) => {
      if @names(substance) { term.unit.dimensions.get(name) } else { none }
    }
    :substance(_) => none
  }
}

pub spec fn Group.names(self, substance: Text) -> Bool {
  @label is some(label) and label.substance == substance
}

// What a word puts on one side of the line. One that's a share counts on both.
pub spec fn Group.term_on_side(self, term: Term, axis: Axis, is_below: Bool) -> Int {
  exponent = @exponent_of(term, axis) else return 0
  exponent.share * term.power + if @is_below == is_below { exponent.power * term.power } else { 0 }
}

pub spec fn Group.on_side(self, axis: Axis, is_below: Bool) -> Int {
  is_label = @is_below == is_below and axis is :substance(name) and @names(name)
  @terms.sum(term => @term_on_side(term, axis, is_below)) + if is_label { 1 } else { 0 }
}

pub spec fn Unit.on_side(self, axis: Axis, is_below: Bool) -> Int {
  @groups.sum(group => group.on_side(axis, is_below))
}

pub spec fn Unit.power(self, axis: Axis) -> Int { @on_side(axis, false) - @on_side(axis, true) }

// The power that's both above and below the line, if that's all there is of the axis.
pub spec fn Unit.share(self, axis: Axis) -> Int {
  if @power(axis) == 0 { max(@on_side(axis, false), 0) } else { 0 }
}

// A group's size is its count times each word's size to its power. This is the numerator of that,
// or else the denominator.
pub spec fn Group.size_part(self, is_top: Bool) -> Int {
  from_count = if @count is some(count) { part_of(count.value, is_top) } else { 1 }
  from_count
    * product_of(@terms.map(term => big.power(part_of(term.unit.size, is_top), term.power)))
}

pub spec fn part_of(fraction: Fraction, is_top: Bool) -> Int {
  if is_top { fraction.top() } else { fraction.bottom() }
}

// A group below the line is turned over.
pub spec fn size_part(groups: [Group], is_top: Bool) -> Int {
  product_of(groups.map(group => group.size_part(is_top != group.is_below)))
}
