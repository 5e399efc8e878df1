// What a unit is made of, what it measures and how large it is, said from its words alone. The code
// in unit.stet is proved to agree with it.

part of unit

// Anything in a unit that carries a meaning. The Bool says whether a term is below the line.
pub type Part = term(Term, Bool) | label(Label) | count(Count)

// Whether the unit has each word and number just as often as the tokens do, and each term on the
// side of the line where it was written.
pub spec fn Unit.is_made_of(self, tokens: [Token]) -> Bool {
  sections = tokens.split_where(token => token is :per)
  every part: Part {
    times_in(@groups, part) == times_written(sections, sections.size, part)
  }
}

// How often a part is written in the first `end` of the sections that "per" divides.
pub spec fn times_written(sections: [[Token]], end: Int, part: Part) -> Int {
  if not 0 < end <= sections.size { return 0 }
  times_written(sections, end - 1, part)
    + sections[end - 1].count(token => writes(token, part, end > 1))
}

pub spec fn writes(token: Token, part: Part, is_after_per: Bool) -> Bool {
  match part {
    :term(term, is_below) => {
      :unit(unit, suffix) = token else return false
      power = if suffix is :power(written) { written } else { 1 }
      identical(unit, term.unit)
        and max(power, -power) == term.power
        and is_below == (is_after_per or power < 0)
    }
    :label(label) => token is :label(written) and written == label
    :count(count) => token is :count(written) and written == count
  }
}

pub spec fn times_in(groups: [Group], part: Part) -> Int {
  groups.sum(group => group.times_has(part))
}

pub spec fn Group.times_has(self, part: Part) -> Int {
  match part {
    :term(term, is_below) => if @is_below == is_below {
      @terms.count(each => identical(each, term))
    } else {
      0
    }
    :label(label) => if @label == label { 1 } else { 0 }
    :count(count) => if @count == count { 1 } else { 0 }
  }
}

// A count comes first after a "per", apart from brackets, and has a word after it.
spec fn counts_are_in_place(section: [Token], is_below: Bool) -> Bool {
  every at, token in section {
    token is not :count(_) or (is_below and are_brackets(section[..at]) and has_word(section))
  }
}

spec fn are_brackets(tokens: [Token]) -> Bool {
  every token in tokens { token is :open | :close }
}

spec fn has_word(tokens: [Token]) -> Bool {
  any token in tokens { token is :unit(_, _) | :label(_) }
}

// Whether every word is a bare number, such as "%" or "million", and none has a label.
pub spec fn Unit.has_only_numbers(self) -> Bool {
  every group in @groups {
    group.label is none and every term in group.terms { term.unit.dimensions.is_empty() }
  }
}

pub spec fn Unit.has_only_numbers_on(self, is_below: Bool) -> Bool {
  every group in @groups {
    group.is_below != is_below
      or (group.label is none and every term in group.terms { term.unit.dimensions.is_empty() })
  }
}

// Whether each word that's just a number less than 1 is above the line, with no other word there.
pub spec fn Unit.has_percentages_alone(self) -> Bool {
  words_above = @groups.sum(group => if group.is_below { 0 } else { group.terms.size })
  every group in @groups {
    every term in group.terms {
      if term.unit.dimensions.is_empty() and term.unit.size.top() < term.unit.size.bottom() {
        not group.is_below and words_above == 1
      }
    }
  }
}

// Whether some substance is named both above and below the line, and no other is named at all.
pub spec fn Unit.has_one_substance_on_both_sides(self) -> Bool {
  any above in @groups {
    not above.is_below
      and above.label is some(label)
      and (any below in @groups { below.is_below and below.names(label.substance) })
      and every group in @groups { group.label is none or group.names(label.substance) }
  }
}

// How much of an axis one word brings. A label moves its dimensions onto that substance's axes.
pub spec fn Group.exponent_of(self, term: Term, axis: Axis) -> Exponent? {
  match axis {
    :dimension(name) => if @label is none { term.unit.dimensions.get(name) } else { none }
    :dimension_of(name, substance) => {
      if @names(substance) { term.unit.dimensions.get(name) } else { none }
    }
    :substance(_) => none
  }
}

pub spec fn Group.names(self, substance: Text) -> Bool {
  @label is some(label) and label.substance == substance
}

// What a word puts on one side of the line. One that's a share counts on both.
pub spec fn Group.term_on_side(self, term: Term, axis: Axis, is_below: Bool) -> Int {
  exponent = @exponent_of(term, axis) else return 0
  exponent.share * term.power + if @is_below == is_below { exponent.power * term.power } else { 0 }
}

pub spec fn Group.on_side(self, axis: Axis, is_below: Bool) -> Int {
  is_label = @is_below == is_below and axis is :substance(name) and @names(name)
  @terms.sum(term => @term_on_side(term, axis, is_below)) + if is_label { 1 } else { 0 }
}

pub spec fn Unit.on_side(self, axis: Axis, is_below: Bool) -> Int {
  @groups.sum(group => group.on_side(axis, is_below))
}

// The part of `on_side` that comes from the groups that are written on one side of the line.
pub spec fn from_side(groups: [Group], written_below: Bool, axis: Axis, is_below: Bool) -> Int {
  groups.sum(group => if group.is_below == written_below {
    group.on_side(axis, is_below)
  } else {
    0
  })
}

// Whether `side` is what's written on one side of the line, turned over if that's below it.
pub spec fn Unit.has_side(self, side: Measure, written_below: Bool) -> Bool {
  every axis: Axis {
    side.on_side(axis, written_below) == from_side(@groups, written_below, axis, false)
      and side.on_side(axis, not written_below) == from_side(@groups, written_below, axis, true)
  }
}

pub spec fn Unit.power(self, axis: Axis) -> Int { @on_side(axis, false) - @on_side(axis, true) }

// The power that's both above and below the line, if that's all there is of the axis.
pub spec fn Unit.share(self, axis: Axis) -> Int {
  if @power(axis) == 0 { max(@on_side(axis, false), 0) } else { 0 }
}

// A group's size is its count times each word's size to its power.
pub spec fn Group.product(self, component: Component) -> Int {
  from_count = if @count is some(count) { count.value.get(component) } else { 1 }
  from_count * product_of(@terms.map(term => big.power(term.unit.size.get(component), term.power)))
}

// A group below the line is turned over.
pub spec fn groups_product(groups: [Group], component: Component) -> Int {
  product_of(groups.map(group => group.product(component.swapped_if(group.is_below))))
}

pub spec fn alone(unit: NamedUnit) -> Unit {
  Unit { groups: [Group { is_below: false, terms: [Term { unit, power: 1 }] }] }
}

pub spec fn measure_alike(a: Unit, b: Unit) -> Bool {
  every axis: Axis {
    a.power(axis) == b.power(axis) and a.share(axis) == b.share(axis)
  }
}

pub proof fn same_dimensions_measure_alike(a: NamedUnit, b: NamedUnit) {
  about alone(a), alone(b)
  claim if a.dimensions == b.dimensions { measure_alike(alone(a), alone(b)) }

  if a.dimensions == b.dimensions {
    prove every name: Text { a.dimensions.get(name) == b.dimensions.get(name) }
    prove every axis: Axis {
      every is_below: Bool {
        alone(a).on_side(axis, is_below) == alone(b).on_side(axis, is_below)
      }
    }
  }
}
