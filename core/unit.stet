// Compound units, such as "g CO2e per t·km".

import big

import ./fraction { Fraction, bottom_of, product, product_of, products_multiply, top_of }
import ./measure { Axis, Exponent, Measure }
import ./number { read_number }
import ./problem { Problem, problem }
import ./tokens { Count, Token, covers, tokenize }
import ./vocabulary { Label, NamedUnit, Vocabulary, normalize }

part unit_meaning

pub data Term { unit: NamedUnit, power: Int } where 1 <= power <= 9

// Units that are multiplied together on one side of the line, and share a label.
pub data Group {
  is_below: Bool,
  count: Count? = none,
  terms: List<Term> = [],
  label: Label? = none,
}

pub data Unit { groups: List<Group> }

pub fn parse_unit(text: Str, words: Vocabulary) -> Unit fails Problem {
  claim every Vocabulary.first_word failed ambiguity { fails failure and failure == ambiguity }
  claim if succeeds {
    written = tokenize(text, words)
    covers(written, normalize(text), normalize(text).size, words) and result.is_made_of(written)
  }

  unit_of(tokenize(text, words))
}

// Everything after the first "per" is below the line, so "g/t km" is per tonne-kilometre, as
// suppliers mean it.
pub fn unit_of(tokens: [Token]) -> Unit fails Problem {
  claim if succeeds { result.is_made_of(tokens) }

  if tokens.is_empty() { fail problem(:bad_unit, "there's no unit") }

  var groups = List<Group>()
  sections = tokens.split_where(token => token is :per)
  for index, section in sections {
    invariant every part: Part {
      times_in(groups, part) == times_written(sections, index, part)
    }

    // A rate of nothing, such as "/yr", has nothing above the line.
    if index == 0 and section.is_empty() { continue }

    check_brackets(section)
    check_order(section, is_below: index > 0)
    groups.append(group_terms(section, is_below: index > 0))
  }

  Unit { groups }
}

// Brackets without a "per" inside change nothing, so once they're checked they can be passed over.
fn check_brackets(section: [Token]) {
  var depth = 0
  for token in section {
    if token is :open { depth += 1 }
    if token is :close { depth -= 1 }
    if depth < 0 { break }
  }

  if depth != 0 {
    fail problem(:bad_unit, "brackets have to come in pairs, with no 'per' inside")
  }
}

fn check_order(section: [Token], is_below: Bool) {
  proved require every token in section { token is not :per }
  claim if succeeds { counts_are_in_place(section, is_below) }

  var previous: Token = :per
  for at, token in section {
    invariant previous is not :per or are_brackets(section[..at])
    invariant previous is not :unit(_, _) | :label(_) or has_word(section)

    is_after_word = previous is :unit(_, _) | :label(_)
    is_in_place = match token {
      :open | :close => continue
      :times | :of => is_after_word
      :count(_) => is_below and previous is :per
      :unit(_, _) => previous is not :of
      :label(_) | :per => true
    }

    if not is_in_place {
      fail problem(:bad_unit, "a number, a sign or an 'of' is out of place")
    }

    previous = token
  }

  if previous is not :unit(_, _) | :label(_) { fail problem(:bad_unit, "a unit is missing") }
}

// A label covers the units since the last label. Those with negative powers are gathered apart, so
// that "g kWh-1" is the same as "g/kWh".
fn group_terms(section: [Token], is_below: Bool) -> List<Group> {
  proved require counts_are_in_place(section, is_below)
  claim if succeeds {
    every part: Part {
      times_in(result, part) == section.count(token => writes(token, part, is_below))
    }
  }

  var groups = List<Group>(), is_negative = false
  var positive = Group { is_below }, negative = Group { is_below: true }
  for at, token in section {
    invariant positive.is_below == is_below and positive.label is none
    invariant negative.is_below and negative.label is none and negative.count is none
    invariant positive.count is none
      or (is_below and has_word(section) and not are_brackets(section[..at]))
    invariant positive.count is none or positive.terms.size > 0 or not has_word(section[..at])
    invariant not (is_negative and is_below)
    invariant every part: Part {
      times_in(groups, part) + positive.times_has(part) + negative.times_has(part)
        == section[..at].count(each => writes(each, part, is_below))
    }

    match token {
      :count(count) => positive.count = count
      :unit(unit, suffix) => {
        power = suffix.to_power()
        is_negative = power < 0

        // "g/kWh-1" is far likelier to be a slip for "g/kWh" than to mean "g·kWh".
        if is_negative and is_below {
          fail problem(:bad_unit, "a negative power can't follow 'per'")
        }

        // "2 million-3 million t" is a range, and no check of dimensions would catch it as a power.
        if suffix is :power(_) and unit.is_number() {
          fail problem(:bad_unit, "'{unit.spelling}' is just a number, so it can't have a power")
        }

        edit group = if is_negative { negative } else { positive }
        group.terms.push(Term { unit, power: power.abs() })
      }
      :label(label) => {
        edit group = if is_negative { negative } else { positive }
        if group.terms.is_empty() {
          fail problem(:bad_unit, "'{label.spelling}' has to follow a unit")
        }

        group.label = label
        groups.push(replace(edit group, Group { is_below: is_below or is_negative }))
      }
      :per | :of | :times | :open | :close => {}
    }
  }

  groups + [positive, negative].filter(group => not group.terms.is_empty())
}

// A share of something, such as "kWh/MWh", isn't just a number, and nor is "% CO2".
pub fn Unit.is_number(self) -> Bool {
  claim result == @has_only_numbers()

  @groups.all(group => group.is_number())
}

// Whether one side of the line has nothing, or only bare numbers.
pub fn Unit.side_is_number(self, is_below: Bool) -> Bool {
  claim result == @has_only_numbers_on(is_below)

  @groups.all(group => group.is_below != is_below or group.is_number())
}

fn Group.is_number(self) -> Bool { @label is none and @terms.all(term => term.unit.is_number()) }

// Whether there's a label on each side of the line, and all of the labels name one substance.
pub fn Unit.is_about_one_substance(self) -> Bool {
  claim result == @has_one_substance_on_both_sides()

  above =
    @groups.first_where(group => not group.is_below and group.label is not none) else return false
  label = above.label else return false
  @groups.any(group => group.is_below and group.label is not none)
    and @groups.all(
      group => not (group.label is some(other) and other.substance != label.substance)
    )
}

pub fn Unit.measure(self) -> Measure {
  claim every axis: Axis {
    result.power(axis) == @power(axis) and result.canceled(axis) == @share(axis)
  }

  var measure = Measure {}
  for at, group in @groups {
    invariant every axis: Axis {
      every is_below: Bool {
        measure.on_side(axis, is_below) == @groups[..at].sum(each => each.on_side(axis, is_below))
      }
    }

    group.add_to(edit measure)
  }

  measure
}

// What the words on one side of the line measure by themselves, so that the bottom of "g/kWh" is
// an energy.
pub fn Unit.side(self, is_below: Bool) -> Measure {
  claim @has_side(result, is_below)

  var measure = Measure {}
  for at, group in @groups {
    invariant every axis: Axis {
      every side: Bool {
        measure.on_side(axis, side) == from_side(@groups[..at], is_below, axis, side)
      }
    }

    if group.is_below == is_below { group.add_to(edit measure) }
  }

  if is_below { swap(edit measure.above, edit measure.below) }
  measure
}

fn Group.add_to(self, edit measure: Measure) {
  claim every axis: Axis {
    every is_below: Bool {
      measure.on_side(axis, is_below)
        == (old measure).on_side(axis, is_below) + @on_side(axis, is_below)
    }
  }

  for at, term in @terms {
    invariant every axis: Axis {
      every is_below: Bool {
        measure.on_side(axis, is_below)
          == (old measure).on_side(axis, is_below)
            + @terms[..at].sum(each => @term_on_side(each, axis, is_below))
      }
    }

    @add_term(term, edit measure)
  }

  if @label is some(label) { measure.add(:substance(label.substance), 1, @is_below) }
}

fn Group.add_term(self, term: Term, edit measure: Measure) {
  claim every axis: Axis {
    every is_below: Bool {
      measure.on_side(axis, is_below)
        == (old measure).on_side(axis, is_below) + @term_on_side(term, axis, is_below)
    }
  }

  for dimension, exponent in term.unit.dimensions {
    invariant every axis: Axis {
      every is_below: Bool {
        is_done = not (axis is :dimension(name) | :dimension_of(name, _) and _rest.has(name))
        measure.on_side(axis, is_below)
          == (old measure).on_side(axis, is_below)
            + if is_done { @term_on_side(term, axis, is_below) } else { 0 }
      }
    }

    axis: Axis = match @label {
      some(label) => :dimension_of(dimension, label.substance)
      none => :dimension(dimension)
    }

    measure.add_share(axis, exponent.share * term.power)
    measure.add(axis, exponent.power * term.power, @is_below)
  }
}

// How many base units one of this unit is.
pub fn Unit.size(self) -> Fraction {
  claim result.is_positive()
  claim result.equals(size_part(@groups, true), size_part(@groups, false))

  var sizes = List<Fraction>()
  for at, group in @groups {
    invariant sizes.all(each => each.top() > 0)
    invariant top_of(sizes) == size_part(@groups[..at], true)
    invariant bottom_of(sizes) == size_part(@groups[..at], false)

    more = group.sizes()
    proof products_multiply(sizes, more)
    sizes.append(more)
  }

  product(sizes)
}

// What the group multiplies a unit's size by.
fn Group.sizes(self) -> List<Fraction> {
  claim result.all(each => each.top() > 0)
  claim top_of(result) == @size_part(not @is_below) and bottom_of(result) == @size_part(@is_below)

  sign = if @is_below { -1 } else { 1 }
  var sizes = @terms.map(term => term.unit.size.pow(sign * term.power))
  prove sizes.map(each => each.top())
    == @terms.map(term => big.power(part_of(term.unit.size, not @is_below), term.power))
  prove sizes.map(each => each.bottom())
    == @terms.map(term => big.power(part_of(term.unit.size, @is_below), term.power))
  if @count is some(count) {
    size = count.value.pow(sign)
    proof products_multiply(sizes, [size])
    sizes.push(size)
  }

  sizes
}

// Returns text that reads back as this unit. The usual text may not. The table could list "t coal"
// as a word of its own, and the "C" of "tC" could be a coulomb once it stands alone.
pub fn Unit.text_for(self, words: Vocabulary) -> Text {
  @join_groups(group => {
    if group.needs_joined_label(words) {
      group.text_apart(words, before_label: "")
    } else if group.runs_together(words) {
      group.text_apart(words, before_label: "·")
    } else {
      group_text(group)
    }
  })
}

pub Unit is Shown {
  fn text(self) -> Text { @join_groups(group_text) }
}

fn Unit.join_groups(self, text_of: fn(Group) -> Text) -> Text {
  above = @groups.filter(group => not group.is_below).map(group => text_of(group))
  below = @groups.filter(group => group.is_below).map(group => text_of(group))
  ([above.join("·")] + below).join("/")
}

fn group_text(group: Group) -> Text {
  count = if group.count is some(each) { "{each.spelling} " } else { "" }
  count + group_pieces(group).join("·")
}

// Each word with its power, and the last with the label too.
fn group_pieces(group: Group) -> List<Text> {
  var pieces = group.terms.map(term => {
    if term.power == 1 { term.unit.spelling } else { "{term.unit.spelling}^{term.power}" }
  })

  if group.label is some(label) and edit pieces.last() is some(last) {
    last.add(" {label.spelling}")
  }

  pieces
}

// Whether the count, a power or the label would be read as part of something else in the usual
// text.
fn Group.runs_together(self, words: Vocabulary) -> Bool {
  for at, piece in group_pieces(self) {
    if words.starts_with_longer_word(piece, @terms[at].unit.spelling.size) { return true }
  }

  @count is some(count) and not starts_with_count(group_text(self), count, words)
}

// Whether the count is read by itself at the start of the text. It could be taken for the start of
// a word, or run on into one, as the 2 of "2 100 km" does.
fn starts_with_count(text: Str, count: Count, words: Vocabulary) -> Bool {
  plain = normalize(text)
  if words.starts_with_longer_word(plain, 0) { return false }
  (_, rest) = read_number(plain) catch _ { return false }
  plain.size - rest.size == count.spelling.size
}

fn Group.needs_joined_label(self, words: Vocabulary) -> Bool {
  label = @label else return false
  term = @terms.last() else return false

  // A join that's a substance's name would be misread. Apart, the words are only ambiguous.
  if words.is_substance(term.unit.spelling + label.spelling) { return false }
  words.is_ambiguous(label.spelling) or words.is_ambiguous(term.unit.spelling)
}

// Puts a "·" between all of the words, since no spelling can have one.
fn Group.text_apart(self, words: Vocabulary, before_label: Str) -> Text {
  spellings = @terms.flat_map(term => List.filled(term.power, term.unit.spelling))
  label = if @label is some(each) { "{before_label}{each.spelling}" } else { "" }
  apart = spellings.join("·") + label
  count = @count else return apart

  // If the table lists "1", then "(100) km" starts with a power of it, but "100km" doesn't.
  for (open, close) in [("(", ") "), ("", "")] {
    text = "{count.spelling}{close}{apart}"
    if starts_with_count(text, count, words) { return "{open}{text}" }
  }

  // The table leaves no way to write this count. A second slash is refused, and can't be misread.
  "/{count.spelling} {apart}"
}
