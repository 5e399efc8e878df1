// Reads a unit from its text.

part of unit

pub fn parse_unit(text: Str, words: Vocabulary) -> Unit fails Problem {
  claim every Vocabulary.first_word failed ambiguity { fails failure and failure == ambiguity }
  claim if succeeds {
    written = tokenize(text, words)
    covers(written, normalize(text), normalize(text).size, words) and result.is_made_of(written)
  }

  unit_of(tokenize(text, words))
}

// Everything after the first "per" is below the line, so "g/t km" is per tonne-kilometre, as
// suppliers mean it.
pub fn unit_of(tokens: [Token]) -> Unit fails Problem {
  claim if succeeds { result.is_made_of(tokens) }

  if tokens.is_empty() { fail problem(:bad_unit, "there's no unit") }

  var groups = List<Group>()
  sections = tokens.split_where(token => token is :per)
  for index, section in sections {
    invariant every part: Part {
      times_in(groups, part) == times_written(sections, index, part)
    }

    // A rate of nothing, such as "/yr", has nothing above the line.
    if index == 0 and section.is_empty() { continue }

    check_brackets(section)
    check_order(section, is_below: index > 0)
    groups.append(group_terms(section, is_below: index > 0))
  }

  Unit { groups }
}

// Brackets without a "per" inside change nothing, so once they're checked they can be passed over.
fn check_brackets(section: [Token]) {
  var depth = 0
  for token in section {
    if token is :open { depth += 1 }
    if token is :close { depth -= 1 }
    if depth < 0 { break }
  }

  if depth != 0 {
    fail problem(:bad_unit, "brackets have to come in pairs, with no 'per' inside")
  }
}

fn check_order(section: [Token], is_below: Bool) {
  proved require every token in section { token is not :per }
  claim if succeeds { counts_are_in_place(section, is_below) }

  var previous: Token = :per
  for at, token in section {
    invariant previous is not :per or are_brackets(section[..at])
    invariant previous is not :unit(_, _) | :label(_) or has_word(section)

    is_after_word = previous is :unit(_, _) | :label(_)
    is_in_place = match token {
      :open | :close => continue
      :times | :of => is_after_word
      :count(_) => is_below and previous is :per
      :unit(_, _) => previous is not :of
      :label(_) | :per => true
    }

    if not is_in_place {
      fail problem(:bad_unit, "a number, a sign or an 'of' is out of place")
    }

    previous = token
  }

  if previous is not :unit(_, _) | :label(_) { fail problem(:bad_unit, "a unit is missing") }
}

// A label covers the units since the last label. Those with negative powers are gathered apart, so
// that "g kWh-1" is the same as "g/kWh".
fn group_terms(section: [Token], is_below: Bool) -> List<Group> {
  proved require counts_are_in_place(section, is_below)
  claim if succeeds {
    every part: Part {
      times_in(result, part) == section.count(token => writes(token, part, is_below))
    }
  }

  var groups = List<Group>(), is_negative = false
  var positive = Group { is_below }, negative = Group { is_below: true }
  for at, token in section {
    invariant positive.is_below == is_below and positive.label is none
    invariant negative.is_below and negative.label is none and negative.count is none
    invariant positive.count is none
      or (is_below and has_word(section) and not are_brackets(section[..at]))
    invariant positive.count is none or positive.terms.size > 0 or not has_word(section[..at])
    invariant not (is_negative and is_below)
    invariant every part: Part {
      times_in(groups, part) + positive.times_has(part) + negative.times_has(part)
        == section[..at].count(each => writes(each, part, is_below))
    }

    match token {
      :count(count) => positive.count = count
      :unit(unit, suffix) => {
        power = suffix.to_power()
        is_negative = power < 0

        // "g/kWh-1" is far likelier to be a slip for "g/kWh" than to mean "g·kWh".
        if is_negative and is_below {
          fail problem(:bad_unit, "a negative power can't follow 'per'")
        }

        // "2 million-3 million t" is a range, and no check of dimensions would catch it as a power.
        if suffix is :power(_) and unit.is_number() {
          fail problem(:bad_unit, "'{unit.spelling}' is just a number, so it can't have a power")
        }

        edit group = if is_negative { negative } else { positive }
        group.terms.push(Term { unit, power: power.abs() })
      }
      :label(label) => {
        edit group = if is_negative { negative } else { positive }
        if group.terms.is_empty() {
          fail problem(:bad_unit, "'{label.spelling}' has to follow a unit")
        }

        group.label = label
        groups.push(replace(edit group, Group { is_below: is_below or is_negative }))
      }
      :per | :of | :times | :open | :close => {}
    }
  }

  groups + [positive, negative].filter(group => not group.terms.is_empty())
}
