// The unit of an entry as its supplier worded it, and the checks that only such wording gets.

import ./capitals { respell }
import ./fraction { Fraction }
import ./problem { Problem, problem }
import ./tokens { Token, tokenize }
import ./unit { Unit, unit_of }
import ./vocabulary { Vocabulary }

// All that follows an entry's number. A refusal quotes from this, and so has the supplier's
// capitals.
pub type Wording {
  pub readonly text: Text,
  tokens: List<Token>,
  // The text in the table's capitals, if it can't be read as it's written.
  respelled: Text?,
}

pub fn read_wording(text: Str, words: Vocabulary) -> Wording fails Problem {
  if exact_tokens(text, words) is some(tokens) { return Wording { text, tokens, respelled: none } }

  respelling = respell(text, words)
  Wording { text, tokens: respelling.as_written, respelled: respelling.text }
}

// If the text is at fault whatever its capitals, it's `respell` that says why.
fn exact_tokens(text: Str, words: Vocabulary) -> List<Token>? {
  tokenize(text, words) catch _ { return none }
}

// Returns the unit in the table's spelling.
pub fn Wording.unit(self, words: Vocabulary) -> Unit fails Problem {
  // What the supplier wrote is checked first, so that a refusal has their capitals.
  as_written = checked_unit(@tokens)
  if @respelled is some(text) { checked_unit(tokenize(text, words)) } else { as_written }
}

// The unit in the usual form, but in the supplier's capitals, so "KG Per 100 KM" is "KG/100 KM".
pub fn Wording.usual_form(self) -> Text fails Problem { "{unit_of(@tokens)}" }

// Refuses wording that could give a figure that wasn't meant, for the first rule that it breaks.
pub fn checked_unit(tokens: [Token]) -> Unit fails Problem {
  unit = unit_of(tokens)
  check_is_no_range(tokens)
  check_says_numbers_once(unit)
  check_percentages_are_alone(unit)
  check_is_no_million(tokens)
  unit
}

// The range "500 g-1 kg" would otherwise be read as kilograms per gram. The office's own units
// aren't held to this, since nobody writes a range there.
fn check_is_no_range(tokens: [Token]) {
  above = before_per(tokens)
  negative = above.find_where(token => token is :unit(_, :power(power)) and power < 0) else return
  if has_positive_power(above[negative..]) {
    fail problem(:bad_unit, "give one number and not a range, and put any negative powers last")
  }
}

// "45 percent (%)" isn't 0.45 %, and "5%/6%" isn't 83 %. A word that has a dimension needs no such
// check, since saying it again changes what's measured. A large number may be on both sides of the
// line, as in "2 million t per million EUR".
fn check_says_numbers_once(unit: Unit) {
  var said = Set<(Fraction, Bool)>()
  for group in unit.groups {
    for term in group.terms {
      word = term.unit
      if word.dimensions.any((_, exponent) => exponent.power != 0) { continue }

      place = (word.size, group.is_below and not word.size.is_less_than(Fraction.whole(1)))
      if term.power > 1 or said.has(place) {
        fail problem(:bad_unit, "'{word.spelling}' would be applied more than once")
      }

      said.add(place)
    }
  }
}

// "1,200 MWh / 45%" is an amount and its share of a total, and not one divided by the other.
fn check_percentages_are_alone(unit: Unit) {
  claim if succeeds { unit.has_percentages_alone() }

  words_above = unit.groups.sum(group => if group.is_below { 0 } else { group.terms.size })
  for group in unit.groups {
    for term in group.terms {
      word = term.unit
      is_percentage = word.is_number() and word.size.is_less_than(Fraction.whole(1))
      if is_percentage and (group.is_below or words_above != 1) {
        fail problem(
          :bad_unit,
          "'{word.spelling}' has to be the only unit above the line, so give an amount or a share",
        )
      }
    }
  }
}

// "1.2M tonnes" would otherwise be read as metre-tonnes, which a factor for freight fits.
fn check_is_no_million(tokens: [Token]) {
  above = before_per(tokens)
  first = above.find_where(token => token is :unit(_, _)) else return
  :unit(word, :nothing) = above[first] else return
  if word.spelling is "m" | "M"
      and not word.is_number()
      and has_positive_power(above[first + 1..]) {
    fail problem(
      :bad_unit,
      "'{word.spelling}' could be a million or a length, so write 'million', or put the length last",
    )
  }
}

fn before_per(tokens: [Token]) -> [Token] {
  tokens[..tokens.find_where(token => token is :per) else tokens.size]
}

fn has_positive_power(tokens: [Token]) -> Bool {
  tokens.any(token => token is :unit(_, suffix) and suffix.to_power() > 0)
}
