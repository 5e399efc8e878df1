// The words of a unit table, and all that each can mean.

import ./fraction { Fraction }
import ./measure { Exponent }
import ./problem { Problem }
import ./typography { is_word_end }

part vocabulary_capitals, vocabulary_meaning

// One unit, such as "kt". Its size is in the base units of its dimensions.
pub data NamedUnit { name: Text, spelling: Text, size: Fraction, dimensions: Map<Text, Exponent> }
  where size.is_positive()

// A share of something, such as "ppmv", isn't just a number.
pub fn NamedUnit.is_number(self) -> Bool { @dimensions.is_empty() }

pub data Label { substance: Text, spelling: Text }

// A listed word is a unit or a label. One like "tCO2e" is both.
pub type Meaning = unit(NamedUnit) | label(Label) | labelled_unit(NamedUnit, Label)

pub fn Meaning.name(self) -> Text {
  match self {
    :unit(unit) => unit.name
    :label(label) => label.substance
    :labelled_unit(unit, label) => "{unit.name} of {label.substance}"
  }
}

// A table may reach one unit in two ways, such as "kg" in a row of its own and as kilo and gram.
pub fn Meaning.is_same_as(self, other: Meaning) -> Bool {
  if (self, other) is (:unit(a), :unit(b)) { return a.is_same_as(b) }
  self == other
}

fn NamedUnit.is_same_as(self, other: NamedUnit) -> Bool {
  @size == other.size and @dimensions == other.dimensions
}

pub data Word { spelling: Str, meaning: Meaning }

pub type Vocabulary {
  words: Map<Text, List<Meaning>>,
  // The same meanings, by their spellings in lowercase.
  by_lowercase: Map<List<u8>, List<Meaning>>,
  longest_spelling: Size,
}
  claim every spelling, meanings in @words {
    spelling.size <= @longest_spelling
      and every meaning in meanings { meaning.spelling() == spelling.bytes }
  }
  claim every spelling, meanings in @words {
    @by_lowercase.get(spelling.bytes.lower_ascii()) is some(alike)
      and every meaning in meanings { holds(alike, meaning) }
  }
  claim every lowercase, meanings in @by_lowercase {
    every meaning in meanings {
      any spelling: Text {
        spelling.bytes.lower_ascii() == lowercase
          and @words.get(spelling) is some(listed)
          and holds(listed, meaning)
      }
    }
  }

pub fn Vocabulary.new() -> Vocabulary {
  Vocabulary { words: Map(), by_lowercase: Map(), longest_spelling: 0 }
}

pub fn Vocabulary.listed(self, spelling: Str) -> [Meaning] {
  if @words.get(spelling) is some(meanings) { meanings } else { [] }
}

pub fn Vocabulary.add(edit self, spelling: Str, meaning: Meaning) {
  proved require meaning.spelling() == spelling.bytes

  // A new meaning never replaces an earlier one, and is only left out if it's there already.
  spec earlier = (old self).listed(spelling)
  claim identical(
    @listed(spelling),
    if earlier.any(each => each.is_same_as(meaning)) { earlier } else { earlier + [meaning] },
  )
  claim every other: Text {
    other == spelling or identical(@listed(other), (old self).listed(other))
  }

  if @listed(spelling).any(each => each.is_same_as(meaning)) { return }
  @words.get_or_insert(spelling, []).push(meaning)
  @by_lowercase.get_or_insert(spelling.bytes.lower_ascii(), []).push(meaning)
  @longest_spelling = max(@longest_spelling, spelling.size)
}

// Returns the word's one meaning, or none if it's unknown.
pub fn Vocabulary.look_up(self, spelling: Str) -> Meaning? fails Problem {
  spec listed = @listed(spelling)
  claim if listed.size > 1 { fails Problem { reason: :ambiguous, .. } }
  claim if succeeds and listed.size == 1 { identical(result, some(listed[0])) }

  // A word that's listed only as a substance can be used, whatever else is in the table.
  claim if listed is [:label(_)] { succeeds }

  // A joined word, such as "tonCO2e", can be ambiguous too.
  claim fails == (@meaning_count(spelling) > 1)
  claim if fails problem { @reports(spelling, problem) }
  claim if succeeds { (result is none) == (@meaning_count(spelling) == 0) }
  claim if succeeds and result is some(meaning) {
    @only_means(spelling, meaning) and meaning.spelling() == spelling.bytes
  }

  meanings = @listed(spelling) + @labelled_units(spelling)
  if meanings.size > 1 { fail ambiguity(spelling, meanings) }
  meanings.first()
}

fn ambiguity(word: Str, meanings: [Meaning]) -> Problem {
  names = meanings.map(meaning => meaning.name())
  Problem {
    reason: :ambiguous,
    message: "'{word}' could mean {names.join(" or ")}",
    word,
    meanings: names,
  }
}

// Every way to split the word into a unit and a label. A substance's own name is never split, or
// "methane" could be a metre of ethane.
fn Vocabulary.labelled_units(self, spelling: Str) -> List<Meaning> {
  claim result.size == range_list(1, spelling.size).sum(split => @join_count(spelling, split))
  claim every meaning in result {
    any split in 1..spelling.size { @joins(spelling, split, meaning) }
  }

  claim every split in 1..spelling.size {
    every meaning: Meaning {
      not @joins(spelling, split, meaning) or holds(result, meaning)
    }
  }

  var found = List<Meaning>()
  if @is_substance(spelling) { return found }

  for split in 1..spelling.size {
    invariant found.size == range_list(1, split).sum(each => @join_count(spelling, each))

    if not spelling.is_boundary(split) { continue }
    firsts = @listed(spelling[..split])
    if firsts.is_empty() { continue }
    found.append(pairs(firsts, @listed(spelling[split..])))
  }

  found
}

// Joins each unit in `firsts` to each label in `seconds`.
fn pairs(firsts: [Meaning], seconds: [Meaning]) -> List<Meaning> {
  claim result.size
    == firsts.count(each => each is :unit(_)) * seconds.count(each => each is :label(_))
  claim every meaning: Meaning { holds(result, meaning) == is_pair(meaning, firsts, seconds) }

  var found = List<Meaning>()
  for at, first in firsts {
    invariant every meaning: Meaning {
      holds(found, meaning) == is_pair(meaning, firsts[..at], seconds)
    }

    :unit(unit) = first else continue
    for done, second in seconds {
      invariant every meaning: Meaning {
        holds(found, meaning)
          == (is_pair(meaning, firsts[..at], seconds) or is_pair(meaning, [first], seconds[..done]))
      }

      if second is :label(label) { found.push(:labelled_unit(unit, label)) }
    }
  }

  found
}

// Returns the longest known word that `text` starts with, so "short ton" isn't read as two.
pub fn Vocabulary.first_word(self, text: Str) -> Word? fails Problem {
  claim if succeeds and result is some(word) { @listed(word.spelling).size <= 1 }
  claim if succeeds and result is some(word) {
    text.starts_with(word.spelling)
      and word.meaning.spelling() == word.spelling.bytes
      and @has_longest_word_at(text, word.spelling.size)
      and @only_means(word.spelling, word.meaning)
  }

  claim if succeeds and result is none {
    every end in 1..=text.size { not @has_word_at(text, end) }
  }

  // A shorter word is never tried in place of an ambiguous one.
  claim if fails problem {
    text.starts_with(problem.word)
      and @has_longest_word_at(text, problem.word.size)
      and @meaning_count(problem.word) > 1
      and @reports(problem.word, problem)
  }

  var end = @last_word_end(text, up_to: text.size)
  while end > 0 {
    invariant end == 0 or may_end_at(text, end)

    // Longer words come first, so the first that's found is the longest.
    invariant every later in end + 1..=text.size { not @has_word_at(text, later) }

    if @look_up(text[..end]) is some(meaning) { return Word { spelling: text[..end], meaning } }
    end = @last_word_end(text, up_to: end - 1)
  }

  none
}

// Whether `text` starts with a known word of more than `size` bytes, even an ambiguous one.
pub fn Vocabulary.starts_with_longer_word(self, text: Str, size: Size) -> Bool {
  var end = @last_word_end(text, up_to: text.size)
  while end > size and not @is_known(text[..end]) { end = @last_word_end(text, up_to: end - 1) }
  end > size
}

// The last place where a word at the start of `text` could end, in any capitals, or 0 if there's
// none.
fn Vocabulary.last_word_end(self, text: Str, up_to: Size) -> Size {
  require up_to <= text.size
  claim result <= up_to and (result == 0 or may_end_at(text, result))
  claim every later in result + 1..=up_to {
    not @has_word_at(text, later) and not @has_word_in_any_capitals_at(text, later)
  }

  // A joined word is two spellings, so no word is more than twice as long as the longest.
  max_word_size = 2 * @longest_spelling
  prove every end in max_word_size + 1..=text.size { not @has_word_at(text, end) }

  for end in reverse 1..min(up_to, max_word_size) + 1 {
    if text.is_boundary(end) and is_word_end(text[end..]) { return end }
  }

  0
}

pub fn Vocabulary.is_known(self, spelling: Str) -> Bool { @count_meanings(spelling) > 0 }

pub fn Vocabulary.is_ambiguous(self, spelling: Str) -> Bool { @count_meanings(spelling) > 1 }

pub fn Vocabulary.is_substance(self, spelling: Str) -> Bool {
  @listed(spelling).any(each => each is :label(_))
}

fn Vocabulary.count_meanings(self, spelling: Str) -> Int {
  @listed(spelling).size + @labelled_units(spelling).size
}
