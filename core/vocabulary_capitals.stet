// Finds the words that differ from a supplier's only in the capitals of A to Z.

part of vocabulary

// Returns the size of the longest word that `text` starts with in any capitals, or 0 if there's
// none.
pub fn Vocabulary.longest_in_any_capitals(self, text: Str) -> Size {
  for end in reverse 1..min(text.size, 2 * @longest_spelling) + 1 {
    if not text.is_boundary(end) or not is_word_end(text[end..]) { continue }
    if not @meanings_in_any_capitals(text[..end]).is_empty() { return end }
  }

  0
}

// Returns the one thing that the word means in any capitals, in the table's first spelling of it.
pub fn Vocabulary.look_up_in_any_capitals(self, word: Str) -> Meaning? fails Problem {
  var distinct = List<Meaning>()
  for meaning in @meanings_in_any_capitals(word) {
    if not distinct.any(each => each.is_synonym_of(meaning)) { distinct.push(meaning) }
  }

  if distinct.size > 1 { fail ambiguity(word, distinct) }
  distinct.first()
}

// All that's meant by the words, listed or joined, that are this one apart from their capitals.
fn Vocabulary.meanings_in_any_capitals(self, word: Str) -> List<Meaning> {
  lowercase = word.bytes.lower_ascii()
  var found = copy @listed_as(lowercase)
  for split in 1..lowercase.size {
    firsts = @listed_as(lowercase[..split])
    if firsts.is_empty() { continue }

    joined = pairs(firsts, @listed_as(lowercase[split..]))
    found.append(joined.filter(meaning => not @is_substance(meaning.text())))
  }

  found
}

fn Vocabulary.listed_as(self, lowercase: [u8]) -> [Meaning] {
  if @by_lowercase.get(lowercase) is some(meanings) { meanings } else { [] }
}

// The word that has this meaning.
pub fn Meaning.text(self) -> Text {
  match self {
    :unit(unit) => unit.spelling
    :label(label) => label.spelling
    :labelled_unit(unit, label) => unit.spelling + label.spelling
  }
}

// The same meaning, for its word in other capitals.
pub fn Meaning.spelled_as(self, word: Str) -> Meaning {
  match self {
    :unit(unit) => :unit(NamedUnit { ..unit, spelling: word })
    :label(label) => :label(Label { ..label, spelling: word })
    :labelled_unit(unit, label) => :labelled_unit(
      NamedUnit { ..unit, spelling: word[..unit.spelling.size] },
      Label { ..label, spelling: word[unit.spelling.size..] },
    )
  }
}

// Whether these are two spellings of one thing, as "kL" and "kl" are.
fn Meaning.is_synonym_of(self, other: Meaning) -> Bool {
  @text() != other.text() and match (self, other) {
    (:unit(a), :unit(b)) => a.is_same_as(b)
    (:label(a), :label(b)) => a.substance == b.substance
    (:labelled_unit(a, of_a), :labelled_unit(b, of_b)) =>
      a.is_same_as(b) and of_a.substance == of_b.substance
    else => false
  }
}
