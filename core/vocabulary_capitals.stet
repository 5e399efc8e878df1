// Finds the words that differ from a supplier's only in the capitals of A to Z.

part of vocabulary

// Returns the size of the longest word that `text` starts with in any capitals, or 0 if there's
// none.
pub fn Vocabulary.longest_in_any_capitals(self, text: Str) -> Size {
  claim result == 0 or @has_word_in_any_capitals_at(text, result)
  claim every end in result + 1..=text.size { not @has_word_in_any_capitals_at(text, end) }

  var end = @last_word_end(text, up_to: text.size)
  while end > 0 {
    invariant end == 0 or may_end_at(text, end)

    meanings = @meanings_in_any_capitals(text[..end])
    prove meanings.size == 0 or holds(meanings, meanings[0])
    if not meanings.is_empty() { return end }
    end = @last_word_end(text, up_to: end - 1)
  }

  0
}

// Returns the one thing that the word means in any capitals, in the table's first spelling of it.
pub fn Vocabulary.look_up_in_any_capitals(self, word: Str) -> Meaning? fails Problem {
  claim if succeeds and result is some(meaning) {
    @only_means_in_any_capitals(word, meaning) and is_alike(meaning.spelling(), word)
  }

  claim if succeeds and result is none {
    every meaning: Meaning { not @may_stand_for(word, meaning) }
  }

  claim if fails problem { @reports_in_any_capitals(word, problem) }

  meanings = @meanings_stood_for(word)
  var distinct = List<Meaning>()
  for at, meaning in meanings {
    invariant every done in meanings[..at] {
      any each in distinct { is_one_thing(each, done) }
    }

    if not distinct.any(each => each.is_synonym_of(meaning)) { distinct.push(meaning) }
  }

  if distinct.size > 1 { fail ambiguity(word, distinct) }
  distinct.first()
}

// A listed word comes before a join that's spelled in other capitals than it, so "Tonnes" is
// "tonnes", and not the "tonneS" that a substance "S" makes.
fn Vocabulary.meanings_stood_for(self, word: Str) -> List<Meaning> {
  claim every meaning: Meaning { holds(result, meaning) == @may_stand_for(word, meaning) }

  meanings = @meanings_in_any_capitals(word)
  listed = @listed_as(word.bytes.lower_ascii())
  prove (listed.size > 0) == @matches_listed(word)
  if listed.is_empty() { return meanings }

  var kept = List<Meaning>()
  for at, meaning in meanings {
    invariant every each: Meaning {
      holds(kept, each) == (holds(meanings[..at], each) and @may_stand_for(word, each))
    }

    spelling = meaning.text()
    proof @stands_for_its_own_word(word, meaning, spelling)
    if not @listed(spelling).is_empty() { kept.push(meaning) }
  }

  kept
}

// All that's meant by the words, listed or joined, that are this one apart from their capitals.
fn Vocabulary.meanings_in_any_capitals(self, word: Str) -> List<Meaning> {
  claim every meaning: Meaning {
    holds(result, meaning) == @allows_in_any_capitals(word, meaning)
  }

  lowercase = word.bytes.lower_ascii()
  var found = copy @listed_as(lowercase)
  for split in 1..lowercase.size {
    invariant every meaning: Meaning {
      holds(found, meaning)
        == (@lists_as(lowercase, meaning)
          or any done in 1..split { @joins_as(lowercase, done, meaning) })
    }

    found.append(@joined_as(lowercase, split))
  }

  found
}

fn Vocabulary.joined_as(self, lowercase: [u8], split: Size) -> List<Meaning> {
  require 0 < split < lowercase.size
  claim every meaning: Meaning {
    holds(result, meaning) == @joins_as(lowercase, split, meaning)
  }

  prove every meaning: Meaning {
    every spelling: Text {
      if spelling.bytes.lower_ascii() == lowercase and @joins(spelling, split, meaning) {
        is_pair(meaning, @listed_as(lowercase[..split]), @listed_as(lowercase[split..]))
      }
    }
  } by {
    @a_join_is_a_pair(spelling, split, meaning)
  }

  var found = List<Meaning>()
  firsts = @listed_as(lowercase[..split])
  if firsts.is_empty() { return found }

  joined = pairs(firsts, @listed_as(lowercase[split..]))
  for at, pair in joined {
    invariant every meaning: Meaning {
      holds(found, meaning)
        == (holds(joined[..at], meaning) and @joins_as(lowercase, split, meaning))
    }

    spelling = pair.text()
    proof @a_pair_is_a_join(lowercase, split, pair, spelling)
    if not @is_substance(spelling) { found.push(pair) }
  }

  found
}

fn Vocabulary.listed_as(self, lowercase: [u8]) -> [Meaning] {
  if @by_lowercase.get(lowercase) is some(meanings) { meanings } else { [] }
}

// The word that has this meaning.
pub fn Meaning.text(self) -> Text {
  claim result.bytes == @spelling()

  match self {
    :unit(unit) => unit.spelling
    :label(label) => label.spelling
    :labelled_unit(unit, label) => unit.spelling + label.spelling
  }
}

// The same meaning, for its word in other capitals.
pub fn Meaning.spelled_as(self, word: Str) -> Meaning {
  match self {
    :unit(unit) => :unit(NamedUnit { ..unit, spelling: word })
    :label(label) => :label(Label { ..label, spelling: word })
    :labelled_unit(unit, label) => :labelled_unit(
      NamedUnit { ..unit, spelling: word[..unit.spelling.size] },
      Label { ..label, spelling: word[unit.spelling.size..] },
    )
  }
}

// Whether these are two spellings of one thing, as "kL" and "kl" are.
fn Meaning.is_synonym_of(self, other: Meaning) -> Bool {
  @text() != other.text() and match (self, other) {
    (:unit(a), :unit(b)) => a.is_same_as(b)
    (:label(a), :label(b)) => a.substance == b.substance
    (:labelled_unit(a, of_a), :labelled_unit(b, of_b)) =>
      a.is_same_as(b) and of_a.substance == of_b.substance
    else => false
  }
}
