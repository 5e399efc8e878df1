// What a word can mean, and where one ends, for the claims on ambiguity.

part of vocabulary

pub spec fn Meaning.spelling(self) -> [u8] {
  match self {
    :unit(unit) => unit.spelling.bytes
    :label(label) => label.spelling.bytes
    :labelled_unit(unit, label) => unit.spelling.bytes + label.spelling.bytes
  }
}

// Whether the table gives a word this meaning, by listing it or as a unit with a label joined on.
pub spec fn Vocabulary.allows(self, spelling: Str, meaning: Meaning) -> Bool {
  @lists(spelling, meaning) or any split in 1..spelling.size { @joins(spelling, split, meaning) }
}

pub spec fn Vocabulary.lists(self, spelling: Str, meaning: Meaning) -> Bool {
  holds(@listed(spelling), meaning)
}

// A word may be split between any two characters, unless it's listed as a substance.
pub spec fn Vocabulary.may_split(self, spelling: Str, split: Int) -> Bool {
  0 < split < spelling.size
    and spelling.is_boundary(split)
    and every meaning in @listed(spelling) { meaning is not :label(_) }
}

pub spec fn Vocabulary.joins(self, spelling: Str, split: Int, meaning: Meaning) -> Bool {
  @may_split(spelling, split)
    and meaning is :labelled_unit(unit, label)
    and @lists(spelling[..split], :unit(unit))
    and @lists(spelling[split..], :label(label))
}

// How many meanings `allows` has in all.
pub spec fn Vocabulary.meaning_count(self, spelling: Str) -> Int {
  @listed(spelling).size + range_list(1, spelling.size).sum(split => @join_count(spelling, split))
}

pub spec fn Vocabulary.join_count(self, spelling: Str, split: Int) -> Int {
  if not @may_split(spelling, split) { return 0 }
  @listed(spelling[..split]).count(each => each is :unit(_))
    * @listed(spelling[split..]).count(each => each is :label(_))
}

// Whether the word has this meaning and no other.
pub spec fn Vocabulary.only_means(self, spelling: Str, meaning: Meaning) -> Bool {
  @allows(spelling, meaning)
    and @meaning_count(spelling) == 1
    and every other: Meaning { not @allows(spelling, other) or identical(other, meaning) }
}

// Whether this is the refusal for a word with several meanings, and names every one.
pub spec fn Vocabulary.reports(self, spelling: Str, problem: Problem) -> Bool {
  problem.reason is :ambiguous
    and problem.word == spelling
    and problem.meanings.size == @meaning_count(spelling)
    and every meaning: Meaning {
      not @allows(spelling, meaning) or problem.meanings.has(meaning.name())
    }
}

pub spec fn holds(meanings: [Meaning], meaning: Meaning) -> Bool {
  any each in meanings { identical(each, meaning) }
}

spec fn is_pair(meaning: Meaning, firsts: [Meaning], seconds: [Meaning]) -> Bool {
  meaning is :labelled_unit(unit, label)
    and holds(firsts, :unit(unit))
    and holds(seconds, :label(label))
}

// Whether the first `end` bytes of the text are a whole word that the table knows.
pub spec fn Vocabulary.has_word_at(self, text: Str, end: Int) -> Bool {
  0 < end <= text.size
    and text.is_boundary(end)
    and is_word_end(text[end..])
    and @meaning_count(text[..end]) > 0
}

pub spec fn Vocabulary.has_longest_word_at(self, text: Str, end: Int) -> Bool {
  @has_word_at(text, end) and every later in end + 1..=text.size { not @has_word_at(text, later) }
}

proof fn Vocabulary.long_words_are_unknown(self, spelling: Str) {
  require spelling.size > 2 * @longest_spelling
  claim @meaning_count(spelling) == 0

  prove every split in 1..spelling.size { @join_count(spelling, split) == 0 }
}
