// What a word can mean, and where one ends, for the claims on ambiguity.

part of vocabulary

pub spec fn Meaning.spelling(self) -> [u8] {
  match self {
    :unit(unit) => unit.spelling.bytes
    :label(label) => label.spelling.bytes
    :labelled_unit(unit, label) => unit.spelling.bytes + label.spelling.bytes
  }
}

// Whether the table gives a word this meaning, by listing it or as a unit with a label joined on.
pub spec fn Vocabulary.allows(self, spelling: Str, meaning: Meaning) -> Bool {
  @lists(spelling, meaning) or any split in 1..spelling.size { @joins(spelling, split, meaning) }
}

pub spec fn Vocabulary.lists(self, spelling: Str, meaning: Meaning) -> Bool {
  holds(@listed(spelling), meaning)
}

// A word may be split between any two characters, unless it's listed as a substance.
pub spec fn Vocabulary.may_split(self, spelling: Str, split: Int) -> Bool {
  0 < split < spelling.size
    and spelling.is_boundary(split)
    and every meaning in @listed(spelling) { meaning is not :label(_) }
}

pub spec fn Vocabulary.joins(self, spelling: Str, split: Int, meaning: Meaning) -> Bool {
  @may_split(spelling, split)
    and meaning is :labelled_unit(unit, label)
    and @lists(spelling[..split], :unit(unit))
    and @lists(spelling[split..], :label(label))
}

// How many meanings `allows` has in all.
pub spec fn Vocabulary.meaning_count(self, spelling: Str) -> Int {
  @listed(spelling).size + range_list(1, spelling.size).sum(split => @join_count(spelling, split))
}

pub spec fn Vocabulary.join_count(self, spelling: Str, split: Int) -> Int {
  if not @may_split(spelling, split) { return 0 }
  @listed(spelling[..split]).count(each => each is :unit(_))
    * @listed(spelling[split..]).count(each => each is :label(_))
}

// Whether the word has this meaning and no other.
pub spec fn Vocabulary.only_means(self, spelling: Str, meaning: Meaning) -> Bool {
  @allows(spelling, meaning)
    and @meaning_count(spelling) == 1
    and every other: Meaning { not @allows(spelling, other) or identical(other, meaning) }
}

// Whether this is the refusal for a word with several meanings, and names every one.
pub spec fn Vocabulary.reports(self, spelling: Str, problem: Problem) -> Bool {
  problem.reason is :ambiguous
    and problem.word == spelling
    and problem.meanings.size == @meaning_count(spelling)
    and every meaning: Meaning {
      not @allows(spelling, meaning) or problem.meanings.has(meaning.name())
    }
}

pub spec fn holds(meanings: [Meaning], meaning: Meaning) -> Bool {
  any each in meanings { identical(each, meaning) }
}

spec fn is_pair(meaning: Meaning, firsts: [Meaning], seconds: [Meaning]) -> Bool {
  meaning is :labelled_unit(unit, label)
    and holds(firsts, :unit(unit))
    and holds(seconds, :label(label))
}

pub spec fn may_end_at(text: Str, end: Int) -> Bool {
  0 < end <= text.size and text.is_boundary(end) and is_word_end(text[end..])
}

// Whether the first `end` bytes of the text are a whole word that the table knows.
pub spec fn Vocabulary.has_word_at(self, text: Str, end: Int) -> Bool {
  may_end_at(text, end) and @meaning_count(text[..end]) > 0
}

pub spec fn Vocabulary.has_longest_word_at(self, text: Str, end: Int) -> Bool {
  @has_word_at(text, end) and every later in end + 1..=text.size { not @has_word_at(text, later) }
}

// Whether two texts differ in nothing but the capitals of A to Z.
pub spec fn is_alike(a: [u8], b: [u8]) -> Bool { a.lower_ascii() == b.lower_ascii() }

spec fn Vocabulary.lists_as(self, lowercase: [u8], meaning: Meaning) -> Bool {
  any spelling: Text {
    spelling.bytes.lower_ascii() == lowercase and @lists(spelling, meaning)
  }
}

spec fn Vocabulary.joins_as(self, lowercase: [u8], split: Int, meaning: Meaning) -> Bool {
  any spelling: Text {
    spelling.bytes.lower_ascii() == lowercase and @joins(spelling, split, meaning)
  }
}

// Whether the table gives this meaning to some word that's `word` apart from its capitals.
pub spec fn Vocabulary.allows_in_any_capitals(self, word: Str, meaning: Meaning) -> Bool {
  any spelling: Text { is_alike(spelling, word) and @allows(spelling, meaning) }
}

// The same, except that a word that matches any listed ones only has the meanings of those.
pub spec fn Vocabulary.may_stand_for(self, word: Str, meaning: Meaning) -> Bool {
  any spelling: Text {
    is_alike(spelling, word)
      and @allows(spelling, meaning)
      and (@listed(spelling).size > 0 or not @matches_listed(word))
  }
}

pub spec fn Vocabulary.matches_listed(self, word: Str) -> Bool {
  any spelling: Text { is_alike(spelling, word) and @listed(spelling).size > 0 }
}

// Whether the word may stand for this meaning, and for nothing different.
pub spec fn Vocabulary.only_means_in_any_capitals(self, word: Str, meaning: Meaning) -> Bool {
  @may_stand_for(word, meaning) and every other: Meaning {
    not @may_stand_for(word, other) or is_one_thing(meaning, other)
  }
}

// Whether this is the refusal for such a word, and names each thing that it could mean.
pub spec fn Vocabulary.reports_in_any_capitals(self, word: Str, problem: Problem) -> Bool {
  problem.reason is :ambiguous and problem.word == word and every meaning: Meaning {
    not @may_stand_for(word, meaning) or any named: Meaning {
      is_one_thing(named, meaning) and problem.meanings.has(named.name())
    }
  }
}

// Whether two meanings have the same size, dimensions and substance.
pub spec fn is_one_thing(a: Meaning, b: Meaning) -> Bool {
  match (a, b) {
    (:unit(x), :unit(y)) => x.size == y.size and x.dimensions == y.dimensions
    (:label(x), :label(y)) => x.substance == y.substance
    (:labelled_unit(x, of_x), :labelled_unit(y, of_y)) =>
      x.size == y.size and x.dimensions == y.dimensions and of_x.substance == of_y.substance
    else => false
  }
}

pub spec fn Vocabulary.has_word_in_any_capitals_at(self, text: Str, end: Int) -> Bool {
  may_end_at(text, end) and any meaning: Meaning { @allows_in_any_capitals(text[..end], meaning) }
}

// Only one word can have a meaning, since the meaning holds its spelling.
proof fn Vocabulary.stands_for_its_own_word(self, word: Str, meaning: Meaning, spelling: Text) {
  require @allows_in_any_capitals(word, meaning), spelling.bytes == meaning.spelling()
  require @matches_listed(word)
  claim @may_stand_for(word, meaning) == (@listed(spelling).size > 0)

  prove every other: Text {
    if @allows(other, meaning) { other == spelling }
  }
}

// A pair from the two halves of a lowercase word is a joined word, unless that's a substance's
// name.
proof fn Vocabulary.a_pair_is_a_join(
  self,
  lowercase: [u8],
  split: Int,
  meaning: Meaning,
  spelling: Text,
) {
  require 0 < split < lowercase.size, spelling.bytes == meaning.spelling()
  claim @joins_as(lowercase, split, meaning)
    == (is_pair(meaning, @listed_as(lowercase[..split]), @listed_as(lowercase[split..]))
      and not @is_substance(spelling))

  if meaning is :labelled_unit(unit, label) {
    if is_pair(meaning, @listed_as(lowercase[..split]), @listed_as(lowercase[split..]))
        and not @is_substance(spelling) {
      prove @lists_as(lowercase[split..], :label(label))
      prove @lists(unit.spelling, :unit(unit))
        and unit.spelling.bytes.lower_ascii() == lowercase[..split]
      prove spelling.is_boundary(split)
    }
  }

  prove every other: Text {
    if other.bytes.lower_ascii() == lowercase and @joins(other, split, meaning) {
      other == spelling
        and is_pair(meaning, @listed_as(lowercase[..split]), @listed_as(lowercase[split..]))
    }
  } by {
    @a_join_is_a_pair(other, split, meaning)
  }
}

proof fn Vocabulary.a_join_is_a_pair(self, spelling: Text, split: Int, meaning: Meaning) {
  require @joins(spelling, split, meaning)

  spec lowercase = spelling.bytes.lower_ascii()
  claim spelling.bytes == meaning.spelling()
  claim is_pair(meaning, @listed_as(lowercase[..split]), @listed_as(lowercase[split..]))

  prove spelling[..split].bytes.lower_ascii() == lowercase[..split]
  prove spelling[split..].bytes.lower_ascii() == lowercase[split..]
}
