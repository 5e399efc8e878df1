// What may change when a supplier's words are put into the table's capitals.

part of capitals

// Whether `respelled` is the first `end` bytes of the text, with nothing changed but the capitals
// of whole words that the table spells in another way.
pub spec fn is_respelled(respelled: [u8], text: Str, end: Int, words: Vocabulary) -> Bool {
  respelled.size == end and end <= text.size and every at, byte in respelled {
    byte.lower_ascii() == text[at].lower_ascii()
      and (byte == text[at] or is_in_respelled_word(at, respelled, text, words))
  }
}

pub spec fn is_in_respelled_word(at: Int, respelled: [u8], text: Str, words: Vocabulary) -> Bool {
  any start in 0..text.size {
    any end in 0..=respelled.size {
      start <= at < end
        and text.is_boundary(start)
        and is_table_spelling(respelled[start..end], text[start..], words)
    }
  }
}

// Whether the longest word that the text starts with in any capitals isn't in the table as it's
// written, and `spelling` is the table's word for the one thing that it can mean.
pub spec fn is_table_spelling(spelling: [u8], text: Str, words: Vocabulary) -> Bool {
  opaque

  end = spelling.size
  words.has_word_in_any_capitals_at(text, end)
    and (every later in end + 1..=text.size { not words.has_word_in_any_capitals_at(text, later) })
    and words.meaning_count(text[..end]) == 0
    and is_alike(spelling, text[..end])
    and any meaning: Meaning {
      meaning.spelling() == spelling and words.only_means_in_any_capitals(text[..end], meaning)
    }
}

// The text that an entry's unit is read from.
pub fn in_table_spelling(text: Str, words: Vocabulary) -> Text {
  _ = tokenize(text, words) catch _ { return respell(text, words).text }
  text
}

proof fn respells_more(
  before: [u8],
  respelled: [u8],
  text: Str,
  rest: Str,
  spelling: [u8],
  next: Str,
  words: Vocabulary,
) {
  require is_suffix(rest, text), is_suffix(next, rest), spelling.size <= rest.size - next.size
  require is_respelled(before, text, text.size - rest.size, words)
  require spelling.size == 0 or is_table_spelling(spelling, rest, words)
  require respelled == before + spelling + rest.bytes[spelling.size..rest.size - next.size]
  claim is_suffix(next, text) and is_respelled(respelled, text, text.size - next.size, words)

  spec start = text.size - rest.size
  spec end = start + spelling.size
  prove text.is_boundary(start) and text[start..] == rest
  prove respelled[start..end] == spelling

  prove every at in 0..start {
    not is_in_respelled_word(at, before, text, words)
      or is_in_respelled_word(at, respelled, text, words)
  }
}
