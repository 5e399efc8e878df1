// When some tokens account for every byte of a text.

part of tokens

// Whether the tokens say the first `end` bytes of the text, in order, with only spaces between
// them.
pub spec fn covers(tokens: [Token], text: Str, end: Int, words: Vocabulary) -> Bool {
  decreases tokens.size

  if tokens.size == 0 { return end == 0 }
  any count in 0..tokens.size {
    any start in 0..=text.size {
      covers(tokens[..count], text, start, words)
        and text.is_boundary(start)
        and says_then_spaces(tokens[count..], text[start..], end - start, words)
    }
  }
}

pub spec fn says_then_spaces(tokens: [Token], text: Str, end: Int, words: Vocabulary) -> Bool {
  opaque

  end <= text.size and any size in 0..=end {
    says(tokens, text, size, words) and every byte in text.bytes[size..end] { byte.is_space() }
  }
}

// Whether the first `end` bytes are one word with any power, one number or one sign, and the tokens
// are what that says. A number or a sign is never read where a word of the table starts.
pub spec fn says(tokens: [Token], text: Str, end: Int, words: Vocabulary) -> Bool {
  opaque

  if not 0 <= end <= text.size { return false }
  piece = text.bytes[..end]
  match tokens {
    [:unit(unit, suffix)] => {
      starts_with_word(text, :unit(unit), words)
        and unit.spelling.size <= end
        and is_power(piece[unit.spelling.size..], suffix)
    }
    [:label(label)] => starts_with_word(text, :label(label), words) and piece == label.spelling
    [:unit(unit, suffix), :label(label)] => {
      starts_with_word(text, :labelled_unit(unit, label), words)
        and suffix is :label
        and piece == unit.spelling.bytes + label.spelling.bytes
    }
    [:count(count)] =>
      has_no_word(text, words) and piece == count.spelling and is_value_of(piece, count.value)
    [sign] => has_no_word(text, words) and is_sign_for(piece.lower_ascii(), sign)
    else => false
  }
}

// Whether this is the one meaning of the longest word that the text starts with.
pub spec fn starts_with_word(text: Str, meaning: Meaning, words: Vocabulary) -> Bool {
  end = meaning.spelling().size
  words.has_longest_word_at(text, end)
    and text.bytes[..end] == meaning.spelling()
    and words.only_means(text[..end], meaning)
}

pub spec fn has_no_word(text: Str, words: Vocabulary) -> Bool {
  every end in 1..=text.size { not words.has_word_at(text, end) }
}

pub spec fn is_power(text: [u8], suffix: Suffix) -> Bool {
  :power(power) = suffix else return text.size == 0 and suffix is :nothing
  match text {
    [digit] | ['^', digit] => '1' <= digit <= '9' and power == digit - '0'
    ['-', digit] | ['^', '-', digit] => '1' <= digit <= '9' and power == '0' - digit
    else => false
  }
}

pub spec fn is_sign_for(text: [u8], token: Token) -> Bool {
  match token {
    :per => text == "/" or text == "per"
    :of => text == "of"
    :times => text == "*" or text == "-" or text == "."
    :open => text == "("
    :close => text == ")"
    :unit(_, _) | :label(_) | :count(_) => false
  }
}

proof fn covers_more(
  before: [Token],
  tokens: [Token],
  text: Str,
  rest: Str,
  after: Str,
  next: Str,
  words: Vocabulary,
) {
  require is_suffix(rest, text), is_suffix(after, rest), next == after.trim_start()
  require covers(before, text, text.size - rest.size, words)
  require before.size < tokens.size, identical(tokens[..before.size], before)
  require says(tokens[before.size..], rest, rest.size - after.size, words)
  claim is_suffix(next, text) and covers(tokens, text, text.size - next.size, words)

  spec start = text.size - rest.size
  prove text.is_boundary(start) and text[start..] == rest
  prove says_then_spaces(tokens[before.size..], rest, rest.size - next.size, words)
}
