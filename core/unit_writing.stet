// Writes a unit as text.

part of unit

// Returns text that reads back as this unit. The usual text may not. The table could list "t coal"
// as a word of its own, and the "C" of "tC" could be a coulomb once it stands alone.
pub fn Unit.text_for(self, words: Vocabulary) -> Text {
  @join_groups(group => {
    if group.needs_joined_label(words) {
      group.text_apart(words, before_label: "")
    } else if group.runs_together(words) {
      group.text_apart(words, before_label: "·")
    } else {
      group_text(group)
    }
  })
}

pub Unit is Shown {
  fn text(self) -> Text { @join_groups(group_text) }
}

fn Unit.join_groups(self, text_of: fn(Group) -> Text) -> Text {
  above = @groups.filter(group => not group.is_below).map(group => text_of(group))
  below = @groups.filter(group => group.is_below).map(group => text_of(group))
  ([above.join("·")] + below).join("/")
}

fn group_text(group: Group) -> Text {
  count = if group.count is some(each) { "{each.spelling} " } else { "" }
  count + group_pieces(group).join("·")
}

// Each word with its power, and the last with the label too.
fn group_pieces(group: Group) -> List<Text> {
  var pieces = group.terms.map(term => {
    if term.power == 1 { term.unit.spelling } else { "{term.unit.spelling}^{term.power}" }
  })

  if group.label is some(label) and edit pieces.last() is some(last) {
    last.add(" {label.spelling}")
  }

  pieces
}

// Whether the count, a power or the label would be read as part of something else in the usual
// text.
fn Group.runs_together(self, words: Vocabulary) -> Bool {
  for at, piece in group_pieces(self) {
    if words.starts_with_longer_word(piece, @terms[at].unit.spelling.size) { return true }
  }

  @count is some(count) and not starts_with_count(group_text(self), count, words)
}

// Whether the count is read by itself at the start of the text. It could be taken for the start of
// a word, or run on into one, as the 2 of "2 100 km" does.
fn starts_with_count(text: Str, count: Count, words: Vocabulary) -> Bool {
  plain = normalize(text)
  if words.starts_with_longer_word(plain, 0) { return false }
  (_, rest) = read_number(plain) catch _ { return false }
  plain.size - rest.size == count.spelling.size
}

fn Group.needs_joined_label(self, words: Vocabulary) -> Bool {
  label = @label else return false
  term = @terms.last() else return false

  // A join that's a substance's name would be misread. Apart, the words are only ambiguous.
  if words.is_substance(term.unit.spelling + label.spelling) { return false }
  words.is_ambiguous(label.spelling) or words.is_ambiguous(term.unit.spelling)
}

// Puts a "·" between all of the words, since no spelling can have one.
fn Group.text_apart(self, words: Vocabulary, before_label: Str) -> Text {
  spellings = @terms.flat_map(term => List.filled(term.power, term.unit.spelling))
  label = if @label is some(each) { "{before_label}{each.spelling}" } else { "" }
  apart = spellings.join("·") + label
  count = @count else return apart

  // If the table lists "1", then "(100) km" starts with a power of it, but "100km" doesn't.
  for (open, close) in [("(", ") "), ("", "")] {
    text = "{count.spelling}{close}{apart}"
    if starts_with_count(text, count, words) { return "{open}{text}" }
  }

  // The table leaves no way to write this count. A second slash is refused, and can't be misread.
  "/{count.spelling} {apart}"
}
