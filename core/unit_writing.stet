// Writes a unit as text.

part of unit

// The usual form, such as "kg CO2e/100 km^2", for people to read. A table may read it differently.
pub Unit is Shown {
  fn text(self) -> Text { @join_groups(group => group.usual_text(group.usual_words())) }
}

// Returns text for a caller to pass back as a unit. It reads as this unit if the table leaves a way
// to spell it. Otherwise reading it is refused, as ambiguous or as a bad unit.
pub fn Unit.text_for(self, words: Vocabulary) -> Text {
  @join_groups(group => group.text_for(words))
}

fn Unit.join_groups(self, text_of: fn(Group) -> Text) -> Text {
  above = @groups.filter(group => not group.is_below).map(group => text_of(group))
  below = @groups.filter(group => group.is_below).map(group => text_of(group))
  ([above.join("·")] + below).join("/")
}

// The forms are tried in the order that they have here.
fn Group.text_for(self, words: Vocabulary) -> Text {
  // Joined, as in "km·tC", where "C" by itself could also be a coulomb.
  if @needs_joined_label(words) { return @with_count(@dotted_text(before_label: ""), words) }

  // The usual form, as in "100 km^2·t coal".
  if @usual_text_for(words) is some(text) { return text }

  // Dotted, as in "km·km·t·coal", where "km^2", "t coal" or "100 km" is a word of its own.
  @with_count(@dotted_text(before_label: "·"), words)
}

// Puts any count in front of the group's dotted text, in the first form that's read as a count.
fn Group.with_count(self, take dotted: Text, words: Vocabulary) -> Text {
  count = @count else return dotted

  // In brackets, as in "(100) km".
  after_bracket = "{count.spelling}) {dotted}"
  if starts_with_count(after_bracket, count, words) { return "({after_bracket}" }

  // Touching, as in "100km". If the table lists "1", then "(100)" would start with a power of that.
  touching = "{count.spelling}{dotted}"
  if starts_with_count(touching, count, words) { return touching }

  malformed_on_purpose(count, dotted)
}

// For a count that the table leaves no way to write. A count is below the line, so this gives two
// slashes in a row, as in "L//2 100 km". That's refused, where "L/2 100 km" would be misread.
fn malformed_on_purpose(count: Count, dotted: Str) -> Text { "/{count.spelling} {dotted}" }

// Whether the label, or the word before it, is ambiguous by itself.
fn Group.needs_joined_label(self, words: Vocabulary) -> Bool {
  label = @label else return false
  term = @terms.last() else return false

  // A join that's a substance's name would be misread. Apart, the words are only ambiguous.
  if words.is_substance(term.unit.spelling + label.spelling) { return false }
  words.is_ambiguous(label.spelling) or words.is_ambiguous(term.unit.spelling)
}

// Returns none if the table would read the count, a power or the label as part of something else.
fn Group.usual_text_for(self, words: Vocabulary) -> Text? {
  usual_words = @usual_words()
  for at, word in usual_words {
    if words.starts_with_longer_word(word, @terms[at].unit.spelling.size) { return none }
  }

  text = @usual_text(usual_words)
  if @count is some(count) and not starts_with_count(text, count, words) { return none }
  text
}

fn Group.usual_text(self, usual_words: [Text]) -> Text {
  count = if @count is some(each) { "{each.spelling} " } else { "" }
  count + usual_words.join("·")
}

// Each word with its power, and the last with the label too.
fn Group.usual_words(self) -> List<Text> {
  var texts = @terms.map(term => {
    if term.power == 1 { term.unit.spelling } else { "{term.unit.spelling}^{term.power}" }
  })

  if @label is some(label) and edit texts.last() is some(last) { last.add(" {label.spelling}") }
  texts
}

// Puts a "·" between the words, since no spelling can have one, and repeats a word for its power.
fn Group.dotted_text(self, before_label: Str) -> Text {
  spellings = @terms.flat_map(term => List.filled(term.power, term.unit.spelling))
  label = if @label is some(each) { "{before_label}{each.spelling}" } else { "" }
  spellings.join("·") + label
}

// Whether the count is read by itself at the start of the text. It could be taken for the start of
// a word, or run on into one, as the 2 of "2 100 km" does.
fn starts_with_count(text: Str, count: Count, words: Vocabulary) -> Bool {
  plain = normalize(text)
  if words.starts_with_longer_word(plain, 0) { return false }
  (_, rest) = read_number(plain) catch _ { return false }
  plain.size - rest.size == count.spelling.size
}
