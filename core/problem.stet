// Why something was refused. It's a flat record so that Go can read it without a case for each
// reason.

pub type Reason =
  | bad_number
  | bad_unit
  | unknown_word
  | ambiguous
  | different_dimension
  | different_substance
  | unclear_substance
  | several_factors
  | bad_table
  | too_long

pub data Problem {
  reason: Reason,
  message: Text,
  // The word that's unknown or ambiguous.
  word: Text = "",
  // The names of all that an ambiguous word could mean, in the table's order.
  meanings: List<Text> = [],
}

pub Problem is Shown {
  fn text(self) -> Text { @message }
}

pub fn problem(reason: Reason, message: Str) -> Problem { Problem { reason, message } }
