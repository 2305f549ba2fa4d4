// What's known about people besides their answers, such as the area that they live in.
import ./answer { Respondent }

// The group of those who have no value in a column. A cell that says so joins it.
pub const not_given = "Not given"

// One cell of a column to compare by, without the spaces around it. It may be empty.
pub data Value { respondent: Respondent, column: Text, text: Text }

// What's stored for this person in this column, once these cells have been taken in order.
pub spec fn last_given(values: [Value], person: Respondent, column: Text, had: Text?) -> Text? {
  last = values.last() else return had
  if last.respondent == person and last.column == column and last.text != "" { return last.text }
  last_given(values[..values.size - 1], person, column, had)
}
