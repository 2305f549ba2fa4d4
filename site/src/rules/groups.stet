// What's known about people besides their answers, such as the area that they live in, and the
// groups that it puts them in.
import unicode
import ./answer { Respondent }
import ./study { Study }

// The group of those who have no value in a column. A cell that says so joins it.
pub const not_given = "Not given"

// One cell of a column to compare by, without the spaces around it. It may be empty.
pub data Value { respondent: Respondent, column: Text, text: Text }

// What's stored for this person in this column, once these cells have been taken in order.
spec fn last_given(values: [Value], person: Respondent, column: Text, had: Text?) -> Text? {
  last = values.last() else return had
  if last.respondent == person and last.column == column and last.text != "" { return last.text }
  last_given(values[..values.size - 1], person, column, had)
}

// Whether each person with an answer has their last value that isn't blank, and nobody else's
// has changed.
pub spec fn has_taken(after: Study, before: Study, values: [Value]) -> Bool {
  every person: Respondent {
    every column: Text {
      had = before.stored_value(person, column)
      after.stored_value(person, column)
        == if after.has_answer_from(person) { last_given(values, person, column, had) } else { had }
    }
  }
}

// Whether this author's values have gone if they have no answer left, and nobody else's have
// changed.
pub spec fn has_let_go(after: Study, before: Study, author: Respondent) -> Bool {
  every person: Respondent {
    has_left = person == author and not after.has_answer_from(person)
    every column: Text {
      after.stored_value(person, column)
        == if has_left { none } else { before.stored_value(person, column) }
    }
  }
}

// The people who have one value in a column.
pub data Group { column: Text, value: Text }

pub fn Group.label(self) -> Text { "{@column}: {@value}" }

// The column's groups that have someone in them, in order, with "Not given" last.
pub fn groups_in(study: Study, column: Str) -> List<Group> {
  values = Set.of(study.answers.map(answer => study.value_of(answer.respondent, column))).keys()
  ranked = values.map(value => (value == not_given, sort_key(value), value)).sorted()
  ranked.map(((_, _, value)) => Group { column, value })
}

// A text's characters, except that each run of digits becomes its script's zero, its length and its
// digits, less any leading zeros. So a number of any size sorts by its value, among other numbers.
fn sort_key(text: Str) -> List<Int> {
  var key = List<Int>(), length_at: Int? = none
  for char in text.chars {
    digit = unicode.digit_value(char) else {
      key.push(Int(char))
      length_at = none
      continue
    }

    if length_at is none { key.extend([Int(char) - digit, 0]) }
    at = length_at else (key.size - 1)
    length_at = at
    if digit > 0 or key[at] > 0 {
      key[at] += 1
      key.push(digit)
    }
  }

  key
}
