// What's known about people besides their answers, such as the area that they live in.
import ./answer { Respondent }
import ./study { Batch, Study }
import ./tally { everyone }

// The group of those who have no value in a column. A cell that says so joins it.
pub const not_given = "Not given"

// One cell of a column to compare by, without the spaces around it. It may be empty.
pub data Value { respondent: Respondent, column: Text, text: Text }

// What's stored for this person in this column, once these cells have been taken in order.
pub spec fn last_given(values: [Value], person: Respondent, column: Text, had: Text?) -> Text? {
  last = values.last() else return had
  if last.respondent == person and last.column == column and last.text != "" { return last.text }
  last_given(values[..values.size - 1], person, column, had)
}

// The cells that will count: those that aren't blank, of people who will have an answer.
fn cells_taken(batch: Batch, study: Study) -> List<Value> {
  people = everyone(study.answers).union(Set.of(batch.entries.map(entry => entry.respondent)))
  batch.values.filter(value => not value.text.is_empty() and people.has(value.respondent))
}

// The people whom this import would put in another group.
pub fn people_moved(batch: Batch, study: Study) -> Set<Respondent> {
  var last = Map<(Respondent, Text), Text>()
  for it in cells_taken(batch, study) { last[(it.respondent, it.column)] = it.text }

  var people = Set<Respondent>()
  for (person, column), text in last {
    if text != study.value_of(person, column) { people.add(person) }
  }

  people
}

// The people who'd have been given two values in one column, counting the one that's stored. They
// come in the order of their first such cell.
pub fn people_with_two_values(batch: Batch, study: Study) -> Set<Respondent> {
  cells = cells_taken(batch, study)
  var given = Map<(Respondent, Text), Set<Text>>()
  for it in cells {
    edit texts = given.get_or_insert((it.respondent, it.column), Set())
    texts.add(it.text)
    stored = study.value_of(it.respondent, it.column)
    if stored != not_given { texts.add(stored) }
  }

  Set.of(cells.filter(it => given[(it.respondent, it.column)].size > 1).map(it => it.respondent))
}
