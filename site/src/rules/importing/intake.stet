// Turns pasted lines or a spreadsheet into answers. An answer's text is never trimmed or tidied.
import unicode
import ../answer { Answer, Respondent }
import ./cells { Unreadable, read_cells }
import ./choices { Columns, choices_in }
import ../groups { Value }
import ../study { Batch, Entry, Study }

// Every row has a cell for each header.
pub type Sheet { pub readonly headers: List<Text>, pub readonly rows: List<List<Text>> }
  // A study knows a column by its header, so two columns of one file never have the same one.
  claim @headers.all_distinct(header => header)

pub fn Sheet.empty() -> Sheet { Sheet { headers: [], rows: [] } }

pub fn is_blank(text: Str) -> Bool { unicode.trim(text).is_empty() }

spec fn has_words(text: Str) -> Bool { unicode.trim(text).size > 0 }

// What an import would bring, and how many of its answers the study already has.
pub data Intake { batch: Batch, left_out: Int = 0 }

// Each line is from a new person, so none is left out.
pub fn intake_of_lines(text: Str, study: Study) -> Intake {
  Intake { batch: Batch { entries: entries_from_lines(text, next_number(study.answers)) } }
}

pub fn intake_of_sheet(sheet: Sheet, columns: Columns, study: Study) -> Intake {
  first_number = next_number(study.answers)
  found = sheet.entries(columns, first_number)
  batch = Batch {
    entries: only_new(found, study.answers),
    values: sheet.values(columns, first_number),
    choices: choices_in(sheet, columns),
  }

  Intake { left_out: found.size - batch.entries.size, batch }
}

// The number for the next person who comes without an id.
pub fn next_number(answers: [Answer]) -> Int {
  // So a newcomer is never taken for someone who's already in the study.
  claim every answer in answers {
    if answer.respondent is :numbered(number) { number < result }
  }

  numbers = answers.map(answer => if answer.respondent is :numbered(number) { number } else { 0 })
  (numbers.max() else 0) + 1
}

pub fn entries_from_lines(text: Str, first_number: Int) -> List<Entry> {
  // Each line that isn't blank is an answer just as it's written, from a person of its own.
  spec written = text.split_in(ascii_set("\r\n")).filter(line => has_words(line))
  claim result.size == written.size
  claim every at, entry in result {
    entry.text == written[at]
      and entry.respondent is :numbered(number)
      and number == first_number + at
  }

  lines = text.split_in(ascii_set("\r\n")).filter(line => not is_blank(line))
  List.filled_by(lines.size, at => Entry {
    respondent: :numbered(first_number + at),
    text: lines[at],
  })
}

pub fn read_sheet(text: Str) -> Sheet fails Unreadable {
  var rows = read_cells(text)
  if rows.size < 2 {
    fail Unreadable { reason: "A table needs a header row and a row below it." }
  }

  header = rows.remove(0)
  for at, edit row in rows {
    // Dropping the extra cells would cut someone's answer short. This refuses a title line too.
    if row.size > header.size and not row[header.size..].all(cell => is_blank(cell)) {
      fail Unreadable { reason: "Row {(at + 2).with_commas()} has more cells than the header row." }
    }

    row = List.filled_by(header.size, column => row.get(column) else "")
  }

  Sheet { headers: column_names(header), rows }
}

// A header that comes again is numbered, skipping any name that the file already has.
fn column_names(written: [Text]) -> List<Text> {
  claim result.size == written.size and result.all_distinct(name => name)

  in_file = Set.of(written)
  var names = Set<Text>()
  for at, header in written {
    plain: Text = if is_blank(header) { "Column {at + 1}" } else { header }
    var name = copy plain, number = 1
    while names.has(name) or (name != header and in_file.has(name)) {
      number += 1
      name = "{plain} ({number})"
    }

    names.add(name)
  }

  names.keys()
}

spec fn is_answer_cell(columns: Columns, row: [Text], column: Int) -> Bool {
  columns.ticks.get(column) == :coded
    and column != columns.respondent
    and has_words(row.get(column) else "")
}

// An id only loses the spaces around it, and a row with no id is a person of its own, whichever of
// its cells they filled in.
spec fn Sheet.is_author(
  self,
  person: Respondent,
  at: Int,
  columns: Columns,
  first_number: Int,
) -> Bool {
  id = if columns.respondent is some(who) { unicode.trim(@rows[at].get(who) else "") } else { "" }
  match person {
    :named(name) => name == id and id != ""
    :numbered(number) => number == first_number + at and id == ""
  }
}

fn author_of(row: [Text], columns: Columns, number: Int) -> Respondent {
  id = if columns.respondent is some(column) { unicode.trim(row[column]) } else { "" }
  if id.is_empty() { :numbered(number) } else { :named(id) }
}

// Whether the entry is this cell as it's written.
spec fn Sheet.is_entry_for(
  self,
  entry: Entry,
  at: Int,
  column: Int,
  columns: Columns,
  first_number: Int,
) -> Bool {
  @is_author(entry.respondent, at, columns, first_number)
    and entry.text == @rows[at][column]
    and entry.question == @headers.get(column)
}

pub fn Sheet.entries(self, columns: Columns, first_number: Int) -> List<Entry> {
  // Every answer in the chosen columns is taken once, and nothing else is.
  claim result.size == @rows.sum(
    row => range_list(0, row.size).count(column => is_answer_cell(columns, row, column))
  )
  claim every at, row in @rows {
    every column in 0..row.size {
      if is_answer_cell(columns, row, column) {
        any entry in result { @is_entry_for(entry, at, column, columns, first_number) }
      }
    }
  }

  claim every entry in result {
    any at, row in @rows {
      any column in 0..row.size {
        is_answer_cell(columns, row, column)
          and @is_entry_for(entry, at, column, columns, first_number)
      }
    }
  }

  var entries = List<Entry>()
  for at, row in @rows {
    respondent = author_of(row, columns, first_number + at)
    for column, text in row {
      if columns.use_of(column) == :coded and not is_blank(text) {
        entries.push(Entry { respondent, question: @headers[column], text })
      }
    }
  }

  entries
}

// Whether this cell is in a column that's just to compare by, and the value is its author's.
spec fn Sheet.is_value_for(
  self,
  value: Value,
  at: Int,
  column: Int,
  columns: Columns,
  first_number: Int,
) -> Bool {
  is_group_column(columns, column)
    and @is_author(value.respondent, at, columns, first_number)
    and value.text == unicode.trim(@rows[at][column])
    and value.column == @headers.get(column)
}

spec fn is_group_column(columns: Columns, column: Int) -> Bool {
  columns.ticks.get(column) == :compared and column != columns.respondent
}

// Every cell of the columns to compare by, row by row.
pub fn Sheet.values(self, columns: Columns, first_number: Int) -> List<Value> {
  claim every at, row in @rows {
    every column in 0..row.size {
      if is_group_column(columns, column) {
        any value in result { @is_value_for(value, at, column, columns, first_number) }
      }
    }
  }

  claim every value in result {
    any at, row in @rows {
      any column in 0..row.size { @is_value_for(value, at, column, columns, first_number) }
    }
  }

  var values = List<Value>()
  for at, row in @rows {
    respondent = author_of(row, columns, first_number + at)
    for column, text in row {
      if columns.use_of(column) == :compared {
        values.push(Value { respondent, column: @headers[column], text: unicode.trim(text) })
      }
    }
  }

  values
}

// How many times the study has these words from this person for this question.
spec fn times_held(entry: Entry, answers: [Answer]) -> Int {
  answers.count(it => {
    it.respondent == entry.respondent and it.question == entry.question and it.text == entry.text
  })
}

// The entries that have already come as many times as the study has them.
spec fn beyond_those_held(entries: [Entry], answers: [Answer]) -> [Entry] {
  last = entries.last() else return []
  earlier = entries[..entries.size - 1]
  is_new = earlier.count(it => it == last) >= times_held(last, answers)
  beyond_those_held(earlier, answers) + if is_new { [last] } else { [] }
}

// Leaves out what the study already has, so that a later export of one survey adds just its new
// rows.
pub fn only_new(entries: [Entry], answers: [Answer]) -> List<Entry> {
  // No answer is lost or doubled: the study ends up with each as many times as the file has it,
  // unless it had more already.
  claim every entry: Entry {
    held = times_held(entry, answers)
    held + result.count(it => it == entry) == max(held, entries.count(it => it == entry))
  }

  // It's the earliest that are left out, and the rest keep their order.
  claim result == beyond_those_held(entries, answers)

  var unmatched = tallied(answers.map(it => Entry {
    respondent: it.respondent,
    question: it.question,
    text: it.text,
  }))

  var added = List<Entry>()
  for at, next in entries {
    invariant added == beyond_those_held(entries[..at], answers)
    invariant every entry: Entry {
      surplus = entries[..at].count(it => it == entry) - times_held(entry, answers)
      (unmatched.get(entry) else 0) == max(0, -surplus)
        and added.count(it => it == entry) == max(0, surplus)
    }

    if (unmatched.get(next) else 0) > 0 { unmatched[next] -= 1 } else { added.push(next) }
  }

  added
}

fn tallied(entries: [Entry]) -> Map<Entry, Int> {
  claim every entry: Entry {
    (result.get(entry) else 0) == entries.count(it => it == entry)
  }

  var times = Map<Entry, Int>()
  for at, next in entries {
    invariant every entry: Entry {
      (times.get(entry) else 0) == entries[..at].count(it => it == entry)
    }

    times.get_or_insert(next, 0) += 1
  }

  times
}
