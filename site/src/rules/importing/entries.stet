// Turns lines, or a sheet's cells, into answers and values. An answer is never trimmed or tidied.
import unicode
import ../answer { Respondent }
import ../groups { Value }
import ../study { Entry }
import ./choices { Columns }
import ./sheet { Sheet, is_only_spaces }

spec fn has_words(text: Str) -> Bool { unicode.trim(text).size > 0 }

pub fn entries_from_lines(text: Str, first_number: Int) -> List<Entry> {
  // Each line that isn't blank is an answer just as it's written, from a person of its own.
  spec written = text.split_in(ascii_set("\r\n")).filter(line => has_words(line))
  claim result.size == written.size
  claim every at, entry in result {
    entry.text == written[at]
      and entry.respondent is :numbered(number)
      and number == first_number + at
  }

  lines = text.split_in(ascii_set("\r\n")).filter(line => not is_only_spaces(line))
  List.filled_by(lines.size, at => Entry {
    respondent: :numbered(first_number + at),
    text: lines[at],
  })
}

spec fn is_answer_cell(columns: Columns, row: [Text], column: Int) -> Bool {
  columns.ticks.get(column) == :coded
    and column != columns.respondent
    and has_words(row.get(column) else "")
}

// An id only loses the spaces around it, and a row with no id is a person of its own, whichever of
// its cells they filled in.
spec fn is_author(
  sheet: Sheet,
  person: Respondent,
  at: Int,
  columns: Columns,
  first_number: Int,
) -> Bool {
  id = if columns.respondent is some(who) {
    unicode.trim(sheet.rows[at].get(who) else "")
  } else {
    ""
  }

  match person {
    :named(name) => name == id and id != ""
    :numbered(number) => number == first_number + at and id == ""
  }
}

fn author_of(row: [Text], columns: Columns, number: Int) -> Respondent {
  id = if columns.respondent is some(column) { unicode.trim(row[column]) } else { "" }
  if id.is_empty() { :numbered(number) } else { :named(id) }
}

// Whether the entry is this cell as it's written.
spec fn is_entry_for(
  sheet: Sheet,
  entry: Entry,
  at: Int,
  column: Int,
  columns: Columns,
  first_number: Int,
) -> Bool {
  is_author(sheet, entry.respondent, at, columns, first_number)
    and entry.text == sheet.rows[at][column]
    and entry.question == sheet.headers.get(column)
}

pub fn entries_from_sheet(sheet: Sheet, columns: Columns, first_number: Int) -> List<Entry> {
  // Every answer in the chosen columns is taken once, and nothing else is.
  claim result.size == sheet.rows.sum(
    row => range_list(0, row.size).count(column => is_answer_cell(columns, row, column))
  )
  claim every at, row in sheet.rows {
    every column in 0..row.size {
      if is_answer_cell(columns, row, column) {
        any entry in result {
          is_entry_for(sheet, entry, at, column, columns, first_number)
        }
      }
    }
  }

  claim every entry in result {
    any at, row in sheet.rows {
      any column in 0..row.size {
        is_answer_cell(columns, row, column)
          and is_entry_for(sheet, entry, at, column, columns, first_number)
      }
    }
  }

  var entries = List<Entry>()
  for at, row in sheet.rows {
    respondent = author_of(row, columns, first_number + at)
    for column, text in row {
      if columns.use_of(column) == :coded and not is_only_spaces(text) {
        entries.push(Entry { respondent, question: sheet.headers[column], text })
      }
    }
  }

  entries
}

spec fn is_group_column(columns: Columns, column: Int) -> Bool {
  columns.ticks.get(column) == :compared and column != columns.respondent
}

// Whether this cell is in a column that's just to compare by, and the value is its author's.
spec fn is_value_for(
  sheet: Sheet,
  value: Value,
  at: Int,
  column: Int,
  columns: Columns,
  first_number: Int,
) -> Bool {
  is_group_column(columns, column)
    and is_author(sheet, value.respondent, at, columns, first_number)
    and value.text == unicode.trim(sheet.rows[at][column])
    and value.column == sheet.headers.get(column)
}

// Every cell of the columns to compare by, row by row.
pub fn values_from_sheet(sheet: Sheet, columns: Columns, first_number: Int) -> List<Value> {
  claim every at, row in sheet.rows {
    every column in 0..row.size {
      if is_group_column(columns, column) {
        any value in result {
          is_value_for(sheet, value, at, column, columns, first_number)
        }
      }
    }
  }

  claim every value in result {
    any at, row in sheet.rows {
      any column in 0..row.size {
        is_value_for(sheet, value, at, column, columns, first_number)
      }
    }
  }

  var values = List<Value>()
  for at, row in sheet.rows {
    respondent = author_of(row, columns, first_number + at)
    for column, text in row {
      if columns.use_of(column) == :compared {
        values.push(Value { respondent, column: sheet.headers[column], text: unicode.trim(text) })
      }
    }
  }

  values
}
