// A table with a header row, in which each column has a name of its own.
import unicode
import ./cells { Unreadable, read_cells }

// Every row has a cell for each header.
pub type Sheet { pub readonly headers: List<Text>, pub readonly rows: List<List<Text>> }
  // A study knows a column by its header, so two columns of one file never have the same one.
  claim @headers.all_distinct(header => header)

pub fn Sheet.empty() -> Sheet { Sheet { headers: [], rows: [] } }

// Text that an import passes by. `Str.is_blank` would also take zero-width characters, and so drop
// an answer that has only those. That one is for asking whether there's anything to see.
pub fn is_only_spaces(text: Str) -> Bool { unicode.trim(text).is_empty() }

pub fn read_sheet(text: Str) -> Sheet fails Unreadable {
  var rows = read_cells(text)
  if rows.size < 2 {
    fail Unreadable { reason: "A table needs a header row and a row below it." }
  }

  header = rows.remove(0)
  for at, edit row in rows {
    // Dropping the extra cells would cut someone's answer short. This refuses a title line too.
    if row.size > header.size and not row[header.size..].all(cell => is_only_spaces(cell)) {
      fail Unreadable { reason: "Row {(at + 2).with_commas()} has more cells than the header row." }
    }

    row = List.filled_by(header.size, column => row.get(column) else "")
  }

  Sheet { headers: column_names(header), rows }
}

// A header that comes again is numbered, skipping any name that the file already has.
fn column_names(written: [Text]) -> List<Text> {
  claim result.size == written.size and result.all_distinct(name => name)

  in_file = Set.of(written)
  var names = Set<Text>()
  for at, header in written {
    plain: Text = if is_only_spaces(header) { "Column {at + 1}" } else { header }
    var name = copy plain, number = 1
    while names.has(name) or (name != header and in_file.has(name)) {
      number += 1
      name = "{plain} ({number})"
    }

    names.add(name)
  }

  names.keys()
}
