// Reads a table's text into cells. Its header row says what separates them.
import csv

pub data Unreadable { reason: Text }

// A file may begin with this. Without it, Excel takes the file for an older encoding.
pub const byte_order_mark = "\u{feff}"

const line_breaks = ascii_set("\r\n")

// Where a row ends, and where it has a mark that could separate its cells.
data Outline { end: Int, marks: Map<Int, u8> }

// The header row comes first. The rows may differ in length.
pub fn read_cells(text: Str) -> List<List<Text>> {
  header = outline_of(text)

  // A table of one column is read with a separator that it doesn't have, so that nothing is split.
  separator = separator_of(text, header) else separator_under_title(text) else unused_in(text)

  // Punctuation in the header is hidden from the reader, which would split it there.
  spare = unused_in(text[..header.end])
  var hidden = text.text().into_bytes()
  for at in 0..header.end {
    if hidden[at] == separator and not header.marks.has(at) { hidden[at] = spare }
  }

  var rows = read_rows(hidden.utf8() else panic("one ASCII character replaced another"), separator)
  if edit rows.get(0) is some(first) {
    for edit cell in first { cell = cell.replace("{Char(spare)}", "{Char(separator)}") }
  }

  rows
}

fn read_rows(text: Str, separator: csv.Separator) -> List<List<Text>> {
  repaired = csv.repair(text, separator, csv.Leniency { quotes: :allow_stray })
  csv.rows(repaired, separator) catch problem {
    fail Unreadable {
      reason: "Line {problem.line.with_commas()} has a quotation mark or a line break out of place.",
    }
  }
}

fn unused_in(text: Str) -> csv.Separator {
  for code in 0..128 {
    if csv.Separator.of(u8(code)) is some(spare) and not text.has(spare) { return spare }
  }

  fail Unreadable {
    reason: "That has every control character in it, so it can't be read as a table.",
  }
}

// Of the text's first row. A comma or semicolon with a space after it is punctuation.
fn outline_of(text: Str) -> Outline {
  start = text.bytes.skip(text.size - text.trim_prefix(byte_order_mark).size, line_breaks)
  var at = start, marks = Map<Int, u8>()
  while at < text.size and not line_breaks.has(text[at]) {
    match text[at] {
      '\t' | '|' => marks[at] = text[at]
      ',' | ';' if text.bytes.get(at + 1) != ' ' => marks[at] = text[at]
      '"' => at = closing_quote(text, at, at == start or marks.has(at - 1)) else at
      else => {}
    }

    at += 1
  }

  Outline { end: at, marks }
}

// A quotation can begin a cell, or else a word if it ends on that line. The mark in 14" is neither.
fn closing_quote(text: Str, opening: Int, begins_cell: Bool) -> Int? {
  if not begins_cell and text[opening - 1] != ' ' { return none }
  var at = opening + 1
  while at < text.size and (begins_cell or not line_breaks.has(text[at])) {
    if text[at] == '"' and text.bytes.get(at + 1) != '"' { return at }
    at += if text[at] == '"' { 2 } else { 1 }
  }

  none
}

// A tab beats any other mark. If the header has several of the rest, the rows below choose.
fn separator_of(text: Str, header: Outline) -> csv.Separator? {
  unpunctuated = text[..header.end].replace(", ", " ").replace("; ", " ")
  guess = csv.guess_separator(unpunctuated + text[header.end..])
  in_order: List<csv.Separator> = ['\t', guess, ',', ';']
  in_order.first_where(mark => header.marks.values().has(mark))
}

// A title looks like the header of one column. But under it, or a few such lines, come a row that
// could be a header, and rows that all split as that does.
fn separator_under_title(text: Str) -> csv.Separator? {
  var rest = text, titles = 0
  while not rest.is_empty() {
    row = outline_of(rest)
    if row.marks.any((_, mark) => mark != '|') {
      separator = try separator_of(rest, row)
      rows = read_rows(rest, separator) catch _ { return none }
      is_table = rows.size > titles
        and rows.all(cells => cells.size > 1)
        and rows[0][1..].any(cell => not cell.is_blank())
      return if is_table { separator } else { none }
    }

    rest = rest[row.end..]
    titles += 1
  }

  none
}
