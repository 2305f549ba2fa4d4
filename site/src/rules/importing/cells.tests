import ./sheet { read_sheet }

// A slash ends each cell, and a line break each row.
fn shown(text: Str) -> Text { read_cells(text).map(row => row.join("/")).join("\n") }

test "the header row says what separates the cells" {
  (text, expected) = each(
    ("id, Why\n1, Late", "id, Why\n1, Late"),
    ("id,Why, and how; or when?\n1,Late", "id/Why, and how; or when?\n1/Late"),
    ("id,Why, and how?\n1,\"Late, slow\"", "id/Why, and how?\n1/Late, slow"),
    ("id;Why; or how?\n1;Late, slow", "id/Why; or how?\n1/Late, slow"),
    ("a,b,c;d\t Why\n1,2,3;4\tLate", "a,b,c;d/ Why\n1,2,3;4/Late"),
    ("id;Over 1,5?\nA;2,5\nB;No", "id/Over 1,5?\nA/2,5\nB/No"),
    ("id | Why, then?\n1 | Late, slow", "id / Why, then?\n1 / Late, slow"),
    ("\u{feff}\r\n\"a,b\", then?\r\nLate, slow", "\"a,b\", then?\nLate, slow"),
    ("Why, then?\rLate, slow\rFine", "Why, then?\nLate, slow\nFine"),
  )
  expect shown(text) == expected
}

test "a mark between quotation marks separates nothing, but one after an inch mark does" {
  (text, expected) = each(
    ("id,\"Why\tnow,\n\"\"then\"\",so\",\" How\"\n1,a,b", "id/Why\tnow,\n\"then\",so/ How\n1/a/b"),
    ("\"Over 1,000?\"\nYes, far", "Over 1,000?\nYes, far"),
    ("id,Is \"a,b\" clear?\n1,Yes", "id/Is \"a,b\" clear?\n1/Yes"),
    ("14\",16\",Why\n1,2,Late", "14\"/16\"/Why\n1/2/Late"),
    ("Say \"why\tid\nLate\t\"A\"", "Say \"why/id\nLate/A"),
  )
  expect shown(text) == expected
}

test "one column keeps every mark in its answers, and only loses the quoting round a cell" {
  answers = each(
    "Late, slow\nDear, dirty",
    "1,000 times\nLate;slow\nFine",
    "Fine\nLate,slow\nDear,dirty",
    "Late,\nSlow,",
    "Late,slow",
    "\"Express\", they say\n\u{0}\u{1}",
  )
  expect shown("Comment\n{answers}") == "Comment\n{answers}"
  expect shown("Comment\n\"Late,\nslow\"\n\"a,b\"") == "Comment\nLate,\nslow\na,b"
}

test "a table under a title is refused" {
  title = each("Bus survey", "Bus survey, May 2027", "Bus survey\n\nMay 2027")
  table = "id→Why, then?\n1→Late\n2→ Slow".replace("→", each(",", ";", "\t"))
  expect read_sheet("{title}\n{table}") fails Unreadable { .. }
}

test "a cell beside an id can have every character that could be a separator" {
  var words = "", text = "id,Why, then?\r\n"
  for code in 0..128 { words.push_char(Char(u8(code))) }
  csv.add_exact_row(edit text, ["1", words], ',')
  expect read_cells(text) == [["id", "Why, then?"], ["1", words]]
}

test "any text is read or refused, with no panic" (text: Text) {
  _ = read_cells(text) catch _ { [] }
}

test "a semicolon in an answer doesn't stop a sheet of one column from being read" {
  expect read_sheet("why\nLate; slow\nDear; dirty\nFine").rows
    == [["Late; slow"], ["Dear; dirty"], ["Fine"]]
}

test "an answer with another separator on each of its lines doesn't change how a table is split" {
  words = each("Late;\ndirty;\ndear;\ncold;\nslow", "x\t\n\t\n\t\n\t\n")
  expect read_sheet("id,why\n0,Fine\n1,\"{words}\"").rows == [["0", "Fine"], ["1", words]]
}

test "cells that are copied from a spreadsheet may open with a quotation mark, and keep it" {
  words = each(`"Late" is putting it mildly`, `"Express", they call it, or "rapid"`)
  expect read_sheet("id\twhy\nA\t{words}\nB\tFine").rows == [["A", words], ["B", "Fine"]]
}

const marks = [",", ";", "\t", "|", "\"", "\n", " "]

type Width = Int where 1 <= it <= 3
type MarkAt = Int where 0 <= it < marks.size

test "a standard CSV reads back exactly, however its answers are punctuated" (
  width: Width,
  picks: List<MarkAt>,
) {
  cells: List<Text> = ["why"] + picks.map(at => "Late{marks[at]} slow{marks[at]}") + ["Fine"]
  rows = cells.map(cell => List.filled(width, cell))
  var text = ""
  for row in rows { csv.add_exact_row(edit text, row, ',') }
  headers: List<Text> = ["why", "why (2)", "why (3)"]
  sheet = read_sheet(text)
  expect sheet.headers == headers[..width] and sheet.rows == rows[1..]
}

test "a table with any separator reads back exactly, however many lines an answer has" (
  picks: List<MarkAt>,
) {
  for separator in ",;\t".bytes {
    for lines in [1, 2, 30] {
      answers = picks.map(at => "Late{marks[at]} slow\n".repeat(lines) + "Thanks") + ["Fine"]
      var text = ""
      for cell in ["why".text()] + answers { csv.add_exact_row(edit text, ["id", cell], separator) }
      expect read_sheet(text).rows.map(row => row[1]) == answers
    }
  }
}

// Prose can have the first five of these. Between tabs, a cell can have any.
const punctuation = [" ", ", ", "; ", ", and, ", ` "yes, no" `, ",", ";", "|", `" `]

type PunctuationAt = Int where 0 <= it < punctuation.size

test "a table that's written with no quoting reads back exactly, whatever its header's punctuation" (
  width: Width,
  in_header: [PunctuationAt; 3],
  in_rows: List<[PunctuationAt; 3]>,
) {
  for separator in ["\t", ";", ",", "|"] {
    usable = if separator == "\t" and width > 1 { punctuation.size } else { 5 }
    header = List.filled_by(width, at => "Q{at}{punctuation[in_header[at] % usable]}why?")
    rows = (in_rows + [in_header]).map(picks => List.filled_by(width, at => {
      cell = "Late{punctuation[picks[at] % usable]}slow"
      if width > 1 { cell.replace(separator, "") } else { cell }
    }))

    text = ([header] + rows).map(row => row.join(separator)).join("\n")
    sheet = read_sheet(text)
    expect sheet.headers == header and sheet.rows == rows
  }
}
