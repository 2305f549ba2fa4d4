import ./intake { read_sheet }

// A slash ends each cell, and a line break each row.
fn shown(text: Str) -> Text { read_cells(text).map(row => row.join("/")).join("\n") }

test "the header row says what separates the cells" {
  (text, expected) = each(
    ("id, Why\n1, Late", "id, Why\n1, Late"),
    ("id,Why, and how; or when?\n1,Late", "id/Why, and how; or when?\n1/Late"),
    ("id,Why, and how?\n1,\"Late, slow\"", "id/Why, and how?\n1/Late, slow"),
    ("id;Why; or how?\n1;Late, slow", "id/Why; or how?\n1/Late, slow"),
    ("a,b,c;d\t Why\n1,2,3;4\tLate", "a,b,c;d/ Why\n1,2,3;4/Late"),
    ("id;Over 1,5?\nA;2,5\nB;No", "id/Over 1,5?\nA/2,5\nB/No"),
    ("id | Why, then?\n1 | Late, slow", "id / Why, then?\n1 / Late, slow"),
    ("\u{feff}\r\n\"a,b\", then?\r\nLate, slow", "\"a,b\", then?\nLate, slow"),
    ("Why, then?\rLate, slow\rFine", "Why, then?\nLate, slow\nFine"),
  )
  expect shown(text) == expected
}

test "a mark between quotation marks separates nothing, but one after an inch mark does" {
  (text, expected) = each(
    ("id,\"Why\tnow,\n\"\"then\"\",so\",\" How\"\n1,a,b", "id/Why\tnow,\n\"then\",so/ How\n1/a/b"),
    ("\"Over 1,000?\"\nYes, far", "Over 1,000?\nYes, far"),
    ("id,Is \"a,b\" clear?\n1,Yes", "id/Is \"a,b\" clear?\n1/Yes"),
    ("14\",16\",Why\n1,2,Late", "14\"/16\"/Why\n1/2/Late"),
    ("Say \"why\tid\nLate\t\"A\"", "Say \"why/id\nLate/A"),
  )
  expect shown(text) == expected
}

test "one column keeps every mark in its answers, and only loses the quoting round a cell" {
  answers = each(
    "Late, slow\nDear, dirty",
    "1,000 times\nLate;slow\nFine",
    "Fine\nLate,slow\nDear,dirty",
    "Late,\nSlow,",
    "Late,slow",
    "\"Express\", they say\n\u{0}\u{1}",
  )
  expect shown("Comment\n{answers}") == "Comment\n{answers}"
  expect shown("Comment\n\"Late,\nslow\"\n\"a,b\"") == "Comment\nLate,\nslow\na,b"
}

test "a table under a title is refused" {
  title = each("Bus survey", "Bus survey, May 2027", "Bus survey\n\nMay 2027")
  table = "id→Why, then?\n1→Late\n2→ Slow".replace("→", each(",", ";", "\t"))
  expect read_sheet("{title}\n{table}") fails Unreadable { .. }
}

test "a row with more cells than its header is refused, though the header has as many commas" {
  expect read_sheet("id,Why, and how?\n1,Late, and slow") fails Unreadable {
    reason: "Row 2 has more cells than the header row.",
  }
}

test "a cell beside an id can have every character that could be a separator" {
  var words = "", text = "id,Why, then?\r\n"
  for code in 0..128 { words.push_char(Char(u8(code))) }
  csv.add_exact_row(edit text, ["1", words], ',')
  expect read_cells(text) == [["id", "Why, then?"], ["1", words]]
}

test "any text is read or refused, with no panic" (text: Text) {
  _ = read_cells(text) catch _ { [] }
}
