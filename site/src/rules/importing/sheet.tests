test "a header that comes again is numbered from the left, past the names that the file has" {
  (written, named) = each(
    ("Why?,Why?,Why?", "Why?,Why? (2),Why? (3)"),
    ("Why?,Why?,Why? (2)", "Why?,Why? (3),Why? (2)"),
    ("Why? (2),Why?,Why?,Why? (2)", "Why? (2),Why?,Why? (3),Why? (2) (2)"),
    ("Why?,why?,Why? ", "Why?,why?,Why? "),
    (",Column 1,", "Column 1 (2),Column 1,Column 3"),
  )
  expect read_sheet("{written}\nLate").headers.join(",") == named
}

test "a sheet that would lose words is refused" {
  expect read_sheet("id,why\n1,Late, and slow\n2,Fine") fails Unreadable {
    reason: "Row 2 has more cells than the header row.",
  }

  expect read_sheet("id,why\n1,\"Late") fails Unreadable { .. }
  expect read_sheet("Bus survey\nid;why\n1;Late") fails Unreadable { .. }
  expect read_sheet("id,why") fails Unreadable { .. }
}

test "a row with more cells than its header is refused, though the header has as many commas" {
  expect read_sheet("id,Why, and how?\n1,Late, and slow") fails Unreadable {
    reason: "Row 2 has more cells than the header row.",
  }
}
