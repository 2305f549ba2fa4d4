import csv
import ../fixtures { guess, id_and_answer }
import ./sheet { read_sheet }

test "each line that isn't blank is a new person, kept as it was written" {
  expect entries_from_lines(" Late \r\n\u{a0}\n\nSlow\rLate", 7) == [
    Entry { respondent: :numbered(7), text: " Late " },
    Entry { respondent: :numbered(8), text: "Slow" },
    Entry { respondent: :numbered(9), text: "Late" },
  ]
}

test "a line or a cell with just a zero-width character is an answer" {
  expect entries_from_lines("\u{200b}\n\u{feff}", 1).map(it => it.text) == ["\u{200b}"]
  sheet = read_sheet("id,why\nA,\u{200b}\nB,\u{feff}")
  expect entries_from_sheet(sheet, guess(sheet), 1).map(it => it.text) == ["\u{200b}"]
}

test "each column to compare by has its own name, even with the header of one that's coded" {
  sheet = read_sheet("id,Other,Other,Other\nA,Late,Town,Old")
  columns = Columns { respondent: 0, ticks: [:unused, :coded, :compared, :compared] }
  expect values_from_sheet(sheet, columns, 1).map(it => "{it.column}: {it.text}")
    == ["Other (2): Town", "Other (3): Old"]
}

test "any cell comes through unchanged" (cell: Text) {
  var text = "id,why\r\n0,Fine\r\n"
  csv.add_exact_row(edit text, ["1", "x{cell}"], ',')
  expect entries_from_sheet(read_sheet(text), id_and_answer, 1)[1].text == "x{cell}"
}

test "ids are one person only if they differ by nothing but the spaces around them" {
  sheet = read_sheet("id,why\na,x\nA,x\n a\u{a0},x\n01,x\n1,x\na b,x\na  b,x\n#9,x\n ,x\n,x")
  expect entries_from_sheet(sheet, id_and_answer, 1).map(it => it.respondent) == [
    :named("a"), :named("A"), :named("a"), :named("01"), :named("1"), :named("a b"), :named("a  b"),
    :named("#9"), :numbered(9), :numbered(10),
  ]
}

test "every row of a long sheet comes through once, whatever its separator and line endings" {
  (separator, ending) = (each(",", ";", "\t"), each("\n", "\r\n", "\r"))
  rows = List.filled_by(3000, at => "R{at / 2}{separator}Late")
  sheet = read_sheet("id{separator}why{ending}{rows.join(ending)}")
  expect entries_from_sheet(sheet, guess(sheet), 1) == List.filled_by(3000, at => Entry {
    respondent: :named("R{at / 2}"),
    question: "why",
    text: "Late",
  })
}
