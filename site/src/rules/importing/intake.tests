import csv
import ./choices { Choices, offered_columns }
import ../fixtures { id_and_answer }
import ./preview { count_lookalikes }

const export = """
  Store name,Respondent ID,Why?,Anything else?
  Quay, A1 ,"  It's ""fine"", I suppose
  but slow",More buses on a Sunday
  Quay,,Too dear for what it is,Cut the price of tickets
  Quay,,
  """

fn guess(sheet: Sheet) -> Columns { offered_columns(sheet, Choices {}) }

test "each line that isn't blank is a new person, kept as it was written" {
  expect entries_from_lines(" Late \r\n\u{a0}\n\nSlow\rLate", 7) == [
    Entry { respondent: :numbered(7), text: " Late " },
    Entry { respondent: :numbered(8), text: "Slow" },
    Entry { respondent: :numbered(9), text: "Late" },
  ]
}

test "a line or a cell with just a zero-width character is an answer" {
  expect entries_from_lines("\u{200b}\n\u{feff}", 1).map(it => it.text) == ["\u{200b}"]
  sheet = read_sheet("id,why\nA,\u{200b}\nB,\u{feff}")
  expect sheet.entries(guess(sheet), 1).map(it => it.text) == ["\u{200b}"]
}

test "a sheet's id and free text are found, and a row is one person" {
  sheet = read_sheet(export)
  expect guess(sheet) == Columns { respondent: 1, ticks: [:unused, :unused, :coded, :coded] }
  entries = sheet.entries(guess(sheet), 1)
  expect entries.map(entry => entry.respondent.label()) == ["A1", "A1", "#2", "#2"]
  expect entries[0].text == "  It's \"fine\", I suppose\nbut slow"
  expect entries[1].question == "Anything else?"
}

test "the guess finds each person and their words, whatever else the sheet says about them" {
  id = each("ID", "Respondent", "participant_id", "Response ID", "User ID", "E-mail address")
  subject = each("Respondent", "Participant", "Email", "ID", "Store")
  orders: List<List<Int>> = [[0, 1, 2], [1, 2, 0], [2, 1, 0], [1, 2], [2, 1]]
  for detail in ["{subject} age", "{subject} type", "Name", "Name (optional)", "Route ID", "店ID"] {
    // Three people have given four answers, and the detail doesn't tell them apart.
    columns: List<List<Text>> = [
      [id, "a@x", "b@x", "a@x", "c@x"],
      [detail, "Sam", "Sam", "Sam", "Jo"],
      [
        "{subject} feedback",
        "It's far too dear",
        "It's always so late",
        "I can't sit down",
        "It suits me fine",
      ],
    ]
    for order in orders {
      // With no id, the rows are all that there is to go by, unless there's a name.
      people = if order.has(0) { 3 } else if detail == "Name" { 2 } else { 4 }
      lines = List.filled_by(5, row => order.map(column => columns[column][row]).join(","))
      sheet = read_sheet(lines.join("\n"))
      entries = sheet.entries(guess(sheet), 1)
      expect entries.map(entry => entry.text) == columns[2][1..]
      expect Set.of(entries.map(entry => entry.respondent)).size == people
    }
  }
}

test "with only short answers, the wordiest column is offered" {
  expect guess(read_sheet("Why\tAge\nToo dear\t40"))
    == Columns { respondent: none, ticks: [:coded, :unused] }
}

test "a header that comes again is numbered from the left, past the names that the file has" {
  (written, named) = each(
    ("Why?,Why?,Why?", "Why?,Why? (2),Why? (3)"),
    ("Why?,Why?,Why? (2)", "Why?,Why? (3),Why? (2)"),
    ("Why? (2),Why?,Why?,Why? (2)", "Why? (2),Why?,Why? (3),Why? (2) (2)"),
    ("Why?,why?,Why? ", "Why?,why?,Why? "),
    (",Column 1,", "Column 1 (2),Column 1,Column 3"),
  )
  expect read_sheet("{written}\nLate").headers.join(",") == named
}

test "columns to compare by are their own too, even with the header of one that's coded" {
  sheet = read_sheet("id,Other,Other,Other\nA,Late,Town,Old")
  columns = Columns { respondent: 0, ticks: [:unused, :coded, :compared, :compared] }
  expect sheet.values(columns, 1).map(it => "{it.column}: {it.text}")
    == ["Other (2): Town", "Other (3): Old"]
}

test "a sheet that would lose words is refused" {
  expect read_sheet("id,why\n1,Late, and slow\n2,Fine") fails Unreadable {
    reason: "Row 2 has more cells than the header row.",
  }

  expect read_sheet("id,why\n1,\"Late") fails Unreadable { .. }
  expect read_sheet("Bus survey\nid;why\n1;Late") fails Unreadable { .. }
  expect read_sheet("id,why") fails Unreadable { .. }
}

test "a semicolon in an answer doesn't stop a sheet of one column from being read" {
  expect read_sheet("why\nLate; slow\nDear; dirty\nFine").rows
    == [["Late; slow"], ["Dear; dirty"], ["Fine"]]
}

test "nor does an answer of several lines, which each have one" {
  words = each("Late;\ndirty;\ndear;\ncold;\nslow", "x\t\n\t\n\t\n\t\n")
  expect read_sheet("id,why\n0,Fine\n1,\"{words}\"").rows == [["0", "Fine"], ["1", words]]
}

test "cells that are copied from a spreadsheet may open with a quotation mark, and keep it" {
  words = each(`"Late" is putting it mildly`, `"Express", they call it, or "rapid"`)
  expect read_sheet("id\twhy\nA\t{words}\nB\tFine").rows == [["A", words], ["B", "Fine"]]
}

test "any cell comes through unchanged" (cell: Text) {
  var text = "id,why\r\n0,Fine\r\n"
  csv.add_exact_row(edit text, ["1", "x{cell}"], ',')
  expect read_sheet(text).entries(id_and_answer, 1)[1].text == "x{cell}"
}

const marks = [",", ";", "\t", "|", "\"", "\n", " "]

type Width = Int where 1 <= it <= 3
type MarkAt = Int where 0 <= it < marks.size

test "a standard CSV reads back exactly, however its answers are punctuated" (
  width: Width,
  picks: List<MarkAt>,
) {
  cells: List<Text> = ["why"] + picks.map(at => "Late{marks[at]} slow{marks[at]}") + ["Fine"]
  rows = cells.map(cell => List.filled(width, cell))
  var text = ""
  for row in rows { csv.add_exact_row(edit text, row, ',') }
  headers: List<Text> = ["why", "why (2)", "why (3)"]
  expect read_sheet(text) == Sheet { headers: headers[..width], rows: rows[1..] }
}

test "so does a table with any separator, however many lines an answer has" (picks: List<MarkAt>) {
  for separator in ",;\t".bytes {
    for lines in [1, 2, 30] {
      answers = picks.map(at => "Late{marks[at]} slow\n".repeat(lines) + "Thanks") + ["Fine"]
      var text = ""
      for cell in ["why".text()] + answers { csv.add_exact_row(edit text, ["id", cell], separator) }
      expect read_sheet(text).rows.map(row => row[1]) == answers
    }
  }
}

// Prose can have the first five of these. Between tabs, a cell can have any.
const punctuation = [" ", ", ", "; ", ", and, ", ` "yes, no" `, ",", ";", "|", `" `]

type PunctuationAt = Int where 0 <= it < punctuation.size

test "a table that's written with no quoting reads back exactly, whatever its header's punctuation" (
  width: Width,
  in_header: [PunctuationAt; 3],
  in_rows: List<[PunctuationAt; 3]>,
) {
  for separator in ["\t", ";", ",", "|"] {
    usable = if separator == "\t" and width > 1 { punctuation.size } else { 5 }
    header = List.filled_by(width, at => "Q{at}{punctuation[in_header[at] % usable]}why?")
    rows = (in_rows + [in_header]).map(picks => List.filled_by(width, at => {
      cell = "Late{punctuation[picks[at] % usable]}slow"
      if width > 1 { cell.replace(separator, "") } else { cell }
    }))

    text = ([header] + rows).map(row => row.join(separator)).join("\n")
    expect read_sheet(text) == Sheet { headers: header, rows }
  }
}

test "importing again skips the people who have ids, and notices those who don't" {
  sheet = read_sheet(export)
  var study = Study()
  study.add(intake_of_sheet(sheet, guess(sheet), study).batch)
  again = intake_of_sheet(sheet, guess(sheet), study)
  expect again.batch.entries.map(entry => entry.respondent.label()) == ["#4", "#4"]
  expect again.left_out == 2 and count_lookalikes(again.batch.entries, study.answers) == 2
}

test "someone who gives the same words again in a longer export has both answers" {
  var study = Study()
  study.add_answers(read_sheet("id,why\nA,Late\nB,Slow").entries(id_and_answer, 1))
  longer = read_sheet("id,why\nA,Late\nB,Slow\nC,Dear\nA,Late").entries(id_and_answer, 1)
  expect only_new(longer, study.answers) == longer[2..]
}

test "ids are one person only if they differ by nothing but the spaces around them" {
  sheet = read_sheet("id,why\na,x\nA,x\n a\u{a0},x\n01,x\n1,x\na b,x\na  b,x\n#9,x\n ,x\n,x")
  expect sheet.entries(id_and_answer, 1).map(it => it.respondent) == [
    :named("a"), :named("A"), :named("a"), :named("01"), :named("1"), :named("a b"), :named("a  b"),
    :named("#9"), :numbered(9), :numbered(10),
  ]
}

test "every row of a long sheet comes through once, whatever its separator and line endings" {
  (separator, ending) = (each(",", ";", "\t"), each("\n", "\r\n", "\r"))
  rows = List.filled_by(3000, at => "R{at / 2}{separator}Late")
  sheet = read_sheet("id{separator}why{ending}{rows.join(ending)}")
  expect sheet.entries(guess(sheet), 1) == List.filled_by(3000, at => Entry {
    respondent: :named("R{at / 2}"),
    question: "why",
    text: "Late",
  })
}
