import ./answer { Span, Tag }
import ./fixtures { invent, study_of, tag_words, values_in }
import ./groups { Group }
import ./study { Entry }

fn small_study() -> Study {
  var study = study_of([("Ann", "Dear"), ("Bo", "Late"), ("Cy", "So late"), ("Cy", "Slow")])
  cost = invent(edit study, "Cost")
  tag_words(edit study, 0, cost, "Dear")
  study.finish(0)
  delays = invent(edit study, "Delays")
  for at in 1..4 {
    tag_words(edit study, at, delays, ["Late", "late", "Slow"][at - 1])
    study.finish(at)
  }

  study
}

test "the report has each count, whether it's complete, and the quotations" {
  expect report(small_study()).lines().filter(line => not line.is_empty()) == [
    "Buses",
    "4 of 4 answers read, from 3 respondents.",
    "2 new themes in the last 4 answers.",
    "Delays",
    "------",
    "Respondents: 2 of 3 (67%+). Incomplete, 1 to consider.",
    "“Late” (Bo)",
    "“late” (Cy)",
    "“Slow” (Cy)",
    "Cost",
    "----",
    "Respondents: 1 of 3 (33%). Complete.",
    "“Dear” (Ann)",
  ]
}

expect counts_csv(small_study()).lines()[1..]
  == [`Delays,2,3,"Incomplete, 1 to consider",`, "Cost,1,3,Complete,"]

expect matrix_csv(small_study())
  == "\u{feff}Respondent,Cost,Delays\r\nAnn,1,\r\nBo,0,1\r\nCy,0,1\r\n"

test "a respondent gets no 0 while one of their answers is unread" {
  var study = study_of([("Ann", "Fine"), ("Ann", "Dear")])
  _ = invent(edit study, "Cost")
  study.finish(0)
  expect matrix_csv(study).lines()[1] == "Ann,"
}

fn expect_exact(before: Str, passage: Str, after: Str) {
  var study = study_of([("Ann", "{before}{passage}{after}")])
  theme = invent(edit study, "Theme")
  study.tag(0, Tag { theme, span: Span { start: before.size, end: before.size + passage.size } })
  quoted = csv.rows(quotations_csv(study), ',')[1..].map(row => row[3])
  if passage.is_empty() {
    expect quoted.is_empty()
  } else {
    expect quoted == [passage]
    expect report(study).ends_with("“{passage}” (Ann)\n")
  }
}

test "any passage is exported character for character" (before: Text, passage: Text, after: Text) {
  expect_exact(before, passage, after)
}

test "a passage that a file format would like to tidy is exported character for character" {
  expect_exact(
    "é",
    each("=1+1", "- no", " a  b\t", "a\r\nb\rc\n", `"a", 'b' <&> \`, "e\u{301}👍🏽", "\u{feff}a"),
    "!",
  )
}

// A study with one quotation, whose row has these cells.
fn study_quoting(cells: [Text]) -> Study {
  var study = Study()
  study.add_answers([Entry { respondent: :named(cells[1]), question: cells[2], text: cells[3] }])
  theme = invent(edit study, cells[0])
  tag_words(edit study, 0, theme, cells[3])
  study
}

test "a formula in any column is warned of, and a sign further along isn't" {
  var cells: List<Text> = ["Value = 0", "ann@bus", "Follow-up", "1+1"]
  expect not needs_formula_warning(study_quoting(cells))
  (column, formula) = (each(0..4), each("=1", "+1", "-1", "@A", " \t=1"))
  cells[column] = formula
  expect needs_formula_warning(study_quoting(cells))
}

test "a formula after a semicolon is warned of, since some spreadsheets begin a cell there" {
  expect needs_formula_warning(study_quoting(["Delays", "Ann", "Why?", "Slow;=1+1"]))
}

test "she's warned of whatever the csv library would guard for a spreadsheet" {
  code = each(0..128)

  // An apostrophe is a guard already. The library only doubles it so that it can be read back.
  if code == 39 { return }
  for start in ["", "Slow", "Slow;"] {
    for sign in ["=", "+", "-", "@", "＝", "＋", "－", "＠"] {
      words = "{start}{Char(u8(code))}{sign}SUM(A1)"
      var guarded = csv.Writer.for_people(',')
      guarded.write_row([words])
      if csv.rows(guarded.take_text(), ',') != [[words]] {
        expect needs_formula_warning(study_quoting(["Delays", "Ann", "Why?", words]))
      }
    }
  }
}

test "the tables that have no quotations put an apostrophe before a formula" {
  study = study_quoting(["=A1", "@B2", "Why?", "Late"])
  expect csv.rows(counts_csv(study), ',')[1] == ["'=A1", "1", "1", "Complete", ""]
  expect csv.rows(matrix_csv(study), ',') == [["Respondent", "'=A1"], ["'@B2", "1"]]
}

test "the respondent table has each column to compare by, blank where it's not given" {
  var study = small_study()
  study.add_values(values_in("Area", [("Ann", "Town"), ("Bo", "Not given")]))
  study.add_values(values_in("@Age", [("Cy", "=1+1")]))
  expect csv.rows(matrix_csv(study), ',') == [
    ["Respondent", "Area", "'@Age", "Cost", "Delays"],
    ["Ann", "Town", "", "1", ""],
    ["Bo", "", "", "0", "1"],
    ["Cy", "", "'=1+1", "0", "1"],
  ]
}

test "only a formula that's in view is warned of" {
  study = study_quoting(["Sums", "Ann", "Why?", "=1+1"])
  expect needs_formula_warning(study, scope: Scope { question: "Why?" })
  expect not needs_formula_warning(study, scope: Scope { question: "What else?" })
}

expect file_name(small_study(), Scope { question: "" }, "report.txt")
  == "Buses (No question) report.txt"

test "a file's name fits on a device, and keeps its short parts whole" {
  long = "é".repeat(300)
  scope = Scope {
    question: "Why {long}",
    groups: [Group { column: "Where {long}", value: "Town" }],
  }

  name = file_name(small_study(), scope, "comparison.csv", by: :column("Age {long}"))
  expect 200 < name.size <= 230
  expect name.replace("é", "") == "Buses (Why …, Where … Town, by Age …) comparison.csv"
}

test "a file's name fits and keeps its ending, whatever the title and however many groups are chosen" {
  (letters, count) = (each(0, 108, 109, 300), each(0, 1, 22, 23, 24, 40))
  groups = List.filled_by(count, at => Group { column: "Q{at}", value: "Yes" })
  name = file_name(Study("ж".repeat(letters)), Scope { groups }, "project.json")
  expect name.size <= 230 and name.ends_with("project.json")
  if count == 0 { expect name.contains("…") == (letters > 108) }
}
