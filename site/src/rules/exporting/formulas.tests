import csv
import ../fixtures { study_quoting }

test "a formula in any column is warned of, and a sign further along isn't" {
  var cells: List<Text> = ["Value = 0", "ann@bus", "Follow-up", "1+1"]
  expect not needs_formula_warning(study_quoting(cells))
  (column, formula) = (each(0..4), each("=1", "+1", "-1", "@A", " \t=1"))
  cells[column] = formula
  expect needs_formula_warning(study_quoting(cells))
}

test "a formula after a semicolon is warned of, since some spreadsheets begin a cell there" {
  expect needs_formula_warning(study_quoting(["Delays", "Ann", "Why?", "Slow;=1+1"]))
}

test "she's warned of whatever the csv library would guard for a spreadsheet" {
  code = each(0..128)

  // An apostrophe is a guard already. The library only doubles it so that it can be read back.
  if code == 39 { return }
  for start in ["", "Slow", "Slow;"] {
    for sign in ["=", "+", "-", "@", "＝", "＋", "－", "＠"] {
      words = "{start}{Char(u8(code))}{sign}SUM(A1)"
      var guarded = csv.Writer.for_people(',')
      guarded.write_row([words])
      if csv.rows(guarded.take_text(), ',') != [[words]] {
        expect needs_formula_warning(study_quoting(["Delays", "Ann", "Why?", words]))
      }
    }
  }
}

test "only a formula that's in view is warned of" {
  study = study_quoting(["Sums", "Ann", "Why?", "=1+1"])
  expect needs_formula_warning(study, scope: Scope { question: "Why?" })
  expect not needs_formula_warning(study, scope: Scope { question: "What else?" })
}
