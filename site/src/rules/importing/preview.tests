import ../fixtures { study_of, values_in }
import ./choices { Columns }
import ./entries { entries_from_sheet }
import ./intake { only_new }
import ./sheet { read_sheet }

test "an id is warned of just when a new answer has its question again, in the file's order" {
  var study = Study()
  columns = Columns { respondent: 0, ticks: [:unused, :coded, :coded] }
  study.add_answers(entries_from_sheet(read_sheet("id,why\nA,Late\nB,Slow"), columns, 1))
  (file, expected) = each(
    ("id,why\nA,Late\nC,Late", ""),
    ("id,why\nA,Late\nA,Late\nC,Late", "A"),
    ("id,why,more\nA,,Cold\nC,Dear,\nC,,Dirty", ""),
    ("id,why,why\n,Cold,Dear\n,Cold,Dear\na,Cold,", ""),
    ("id,why\nC,Cold\nC,Cold", "C"),
    ("id,why\nD,Fine\nB,Rude\n A ,Rude\nD,Cold", "D B A"),
    ("id,why,more\nB,Rude,Cold\nB,Dear,Dirty", "B"),
  )
  entries = only_new(entries_from_sheet(read_sheet(file), columns, 3), study.answers)
  expect repeated_ids(entries, study.answers).keys().map(it => it.label()).join(" ") == expected
}

// Nobody has a value but A and B, who are in Town, and D, whose cell said "Not given".
fn previewed(cells: [(Str, Str)]) -> (List<Text>, List<Text>) {
  var study = study_of([("A", "Late"), ("B", "Dear"), ("C", "Slow"), ("D", "Cold")])
  study.add_values(values_in("Area", [("A", "Town"), ("B", "Town"), ("D", "Not given")]))
  newcomer = Entry { respondent: :named("N"), text: "Fine" }
  batch = Batch { entries: [newcomer], values: values_in("Area", cells) }
  (
    people_moved(batch, study).map(it => it.label()),
    people_with_two_values(batch, study).map(it => it.label()),
  )
}

expect previewed([("A", "Town"), ("B", ""), ("C", "Not given"), ("Z", "a"), ("Z", "b")]) == ([], [])

expect previewed([("C", "Town"), ("D", "Town"), ("N", "Town"), ("N", "Town")])
  == (["C", "D", "N"], [])

expect previewed([("A", "town"), ("B", "Not given")]) == (["A", "B"], ["A", "B"])
expect previewed([("A", "Coast"), ("A", "Town")]) == ([], ["A"])
expect previewed([("N", "a"), ("B", "Coast"), ("N", "b")]) == (["N", "B"], ["N", "B"])

type Few = Int where 0 <= it < 4

test "the preview counts just the people whose group then changes" (
  stored: List<(Few, Few, Few)>,
  later: List<(Few, Few, Few)>,
) {
  (names, texts) = (["A", "B", "N", "Z"], ["", "Town", "town", "Not given"])
  [first, second] = [stored, later].map(cells => cells.map(((who, column, text)) => Value {
    respondent: :named(names[who]),
    column: "Column {column}",
    text: texts[text],
  })) else panic("there are two files")

  var before = study_of([("A", "Late"), ("B", "Dear")])
  before.add_values(first)
  batch = Batch { entries: [Entry { respondent: :named("N"), text: "Fine" }], values: second }
  var after = copy before
  after.add(batch)
  changed = everyone(after.answers).filter(person => after.columns.any((column, _) => {
    after.value_of(person, column) != before.value_of(person, column)
  }))

  expect people_moved(batch, before) == changed
}
