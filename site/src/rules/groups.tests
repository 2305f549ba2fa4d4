import ./fixtures { study_of, values_in }
import ./project { write_project }
import ./study { Entry }

fn areas(study: Study, names: [Str]) -> List<Text> {
  names.map(name => study.value_of(:named(name), "Area"))
}

test "the last value that isn't blank stands, and is only kept for someone with an answer" {
  var study = study_of([("A", "Late"), ("B", "Dear"), ("C", "Slow"), ("D", "Cold")])
  study.add_values(values_in("Area", [("A", "Town"), ("B", "Town"), ("B", "town"), ("C", "Town")]))
  study.add_values(values_in("Area", [("A", ""), ("C", "Not given"), ("Z", "Coast")]))
  expect areas(study, ["A", "B", "C", "D"]) == ["Town", "town", "Not given", "Not given"]
  expect not write_project(study).contains("Coast")
}

test "someone's values go with their last answer, in every column" {
  var study = study_of([("A", "Late"), ("B", "Dear"), ("A", "Slow")])
  study.add_values(values_in("Area", [("A", "Coast"), ("B", "Town")]))
  study.add_values(values_in("Age", [("A", "Sixty")]))
  study.remove_answer(0)
  expect areas(study, ["A", "B"]) == ["Coast", "Town"]
  study.remove_answer(1)
  expect areas(study, ["A", "B"]) == ["Not given", "Town"]
  expect ["Coast", "Sixty", `"A"`].all(trace => not write_project(study).contains(trace))
}

// Nobody has a value but A and B, who are in Town, and D, whose cell said "Not given".
fn previewed(cells: [(Str, Str)]) -> (List<Text>, List<Text>) {
  var study = study_of([("A", "Late"), ("B", "Dear"), ("C", "Slow"), ("D", "Cold")])
  study.add_values(values_in("Area", [("A", "Town"), ("B", "Town"), ("D", "Not given")]))
  newcomer = Entry { respondent: :named("N"), text: "Fine" }
  batch = Batch { entries: [newcomer], values: values_in("Area", cells) }
  (
    people_moved(batch, study).map(it => it.label()),
    people_with_two_values(batch, study).map(it => it.label()),
  )
}

expect previewed([("A", "Town"), ("B", ""), ("C", "Not given"), ("Z", "a"), ("Z", "b")]) == ([], [])

expect previewed([("C", "Town"), ("D", "Town"), ("N", "Town"), ("N", "Town")])
  == (["C", "D", "N"], [])

expect previewed([("A", "town"), ("B", "Not given")]) == (["A", "B"], ["A", "B"])
expect previewed([("A", "Coast"), ("A", "Town")]) == ([], ["A"])
expect previewed([("N", "a"), ("B", "Coast"), ("N", "b")]) == (["N", "B"], ["N", "B"])

type Few = Int where 0 <= it < 4

test "the preview counts just the people whose group then changes" (
  stored: List<(Few, Few, Few)>,
  later: List<(Few, Few, Few)>,
) {
  (names, texts) = (["A", "B", "N", "Z"], ["", "Town", "town", "Not given"])
  [first, second] = [stored, later].map(cells => cells.map(((who, column, text)) => Value {
    respondent: :named(names[who]),
    column: "Column {column}",
    text: texts[text],
  })) else panic("there are two files")

  var before = study_of([("A", "Late"), ("B", "Dear")])
  before.add_values(first)
  batch = Batch { entries: [Entry { respondent: :named("N"), text: "Fine" }], values: second }
  var after = copy before
  after.add(batch)
  changed = everyone(after.answers).filter(person => after.columns.any((column, _) => {
    after.value_of(person, column) != before.value_of(person, column)
  }))

  expect people_moved(batch, before) == changed
}
