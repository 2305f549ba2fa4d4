import ./fixtures { study_of, values_in }
import ./project { write_project }

fn areas(study: Study, names: [Str]) -> List<Text> {
  names.map(name => study.value_of(:named(name), "Area"))
}

test "the last value that isn't blank stands, and is only kept for someone with an answer" {
  var study = study_of([("A", "Late"), ("B", "Dear"), ("C", "Slow"), ("D", "Cold")])
  study.add_values(values_in("Area", [("A", "Town"), ("B", "Town"), ("B", "town"), ("C", "Town")]))
  study.add_values(values_in("Area", [("A", ""), ("C", "Not given"), ("Z", "Coast")]))
  expect areas(study, ["A", "B", "C", "D"]) == ["Town", "town", "Not given", "Not given"]
  expect not write_project(study).contains("Coast")
}

test "someone's values go with their last answer, in every column" {
  var study = study_of([("A", "Late"), ("B", "Dear"), ("A", "Slow")])
  study.add_values(values_in("Area", [("A", "Coast"), ("B", "Town")]))
  study.add_values(values_in("Age", [("A", "Sixty")]))
  study.remove_answer(0)
  expect areas(study, ["A", "B"]) == ["Coast", "Town"]
  study.remove_answer(1)
  expect areas(study, ["A", "B"]) == ["Not given", "Town"]
  expect ["Coast", "Sixty", `"A"`].all(trace => not write_project(study).contains(trace))
}
