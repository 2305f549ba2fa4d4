import ./tally { everyone, tally }

test "the sample is partly read, with earlier answers waiting" {
  study = sample()
  tallies = study.themes.map((id, _) => tally(study.answers, id))
  expect (study.answers.size, everyone(study.answers).size, study.read_count()) == (49, 44, 18)
  expect tallies.map(it => it.respondents) == [4, 4, 3, 3, 2, 1]
  expect tallies.map(it => it.waiting) == [0, 0, 0, 0, 0, 17]
}

test "the sample can be compared by area" {
  study = sample()
  areas = everyone(study.answers).map(person => study.value_of(person, "Area"))
  expect study.columns.keys() == ["Area"]
  expect ["Suburbs", "Town", "Village", "Not given"].map(area => areas.count(it => it == area))
    == [15, 17, 10, 2]
}
