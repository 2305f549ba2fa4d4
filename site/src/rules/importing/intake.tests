import ../fixtures { guess, id_and_answer, store_survey }
import ./preview { count_lookalikes }
import ./sheet { read_sheet }

test "importing again skips the people who have ids, and notices those who don't" {
  sheet = read_sheet(store_survey)
  var study = Study()
  study.add(intake_of_sheet(sheet, guess(sheet), study).batch)
  again = intake_of_sheet(sheet, guess(sheet), study)
  expect again.batch.entries.map(entry => entry.respondent.label()) == ["#4", "#4"]
  expect again.left_out == 2 and count_lookalikes(again.batch.entries, study.answers) == 2
}

test "someone who gives the same words again in a longer export has both answers" {
  var study = Study()
  study.add_answers(entries_from_sheet(read_sheet("id,why\nA,Late\nB,Slow"), id_and_answer, 1))
  longer =
    entries_from_sheet(read_sheet("id,why\nA,Late\nB,Slow\nC,Dear\nA,Late"), id_and_answer, 1)
  expect only_new(longer, study.answers) == longer[2..]
}
