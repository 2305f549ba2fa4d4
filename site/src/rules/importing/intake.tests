import ../fixtures { add_table, guess, id_and_answer, store_survey }
import ../project { read_project, write_project }
import ./choices { Tick }
import ./offer { last_choices, offered_columns }
import ./preview { count_lookalikes }
import ./sheet { read_sheet }

test "importing again skips the people who have ids, and notices those who don't" {
  sheet = read_sheet(store_survey)
  var study = Study()
  add_table(edit study, sheet, guess(sheet))
  again = intake_of_sheet(sheet, guess(sheet), study)
  expect again.batch.entries.map(entry => entry.respondent.label()) == ["#4", "#4"]
  expect again.left_out == 2 and count_lookalikes(again.batch.entries, study.answers) == 2
}

test "someone who gives the same words again in a longer export has both answers" {
  var study = Study()
  study.add_answers(entries_from_sheet(read_sheet("id,why\nA,Late\nB,Slow"), id_and_answer, 1))
  longer =
    entries_from_sheet(read_sheet("id,why\nA,Late\nB,Slow\nC,Dear\nA,Late"), id_and_answer, 1)
  expect only_new(longer, study.answers) == longer[2..]
}

// A drawn row has an id in each of its first two cells, and then three cells that may be blank.
type Pick = Int where 0 <= it < 3

fn drawn_sheet(rows: [[Pick; 5]]) -> Sheet {
  cells = ["It is always late", "No", ""]
  lines = rows.map(row => "{row[0]},P{row[1]},{row[2..].map(it => cells[it]).join(",")}")
  read_sheet("ID,Customer,Why,Why,Area\n{lines.join("\n")}")
}

test "a longer export, as it's offered, gives what that file alone would" (
  first_rows: List<[Pick; 5]>,
  more_rows: List<[Pick; 5]>,
  is_by_customer: Bool,
  ticks: [Tick; 5],
  coded: Pick,
) {
  drawn = Columns { respondent: if is_by_customer { 1 } else { 0 }, ticks: ticks[..] }

  // A study can't start without an answer.
  columns = drawn.with_tick(2 + coded, :coded)
  opening: List<[Pick; 5]> = [[0, 0, 0, 0, 0]]

  var begun = Study(), whole = Study()
  longer = drawn_sheet(opening + first_rows + more_rows)
  add_table(edit whole, longer, columns)
  add_table(edit begun, drawn_sheet(opening + first_rows), columns)
  var study = read_project(write_project(begun)) else panic("a study's own file opens")
  add_table(edit study, longer, offered_columns(longer, last_choices(study, longer)))
  expect study == whole
}
