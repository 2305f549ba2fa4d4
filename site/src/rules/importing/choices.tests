import ../fixtures { id_and_answer }
import ./intake { intake_of_sheet, read_sheet }
import ../project { read_project, write_project }
import ../study { Batch }

const prose = "It is always late"

// A table of one row, which has prose under each header that ends in a question mark.
fn sheet_of(headers: Str) -> Sheet {
  cells = headers.split(',').list().map(header => if header.ends_with("?") { prose } else { "x" })
  read_sheet("{headers}\n{cells.join(",")}")
}

fn add_table(edit study: Study, sheet: Sheet, columns: Columns) {
  study.add(intake_of_sheet(sheet, columns, study).batch)
}

fn tick_named(name: Str?) -> Tick {
  if name == "coded" { :coded } else if name == "compared" { :compared } else { :unused }
}

// Each import is a header row, in which the name of its use follows each header and a colon.
fn offered_after(imports: [Str], headers: Str) -> Text {
  var study = Study()
  for given in imports {
    parts = given.split(',').list().map(part => part.cut(':'))
    sheet = sheet_of(parts.map(part => part.0).join(","))
    columns = Columns {
      respondent: parts.find_where(part => part.1 == "who_answered"),
      ticks: parts.map(part => tick_named(part.1)),
    }

    add_table(edit study, sheet, columns)
  }

  // Pasted lines come with no choices, and leave these alone.
  study.add(Batch { entries: [] })
  later = sheet_of(headers)
  offered = offered_columns(later, last_choices(study, later))
  positions(later).map(at => offered.use_of(at).name).join(" ")
}

test "only new headers are guessed, wherever the old ones have moved to" {
  first = "Customer:who_answered,Why?:unused,Else:coded,Area:compared"
  expect offered_after([first], "How?,Area,Respondent ID,Else,Why?,Customer")
    == "coded compared unused coded unused who_answered"
}

test "a short new column isn't coded just because the questions are unticked, or have short answers" {
  expect offered_after(["Why?:unused,Else:coded"], "Why?,Age") == "unused unused"
  expect offered_after(["Why?:unused,Else:coded"], "Else,Age") == "coded unused"
}

test "a new id doesn't displace her choice that each row is a different person" {
  expect offered_after(["ID:unused,Why?:coded"], "ID,Email,Why?") == "unused unused coded"
}

test "a new id is guessed if the file lacks hers, and one that she passed over isn't" {
  first = "ID:unused,Customer:who_answered,Why?:coded"
  expect offered_after([first], "ID,Email,Why?") == "unused who_answered coded"
  expect offered_after([first], "ID,Why?") == "unused coded"
}

test "a header keeps its use through a file that lacks it, and the latest who answered wins" {
  imports = ["Customer:who_answered,Why:coded", "Card:who_answered,Area:compared"]
  expect offered_after(imports, "Customer,Card,Why,Area") == "unused who_answered coded compared"
  expect offered_after(imports, "ID,Customer,Why") == "unused who_answered coded"
}

test "an older study's id isn't taken to be a column that only has the same numbers" {
  var study = Study()
  study.add_answers(read_sheet("ID,Why\n1,Late\n2,Slow").entries(id_and_answer, 1))
  (longer, next_wave) = ("Score,No,Why\n2,1,Late\n2,2,Slow\n1,3,Dear", "Score,No,Why\n1,3,Dear")
  expect last_choices(study, read_sheet(longer)).who == Who.header("No")
  expect last_choices(study, read_sheet(next_wave)).who is none
}

// A drawn row has an id in each of its first two cells, and then three cells that may be blank.
type Pick = Int where 0 <= it < 3

fn drawn_sheet(rows: [[Pick; 5]]) -> Sheet {
  cells = [prose, "No", ""]
  lines = rows.map(row => "{row[0]},P{row[1]},{row[2..].map(it => cells[it]).join(",")}")
  read_sheet("ID,Customer,Why,Why,Area\n{lines.join("\n")}")
}

test "a longer export, as it's offered, gives what that file alone would" (
  first_rows: List<[Pick; 5]>,
  more_rows: List<[Pick; 5]>,
  is_by_customer: Bool,
  ticks: [Tick; 5],
  coded: Pick,
) {
  drawn = Columns { respondent: if is_by_customer { 1 } else { 0 }, ticks: ticks[..] }

  // A study can't start without an answer.
  columns = drawn.with_tick(2 + coded, :coded)
  opening: List<[Pick; 5]> = [[0, 0, 0, 0, 0]]

  var begun = Study(), whole = Study()
  longer = drawn_sheet(opening + first_rows + more_rows)
  add_table(edit whole, longer, columns)
  add_table(edit begun, drawn_sheet(opening + first_rows), columns)
  var study = read_project(write_project(begun)) else panic("a study's own file opens")
  add_table(edit study, longer, offered_columns(longer, last_choices(study, longer)))
  expect study == whole
}
