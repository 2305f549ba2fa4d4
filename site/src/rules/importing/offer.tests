import ../fixtures { add_table, guess, id_and_answer, store_survey }
import ../study { Batch }
import ./entries { entries_from_sheet }
import ./sheet { read_sheet }

const prose = "It is always late"

// A table of one row, which has prose under each header that ends in a question mark.
fn sheet_of(headers: Str) -> Sheet {
  cells = headers.split(',').list().map(header => if header.ends_with("?") { prose } else { "x" })
  read_sheet("{headers}\n{cells.join(",")}")
}

fn tick_named(name: Str?) -> Tick {
  if name == "coded" { :coded } else if name == "compared" { :compared } else { :unused }
}

// Each import is a header row, in which the name of its use follows each header and a colon.
fn offered_after(imports: [Str], headers: Str) -> Text {
  var study = Study()
  for given in imports {
    parts = given.split(',').list().map(part => part.cut(':'))
    sheet = sheet_of(parts.map(part => part.0).join(","))
    columns = Columns {
      respondent: parts.find_where(part => part.1 == "who_answered"),
      ticks: parts.map(part => tick_named(part.1)),
    }

    add_table(edit study, sheet, columns)
  }

  // Pasted lines come with no choices, and leave these alone.
  study.add(Batch { entries: [] })
  later = sheet_of(headers)
  offered = offered_columns(later, last_choices(study, later))
  positions(later).map(at => offered.use_of(at).name).join(" ")
}

test "a sheet's id and free text are found, and a row is one person" {
  sheet = read_sheet(store_survey)
  expect guess(sheet) == Columns { respondent: 1, ticks: [:unused, :unused, :coded, :coded] }
  entries = entries_from_sheet(sheet, guess(sheet), 1)
  expect entries.map(entry => entry.respondent.label()) == ["A1", "A1", "#2", "#2"]
  expect entries[0].text == "  It's \"fine\", I suppose\nbut slow"
  expect entries[1].question == "Anything else?"
}

test "the guess finds each person and their words, whatever else the sheet says about them" {
  id = each("ID", "Respondent", "participant_id", "Response ID", "User ID", "E-mail address")
  subject = each("Respondent", "Participant", "Email", "ID", "Store")
  orders: List<List<Int>> = [[0, 1, 2], [1, 2, 0], [2, 1, 0], [1, 2], [2, 1]]
  for detail in ["{subject} age", "{subject} type", "Name", "Name (optional)", "Route ID", "店ID"] {
    // Three people have given four answers, and the detail doesn't tell them apart.
    columns: List<List<Text>> = [
      [id, "a@x", "b@x", "a@x", "c@x"],
      [detail, "Sam", "Sam", "Sam", "Jo"],
      [
        "{subject} feedback",
        "It's far too dear",
        "It's always so late",
        "I can't sit down",
        "It suits me fine",
      ],
    ]
    for order in orders {
      // With no id, the rows are all that there is to go by, unless there's a name.
      people = if order.has(0) { 3 } else if detail == "Name" { 2 } else { 4 }
      lines = List.filled_by(5, row => order.map(column => columns[column][row]).join(","))
      sheet = read_sheet(lines.join("\n"))
      entries = entries_from_sheet(sheet, guess(sheet), 1)
      expect entries.map(entry => entry.text) == columns[2][1..]
      expect Set.of(entries.map(entry => entry.respondent)).size == people
    }
  }
}

test "with only short answers, the wordiest column is offered" {
  expect guess(read_sheet("Why\tAge\nToo dear\t40"))
    == Columns { respondent: none, ticks: [:coded, :unused] }
}

test "only new headers are guessed, wherever the old ones have moved to" {
  first = "Customer:who_answered,Why?:unused,Else:coded,Area:compared"
  expect offered_after([first], "How?,Area,Respondent ID,Else,Why?,Customer")
    == "coded compared unused coded unused who_answered"
}

test "a short new column isn't coded just because the questions are unticked, or have short answers" {
  expect offered_after(["Why?:unused,Else:coded"], "Why?,Age") == "unused unused"
  expect offered_after(["Why?:unused,Else:coded"], "Else,Age") == "coded unused"
}

test "a new id doesn't displace her choice that each row is a different person" {
  expect offered_after(["ID:unused,Why?:coded"], "ID,Email,Why?") == "unused unused coded"
}

test "a new id is guessed if the file lacks hers, and one that she passed over isn't" {
  first = "ID:unused,Customer:who_answered,Why?:coded"
  expect offered_after([first], "ID,Email,Why?") == "unused who_answered coded"
  expect offered_after([first], "ID,Why?") == "unused coded"
}

test "a header keeps its use through a file that lacks it, and the latest who answered wins" {
  imports = ["Customer:who_answered,Why:coded", "Card:who_answered,Area:compared"]
  expect offered_after(imports, "Customer,Card,Why,Area") == "unused who_answered coded compared"
  expect offered_after(imports, "ID,Customer,Why") == "unused who_answered coded"
}

test "an older study's id isn't taken to be a column that only has the same numbers" {
  var study = Study()
  study.add_answers(entries_from_sheet(read_sheet("ID,Why\n1,Late\n2,Slow"), id_and_answer, 1))
  (longer, next_wave) = ("Score,No,Why\n2,1,Late\n2,2,Slow\n1,3,Dear", "Score,No,Why\n1,3,Dear")
  expect last_choices(study, read_sheet(longer)).who == Who.header("No")
  expect last_choices(study, read_sheet(next_wave)).who is none
}
