import test_tabs { BrowserTab, css, open_tab, role }
import ./steps {
  answer_shown, area_file, drop_file, heading, open_add_answers, open_sample, open_survey,
  read_back,
}

with test_tabs

const survey = "id,Age,Why?\nA,30,Far too dear for me\nA,30,Always late in the rain\nB,41,\nC,52,It suits me just fine\n"

// Each answer in the study, after its author and its question.
fn stored_answers(tab: BrowserTab) -> List<Text> {
  read_back(tab).answers.map(it => "{it.respondent.label()} | {it.question} | {it.text}")
}

fn preview(tab: BrowserTab) -> List<Text> { tab.texts(css(".preview > *")) }

test "pasted lines become a study, and blank ones can't start one" {
  tab = open_tab("/")
  tab.type("Paste the answers", " \n")
  expect tab.is_disabled("Start reading")
  tab.type("Paste the answers", "Late, again\n\nDear")
  expect preview(tab) == ["2 answers from 2 respondents", "#1 Late, again", "#2 Dear"]
  tab.click("Start reading")
  expect heading(tab) == "Answer 1 of 2" and answer_shown(tab) == "Late, again"
  expect tab.is_disabled("Previous")
}

test "a file's columns are guessed, and can be changed" {
  tab = open_tab("/")
  drop_file(tab, "survey.csv", survey)
  expect tab.is_visible("3 answers from 2 respondents")
  tab.type("Who answered", "Each row is a different person")
  expect tab.is_visible("3 answers from 3 respondents")
  tab.click(role(:checkbox, "Age"))
  expect tab.is_visible("7 answers from 4 respondents")
  tab.click("Remove the file")
  drop_file(tab, "other.csv", "Comment\nSlow\n")
  expect tab.is_visible("1 answer from 1 respondent")
}

test "people of one gender, or with one name, aren't taken for one respondent" {
  tab = open_tab("/")
  drop_file(
    tab,
    "survey.csv",
    each(
      "Respondent gender,Why?\nF,Far too dear for me\nF,Always late in the rain",
      "Name,ID,Why?\nSam,1,Far too dear for me\nSam,2,Always late in the rain",
    ),
  )
  expect tab.texts(css(".preview strong")) == ["2 answers from 2 respondents"]
}

test "a first import warns of an id with two rows, but not of one with two questions" {
  tab = open_tab("/")
  drop_file(tab, "survey.csv", survey)
  expect tab.has_text(css(".alert.warning"), "1 id has more than one answer")
  tab.click("Remove the file")
  row = "Far too dear for me,Always late in the rain"
  drop_file(tab, "wide.csv", "id,Why?,What else?\nA,{row}\nB,{row}")
  expect tab.is_visible("4 answers from 2 respondents") and tab.count(css(".alert.warning")) == 0
}

test "a file that can't be read exactly is refused, with the reason" {
  tab = open_tab("/")
  drop_file(tab, "old.csv", [0x63, 0xe9, 0x0a])
  expect tab.has_text(role(:alert), "old.csv isn't UTF-8 text.")
  drop_file(tab, "ragged.csv", "id,why\n1,Late, and slow\n2,Fine")
  expect tab.texts(css(".alert")) == ["Row 2 has more cells than the header row."]
  expect tab.is_disabled("Start reading")
}

test "answers are stored with all their spaces, whether they're pasted or in a file" {
  tab = open_tab("/")
  lines = "  Far  too\tdear \n Cafe\u{301}  shut  "
  match each("pasted", "text", "table") {
    "pasted" => tab.type("Paste the answers", lines)
    "text" => drop_file(tab, "survey.txt", lines)
    else => drop_file(tab, "survey.csv", "why\n{lines}")
  }

  tab.click("Start reading")
  expect read_back(tab).answers.map(answer => answer.text)
    == ["  Far  too\tdear ", " Cafe\u{301}  shut  "]
}

test "two files that are dropped together are both refused, with the reason" {
  tab = open_tab("/")
  tab.add_file("may.csv", "text/csv", "id,Why?\nA,Late again")
  tab.add_file("june.csv", "text/csv", "id,Why?\nB,Never came")
  tab.drop_files(css(".drop-zone"), ["may.csv", "june.csv"])
  expect tab.texts(css("form .alert")) == ["Add one file at a time."]
  expect tab.count(css(".preview")) == 0 and tab.is_disabled("Start reading")
}

test "each import form takes all the files that are dropped, or takes none and says so" {
  set_time_limit(120s)
  (is_first_import, count) = (each(true, false), each(1..4))
  tab = if is_first_import { open_tab("/") } else { open_sample() }
  if not is_first_import { open_add_answers(tab) }
  names = ["may.csv", "june.txt", "july.tsv"][..count]
  for name in names {
    tab.add_file(name, "text/plain", "Respondent,Why?\nR99,Late again")
  }

  tab.drop_files(css(".drop-zone"), names)
  expect names.all(name => tab.is_visible(name) == (count == 1))
  expect tab.is_visible(css(".preview")) == (count == 1)
  expect tab.is_visible("Add one file at a time.") == (count > 1)

  if count > 1 { tab.drop_files(css(".drop-zone"), ["may.csv"]) }
  expect tab.is_visible("1 answer from 1 respondent") and tab.count(css("form .alert")) == 0
}

test "a table of one column keeps the commas in its answers, pasted or in a file" {
  set_time_limit(120s)
  header = each("What should we change, if anything?", "Comment")
  answers: List<Text> = [
    "Nothing comes to mind",
    "Run more buses on a Sunday",
    "Keep the fares as they are",
    "The drivers are lovely, but always late",
  ]
  tab = open_tab("/")
  if each("pasted", "file") == "pasted" {
    tab.type("Paste the answers", "{header}\n{answers.join("\n")}")
    tab.click("It's a table with a header row")
  } else {
    drop_file(tab, "survey.csv", "{header}\n{answers.join("\n")}")
  }

  expect tab.texts(css("select option"))[1..] == [header]
  tab.click("Start reading")
  expect stored_answers(tab) == List.filled_by(4, at => "#{at + 1} | {header} | {answers[at]}")
}

test "commas in a question don't split a file that has tabs or semicolons" {
  table = """
    id→What of the fares, seats, and drivers?
    A→Too dear, and the seats are always dirty
    B→Fine, but the drivers can be rude
    """
  expect stored_answers(open_survey(table.replace("→", each("\t", ";")))) == [
    "A | What of the fares, seats, and drivers? | Too dear, and the seats are always dirty",
    "B | What of the fares, seats, and drivers? | Fine, but the drivers can be rude",
  ]
}

test "a column has its tick again once it no longer says who answered" {
  set_time_limit(120s)
  tab = open_tab("/")
  drop_file(tab, "survey.csv", area_file)
  tab.click("Compare by Area")
  tab.type("Who answered", "Area")
  expect preview(tab) == [
    "2 answers from 2 respondents",
    "Town The fares are far too dear",
    "Village It is always so very late",
  ]
  expect tab.count(css("form .alert")) == 0
  tab.type("Who answered", "id")
  expect tab.is_checked("Compare by Area")
  expect tab.texts(css("form .alert")) == ["2 people gain or change a value."]
  tab.type("Who answered", "Why")
  expect tab.is_disabled("Start reading")
  tab.type("Who answered", "id")
  expect tab.is_checked(role(:checkbox, "Why"))
}

test "her choice of columns lasts while a pasted table's headers do" {
  set_time_limit(120s)
  longer = "{area_file}\nC,Town,I can never get a seat"
  tab = open_tab("/")
  tab.type("Paste the answers", area_file)
  for step in ["It's a table with a header row", "Compare by Area"] { tab.click(step) }
  tab.type("Paste the answers", longer)
  expect tab.is_checked("Compare by Area") and preview(tab)[0] == "3 answers from 3 respondents"
  tab.type("Paste the answers", longer.replace("Area", "Zone"))
  expect not tab.is_checked("Compare by Zone") and not tab.is_checked("Compare by Why")

  // It outlasts a spell of not being a table, too.
  tab.click("It's a table with a header row")
  tab.type("Paste the answers", area_file)
  tab.click("It's a table with a header row")
  expect tab.is_checked("Compare by Area")
}

test "a text file is read as lines, and removing it brings back what was pasted" {
  tab = open_tab("/")
  tab.type("Paste the answers", "Late\nDear")
  drop_file(tab, "NOTES.TXT", area_file)
  expect preview(tab)[..2] == ["3 answers from 3 respondents", "#1 id,Area,Why"]
  tab.click("It's a table with a header row")
  expect preview(tab) == [
    "2 answers from 2 respondents",
    "A The fares are far too dear",
    "B It is always so very late",
  ]
  tab.click("Remove the file")
  expect not tab.is_checked("It's a table with a header row")
  expect preview(tab) == ["2 answers from 2 respondents", "#1 Late", "#2 Dear"]
}
