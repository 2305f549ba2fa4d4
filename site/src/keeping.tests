import test_tabs { css, open_tab, role }
import ./steps {
  counts, go_to, heading, invent, offer_file, open_project, open_sample, open_saved,
  open_small_study, open_survey, save_project, use_study_menu,
}

with test_tabs

test "adding answers skips the old ones, and makes a complete count incomplete" {
  tab = open_survey("id,why\nA,Late")
  invent(tab, "Delays")
  tab.press("d")
  go_to(tab, "Findings")
  expect counts(tab) == ["Delays 1 of 1 (100%) Complete"]
  offer_file(tab, "id,why\nA,Late\nB,Fine")
  expect tab.is_visible("Leaving out 1 answer that the study already has.")
  tab.click("Add them")
  expect counts(tab) == ["Delays 1+ of 2 (50%+) Incomplete, 1 to consider"]
}

test "a known respondent's new answers are added, and she still counts once" {
  tab = open_survey("id,why\nA,It is always late")
  invent(tab, "Delays")

  // Just the first cell is old. The others have a new question, new words or a new person.
  offer_file(tab, """
    id,why,more
    A,It is always late,It is always late
    A,It is always LATE,
    a,It is always late,
    """)
  expect tab.is_visible("Leaving out 1 answer that the study already has.")
  tab.click("Add them")
  for _ in 0..3 {
    tab.click("Done, next answer")
    tab.click("Tag as Delays")
  }

  go_to(tab, "Findings")
  expect counts(tab) == ["Delays 2 of 2 (100%) Complete"]
  expect tab.texts(css("blockquote + div .muted")) == ["A", "A", "A", "a"]
}

test "answers that are added with no ids are new people, even if their words are old" {
  // The second person wrote nothing, so the numbers have a gap.
  tab = open_survey("age,why\n30,Late\n40,\n50,Slow")
  (name, contents) = each(("later.txt", "Late"), ("later.csv", "why\nLate"))
  offer_file(tab, contents, name: name)
  expect tab.has_text(css(".alert.warning"), "already has the words of 1 of these")
  tab.click("Add them")
  go_to(tab, "Answers")
  expect tab.texts(css("tbody td:nth-child(2)")) == ["#1", "#3", "#4"]
}

test "she's warned if people who came with no ids may be coming again with them" {
  tab = open_survey("why\nLate\nSlow")
  offer_file(tab, "id,why\nA,Late\nB,Slow\nC,Dear")
  tab.type("Who answered", "id")
  expect tab.has_text(role(:dialog), "already has the words of 2 of these")
}

test "she's warned of ids that come again, and can go on with each as one person" {
  tab = open_small_study()
  offer_file(tab, "id,Why?\nA,Late again\nB,Rude driver\nD,Fine\nD,Cold")
  expect tab.texts(css("form .alert")) == [
    "Leaving out 1 answer that the study already has.",
    "2 ids have more than one answer to the same question. The first is “B”. Each id counts as one person.",
  ]
  tab.click("Add them")
  expect counts(tab) == ["Delays 2+ of 4 (50%+) Incomplete, 3 to consider"]
}

test "a project file carries the study to another browser" {
  tab = open_sample()
  invent(tab, "Safety")
  other = open_project(save_project(tab))
  for it in [tab, other] { go_to(it, "Findings") }
  expect counts(other).size == 7 and counts(other) == counts(tab)
}

test "a file that isn't a project is refused" {
  expect open_project(`{"title":"Mine"}`).is_visible("That isn't a project file, or it's damaged.")
}

// A project whose one answer is "Late", and has these fields too.
fn project_with(fields: Str) -> Text {
  answer = `{"respondent":{"named":"Ann"},"question":"","text":"Late",` + fields + "}"
  themes = `[[0,{"wording":{"name":"Delays"},"turn":1}]]`
  `{"title":"Buses","next_theme":1,"themes":` + themes + `,"answers":[` + answer + "]}"
}

const late_tag = `{"theme":0,"span":{"start":0,"end":4}}`

test "a project with an unread answer that's ruled out, or with a tag twice, is refused" {
  tab = open_project(project_with(each(`"checked":[0]`, "\"tags\":[{late_tag},{late_tag}]")))
  expect tab.is_visible("That isn't a project file, or it's damaged.")
  expect tab.is_visible("Start with your own answers")
}

test "the same project opens if the answer has been read, and has its tag once" {
  tab = open_project(project_with(`"turn":1,"checked":[0],"tags":[` + late_tag + "]"))
  go_to(tab, "Findings")
  expect counts(tab) == ["Delays 1 of 1 (100%) Complete"]
  expect tab.texts(css("blockquote")) == ["Late"]
}

test "a study is only removed after a question, and Undo still brings it back" {
  tab = open_sample()
  use_study_menu(tab, "Start or open another…")
  tab.click("Cancel")
  use_study_menu(tab, "Start or open another…")
  tab.click("Remove it")
  expect tab.is_visible("Start with your own answers")
  tab.click("Undo")
  expect heading(tab) == "Answer 19 of 49"
}

test "work that can't be stored goes on, and can be downloaded" {
  tab = open_sample()
  tab.set_storage_full(true)
  tab.press("d")
  tab.press("d")
  tab.click("Download it as a project file")
  expect heading(open_project(tab.downloads()[0].body)) == "Answer 21 of 49"
}

test "work that couldn't be stored can be undone, and is stored once there's room" {
  tab = open_sample()
  tab.set_storage_full(true)
  for key in ["d", "d", "d", "ctrl+z"] { tab.press(key) }
  tab.set_storage_full(false)
  (last_key, number) = each(("d", 22), ("ctrl+z", 20))
  tab.press(last_key)
  tab.reload()
  expect heading(tab) == "Answer {number} of 49"
}

test "the browser asks before a reload loses work that couldn't be stored" {
  tab = open_sample()
  tab.set_storage_full(true)
  tab.press("d")
  tab.reload()
  expect tab.browser_messages() == ["Leave site?"]
}

test "a stored study that's damaged is reported" {
  tab = open_saved("[")
  expect tab.has_text(role(:alert), "is damaged")
  tab.click("Download what was stored")
  expect tab.downloads().map(file => file.name) == ["damaged study.json"]
}

test "it can be downloaded, so that the work in it can be rescued" {
  damaged = project_with("\"tags\":[{late_tag},{late_tag}]")
  tab = open_saved(damaged)
  tab.click("Download what was stored")
  expect tab.downloads().map(file => file.text()) == [damaged]
}

test "a study with a long name is saved under a shorter one, and opens with its own" {
  set_time_limit(120s)
  title = each("a".repeat(232), "ж".repeat(140))
  tab = open_tab("/")
  tab.type("Name of the survey", title)
  tab.type("Paste the answers", "Late\nDear")
  tab.click("Start reading")
  save_project(tab)
  tab.set_storage_full(true)
  tab.press("d")
  tab.click("Download it as a project file")
  expect tab.downloads().size == 2
  for at, file in tab.downloads() {
    expect file.name.size <= 230
    expect file.name.starts_with(title.first_bytes(200)) and file.name.ends_with("… project.json")
    other = open_project(file.body, browser: "laptop {at}")
    go_to(other, "Findings")
    expect heading(other) == title
  }
}
