// Project files, and the study that the browser stores.
import test_tabs { css, open_tab, role }
import ./steps {
  counts, go_to, heading, invent, open_project, open_sample, open_saved, save_project,
  use_study_menu,
}

with test_tabs

test "a project file carries the study to another browser" {
  tab = open_sample()
  invent(tab, "Safety")
  other = open_project(save_project(tab))
  for it in [tab, other] { go_to(it, "Findings") }
  expect counts(other).size == 7 and counts(other) == counts(tab)
}

test "a file that isn't a project is refused" {
  expect open_project(`{"title":"Mine"}`).is_visible("That isn't a project file, or it's damaged.")
}

// A project whose one answer is "Late", and has these fields too.
fn project_with(fields: Str) -> Text {
  answer = `{"respondent":{"named":"Ann"},"question":"","text":"Late",` + fields + "}"
  themes = `[[0,{"wording":{"name":"Delays"},"turn":1}]]`
  `{"title":"Buses","next_theme":1,"themes":` + themes + `,"answers":[` + answer + "]}"
}

const late_tag = `{"theme":0,"span":{"start":0,"end":4}}`

test "a project with an unread answer that's ruled out, or with a tag twice, is refused" {
  tab = open_project(project_with(each(`"checked":[0]`, "\"tags\":[{late_tag},{late_tag}]")))
  expect tab.is_visible("That isn't a project file, or it's damaged.")
  expect tab.is_visible("Start with your own answers")
}

test "a project opens if its ruled-out answer has been read, and has its tag once" {
  tab = open_project(project_with(`"turn":1,"checked":[0],"tags":[` + late_tag + "]"))
  go_to(tab, "Findings")
  expect counts(tab) == ["Delays 1 of 1 (100%) Complete"]
  expect tab.texts(css("blockquote")) == ["Late"]
}

test "a study is only removed after a question, and Undo still brings it back" {
  tab = open_sample()
  use_study_menu(tab, "Start or open another…")
  tab.click("Cancel")
  use_study_menu(tab, "Start or open another…")
  tab.click("Remove it")
  expect tab.is_visible("Start with your own answers")
  tab.click("Undo")
  expect heading(tab) == "Answer 19 of 49"
}

test "work that can't be stored goes on, and can be downloaded" {
  tab = open_sample()
  tab.set_storage_full(true)
  tab.press("d")
  tab.press("d")
  tab.click("Download it as a project file")
  expect heading(open_project(tab.downloads()[0].body)) == "Answer 21 of 49"
}

test "work that couldn't be stored can be undone, and is stored once there's room" {
  tab = open_sample()
  tab.set_storage_full(true)
  for key in ["d", "d", "d", "ctrl+z"] { tab.press(key) }
  tab.set_storage_full(false)
  (last_key, number) = each(("d", 22), ("ctrl+z", 20))
  tab.press(last_key)
  tab.reload()
  expect heading(tab) == "Answer {number} of 49"
}

test "the browser asks before a reload loses work that couldn't be stored" {
  tab = open_sample()
  tab.set_storage_full(true)
  tab.press("d")
  tab.reload()
  expect tab.browser_messages() == ["Leave site?"]
}

test "a stored study that's damaged is reported" {
  tab = open_saved("[")
  expect tab.has_text(role(:alert), "is damaged")
  tab.click("Download what was stored")
  expect tab.downloads().map(file => file.name) == ["damaged study.json"]
}

test "a damaged stored study can be downloaded, so that the work in it can be rescued" {
  damaged = project_with("\"tags\":[{late_tag},{late_tag}]")
  tab = open_saved(damaged)
  tab.click("Download what was stored")
  expect tab.downloads().map(file => file.text()) == [damaged]
}

test "a study with a long name is saved under a shorter one, and opens with its own" {
  set_time_limit(120s)
  title = each("a".repeat(232), "ж".repeat(140))
  tab = open_tab("/")
  tab.type("Name of the survey", title)
  tab.type("Paste the answers", "Late\nDear")
  tab.click("Start reading")
  save_project(tab)
  tab.set_storage_full(true)
  tab.press("d")
  tab.click("Download it as a project file")
  expect tab.downloads().size == 2
  for at, file in tab.downloads() {
    expect file.name.size <= 230
    expect file.name.starts_with(title.first_bytes(200)) and file.name.ends_with("… project.json")
    other = open_project(file.body, browser: "laptop {at}")
    go_to(other, "Findings")
    expect heading(other) == title
  }
}
