import test_tabs { css }
import ./rules/fixtures
import ./rules/project { write_project }
import ./steps { open_project, answer_shown, heading, open_sample }

with test_tabs

test "reading moves on, goes back, and carries on from the first unread answer" {
  tab = open_sample()
  expect heading(tab) == "Answer 19 of 49"
  tab.click("Done, next answer")
  expect answer_shown(tab).starts_with("There's one wheelchair space")
  tab.click("Previous")
  tab.press("b")
  expect heading(tab) == "Answer 18 of 49" and tab.is_visible("Already read")
  tab.click("Carry on reading")
  expect heading(tab) == "Answer 20 of 49"
}

test "a double click or a held key finishes just one answer" {
  tab = open_sample()
  tab.double_click("Done, next answer")
  expect heading(tab) == "Answer 20 of 49"
  tab.key_down("d")
  tab.key_repeat("d")
  tab.key_up("d")
  expect heading(tab) == "Answer 21 of 49"
}

test "all of 30 themes are laid out, and the answer stays in sight beside the last" {
  set_time_limit(120s)
  var study = fixtures.study_of([("A", "Late again")])
  for number in 1..=30 { _ = fixtures.invent(edit study, "Theme {number}") }
  tab = open_project(write_project(study))
  tab.resize(1280, 800)
  (list, last) =
    (tab.bounding_box(css("[aria-label=Themes] ul")), tab.bounding_box("Tag as Theme 30"))
  expect last.y + last.height <= list.y + list.height
  tab.click("Tag as Theme 30")
  expect 0.0 <= tab.bounding_box(css("#answer")).y <= 400.0
  expect tab.texts(css(".tags .theme-name")) == ["Theme 30"]
}
