import test_tabs { open_tab }
import ./steps { answer_shown, heading, open_sample }

with test_tabs

test "reading moves on, goes back, and carries on from the first unread answer" {
  tab = open_sample()
  expect heading(tab) == "Answer 19 of 49"
  tab.click("Done, next answer")
  expect answer_shown(tab).starts_with("There's one wheelchair space")
  tab.click("Previous")
  tab.press("b")
  expect heading(tab) == "Answer 18 of 49" and tab.is_visible("Already read")
  tab.click("Carry on reading")
  expect heading(tab) == "Answer 20 of 49"
}

test "a double click or a held key finishes just one answer" {
  tab = open_sample()
  tab.double_click("Done, next answer")
  expect heading(tab) == "Answer 20 of 49"
  tab.key_down("d")
  tab.key_repeat("d")
  tab.key_up("d")
  expect heading(tab) == "Answer 21 of 49"
}

test "work can be undone and redone, and outlasts a reload" {
  tab = open_sample()
  tab.press("d")
  tab.press("ctrl+z")
  expect heading(tab) == "Answer 19 of 49"
  tab.click("Redo")
  tab.reload()
  expect heading(tab) == "Answer 20 of 49"
}

test "two tabs share one study, and neither can undo the other's work" {
  first = open_sample()
  second = open_tab("/")
  first.press("d")
  second.press("d")
  expect heading(first) == "Answer 21 of 49" and first.is_disabled("Undo")
}
