// Whether the arrow keys choose a screen or select a sentence.
import test_tabs { BrowserTab, css }
import ./steps { go_to, heading, invent, open_sample, open_survey, selected }

with test_tabs

test "the arrows select a sentence after a click on a tab, and a tab once it has the focus" {
  tab = open_sample()
  go_to(tab, "Look back")
  tab.press("left")
  expect selected(tab) == "I stand in the rain and arrive soaked."
  tab.press_in(css("[role=tab][aria-selected=true]"), "left")
  expect heading(tab) == "Answer 19 of 49" and selected(tab) == ""
}

// Both are read, and it opens at the findings.
fn open_finished_study() -> BrowserTab {
  tab = open_survey("id,Why\nA,Late\nB,Slow. Very slow.")
  invent(tab, "Delays")
  for _ in 0..2 { tab.press("d") }
  go_to(tab, "Findings")
  tab
}

test "the right arrow selects a sentence of an answer that B has brought back" {
  tab = open_finished_study()
  go_to(tab, "Read")
  for key in ["b", "right"] { tab.press(key) }
  expect heading(tab) == "Answer 2 of 2" and selected(tab) == "Slow."
}

test "after a click on any tab, the arrows select in whichever answer comes up" {
  set_time_limit(120s)
  tab = open_finished_study()
  for clicked in ["Read", "Look back", "Findings", "Answers"] {
    // Undo brings up an answer on Read.
    go_to(tab, clicked)
    for key in ["ctrl+z", "right"] { tab.press(key) }
    expect (clicked, heading(tab), selected(tab)) == (clicked, "Answer 2 of 2", "Slow.")
    tab.press("d")
  }

  // The tab that's clicked may be the one that's showing.
  tab.press("ctrl+z")
  go_to(tab, "Read")
  tab.press("left")
  expect heading(tab) == "Answer 2 of 2" and selected(tab) == "Very slow."
}

test "the arrows go on choosing screens if the tabs were reached by keyboard" {
  tab = open_sample()
  tab.press_in(css("[role=tab][aria-selected=true]"), "right")
  expect heading(tab) == "Is this about Waiting at the stop?"
  tab.press("left")
  expect heading(tab) == "Answer 19 of 49" and selected(tab) == ""
}

test "after a click on a tab with no answer, an arrow that reaches one hands the keys on to it" {
  tab = open_sample()
  go_to(tab, "Findings")
  for _ in 0..2 { tab.press("left") }
  expect heading(tab) == "Is this about Waiting at the stop?"
  expect selected(tab) == "I stand in the rain and arrive soaked."
}
