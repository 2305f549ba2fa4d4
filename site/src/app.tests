import test_tabs { BrowserTab, css, role }
import ./steps { go_to, heading, invent, open_sample, open_survey, selected }

with test_tabs

test "the help lists this screen's keys, which do nothing while it's open" {
  tab = open_sample()
  tab.press("?")
  expect tab.has_text(role(:dialog), "Tag as Fares")
  tab.press("d")
  tab.click("Close")
  expect heading(tab) == "Answer 19 of 49"
}

test "the arrows select a sentence after a click on a tab, and a tab once it has the focus" {
  tab = open_sample()
  go_to(tab, "Look back")
  tab.press("left")
  expect selected(tab) == "I stand in the rain and arrive soaked."
  tab.press_in(css("[role=tab][aria-selected=true]"), "left")
  expect heading(tab) == "Answer 19 of 49" and selected(tab) == ""
}

// Both are read, and it opens at the findings.
fn open_finished_study() -> BrowserTab {
  tab = open_survey("id,Why\nA,Late\nB,Slow. Very slow.")
  invent(tab, "Delays")
  for _ in 0..2 { tab.press("d") }
  go_to(tab, "Findings")
  tab
}

test "the right arrow selects a sentence of an answer that B has brought back" {
  tab = open_finished_study()
  go_to(tab, "Read")
  for key in ["b", "right"] { tab.press(key) }
  expect heading(tab) == "Answer 2 of 2" and selected(tab) == "Slow."
}

test "after a click on any tab, the arrows select in whichever answer comes up" {
  set_time_limit(120s)
  tab = open_finished_study()
  for clicked in ["Read", "Look back", "Findings", "Answers"] {
    // Undo brings up an answer on Read.
    go_to(tab, clicked)
    for key in ["ctrl+z", "right"] { tab.press(key) }
    expect (clicked, heading(tab), selected(tab)) == (clicked, "Answer 2 of 2", "Slow.")
    tab.press("d")
  }

  // The tab that's clicked may be the one that's showing.
  tab.press("ctrl+z")
  go_to(tab, "Read")
  tab.press("left")
  expect heading(tab) == "Answer 2 of 2" and selected(tab) == "Very slow."
}

test "whatever has a tooltip can be reached by Tab, on every screen" {
  tab = open_sample()
  for screen in ["Read", "Look back", "Findings", "Answers"] {
    go_to(tab, screen)
    tips = tab.count(css("[data-tip]"))
    expect tips > 0 and tips == tab.count(css("button[data-tip], [data-tip][tabindex='0']"))
  }
}

test "every screen fits a phone, even with very long words" {
  set_time_limit(120s)
  tab = open_survey("id,why\nA,{"w".repeat(80)}\nB,{"m".repeat(80)}")
  tab.resize(360, 740)
  tab.press("d")
  invent(tab, "W".repeat(50))
  tab.press("d")
  for screen in ["Read", "Look back", "Findings", "Answers"] {
    go_to(tab, screen)
    expect not tab.overflows_horizontally(css("html"))
  }
}

test "nothing that's done at random breaks the page" {
  set_time_limit(120s)
  open_sample().run_random_steps(80)
}
