import test_tabs { css, role }
import ./steps { change_theme, counts, go_to, open_sample, open_small_study, stored_study }

with test_tabs

const ask_again = "Its meaning has changed, so ask again"

test "a rename that reopens a theme asks the noes again, and one Undo takes back both" {
  tab = open_small_study()
  change_theme(tab, "Delays", "Rename or describe…")
  tab.type("Name", "Complaints")
  tab.click(role(:checkbox, ask_again))
  tab.click("Save")
  expect counts(tab) == ["Complaints 2+ of 3 (67%+) Incomplete, 1 to consider"]
  expect tab.attribute(css(".plot circle"), "data-tip") == "Complaints, at answer 1"
  go_to(tab, "Look back")
  expect tab.texts(css("#answer, .coming li")) == ["Too dear"]
  tab.click("Undo")
  expect counts(tab) == ["Delays 2 of 3 (67%) Complete"]

  // The box starts unticked each time.
  change_theme(tab, "Delays", "Rename or describe…")
  tab.type("Name", "Complaints")
  tab.click("Save")
  expect counts(tab) == ["Complaints 2 of 3 (67%) Complete"]
}

test "a theme can be reopened under its own name, and a glance at an answer doesn't settle it" {
  tab = open_small_study()
  change_theme(tab, "Delays", "Rename or describe…")
  tab.click(role(:checkbox, ask_again))
  tab.click("Save")
  go_to(tab, "Answers")
  for step in ["Too dear", "Carry on reading", "Look back for Delays", "No"] { tab.click(step) }
  expect tab.is_visible("Its count is complete, at 2 respondents.")
}

test "a merge that reopens a theme asks even a no to both again, as its preview says" {
  tab = open_sample()
  before = stored_study(tab)
  go_to(tab, "Findings")
  change_theme(tab, "Fares", "Merge with another…")
  tab.type("With", "Drivers")
  expect not tab.has_text(role(:dialog), "to look back at")
  tab.click(role(:checkbox, ask_again))

  // Six of the 18 answers that have been read have a passage in either, and two of those are R15's.
  expect tab.has_text(role(:dialog), "It will have 12 answers to look back at")
  tab.click("Merge")
  expect counts(tab)[0] == "Fares 5+ of 44 (11%+) Incomplete, 43 to consider"
  tab.click("Undo")
  expect stored_study(tab) == before
}
