import test_tabs { css, open_tab }
import ./steps {
  answer_shown, counts, export_as, go_to, heading, invent, open_project, open_sample,
  open_small_study, open_survey, remove_answer, save_project, selected, stored_study,
}

with test_tabs

test "a second header row leaves the counts and the files, and Undo brings it back" {
  tab = open_survey("id,Why?\n,Open-Ended Response\nA,Late again\n,Too dear")
  tab.press("d")
  invent(tab, "Delays")
  for key in ["d", "d"] { tab.press(key) }
  for step in ["Look back for Delays", "No", "See the findings"] { tab.click(step) }
  expect counts(tab) == ["Delays 1 of 3 (33%) Complete"]

  remove_answer(tab, 1)
  export_as(tab, "Respondents by theme (CSV)")
  expect counts(tab) == ["Delays 1 of 2 (50%) Complete"]
  expect tab.downloads()[0].text().lines()[1..] == ["A,1", `"#3","0"`]
  project = save_project(tab)
  for saved in [project, stored_study(tab)] {
    expect saved.contains("Too dear") and not saved.contains("Open-Ended Response")
  }

  // Stet's storage can keep a copy of text that a save has replaced.
  expect tab.stored(:unsent, "study.replaced") is none
  expect heading(open_project(project)) == "Every answer has been read"
  tab.click("Undo")
  go_to(tab, "Findings")
  expect counts(tab) == ["Delays 1 of 3 (33%) Complete"]
}

test "removing an answer asks first, showing its author and words, and its tags go only on a yes" {
  tab = open_small_study()
  before = stored_study(tab)
  go_to(tab, "Answers")
  tab.type(css("input[type=search]"), "never")
  tab.click("Remove answer 2")
  expect tab.is_visible("Remove this answer from B?") and tab.is_visible("“Never came”")
  tab.click("Cancel")
  expect stored_study(tab) == before
  for step in ["Remove answer 2", "Remove it"] { tab.click(step) }
  export_as(tab, "Quotations (CSV)")
  expect tab.downloads()[0].text().lines()[1..] == ["Delays,A,Why?,Late again"]
  expect counts(tab) == ["Delays 1 of 2 (50%) Complete"]
}

test "a removed answer leaves its queue, and its author stays while she has another" {
  tab = open_sample()
  remove_answer(tab, 4)
  go_to(tab, "Findings")
  expect tab.texts(css(".stats dd")) == ["44", "17 of 48", "16", "0 of 6"]
  remove_answer(tab, 4)
  go_to(tab, "Findings")
  expect tab.texts(css(".stats dd")) == ["43", "16 of 47", "15", "0 of 6"]
}

test "on Read, the next answer comes up with nothing selected, and the only one has to stay" {
  tab = open_survey("id,why\nA,Late\nB,Slow")
  tab.press("right")
  tab.click("Remove answer 1")
  tab.press("d")
  tab.click("Remove it")
  expect heading(tab) == "Answer 1 of 1" and answer_shown(tab) == "Slow" and selected(tab) == ""
  expect tab.is_disabled("Remove answer 1")
  go_to(tab, "Answers")
  expect tab.is_disabled("Remove answer 1")
}

test "agreeing to remove an answer doesn't remove another that has since taken its place" {
  (tab, other) = (open_sample(), open_tab("/"))
  tab.click("Remove answer 19")
  remove_answer(other, 1)
  theirs = stored_study(other)
  tab.click("Remove it")
  expect stored_study(tab) == theirs and tab.has_text(css(".toast"), "That wasn't done")
}

test "every screen follows when another tab removes the last answer" {
  set_time_limit(120s)
  (tab, other) = (open_survey("id,why\nA,Fine\nB,Late"), open_tab("/"))
  for key in ["d", "d"] { tab.press(key) }
  invent(tab, "Late")
  go_to(tab, each("Read", "Look back", "Findings", "Answers"))
  remove_answer(other, 2)
  expect tab.texts(css("[role=tab]"))[1] == "Look back 1"
}

test "an answer that she has opened stays open when another tab removes an earlier one" {
  (tab, other) = (open_sample(), open_tab("/"))
  tab.click("Previous")
  opened = answer_shown(tab)
  remove_answer(other, 1)
  expect heading(tab) == "Answer 17 of 48" and answer_shown(tab) == opened
}

test "removing an answer that she has opened carries on with the reading, and Undo goes back" {
  tab = open_sample()
  for step in ["Previous", "Previous", "Remove answer 17", "Remove it"] { tab.click(step) }
  expect heading(tab) == "Answer 18 of 48"
  for number in [17, 16] {
    tab.click("Previous")
    expect heading(tab) == "Answer {number} of 48"
  }

  tab.click("Undo")
  expect heading(tab) == "Answer 17 of 49" and answer_shown(tab).starts_with("Child fares")
}
