import test_tabs { css, open_tab }
import ./steps {
  add_lines, change_theme, counts, go_to, heading, offer_areas, open_bus_study, pick, picked,
  remove_answer, save_project, stored_study,
}

with test_tabs

test "the figures, counts, strips and quotations follow the view, and the curve doesn't" {
  tab = open_bus_study()
  (stored, curve) = (stored_study(tab), tab.attribute(css(".plot polyline"), "points"))
  note = "This curve is of the whole study, and not just what's in view."
  expect counts(tab)
    == ["Drivers 3 of 5 (60%) Complete", "Fares 2+ of 5 (40%+) Incomplete, 2 to consider"]
  expect not tab.is_visible(note)
  pick(tab, "Question", "Change")
  pick(tab, "Group", "Area: Town")
  expect tab.texts(css(".stats dd")) == ["1", "1 of 1", "1", "1 of 2"]
  expect counts(tab)
    == ["Drivers 1 of 1 (100%) Complete", "Fares 0+ of 1 (0%+) Incomplete, 1 to consider"]
  expect tab.count(css(".strip path")) == 2 and tab.count(css(".strip [d='M0 0h1v1H0z']")) == 2
  expect tab.texts(css("blockquote")) == ["Rude drivers"]
  expect tab.attribute(css(".plot polyline"), "points") == curve and tab.is_visible(note)
  expect tab.texts(css("[role=tab]"))[1] == "Look back 2" and stored_study(tab) == stored
  tab.click("See A's whole answer")
  expect heading(tab) == "Answer 2 of 8"
}

test "looking back and changing a theme still cover the whole study" {
  tab = open_bus_study()
  pick(tab, "Question", "Like")
  change_theme(tab, "Drivers", "Split in two…")
  expect tab.count(css(".split-dialog .verbatim")) == 4
  tab.click("Cancel")
  change_theme(tab, "Drivers", "Delete")
  expect tab.has_text(css("dialog"), "It has 4 passages.")
  tab.click("Cancel")
  tab.click("Fares")
  tab.click("Look for more in 2 earlier answers, in the whole study")
  expect tab.texts(css("blockquote")) == ["Cheap fares", "High fares"]
}

test "a narrowed view ends when its group has gone, and Undo brings back just the group" {
  tab = open_bus_study()
  offer_areas(tab, "id,Area,Change\nF,Coast,Too slow")
  tab.click("Add them")
  pick(tab, "Group", "Area: Coast")
  expect counts(tab)[0] == "Drivers 0+ of 1 (0%+) Incomplete, 1 to consider"
  pick(tab, "Question", "Like")
  expect tab.is_visible("No answers are in view. Choose another question or group.")
  expect tab.count(css(".stats, .counts, #quotations")) == 0 and tab.is_disabled("Export")

  remove_answer(tab, 9)
  go_to(tab, "Findings")
  expect picked(tab)[..2] == ["Like", "Everyone"]
  for saved in [save_project(tab), stored_study(tab)] {
    expect saved.contains("Rude drivers") and not saved.contains("Coast")
  }

  tab.click("Undo")
  go_to(tab, "Findings")
  expect picked(tab)[..2] == ["Like", "Everyone"]
  pick(tab, "Question", "All questions")
  pick(tab, "Group", "Area: Coast")
  expect tab.texts(css(".stats dd"))[..2] == ["1", "0 of 1"]
}

test "pasted lines are under No question, which lasts until they've gone" {
  tab = open_bus_study()
  add_lines(tab, "Late\nSlow")
  pick(tab, "Question", "No question")
  pick(tab, "Group", "Area: Not given")
  expect tab.texts(css(".stats dd"))[..2] == ["2", "0 of 2"]
  for step in ["Undo", "Redo"] { tab.click(step) }
  expect picked(tab)[..2] == ["All questions", "Area: Not given"]
}

test "a narrowed view is one tab's own, follows another tab's changes, and ends at a reload" {
  (tab, other) = (open_bus_study(), open_tab("/"))
  pick(tab, "Question", "Like")
  pick(tab, "Group", "Area: Village")
  go_to(other, "Findings")
  expect picked(other)[..2] == ["All questions", "Everyone"]
  offer_areas(other, "id,Area\nB,Village")
  other.click("Add them")
  expect picked(tab)[..2] == ["Like", "Area: Village"] and tab.texts(css(".stats dd"))[0] == "2"
  tab.reload()
  go_to(tab, "Findings")
  expect picked(tab)[..2] == ["All questions", "Everyone"]
}
