import test_tabs { BrowserTab, css, in_row, open_tab, role }
import ./steps {
  change_theme, counts, go_to, invent, open_sample, open_small_study, open_survey, stored_study,
}

with test_tabs

// Opens the sample at its findings, and picks this item from the theme's menu.
fn start_change(theme: Str, item: Str) -> BrowserTab {
  tab = open_sample()
  go_to(tab, "Findings")
  change_theme(tab, theme, item)
  tab
}

test "a merge counts someone in both themes once, as its preview says" {
  tab = start_change("Reliability", "Merge with another…")
  expect tab.is_disabled("Merge")
  tab.type("With", "Live information")
  expect tab.texts(css(".sum dd")) == ["4+", "2+", "1", "5+"]
  tab.type("Name of the merged theme", "Trust")
  tab.click("Merge")
  expect counts(tab)[0] == "Trust 5+ of 44 (11%+) Incomplete, 31 to consider"
  expect counts(tab).size == 5 and tab.is_visible("7 quotations")
  tab.click("Undo")
  expect counts(tab).size == 6
}

test "merging with a newer theme takes on its queue" {
  tab = start_change("Fares", "Merge with another…")
  tab.type("With", "Waiting at the stop")
  expect tab.has_text(role(:dialog), "It will have 13 answers to look back at")
  tab.click("Merge")
  expect counts(tab)[0] == "Fares 5+ of 44 (11%+) Incomplete, 44 to consider"
}

test "a split needs two free names, sorts the passages and queues the rest" {
  tab = start_change("Fares", "Split in two…")
  tab.type("First theme", "Price")
  tab.click("Put the rest in Price")
  for name in [" ", "price", "Drivers"] {
    tab.type("Second theme", name)
    expect tab.is_disabled("Split")
  }

  tab.type("Second theme", "Paying")
  tab.type("What belongs in the second", "Cards and change.")
  tab.click(in_row("Let me tap a card. I never have the right change", "Paying"))
  tab.click(in_row("Child fares should run to 18", "Both"))
  tab.click("Split")
  expect counts(tab).has("Price 3+ of 44 (7%+) Incomplete, 46 to consider")
  expect counts(tab).has("Paying 2+ of 44 (5%+) Incomplete, 47 to consider")
  go_to(tab, "Look back")
  expect tab.texts(css(".queues button"))
    == ["Price 15 to check", "Waiting at the stop 17 to check", "Paying 16 to check"]
  tab.click(css(".queues button", showing: "Paying"))
  expect tab.is_visible("Cards and change.")
}

test "a split waits until every passage is sorted, and either half can take the rest" {
  tab = open_small_study()
  change_theme(tab, "Delays", "Split in two…")
  tab.type("First theme", "Late")
  tab.type("Second theme", "Cancelled")
  expect tab.is_disabled("Split") and tab.is_visible("2 passages to sort")
  expect tab.count(css("dialog [aria-pressed=true]")) == 0
  (passage, half, rest) =
    each(("Never came", "Cancelled", "Late"), ("Late again", "Late", "Cancelled"))
  tab.click(in_row(passage, half))
  expect tab.is_disabled("Split") and tab.is_visible("1 passage to sort")
  tab.click("Put the rest in {rest}")
  expect tab.texts(css("dialog [aria-pressed=true]")) == ["Late", "Cancelled"]
  tab.click("Split")
  expect counts(tab) == [
    "Late 1+ of 3 (33%+) Incomplete, 2 to consider",
    "Cancelled 1+ of 3 (33%+) Incomplete, 2 to consider",
  ]
  expect tab.texts(css("blockquote")) == ["Late again"]
}

test "passages of one answer are each sorted by themselves" {
  tab = open_survey("id,why\nA,Too dear. No cards. Odd zones.")
  tab.press("right")
  invent(tab, "Fares")
  for key in ["right", "1", "right", "1"] { tab.press(key) }
  go_to(tab, "Findings")
  tab.click("Change Fares")
  tab.click("Split in two…")
  tab.type("Second theme", "Paying")
  tab.click(in_row("No cards.", "Paying"))
  tab.click(in_row("Odd zones.", "Both"))
  expect tab.is_disabled("Split")
  tab.click(in_row("Too dear.", "Fares"))
  tab.click("Split")
  expect tab.texts(css("blockquote")) == ["Too dear.", "Odd zones."]
  tab.click("Paying")
  expect tab.texts(css("blockquote")) == ["No cards.", "Odd zones."]
}

test "Escape asks before it throws away the sorting of a split" {
  tab = start_change("Fares", "Split in two…")
  tab.type("Second theme", "Paying")
  tab.click(in_row("Child fares should run to 18", "Paying"))
  tab.press("escape")
  tab.click("Keep it")
  tab.click("Put the rest in Fares")
  tab.click("Split")
  expect counts(tab).has("Paying 1+ of 44 (2%+) Incomplete, 48 to consider")
}

test "a merged theme has both notes" {
  tab = start_change("Drivers", "Merge with another…")
  tab.type("With", "Hours of service")
  tab.click("Merge")
  tab.click("Change Drivers")
  tab.click("Rename or describe…")
  expect tab.value("What belongs in it")
    == "How drivers treat people, good or bad. Early mornings, evenings and weekends."
}

test "a rename keeps the count, and one that's abandoned is forgotten" {
  tab = start_change("Fares", "Rename or describe…")
  tab.type("Name", "drivers")
  expect tab.is_visible("There's already a theme called “drivers”.")
  tab.press("escape")
  tab.click("Change Fares")
  tab.click("Rename or describe…")
  expect tab.value("Name") == "Fares"
  tab.type("Name", "Cost")
  tab.click("Save")
  expect counts(tab)[1] == "Cost 4+ of 44 (9%+) Incomplete, 31 to consider"
}

test "a dialog closes if another tab deletes its theme" {
  tab = start_change("Fares", "Split in two…")
  other = open_tab("/")
  other.click("Change Fares")
  other.click("Delete")
  other.click("Delete it")
  expect tab.count(role(:dialog)) == 0 and counts(tab).size == 5
  other.click("Undo")
  expect tab.count(role(:dialog)) == 0 and counts(tab).size == 6
}

test "deleting a theme asks first, and Cancel changes nothing" {
  tab = open_small_study()
  before = stored_study(tab)
  change_theme(tab, "Delays", "Delete")
  expect tab.has_text(css("dialog"), "It has 2 passages.")
  tab.click("Cancel")
  expect stored_study(tab) == before and counts(tab) == ["Delays 2 of 3 (67%) Complete"]
}

test "the question before deleting a theme counts its passages, and not its people" {
  // One of its four respondents has two.
  expect start_change("Reliability", "Delete").has_text(css("dialog"), "It has 5 passages.")
}

test "a theme with one passage is asked about, and one with none is deleted at once" {
  tab = open_survey("id,why\nA,Late")
  invent(tab, "Delays")
  change_theme(tab, "Delays", "Delete")
  expect tab.has_text(css("dialog"), "It has 1 passage.")
  for step in ["Cancel", "Remove this Delays tag"] { tab.click(step) }
  change_theme(tab, "Delays", "Delete")
  expect tab.count(css("dialog")) == 0 and not tab.is_visible("Change Delays")
}

test "notices stay clear of the split dialog, and the newest can still be read" {
  set_time_limit(120s)
  tab = open_sample()
  (width, height) = each((1280, 800), (360, 640))
  for name in ["Safety", "Routes", "Crowding"] { invent(tab, name) }
  change_theme(tab, "Reliability", "Split in two…")
  tab.resize(width, height)
  (frame, notices) = (tab.bounding_box(css(".split-dialog")), tab.bounding_box(css(".toasts")))
  expect frame.y >= 0.0 and frame.y + frame.height <= notices.y
  expect tab.is_visible("Queued 18 earlier answers for “Crowding”.")
}
