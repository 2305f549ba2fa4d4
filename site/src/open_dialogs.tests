// Another tab changes the study while a dialog is open in this one.
import test_tabs { BrowserTab, css, in_row, open_tab }
import ./steps { change_theme, open_sample, open_small_study, remove_answer, stored_study }

with test_tabs

test "a new name doesn't erase the note that another tab has saved meanwhile" {
  (tab, other) = (open_small_study(), open_tab("/"))
  for it in [tab, other] { change_theme(it, "Delays", "Rename or describe…") }
  other.type("What belongs in it", "Not cancellations")
  other.click("Save")
  tab.type("Name", "Lateness")
  tab.click("Save")
  change_theme(other, "Lateness", "Rename or describe…")
  expect other.value("What belongs in it") == "Not cancellations"
}

table Job | item: Str             | verb: Str | name_field: Str            | note_field: Str? {
  reword  | "Rename or describe…" | "Save"    | "Name"                     | "What belongs in it"
  merge   | "Merge with another…" | "Merge"   | "Name of the merged theme" | none
  split   | "Split in two…"       | "Split"   | "First theme"              | "What belongs in the first"
}

// Opens a dialog for Fares, and fills in what it needs, and the field that's `touched`.
fn fill_in(tab: BrowserTab, job: Job, touched: Str) {
  change_theme(tab, "Fares", job.item)
  if job == :merge { tab.type("With", "Drivers") }
  if job == :split {
    tab.type("Second theme", "Paying")
    tab.click("Put the rest in Paying")
  }

  if touched == "name" { tab.type(job.name_field, "Mine") }
  if touched == "note" and job.note_field is some(field) { tab.type(field, "") }
}

test "every dialog shows and saves what's stored, in each field that she didn't touch" {
  set_time_limit(120s)
  (job, touched) = (Job.all[each(0..Job.all.size)], each("neither", "name", "note"))
  tab = open_sample()
  fill_in(tab, job, touched)
  theirs = stored_study(tab).replace("Fares", "Theirs").replace("What a ticket costs", "Any cost")

  // A tab that was asleep catches up when its first try is refused.
  is_heard = each(true, false)
  tab.store(:unsent, "study", theirs, is_heard: is_heard)
  if not is_heard { tab.click(job.verb) }

  name = if touched == "name" { "Mine" } else { "Theirs" }
  note = match (job, touched) {
    (:merge, _) => "Any cost, and how it's paid for. How drivers treat people, good or bad."
    (_, "note") => ""
    else => "Any cost, and how it's paid for."
  }

  expect tab.value(job.name_field) == name
  if job.note_field is some(field) { expect tab.value(field) == note }
  tab.click(job.verb)
  change_theme(tab, name, "Rename or describe…")
  expect tab.value("What belongs in it") == note
}

test "a yes to deleting a theme doesn't take a passage that another tab has tagged since" {
  (tab, other) = (open_sample(), open_tab("/"))
  change_theme(tab, "Fares", "Delete")
  other.click("Tag as Fares")
  theirs = stored_study(other)
  tab.click("Delete it")
  expect stored_study(tab) == theirs and tab.has_text(css(".toast"), "That wasn't done")
}

test "a passage that another tab tags during a split has to be sorted too" {
  (tab, other) = (open_sample(), open_tab("/"))
  fill_in(tab, :split, "neither")
  expect not tab.is_disabled("Split")
  other.click("Tag as Fares")
  expect tab.is_disabled("Split") and tab.is_visible("1 passage to sort")
}

test "a split's sorting stays with its passages when another tab removes an earlier answer" {
  set_time_limit(120s)
  (tab, other) = (open_small_study(), open_tab("/"))
  change_theme(tab, "Delays", "Split in two…")
  tab.type("Second theme", "Cancelled")

  // The two passages have the same span, and B's is about to take A's position.
  tab.click(in_row("Late again", "Delays"))
  is_sorted = each(true, false)
  if is_sorted { tab.click(in_row("Never came", "Cancelled")) }
  remove_answer(other, 1)
  expect tab.is_disabled("Split") == not is_sorted
  if not is_sorted { tab.click("Put the rest in Cancelled") }
  tab.click("Split")
  expect tab.texts(css(".counts .theme-name, .counts .count"))
    == ["Cancelled", "1+", "Delays", "0+"]
}
