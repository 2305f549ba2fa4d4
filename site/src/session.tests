import test_tabs { BrowserTab, css, open_tab }
import ./steps {
  add_lines, heading, invent, open_sample, open_survey, stored_study, use_study_menu,
}

with test_tabs

test "work can be undone and redone, and outlasts a reload" {
  tab = open_sample()
  tab.press("d")
  tab.press("ctrl+z")
  expect heading(tab) == "Answer 19 of 49"
  tab.click("Redo")
  tab.reload()
  expect heading(tab) == "Answer 20 of 49"
}

test "Undo goes back 50 steps and no further, and Redo returns over all of them" {
  set_time_limit(120s)
  tab = open_survey("why\n{"Late\n".repeat(60)}")
  for _ in 0..52 { tab.press("d") }
  for number in reverse 3..=52 {
    tab.press("ctrl+z")
    expect heading(tab) == "Answer {number} of 60"
  }

  expect tab.is_disabled("Undo")
  for _ in 0..50 { tab.press("ctrl+shift+z") }
  expect heading(tab) == "Answer 53 of 60" and tab.is_disabled("Redo")
}

type Job =
  | finish
  | tag
  | invent
  | merge
  | split
  | delete
  | add_answers
  | remove_answer
  | remove_study

fn carry_out(tab: BrowserTab, job: Job) {
  if job is :merge | :split | :delete { tab.click("Change Fares") }
  match job {
    :finish => tab.press("d")
    :tag => tab.press("1")
    :invent => invent(tab, "Safety")
    :merge => {
      tab.click("Merge with another…")
      tab.type("With", "Drivers")
      tab.click("Merge")
    }
    :split => {
      tab.click("Split in two…")
      tab.type("Second theme", "Paying")
      tab.click("Put the rest in Fares")
      tab.click("Split")
    }
    :delete => for step in ["Delete", "Delete it"] { tab.click(step) }
    :add_answers => add_lines(tab, "Late\nSlow")
    :remove_answer => for step in ["Remove answer 19", "Remove it"] { tab.click(step) }
    :remove_study => {
      use_study_menu(tab, "Start or open another…")
      tab.click("Remove it")
    }
  }
}

test "one Undo stores the study just as it was, and Redo just as it became" {
  set_time_limit(120s)
  tab = open_sample()
  before = stored_study(tab)
  carry_out(tab, Job.all[each(0..Job.all.size)])
  after = stored_study(tab)
  expect after != before
  tab.click("Undo")
  expect stored_study(tab) == before
  tab.click("Redo")
  expect stored_study(tab) == after
}

test "a second look at an answer isn't a step, and a new step ends Redo" {
  tab = open_sample()
  for key in ["d", "b", "d", "ctrl+z"] { tab.press(key) }
  expect heading(tab) == "Answer 19 of 49" and tab.is_visible("Done, next answer")
  expect not tab.is_disabled("Redo")
  tab.press("1")
  expect tab.is_disabled("Redo")
}

test "two tabs share one study, and neither can undo the other's work" {
  first = open_sample()
  second = open_tab("/")
  first.press("d")
  second.press("d")
  expect heading(first) == "Answer 21 of 49" and first.is_disabled("Undo")
}

test "Undo in a tab that couldn't store its work doesn't erase what another tab has stored since" {
  (tab, other) = (open_sample(), open_tab("/"))
  tab.set_storage_full(true)
  tab.press("d")
  tab.set_storage_full(false)
  for _ in 0..9 { other.press("d") }
  tab.click("Undo")
  expect heading(other) == "Answer 28 of 49"
}

test "a yes to removing one study doesn't remove the next, which another tab has begun" {
  (tab, other) = (open_sample(), open_tab("/"))
  for it in [tab, other] { use_study_menu(it, "Start or open another…") }

  other.click("Remove it")
  other.type("Paste the answers", "Late")
  other.click("Start reading")
  tab.click("Remove it")
  expect heading(other) == "Answer 1 of 1"
}

// Another tab renames a theme while this one is asleep, and then she does something here.
fn expect_refused_when_behind(tab: BrowserTab, act: fn()) {
  theirs = stored_study(tab).replace("Reliability", "Trust")
  tab.store(:unsent, "study", theirs, is_heard: false)
  act()
  expect stored_study(tab) == theirs
  expect tab.count(css(".theme", showing: "Trust")) == 1
  expect tab.texts(css(".toast"))
    == ["That wasn't done, because another tab has changed the study. ×"]
}

test "no change is made to a study that she hasn't seen, and the tab catches up and says so" {
  set_time_limit(120s)
  (tab, job) = (open_sample(), Job.all[each(0..Job.all.size)])
  expect_refused_when_behind(tab, () => carry_out(tab, job))
}

test "an Undo or a Redo is refused in a tab that has missed a change, and both are then disabled" {
  (tab, button) = (open_sample(), each("Undo", "Redo"))
  for key in ["d", "d", "ctrl+z"] { tab.press(key) }
  expect_refused_when_behind(tab, () => tab.click(button))
  expect tab.is_disabled("Undo") and tab.is_disabled("Redo")
}
