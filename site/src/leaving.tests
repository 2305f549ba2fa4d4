// Tries each way of leaving, with each kind of work that isn't stored yet.
import test_tabs { BrowserTab, css, in_row, open_tab }
import ./steps { open_add_answers, open_sample }

with test_tabs

type Work = coding | first_answers | later_answers | sorting

fn get_ready_for(work: Work) -> BrowserTab {
  if work == :first_answers { return open_tab("/") }
  tab = open_sample()
  if work == :later_answers {
    open_add_answers(tab)
  } else if work == :sorting {
    for step in ["Change Fares", "Split in two…"] { tab.click(step) }
  }

  tab
}

fn leave_unstored(tab: BrowserTab, work: Work) {
  match work {
    :coding => {
      tab.set_storage_full(true)
      tab.press("d")
    }
    :first_answers | :later_answers => tab.type("Paste the answers", "Late\nSlow")
    :sorting => tab.click(in_row("Child fares should run to 18", "Both"))
  }
}

fn store(tab: BrowserTab, work: Work) {
  match work {
    :coding => {
      tab.set_storage_full(false)
      tab.press("d")
    }
    :first_answers => tab.click("Start reading")
    :later_answers => tab.click("Add them")
    :sorting => {
      tab.type("Second theme", "Paying")
      tab.click("Put the rest in Fares")
      tab.click("Split")
    }
  }
}

test "the browser asks before leaving just when there's work that isn't stored" {
  set_time_limit(120s)
  (work, stage) = (Work.all[each(0..Work.all.size)], each("not begun", "unstored", "stored"))
  tab = get_ready_for(work)
  if stage != "not begun" { leave_unstored(tab, work) }
  if stage == "stored" { store(tab, work) }
  tab.reload()
  expect tab.browser_messages().has("Leave site?") == (stage == "unstored")
}

test "Escape only closes a dialog that has work in it once she has agreed" {
  work = each(Work.later_answers, Work.sorting)
  tab = get_ready_for(work)
  leave_unstored(tab, work)
  before = tab.screen()
  tab.press("escape")
  if each(true, false) { tab.click("Keep it") } else { tab.press("escape") }
  expect tab.screen() == before
  tab.press("escape")
  tab.click("Discard it")
  expect tab.count(css("dialog")) == 0
}

test "Escape closes a dialog at once if it has no work in it" {
  tab = get_ready_for(each(Work.later_answers, Work.sorting))
  expect tab.count(css("dialog")) == 1
  tab.press("escape")
  expect tab.count(css("dialog")) == 0
}
