// Another tab changes the study while a dialog is open in this one.
import test_tabs { open_tab }
import ./steps { change_theme, open_small_study }

with test_tabs

test "a new name doesn't erase the note that another tab has saved meanwhile" {
  (tab, other) = (open_small_study(), open_tab("/"))
  for it in [tab, other] { change_theme(it, "Delays", "Rename or describe…") }
  other.type("What belongs in it", "Not cancellations")
  other.click("Save")
  tab.type("Name", "Lateness")
  tab.click("Save")
  change_theme(other, "Lateness", "Rename or describe…")
  expect other.value("What belongs in it") == "Not cancellations"
}
