import test_tabs { BrowserTab }
import ./steps { go_to, invent, open_sample, open_survey }

with test_tabs

fn export_as(tab: BrowserTab, item: Str) {
  go_to(tab, "Findings")
  tab.click("Export")
  tab.click(item)
}

test "a passage goes from a file, through a reload, to its export unchanged" {
  tab = open_survey("id,why\r\nA,\"🚌 Oh. Cafe\u{301}  \"\"shut\"\",\r\n<b>again</b>\"\r\n")
  for key in ["right", "right", "shift+right"] { tab.press(key) }
  invent(tab, "Closed")
  tab.reload()
  export_as(tab, "Quotations (CSV)")
  expect tab.downloads()[0]
    .text()
    .ends_with("\r\nClosed,A,why,\"Cafe\u{301}  \"\"shut\"\",\r\n<\"\r\n")
}

test "a quotation that a spreadsheet could run is warned of, and not altered" {
  tab = open_survey("id,why\nA,=1+1")
  invent(tab, "Sums")
  export_as(tab, "Quotations (CSV)")
  tab.click("Cancel")
  expect tab.downloads().is_empty()
  export_as(tab, "Quotations (CSV)")
  tab.click("Download")
  expect tab.downloads()[0].text().ends_with("Sums,A,why,=1+1\r\n")
}

test "each item gives the file that it names" {
  tab = open_sample()
  for item in [
    "Report with quotations (text)",
    "Theme counts (CSV)",
    "Respondents by theme (CSV)",
  ] {
    export_as(tab, item)
  }

  files = tab.downloads()
  expect files.map(it => it.name.trim_prefix("Town bus survey "))
    == ["report.txt", "counts.csv", "respondents.csv"]
  expect files[0].text().contains("“It's always late” (R04)")
  expect files[1].text().contains(`Reliability,4,44,"Incomplete, 31 to consider"`)
  expect files[2].text().contains("\r\nR04,1,0,0,0,0,\r\n")
}
