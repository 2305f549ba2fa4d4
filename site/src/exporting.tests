import test_tabs
import ./steps { export_as, invent, open_project, open_sample, open_survey }

with test_tabs

test "a passage goes from a file, through a reload, to its export unchanged" {
  tab = open_survey("id,why\r\nA,\"🚌 Oh. Cafe\u{301}  \"\"shut\"\",\r\n<b>again</b>\"\r\n")
  for key in ["right", "right", "shift+right"] { tab.press(key) }
  invent(tab, "Closed")
  tab.reload()
  export_as(tab, "Quotations (CSV)")
  expect tab.downloads()[0]
    .text()
    .ends_with("\r\nClosed,A,why,\"Cafe\u{301}  \"\"shut\"\",\r\n<\"\r\n")
}

test "Copy, the report and a project file keep a quotation's spaces, line breaks and accents" {
  words = "Two  spaces,\ta tab\r\nand\n\nmore\u{a0}lines\rat the “Cafe\u{301}” <b>&amp;👍🏽"
  first = open_survey("id,why\nA,\"{words}\"")
  invent(first, "Layout")
  first.click("Study")
  first.click("Save a project file")
  for tab in [first, open_project(first.downloads()[0].body)] {
    export_as(tab, "Report with quotations (text)")
    expect tab.downloads().last()?.text().ends_with("\n“{words}” (A)\n") == true
    tab.click("Copy A's words")
    expect tab.copied() == words
  }
}

test "a quotation that a spreadsheet could run is warned of, and not altered" {
  set_time_limit(120s)
  formula = each("=1+1", "+1+1", "-1+1", "@SUM(1)")
  tab = open_survey("id,why\nA,{formula}")
  invent(tab, "Sums")
  export_as(tab, "Quotations (CSV)")
  tab.click("Cancel")
  expect tab.downloads().is_empty()
  export_as(tab, "Quotations (CSV)")
  tab.click("Download")
  expect tab.downloads()[0].text().ends_with("Sums,A,why,{formula}\r\n")
}

test "each item gives the file that it names" {
  tab = open_sample()
  for item in [
    "Report with quotations (text)",
    "Theme counts (CSV)",
    "Respondents by theme (CSV)",
  ] {
    export_as(tab, item)
  }

  files = tab.downloads()
  expect files.map(it => it.name.trim_prefix("Town bus survey "))
    == ["report.txt", "counts.csv", "respondents.csv"]
  expect files[0].text().contains("“It's always late” (R04)")
  expect files[1].text().contains(`Reliability,4,44,"Incomplete, 31 to consider"`)
  expect files[2].text().contains("\r\nR04,1,0,0,0,0,\r\n")
}
