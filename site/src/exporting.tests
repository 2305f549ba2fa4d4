import test_tabs
import ./steps {
  area_file, export_as, go_to, invent, open_bus_study, open_project, open_sample, open_survey,
  open_with_areas, pick, save_project,
}

with test_tabs

test "a passage goes from a file, through a reload, to its export unchanged" {
  tab = open_survey("id,why\r\nA,\"🚌 Oh. Cafe\u{301}  \"\"shut\"\",\r\n<b>again</b>\"\r\n")
  for key in ["right", "right", "shift+right"] { tab.press(key) }
  invent(tab, "Closed")
  tab.reload()
  export_as(tab, "Quotations (CSV)")
  expect tab.downloads()[0]
    .text()
    .ends_with("\r\nClosed,A,why,\"Cafe\u{301}  \"\"shut\"\",\r\n<\"\r\n")
}

test "Copy, the report and a project file keep a quotation's spaces, line breaks and accents" {
  words = "Two  spaces,\ta tab\r\nand\n\nmore\u{a0}lines\rat the “Cafe\u{301}” <b>&amp;👍🏽"
  first = open_survey("id,why\nA,\"{words}\"")
  invent(first, "Layout")
  for tab in [first, open_project(save_project(first))] {
    export_as(tab, "Report with quotations (text)")
    expect tab.downloads().last()?.text().ends_with("\n“{words}” (A)\n") == true
    tab.click("Copy A's words")
    expect tab.copied() == words
  }
}

test "a quotation that a spreadsheet could run is warned of, and not altered" {
  set_time_limit(120s)
  formula = each("=1+1", "+1+1", "-1+1", "@SUM(1)")
  tab = open_survey("id,why\nA,{formula}")
  invent(tab, "Sums")
  export_as(tab, "Quotations (CSV)")
  tab.click("Cancel")
  expect tab.downloads().is_empty()
  export_as(tab, "Quotations (CSV)")
  tab.click("Download")
  expect tab.downloads()[0].text().ends_with("Sums,A,why,{formula}\r\n")
}

test "each item of the Export menu gives the file that it names" {
  tab = open_sample()
  for item in [
    "Report with quotations (text)",
    "Theme counts (CSV)",
    "Respondents by theme (CSV)",
  ] {
    export_as(tab, item)
  }

  files = tab.downloads()
  expect files.map(it => it.name.trim_prefix("Town bus survey "))
    == ["report.txt", "counts.csv", "respondents.csv"]
  expect files[0].text().contains("“It's always late” (R04)")
  expect files[1].text().contains(`Reliability,4,44,"Incomplete, 31 to consider"`)
  expect files[2].text().contains("\r\nR04,Village,1,0,0,0,0,\r\n")
}

test "every export follows the view and is named for it, but a project file is whole" {
  tab = open_bus_study()
  pick(tab, "Question", "Change")
  pick(tab, "Group", "Area: Town")
  for item in [
    "Report with quotations (text)",
    "Quotations (CSV)",
    "Theme counts (CSV)",
    "Respondents by theme (CSV)",
  ] {
    export_as(tab, item)
  }

  save_project(tab)
  [report, quotations, counts, respondents, project] = tab.downloads() else panic("there are five")
  expect [report, quotations, counts, respondents].map(it => it.name)
    == ["report.txt", "quotations.csv", "counts.csv", "respondents.csv"].map(
      ending => "Untitled survey (Change, Area Town) {ending}"
    )
  expect report.text().lines().filter(line => not line.is_empty()) == [
    "Untitled survey (Change, Area: Town)",
    "1 of 1 answers read, from 1 respondent.",
    "In the whole study: 2 new themes in the last 8 answers.",
    "Drivers",
    "-------",
    "Respondents: 1 of 1 (100%). Complete.",
    "“Rude drivers” (A)",
    "Fares",
    "-----",
    "Respondents: 0 of 1 (0%+). Incomplete, 1 to consider.",
  ]
  expect quotations.text().lines()[1..] == ["Drivers,A,Change,Rude drivers"]
  expect counts.text().lines()[1..]
    == ["Drivers,1,1,Complete,", `Fares,0,1,"Incomplete, 1 to consider",`]
  expect respondents.text() == "\u{feff}Respondent,Area,Drivers,Fares\r\nA,Town,1,\r\n"
  expect project.name == "Untitled survey project.json" and project.text().contains("More buses")
}

test "just the tables have a byte order mark, and just the comparison is named for its basis" {
  set_time_limit(120s)
  tab = open_with_areas(area_file)
  invent(tab, "Fares")
  for _ in 0..2 { tab.press("d") }
  go_to(tab, "Findings")
  pick(tab, "Compare by", "Area")
  for item in [
    "Report with quotations (text)",
    "Quotations (CSV)",
    "Theme counts (CSV)",
    "Respondents by theme (CSV)",
    "Comparison (CSV)",
  ] {
    export_as(tab, item)
  }

  save_project(tab)
  expect tab.downloads().map(file => (file.name, file.body.starts_with("\u{feff}"))) == [
    ("Untitled survey report.txt", false),
    ("Untitled survey quotations.csv", true),
    ("Untitled survey counts.csv", true),
    ("Untitled survey respondents.csv", true),
    ("Untitled survey (by Area) comparison.csv", true),
    ("Untitled survey project.json", false),
  ]
}
