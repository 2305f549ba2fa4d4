// Reads back a study that's long enough to show a list being cut short on its way to the page.
import test_tabs { BrowserTab, css, in_row, open_tab }
import ./rules/fixtures { invent, study_of, tag_words }
import ./rules/project { write_project }
import ./steps {
  counts, export_as, go_to, heading, offer_areas, offer_file, open_project, open_survey, pick,
}

with test_tabs

const people = 130
const themes = 12

// What `line` gives for each respondent's number, in order.
fn for_everyone(line: fn(Int) -> Text) -> List<Text> { List.filled_by(people, at => line(at)) }

// Everyone has been read, and has one passage in the last theme.
fn open_findings() -> BrowserTab {
  (names, texts) = (for_everyone(at => "R{at}"), for_everyone(at => "Bus {at} is late"))
  var study = study_of(List.filled_by(people, at => (names[at][..], texts[at][..])))
  for number in 1..themes { _ = invent(edit study, "Theme {number}") }
  delays = invent(edit study, "Delays")
  for at in 0..people {
    tag_words(edit study, at, delays, "{at} is late")
    study.finish(at)
  }

  tab = open_project(write_project(study))
  go_to(tab, "Findings")
  tab
}

test "a long file is taken whole, at the start and later" {
  tab = open_survey("id,why\n{for_everyone(at => "R{at},Late").join("\n")}")
  expect heading(tab) == "Answer 1 of 130"
  offer_file(tab, "id,why\n{for_everyone(at => "R{at},Late\nR{at},Slow").join("\n")}")
  tab.click("Add them")
  expect heading(tab) == "Answer 1 of 260"
}

test "the findings show every theme and every quotation" {
  tab = open_findings()
  expect counts(tab).size == themes and counts(tab)[0] == "Delays 130 of 130 (100%) Complete"
  expect tab.texts(css("blockquote")) == for_everyone(at => "{at} is late")
}

fn exported_lines(tab: BrowserTab, item: Str) -> List<Text> {
  export_as(tab, item)
  file = tab.downloads().last() else panic("the item downloads a file")
  file.text().lines().map(line => line.text())
}

test "each export has every theme, quotation or respondent" {
  tab = open_findings()
  report = exported_lines(tab, "Report with quotations (text)")
  expect report.filter(line => line.starts_with("“"))
    == for_everyone(at => "“{at} is late” (R{at})")
  expect report.count(line => line.starts_with("Respondents:")) == themes
  expect exported_lines(tab, "Quotations (CSV)")[1..]
    == for_everyone(at => "Delays,R{at},,{at} is late")
  expect exported_lines(tab, "Theme counts (CSV)")[1..]
    == ["Delays,130,130,Complete,"]
      + List.filled_by(themes - 1, at => "Theme {at + 1},0,130,Complete,")
  expect exported_lines(tab, "Respondents by theme (CSV)")[1..]
    == for_everyone(at => "R{at},{"0,".repeat(themes - 1)}1")
}

test "a split offers every passage, and can move the last" {
  tab = open_findings()
  tab.click("Change Delays")
  tab.click("Split in two…")
  expect tab.texts(css(".split-dialog .verbatim")) == for_everyone(at => "{at} is late")
  tab.type("Second theme", "Nights")
  tab.click(in_row("129 is late", "Nights"))
  tab.click("Put the rest in Delays")
  tab.click("Split")
  expect counts(tab)[..2] == [
    "Delays 129+ of 130 (99%+) Incomplete, 1 to consider",
    "Nights 1+ of 130 (1%+) Incomplete, 129 to consider",
  ]
}

test "a comparison has every theme, pages its groups, and marks just the small bases" {
  set_time_limit(120s)
  tab = open_findings()
  offer_areas(
    tab,
    "id,Area\n{for_everyone(at => "R{at},{if at < 30 { "A" } else if at < 59 { "B" } else { "C{at.zero_pad(3)}" }}").join("\n")}",
  )
  tab.click("Add them")
  pick(tab, "Compare by", "Area")
  expect tab.count(css(".comparison tbody tr")) == themes
  expect tab.texts(css(".comparison tbody tr:first-child button"))[..3]
    == ["130 of 130 (100%)", "30 of 30 (100%)", "29 of 29 (100%) small base"]
  first_page = tab.texts(css(".comparison th"))
  tab.click(css(".comparison nav button", text: "2"))
  second_page = tab.texts(css(".comparison th"))
  expect first_page + second_page[2..]
    == ["Theme", "All", "A", "B"] + for_everyone(at => "C{at.zero_pad(3)}")[59..]
  expect exported_lines(tab, "Comparison (CSV)").size == 1 + themes * (3 + people - 59)
}

test "thousands have commas on the screens, and not in a table that's exported" {
  set_time_limit(120s)
  names = List.filled_by(2200, at => "R{at}")
  var study = study_of(names.map(name => (name[..], "Late")))
  _ = invent(edit study, "Delays")
  for at in 0..1100 { study.finish(at) }
  tab = open_project(write_project(study))
  expect heading(tab) == "Answer 1,101 of 2,200" and tab.is_visible("Remove answer 1,101")
  go_to(tab, "Findings")
  expect tab.texts(css(".stats dd")) == ["2,200", "1,100 of 2,200", "0", "0 of 1"]
  expect counts(tab) == ["Delays 0+ of 2,200 (0%+) Incomplete, 1,100 to consider"]
  expect tab.is_visible("No new theme in the last 1,099 answers.")
  expect tab.texts(css(".plot text")).has("2,000")
  expect exported_lines(tab, "Theme counts (CSV)")[1]
    == `Delays,0,2200,"Incomplete, 1100 to consider",`
  go_to(tab, "Answers")
  tab.type(css("input[type=search]"), "R2199")
  expect tab.texts(css("tbody td:first-child")) == ["2,200"]
}

test "the last of a very long list of quotations can be scrolled to" {
  set_time_limit(120s)
  names = List.filled_by(300, at => "R{at}")
  var study = study_of(names.map(name => (name[..], name[..])))
  delays = invent(edit study, "Delays")
  for at, name in names { tag_words(edit study, at, delays, name) }
  tab = open_project(write_project(study))
  go_to(tab, "Findings")
  expect tab.is_visible("300 quotations") and tab.texts(css("blockquote"))[..3] == names[..3]
  tab.scroll_by(css("#quotations ul"), 0, 100_000)
  expect tab.texts(css("blockquote")).last() == "R299"
}

test "thousands have commas in what the page says of repeats and the curve, and not in the report" {
  set_time_limit(120s)
  tab = open_tab("/")
  tab.paste("Paste the answers", "Late\n{"N/A\n".repeat(1200)}")
  tab.click("Start reading")
  steps.invent(tab, "Delays")
  for step in ["Skip repeats", "Done, next answer", "Done, next answer"] { tab.click(step) }
  expect tab.is_visible("Passed over 1,199 repeats.")
  expect tab.is_visible("No new theme in the last 1,200 answers.")
  report = exported_lines(tab, "Report with quotations (text)")
  expect report.has("No new theme in the last 1200 answers.")
  expect report.has("Respondents: 1 of 1201 (0%). Complete.")
}
