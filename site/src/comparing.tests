import csv
import test_tabs { BrowserTab, becomes_true, css, open_tab }
import ./steps {
  bus_file, change_theme, drop_file, export_as, go_to, invent, offer_areas, open_bus_study,
  open_project, open_saved, open_with_areas, pick, picked, save_project, stored_study,
}

with test_tabs

fn headers(tab: BrowserTab) -> List<Text> { tab.texts(css(".comparison thead th")) }

// Each row's cells, without their marks of a small base.
fn rows(tab: BrowserTab) -> List<Text> {
  tab.texts(css(".comparison tbody tr")).map(row => row.replace(" small base", ";"))
}

fn choose_cell(tab: BrowserTab, row: Int, part: Int) {
  tab.click(css(".comparison tbody tr:nth-child({row}) > :nth-child({part + 1}) button"))
}

fn expect_signs(tab: BrowserTab, signs: List<Text>) {
  expect becomes_true(1s, () => tab.texts(css(".sideways span")) == signs)
}

fn expect_table_by_area(tab: BrowserTab) {
  go_to(tab, "Findings")
  pick(tab, "Compare by", "Area")
  expect headers(tab) == ["Theme", "All", "Town", "Village", "Not given"]
  expect rows(tab) == [
    "Drivers 3 of 5 (60%); 1 of 2 (50%); 2 of 2 (100%); 0 of 1 (0%);",
    "Fares 2+ of 5 (40%+); 1+ of 2 (50%+); 1 of 2 (50%); 0 of 1 (0%);",
  ]
}

test "by question, a person counts once in All, and each cell is complete by itself" {
  tab = open_bus_study()
  pick(tab, "Compare by", "Question")
  expect headers(tab) == ["Theme", "All", "Like", "Change"]
  expect rows(tab) == [
    "Drivers 3 of 5 (60%); 2 of 4 (50%); 2 of 4 (50%);",
    "Fares 2+ of 5 (40%+); 1+ of 4 (25%+); 1+ of 4 (25%+);",
  ]
  go_to(tab, "Look back")
  expect tab.texts(css("#answer")) == ["Kind drivers"]
  tab.click("No")
  go_to(tab, "Findings")
  expect rows(tab)[1] == "Fares 2+ of 5 (40%+); 1 of 4 (25%); 1+ of 4 (25%+);"
}

test "by area, the file has a row for each cell, and a cell leads to its quotations" {
  tab = open_bus_study()
  before = stored_study(tab)
  tab.click("Export")
  expect tab.is_disabled("Comparison (CSV)")
  tab.press("escape")
  expect_table_by_area(tab)
  export_as(tab, "Comparison (CSV)")
  expect tab.downloads()[0].name == "Untitled survey (by Area) comparison.csv"
  expect tab.downloads()[0].text().starts_with("\u{feff}")
  expect tab.downloads()[0].text().lines() == [
    "Theme,Group,Respondents,Out of,Status",
    "Drivers,All,3,5,Complete",
    "Drivers,Town,1,2,Complete",
    "Drivers,Village,2,2,Complete",
    "Drivers,Not given,0,1,Complete",
    `Fares,All,2,5,"Incomplete, 2 to consider"`,
    `Fares,Town,1,2,"Incomplete, 2 to consider"`,
    "Fares,Village,1,2,Complete",
    "Fares,Not given,0,1,Complete",
  ]
  choose_cell(tab, 2, 1)
  expect tab.texts(css("blockquote")) == ["Cheap fares", "High fares"]
  choose_cell(tab, 1, 3)
  expect tab.texts(css("blockquote")) == ["Drivers wait", "Drivers speed"]
  expect tab.texts(css("#quotations > p")) == ["Drivers Area: Village"]
    and tab.is_focused(css("#quotations"))
  expect picked(tab) == ["All questions", "Area: Village", "Area"]
  expect headers(tab) == ["Theme", "All", "Village"] and stored_study(tab) == before
}

test "a comparison's rows are ranked by their counts in view" {
  tab = open_bus_study()
  offer_areas(tab, "id,Area\nB,Coast")
  tab.click("Add them")
  pick(tab, "Group", "Area: Coast")
  pick(tab, "Compare by", "Question")
  expect rows(tab) == ["Fares 1 of 1 (100%); 1 of 1 (100%);", "Drivers 0 of 1 (0%); 0 of 1 (0%);"]
  expect tab.texts(css("blockquote")) == ["Cheap fares"]
}

test "a merge made in a narrow view covers the whole study" {
  tab = open_bus_study()
  pick(tab, "Question", "Like")
  change_theme(tab, "Drivers", "Merge with another…")
  tab.type("With", "Fares")
  tab.click("Merge")
  pick(tab, "Question", "All questions")
  pick(tab, "Compare by", "Area")
  expect rows(tab) == ["Drivers 4 of 5 (80%); 2 of 2 (100%); 2 of 2 (100%); 0 of 1 (0%);"]
}

test "later values move people between the groups, until one Undo" {
  tab = open_bus_study()
  pick(tab, "Compare by", "Area")
  offer_areas(tab, "id,Area\nA,\nB, Village \nE,Town\nZ,Coast")
  tab.click("Add them")
  expect headers(tab) == ["Theme", "All", "Town", "Village"]
  expect rows(tab)[0] == "Drivers 3 of 5 (60%); 1 of 2 (50%); 2 of 3 (67%);"
  tab.click("Undo")
  expect_table_by_area(tab)
}

test "a cell of a second column keeps the group that's in view" {
  tab = open_bus_study()
  offer_areas(tab, "id,Area,Age\nA,,Old\nB,,Young\nC,,Old")
  for step in ["Compare by Age", "Add them"] { tab.click(step) }
  pick(tab, "Group", "Area: Town")
  pick(tab, "Compare by", "Age")
  expect rows(tab)[0] == "Drivers 1 of 2 (50%); 1 of 1 (100%); 0 of 1 (0%);"
  choose_cell(tab, 1, 2)
  expect tab.texts(css("blockquote")) == ["Kind drivers", "Rude drivers"]
  expect picked(tab) == ["All questions", "Area: Town, Age: Old", "Age"]
  for step in ["Undo", "Redo"] { tab.click(step) }
  expect picked(tab) == ["All questions", "Area: Town", "Nothing"]
}

// The bus study, as the page saved it before it had columns to compare by.
const older_file: Str = embed "before_groups.json"

test "an older study opens, and takes its values from the same file again" {
  set_time_limit(120s)
  tab = open_saved(older_file, as_project_file: each(true, false))
  go_to(tab, "Findings")
  expect tab.texts(css(".scope label:last-child option")) == ["Nothing", "Question"]
  offer_areas(tab, bus_file)
  expect tab.texts(css("form .alert"))[1] == "4 people gain or change a value."
  expect tab.is_visible("Leaving out 8 answers that the study already has.")
  tab.click("Add them")
  expect_table_by_area(tab)
  tab.reload()
  expect_table_by_area(tab)
  expect_table_by_area(open_project(save_project(tab), browser: "office"))
}

test "a value that looks like a formula is a group like any other, and is guarded in the files" {
  tab = open_tab("/")
  drop_file(tab, "odd.csv", "id,Area,Why\nA,Town,Late\nA,=1+1,Cold\n,town,Slow\nB,Not given,Dear")
  tab.click("Compare by Area")
  expect tab.has_text(css("form"), "two different values in a column. The first is “A”.")
  tab.click("Start reading")
  invent(tab, "Delays")
  go_to(tab, "Findings")
  pick(tab, "Compare by", "Area")
  expect headers(tab) == ["Theme", "All", "=1+1", "town", "Not given"]
  expect rows(tab) == ["Delays 1+ of 3 (33%+); 1+ of 1 (100%+); 0+ of 1 (0%+); 0+ of 1 (0%+);"]
  for item in ["Comparison (CSV)", "Respondents by theme (CSV)"] { export_as(tab, item) }
  files = tab.downloads().map(file => csv.rows(file.text(), ','))
  expect files[0].map(row => row[1]) == ["Group", "All", "'=1+1", "town", "Not given"]
  expect files[1].map(row => row[1]) == ["Area", "'=1+1", "town", ""]
}

test "numbered groups are in order in the choice, the table and the file" {
  rows_given = "A,10,a\nB,9,b\nC,0,c\nD,Zone 10,d\nE,Zone 2,e\nF,town,f\nG,Village,g\nH,,h"
  tab = open_with_areas("id,Area,Why\n{rows_given}")
  invent(tab, "Delays")
  go_to(tab, "Findings")
  pick(tab, "Compare by", "Area")
  export_as(tab, "Comparison (CSV)")
  groups: List<Text> = ["0", "9", "10", "Village", "Zone 2", "Zone 10", "town", "Not given"]
  expect tab.texts(css(".scope label:nth-child(2) option"))[1..] == groups.map(it => "Area: {it}")
  expect headers(tab)[2..] == groups
  expect csv.rows(tab.downloads()[0].text(), ',')[2..].map(row => row[1]) == groups
}

test "a table that's too wide says which side has more, for as long as it does" {
  set_time_limit(120s)
  people = List.filled_by(12, at => "R{at},Zone {at},Late every day")
  tab = open_with_areas("id,Area,Why\n{people.join("\n")}")
  tab.resize(1280, 800)
  invent(tab, "Delays")
  go_to(tab, "Findings")
  pick(tab, "Compare by", "Area")
  expect_signs(tab, ["More groups to the right"])
  tab.scroll_by(css(".pin-first"), 50, 0)
  expect_signs(tab, ["More to the left", "More groups to the right"])
  tab.scroll_by(css(".pin-first"), 5000, 0)
  expect_signs(tab, ["More to the left"])
  pick(tab, "Group", "Area: Zone 3")
  expect_signs(tab, [])
  pick(tab, "Group", "Everyone")
  expect_signs(tab, ["More groups to the right"])
  tab.resize(360, 740)
  expect_signs(tab, [])
}

test "on a phone, every cell is in sight sideways, even with very long words" {
  set_time_limit(120s)
  (value, question) = ("v".repeat(70), "q".repeat(90))
  tab = open_tab("/")
  tab.resize(360, 740)
  drop_file(tab, "long.csv", "id,Area,{question}\nA,{value},Late\nB,Town,Slow\nC,Coast,Dear")
  tab.click("Compare by Area")
  expect not tab.overflows_horizontally(css("html"))
  tab.click("Start reading")
  invent(tab, "W".repeat(50))
  go_to(tab, "Findings")
  for basis in ["Question", "Area"] {
    pick(tab, "Compare by", basis)
    expect not tab.overflows_horizontally(css(".pin-first"))
  }

  choose_cell(tab, 1, 4)
  expect picked(tab)[1] == "Area: {value}" and not tab.overflows_horizontally(css("html"))
}

test "a group called All is told from the total, in the table and the file" {
  tab = open_with_areas("id,Area,Why\nA,All,Late\nB,Town,Slow. Very slow.")
  invent(tab, "Delays")
  for _ in 0..2 { tab.press("d") }
  go_to(tab, "Findings")
  pick(tab, "Compare by", "Area")
  expect headers(tab) == ["Theme", "All", "Area: All", "Town"]
  expect rows(tab) == ["Delays 1 of 2 (50%); 1 of 1 (100%); 0 of 1 (0%);"]
  export_as(tab, "Comparison (CSV)")
  expect tab.downloads()[0].text().lines()[1..]
    == ["Delays,All,1,2,Complete", "Delays,Area: All,1,1,Complete", "Delays,Town,0,1,Complete"]
  choose_cell(tab, 1, 2)
  expect picked(tab)[1] == "Area: All"
}
