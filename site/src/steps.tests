// Steps and questions that the page's tests share.
import test_tabs { BrowserTab, css, open_tab, role }
import ./rules/project { read_project }
import ./rules/study { Study }

pub fn open_sample() -> BrowserTab {
  tab = open_tab("/")
  tab.click("Try it on a sample survey")
  tab
}

pub fn heading(tab: BrowserTab) -> Text { tab.texts(css("h1")).join("|") }

pub fn answer_shown(tab: BrowserTab) -> Text { tab.texts(css("#answer")).join("|") }

pub fn word(text: Str) -> Text { css("#answer span", text: text) }

pub fn selected(tab: BrowserTab) -> Text { tab.texts(css(".selection")).join("") }

pub fn invent(tab: BrowserTab, name: Str) {
  tab.type("Invent or find a theme", name)
  tab.press("enter")
}

pub fn go_to(tab: BrowserTab, screen: Str) { tab.click(css("[role=tab]", showing: screen)) }

pub fn drop_file(tab: BrowserTab, name: Str, contents: [u8]) {
  tab.add_file(name, "text/csv", contents)
  tab.drop_files(css(".drop-zone"), [name])
}

pub fn open_survey(table: Str) -> BrowserTab {
  tab = open_tab("/")
  drop_file(tab, "survey.csv", table)
  tab.click("Start reading")
  tab
}

pub fn open_with_areas(table: Str) -> BrowserTab {
  tab = open_tab("/")
  drop_file(tab, "survey.csv", table)
  for step in ["Compare by Area", "Start reading"] { tab.click(step) }
  tab
}

pub fn use_study_menu(tab: BrowserTab, item: Str) {
  tab.click("Study")
  tab.click(item)
}

pub fn open_add_answers(tab: BrowserTab) { use_study_menu(tab, "Add answers…") }

pub fn add_lines(tab: BrowserTab, lines: Str) {
  open_add_answers(tab)
  tab.type("Paste the answers", lines)
  tab.click("Add them")
}

// Goes as far as the preview of a later file.
pub fn offer_file(tab: BrowserTab, contents: Str, name: Str = "later.csv") {
  open_add_answers(tab)
  drop_file(tab, name, contents)
}

// Offers a later file, with Area to compare by.
pub fn offer_areas(tab: BrowserTab, table: Str) {
  offer_file(tab, table)
  if not tab.is_checked("Compare by Area") { tab.click("Compare by Area") }
}

// All three are read, and A and B are tagged Delays. It opens at the findings.
pub fn open_small_study() -> BrowserTab {
  tab = open_survey("id,Why?\nA,Late again\nB,Never came\nC,Too dear")
  invent(tab, "Delays")
  for key in ["d", "1", "d", "d"] { tab.press(key) }
  go_to(tab, "Findings")
  tab
}

pub fn change_theme(tab: BrowserTab, theme: Str, item: Str) {
  tab.click("Change {theme}")
  tab.click(item)
}

pub fn remove_answer(tab: BrowserTab, number: Int) {
  go_to(tab, "Answers")
  tab.click("Remove answer {number}")
  tab.click("Remove it")
}

// Gives the text of the file that's downloaded.
pub fn save_project(tab: BrowserTab) -> ignorable Text {
  earlier = tab.downloads().size
  use_study_menu(tab, "Save a project file")
  tab.downloads()[earlier].body.utf8() else panic("a project file is text")
}

pub fn open_project(contents: [u8], browser: Str = "laptop") -> BrowserTab {
  tab = open_tab("/", browser: browser)
  tab.add_file("project.json", "application/json", contents)
  tab.type(css("input[accept='.json']"), "project.json")
  tab
}

// Opens this study from a project file, or else as the one that the browser has stored.
pub fn open_saved(study: Str, as_project_file: Bool = false) -> BrowserTab {
  if as_project_file { return open_project(study) }
  tab = open_tab("/")
  tab.store(:unsent, "study", study)
  tab.reload()
  tab
}

pub fn counts(tab: BrowserTab) -> List<Text> { tab.texts(css(".counts tbody tr")) }

pub fn export_as(tab: BrowserTab, item: Str) {
  go_to(tab, "Findings")
  tab.click("Export")
  tab.click(item)
}

pub fn stored_study(tab: BrowserTab) -> Text {
  tab.stored(:unsent, "study") else panic("a study is open")
}

pub fn read_back(tab: BrowserTab) -> Study {
  read_project(stored_study(tab)) else panic("what's stored is a study")
}

pub const area_file = """
  id,Area,Why
  A,Town,The fares are far too dear
  B,Village,It is always so very late
  """

pub const bus_file = """
  id,Area,Like,Change
  A,Town,Kind drivers,Rude drivers
  B,Town,Cheap fares,
  C,Village,Drivers wait,High fares
  D,Village,,Drivers speed
  E,,Clean seats,More buses
  """

// All are read. Drivers has four passages and Fares has two, and A's answers wait for Fares. It
// opens at the findings.
pub fn open_bus_study() -> BrowserTab {
  tab = open_tab("/")
  drop_file(tab, "buses.csv", bus_file)
  for target in [role(:checkbox, "Like"), "Compare by Area", "Start reading"] { tab.click(target) }
  invent(tab, "Drivers")
  for key in ["d", "1", "d"] { tab.press(key) }
  invent(tab, "Fares")
  for key in ["d", "1", "d", "2", "d", "1", "d", "d", "d"] { tab.press(key) }
  go_to(tab, "Findings")
  tab
}

// What a select shows.
pub fn picked(tab: BrowserTab) -> List<Text> { tab.texts(css(".scope option:checked")) }

pub fn pick(tab: BrowserTab, label: Str, option: Str) { tab.type(role(:field, label), option) }
