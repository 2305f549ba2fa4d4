// A later file's form starts with the choices of the earlier imports.
import test_tabs { BrowserTab, css, open_tab, role }
import ./rules/project { read_project }
import ./steps { answer_shown, counts, drop_file, go_to, invent, open_project, pick, stored_study }

with test_tabs

const two_questions = """
  id,Why,Anything else?
  A,The fares are far too dear,Please run more buses on Sundays
  B,It is always so very late,The shelter has no roof
  """

const two_more_rows = "C,I can never get a seat,No\nD,The drivers are rude to me,Too dear"

const customers = """
  ID,Customer,Area,Why
  1,Ann,Town,The fares are far too dear
  2,Bob,Village,It is always so very late
  """

const one_more_customer = "3,Cy,Town,I can never get a seat"

fn offer(tab: BrowserTab, table: Str) {
  for step in ["Study", "Add answers…"] { tab.click(step) }
  drop_file(tab, "later.csv", table)
}

// Who answered, and then the label of each box that's ticked for a column.
fn chosen(tab: BrowserTab) -> List<Text> {
  tab.texts(css("form option:checked"))
    + tab.texts(css("fieldset:first-of-type label:has(:checked)")).map(it => "Code {it}")
    + tab.texts(css("fieldset:last-of-type label:has(:checked)")).map(it => "Compare by {it}")
}

fn warnings(tab: BrowserTab) -> List<Text> { tab.texts(css("form .alert.warning")) }

// Both are read, and Fares is on Ann's answer.
fn open_customers() -> BrowserTab {
  tab = open_tab("/")
  drop_file(tab, "survey.csv", customers)
  tab.type("Who answered", "Customer")
  for step in ["Compare by Area", "Start reading"] { tab.click(step) }
  invent(tab, "Fares")
  for _ in 0..2 { tab.press("d") }
  tab
}

test "a question that was coded is coded again after a reload, however short its new answers" {
  set_time_limit(120s)
  tab = open_tab("/")
  drop_file(tab, "survey.csv", two_questions)
  tab.click("Start reading")
  invent(tab, "Fares")
  for _ in 0..4 { tab.press("d") }
  tab.reload()
  offer(tab, "{two_questions}\n{two_more_rows}")
  expect chosen(tab) == ["id", "Code Why", "Code Anything else?"]
  expect tab.is_visible("4 answers from 2 respondents")
  expect tab.texts(css("form .alert")) == ["Leaving out 4 answers that the study already has."]
  tab.click("Add them")
  for _ in 0..3 { tab.press("d") }
  expect answer_shown(tab) == "Too dear"
  for key in ["1", "d"] { tab.press(key) }
  go_to(tab, "Findings")
  expect counts(tab) == ["Fares 2 of 4 (50%) Complete"]
}

test "a question that was unticked stays unticked" {
  tab = open_tab("/")
  drop_file(tab, "survey.csv", two_questions)
  for target in [role(:checkbox, "Why"), "Start reading"] { tab.click(target) }
  offer(tab, "{two_questions}\n{two_more_rows}")
  expect chosen(tab) == ["id", "Code Anything else?"]
}

test "who answered goes with a project file, and she's warned if she changes it" {
  set_time_limit(120s)
  first = open_customers()
  for step in ["Study", "Save a project file"] { first.click(step) }
  tab = open_project(first.downloads()[0].body)
  offer(tab, "{customers}\n{one_more_customer}")
  expect chosen(tab) == ["Customer", "Code Why", "Compare by Area"]
  expect tab.is_visible("1 answer from 1 respondent") and warnings(tab).is_empty()
  for other in ["ID", "Each row is a different person"] {
    tab.type("Who answered", other)
    expect warnings(tab).first()
      == "Last time, “Who answered” was “Customer”. With another choice, people who are already in the study may be counted twice."
  }

  tab.type("Who answered", "Customer")
  expect warnings(tab).is_empty()
  tab.click("Add them")
  tab.press("d")
  go_to(tab, "Findings")
  expect counts(tab) == ["Fares 1 of 3 (33%) Complete"]
  pick(tab, "Group", "Area: Town")
  expect counts(tab) == ["Fares 1 of 2 (50%) Complete"]
}

// A drawn row has an id in each of its first two cells, and then three cells that may be blank.
type Pick = Int where 0 <= it < 3
type Tick = code | compare | neither

const drawn_headers = ["ID", "Customer", "Why", "Why (2)", "Area"]
const drawn_cells = ["It is always so very late", "No", ""]

fn paste_table(tab: BrowserTab, rows: [[Pick; 5]]) {
  lines = rows.map(row => "{row[0]},P{row[1]},{row[2..].map(it => drawn_cells[it]).join(",")}")
  tab.type("Paste the answers", "ID,Customer,Why,Why,Area\n{lines.join("\n")}")
  tab.click("It's a table with a header row")
}

fn start_study(browser: Str, rows: [[Pick; 5]], who: Int, ticks: [Tick]) -> BrowserTab {
  tab = open_tab("/", browser: browser)
  paste_table(tab, rows)
  tab.type("Who answered", drawn_headers[who])
  for at, header in drawn_headers {
    if at == who { continue }
    for (box, tick) in [
      (role(:checkbox, header), Tick.code),
      ("Compare by {header}", Tick.compare),
    ] {
      if tab.is_checked(box) != (ticks[at] == tick) { tab.click(box) }
    }
  }

  tab.click("Start reading")
  tab
}

// Each answer, with its author and their groups.
fn contents(tab: BrowserTab) -> List<List<Text>> {
  study = read_project(stored_study(tab)) else panic("what's stored is a study")
  study.answers.map(it => {
    groups = drawn_headers.map(header => study.value_of(it.respondent, header))
    [it.respondent.label(), it.question, it.text] + groups
  })
}

test "a longer export, as the form offers it, gives what that file alone would" (
  first_rows: [[Pick; 5]; 2],
  more_rows: [[Pick; 5]; 3],
  is_by_customer: Bool,
  drawn_ticks: [Tick; 5],
  coded: Pick,
) {
  set_time_limit(120s)

  // A study can't start without an answer.
  var ticks = drawn_ticks
  ticks[2 + coded] = :code
  opening: List<[Pick; 5]> = [[0, 0, 0, 0, 0]]
  (rows, who) = (opening + first_rows, if is_by_customer { 1 } else { 0 })

  tab = start_study("first", rows, who, ticks)
  for step in ["Study", "Add answers…"] { tab.click(step) }
  paste_table(tab, rows + more_rows)
  if not tab.is_disabled("Add them") { tab.click("Add them") }
  expect contents(tab) == contents(start_study("second", rows + more_rows, who, ticks))
}
