// Adding answers to a study: what's left out, what she's warned of, and what the form starts with.
import test_tabs { BrowserTab, css, open_tab, role }
import ./steps {
  answer_shown, counts, drop_file, go_to, invent, offer_file, open_add_answers, open_project,
  open_saved, open_small_study, open_survey, pick, save_project,
}

with test_tabs

const two_questions = """
  id,Why,Anything else?
  A,The fares are far too dear,Please run more buses on Sundays
  B,It is always so very late,The shelter has no roof
  """

const two_more_rows = "C,I can never get a seat,No\nD,The drivers are rude to me,Too dear"

const customers = """
  ID,Customer,Area,Why
  1,Ann,Town,The fares are far too dear
  2,Bob,Village,It is always so very late
  """

const one_more_customer = "3,Cy,Town,I can never get a seat"

// Who answered, and then the label of each box that's ticked for a column.
fn chosen(tab: BrowserTab) -> List<Text> {
  tab.texts(css("form option:checked"))
    + tab.texts(css("fieldset:first-of-type label:has(:checked)")).map(it => "Code {it}")
    + tab.texts(css("fieldset:last-of-type label:has(:checked)")).map(it => "Compare by {it}")
}

fn warnings(tab: BrowserTab) -> List<Text> { tab.texts(css("form .alert.warning")) }

// Both are read, and Fares is on Ann's answer.
fn open_customers() -> BrowserTab {
  tab = open_tab("/")
  drop_file(tab, "survey.csv", customers)
  tab.type("Who answered", "Customer")
  for step in ["Compare by Area", "Start reading"] { tab.click(step) }
  invent(tab, "Fares")
  for _ in 0..2 { tab.press("d") }
  tab
}

test "adding answers skips the old ones, and makes a complete count incomplete" {
  tab = open_survey("id,why\nA,Late")
  invent(tab, "Delays")
  tab.press("d")
  go_to(tab, "Findings")
  expect counts(tab) == ["Delays 1 of 1 (100%) Complete"]
  offer_file(tab, "id,why\nA,Late\nB,Fine")
  expect tab.is_visible("Leaving out 1 answer that the study already has.")
  tab.click("Add them")
  expect counts(tab) == ["Delays 1+ of 2 (50%+) Incomplete, 1 to consider"]
}

test "a known respondent's new answers are added, and she still counts once" {
  tab = open_survey("id,why\nA,It is always late")
  invent(tab, "Delays")

  // Just the first cell is old. The others have a new question, new words or a new person.
  offer_file(tab, """
    id,why,more
    A,It is always late,It is always late
    A,It is always LATE,
    a,It is always late,
    """)
  expect tab.is_visible("Leaving out 1 answer that the study already has.")
  tab.click("Add them")
  for _ in 0..3 {
    tab.click("Done, next answer")
    tab.click("Tag as Delays")
  }

  go_to(tab, "Findings")
  expect counts(tab) == ["Delays 2 of 2 (100%) Complete"]
  expect tab.texts(css("blockquote + div .muted")) == ["A", "A", "A", "a"]
}

test "answers that are added with no ids are new people, even if their words are old" {
  // The second person wrote nothing, so the numbers have a gap.
  tab = open_survey("age,why\n30,Late\n40,\n50,Slow")
  (name, contents) = each(("later.txt", "Late"), ("later.csv", "why\nLate"))
  offer_file(tab, contents, name: name)
  expect tab.has_text(css(".alert.warning"), "already has the words of 1 of these")
  tab.click("Add them")
  go_to(tab, "Answers")
  expect tab.texts(css("tbody td:nth-child(2)")) == ["#1", "#3", "#4"]
}

test "she's warned if people who came with no ids may be coming again with them" {
  tab = open_survey("why\nLate\nSlow")
  offer_file(tab, "id,why\nA,Late\nB,Slow\nC,Dear")
  tab.type("Who answered", "id")
  expect tab.has_text(role(:dialog), "already has the words of 2 of these")
}

test "she's warned of ids that come again, and can go on with each as one person" {
  tab = open_small_study()
  offer_file(tab, "id,Why?\nA,Late again\nB,Rude driver\nD,Fine\nD,Cold")
  expect tab.texts(css("form .alert")) == [
    "Leaving out 1 answer that the study already has.",
    "2 ids have more than one answer to the same question. The first is “B”. Each id counts as one person.",
  ]
  tab.click("Add them")
  expect counts(tab) == ["Delays 2+ of 4 (50%+) Incomplete, 3 to consider"]
}

test "a question that was coded is coded again after a reload, however short its new answers" {
  set_time_limit(120s)
  tab = open_tab("/")
  drop_file(tab, "survey.csv", two_questions)
  tab.click("Start reading")
  invent(tab, "Fares")
  for _ in 0..4 { tab.press("d") }
  tab.reload()
  offer_file(tab, "{two_questions}\n{two_more_rows}")
  expect chosen(tab) == ["id", "Code Why", "Code Anything else?"]
  expect tab.is_visible("4 answers from 2 respondents")
  expect tab.texts(css("form .alert")) == ["Leaving out 4 answers that the study already has."]
  tab.click("Add them")
  for _ in 0..3 { tab.press("d") }
  expect answer_shown(tab) == "Too dear"
  for key in ["1", "d"] { tab.press(key) }
  go_to(tab, "Findings")
  expect counts(tab) == ["Fares 2 of 4 (50%) Complete"]
}

test "a question that was unticked stays unticked" {
  tab = open_tab("/")
  drop_file(tab, "survey.csv", two_questions)
  for target in [role(:checkbox, "Why"), "Start reading"] { tab.click(target) }
  offer_file(tab, "{two_questions}\n{two_more_rows}")
  expect chosen(tab) == ["id", "Code Anything else?"]
}

test "who answered goes with a project file, and she's warned if she changes it" {
  set_time_limit(120s)
  tab = open_project(save_project(open_customers()))
  offer_file(tab, "{customers}\n{one_more_customer}")
  expect chosen(tab) == ["Customer", "Code Why", "Compare by Area"]
  expect tab.is_visible("1 answer from 1 respondent") and warnings(tab).is_empty()
  for other in ["ID", "Each row is a different person"] {
    tab.type("Who answered", other)
    expect warnings(tab).first()
      == "Last time, “Who answered” was “Customer”. With another choice, people who are already in the study may be counted twice."
  }

  tab.type("Who answered", "Customer")
  expect warnings(tab).is_empty()
  tab.click("Add them")
  tab.press("d")
  go_to(tab, "Findings")
  expect counts(tab) == ["Fares 1 of 3 (33%) Complete"]
  pick(tab, "Group", "Area: Town")
  expect counts(tab) == ["Fares 1 of 2 (50%) Complete"]
}

test "a changed choice is the next one offered, until Undo takes it back with its import" {
  set_time_limit(120s)
  tab = open_customers()
  offer_file(tab, "{customers}\n{one_more_customer}")
  tab.type("Who answered", "ID")
  for step in ["Compare by Area", "Add them"] { tab.click(step) }
  offer_file(tab, customers)
  expect chosen(tab) == ["ID", "Code Why"] and warnings(tab).is_empty()
  for step in ["Cancel", "Undo"] { tab.click(step) }
  offer_file(tab, customers)
  expect chosen(tab) == ["Customer", "Code Why", "Compare by Area"]
}

test "she's warned if a file lacks the column that said who answered, but not of pasted lines" {
  tab = open_customers()
  open_add_answers(tab)
  tab.type("Paste the answers", "ID,Why\n3,No seats")
  expect warnings(tab).is_empty()
  tab.click("It's a table with a header row")
  expect tab.has_text(css(".alert.warning"), "Last time, “Who answered” was “Customer”.")
}

// The study of `open_customers`, as the page saved it before it kept her choices.
const older_file: Str = embed "before_choices.json"

test "an older study opens, and a later file starts as its answers and values show" {
  set_time_limit(120s)
  tab = open_saved(older_file, as_project_file: each(true, false))
  offer_file(tab, "{customers}\n{one_more_customer}")
  expect chosen(tab) == ["Customer", "Code Why", "Compare by Area"]
  expect tab.is_visible("1 answer from 1 respondent") and warnings(tab).is_empty()
  tab.type("Who answered", "ID")
  expect warnings(tab).size == 1
}
