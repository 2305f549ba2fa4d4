import test_tabs { BrowserTab, css, open_tab, role }
import ./steps {
  answer_shown, counts, drop_file, go_to, heading, invent, pick, selected, stored_study,
}

with test_tabs

const survey = """
  id,Area,Why
  A,Town,Too dear. Always late.
  B,Town,N/A
  C,Village," too dear. ALWAYS late."
  D,Village,n/a
  E,Town,N/A.
  F,Village,N/A
  """

// A is shown, with Fares on its first sentence.
fn open_with_fares(is_ticked: Bool = true) -> BrowserTab {
  tab = open_tab("/")
  drop_file(tab, "survey.csv", survey)
  for step in ["Compare by Area", "Start reading"] { tab.click(step) }
  expect not tab.is_checked("Skip repeats")
  if is_ticked { tab.click("Skip repeats") }
  tab.press("right")
  invent(tab, "Fares")
  tab
}

fn author(tab: BrowserTab) -> Text { tab.texts(css("article .byline strong")).join("|") }

fn passed(tab: BrowserTab) -> Text { tab.texts(css(".passed")).join("") }

// Presses Done, and gives who's shown next and what the page says that it passed.
fn done(tab: BrowserTab) -> (Text, Text) {
  tab.press("d")
  (author(tab), passed(tab))
}

// The counts and the leading theme's quotations. It comes back to Read.
fn findings(tab: BrowserTab) -> List<Text> {
  go_to(tab, "Findings")
  found = counts(tab) + tab.texts(css("blockquote"))
  go_to(tab, "Read")
  found
}

test "Done passes over the repeats that come next, and codes them alike" {
  set_time_limit(120s)
  tab = open_with_fares()
  expect done(tab) == ("B", "")
  expect done(tab) == ("E", "Passed over 2 repeats.")
  expect findings(tab)
    == ["Fares 2+ of 6 (33%+) Incomplete, 2 to consider", "Too dear.", "too dear."]
  expect done(tab) == ("", "Passed over 1 repeat.")
  expect heading(tab) == "Every answer has been read"
  go_to(tab, "Findings")
  expect counts(tab) == ["Fares 2 of 6 (33%) Complete"]
  pick(tab, "Compare by", "Area")
  expect tab.texts(css(".comparison .cell > :first-child")) == ["2 of 6", "1 of 3", "1 of 3"]
}

test "one Undo takes back a Done, and an answer that was passed over is edited by itself" {
  set_time_limit(120s)
  tab = open_with_fares()
  tab.press("d")
  before = stored_study(tab)
  tab.press("d")
  tab.click("Undo")
  expect stored_study(tab) == before and author(tab) == "B" and passed(tab) == ""
  expect findings(tab) == ["Fares 1+ of 6 (17%+) Incomplete, 5 to consider", "Too dear."]
  tab.click("Redo")
  for name in ["D", "C"] {
    tab.press("b")
    expect author(tab) == name and passed(tab) == ""
  }

  tab.click("Remove this Fares tag")
  expect findings(tab) == ["Fares 1+ of 6 (17%+) Incomplete, 2 to consider", "Too dear."]
}

test "ticking changes nothing, a repeat follows the first that was read, and a reload unticks" {
  set_time_limit(120s)
  tab = open_with_fares(is_ticked: false)
  tab.press("d")
  expect done(tab) == ("C", "") and tab.count(css(".tags q")) == 0
  before = stored_study(tab)
  tab.press("right")
  tab.click("Skip repeats")
  expect author(tab) == "C" and stored_study(tab) == before and selected(tab) == "too dear."
  expect done(tab) == ("E", "Passed over 1 repeat.")
  for step in ["Study", "Add answers…"] { tab.click(step) }
  drop_file(tab, "later.csv", "id,Why\nG,too dear. always late.")
  tab.click("Add them")
  expect done(tab) == ("", "Passed over 2 repeats.")
  expect findings(tab) == ["Fares 2 of 7 (29%) Complete", "Too dear.", "too dear."]
  expect tab.is_checked("Skip repeats")
  tab.press("b")
  expect author(tab) == "G" and tab.texts(css(".tags q")) == ["too dear."]
  tab.reload()
  expect not tab.is_checked("Skip repeats")
}

test "the same words to another question are still shown" {
  tab = open_tab("/")
  drop_file(tab, "two.csv", "id,Like,Change\nA,Nothing,Nothing\nB,nothing,Seats")
  for column in ["Like", "Change"] {
    if not tab.is_checked(role(:checkbox, column)) { tab.click(role(:checkbox, column)) }
  }

  for step in ["Start reading", "Skip repeats"] { tab.click(step) }
  invent(tab, "Negative")
  expect done(tab) == ("A", "") and answer_shown(tab) == "Nothing"
  expect done(tab) == ("B", "Passed over 1 repeat.") and answer_shown(tab) == "Seats"
  expect findings(tab)[0] == "Negative 2+ of 2 (100%+) Incomplete, 1 to consider"
}

test "carrying on from an answer that's been read passes over nothing" {
  tab = open_with_fares(is_ticked: false)
  for key in ["d", "d", "b"] { tab.press(key) }
  for step in ["Skip repeats", "Carry on reading"] { tab.click(step) }
  expect author(tab) == "C" and passed(tab) == ""
}

test "one Done reads 3,000 repeats, and one Undo leaves them unread" {
  set_time_limit(120s)
  tab = open_tab("/")
  tab.paste("Paste the answers", "N/A\n".repeat(3000))
  for step in ["Start reading", "Skip repeats", "Done, next answer"] { tab.click(step) }
  expect heading(tab) == "Every answer has been read"
  expect passed(tab) == "Passed over 2,999 repeats."
  tab.click("Undo")
  expect heading(tab) == "Answer 1 of 3,000" and tab.texts(css("[role=tab]"))[0] == "Read 3,000"
}

test "each tab has its own tick, and neither loses what the other passed over" {
  first = open_with_fares()
  second = open_tab("/")
  for _ in 0..2 { first.press("d") }
  expect author(second) == "E" and not second.is_checked("Skip repeats")
  expect done(second) == ("F", "") and author(first) == "F"
}
