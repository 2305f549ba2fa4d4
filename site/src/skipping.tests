import test_tabs { BrowserTab, css, open_tab, role }
import ./steps {
  answer_shown, counts, drop_file, go_to, heading, invent, offer_file, open_survey, open_with_areas,
  pick, selected, stored_study,
}

with test_tabs

const survey = """
  id,Area,Why
  A,Town,Too dear. Always late.
  B,Town,N/A
  C,Village," too dear. ALWAYS late."
  D,Village,n/a
  E,Town,N/A.
  F,Village,N/A
  """

// A is shown, with Fares on its first sentence.
fn open_with_fares(is_ticked: Bool = true) -> BrowserTab {
  tab = open_with_areas(survey)
  expect not tab.is_checked("Skip repeats")
  if is_ticked { tab.click("Skip repeats") }
  tab.press("right")
  invent(tab, "Fares")
  tab
}

fn author(tab: BrowserTab) -> Text { tab.texts(css("article .byline strong")).join("|") }

fn passed(tab: BrowserTab) -> Text { tab.texts(css(".passed")).join("") }

// Presses Done, and gives who's shown next and what the page says that it passed.
fn done(tab: BrowserTab) -> (Text, Text) {
  tab.press("d")
  (author(tab), passed(tab))
}

// The counts and the leading theme's quotations. It comes back to Read.
fn findings(tab: BrowserTab) -> List<Text> {
  go_to(tab, "Findings")
  found = counts(tab) + tab.texts(css("blockquote"))
  go_to(tab, "Read")
  found
}

test "Done passes over the repeats that come next, and codes them alike" {
  set_time_limit(120s)
  tab = open_with_fares()
  expect done(tab) == ("B", "")
  expect done(tab) == ("E", "Passed over 2 repeats.")
  expect findings(tab)
    == ["Fares 2+ of 6 (33%+) Incomplete, 2 to consider", "Too dear.", "too dear."]
  expect done(tab) == ("", "Passed over 1 repeat.")
  expect heading(tab) == "Every answer has been read"
  go_to(tab, "Findings")
  expect counts(tab) == ["Fares 2 of 6 (33%) Complete"]
  pick(tab, "Compare by", "Area")
  expect tab.texts(css(".comparison .cell > :first-child")) == ["2 of 6", "1 of 3", "1 of 3"]
}

test "one Undo takes back a Done, and an answer that was passed over is edited by itself" {
  set_time_limit(120s)
  tab = open_with_fares()
  tab.press("d")
  before = stored_study(tab)
  tab.press("d")
  tab.click("Undo")
  expect stored_study(tab) == before and author(tab) == "B" and passed(tab) == ""
  expect findings(tab) == ["Fares 1+ of 6 (17%+) Incomplete, 5 to consider", "Too dear."]
  tab.click("Redo")
  for name in ["D", "C"] {
    tab.press("b")
    expect author(tab) == name and passed(tab) == ""
  }

  tab.click("Remove this Fares tag")
  expect findings(tab) == ["Fares 1+ of 6 (17%+) Incomplete, 2 to consider", "Too dear."]
}

test "ticking Skip repeats changes nothing, a repeat follows the first read, and a reload unticks it" {
  set_time_limit(120s)
  tab = open_with_fares(is_ticked: false)
  tab.press("d")
  expect done(tab) == ("C", "") and tab.count(css(".tags q")) == 0
  before = stored_study(tab)
  tab.press("right")
  tab.click("Skip repeats")
  expect author(tab) == "C" and stored_study(tab) == before and selected(tab) == "too dear."
  expect done(tab) == ("E", "Passed over 1 repeat.")
  offer_file(tab, "id,Why\nG,too dear. always late.")
  tab.click("Add them")
  expect done(tab) == ("", "Passed over 2 repeats.")
  expect findings(tab) == ["Fares 2 of 7 (29%) Complete", "Too dear.", "too dear."]
  expect tab.is_checked("Skip repeats")
  tab.press("b")
  expect author(tab) == "G" and tab.texts(css(".tags q")) == ["too dear."]
  tab.reload()
  expect not tab.is_checked("Skip repeats")
}

test "Skip repeats still shows the same words to another question" {
  tab = open_tab("/")
  drop_file(tab, "two.csv", "id,Like,Change\nA,Nothing,Nothing\nB,nothing,Seats")
  for column in ["Like", "Change"] {
    if not tab.is_checked(role(:checkbox, column)) { tab.click(role(:checkbox, column)) }
  }

  for step in ["Start reading", "Skip repeats"] { tab.click(step) }
  invent(tab, "Negative")
  expect done(tab) == ("A", "") and answer_shown(tab) == "Nothing"
  expect done(tab) == ("B", "Passed over 1 repeat.") and answer_shown(tab) == "Seats"
  expect findings(tab)[0] == "Negative 2+ of 2 (100%+) Incomplete, 1 to consider"
}

test "carrying on from an answer that's been read passes over nothing" {
  tab = open_with_fares(is_ticked: false)
  for key in ["d", "d", "b"] { tab.press(key) }
  for step in ["Skip repeats", "Carry on reading"] { tab.click(step) }
  expect author(tab) == "C" and passed(tab) == ""
}

test "one Done reads 3,000 repeats, and one Undo leaves them unread" {
  set_time_limit(120s)
  tab = open_tab("/")
  tab.paste("Paste the answers", "N/A\n".repeat(3000))
  for step in ["Start reading", "Skip repeats", "Done, next answer"] { tab.click(step) }
  expect heading(tab) == "Every answer has been read"
  expect passed(tab) == "Passed over 2,999 repeats."
  tab.click("Undo")
  expect heading(tab) == "Answer 1 of 3,000" and tab.texts(css("[role=tab]"))[0] == "Read 3,000"
}

test "each tab has its own Skip repeats, and neither loses what the other passed over" {
  first = open_with_fares()
  second = open_tab("/")
  for _ in 0..2 { first.press("d") }
  expect author(second) == "E" and not second.is_checked("Skip repeats")
  expect done(second) == ("F", "") and author(first) == "F"
}

// Reads them all, invents a theme on the answer that's `back` from the end, and opens its queue.
fn open_queue_of_new_theme(theme: Str, back: Int, sentence: Int) -> BrowserTab {
  tab = open_with_fares()
  for _ in 0..3 { tab.press("d") }
  for _ in 0..back { tab.press("b") }
  for _ in 0..sentence { tab.press("right") }
  invent(tab, theme)
  go_to(tab, "Look back")
  tab
}

fn queued(tab: BrowserTab) -> List<Text> {
  tab.texts(css("#answer, .coming li")).map(it => it.trim().text())
}

fn others(tab: BrowserTab) -> Text { tab.texts(css(".others")).join("") }

test "a No goes for the repeats in the queue, and one Undo brings them back" {
  set_time_limit(120s)
  tab = open_queue_of_new_theme("Delays", back: 6, sentence: 2)
  expect tab.is_visible("5 to go, likeliest first") and tab.is_checked("Skip repeats")
  expect author(tab) == "C" and others(tab) == "No other answer in this queue repeats it."
  tab.click("Yes")
  expect author(tab) == "B"
  expect others(tab) == "2 other answers in this queue repeat it. Yes or No goes for them too."
  before = stored_study(tab)
  tab.press("n")
  expect author(tab) == "E" and queued(tab) == ["N/A."]
  tab.click("Undo")
  expect queued(tab) == ["N/A", "n/a", "N/A.", "N/A"] and stored_study(tab) == before
}

test "a Yes tags the matching words in each repeat, as one step" {
  set_time_limit(120s)
  tab = open_queue_of_new_theme("No comment", back: 2, sentence: 0)
  before = stored_study(tab)
  expect author(tab) == "B"
  for step in ["Yes", "Undo"] { tab.click(step) }
  expect stored_study(tab) == before
  tab.press("y")
  expect author(tab) == "A"
  expect others(tab) == "1 other answer in this queue repeats it. Yes or No goes for that one too."
  tab.press("n")
  expect heading(tab) == "No comment has caught up"
  expect findings(tab)[0] == "No comment 4 of 6 (67%) Complete"
  expect findings(tab)[2..] == ["N/A", "n/a", "N/A.", "N/A"]
}

test "a Yes tags each repeat with the words that match the passage that she chose" {
  set_time_limit(120s)
  tab = open_queue_of_new_theme("Delays", back: 2, sentence: 0)
  for key in ["n", "left", "y"] { tab.press(key) }
  expect tab.texts(css("blockquote")) == ["Always late.", "ALWAYS late.", "N/A."]
}

test "with Skip repeats unticked on Look back, a Yes or a No is for one answer, and Read's is off too" {
  set_time_limit(120s)
  tab = open_queue_of_new_theme("No comment", back: 2, sentence: 0)
  tab.click("Skip repeats")
  expect others(tab) == ""
  for key in ["y", "n"] { tab.press(key) }
  expect tab.is_visible("3 to go, likeliest first") and author(tab) == "F"
  go_to(tab, "Read")
  expect not tab.is_checked("Skip repeats")
}

test "No to all shown leaves the repeats that aren't shown" {
  tab = open_tab("/")
  tab.paste("Paste the answers", "{"N/A\n".repeat(8)}Late")
  for step in ["Start reading", "Skip repeats", "Done, next answer"] { tab.click(step) }
  invent(tab, "Delays")
  go_to(tab, "Look back")
  tab.click("No to all 6 shown")
  expect queued(tab) == ["N/A", "N/A"]
}

test "an answer isn't a repeat of one in another column, even if the headers are the same" {
  tab = open_survey("""
    Drivers,Why?,Fares,Why?
    Good,No problems with them at all,Bad,They cost far too much
    Bad,They are rude to me,Good,No problems with them at all
    """)
  tab.click("Skip repeats")
  invent(tab, "Happy with drivers")
  for _ in 0..3 { tab.press("d") }
  expect tab.texts(css("article .byline")) == ["#2 · Why? (2)"]
  expect answer_shown(tab) == "No problems with them at all"
  go_to(tab, "Findings")
  expect counts(tab) == ["Happy with drivers 1+ of 2 (50%+) Incomplete, 1 to consider"]
  expect tab.texts(css(".scope label:first-child option")) == ["All questions", "Why?", "Why? (2)"]
}
