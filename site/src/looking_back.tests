import json
import test_tabs { BrowserTab, css }
import ./rules/fixtures { study_of }
import ./steps {
  add_lines, answer_shown, go_to, heading, invent, open_project, open_sample, open_survey, selected,
  word,
}

with test_tabs

fn open_sample_queue() -> BrowserTab {
  tab = open_sample()
  go_to(tab, "Look back")
  tab
}

test "the likeliest answer comes first, and says why" {
  tab = open_sample_queue()
  expect heading(tab) == "Is this about Waiting at the stop?"
  expect tab.is_visible("17 to go, likeliest first")
  expect answer_shown(tab).starts_with("It's always late, and there's no shelter")
  expect tab.texts(css(".shared")) == ["Shared words: shelter, stop, rain."]
  expect tab.texts(css("#answer .clue")) == ["shelter", "stop", "rain"]
  expect tab.texts(css(".offered")).join("") == "It'salwayslate,andthere'snoshelteratmystop."

  // The theme has two votes each for "shelter" and "wait", which are in three and four answers.
  expect tab.texts(css(".coming b")) == ["bench", "stop", "shelter", "wait"]
}

test "a yes tags the marked passage, or the one that she chose, and a no tags nothing" {
  tab = open_sample_queue()
  tab.double_click(word("soaked"))
  tab.click("Yes")
  tab.press("y")
  tab.press("n")
  expect tab.is_visible("14 to go, likeliest first")
  go_to(tab, "Read")
  expect tab.texts(css(".count")).last() == "3+"
  for _ in 0..11 { tab.press("b") }
  expect tab.texts(css(".tags q")).last() == "A bench at the stop would help too, with my hip."
  for _ in 0..4 { tab.press("b") }
  expect tab.texts(css(".tags q")).last() == "soaked"
}

test "a new theme queues what has been read, and a spare key doesn't answer for it" {
  tab = open_sample()
  invent(tab, "Safety")
  expect tab.is_visible("Queued 18 earlier answers for “Safety”.")
  go_to(tab, "Look back")
  expect tab.texts(css("[role=tab]"))[..2] == ["Read 31", "Look back 35"]
  for _ in 0..20 { tab.press("n") }
  expect tab.is_visible("It has 1 respondent so far, with 31 answers still to read.")
  expect tab.texts(css(".queues button")) == ["Safety 18 to check"]
  tab.click("Look back for Safety")
  expect heading(tab) == "Is this about Safety?"
}

test "no to all takes just the answers that are shown, and one Undo brings them back" {
  tab = open_sample_queue()
  shown = tab.texts(css("#answer, .coming li"))
  tab.click("No to all 6 shown")
  expect tab.is_visible("11 to go, likeliest first")
  expect not tab.texts(css("#answer, .coming li")).any(it => shown.has(it))
  go_to(tab, "Read")
  tab.click("Undo")
  expect tab.texts(css("#answer, .coming li")) == shown
}

test "visiting an earlier answer doesn't answer for a newer theme" {
  tab = open_sample()
  tab.press("b")
  tab.press("b")
  expect tab.texts(css(".unconsidered .theme-name")) == ["Waiting at the stop"]
  tab.press("d")
  tab.press("n")
  go_to(tab, "Look back")
  expect tab.is_visible("17 to go, likeliest first")
}

test "the reading screen points to the newest theme's queue" {
  tab = open_sample()
  invent(tab, "Safety")
  expect tab.texts(css(".reminder p")) == ["Safety has 18 earlier answers waiting for a yes or no."]
  tab.click("Look back now")
  expect heading(tab) == "Is this about Safety?"
}

test "on a phone, the next answer is brought into view" {
  tab = open_sample_queue()
  tab.resize(360, 500)
  tab.click("No to all 6 shown")
  expect tab.bounding_box(css("h1")).y > 0.0
}

test "adding answers drops the selection, since it may reorder the queue" {
  tab = open_sample_queue()
  tab.press("left")
  add_lines(tab, "Shelter")
  expect selected(tab) == ""
}

test "a long queue offers every answer once, and the likeliest first though it was read last" {
  remarks = List.filled_by(149, at => "Remark {at}") + ["No shelter"]
  var study = study_of(remarks.map(text => (text[..], text[..])))
  for at in 0..remarks.size { study.finish(at) }
  _ = fixtures.invent(edit study, "Shelter")

  tab = open_project(json.encode(study))
  go_to(tab, "Look back")
  var offered = List<Text>()
  for _ in 0..25 {
    offered.append(tab.texts(css("#answer, .coming li")))
    tab.click("No to all 6 shown")
  }

  expect offered == ["No shelter"] + remarks[..149]
  expect tab.is_visible("Its count is complete, at 0 respondents.")
}

test "an empty queue doesn't make a count complete while one answer is unread" {
  tab = open_survey("id,why\nA,Fine\nB,Late\nC,Slow")
  tab.press("d")
  invent(tab, "Delays")
  go_to(tab, "Look back")
  tab.press("n")
  expect tab.texts(css(".milestone p"))
    == ["It has 1 respondent so far, with 1 answer still to read."]
}
