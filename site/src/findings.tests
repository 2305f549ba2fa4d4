import test_tabs { css, role, wait }
import ./steps {
  counts, go_to, heading, invent, open_bus_study, open_small_study, open_survey, open_sample,
}

with test_tabs

test "the sample's figures, bars and strips" {
  tab = open_sample()
  go_to(tab, "Findings")
  expect tab.texts(css(".stats dd")) == ["44", "18 of 49", "17", "0 of 6"]
  expect counts(tab) == [
    "Reliability 4+ of 44 (9%+) Incomplete, 31 to consider",
    "Fares 4+ of 44 (9%+) Incomplete, 31 to consider",
    "Hours of service 3+ of 44 (7%+) Incomplete, 31 to consider",
    "Drivers 3+ of 44 (7%+) Incomplete, 31 to consider",
    "Live information 2+ of 44 (5%+) Incomplete, 31 to consider",
    "Waiting at the stop 1+ of 44 (2%+) Incomplete, 48 to consider",
  ]
  expect tab.count(css(".bar[style*='75%']")) == 2 and tab.count(css(".bar[style*='25%']")) == 1
  expect tab.count(css(".cover-tagged[d='M17 0h1v1H17z'] + .cover-waiting[d='M0 0h17v1H0z']")) == 1
  expect tab.count(css(".cover-tagged[d*='M3 0h2v1H3z'] + .cover-ruled_out[d^='M1 0h2v1H1z']")) == 1
  expect tab.count(css(".cover-unread[d='M18 0h31v1H18z']")) == 6
}

test "a count is incomplete until the last answer is read and the last look-back is done" {
  tab = open_survey("id,why\nA,Fine\nB,Late\nB,Slow\nC,Good")
  tab.press("d")
  invent(tab, "Delays")
  for key in ["d", "1", "d", "d"] { tab.press(key) }
  go_to(tab, "Findings")
  expect counts(tab) == ["Delays 1+ of 3 (33%+) Incomplete, 1 to consider"]
  tab.click("Look for more in 1 earlier answer")
  tab.click("Yes")
  expect tab.is_visible("Its count is complete, at 2 respondents.")
  tab.click("See the findings")
  expect counts(tab) == ["Delays 2 of 3 (67%) Complete"]
  expect tab.texts(css(".stats dd")) == ["3", "4 of 4", "0", "1 of 1"]
}

test "a theme's quotations can be copied and traced to their answers" {
  tab = open_sample()
  go_to(tab, "Findings")
  expect tab.is_visible("5 quotations")
  tab.click("Live information")
  expect tab.texts(css("blockquote")) == [
    "The app says “due” and then the bus just vanishes from the screen.",
    "Tell us when one is cancelled! I don't mind walking, I mind not knowing.",
  ]
  tab.click("Copy R08's words")
  expect tab.copied() == "The app says “due” and then the bus just vanishes from the screen."
  tab.click("See R13's whole answer")
  expect heading(tab) == "Answer 14 of 49"
}

test "a study with no themes says what will come" {
  tab = open_survey("id,why\nA,Fine")
  go_to(tab, "Findings")
  expect tab.is_visible("Counts will appear as you invent themes.")
  go_to(tab, "Look back")
  expect heading(tab) == "Nothing to look back at"
}

test "the curve steps up where each theme was invented, and levels off after ten quiet answers" {
  tab = open_sample()

  // The drawing is 7 themes high, and counts down from its top.
  steps = "0,7 1,7 1,6 2,6 2,5 3,5 3,4 6,4 6,3 9,3 9,2 18,2 18,1"
  expect tab.attribute(css(".plot polyline"), "points") == "{steps} 18,1"
  expect tab.attribute(css("circle[cx^='36.7'][cy^='14.2']"), "data-tip")
    == "Waiting at the stop, at answer 18"
  expect tab.texts(css(".curve .badge, .curve p"))
    == ["Still turning up", "2 new themes in the last 10 answers."]
  for _ in 0..10 { tab.press("d") }
  go_to(tab, "Findings")
  expect tab.attribute(css(".plot polyline"), "points") == "{steps} 28,1"

  // The shading covers the ten answers after the 18th, out of 49.
  expect tab.count(css(".window[x^='36.7'][width^='20.4']")) == 1
  expect tab.texts(css(".curve .badge, .curve p"))
    == ["Leveling off", "No new theme in the last 10 answers."]
}

test "Tab reaches the curve's dots, which then say which theme turned up when" {
  tab = open_sample()
  tab.press_in("Change Waiting at the stop", "tab")
  wait(1s)
  expect tab.texts(role(:tooltip)) == ["Reliability, at answer 1"]
}

test "each quotation has its question, if the study has several" {
  if each(true, false) {
    expect open_bus_study().texts(css("#quotations .question"))
      == ["Like", "Change", "Like", "Change"]
  } else {
    tab = open_small_study()
    expect tab.count(css("blockquote")) == 2 and tab.count(css("#quotations .question")) == 0
  }
}
