import test_tabs { css }
import ./steps { go_to, heading, open_sample }

with test_tabs

test "a search finds answers, with their themes and how far each has got" {
  tab = open_sample()
  go_to(tab, "Answers")
  tab.type(css("input[type=search]"), "bench")
  expect tab.texts(css("tbody td:first-child")) == ["8", "18"]
  expect tab.texts(css("tbody .theme-name")) == ["Hours of service", "Waiting at the stop"]
  expect tab.texts(css("tbody td:nth-child(5)")) == ["Queued", "Done"]
}

test "an answer that's read out of order isn't offered again" {
  tab = open_sample()
  go_to(tab, "Answers")
  tab.click("When the ramp jams, most drivers are lovely about it.")
  for number in [21, 19, 20, 22] {
    expect heading(tab) == "Answer {number} of 49"
    tab.press("d")
  }
}
