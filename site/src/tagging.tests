import test_tabs { BrowserTab, css }
import ./steps { area_file, heading, invent, open_sample, open_survey, selected, word }

with test_tabs

fn quoted(tab: BrowserTab) -> List<Text> { tab.texts(css(".tags q")) }

fn drag(tab: BrowserTab, from: Str, to: Str) {
  tab.hover(word(from))
  tab.pointer_down()
  tab.point_at(word(to), 4.0, 8.0)
  tab.pointer_up()
}

test "a dragged passage is tagged, underlined and counted, whichever way the drag went" {
  tab = open_sample()
  drag(tab, "late", "last")
  tab.hover(word("sister"))
  tab.click("Tag as Reliability")
  expect quoted(tab) == ["last bus is often late"]
  expect tab.texts(css("#answer .tagged:has(i)")).join("") == "lastbusisoftenlate"
  expect tab.texts(css(".count")) == ["5+", "4+", "3+", "3+", "2+", "1+"]
}

test "a click selects a sentence, a double click a word, and Escape nothing" {
  tab = open_sample()
  tab.click(word("sister"))
  expect selected(tab) == "I text my sister the whole way home."
  tab.double_click(word("safe"))
  expect selected(tab) == "safe"
  tab.press("escape")
  expect selected(tab) == ""
}

test "the keys select and trim a passage, which takes several themes" {
  tab = open_sample()
  for key in ["left", "]", "shift+left", "1", "3"] { tab.press(key) }
  expect quoted(tab) == ["text my sister the whole way home", "text my sister the whole way home"]
  tab.press("1")
  expect tab.texts(css(".tags .theme-name")) == ["Hours of service"]
  tab.click("Remove this Hours of service tag")
  expect quoted(tab).is_empty()
}

test "a selection doesn't carry over to the next answer, which is then tagged whole" {
  tab = open_sample()
  for key in ["right", "d", "d", "4"] { tab.press(key) }
  expect quoted(tab) == ["When the ramp jams, most drivers are lovely about it."]
}

test "a theme is invented for the selection, and typing its name runs no shortcuts" {
  tab = open_sample()
  tab.double_click(word("safe"))
  invent(tab, " dark 1 ")
  expect tab.texts(css(".tags .theme-name")) == ["dark 1"] and quoted(tab) == ["safe"]
  tab.press("d")
  expect heading(tab) == "Answer 20 of 49"
}

test "a name that's blank or already taken makes no new theme" {
  tab = open_sample()
  invent(tab, "  ")
  invent(tab, "FARES")
  invent(tab, "fares")
  expect tab.texts(css(".count")) == ["4+", "5+", "3+", "3+", "2+", "1+"]
}

test "a double click tags once, and removes one tag" {
  tab = open_sample()
  tab.double_click("Tag as Fares")
  tab.press("1")
  tab.double_click("Remove this Fares tag")
  expect tab.texts(css(".tags .theme-name")) == ["Reliability"]
}

test "typing in a theme's menu runs no shortcuts" {
  tab = open_sample()
  tab.click("Change Fares")
  for key in ["d", "1"] { tab.press(key) }
  expect heading(tab) == "Answer 19 of 49" and quoted(tab).is_empty()
}

test "a click with Shift extends the selection, which is drawn on just those words" {
  tab = open_sample()
  tab.double_click(word("safe"))
  tab.key_down("shift")
  tab.click(word("deck"))
  tab.key_up("shift")
  expect tab.texts(css("#answer .selected")).join("") == "safeonthetopdeck"
}

test "a passage's start can be moved on a keyboard where ] is typed with Option" {
  tab = open_sample()
  for key in ["left", "alt+]"] { tab.press(key) }
  expect selected(tab) == "text my sister the whole way home."
}

test "the keys can select any run of words that a drag can, however the signs are typed" {
  set_time_limit(120s)
  (words, held) = (["Far", "too", "dear"], each("", "alt+", "ctrl+alt+"))
  tab = open_survey("id,why\nA,{words.join(" ")}")
  for first in 0..words.size {
    for last in first..words.size {
      for key in ["escape", "right"] { tab.press(key) }
      for _ in 1..words.size { tab.press("{held}]") }
      for _ in first + 1..words.size { tab.press("{held}[") }
      for _ in last + 1..words.size { tab.press("shift+left") }
      expect selected(tab) == words[first..last + 1].join(" ")
    }
  }

  tab.press("{held}?")
  expect tab.has_text(css("dialog"), "Start a word later")
}

test "a drag ends wherever the button is let go, and a right click selects nothing" {
  tab = open_survey(area_file)
  tab.hover(word("fares"))
  tab.pointer_down()
  tab.point_at(word("too"), 4.0, 8.0)
  tab.point_at(css("h1"), 4.0, 4.0)
  tab.pointer_up()
  expect selected(tab) == "fares are far too"
  tab.hover(word("dear"))
  expect selected(tab) == "fares are far too"
  tab.right_click(word("dear"))
  expect selected(tab) == "fares are far too"
}
