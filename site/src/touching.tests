// Choosing a passage with a finger, on a phone.
import test_tabs { BrowserTab, css, open_blank_tab }
import ./steps { go_to, invent, selected, word }

with test_tabs

const first_sentence = "The buses are always late in the morning."
const second_sentence = "The fares are far too dear for a family of four."
const third_sentence = "The drivers are kind, though, and they wait for you when you run."

fn open_on_phone() -> BrowserTab {
  tab = open_blank_tab()
  tab.add_touch_screen()
  tab.resize(390, 700)
  tab.visit("/")
  tab.type("Paste the answers", "{first_sentence} {second_sentence} {third_sentence}\nFine")
  tab.click("Start reading")
  tab
}

// The first answer has been read, and waits for this new theme.
fn look_back(tab: BrowserTab) {
  tab.click("Done, next answer")
  tab.type("Invent or find a theme", "Late mornings")
  tab.click("Add it without tagging anything")
  go_to(tab, "Look back")
}

fn swipe(tab: BrowserTab, from: Str, across: F64, down: F64) {
  tab.finger_down(word(from), 8.0, 8.0)
  tab.finger_move(word(from), 8.0 + across, 8.0 + down)
  tab.finger_up()
}

test "a swipe that scrolls leaves the passage as it was, on Read and on Look back" {
  set_time_limit(120s)
  (tab, distance) = (open_on_phone(), each(40.0, 280.0))
  tab.tap(word("fares"))
  swipe(tab, "drivers", 0.0, -distance)
  invent(tab, "Fares")
  expect tab.texts(css(".tags q")) == [second_sentence]
  look_back(tab)
  swipe(tab, "drivers", 0.0, -distance)
  tab.click("Yes")
  expect tab.texts(css("blockquote")) == [first_sentence]
}
