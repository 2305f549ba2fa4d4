// Choosing a passage with a finger, on a phone.
import test_tabs { BrowserTab, css, open_blank_tab }
import ./steps { go_to, invent, open_sample, selected, word }

with test_tabs

const first_sentence = "The buses are always late in the morning."
const second_sentence = "The fares are far too dear for a family of four."
const third_sentence = "The drivers are kind, though, and they wait for you when you run."

fn open_on_phone() -> BrowserTab {
  tab = open_blank_tab()
  tab.add_touch_screen()
  tab.resize(390, 700)
  tab.visit("/")
  tab.type("Paste the answers", "{first_sentence} {second_sentence} {third_sentence}\nFine")
  tab.click("Start reading")
  tab
}

// The first answer has been read, and waits for this new theme.
fn look_back(tab: BrowserTab) {
  tab.click("Done, next answer")
  tab.type("Invent or find a theme", "Late mornings")
  tab.click("Add it without tagging anything")
  go_to(tab, "Look back")
}

fn swipe(tab: BrowserTab, from: Str, across: F64, down: F64) {
  tab.finger_down(word(from), 8.0, 8.0)
  tab.finger_move(word(from), 8.0 + across, 8.0 + down)
  tab.finger_up()
}

test "a swipe that scrolls leaves the passage as it was, on Read and on Look back" {
  set_time_limit(120s)
  (tab, distance) = (open_on_phone(), each(40.0, 280.0))
  tab.tap(word("fares"))
  swipe(tab, "drivers", 0.0, -distance)
  invent(tab, "Fares")
  expect tab.texts(css(".tags q")) == [second_sentence]
  look_back(tab)
  swipe(tab, "drivers", 0.0, -distance)
  tab.click("Yes")
  expect tab.texts(css("blockquote")) == [first_sentence]
}

type Gesture =
  | up
  | down
  | slanting
  | pinch
  | two_fingers_up
  | resting
  | interrupted
  | interrupted_drag

fn make(tab: BrowserTab, gesture: Gesture, from: Str) {
  match gesture {
    :up => swipe(tab, from, 0.0, -60.0)
    :down => swipe(tab, from, 0.0, 60.0)
    :slanting => swipe(tab, from, 30.0, -70.0)
    :pinch | :two_fingers_up => {
      tab.finger_down(word(from), 8.0, 8.0)
      tab.finger_down(word("family"), 8.0, 8.0, finger: 2)
      tab.finger_move(word(from), 8.0, -50.0)
      tab.finger_move(word("family"), 8.0, if gesture == :pinch { 60.0 } else { -50.0 }, finger: 2)
      for finger in [1, 2] { tab.finger_up(finger: finger) }
    }

    // Like a finger that stops a page from coasting, these are neither canceled nor a click.
    :resting => {
      for finger in [1, 2] {
        tab.finger_down(word(from), 8.0 * F64(finger), 8.0, finger: finger)
      }

      for finger in [1, 2] { tab.finger_up(finger: finger) }
    }
    :interrupted | :interrupted_drag => {
      tab.finger_down(word(from), 8.0, 8.0)
      if gesture == :interrupted_drag { tab.finger_move(word(from), 90.0, 8.0) }
      tab.cancel_touch()
    }
  }
}

// What's selected, and the words that are drawn as the passage.
fn passage(tab: BrowserTab) -> (Text, List<Text>) {
  (selected(tab), tab.texts(css("#answer :is(.selected, .offered)")))
}

test "no touch that the browser takes over changes the passage, whatever it was" {
  set_time_limit(120s)
  tab = open_on_phone()
  if each("Read", "Look back") == "Look back" { look_back(tab) }
  if each("nothing", "a sentence") == "a sentence" { tab.tap(word("fares")) }
  before = passage(tab)
  for gesture in Gesture.all {
    for from in ["buses", "drivers"] {
      make(tab, gesture, from)
      expect (gesture, passage(tab)) == (gesture, before)
    }
  }
}

test "a tap and a sideways drag still select, even after a swipe" {
  set_time_limit(120s)
  tab = open_on_phone()
  swipe(tab, "drivers", 0.0, -60.0)
  tab.tap(word("kind"))
  expect selected(tab) == third_sentence
  tab.finger_down(word("buses"), 8.0, 8.0)
  tab.finger_move(word("always"), 8.0, 8.0)
  tab.finger_up()
  expect selected(tab) == "buses are always"
  swipe(tab, "drivers", 0.0, -60.0)
  expect selected(tab) == "buses are always"
}

test "a finger selects by dragging, and an interrupted drag leaves that as it was" {
  tab = open_sample()
  tab.finger_down(word("feel"), 4.0, 8.0)
  tab.finger_move(word("deck"), 8.0, 8.0)
  expect tab.texts(css("#answer .selected")).join("") == "feelsafeonthetopdeck"
  tab.finger_up()
  tab.finger_down(word("safe"), 4.0, 8.0)
  tab.finger_move(word("top"), 8.0, 8.0)
  tab.cancel_touch()
  tab.hover(word("sister"))
  expect selected(tab) == "feel safe on the top deck"
}
