// What a mouse or a finger is doing to an answer's words.
import ./answer { Span }
import ./passages { joined }

// The words from `anchor` to the last one reached. There are none while it's been on just a space.
pub data Drag { anchor: Span?, words: Span? = none }

pub type Gesture =
  // A mouse selects as it goes.
  | mouse_down(Drag)

  // A finger may be scrolling the page, or stopping it, so it selects nothing yet.
  | finger_down(Drag)

  // Once it has slid sideways, its words are drawn as selected, and will be if it's lifted.
  | finger_sliding(Drag)

  // Nothing is pressed. The browser may still call a touch a click, so a finger's words are kept.
  | ended(touched: Span?)

pub fn Gesture.reaching(self, word: Span) -> Gesture {
  match self {
    :mouse_down(drag) => :mouse_down(drag.reaching(word))
    :finger_down(drag) => :finger_down(drag.reaching(word))
    :finger_sliding(drag) => :finger_sliding(drag.reaching(word))
    :ended(_) => self
  }
}

fn Drag.reaching(self, word: Span) -> Drag {
  anchor = @anchor else word
  Drag { anchor, words: joined(anchor, word) }
}

// The words that a finger has been on.
pub fn Gesture.touched(self) -> Span? {
  match self {
    :mouse_down(_) => none
    :finger_down(drag) | :finger_sliding(drag) => drag.words
    :ended(touched) => touched
  }
}
