const first = Span { start: 0, end: 3 }
const second = Span { start: 4, end: 7 }
const third = Span { start: 8, end: 13 }

test "a drag runs from its first word, or the selection that it extends, to its latest" {
  (anchor, start) = each((none, 4), (some(first), 0))
  gesture = Gesture.finger_down(Drag { anchor }).reaching(second).reaching(first).reaching(third)
  expect gesture.touched() == Span { start, end: 13 }
}

test "a mouse touches no words, and a gesture that has ended reaches no more" {
  expect Gesture.mouse_down(Drag { anchor: none }).reaching(first).touched() is none
  expect Gesture.ended(first).reaching(third).touched() == first
}
