const cost = ThemeId(0)
const delays = ThemeId(1)

fn cafe() -> Answer { Answer(:named("Ann"), "Café prices") }

fn tag_at(start: Size, end: Size) -> Tag { Tag { theme: cost, span: Span { start, end } } }

test "an answer waits only for themes that came after it was read" {
  var answer = cafe()
  expect not answer.is_waiting(delays)
  answer.finish(1, [cost])
  expect answer.is_considered(cost) and answer.is_waiting(delays)
  answer.finish(2, [cost, delays])
  expect answer.turn == 1 and answer.is_waiting(delays)
  answer.rule_out(delays)
  expect answer.is_considered(delays) and not answer.mentions(delays)
}

test "a tag that's empty, too long, repeated or inside a character is left out" {
  var answer = cafe()
  for tag in [tag_at(2, 2), tag_at(0, 13), tag_at(0, 4), tag_at(0, 5), tag_at(0, 5)] {
    answer.tag(tag)
  }

  expect answer.tags == [tag_at(0, 5)]
}

test "removing a tag is a no only once the answer has been read" (is_read: Bool) {
  var answer = cafe()
  if is_read { answer.finish(1, []) }
  answer.tag(tag_at(0, 5))
  answer.untag(tag_at(0, 5))
  expect answer.is_considered(cost) == is_read
}
