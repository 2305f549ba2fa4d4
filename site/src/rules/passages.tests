import ./fixtures { span_of }

fn token_texts(text: Str) -> List<Str> { tokens(text).map(token => token.span.text_in(text)) }

fn sentence_texts(text: Str) -> List<Str> { sentences(text).map(span => span.text_in(text)) }

expect token_texts("It’s  'late'") == ["It’s", "  ", "'", "late", "'"]
expect token_texts("cafe\u{301}👍🏽太贵") == ["cafe\u{301}", "👍🏽", "太", "贵"]

expect sentence_texts(" £2.50?! “No.” “Why” not\r\nwalk ")
  == ["£2.50?!", "“No.”", "“Why” not", "walk"]

expect sentence_texts("太贵。很慢。") == ["太贵。", "很慢。"]
expect whole(" Late. Slow. ") == Span { start: 1, end: 12 }

test "the tokens spell out the text, and each can be tagged" (text: Text) {
  expect token_texts(text).join("") == text
  expect tokens(text).all(token => token.span.fits(text))
  expect sentences(text).all(span => span.fits(text))
}

test "the keys only ever select something that can be tagged" (text: Text, moves: List<Move>) {
  var selection: Span? = none
  for move in moves {
    selection = moved(text, selection, move)
    if selection is some(span) { expect span.fits(text) }
  }
}

fn after(selected: Str, move: Move) -> Text? {
  text = "Very late. Far too dear."
  span = try moved(text, span_of(text, selected), move)
  span.text_in(text)
}

expect after("late", :next_sentence) == "Far too dear."
expect after("Far too", :previous_sentence) == "Very late."
expect after("too", :start_earlier) == "Far too"
expect after("Far too", :start_later) == "too"
expect after("Far too", :end_earlier) == "Far"
expect after("too", :end_later) == "too dear"
expect after("too", :end_earlier) == "too"
