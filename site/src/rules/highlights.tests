import ./fixtures { span_of }

test "tags that overlap get different lanes, and a free lane is used again" {
  var answer = Answer(:numbered(1), "a b c")
  for id, passage in ["a b", "b c", "c"] {
    answer.tag(Tag { theme: ThemeId(id), span: span_of("a b c", passage) })
  }

  lanes = pieces(answer).map(piece => piece.underlines.map(it => "{it.lane}").join(""))
  expect lanes == ["0", "0", "01", "1", "10"]
}
