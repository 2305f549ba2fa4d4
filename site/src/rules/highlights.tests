import ./fixtures { span_of }

test "tags that overlap get different lanes, and a free lane is used again" {
  tags =
    ["a b", "b c", "c"].map(passage => Tag { theme: ThemeId(0), span: span_of("a b c", passage) })
  lanes = pieces("a b c", tags).map(piece => piece.underlines.map(it => "{it.lane}").join(""))
  expect lanes == ["0", "0", "01", "1", "10"]
}
