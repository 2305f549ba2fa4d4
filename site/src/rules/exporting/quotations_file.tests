import ../answer { Span }
import ../fixtures { invent, study_of }
import ./report { report }

fn expect_exact(before: Str, passage: Str, after: Str) {
  var study = study_of([("Ann", "{before}{passage}{after}")])
  theme = invent(edit study, "Theme")
  study.tag(0, Tag { theme, span: Span { start: before.size, end: before.size + passage.size } })
  quoted = csv.rows(quotations_csv(study), ',')[1..].map(row => row[3])
  if passage.is_empty() {
    expect quoted.is_empty()
  } else {
    expect quoted == [passage]
    expect report(study).ends_with("“{passage}” (Ann)\n")
  }
}

test "any passage is exported character for character" (before: Text, passage: Text, after: Text) {
  expect_exact(before, passage, after)
}

test "a passage that a file format would like to tidy is exported character for character" {
  expect_exact(
    "é",
    each("=1+1", "- no", " a  b\t", "a\r\nb\rc\n", `"a", 'b' <&> \`, "e\u{301}👍🏽", "\u{feff}a"),
    "!",
  )
}
