import ../fixtures { small_study }

test "the report has each count, whether it's complete, and the quotations" {
  expect report(small_study()).lines().filter(line => not line.is_empty()) == [
    "Buses",
    "4 of 4 answers read, from 3 respondents.",
    "2 new themes in the last 4 answers.",
    "Delays",
    "------",
    "Respondents: 2 of 3 (67%+). Incomplete, 1 to consider.",
    "“Late” (Bo)",
    "“late” (Cy)",
    "“Slow” (Cy)",
    "Cost",
    "----",
    "Respondents: 1 of 3 (33%). Complete.",
    "“Dear” (Ann)",
  ]
}
