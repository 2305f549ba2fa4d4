import ../fixtures { small_study }
import ../groups { Group }

expect file_name(small_study(), Scope { question: "" }, "report.txt")
  == "Buses (No question) report.txt"

test "a file's name fits on a device, and keeps its short parts whole" {
  long = "é".repeat(300)
  scope = Scope {
    question: "Why {long}",
    groups: [Group { column: "Where {long}", value: "Town" }],
  }

  name = file_name(small_study(), scope, "comparison.csv", by: :column("Age {long}"))
  expect 200 < name.size <= 230
  expect name.replace("é", "") == "Buses (Why …, Where … Town, by Age …) comparison.csv"
}

test "a file's name fits and keeps its ending, whatever the title and however many groups are chosen" {
  (letters, count) = (each(0, 108, 109, 300), each(0, 1, 22, 23, 24, 40))
  groups = List.filled_by(count, at => Group { column: "Q{at}", value: "Yes" })
  name = file_name(Study("ж".repeat(letters)), Scope { groups }, "project.json")
  expect name.size <= 230 and name.ends_with("project.json")
  if count == 0 { expect name.contains("…") == (letters > 108) }
}
