import ./answer { Span, Tag }
import ./fixtures { invent, study_of, values_in }
import ./groups { Value }
import ./study { Entry }

fn labels(study: Study, scope: Scope, basis: Basis) -> List<Text> {
  compare(study, scope, basis).parts.map(part => part.label)
}

test "values are sorted as text, and digits as numbers, with Not given last" {
  cells = [("A", "town"), ("B", ""), ("C", "9"), ("D", "Village"), ("E", "10"), ("F", "All")]
  var study = study_of(cells.map(((name, _)) => (name, "Late")))
  study.add_values(values_in("Area", cells))
  expect labels(study, Scope {}, :column("Area"))
    == ["All", "9", "10", "Area: All", "Village", "town", "Not given"]
}

test "a question that's called All is told from the total" {
  var study = Study()
  study.add_answers([Entry { respondent: :named("A"), question: "All", text: "Late" }])
  expect labels(study, Scope {}, :question) == ["All", "Question: All"]
}

fn as_sorted(cells: [Str]) -> List<Text> {
  var study = study_of(cells.map(cell => (cell, "Late")))
  study.add_values(values_in("Area", cells.map(cell => (cell, cell))))
  labels(study, Scope {}, :column("Area"))[1..]
}

test "a run of digits is a number wherever it is, and the rest go by their characters" {
  in_order: List<Str> = each(
    ["0", "00", "007", "07", "7", "10"],
    ["1a", "01b", "2"],
    ["1.5", "1.25", "2-9", "2-10", "10-2"],
    ["#9", "-1", "9", "10", "<5", "A", "A 3", "A2", "A10", "AB", "a1", "é"],
    ["99999999999999999999", "100000000000000000000"],
    ["10", "Z", "２０代", "１００代"],
  )
  expect as_sorted(in_order.reversed()) == in_order.map(cell => cell.text())
}

test "numbers come in the order of their values" (numbers: Set<u32>) {
  cells = numbers.keys().map(number => "Zone {number}b")
  expect as_sorted(cells.map(cell => cell[..]))
    == numbers.keys().sorted().map(number => "Zone {number}b")
}

test "questions stay in the study's order, whatever is in view" {
  var study = Study()
  asked = [("A", "Why"), ("A", "Else"), ("B", ""), ("B", "Why")]
  study.add_answers(asked.map(((name, question)) => Entry {
    respondent: :named(name),
    question,
    text: "Late",
  }))

  study.add_values(values_in("Area", [("B", "Town")]))
  town = Scope { groups: [Group { column: "Area", value: "Town" }] }
  expect labels(study, Scope {}, :question) == ["All", "Why", "Else", "No question"]
  expect labels(study, town, :question) == ["All", "Why", "No question"]
}

expect [29, 30].map(base => Part { label: "", scope: Scope {}, base, tallies: [] }.has_small_base())
  == [true, false]

// The plain model has a row for each answer, and looks everything up in the person's number.
type Three = Int where 0 <= it < 3
type Person = Int where 0 <= it < 6
type Mark = unread | waiting | no | yes
data Row { person: Person, question: Three, mark: Mark }

const values = ["Town", "town", "Not given"]

fn study_from(rows: [Row], areas: [Three; 6], ages: [Three; 6]) -> Study {
  var study = Study()
  study.add_answers(rows.map(it => Entry {
    respondent: :numbered(it.person),
    question: "Q{it.question}",
    text: "Late",
  }))

  for at, row in rows {
    if row.mark != :unread { study.finish(at) }
  }

  theme = invent(edit study, "Delays")
  for at, row in rows {
    if row.mark == :no { study.rule_out(at, theme) }
    if row.mark == :yes {
      study.tag(at, Tag { theme, span: Span { start: 0, end: 4 } })
    }
  }

  for person in 0..6 {
    for (column, value) in [("Area", areas[person]), ("Age", ages[person])] {
      // Half of those who gave none left the cell blank.
      text = if value == 2 and person % 2 == 0 { "" } else { values[value] }
      study.add_values([Value { respondent: :numbered(person), column, text }])
    }
  }

  study
}

// The count, the base and the number of answers to consider.
fn by_hand(rows: [Row]) -> (Int, Int, Int) {
  people = [0, 1, 2, 3, 4, 5]
  (
    people.count(person => rows.any(it => it.person == person and it.mark == :yes)),
    people.count(person => rows.any(it => it.person == person)),
    rows.count(it => it.mark is :unread | :waiting),
  )
}

test "each cell matches a plain model, and so does the view that it leads to" (
  rows: List<Row>,
  areas: [Three; 6],
  ages: [Three; 6],
  question: Three?,
  area: Three?,
) {
  study = study_from(rows, areas, ages)
  scope = Scope {
    question: question.map(it => "Q{it}"),
    groups: if area is some(it) { [Group { column: "Area", value: values[it] }] } else { [] },
  }

  shown = rows.filter(
    it => (question is none or it.question == question)
      and (area is none or areas[it.person] == area)
  )
  for basis in [Basis.question, Basis.column("Area"), Basis.column("Age")] {
    var expected = Map<Text, (Int, Int, Int)>()
    expected["All"] = by_hand(shown)
    for key in 0..3 {
      own = shown.filter(
        it => key == match basis {
          :question => it.question
          :column(header) => if header == "Area" { areas[it.person] } else { ages[it.person] }
        }
      )
      if not own.is_empty() {
        expected[if basis == :question { "Q{key}" } else { values[key] }] = by_hand(own)
      }
    }

    parts = compare(study, scope, basis).parts
    expect parts.size == expected.size
    for part in parts {
      counted = part.tallies[0]
      expect (counted.respondents, part.base, counted.unconsidered()) == expected[part.label]
      narrowed = part.scope.answers(study)
      expect (tally(narrowed, ThemeId(0)), everyone(narrowed).size) == (counted, part.base)
    }
  }
}
