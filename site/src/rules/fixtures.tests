// Helpers that the rules' tests share.
import ./answer { Span, Tag, ThemeId }
import ./groups { Value }
import ./importing/choices { Choices, Columns }
import ./importing/intake { intake_of_sheet }
import ./importing/offer { offered_columns }
import ./importing/sheet { Sheet }
import ./study { Entry, Study, Wording }

// For a table whose first column says who answered, and whose second is coded.
pub const id_and_answer = Columns { respondent: 0, ticks: [:unused, :coded] }

// A study of these answers, each given as its respondent and its text.
pub fn study_of(rows: [(Str, Str)]) -> Study {
  var study = Study("Buses")
  study.add_answers(rows.map(((name, text)) => Entry { respondent: :named(name), text }))
  study
}

pub fn invent(edit study: Study, name: Str) -> ThemeId { study.add_theme(Wording { name }) }

pub fn span_of(text: Str, passage: Str) -> Span {
  start = text.find_bytes(passage) else panic("the passage is in the text")
  Span { start, end: start + passage.size }
}

pub fn tag_words(edit study: Study, at: Int, theme: ThemeId, passage: Str) {
  study.tag(at, Tag { theme, span: span_of(study.answers[at].text, passage) })
}

// Cells of one column, each given as its respondent and its text.
pub fn values_in(column: Str, cells: [(Str, Str)]) -> List<Value> {
  cells.map(((name, text)) => Value { respondent: :named(name), column, text })
}

// One person has an id and one has none, and the last row has no answer.
pub const store_survey = """
  Store name,Respondent ID,Why?,Anything else?
  Quay, A1 ,"  It's ""fine"", I suppose
  but slow",More buses on a Sunday
  Quay,,Too dear for what it is,Cut the price of tickets
  Quay,,
  """

pub fn guess(sheet: Sheet) -> Columns { offered_columns(sheet, Choices {}) }

pub fn add_table(edit study: Study, sheet: Sheet, columns: Columns) {
  study.add(intake_of_sheet(sheet, columns, study).batch)
}

// All are read. Ann's answer is tagged Cost and waits for Delays, which the other three have.
pub fn small_study() -> Study {
  var study = study_of([("Ann", "Dear"), ("Bo", "Late"), ("Cy", "So late"), ("Cy", "Slow")])
  cost = invent(edit study, "Cost")
  tag_words(edit study, 0, cost, "Dear")
  study.finish(0)
  delays = invent(edit study, "Delays")
  for at in 1..4 {
    tag_words(edit study, at, delays, ["Late", "late", "Slow"][at - 1])
    study.finish(at)
  }

  study
}

// A study with one quotation, whose row has these cells.
pub fn study_quoting(cells: [Text]) -> Study {
  var study = Study()
  study.add_answers([Entry { respondent: :named(cells[1]), question: cells[2], text: cells[3] }])
  theme = invent(edit study, cells[0])
  tag_words(edit study, 0, theme, cells[3])
  study
}
