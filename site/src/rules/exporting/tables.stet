// The three tables that have no quotations, and so can be guarded against formulas.
import ../answer { Answer, Respondent, ThemeId }
import ../comparison { Comparison }
import ../groups { not_given }
import ../scope { Scope }
import ../study { Study }
import ../tally { everyone, ranked, standings }
import ./csv_files { guarded_csv }

pub fn counts_csv(study: Study, scope: Scope = Scope {}) -> Text {
  answers = scope.answers(study)
  people = everyone(answers).size
  var rows: List<List<Text>> = [["Theme", "Respondents", "Out of", "Status", "What belongs in it"]]
  for it in ranked(standings(study, answers)) {
    (wording, counted) = (it.wording, it.tally)
    rows.push([wording.name, "{counted.respondents}", "{people}", counted.status(), wording.note])
  }

  guarded_csv(rows)
}

// A row for each cell, in the order that the table is read.
pub fn comparison_csv(compared: Comparison) -> Text {
  var rows: List<List<Text>> = [["Theme", "Group", "Respondents", "Out of", "Status"]]
  for rank, theme in compared.themes {
    for part in compared.parts {
      (name, counted) = (theme.wording.name, part.tallies[rank])
      rows.push([name, part.label, "{counted.respondents}", "{part.base}", counted.status()])
    }
  }

  guarded_csv(rows)
}

// A row for each respondent and a column for each theme, to join to the rest of the survey.
pub fn matrix_csv(study: Study, scope: Scope = Scope {}) -> Text {
  var by_person = Map<Respondent, List<Answer>>()
  for answer in scope.answers(study) { by_person.get_or_insert(answer.respondent, []).push(answer) }

  columns = study.columns.keys()
  names = study.themes.map((_, theme) => theme.wording.name)
  var rows: List<List<Text>> = [["Respondent"] + columns + names]
  for person, answers in by_person {
    values = columns.map(column => value_cell(study.value_of(person, column)))
    rows.push([person.label()] + values + study.themes.map((id, _) => matrix_cell(answers, id)))
  }

  guarded_csv(rows)
}

fn value_cell(value: Str) -> Text {
  if value == not_given { "" } else { value }
}

// A 0 says that they didn't raise it, so the cell stays blank until that's known.
fn matrix_cell(answers: [Answer], theme: ThemeId) -> Text {
  claim (result == "1") == any answer in answers { answer.mentions(theme) }
  claim (result == "0")
    == every answer in answers { answer.checked.has(theme) and not answer.mentions(theme) }

  if answers.any(answer => answer.mentions(theme)) { return "1" }
  if answers.all(answer => answer.is_considered(theme)) { "0" } else { "" }
}
