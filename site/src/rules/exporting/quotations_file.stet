// The table of quotations, which has to match the answers character for character.
import csv
import ../answer { Answer, Tag, ThemeId }
import ../quotations { Quotation, quotations_for }
import ../scope { Scope, is_in_view }
import ../study { Study }
import ../tally { Standing, ranked, standings }
import ./csv_files { exact_csv }

// The usual guard against formulas puts an apostrophe in the cell, which would alter a quotation.
// So the cells are written exactly, and the page asks first if `needs_formula_warning`.
pub fn quotations_csv(study: Study, scope: Scope = Scope {}) -> Text {
  claim csv.rows(result, ',')[1..] == quotation_rows(study, scope)

  header: List<Text> = ["Theme", "Respondent", "Question", "Quotation"]
  exact_csv([header] + quotation_rows(study, scope))
}

// Whether the row has just the tagged bytes, beside their theme, their author and the question.
spec fn is_row_for(row: [Text], study: Study, answer: Answer, tag: Tag) -> Bool {
  [theme, respondent, question, words] = row else return false
  theme == study.themes.get(tag.theme)?.wording.name
    and respondent == answer.respondent.label()
    and question == answer.question
    and tag.span.fits(answer.text)
    and words == answer.text[tag.span.start..tag.span.end]
}

pub fn quotation_rows(study: Study, scope: Scope) -> List<List<Text>> {
  // Every tagged passage in view has a row, and there are no others.
  claim every answer in study.answers {
    if is_in_view(answer, scope, study) {
      every tag in answer.tags {
        any row in result { is_row_for(row, study, answer, tag) }
      }
    }
  }

  claim every row in result {
    any answer in study.answers {
      is_in_view(answer, scope, study)
        and any tag in answer.tags { is_row_for(row, study, answer, tag) }
    }
  }

  rows_of(study, scope.answers(study))
}

fn rows_of(study: Study, answers: [Answer]) -> List<List<Text>> {
  claim every id, _ in study.themes { has_passages(result, study, answers, id) }
  claim every row in result { is_tagged_row(row, study, answers) }

  themes = ranked(standings(study, answers))
  var rows = List<List<Text>>()
  for done, theme in themes {
    invariant every earlier in themes[..done] { has_passages(rows, study, answers, earlier.id) }
    invariant every row in rows { is_tagged_row(row, study, answers) }

    rows.append(theme_rows(study, answers, theme))
  }

  rows
}

spec fn is_tagged_row(row: [Text], study: Study, answers: [Answer]) -> Bool {
  any answer in answers {
    any tag in answer.tags { is_row_for(row, study, answer, tag) }
  }
}

spec fn has_passages(rows: [List<Text>], study: Study, answers: [Answer], theme: ThemeId) -> Bool {
  every answer in answers {
    every tag in answer.tags {
      tag.theme != theme or any row in rows { is_row_for(row, study, answer, tag) }
    }
  }
}

fn theme_rows(study: Study, answers: [Answer], theme: Standing) -> List<List<Text>> {
  proved require study.themes.get(theme.id)?.wording == theme.wording
  claim has_passages(result, study, answers, theme.id)
  claim every row in result { is_tagged_row(row, study, answers) }

  quotations_for(answers, theme.id).map(it => quotation_row(answers, theme, it))
}

fn quotation_row(answers: [Answer], theme: Standing, quotation: Quotation) -> List<Text> {
  question = answers[quotation.at].question
  [theme.wording.name, quotation.respondent.label(), question, quotation.text]
}
