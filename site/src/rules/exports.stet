// The files that findings leave in.
import csv
import ./answer { Answer, Respondent, ThemeId }
import ./curve { Curve }
import ./quotations { Quotation, quotations_for }
import ./study { Study }
import ./tally { Standing, everyone, ranked, standings }

// Without this, Excel takes a file for an older encoding and garbles its accents.
const byte_order_mark = "\u{feff}"

// The report is plain text, which has nothing to escape.
pub fn report(study: Study) -> Text {
  people = everyone(study.answers).size
  var text = """
    {study.title}
    {study.read_count()} of {study.answers.size} answers read, from {people.with_noun("respondent", "respondents")}.
    {Curve(study).summary()}

    """
  for theme in ranked(standings(study)) {
    text.add(report_heading(theme, people))
    for quotation in quotations_for(study.answers, theme.id) {
      text.add("\n“{quotation.text}” ({quotation.respondent.label()})\n")
    }
  }

  text
}

fn report_heading(theme: Standing, people: Int) -> Text {
  (name, counted) = (theme.wording.name, theme.tally)
  note = if theme.wording.note.is_empty() { "" } else { "{theme.wording.note}\n" }
  count = "{counted.respondents} of {people} ({counted.share(people)}). {counted.status()}."
  "\n\n{name}\n{"-".repeat(name.char_count())}\n{note}Respondents: {count}\n"
}

pub fn quotation_rows(study: Study) -> List<List<Text>> {
  ranked(standings(study)).flat_map(theme => {
    quotations_for(study.answers, theme.id).map(it => quotation_row(study, theme, it))
  })
}

fn quotation_row(study: Study, theme: Standing, quotation: Quotation) -> List<Text> {
  question = study.answers[quotation.at].question
  [theme.wording.name, quotation.respondent.label(), question, quotation.text]
}

// The usual guard against formulas puts an apostrophe in the cell, which would alter a quotation.
// So the cells are written exactly, and the page warns of any that `looks_like_formula`.
pub fn quotations_csv(study: Study) -> Text {
  var text: Text = byte_order_mark
  csv.add_exact_row(edit text, ["Theme", "Respondent", "Question", "Quotation"], ',')
  for row in quotation_rows(study) { csv.add_exact_row(edit text, row, ',') }
  text
}

pub fn looks_like_formula(cell: Str) -> Bool {
  cell.trim_start().get(0) is some('=' | '+' | '-' | '@')
}

pub fn counts_csv(study: Study) -> Text {
  people = everyone(study.answers).size
  var sheet = csv.Writer.for_people(',')
  sheet.write_row(["Theme", "Respondents", "Out of", "Status", "What belongs in it"])
  for it in ranked(standings(study)) {
    sheet.write_row([
      it.wording.name,
      "{it.tally.respondents}",
      "{people}",
      it.tally.status(),
      it.wording.note,
    ])
  }

  "{byte_order_mark}{sheet.take_text()}"
}

// A row for each respondent and a column for each theme, to join to the rest of the survey.
pub fn matrix_csv(study: Study) -> Text {
  var by_person = Map<Respondent, List<Answer>>()
  for answer in study.answers { by_person.get_or_insert(answer.respondent, []).push(answer) }

  var sheet = csv.Writer.for_people(',')
  sheet.write_row(["Respondent"] + study.themes.map((_, theme) => theme.wording.name))
  for person, answers in by_person {
    sheet.write_row([person.label()] + study.themes.map((id, _) => matrix_cell(answers, id)))
  }

  "{byte_order_mark}{sheet.take_text()}"
}

// A 0 says that they didn't raise it, so the cell stays blank until that's known.
fn matrix_cell(answers: [Answer], theme: ThemeId) -> Text {
  claim (result == "1") == any answer in answers { answer.mentions(theme) }
  claim (result == "0")
    == every answer in answers { answer.checked.has(theme) and not answer.mentions(theme) }

  if answers.any(answer => answer.mentions(theme)) { return "1" }
  if answers.all(answer => answer.is_considered(theme)) { "0" } else { "" }
}
