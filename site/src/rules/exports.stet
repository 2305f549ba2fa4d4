// The files that findings leave in.
import csv
import ./answer { Answer, Respondent, Tag, ThemeId }
import ./comparison { Basis, Comparison }
import ./curve { Curve }
import ./groups { not_given }
import ./quotations { Quotation, quotations_for }
import ./scope { Scope, is_in_view, question_label }
import ./study { Study }
import ./tally { Standing, everyone, ranked, standings }

// Without this, Excel takes a file for an older encoding and garbles its accents.
const byte_order_mark = "\u{feff}"

// A device allows 255 bytes, and the browser adds a few. A download with a longer name is lost.
const longest_file_name = 230

fn with_choices(title: Str, labels: [Text]) -> Text {
  if labels.is_empty() { title } else { "{title} ({labels.join(", ")})" }
}

// It says what was chosen. If that won't fit, the longest parts are cut short.
pub fn file_name(study: Study, scope: Scope, ending: Str, by: Basis? = none) -> Text {
  require ending.size <= longest_file_name
  claim result.size <= longest_file_name

  for longest in reverse 0..=longest_file_name {
    var labels = scope.groups.map(it => "{cut(it.column, longest)} {cut(it.value, longest)}")
    if scope.question is some(asked) { labels.insert(0, cut(question_label(asked), longest)) }
    if by is some(basis) { labels.push("by {cut(basis.label(), longest)}") }
    name = "{with_choices(cut(study.title, longest), labels)} {ending}"
    if name.size <= longest_file_name { return name.trim() }
  }

  // So many groups were chosen that there's no room even for the commas between them.
  ending
}

fn cut(text: Str, longest: Int) -> Text {
  if text.size <= longest { text } else { "{text.first_bytes(longest)}…" }
}

// The report is plain text, which has nothing to escape.
pub fn report(study: Study, scope: Scope = Scope {}) -> Text {
  answers = scope.answers(study)
  (read, people) = (answers.count(answer => answer.is_read()), everyone(answers).size)
  var text = """
    {with_choices(study.title, scope.labels())}
    {read} of {answers.size} answers read, from {people.with_noun("respondent", "respondents")}.
    {if scope.is_whole() { "" } else { "In the whole study: " }}{Curve(study).summary()}

    """
  for theme in ranked(standings(study, answers)) {
    text.add(report_heading(theme, people))
    for quotation in quotations_for(answers, theme.id) {
      text.add("\n“{quotation.text}” ({quotation.respondent.label()})\n")
    }
  }

  text
}

fn report_heading(theme: Standing, people: Int) -> Text {
  (name, counted) = (theme.wording.name, theme.tally)
  note = if theme.wording.note.is_empty() { "" } else { "{theme.wording.note}\n" }
  count = "{counted.respondents} of {people} ({counted.share(people)}). {counted.status()}."
  "\n\n{name}\n{"-".repeat(name.char_count())}\n{note}Respondents: {count}\n"
}

// Whether the row has just the tagged bytes, beside their theme, their author and the question.
spec fn is_row_for(row: [Text], study: Study, answer: Answer, tag: Tag) -> Bool {
  [theme, respondent, question, words] = row else return false
  theme == study.themes.get(tag.theme)?.wording.name
    and respondent == answer.respondent.label()
    and question == answer.question
    and tag.span.fits(answer.text)
    and words == answer.text[tag.span.start..tag.span.end]
}

pub fn quotation_rows(study: Study, scope: Scope) -> List<List<Text>> {
  // Every tagged passage in view has a row, and there are no others.
  claim every answer in study.answers {
    if is_in_view(answer, scope, study) {
      every tag in answer.tags {
        any row in result { is_row_for(row, study, answer, tag) }
      }
    }
  }

  claim every row in result {
    any answer in study.answers {
      is_in_view(answer, scope, study)
        and any tag in answer.tags { is_row_for(row, study, answer, tag) }
    }
  }

  rows_of(study, scope.answers(study))
}

fn rows_of(study: Study, answers: [Answer]) -> List<List<Text>> {
  claim every id, _ in study.themes { has_passages(result, study, answers, id) }
  claim every row in result { is_tagged_row(row, study, answers) }

  themes = ranked(standings(study, answers))
  var rows = List<List<Text>>()
  for done, theme in themes {
    invariant every earlier in themes[..done] { has_passages(rows, study, answers, earlier.id) }
    invariant every row in rows { is_tagged_row(row, study, answers) }

    rows.append(theme_rows(study, answers, theme))
  }

  rows
}

spec fn is_tagged_row(row: [Text], study: Study, answers: [Answer]) -> Bool {
  any answer in answers {
    any tag in answer.tags { is_row_for(row, study, answer, tag) }
  }
}

spec fn has_passages(rows: [List<Text>], study: Study, answers: [Answer], theme: ThemeId) -> Bool {
  every answer in answers {
    every tag in answer.tags {
      tag.theme != theme or any row in rows { is_row_for(row, study, answer, tag) }
    }
  }
}

fn theme_rows(study: Study, answers: [Answer], theme: Standing) -> List<List<Text>> {
  proved require study.themes.get(theme.id)?.wording == theme.wording
  claim has_passages(result, study, answers, theme.id)
  claim every row in result { is_tagged_row(row, study, answers) }

  quotations_for(answers, theme.id).map(it => quotation_row(answers, theme, it))
}

fn quotation_row(answers: [Answer], theme: Standing, quotation: Quotation) -> List<Text> {
  question = answers[quotation.at].question
  [theme.wording.name, quotation.respondent.label(), question, quotation.text]
}

// The usual guard against formulas puts an apostrophe in the cell, which would alter a quotation.
// So the cells are written exactly, and the page asks first if `needs_formula_warning`.
pub fn quotations_csv(study: Study, scope: Scope = Scope {}) -> Text {
  claim csv.rows(result, ',')[1..] == quotation_rows(study, scope)

  header: List<Text> = ["Theme", "Respondent", "Question", "Quotation"]
  exact_csv([header] + quotation_rows(study, scope))
}

fn exact_csv(rows: [List<Text>]) -> Text {
  proved require every row in rows { row.size > 0 }
  claim csv.rows(result, ',') == rows

  var sheet = csv.Writer.for_programs(',')
  for at, row in rows {
    invariant csv.is_written_table(sheet.pending_text(), rows[..at], ',', false)

    spec before = sheet
    sheet.write_row(row)
    proof csv.written_table_grows(sheet.pending_text(), before.pending_text(), rows, at, before)
  }

  text = sheet.take_text()
  proof csv.written_table_reads_back(text, rows, ',', false)
  "{byte_order_mark}{text}"
}

pub fn needs_formula_warning(study: Study, scope: Scope = Scope {}) -> Bool {
  claim result == any row in quotation_rows(study, scope) {
    any cell in row { may_be_run(cell) }
  }

  quotation_rows(study, scope).any(row => row.any(cell => looks_like_formula(cell)))
}

// A spreadsheet that's set to another separator doesn't see the quotes round a cell, and may begin
// a new one inside it.
spec fn may_be_run(cell: Str) -> Bool {
  any part in cell.split_in(ascii_set(",;\t\r\n\"")) {
    any sign in ["=", "+", "-", "@", "＝", "＋", "－", "＠"] { part.trim_start().starts_with(sign) }
  }
}

fn looks_like_formula(cell: Str) -> Bool {
  claim result == may_be_run(cell)

  signs = ["=", "+", "-", "@", "＝", "＋", "－", "＠"]
  parts = cell.split_in(ascii_set(",;\t\r\n\""))
  parts.any(part => signs.any(sign => part.trim_start().starts_with(sign)))
}

pub fn counts_csv(study: Study, scope: Scope = Scope {}) -> Text {
  answers = scope.answers(study)
  people = everyone(answers).size
  var sheet = csv.Writer.for_people(',')
  sheet.write_row(["Theme", "Respondents", "Out of", "Status", "What belongs in it"])
  for it in ranked(standings(study, answers)) {
    sheet.write_row([
      it.wording.name,
      "{it.tally.respondents}",
      "{people}",
      it.tally.status(),
      it.wording.note,
    ])
  }

  "{byte_order_mark}{sheet.take_text()}"
}

// A row for each cell, in the order that the table is read.
pub fn comparison_csv(compared: Comparison) -> Text {
  var sheet = csv.Writer.for_people(',')
  sheet.write_row(["Theme", "Group", "Respondents", "Out of", "Status"])
  for rank, theme in compared.themes {
    for part in compared.parts {
      counted = part.tallies[rank]
      sheet.write_row([
        theme.wording.name,
        part.label,
        "{counted.respondents}",
        "{part.base}",
        counted.status(),
      ])
    }
  }

  "{byte_order_mark}{sheet.take_text()}"
}

// A row for each respondent and a column for each theme, to join to the rest of the survey.
pub fn matrix_csv(study: Study, scope: Scope = Scope {}) -> Text {
  var by_person = Map<Respondent, List<Answer>>()
  for answer in scope.answers(study) { by_person.get_or_insert(answer.respondent, []).push(answer) }

  var sheet = csv.Writer.for_people(',')
  sheet.write_row(
    ["Respondent"] + study.columns.keys() + study.themes.map((_, theme) => theme.wording.name)
  )
  for person, answers in by_person {
    values = study.columns.keys().map(column => value_cell(study.value_of(person, column)))
    sheet.write_row(
      [person.label()] + values + study.themes.map((id, _) => matrix_cell(answers, id))
    )
  }

  "{byte_order_mark}{sheet.take_text()}"
}

fn value_cell(value: Str) -> Text {
  if value == not_given { "" } else { value }
}

// A 0 says that they didn't raise it, so the cell stays blank until that's known.
fn matrix_cell(answers: [Answer], theme: ThemeId) -> Text {
  claim (result == "1") == any answer in answers { answer.mentions(theme) }
  claim (result == "0")
    == every answer in answers { answer.checked.has(theme) and not answer.mentions(theme) }

  if answers.any(answer => answer.mentions(theme)) { return "1" }
  if answers.all(answer => answer.is_considered(theme)) { "0" } else { "" }
}
