// Every file that the page gives her.
import widgets/dialog
import ./narrowing
import ./rules/comparison { Basis }
import ./rules/exporting/file_names { file_name }
import ./rules/exporting/formulas { needs_formula_warning }
import ./rules/exporting/quotations_file { quotations_csv }
import ./rules/exporting/report { report }
import ./rules/exporting/tables { comparison_csv, counts_csv, matrix_csv }
import ./rules/project { write_project }
import ./rules/scope { Scope }
import ./session

// The files of findings, which cover just what's in view.
pub table Export | label: Str                      | ending: Str {
  report         | "Report with quotations (text)" | "report.txt"
  quotations     | "Quotations (CSV)"              | "quotations.csv"
  counts         | "Theme counts (CSV)"            | "counts.csv"
  respondents    | "Respondents by theme (CSV)"    | "respondents.csv"
  comparison     | "Comparison (CSV)"              | "comparison.csv"
}

pub action save_export(kind: Export) {
  skip if running

  if kind == :quotations and needs_formula_warning(session.study, scope: narrowing.scope) {
    if not await accepts_formulas() { return }
  }

  // Another tab can empty the view while the menu or the warning is open.
  if narrowing.answers.is_empty() { return }
  text = match kind {
    :report => report(session.study, scope: narrowing.scope)
    :quotations => quotations_csv(session.study, scope: narrowing.scope)
    :counts => counts_csv(session.study, scope: narrowing.scope)
    :respondents => matrix_csv(session.study, scope: narrowing.scope)
    :comparison => comparison_csv(narrowing.compared else return)
  }

  by = if kind == :comparison { narrowing.basis } else { none }
  download(kind.ending, text, scope: narrowing.scope, by: by)
}

fn accepts_formulas() -> Bool {
  detail = "They have =, +, - or @ where a formula could start, and are exported exactly as written. A spreadsheet could run them, so import the file with its columns set to Text, and don't open it directly."
  await dialog.confirm("Some cells look like formulas", detail: detail, accept: "Download")
}

pub fn save_project() { download("project.json", write_project(session.study)) }

// What the browser has stored, if that couldn't be opened.
pub fn save_damaged_study() {
  download("damaged study.json", session.stored_text() else return)
}

// The one way out for a file. Its name has the study's title, then what was chosen, then `ending`.
fn download(ending: Str, text: Str, scope: Scope = Scope {}, by: Basis? = none) {
  name = file_name(session.study, scope, ending, by: by)
  Files.download(Files.from_bytes(name, "application/octet-stream", text))
}
