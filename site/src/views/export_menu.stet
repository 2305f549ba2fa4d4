import browser
import icons { Icon }
import widgets/dialog
import widgets/menus { Menu, MenuItem }
import ../narrowing
import ../rules/comparison { Basis }
import ../rules/exporting/file_names { file_name }
import ../rules/exporting/formulas { needs_formula_warning }
import ../rules/exporting/quotations_file { quotations_csv }
import ../rules/exporting/report { report }
import ../rules/exporting/tables { comparison_csv, counts_csv, matrix_csv }
import ../rules/scope { Scope }
import ../session

pub view ExportMenu() {
  <Menu class="primary end" disabled={session.standings.is_empty() or narrowing.answers.is_empty()}>
    view label() { <Icon name={icons.download}/>"Export" }
    <MenuItem
      on.click={export_view("report.txt", report(session.study, scope: narrowing.scope))}
    >
      "Report with quotations (text)"
    </MenuItem>
    <MenuItem on.click={export_quotations()}>"Quotations (CSV)"</MenuItem>
    <MenuItem
      on.click={export_view(
        "counts.csv",
        counts_csv(session.study, scope: narrowing.scope),
      )}
    >
      "Theme counts (CSV)"
    </MenuItem>
    <MenuItem
      on.click={export_view(
        "respondents.csv",
        matrix_csv(session.study, scope: narrowing.scope),
      )}
    >
      "Respondents by theme (CSV)"
    </MenuItem>
    <MenuItem disabled={narrowing.basis is none} on.click={export_comparison()}>
      "Comparison (CSV)"
    </MenuItem>
  </Menu>
}

// For a file that covers the whole study, whatever is in view.
pub fn download(ending: Str, text: Str) {
  save_as(file_name(session.study, Scope {}, ending), text)
}

fn save_as(name: Str, text: Str) {
  Files.download(Files.from_bytes(name, "application/octet-stream", text))
}

// Another tab can empty the view while the menu or the warning of formulas is open.
fn export_view(ending: Str, text: Str, by: Basis? = none) {
  if narrowing.answers.is_empty() { return }
  save_as(file_name(session.study, narrowing.scope, ending, by: by), text)
}

fn export_comparison() {
  compared = narrowing.compared else return
  export_view("comparison.csv", comparison_csv(compared), by: narrowing.basis)
}

action export_quotations() {
  skip if running

  if needs_formula_warning(session.study, scope: narrowing.scope) {
    detail = "They have =, +, - or @ where a formula could start, and are exported exactly as written. A spreadsheet could run them, so import the file with its columns set to Text, and don't open it directly."
    if not await dialog.confirm(
      "Some cells look like formulas",
      detail: detail,
      accept: "Download",
    ) {
      return
    }
  }

  export_view("quotations.csv", quotations_csv(session.study, scope: narrowing.scope))
}
