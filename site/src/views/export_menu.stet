import browser
import icons { Icon }
import widgets/dialog
import widgets/menus { Menu, MenuItem }
import ../rules/exports
import ../session

pub view ExportMenu() {
  <Menu class="primary end" disabled={session.standings.is_empty()}>
    view label() { <Icon name={icons.download}/>"Export" }
    <MenuItem on.click={download("report.txt", exports.report(session.study))}>
      "Report with quotations (text)"
    </MenuItem>
    <MenuItem on.click={export_quotations()}>"Quotations (CSV)"</MenuItem>
    <MenuItem on.click={download("counts.csv", exports.counts_csv(session.study))}>
      "Theme counts (CSV)"
    </MenuItem>
    <MenuItem on.click={download("respondents.csv", exports.matrix_csv(session.study))}>
      "Respondents by theme (CSV)"
    </MenuItem>
  </Menu>
}

pub fn download(ending: Str, text: Str) {
  Files.download(
    Files.from_bytes("{session.study.title} {ending}".trim(), "application/octet-stream", text)
  )
}

action export_quotations() {
  skip if running

  if exports.needs_formula_warning(session.study) {
    detail = "They have =, +, - or @ where a formula could start, and are exported exactly as written. A spreadsheet could run them, so import the file with its columns set to Text, and don't open it directly."
    if not await dialog.confirm(
      "Some cells look like formulas",
      detail: detail,
      accept: "Download",
    ) {
      return
    }
  }

  download("quotations.csv", exports.quotations_csv(session.study))
}
