// Whether a spreadsheet could run a cell of the quotations file.
import ../scope { Scope }
import ../study { Study }
import ./quotations_file { quotation_rows }

pub fn needs_formula_warning(study: Study, scope: Scope = Scope {}) -> Bool {
  claim result == any row in quotation_rows(study, scope) {
    any cell in row { may_be_run(cell) }
  }

  quotation_rows(study, scope).any(row => row.any(cell => looks_like_formula(cell)))
}

// A spreadsheet that's set to another separator doesn't see the quotes round a cell, and may begin
// a new one inside it.
spec fn may_be_run(cell: Str) -> Bool {
  any part in cell.split_in(ascii_set(",;\t\r\n\"")) {
    any sign in ["=", "+", "-", "@", "＝", "＋", "－", "＠"] { part.trim_start().starts_with(sign) }
  }
}

fn looks_like_formula(cell: Str) -> Bool {
  claim result == may_be_run(cell)

  signs = ["=", "+", "-", "@", "＝", "＋", "－", "＠"]
  parts = cell.split_in(ascii_set(",;\t\r\n\""))
  parts.any(part => signs.any(sign => part.trim_start().starts_with(sign)))
}
