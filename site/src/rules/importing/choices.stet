// What each column is used for: in the table that she's importing, and as the study remembers it.
import ./sheet { Sheet }

pub type Use = who_answered | coded | compared | unused

// A choice under "Who answered".
pub type Who = each_row | header(Text)

// What a column is ticked for. It can't be both coded and compared by.
pub type Tick = Use where it != :who_answered

// Her choices for one table, by position. The column that says who answered keeps its tick out of
// sight, and has it again if she picks another.
pub data Columns { respondent: Int?, ticks: List<Tick> }

pub fn Columns.use_of(self, column: Int) -> Use {
  if column == @respondent { :who_answered } else { @ticks.get(column) else :unused }
}

pub fn Columns.who_in(self, sheet: Sheet) -> Who {
  if @respondent is some(at) { :header(sheet.headers[at]) } else { :each_row }
}

pub fn Columns.with_tick(self, column: Int, tick: Tick) -> Columns {
  var changed = copy self
  changed.ticks[column] = tick
  changed
}

// Her choices for every table so far, by header. `who` is from the latest table, and each header's
// use is from the latest that had that header.
pub data Choices { who: Who? = none, uses: Map<Text, Use> = Map() }

pub fn choices_in(sheet: Sheet, columns: Columns) -> Choices {
  claim every at, header in sheet.headers { result.uses.get(header) == columns.use_of(at) }
  claim every header, _ in result.uses { sheet.headers.has(header) }
  claim match columns.respondent {
    some(at) => result.who is some(:header(header)) and header == sheet.headers.get(at)
    none => result.who == :each_row
  }

  var uses = Map<Text, Use>()
  for at, header in sheet.headers { uses[header] = columns.use_of(at) }
  Choices { who: columns.who_in(sheet), uses }
}

pub fn Choices.update(edit self, later: Choices) {
  claim is_update_of(self, old self, later)

  @who = later.who else @who
  for header, use in later.uses { @uses[header] = use }
}

// Whether the later choices stand, and so do the earlier ones that they don't replace.
pub spec fn is_update_of(after: Choices, before: Choices, later: Choices) -> Bool {
  after.who == (if later.who is none { before.who } else { later.who }) and every header: Text {
    after.uses.get(header)
      == if later.uses.has(header) { later.uses.get(header) } else { before.uses.get(header) }
  }
}
