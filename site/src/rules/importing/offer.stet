// What a table's form starts with: her last choice for each header, and a guess for any new one.
import unicode
import ../answer { Respondent }
import ../scope { questions }
import ../study { Study }
import ./choices { Choices, Columns, Tick, Use, Who }
import ./sheet { Sheet }

// The headers that say who answered, as `header_key` writes them. The surest comes first, since a
// plain id may only number the rows, and two people may share a name.
const id_headers = """
  respondentid respondentnumber respondentno respondentcode respondent
  participantid participantnumber participantno participantcode participant
  userid id idnumber idno responseid
  email emailaddress emailid respondentemail participantemail
  name respondentname participantname
  """

// A column is taken for free text if its cells have this many words on average.
const prose_words = 4

// A study that was saved without its choices still shows most of them in its answers and values.
pub fn last_choices(study: Study, sheet: Sheet) -> Choices {
  claim study.choices.who is none or result.who == study.choices.who
  claim every header, use in study.choices.uses { result.uses.get(header) == use }

  var last = Choices {}
  for header, _ in study.columns { last.uses[header] = :compared }
  for question in questions(study) { last.uses[question] = :coded }
  if study.choices.who is none { last.who = evident_who(study, sheet, last.uses) }
  last.update(study.choices)
  last
}

// The column that most often has the id of someone in the study, in a row with one of their
// answers.
fn evident_who(study: Study, sheet: Sheet, uses: Map<Text, Use>) -> Who? {
  var said = Map<Text, Set<Text>>()
  for answer in study.answers {
    if answer.respondent is :named(id) { said.get_or_insert(id, Set()).add(answer.text) }
  }

  if said.is_empty() { return none }
  asked = positions(sheet).filter(at => uses.get(sheet.headers[at]) == :coded)
  hits = positions(sheet).map(column => sheet.rows.count(row => {
    said.get(unicode.trim(row[column])) is some(words) and asked.any(at => words.has(row[at]))
  }))

  most = try hits.max()
  if most > 0 { Who.header(sheet.headers[try hits.find(most)]) } else { none }
}

pub fn offered_columns(sheet: Sheet, last: Choices) -> Columns {
  // Who answered is as it was last time, if the file has that header.
  claim every at, header in sheet.headers {
    if last.who == Who.header(header) { result.respondent == at }
  }

  // Otherwise it's a header that said so when it was last imported, if the file has one.
  claim if sheet.headers.any(header => last.uses.get(header) == :who_answered) {
    result.respondent is some(at)
      and sheet.headers.get(at) is some(header)
      and (last.who == Who.header(header) or last.uses.get(header) == :who_answered)
  }

  // Only a new header is guessed to be the id, and none if she chose that each row is a person.
  claim every at, header in sheet.headers {
    if result.respondent == at and last.who != Who.header(header) {
      last.uses.get(header) == :who_answered
        or (not last.uses.has(header) and last.who != :each_row)
    }
  }

  // Every other header that has been imported is coded, compared by or unused, as it last was.
  claim every at, header in sheet.headers {
    if at != result.respondent and last.uses.get(header) is some(use) {
      result.use_of(at) == if use == :who_answered { :unused } else { use }
    }
  }

  respondent = offered_respondent(sheet, last)
  var ticks: List<Tick> = List.filled_by(sheet.headers.size, at => {
    if at == respondent { :unused } else { offered_tick(sheet, at, last) }
  })

  others = positions(sheet).filter(at => at != respondent)
  if not ticks.has(:coded)
      and others.max_by(at => (average_words(sheet, at), at)) is some(wordiest)
      and not last.uses.has(sheet.headers[wordiest]) {
    ticks[wordiest] = :coded
  }

  Columns { respondent, ticks }
}

fn offered_tick(sheet: Sheet, column: Int, last: Choices) -> Tick {
  match last.uses.get(sheet.headers[column]) {
    some(:who_answered) => :unused
    some(use) => use
    none => if average_words(sheet, column) >= prose_words { :coded } else { :unused }
  }
}

fn offered_respondent(sheet: Sheet, last: Choices) -> Int? {
  headers = sheet.headers
  if last.who is some(:header(header)) and headers.find(header) is some(at) { return at }
  if headers.find_where(header => last.uses.get(header) == :who_answered) is some(at) { return at }
  if last.who == :each_row { return none }
  keys = headers.map(header => header_key(header))
  fresh = positions(sheet).filter(at => not last.uses.has(headers[at]))
  for key in id_headers.words() {
    if fresh.first_where(at => keys[at] == key) is some(at) { return at }
  }

  none
}

fn positions(sheet: Sheet) -> List<Int> { List.filled_by(sheet.headers.size, at => Int(at)) }

// So "Respondent ID", "respondent_id" and "RespondentId" are all one header.
fn header_key(header: Str) -> Text { header.lower_ascii().split_in(ascii_set(" _-.#:")).join("") }

fn average_words(sheet: Sheet, column: Int) -> Int {
  counts = sheet.rows.map(row => row[column].words().list().size).filter(count => count > 0)
  if counts.is_empty() { 0 } else { counts.sum() / counts.size }
}
