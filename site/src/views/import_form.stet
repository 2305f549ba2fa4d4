// Takes answers from pasted text or a file, and shows how they'll be read before they're added.
import icons { Icon }
import uploads
import ../rules/choices { Choices, Columns, Tick, Who, last_choices, offered_columns }
import ../rules/groups { people_moved, people_with_two_values }
import ../rules/intake { Intake, Sheet, count_lookalikes, intake_of_lines, intake_of_sheet, is_blank, read_sheet, repeated_ids }
import ../rules/study { Batch, Entry }
import ../session
import ./unstored { AskBeforeLeaving }

const preview_size = 3
const each_row = "Each row is a different person"

// A file's text is kept out of the text area, which would rewrite its line breaks.
data ChosenFile { name: Text, text: Text }

type Source = lines | sheet(Sheet) | unreadable(Text)

fn source_of(text: Str, is_table: Bool) -> Source {
  if not is_table or is_blank(text) { return :lines }
  :sheet(read_sheet(text) catch problem { return :unreadable(problem.reason) })
}

// `children` are any fields that go above the answers.
pub view ImportForm(verb: Str, edit pasted: Text, on.add: Batch, children: view()) {
  var file: ChosenFile? = none
  var file_problem = ""
  var is_table = false

  // Her choice of columns lasts for as long as the headers are those that she chose from.
  var choice: (List<Text>, Columns)? = none

  live text = @file?.text else @pasted
  live source = source_of(@text, @is_table)
  live last = if @source is :sheet(sheet) { last_choices(session.study, sheet) } else { Choices {} }
  live columns = match (@source, @choice) {
    (:sheet(sheet), some((headers, chosen))) if headers == sheet.headers => chosen
    (:sheet(sheet), _) => offered_columns(sheet, @last)
    else => Columns { respondent: none, ticks: [] }
  }

  live intake = match @source {
    :lines => intake_of_lines(@text, session.study)
    :sheet(sheet) => intake_of_sheet(sheet, @columns, session.study)
    :unreadable(_) => Intake { batch: Batch { entries: [] } }
  }

  live batch = @intake.batch
  live moved = people_moved(@batch, session.study).size
  live can_add = not @batch.entries.is_empty() or @moved > 0

  action load(files: List<File>) {
    restart if running

    [chosen] = files else {
      if files.size > 1 { @file_problem = "Add one file at a time." }
      return
    }

    name = Files.name(chosen)
    contents = await Files.read_text(chosen) else {
      @file_problem = "{name} isn't UTF-8 text. In a spreadsheet, save it as “CSV UTF-8”."
      return
    }

    @file_problem = ""
    @is_table = not name.lower_ascii().ends_with(".txt")
    @file = ChosenFile { name, text: contents }
  }

  <form on.submit={if @can_add { on.add(@batch) }}>
    if not @pasted.is_blank() { <AskBeforeLeaving/> }
    children()
    if @file is some(file) {
      <p class="row">
        <Icon name={icons.file_text}/><strong>{file.name}</strong>
        <button type="button" class="link end" on.click={(@file, @is_table) = (none, false)}>
          "Remove the file"
        </button>
      </p>
    } else {
      <label>
        "Paste the answers"
        <textarea placeholder="One answer on each line" value={edit @pasted}></textarea>
      </label>
      <uploads.DropZone class="empty" on.files={load(value)}>
        <uploads.FileButton accept=".csv,.tsv,.txt" multiple={false} on.files={load(value)}>
          <Icon name={icons.upload}/>"Choose a CSV or text file"
        </uploads.FileButton>
        "or drop it here"
      </uploads.DropZone>
    }
    if not @file_problem.is_empty() { <p class="alert danger" role="alert">{@file_problem}</p> }
    <label><input type="checkbox" checked={edit @is_table}/>"It's a table with a header row"</label>
    match @source {
      :lines => {}
      :sheet(sheet) => <ColumnPicker
        headers={sheet.headers}
        columns={@columns}
        displaced={if @batch.choices.who != @last.who { @last.who } else { none }}
        on.choose={@choice = (sheet.headers, value)}
      />
      :unreadable(reason) => <p class="alert danger" role="alert">{reason}</p>
    }
    <Preview entries={@batch.entries} skipped={@intake.left_out}/>
    if not @batch.values.is_empty() { <ValuesPreview batch={@batch} moved={@moved}/> }
    <footer><button class="primary" disabled={not @can_add}>{verb}</button></footer>
  </form>
}

// `displaced` is who answered last time, if that isn't what's chosen now.
view ColumnPicker(headers: [Text], columns: Columns, displaced: Who?, on.choose: Columns) {
  <label>
    "Who answered"
    <select
      value={columns.respondent}
      on.change={on.choose(Columns { ..columns, respondent: value })}
    >
      <option value="">{each_row}</option>
      for column, header in headers key column { <option value={column}>{header}</option> }
    </select>
  </label>
  if displaced is some(last) {
    name: Text = if last is :header(header) { header } else { each_row }
    <p class="alert warning" role="alert">
      "Last time, “Who answered” was “{name}”. With another choice, people who are already in the study may be counted twice."
    </p>
  }
  <TickList tick={:coded} headers={headers} columns={columns} on.choose={on.choose(value)}/>
  <TickList tick={:compared} headers={headers} columns={columns} on.choose={on.choose(value)}/>
}

// A box for each column but the one that says who answered.
view TickList(tick: Tick, headers: [Text], columns: Columns, on.choose: Columns) {
  <fieldset>
    <legend>if tick == :coded { "Columns to code" } else { "Columns to compare by" }</legend>
    for column, header in headers if column != columns.respondent key column {
      <label>
        <input
          type="checkbox"
          aria-label={if tick == :compared { "Compare by {header}" } else { none }}
          checked={columns.use_of(column) == tick}
          on.change={on.choose(columns.with_tick(column, if checked { tick } else { :unused }))}
        />
        {header}
      </label>
    }
  </fieldset>
}

view Preview(entries: [Entry], skipped: Int) {
  live people = Set.of(entries.map(entry => entry.respondent)).size
  live lookalikes = count_lookalikes(entries, session.study.answers)
  live repeated = repeated_ids(entries, session.study.answers).keys()

  if not entries.is_empty() {
    <div class="preview">
      <strong>
        "{entries.size.with_noun("answer", "answers")} from {@people.with_noun("respondent", "respondents")}"
      </strong>
      for at, entry in entries[..min(entries.size, preview_size)] key at {
        <p><span class="muted">"{entry.respondent.label()} "</span>{entry.text}</p>
      }
    </div>
  }
  if skipped > 0 {
    <p class="alert">
      "Leaving out {skipped.with_noun("answer", "answers")} that the study already has."
    </p>
  }
  if @lookalikes > 0 {
    <p class="alert warning">
      "The study already has the words of {@lookalikes.with_commas()} of these. With no ids to match them by, they'll count as new people."
    </p>
  }
  if @repeated.first() is some(first) {
    <p class="alert warning">
      "{@repeated.size.with_noun("id has", "ids have")} more than one answer to the same question. The first is “{first.label()}”. Each id counts as one person."
    </p>
  }
}

view ValuesPreview(batch: Batch, moved: Int) {
  live clashing = people_with_two_values(batch, session.study).keys()

  <p class="alert">
    "{moved.with_noun("person gains or changes", "people gain or change")} a value."
  </p>
  if @clashing.first() is some(first) {
    <p class="alert warning">
      "{@clashing.size.with_noun("person has", "people have")} been given two different values in a column. The first is “{first.label()}”. The last value stands."
    </p>
  }
}
