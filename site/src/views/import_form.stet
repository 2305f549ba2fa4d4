// Takes answers from pasted text or a file, and shows how they'll be read before they're added.
import ../rules/importing/intake { Intake, intake_of_lines, intake_of_sheet }
import ../rules/importing/preview { people_moved }
import ../rules/importing/sheet { Sheet, is_only_spaces, read_sheet }
import ../rules/study { Batch }
import ../session
import ./column_picker { ColumnPicker, column_choice }
import ./import_preview { AnswersPreview, ValuesPreview }
import ./source_picker { ChosenFile, SourcePicker }
import ./unstored { AskBeforeLeaving }

type Source = lines | sheet(Sheet) | unreadable(Text)

fn source_of(text: Str, is_table: Bool) -> Source {
  if not is_table or is_only_spaces(text) { return :lines }
  :sheet(read_sheet(text) catch problem { return :unreadable(problem.reason) })
}

// `children` are any fields that go above the answers.
pub view ImportForm(verb: Str, edit pasted: Text, on.add: Batch, children: view()) {
  var file: ChosenFile? = none
  var is_table = false

  live text = @file?.text else @pasted
  live source = source_of(@text, @is_table)
  live choice = column_choice(if @source is :sheet(sheet) { sheet } else { Sheet.empty() })
  live intake = match @source {
    :lines => intake_of_lines(@text, session.study)
    :sheet(sheet) => intake_of_sheet(sheet, @choice.columns, session.study)
    :unreadable(_) => Intake { batch: Batch { entries: [] } }
  }

  live batch = @intake.batch
  live moved = people_moved(@batch, session.study).size
  live can_add = not @batch.entries.is_empty() or @moved > 0

  <form on.submit={if @can_add { on.add(@batch) }}>
    if not @pasted.is_blank() { <AskBeforeLeaving/> }
    children()
    <SourcePicker pasted={edit @pasted} file={edit @file} is_table={edit @is_table}/>
    match @source {
      :lines => {}
      :sheet(sheet) => <ColumnPicker headers={sheet.headers} choice={@choice}/>
      :unreadable(reason) => <p class="alert danger" role="alert">{reason}</p>
    }
    <AnswersPreview entries={@batch.entries} left_out={@intake.left_out}/>
    if not @batch.values.is_empty() { <ValuesPreview batch={@batch} moved={@moved}/> }
    <footer><button class="primary" disabled={not @can_add}>{verb}</button></footer>
  </form>
}
