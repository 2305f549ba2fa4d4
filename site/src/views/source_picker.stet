// Where an import's text comes from: what she has pasted, or a file that takes its place.
import icons { Icon }
import uploads

// A file's text is kept out of the text area, which would rewrite its line breaks.
pub data ChosenFile { name: Text, text: Text }

pub view SourcePicker(edit pasted: Text, edit file: ChosenFile?, edit is_table: Bool) {
  var problem = ""

  action load(files: List<File>) {
    restart if running

    [chosen] = files else {
      if files.size > 1 { @problem = "Add one file at a time." }
      return
    }

    name = Files.name(chosen)
    contents = await Files.read_text(chosen) else {
      @problem = "{name} isn't UTF-8 text. In a spreadsheet, save it as “CSV UTF-8”."
      return
    }

    @problem = ""
    @is_table = not name.lower_ascii().ends_with(".txt")
    @file = ChosenFile { name, text: contents }
  }

  fn remove_file() {
    @file = none
    @is_table = false
  }

  if @file is some(file) {
    <p class="row">
      <Icon name={icons.file_text}/><strong>{file.name}</strong>
      <button type="button" class="link end" on.click={remove_file()}>"Remove the file"</button>
    </p>
  } else {
    <label>
      "Paste the answers"
      <textarea placeholder="One answer on each line" value={edit @pasted}></textarea>
    </label>
    <uploads.DropZone class="empty" on.files={load(value)}>
      <uploads.FileButton accept=".csv,.tsv,.txt" multiple={false} on.files={load(value)}>
        <Icon name={icons.upload}/>"Choose a CSV or text file"
      </uploads.FileButton>
      "or drop it here"
    </uploads.DropZone>
  }
  if not @problem.is_empty() { <p class="alert danger" role="alert">{@problem}</p> }
  <label><input type="checkbox" checked={edit @is_table}/>"It's a table with a header row"</label>
}
