// What can be done to the study as a whole: add to it, keep it in a file, or put it away.
import icons { Icon }
import uploads
import widgets/dialog
import widgets/menus { Menu, MenuItem }
import widgets/toasts
import ../downloads
import ../rules/importing/preview { people_moved }
import ../rules/project { read_project }
import ../rules/study { Batch, Study }
import ../session
import ./import_form { ImportForm }
import ./unstored { AskBeforeLeaving, may_discard }

pub view StudyMenu() {
  var is_adding = false

  <Menu class="ghost">
    view label() { "Study"<Icon name={icons.chevron_down}/> }
    <MenuItem on.click={@is_adding = true}><Icon name={icons.plus}/>"Add answers…"</MenuItem>
    <MenuItem on.click={downloads.save_project()}>
      <Icon name={icons.save}/>"Save a project file"
    </MenuItem>
    <MenuItem on.click={close_study()}>
      <Icon name={icons.folder_open}/>"Start or open another…"
    </MenuItem>
  </Menu>
  if @is_adding { <AddAnswersDialog on.close={@is_adding = false}/> }
}

view AddAnswersDialog(on.close) {
  var pasted = ""

  fn add(batch: Batch) {
    notice = if batch.entries.is_empty() {
      "Updated the values of {people_moved(batch, session.study).size.with_noun("person", "people")}."
    } else {
      "Added {batch.entries.size.with_noun("answer", "answers")} to read."
    }

    if not session.apply(:add(batch)) { return }
    toasts.show(notice, kind: :success)
    on.close()
  }

  action cancel() {
    skip if running

    if @pasted.is_blank() or await may_discard("what you've entered") { await on.close() }
  }

  <dialog.AlertDialog aria-label="Add answers" on.close={cancel()}>
    <ImportForm verb="Add them" pasted={edit @pasted} on.add={add(value)}>
      <div class="row">
        <h2>"Add answers"</h2>
        <button type="button" class="ghost end" on.click={cancel()}>"Cancel"</button>
      </div>
    </ImportForm>
  </dialog.AlertDialog>
}

action close_study() {
  skip if running

  shown = session.study
  detail = "This browser keeps one study at a time. To come back to this one later, save a project file first."
  if await dialog.confirm(
    "Remove “{shown.title}”?",
    detail: detail,
    accept: "Remove it",
    is_destructive: true,
  ) {
    session.remove(shown)
  }
}

pub view OpenProjectButton() {
  // This stops with the button, so a slow file can't replace a study that was begun meanwhile.
  action open(file: File) {
    restart if running

    text = await Files.read_text(file) else ""
    if read_project(text) is some(saved) {
      session.open(saved)
    } else {
      toasts.show("That isn't a project file, or it's damaged.", kind: :error)
    }
  }

  <uploads.FileButton
    class="ghost"
    accept=".json"
    multiple={false}
    on.files={open(value.first() else return)}
  >
    <Icon name={icons.folder_open}/>"Open a project file"
  </uploads.FileButton>
}

pub view StorageWarning() {
  if session.is_unsaved {
    <AskBeforeLeaving/>
    <p class="alert danger" role="alert">
      <span>
        "This browser couldn't store your latest work. "
        <button class="link" on.click={downloads.save_project()}>
          "Download it as a project file"
        </button>
      </span>
    </p>
  } else if session.is_unreadable {
    <p class="alert warning" role="alert">
      <span>
        "The study that this browser had stored is damaged, and couldn't be opened. Starting another will replace it. "
        <button class="link" on.click={downloads.save_damaged_study()}>
          "Download what was stored"
        </button>
      </span>
    </p>
  }
}
