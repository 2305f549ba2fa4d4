import icons { Icon }
import widgets/dialog
import widgets/shortcuts
import ../commands
import ../session
import ./screen_tabs { ScreenTabs }
import ./study_menu { StudyMenu }

pub view TopBar() {
  <header class="top-bar">
    <span class="logo"><Icon name={icons.highlighter}/>"Second Pass"</span>
    if not session.study.answers.is_empty() { <ScreenTabs/> }
    <div class="row tools">
      <button
        class="ghost icon"
        aria-label="Undo"
        data-tip="Undo"
        disabled={not session.can_undo}
        on.click={session.undo()}
      >
        <Icon name={icons.undo_2}/>
      </button>
      <button
        class="ghost icon"
        aria-label="Redo"
        data-tip="Redo"
        disabled={not session.can_redo}
        on.click={session.redo()}
      >
        <Icon name={icons.redo_2}/>
      </button>
      <Help/>
      if not session.study.answers.is_empty() { <StudyMenu/> }
    </div>
  </header>
}

view Help() {
  <button
    class="ghost icon wide-only"
    aria-label="Keyboard shortcuts"
    data-tip="Keyboard shortcuts"
    on.click={commands.show_help(true)}
  >
    <Icon name={icons.keyboard}/>
  </button>
  if commands.shows_help {
    <dialog.Dialog aria-label="Keys for this screen" on.close={commands.show_help(false)}>
      <h2>"Keys for this screen"</h2>
      <shortcuts.Sheet commands={commands.available}/>
      <footer><button type="button" on.click={commands.show_help(false)}>"Close"</button></footer>
    </dialog.Dialog>
  }
}
