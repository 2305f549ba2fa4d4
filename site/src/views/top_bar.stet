import browser
import icons { Icon }
import widgets/dialog
import widgets/shortcuts
import widgets/tabs
import ../commands
import ../looking_back
import ../reading
import ../session { Screen }
import ./study_menu { StudyMenu }

pub view TopBar() {
  <header class="top-bar">
    <span class="logo"><Icon name={icons.highlighter}/>"Second Pass"</span>
    if not session.study.answers.is_empty() { <ScreenTabs/> }
    <div class="row tools">
      <button
        class="ghost icon"
        aria-label="Undo"
        data-tip="Undo"
        disabled={not session.can_undo}
        on.click={session.undo()}
      >
        <Icon name={icons.undo_2}/>
      </button>
      <button
        class="ghost icon"
        aria-label="Redo"
        data-tip="Redo"
        disabled={not session.can_redo}
        on.click={session.redo()}
      >
        <Icon name={icons.redo_2}/>
      </button>
      <Help/>
      if not session.study.answers.is_empty() { <StudyMenu/> }
    </div>
  </header>
}

view Help() {
  <button
    class="ghost icon wide-only"
    aria-label="Keyboard shortcuts"
    data-tip="Keyboard shortcuts"
    on.click={commands.show_help(true)}
  >
    <Icon name={icons.keyboard}/>
  </button>
  if commands.shows_help {
    <dialog.Dialog aria-label="Keys for this screen" on.close={commands.show_help(false)}>
      <h2>"Keys for this screen"</h2>
      <shortcuts.Sheet commands={commands.available}/>
      <footer><button type="button" on.click={commands.show_help(false)}>"Close"</button></footer>
    </dialog.Dialog>
  }
}

fn work_left(screen: Screen) -> Int {
  match screen {
    :read => session.study.answers.size - session.study.read_count()
    :look_back => looking_back.waiting
    :findings | :answers => 0
  }
}

// The arrow keys choose a tab while the focus is here, and a sentence otherwise. So they're kept
// from the page's shortcuts, and a click hands the focus on to the answer, as soon as there is one.
view ScreenTabs() {
  var is_by_pointer = false
  var has_focus_by_click = false

  live shows_answer = match session.place.screen {
    :read => reading.at is not none
    :look_back => looking_back.text is not none
    :findings | :answers => false
  }

  task hand_on_focus {
    run while @has_focus_by_click and @shows_answer

    Window.focus("answer")
  }

  fn select(screen: Screen) {
    session.show(screen)
    @has_focus_by_click = @is_by_pointer
  }

  // The tabs don't report a click on the one that's already selected.
  fn hear_release(release: PointerEvent) {
    target = browser.event_of(release.handle)?.target?.as<Element>() else return
    if target.closest("[aria-selected=true]") is not none { @has_focus_by_click = true }
  }

  fn hear_key(key: KeyEvent) {
    @is_by_pointer = false
    if key.key.starts_with("Arrow") { key.stop_propagation() }
  }

  <div
    class="screens"
    role="presentation"
    on.keydown={hear_key(event)}
    on.pointerdown={@is_by_pointer = true}
    on.mouseup={hear_release(event)}
    on.focusout={@has_focus_by_click = false}
  >
    <tabs.Tabs
      id="screens"
      aria-label="Screens"
      items={Screen.all}
      selected={session.place.screen}
      on.select={select(value)}
    >
      view label(screen) {
        left = work_left(screen)
        "{screen.label} "
        if left > 0 {
          <span class="badge" class.warning={screen == :look_back}>{left.with_commas()}</span>
        }
      }
    </tabs.Tabs>
  </div>
}
