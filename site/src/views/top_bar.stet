import icons { Icon }
import widgets/tabs
import ../looking_back
import ../session { Screen }
import ./study_menu { StudyMenu }

pub view TopBar() {
  <header class="top-bar">
    <span class="logo"><Icon name={icons.highlighter}/>"Second Pass"</span>
    if not session.study.answers.is_empty() { <ScreenTabs/> }
    <div class="row tools">
      <button
        class="ghost icon"
        aria-label="Undo"
        data-tip="Undo"
        disabled={not session.can_undo}
        on.click={session.undo()}
      >
        <Icon name={icons.undo_2}/>
      </button>
      <button
        class="ghost icon"
        aria-label="Redo"
        data-tip="Redo"
        disabled={not session.can_redo}
        on.click={session.redo()}
      >
        <Icon name={icons.redo_2}/>
      </button>
      if not session.study.answers.is_empty() { <StudyMenu/> }
    </div>
  </header>
}

fn work_left(screen: Screen) -> Int {
  match screen {
    :read => session.study.answers.size - session.study.read_count()
    :look_back => looking_back.waiting
    :findings | :answers => 0
  }
}

// The arrow keys choose a tab while the focus is here, and a sentence otherwise. So they're kept
// from the page's shortcuts, and a click hands the focus on to the answer.
view ScreenTabs() {
  <div
    class="screens"
    role="presentation"
    on.keydown={if event.key.starts_with("Arrow") { event.stop_propagation() }}
    on.click={Window.focus("answer")}
  >
    <tabs.Tabs
      id="screens"
      aria-label="Screens"
      items={Screen.all}
      selected={session.place.screen}
      on.select={session.show(value)}
    >
      view label(screen) {
        left = work_left(screen)
        "{screen.label} "
        if left > 0 {
          <span class="badge" class.warning={screen == :look_back}>{left.with_commas()}</span>
        }
      }
    </tabs.Tabs>
  </div>
}
