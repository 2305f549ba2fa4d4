// The tabs that choose a screen. The arrow keys are theirs while they have the focus.
import browser
import widgets/tabs
import ../looking_back
import ../reading
import ../rules/handover { Handover, TabEvent }
import ../session { Screen }

live shows_answer = match session.place.screen {
  :read => reading.at is not none
  :look_back => looking_back.text is not none
  :findings | :answers => false
}

pub view ScreenTabs() {
  var handover = Handover {}

  task hand_on_focus {
    run while @handover.is_due and @shows_answer

    Window.focus("answer")
  }

  fn hear(happened: TabEvent) { @handover = @handover.after(happened) }

  fn select(screen: Screen) {
    session.show(screen)
    hear(:selected_another)
  }

  // The page's shortcuts would select a sentence too.
  fn keep_arrows(key: KeyEvent) {
    hear(:used(:keyboard))
    if key.key.starts_with("Arrow") { key.stop_propagation() }
  }

  <div
    class="screens"
    role="presentation"
    on.keydown={keep_arrows(event)}
    on.pointerdown={hear(:used(:pointer))}
    on.mouseup={if is_on_selected_tab(event) { hear(:clicked_selected) }}
    on.focusout={hear(:lost_focus)}
  >
    <tabs.Tabs
      id="screens"
      aria-label="Screens"
      items={Screen.all}
      selected={session.place.screen}
      on.select={select(value)}
    >
      view label(screen) {
        left = work_left(screen)
        "{screen.label} "
        if left > 0 {
          <span class="badge" class.warning={screen == :look_back}>{left.with_commas()}</span>
        }
      }
    </tabs.Tabs>
  </div>
}

// The tabs don't report a click on the one that's already selected.
fn is_on_selected_tab(pointer: PointerEvent) -> Bool {
  target = browser.event_of(pointer.handle)?.target?.as<Element>() else return false
  target.closest("[aria-selected=true]") is not none
}

fn work_left(screen: Screen) -> Int {
  match screen {
    :read => session.study.answers.size - session.study.read_count()
    :look_back => looking_back.waiting
    :findings | :answers => 0
  }
}
