// The questions that are asked before work that isn't stored would be lost.
import router
import widgets/dialog

// While this is drawn, the browser asks before the page is closed or reloaded.
pub view AskBeforeLeaving() {
  task ask {
    await router.ask_before_leaving("Leave, and lose the work that isn't stored?")
  }
}

pub fn may_discard(work: Str) -> Bool {
  await dialog.confirm(
    "Discard {work}?",
    accept: "Discard it",
    decline: "Keep it",
    is_destructive: true,
  )
}
