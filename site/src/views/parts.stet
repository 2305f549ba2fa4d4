// Small pieces that several screens share.
import ../rules/answer { Answer }

// A button that moves on to another answer, and shows its key. The second click of a double click
// is ignored, since it would decide an answer that nobody has looked at.
pub view KeyButton(shortcut: Str, on.press, children: view(), ...button) {
  <button aria-keyshortcuts={shortcut} on.click={if event.click_count < 2 { on.press() }} ...>
    children()
    <kbd aria-hidden="true">{shortcut}</kbd>
  </button>
}

pub view Byline(answer: Answer) {
  <p class="byline muted">
    <strong>{answer.respondent.label()}</strong>
    if not answer.question.is_empty() { " · {answer.question}" }
  </p>
}
