import ../looking_back
import ../session
import ./parts { KeyButton }

// A button to whatever most needs doing, for when a queue has run out.
pub view NextStep() {
  if looking_back.behind.first() is some(next) {
    <KeyButton class="primary" on.press={session.show(:look_back, theme: next.id)}>
      "Look back for {next.wording.name}"
    </KeyButton>
  } else if session.study.next_unread() is not none {
    <KeyButton class="primary" on.press={session.show(:read)}>"Carry on reading"</KeyButton>
  } else {
    <KeyButton class="primary" on.press={session.show(:findings)}>"See the findings"</KeyButton>
  }
}
