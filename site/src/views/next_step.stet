import ../looking_back
import ../session
import ./parts { StepButton }

// A button to whatever most needs doing, for when a queue has run out.
pub view NextStep() {
  if looking_back.behind.first() is some(next) {
    <StepButton class="primary" on.press={session.show(:look_back, theme: next.id)}>
      "Look back for {next.wording.name}"
    </StepButton>
  } else if session.study.next_unread() is not none {
    <StepButton class="primary" on.press={session.show(:read)}>"Carry on reading"</StepButton>
  } else {
    <StepButton class="primary" on.press={session.show(:findings)}>"See the findings"</StepButton>
  }
}
