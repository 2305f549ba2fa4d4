// The button that takes an answer out of the study, once she has agreed.
import icons { Icon }
import widgets/dialog
import widgets/toasts
import ../session

pub view RemoveAnswerButton(at: Int) {
  <button
    class="ghost icon small"
    aria-label="Remove answer {(at + 1).with_commas()}"
    data-tip="Remove this answer"
    disabled={not session.study.can_remove_answer(at)}
    on.click={remove(at)}
  >
    <Icon name={icons.trash}/>
  </button>
}

action remove(at: Int) {
  skip if running

  shown = session.study
  (author, words) = (shown.answers[at].respondent.label(), shown.answers[at].text)
  if not await dialog.confirm(
    "Remove this answer from {author}?",
    detail: "“{words}”",
    accept: "Remove it",
    is_destructive: true,
  ) {
    return
  }

  if session.apply_agreed(:remove_answer(at), shown) {
    toasts.show("Removed {author}'s answer. Undo brings it back.")
  }
}
