// Splits a theme by naming its halves and sorting its passages between them.
import text_search
import unicode
import widgets/toasts
import ../rules/answer { Side, Span }
import ../rules/quotations { Quotation, quotations_for }
import ../rules/study { Split, Wording }
import ../rules/tally { Standing }
import ../session
import ./theme_dialogs { FormDialog }
import ./unstored { AskBeforeLeaving, may_discard }

pub view SplitDialog(theme: Standing, on.close) {
  var typed_first = theme.wording.name
  var typed_second = ""
  var first_note = theme.wording.note
  var second_note = ""
  var sides = Map<Int, Map<Span, Side>>()

  live first: Text = unicode.trim(@typed_first)
  live second: Text = unicode.trim(@typed_second)

  fn problem() -> Text? {
    if @first.is_empty() or @second.is_empty() { return "Name both themes." }
    if text_search.equals_no_case(@first, @second) { return "Give them different names." }
    [@first, @second].filter_map(name => session.study.name_problem(name, [theme.id])).first()
  }

  fn label(side: Side) -> Text {
    match side {
      :first => if @first.is_empty() { "First" } else { @first }
      :second => if @second.is_empty() { "Second" } else { @second }
      :both => "Both"
    }
  }

  fn side_of(quotation: Quotation) -> Side {
    @sides.get(quotation.at)?.get(quotation.span) else :first
  }

  fn split() {
    halves = Split {
      first: Wording { name: @first, note: unicode.trim(@first_note) },
      second: Wording { name: @second, note: unicode.trim(@second_note) },
      sides: @sides,
    }

    if not session.apply(:split(theme.id, halves)) { return }
    toasts.show("Split into “{@first}” and “{@second}”. Earlier answers are queued for each.")
    on.close()
  }

  action cancel() {
    skip if running

    if @sides.is_empty() or await may_discard("your sorting") { await on.close() }
  }

  if not @sides.is_empty() { <AskBeforeLeaving/> }
  <FormDialog
    class="split-dialog"
    title="Split “{theme.wording.name}”"
    verb="Split"
    problem={problem()}
    on.accept={split()}
    on.close={cancel()}
  >
    <div class="names">
      <label>"First theme" <input value={edit @typed_first}/></label>
      <label>"Second theme" <input value={edit @typed_second}/></label>
      <label>"What belongs in the first" <input value={edit @first_note}/></label>
      <label>"What belongs in the second" <input value={edit @second_note}/></label>
    </div>
    <p class="muted hint">
      "Sort the passages. Both themes count as new, so each will queue the other answers that you've read."
    </p>
    <ul>
      for quotation in quotations_for(session.study.answers, theme.id)
          key (quotation.at, quotation.span) {
        <li>
          <p class="verbatim" dir="auto">{quotation.text}</p>
          <div class="segmented">
            for side in Side.all {
              <button
                type="button"
                class="small"
                aria-pressed={side_of(quotation) == side}
                on.click={@sides.get_or_insert(quotation.at, Map())[quotation.span] = side}
              >
                {label(side)}
              </button>
            }
          </div>
        </li>
      }
    </ul>
  </FormDialog>
}
