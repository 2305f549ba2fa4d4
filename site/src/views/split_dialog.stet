// Splits a theme by naming its halves and sorting its passages between them.
import text_search
import unicode
import widgets/toasts
import ../rules/answer { Side, Span }
import ../rules/bookmark { Bookmark }
import ../rules/draft { Draft }
import ../rules/quotations { Quotation, quotations_for }
import ../rules/study { Split, Wording }
import ../rules/tally { Standing }
import ../session
import ./theme_dialogs { DraftField, FormDialog }
import ./unstored { AskBeforeLeaving, may_discard }

pub view SplitDialog(theme: Standing, on.close) {
  var typed_first = Draft {}
  var second_name = ""
  var second_note = ""
  var sides = Map<(Bookmark, Span), Side>()

  live first = @typed_first.over(theme.wording)
  live second = Wording { name: unicode.trim(@second_name), note: unicode.trim(@second_note) }
  live passages = quotations_for(session.study.answers, theme.id)
  live unsorted = @passages.filter(it => side_of(it) is none)

  fn problem() -> Text? {
    names = [@first.name, @second.name]
    if names.has("") { return "Name both themes." }
    if text_search.equals_no_case(@first.name, @second.name) { return "Give them different names." }
    for name in names {
      if session.study.name_problem(name, [theme.id]) is some(reason) { return reason }
    }

    if @unsorted.is_empty() { none } else { "Sort every passage." }
  }

  fn label(side: Side) -> Text {
    match side {
      :first => if @first.name.is_empty() { "First" } else { @first.name }
      :second => if @second.name.is_empty() { "Second" } else { @second.name }
      :both => "Both"
    }
  }

  fn side_of(quotation: Quotation) -> Side? {
    @sides.get((session.bookmarks[quotation.at], quotation.span))
  }

  fn put(quotations: [Quotation], side: Side) {
    for it in quotations { @sides[(session.bookmarks[it.at], it.span)] = side }
  }

  fn split() {
    var halves = Split { first: @first, second: @second }
    for it in @passages {
      halves.sides.get_or_insert(it.at, Map())[it.span] =
        side_of(it) else panic("the form waits until they're all sorted")
    }

    if not session.apply(:split(theme.id, halves)) { return }
    toasts.show(
      "Split into “{@first.name}” and “{@second.name}”. Earlier answers are queued for each."
    )
    on.close()
  }

  action cancel() {
    skip if running

    if @sides.is_empty() or await may_discard("your sorting") { await on.close() }
  }

  if not @sides.is_empty() { <AskBeforeLeaving/> }
  <FormDialog
    class="split-dialog"
    title="Split “{theme.wording.name}”"
    verb="Split"
    problem={problem()}
    on.accept={split()}
    on.close={cancel()}
  >
    <div class="names">
      <DraftField label="First theme" stored={theme.wording.name} typed={edit @typed_first.name}/>
      <label>"Second theme" <input value={edit @second_name}/></label>
      <DraftField
        label="What belongs in the first"
        stored={theme.wording.note}
        typed={edit @typed_first.note}
      />
      <label>"What belongs in the second" <input value={edit @second_note}/></label>
    </div>
    <p class="muted hint">
      "Sort the passages. Both themes count as new, so each will queue the other answers that you've read."
    </p>
    <div class="row unsorted">
      <strong role="status">"{@unsorted.size.with_noun("passage", "passages")} to sort"</strong>
      for half in [Side.first, Side.second] {
        <button
          type="button"
          class="small"
          disabled={@unsorted.is_empty()}
          on.click={put(copy @unsorted, half)}
        >
          "Put the rest in {label(half)}"
        </button>
      }
    </div>
    <ul>
      for quotation in @passages key (quotation.at, quotation.span) {
        <li>
          <p class="verbatim" dir="auto">{quotation.text}</p>
          <div class="segmented">
            for side in Side.all {
              <button
                type="button"
                class="small"
                aria-pressed={side_of(quotation) == side}
                on.click={put([quotation], side)}
              >
                {label(side)}
              </button>
            }
          </div>
        </li>
      }
    </ul>
  </FormDialog>
}
