// The dialogs that rename a theme and merge two, and the frame that they share with Split.
import widgets/dialog
import ../rules/draft { Draft }
import ../rules/study { Wording }
import ../rules/tally { Standing, tally_if_merged }
import ../session
import ./parts { Count, ThemeName }

// The form can't be sent while it has a `problem`. A stray click outside doesn't close it.
pub view FormDialog(
  title: Str,
  verb: Str,
  problem: Text?,
  on.accept,
  on.close,
  children: view(),
  ...dialog,
) {
  <dialog.AlertDialog aria-label={title} on.close={on.close()} ...>
    <h2>{title}</h2>
    <form on.submit={if problem is none { on.accept() }}>
      children()
      <footer>
        <span class="muted problem" role="status">{problem else ""}</span>
        <button type="button" on.click={on.close()}>"Cancel"</button>
        <button class="primary" disabled={problem is not none}>{verb}</button>
      </footer>
    </form>
  </dialog.AlertDialog>
}

// A field of a Draft, which shows what's `stored` until she types.
pub view DraftField(label: Str, stored: Str, edit typed: Text?) {
  <label>{label} <input value={@typed else stored} on.input={@typed = value}/></label>
}

view AskAgainBox(edit is_ticked: Bool) {
  <label>
    <input type="checkbox" checked={edit @is_ticked}/>"Its meaning has changed, so ask again"
  </label>
}

pub view RewordDialog(theme: Standing, on.close) {
  var typed = Draft {}
  var asks_again = false

  live wording = @typed.over(theme.wording)

  fn reword() {
    if session.apply(:reword(theme.id, @wording, @asks_again)) { on.close() }
  }

  <FormDialog
    title="Rename or describe"
    verb="Save"
    problem={session.study.name_problem(@wording.name, [theme.id])}
    on.accept={reword()}
    on.close={on.close()}
  >
    <DraftField label="Name" stored={theme.wording.name} typed={edit @typed.name}/>
    <DraftField label="What belongs in it" stored={theme.wording.note} typed={edit @typed.note}/>
    <p class="muted hint">"These words help to order the look-back queue."</p>
    <AskAgainBox is_ticked={edit @asks_again}/>
    <p class="muted hint">
      if @asks_again {
        "It will keep its passages, and queue the other answers that you've read."
      } else {
        "Your earlier decisions stand."
      }
    </p>
  </FormDialog>
}

pub view MergeDialog(theme: Standing, on.close) {
  var chosen: Int? = none
  var typed = Draft {}
  var asks_again = false

  live name = @typed.over(theme.wording).name
  live other = session.standings.first_where(it => Int(it.id) == @chosen)
  live problem: Text? = match @other {
    some(it) => session.study.name_problem(@name, [theme.id, it.id])
    none => "Choose the other theme."
  }

  fn merge() {
    from = @other else return
    note = "{theme.wording.note} {from.wording.note}"
    wording = Wording { name: @name, note: note.trim() }
    if session.apply(:merge(from.id, theme.id, wording, @asks_again)) { on.close() }
  }

  <FormDialog
    title="Merge “{theme.wording.name}”"
    verb="Merge"
    problem={@problem}
    on.accept={merge()}
    on.close={on.close()}
  >
    <label>
      "With"
      <select value={edit @chosen}>
        <option value="">"Choose a theme"</option>
        for it in session.standings if it.id != theme.id {
          <option value={Int(it.id)}>{it.wording.name}</option>
        }
      </select>
    </label>
    <DraftField
      label="Name of the merged theme"
      stored={theme.wording.name}
      typed={edit @typed.name}
    />
    <AskAgainBox is_ticked={edit @asks_again}/>
    if @other is some(other) {
      <MergePreview from={other} into={theme} asks_again={@asks_again}/>
    }
  </FormDialog>
}

view MergePreview(from: Standing, into: Standing, asks_again: Bool) {
  live merged = tally_if_merged(session.study, from.id, into.id, asks_again)
  live shared = from.tally.respondents + into.tally.respondents - @merged.respondents
  live kept = if asks_again { "a yes" } else { "a no to both themes" }

  <dl class="sum">
    <div><dt><ThemeName id={into.id}/></dt><dd><Count tally={into.tally}/></dd></div>
    <div><dt><ThemeName id={from.id}/></dt><dd><Count tally={from.tally}/></dd></div>
    <div><dt>"In both, and counted once"</dt><dd>{@shared.with_commas()}</dd></div>
    <div><dt>"Respondents after the merge"</dt><dd><Count tally={@merged}/></dd></div>
  </dl>
  if @merged.waiting > 0 {
    <p class="muted hint">
      "It will have {@merged.waiting.with_noun("answer", "answers")} to look back at, since only {@kept} carries over."
    </p>
  }
}
