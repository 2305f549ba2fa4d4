// The menu of things to do to a theme, and the dialog that it has opened.
import icons { Icon }
import widgets/dialog
import widgets/menus { Menu, MenuItem }
import widgets/toasts
import ../rules/answer { ThemeId }
import ../rules/quotations { quotations_for }
import ../rules/tally { Standing }
import ../session
import ./split_dialog { SplitDialog }
import ./theme_dialogs { MergeDialog, RewordDialog }

type Job = reword | merge | split

var opened: (Job, ThemeId)? = none

action delete(theme: Standing) {
  skip if running

  (shown, name) = (session.study, theme.wording.name)
  passages = quotations_for(shown.answers, theme.id).size
  if passages > 0
      and not await dialog.confirm(
        "Delete “{name}”?",
        detail: "It has {passages.with_noun("passage", "passages")}. The answers themselves will stay.",
        accept: "Delete it",
        is_destructive: true,
      ) {
    return
  }

  if session.apply_agreed(:remove(theme.id), shown) {
    toasts.show("Deleted “{name}”. Undo brings it back.")
  }
}

pub view ThemeMenu(theme: Standing) {
  <Menu class="ghost icon small" aria-label="Change {theme.wording.name}">
    view label() { <Icon name={icons.ellipsis}/> }
    <MenuItem on.click={@opened = (:reword, theme.id)}>
      <Icon name={icons.pencil}/>"Rename or describe…"
    </MenuItem>
    <MenuItem disabled={session.standings.size < 2} on.click={@opened = (:merge, theme.id)}>
      <Icon name={icons.merge}/>"Merge with another…"
    </MenuItem>
    <MenuItem on.click={@opened = (:split, theme.id)}>
      <Icon name={icons.split}/>"Split in two…"
    </MenuItem>
    <MenuItem class="danger" on.click={delete(theme)}><Icon name={icons.trash}/>"Delete"</MenuItem>
  </Menu>
}

pub view ThemeDialog() {
  live theme = session.standings.first_where(it => it.id == @opened?.1)

  // Another tab may remove the theme while its dialog is open.
  task close_if_removed {
    run while @opened is not none and @theme is none

    @opened = none
  }

  if @theme is some(theme) and @opened is some((job, _)) {
    match job {
      :reword => <RewordDialog key={theme.id} theme={theme} on.close={@opened = none}/>
      :merge => <MergeDialog key={theme.id} theme={theme} on.close={@opened = none}/>
      :split => <SplitDialog key={theme.id} theme={theme} on.close={@opened = none}/>
    }
  }
}
