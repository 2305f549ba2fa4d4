// The study that's open, where the researcher is in it, and her way back by Undo.
import storage
import extra/undo { History }
import widgets/toasts
import ./rules/answer { Span, ThemeId }
import ./rules/bookmark { Bookmark }
import ./rules/change { Change }
import ./rules/study { Study }
import ./rules/tally

// Each step is a copy of the study, so this bounds the page's memory.
const undo_steps = 50

const storage_key = "study"

pub table Screen | label: Str {
  read           | "Read"
  look_back      | "Look back"
  findings       | "Findings"
  answers        | "Answers"
}

// `visiting` is an answer that she has opened in place of the next unread one, and `passed_over` is
// how many repeats she passed on her way here.
pub data Place {
  screen: Screen = :read,
  visiting: Bookmark? = none,
  theme: ThemeId? = none,
  passed_over: Int = 0,
}

// Undo returns to where a change was made, so that she can see it go.
data Snapshot { study: Study, place: Place }

live saved = storage.slot(
  storage_key,
  Study(),
  area: :unsent,
  shows_notice: false,
  on.outside_change: follow_other_tab(),
)

pub var place = Place {}
pub var selection: Span? = none
pub var skips_repeats = false
var history = History<Snapshot>.new(undo_steps)

pub live study = @saved.value
pub live standings = tally.standings(@study, @study.answers)
pub live bookmarks = bookmark.bookmarks(@study.answers)
pub live is_unsaved = @saved.has_failed
pub live is_unreadable = @saved.is_unreadable
pub live can_undo = @history.can_undo()
pub live can_redo = @history.can_redo()

// Returns false, and does nothing, if another tab has changed the study unseen.
pub fn apply(change: Change) -> ignorable Bool { apply_agreed(change, @study) }

// For a change that asks first. `agreed` is the study as it was when she was asked.
pub fn apply_agreed(change: Change, agreed: Study) -> Bool {
  before = Snapshot { study: agreed, place: @place }
  var changed = copy before.study
  change.apply(edit changed)
  if not save(changed, before.study) { return false }
  if @study != before.study { @history.record(before) }

  // A passage stays selected so that it can take another theme. Other changes may bring up another
  // answer.
  if change is not :tag(_, _) | :untag(_, _) | :invent(_, _, _) { @selection = none }
  true
}

pub fn stored_text() -> Text? { Storage.get(:unsent, storage_key) }

pub fn open(other: Study) { switch_to(other, @study) }

// `agreed` is the study as it was when she was asked.
pub fn remove(agreed: Study) { switch_to(Study(), agreed) }

pub fn show(screen: Screen, theme: ThemeId? = none) { go(Place { screen, theme }) }

pub fn visit(at: Int) { go(Place { visiting: @bookmarks[at] }) }

pub fn read_on(passed_over: Int) { go(Place { passed_over }) }

pub fn skip_repeats(is_on: Bool) { @skips_repeats = is_on }

pub fn select(span: Span?) { @selection = span }

pub fn undo() {
  var now = Snapshot { study: @study, place: @place }
  if @history.undo(edit now) { restore(now) }
}

pub fn redo() {
  var now = Snapshot { study: @study, place: @place }
  if @history.redo(edit now) { restore(now) }
}

fn go(to: Place) {
  @place = to
  @selection = none
}

fn switch_to(other: Study, seen: Study) {
  if not save(other, seen) { return }
  @history.record(Snapshot { study: seen, place: @place })
  go(Place {})
}

fn restore(snapshot: Snapshot) {
  if save(snapshot.study, @study) { go(snapshot.place) }
}

// What she has decided only holds for the study that she has `seen`. If another tab has stored a
// different one since, this tab takes that up instead.
fn save(next: Study, seen: Study) -> Bool {
  was_current = @saved.change(stored => {
    if stored != seen { return false }
    stored = copy next
    true
  })

  if not was_current {
    follow_other_tab()
    toasts.show("That wasn't done, because another tab has changed the study.", kind: :error)
  }

  was_current
}

// Undoing past another tab's change would erase it, and the selection's answer may have gone by.
fn follow_other_tab() {
  @history.clear()
  @selection = none
}
