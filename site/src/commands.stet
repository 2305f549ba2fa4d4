// The keyboard's shortcuts.
import widgets/shortcuts { Command, Keys }
import ./looking_back
import ./reading
import ./rules/answer { ThemeId }
import ./rules/passages { Move, moved }
import ./session

pub type Action =
  | finish
  | go_back
  | name_theme
  | tag(ThemeId)
  | move(Move)
  | deselect
  | yes
  | no
  | undo
  | redo
  | help

fn command(id: Action, keys: Keys, label: Str) -> Command<Action> { Command { id, keys, label } }

// These lists never change. They're live because a claim about the whole page can't be proved past
// a constant that holds `Keys`.
live for_reading: List<Command<Action>> = [
  command(:finish, "d", "Done, next answer"),
  command(:go_back, "b", "Back to the previous answer"),
  command(:name_theme, "t", "Invent or find a theme"),
]

live for_looking_back: List<Command<Action>> = [
  command(:yes, "y", "Yes, tag the marked passage"),
  command(:no, "n", "No, it isn't about this theme"),
]

live for_selecting: List<Command<Action>> = [
  command(:move(:next_sentence), "right", "Select the next sentence"),
  command(:move(:previous_sentence), "left", "Select the previous sentence"),
  command(:move(:start_earlier), "[", "Start a word earlier"),
  command(:move(:start_later), "]", "Start a word later"),
  command(:move(:end_earlier), "shift+left", "End a word earlier"),
  command(:move(:end_later), "shift+right", "End a word later"),
  command(:deselect, "escape", "Clear the selection"),
]

live for_everywhere: List<Command<Action>> = [
  command(:undo, "mod+z", "Undo"),
  command(:redo, "mod+shift+z", "Redo"),
  command(:help, "?", "Show these keys"),
]

var listener = shortcuts.Listener()
pub var shows_help = false

live for_tagging = List.filled_by(min(session.standings.size, reading.numbered_themes), at => {
  standing = session.standings[at]
  command(:tag(standing.id), "{at + 1}", "Tag as {standing.wording.name}")
})

pub live available = match session.place.screen {
  _ if session.study.answers.is_empty() => @for_everywhere
  :read => @for_reading + @for_tagging + @for_selecting + @for_everywhere
  :look_back => @for_looking_back + @for_selecting + @for_everywhere
  :findings | :answers => @for_everywhere
}

pub fn show_help(is_shown: Bool) { @shows_help = is_shown }

pub fn press(key: KeyEvent) {
  // Some keyboards need Option, or Ctrl and Alt, just to type these signs.
  is_sign = key.alt and key.key is "[" | "]" | "?"
  typed = if is_sign { KeyEvent { ..key, alt: false, ctrl: false } } else { key }
  chosen = @listener.press(typed, @available) else return

  // A key that's held down mustn't decide answers that nobody has looked at.
  if key.repeat and chosen is not :move(_) { return }
  match chosen {
    :finish => reading.finish()
    :go_back => reading.go_back()
    :name_theme => Window.focus("theme-field")
    :tag(theme) => reading.toggle(theme)
    :move(move) => move_selection(move)
    :deselect => if key.in_text_field { Window.focus("answer") } else { session.select(none) }
    :yes => looking_back.say_yes()
    :no => looking_back.say_no()
    :undo => session.undo()
    :redo => session.redo()
    :help => show_help(true)
  }
}

fn move_selection(move: Move) {
  text = if session.place.screen == :read { reading.answer?.text } else { looking_back.text }
  session.select(moved(text else return, session.selection, move))
}
