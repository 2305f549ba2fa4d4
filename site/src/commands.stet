// The keyboard's shortcuts.
import widgets/shortcuts { Command, Keys }
import ./reading
import ./session

pub type Action = finish | go_back | undo | redo

fn command(id: Action, keys: Keys, label: Str) -> Command<Action> { Command { id, keys, label } }

const for_reading: List<Command<Action>> = [
  command(:finish, "d", "Done, next answer"),
  command(:go_back, "b", "Back to the previous answer"),
]

const for_everywhere: List<Command<Action>> = [
  command(:undo, "mod+z", "Undo"),
  command(:redo, "mod+shift+z", "Redo"),
]

var listener = shortcuts.Listener()

live available = for_reading + for_everywhere

pub fn press(key: KeyEvent) {
  chosen = @listener.press(key, @available) else return

  // A key that's held down mustn't decide answers that nobody has looked at.
  if key.repeat { return }
  match chosen {
    :finish => reading.finish()
    :go_back => reading.go_back()
    :undo => session.undo()
    :redo => session.redo()
  }
}
