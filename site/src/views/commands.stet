// The keyboard's shortcuts for the whole page.
import widgets/shortcuts { Command }
import ../state/clock
import ../state/easel
import ../state/tracing
import ./help

pub type Action = play | rewind | next_knot | let_go | undo | help

pub const all: List<Command<Action>> = [
  Command { id: :play, label: "Start or pause the clock", keys: "p" },
  Command { id: :rewind, label: "Go back to the mist", keys: "b" },
  Command { id: :next_knot, label: "Choose the next largest knot", keys: "k" },
  Command { id: :let_go, label: "Let go of the knot", keys: "escape" },
  Command { id: :undo, label: "Undo a smudge", keys: "mod+z" },
  Command { id: :help, label: "Show this help", keys: "?" },
]

var listener = shortcuts.Listener()

// Does what a key is the shortcut for, if anything.
pub fn run(event: KeyEvent) {
  chosen = @listener.press(event, all) else return
  match chosen {
    :play => clock.play_or_pause()
    :rewind => clock.rewind()
    :next_knot => tracing.choose_next()
    :let_go => tracing.let_go()
    :undo => if clock.is_at_start { easel.undo_change() }
    :help => help.open()
  }
}
