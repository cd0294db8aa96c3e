// The keyboard's shortcuts, and the dialog that explains the exhibit.
import icons { Icon }
import widgets/dialog
import widgets/shortcuts { Command }
import ../state/clock
import ../state/easel
import ../state/tour
import ../state/tracing

type Action = play | rewind | next_knot | let_go | undo | help

const commands: List<Command<Action>> = [
  Command { id: :play, label: "Start or pause the clock", keys: "p" },
  Command { id: :rewind, label: "Go back to the mist", keys: "b" },
  Command { id: :next_knot, label: "Choose the next largest knot", keys: "k" },
  Command { id: :let_go, label: "Let go of the knot", keys: "escape" },
  Command { id: :undo, label: "Undo a smudge", keys: "mod+z" },
  Command { id: :help, label: "Show this help", keys: "?" },
]

var listener = shortcuts.Listener()
var is_open = false

pub fn press_key(event: KeyEvent) {
  tour.give_way()
  chosen = @listener.press(event, commands) else return
  match chosen {
    :play => clock.play_or_pause()
    :rewind => clock.rewind()
    :next_knot => tracing.choose_next()
    :let_go => tracing.let_go()
    :undo => if clock.is_at_start { easel.undo_change() }
    :help => @is_open = true
  }
}

task close_for_tour {
  run while tour.is_on

  @is_open = false
}

pub view Help() {
  <button class="help ghost icon" aria-label="About this exhibit" on.click={@is_open = true}>
    <Icon name={icons.info}/>
  </button>
  if @is_open {
    <dialog.Dialog aria-label="How a web grows" on.close={@is_open = false}>
      <h2>"How a web grows"</h2>
      <p>
        "Our universe began almost perfectly even. Wherever it was a little denser, it pulled in more, until the faintest ripples had become the largest things there are."
      </p>
      <p>
        "Here, a knot is a crowd of specks that are linked by close neighbors. A ring spreads when two knots merge. Drag to slide space through its own edges, and pinch or scroll to look closer."
      </p>
      <p>
        "To test that gravity grows the web, set Gravity to Half or Double at the start, and run the same mist again. Only the pull changes, and space expands just as before."
      </p>
      <p>
        "Choose a shape and run the clock to today, and that's a try. The web has covered the green discs, and missed the red rings. Back in the mist, arrows show how matter drifted, so gather it at their tails. Tries, at the top, keeps six with each shape's best, and choosing one brings back its mist and its gravity."
      </p>
      <p>
        "With a keyboard, Tab to the sky. The arrow keys slide it, + and − zoom, and Space touches it at the mark in the middle. Hold Space to draw."
      </p>
      <shortcuts.Sheet commands={commands}/>
      <footer>
        <button on.click={tour.start()}>"Watch the tour"</button>
        <button class="primary" autofocus on.click={@is_open = false}>"Close"</button>
      </footer>
    </dialog.Dialog>
  }
}
