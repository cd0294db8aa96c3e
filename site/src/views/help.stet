// The dialog that explains the exhibit.
import icons { Icon }
import widgets/dialog
import widgets/shortcuts
import ../state/tour
import ./commands

var is_open = false

pub fn open() { @is_open = true }

task close_for_tour {
  run while tour.is_on

  @is_open = false
}

pub view Help() {
  <button class="help ghost icon" aria-label="About this exhibit" on.click={open()}>
    <Icon name={icons.info}/>
  </button>
  if @is_open {
    <dialog.Dialog aria-label="How a web grows" on.close={@is_open = false}>
      <h2>"How a web grows"</h2>
      <p>
        "Our universe began almost perfectly even. Wherever it was a little denser, it pulled in more, until the faintest ripples had become the largest things there are."
      </p>
      <p>
        "Here, a knot is a crowd of specks that are linked by close neighbors. A ring spreads when two knots merge. Drag to slide space through its own edges, and pinch or scroll to look closer."
      </p>
      <p>
        "To test that gravity grows the web, set Gravity to Half or Double at the start, and run the same mist again. Only the pull changes, and space expands just as before."
      </p>
      <p>
        "Choose a shape and run the clock to today, and that's a try. The web has covered the green discs, and missed the red rings. Back in the mist, arrows show how matter drifted, so gather it at their tails. Tries, at the top, keeps six with each shape's best, and choosing one brings back its mist and its gravity."
      </p>
      <p>
        "With a keyboard, Tab to the sky. The arrow keys slide it, + and − zoom, and Space touches it at the mark in the middle. Hold Space to draw."
      </p>
      <shortcuts.Sheet commands={commands.all}/>
      <footer>
        <button on.click={tour.start()}>"Watch the tour"</button>
        <button class="primary" autofocus on.click={@is_open = false}>"Close"</button>
      </footer>
    </dialog.Dialog>
  }
}
