// Tells the story of the chosen knot.
import icons { Icon }
import ../history/history { Origins }
import ../state/clock
import ../state/tracing
import ./ages { age_at }
import ./rivers { Rivers }

const name_starts: List<Text> = [
  "Al", "Bel", "Cor", "Del", "Er", "Fen", "Hal", "Is", "Kal", "Lum", "Mir", "Nev", "Or", "Pell",
  "Sol", "Tar", "Vel",
]

const name_middles: List<Text> = ["an", "ar", "el", "en", "id", "im", "or"]
const name_ends: List<Text> = ["a", "ia", "is", "on", "e", "us"]

pub view KnotCard(origins: Origins) {
  // In a small window, the story is folded away until it's asked for.
  var is_unfolded = false
  live specks = "{origins.knot.size.with_commas()} specks"

  <aside class="knot panel" class.unfolded={@is_unfolded} aria-label="The chosen knot">
    <header>
      <h2>{name_of(origins.knot.id)}</h2>
      <button
        class="unfold ghost icon small"
        aria-label="Its story"
        aria-expanded={@is_unfolded}
        on.click={@is_unfolded = not @is_unfolded}
      >
        <Icon name={if @is_unfolded { icons.chevron_up } else { icons.chevron_down }}/>
      </button>
      <button class="let-go ghost icon small" aria-label="Let go" on.click={tracing.let_go()}>
        <Icon name={icons.x}/>
      </button>
    </header>
    <div class="story">
      if tracing.is_outdated {
        <p>
          "These {@specks} made this knot before a change to the mist or to gravity. See where they go now."
        </p>
      } else {
        <p>"{@specks} at {age_at(origins.tick)}. {ancestry(origins.branches.size - 1)}"</p>
        <Rivers branches={origins.branches} now={clock.tick}/>
      }
    </div>
    if not tracing.is_outdated {
      if clock.goal < origins.tick {
        <button class="replay" on.click={clock.head_for(origins.tick, :tracing)}>
          <Icon name={icons.fast_forward}/>"Watch it form"
        </button>
      } else {
        <button class="replay" on.click={clock.head_for(0, :tracing)}>
          <Icon name={icons.rewind}/>"Trace it back"
        </button>
      }
    }
    <small>"The outline shows where its specks began."</small>
  </aside>
}

// The lists' lengths have no common factor, so they make 714 names. But an id goes to every knot
// that has ever formed, so even a sky of 212 can have two whose ids are 714 apart, with one name.
fn name_of(id: Int) -> Text {
  name_starts[id % name_starts.size]
    + name_middles[id % name_middles.size]
    + name_ends[id % name_ends.size]
}

fn ancestry(mergers: Int) -> Text {
  if mergers == 0 {
    "It grew without a merger."
  } else {
    "It took in {mergers.with_noun("other knot", "other knots")}."
  }
}

expect Set.of(List.filled_by(714, name_of)).size == 714
