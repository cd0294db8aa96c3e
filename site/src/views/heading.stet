// The title, a line that says what's happening or what to do next, and a count of what there is.

import ../state/challenge
import ../state/clock
import ../state/cosmos
import ../state/tour
import ../state/tracing
import ./help { Help }
import ./try_list { TryList }

pub view Heading() {
  <header class.has-shape={challenge.shape is not none}>
    <hgroup>
      <h1>"Thumbprint on the Universe"</h1>
      <p role="status">{caption()}</p>
    </hgroup>
    if cosmos.snapshots.get(clock.tick) is some(now) {
      <dl class="census">
        <div><dt>"specks"</dt><dd>{now.places.size.with_commas()}</dd></div>
        <div><dt>"knots"</dt><dd>{now.knots.size}</dd></div>
        <div><dt>"mergers"</dt><dd>{now.mergers_so_far}</dd></div>
      </dl>
    }

    // The tour closes the list and hides its button.
    if not challenge.tries.listed.is_empty() { <TryList key={tour.is_on}/> }
    <Help/>
  </header>
}

fn caption() -> Text {
  shape = challenge.shape else return caption_at(clock.tick)
  if clock.tick == 0
      and challenge.lesson is some(last)
      and last.score.dots.any(dot => dot.has_arrow()) {
    missed = (last.score.dots.size - last.score.covered()).with_noun("dot", "dots")
    "Try {last.number} missed {missed} of the {shape.name}. Gather the mist at the arrows' tails, then start the clock."
  } else if clock.tick == 0 {
    "Gather the mist along the dotted {shape.name}, then start the clock."
  } else if clock.is_today and challenge.score is some(score) {
    count = "{score.covered()} of its {score.dots.size} dots"
    hint = if tracing.shown is none { " Touch a knot to see where it came from." } else { "" }
    "The web covers {score.percent()}% of the {shape.name}, {count}.{hint}"
  } else {
    caption_at(clock.tick)
  }
}

table caption_at(tick: Int) -> Str {
  0         => "The young universe is an almost even mist. Smudge it, then start the clock."
  1..=24    => "Space expands, and the slightly denser places pull on everything around them."
  25..=59   => "Matter drains out of the voids and piles up along filaments."
  60..=109  => "Knots grow where the strands meet. Touch one to see where it came from."
  110..=159 => "The knots slide along the filaments, and merge into great clusters."
  else      => "This is today's cosmic web. Touch a knot to see where it came from."
}
