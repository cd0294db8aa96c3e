// Gathers what the painter needs from the rest of the page's state.
import ../picture/painter { Scene }
import ../picture/rings { Ring, ripple_ticks }
import ./camera
import ./challenge
import ./clock
import ./cosmos
import ./tracing

// There's nothing to draw until the worker has made the first snapshot.
pub fn current() -> Scene? {
  tick = clock.time.floor().to_int_clamped()
  earlier = try cosmos.snapshots.get(tick)
  later = try cosmos.snapshots.get(clock.time.ceil().to_int_clamped())
  var marks = rings.around_knots(earlier.knots, later.knots, F32(clock.time - F64(tick)))
  if clock.is_playing { marks.append(merger_ripples(tick)) }
  if challenge.scored_dots.is_empty() { marks.append(challenge.outline.map(rings.guide_dot)) }

  Scene {
    lens: camera.lens,
    revision: try cosmos.revision,
    time: clock.time,
    earlier,
    later,
    rings: marks,
    scored_dots: challenge.scored_dots,
    is_at_start: clock.is_at_start,
    traced: tracing.shown,
    highlight_opacity: tracing.opacity,
  }
}

fn merger_ripples(now: Int) -> List<Ring> {
  var ripples = List<Ring>()
  for tick in max(now - ripple_ticks + 1, 0)..=now {
    for knot in cosmos.snapshots[tick].knots {
      if knot.has_just_merged {
        ripples.push(rings.ripple(knot, F32(clock.time - F64(tick))))
      }
    }
  }

  ripples
}
