// The knot that a visitor has touched, and where it came from.
import shading { Vec2 }
import ../history/history { Origins }
import ../history/touch { knot_at }
import ../history/trace { Choice, Trace }
import ./camera
import ./clock
import ./cosmos

// A choice is `wanted` until the worker has answered it.
pub var wanted: Choice? = none
pub var shown: Trace? = none

// This rises from 0 to 1 as the highlight fades in.
pub var opacity: F32 = 0

// The specks stay lit when the mist or gravity is changed, so that the visitor can see where they
// go instead. But the knot and its family belong to a history that's gone.
pub live is_outdated = @shown is some(lit) and lit.choice.revision != cosmos.revision

// Chooses the nearest knot, or lets go of the chosen one if there's none within reach.
pub fn touch(place: Vec2, reach: F32) {
  now = cosmos.snapshots.get(clock.tick) else return
  if knot_at(now, place, reach) is some(cluster) { choose(cluster) } else { let_go() }
}

// Chooses the largest knot, or the next one down from the knot that's chosen already.
pub fn choose_next() {
  now = cosmos.snapshots.get(clock.tick) else return
  ranked = List.filled_by(now.knots.size, k => k).sorted_by(cluster => -now.knots[cluster].size)
  if ranked.is_empty() { return }
  rank = ranked.find_where(cluster => now.knots[cluster].id == chosen_id()) else -1
  choose(ranked[(rank + 1) % ranked.size])
}

// The knot that was last chosen from this mist, whether or not it's shown yet.
fn chosen_id() -> Int? {
  choice = try (if @wanted is none { @shown?.choice } else { @wanted })
  if choice.revision != cosmos.revision { return none }
  cosmos.snapshots[choice.tick].knots[choice.cluster].id
}

fn choose(cluster: Size) {
  revision = cosmos.revision else return
  clock.pause()
  @wanted = Choice { revision, tick: clock.tick, cluster }
}

pub fn let_go() {
  if @shown is not none { camera.go_home() }
  (@wanted, @shown, @opacity) = (none, none, 0)
}

// An answer is dropped if the visitor has moved on while the worker was busy.
pub fn answer(choice: Choice, take origins: Origins) {
  claim if old @wanted != choice { @wanted == old @wanted and identical(@shown, old @shown) }
  claim if old @wanted == choice { @wanted is none and @shown?.choice == choice }

  if @wanted != choice { return }
  camera.show_knot()
  (@wanted, @shown) = (none, Trace { choice, origins: Frozen.of(origins) })
}

pub fn pass(seconds: F64) {
  if @shown is not none { @opacity = min(@opacity + F32(seconds) * 2, 1) }
}
