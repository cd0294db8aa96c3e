// The knot that a visitor has touched, and where it came from.
import shading { Vec2 }
import ../geometry/packing { as_drawn, place_of }
import ../history/history { Origins }
import ../history/touch { knot_at }
import ../history/trace { Choice, Trace }
import ../picture/aiming { Subject }
import ../picture/lens { Lens }
import ../picture/screen { Screen }
import ../rules/clusters { unlit }
import ../rules/matter { home }
import ../rules/space { Place }
import ./camera
import ./clock
import ./cosmos

// A choice is `wanted` until the worker has answered it.
pub var wanted: Choice? = none
pub var shown: Trace? = none

// This rises from 0 to 1 as the highlight fades in.
pub var strength: F32 = 0

// The specks stay lit when the mist or gravity is changed, so that the visitor can see where they
// go instead. But the knot and its family belong to a history that's gone.
pub live is_outdated = @shown is some(lit) and lit.choice.revision != cosmos.revision

live lit_specks: List<Int> = if @shown is some(traced) {
  lit = traced.origins.lit
  List.filled_by(lit.size, speck => speck).filter(speck => lit[speck] != unlit)
} else {
  []
}

live patch: List<Place> = @lit_specks.map(home)

// At the start, the specks are within about a cell of home, and a smudge hardly moves them.
live lit_places: List<Place> = if clock.tick > 0 and cosmos.snapshots.get(clock.tick) is some(now) {
  @lit_specks.map(speck => place_of(now.places[speck]))
} else {
  @patch
}

// The lit specks and their patch, for the camera to keep in sight.
pub live subject: Subject? = if @lit_specks.is_empty() {
  none
} else {
  Subject.of_specks(@lit_places, @patch)
}

pub fn is_all_clear(screen: Screen, lens: Lens) -> Bool {
  (@patch + @lit_places).all(place => screen.is_clear(as_drawn(place), lens))
}

// Chooses the nearest knot, or lets go of the chosen one if there's none within reach.
pub fn touch(place: Vec2, reach: F32) {
  now = cosmos.snapshots.get(clock.tick) else return
  if knot_at(now, place, reach) is some(cluster) { choose(cluster) } else { let_go() }
}

// Chooses the largest knot, or the next one down from the knot that's chosen already.
pub fn choose_next() {
  now = cosmos.snapshots.get(clock.tick) else return
  ranked = List.filled_by(now.knots.size, k => k).sorted_by(cluster => -now.knots[cluster].size)
  if ranked.is_empty() { return }
  rank = ranked.find_where(cluster => now.knots[cluster].id == chosen_id()) else -1
  choose(ranked[(rank + 1) % ranked.size])
}

// The knot that was last chosen from this mist, whether or not it's shown yet.
fn chosen_id() -> Int? {
  choice = try (if @wanted is none { @shown?.choice } else { @wanted })
  if choice.revision != cosmos.revision { return none }
  cosmos.snapshots[choice.tick].knots[choice.cluster].id
}

fn choose(cluster: Size) {
  revision = cosmos.revision else return
  clock.pause()
  @wanted = Choice { revision, tick: clock.tick, cluster }
}

pub fn let_go() {
  if @shown is not none { camera.go_home() }
  (@wanted, @shown, @strength) = (none, none, 0)
}

// An answer is dropped if the visitor has moved on while the worker was busy.
pub fn answer(choice: Choice, take origins: Origins) {
  claim if old @wanted != choice { @wanted == old @wanted and identical(@shown, old @shown) }
  claim if old @wanted == choice { @wanted is none and @shown?.choice == choice }

  if @wanted != choice { return }
  camera.show_knot()
  (@wanted, @shown) = (none, Trace { choice, origins: Frozen.of(origins) })
}

pub fn pass(seconds: F64) {
  if @shown is not none { @strength = min(@strength + F32(seconds) * 2, 1) }
}
