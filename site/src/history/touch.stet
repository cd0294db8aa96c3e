// Which knot a touch is meant for.
import shading { Vec2 }
import ../geometry/cells { in_units, shortest }
import ../geometry/packing { place_of, unpack }
import ../rules/clusters { loose }
import ../rules/space { Place }
import ./knots { ring_radius }
import ./snapshot { Snapshot }

// The knot that has the nearest speck, if the touch is within reach of that speck, or of the inside
// of a ring. The place and the reach are in cells.
pub fn knot_at(snapshot: Snapshot, place: Vec2, reach: F32) -> Size? {
  speck = try nearest_member(snapshot, in_units(place))
  is_near_speck = shortest(unpack(snapshot.places[speck]) - place).length() <= reach
  is_near_ring = snapshot.knots.any(
    knot => shortest(knot.center - place).length() <= ring_radius(F32(knot.size)) + reach
  )
  if is_near_speck or is_near_ring { Int(snapshot.cluster_of[speck]) } else { none }
}

// The nearest of the specks that are in knots.
fn nearest_member(snapshot: Snapshot, place: Place) -> Size? {
  claim (result is none) == snapshot.cluster_of.all(cluster => cluster == loose)
  claim if result is some(chosen) {
    snapshot.cluster_of[chosen] != loose and every other in 0..snapshot.cluster_of.size {
      snapshot.cluster_of[other] == loose
        or remoteness(snapshot, chosen, place) <= remoteness(snapshot, other, place)
    }
  }

  List
    .filled_by(snapshot.cluster_of.size, speck => speck)
    .filter(speck => snapshot.cluster_of[speck] != loose)
    .min_by(speck => remoteness(snapshot, speck, place))
}

// The square of a speck's distance from a place, by the shortest way.
fn remoteness(snapshot: Snapshot, speck: Int, place: Place) -> Int {
  step = place.step_to(place_of(snapshot.places[speck]))
  Int(step.x) * step.x + Int(step.y) * step.y
}
