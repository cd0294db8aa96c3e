import shading { direction, vec2 }
import ../geometry/packing { pack }
import ../rules/clusters { unlit }
import ../rules/space { units_per_cell }
import ../testing/forecasts { foresee }
import ./knots { Knot }

// Each knot is given as the cells that its specks are in. There's also a loose speck at (93, 100).
fn snapshot_of(knots: [List<(Int, Int)>]) -> Snapshot {
  var made = Snapshot {
    places: [pack(corner_of(93, 100))],
    cluster_of: [loose],
    knots: [],
    mergers_so_far: 0,
  }

  for cluster, cells in knots {
    places = cells.map(((x, y)) => corner_of(x, y))
    made.places.append(places.map(pack))
    made.cluster_of.grow_by(places.size, i16(cluster))
    made.knots.push(Knot(cluster, places, false))
  }

  made
}

fn corner_of(x: Int, y: Int) -> Place { Place { x: x * units_per_cell, y: y * units_per_cell } }

test "a touch chooses the knot with the nearest speck, if that or a ring is within reach" {
  // The first knot's ring has a radius of 1.7, and the second's specks lie outside its ring.
  snapshot = snapshot_of([[(100, 100)], [(105, 100), (115, 100)]])
  expect [92.0, 92.5, 102.4, 102.6, 120.5, 121.5].map(x => knot_at(snapshot, vec2(F32(x), 100), 6))
    == [none, 0, 0, 1, 1, none]
  expect knot_at(snapshot_of([]), vec2(93, 100), 6) is none
}

test "a touch reaches through each edge, and from any number of laps away" {
  snapshot = snapshot_of([[(256, 128)], [(1, 1)], [(511, 60)], [(60, 255)]])
  touches = [vec2(510, 1), vec2(1, 254), vec2(510, 254), vec2(2, 60), vec2(60, 2), vec2(-256, 640)]
  expect touches.map(place => knot_at(snapshot, place, 6)) == [1, 1, 1, 2, 3, 0]
}

test "a small knot can be touched though it's within a larger one's radius" {
  snapshot = snapshot_of([[(94, 100), (100, 100), (106, 100)], [(103, 100)]])
  expect knot_at(snapshot, vec2(103, 100), 6) == 1 and knot_at(snapshot, vec2(100, 100), 6) == 0
}

// This is about a fingertip's slack at the closest zoom, in cells.
const least_reach: F32 = 1

test "touching even the farthest of a knot's specks chooses that knot" {
  set_time_limit(5m)
  (history, snapshot) = foresee(60)
  for cluster, knot in snapshot.knots {
    lit = history.origins(60, cluster).lit
    farthest = List
        .filled_by(lit.size, speck => speck)
        .filter(speck => lit[speck] != unlit)
        .map(speck => unpack(snapshot.places[speck]))
        .max_by(place => shortest(place - knot.center).length())
      else panic("a knot has no specks")
    expect knot_at(snapshot, farthest, least_reach) == cluster
  }
}

test "touching the ring of a knot that stands alone chooses it" {
  set_time_limit(5m)
  (_, snapshot) = foresee(60)
  var tried = 0
  for cluster, knot in snapshot.knots {
    if snapshot.knots.count(other => shortest(other.center - knot.center).length() < 15) > 1 {
      continue
    }

    on_ring = knot.center + direction(F32(cluster)) * (1.5 + F32(knot.size).sqrt() * 0.2)
    expect knot_at(snapshot, on_ring, least_reach) == cluster
    tried += 1
  }

  expect tried > 20
}
