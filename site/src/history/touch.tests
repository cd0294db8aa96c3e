import shading { direction }
import ../picture/lens { shortest }
import ../rules/clusters { unlit }
import ../visits { foresee }
import ./knots
import ./snapshot { unpack }

// This is about a fingertip's slack at the closest zoom, in cells.
const least_reach: F32 = 1

test "touching even the farthest of a knot's specks chooses that knot" {
  set_time_limit(5m)
  (history, snapshot) = foresee(60)
  for cluster, knot in snapshot.knots {
    lit = history.origins(60, cluster).lit
    farthest = List
        .filled_by(lit.size, speck => speck)
        .filter(speck => lit[speck] != unlit)
        .map(speck => unpack(snapshot.places[speck]))
        .max_by(place => shortest(place - knot.center).length())
      else panic("a knot has no specks")
    expect knots.nearest(snapshot.knots, farthest, least_reach) == cluster
  }
}

test "touching the ring of a knot that stands alone chooses it" {
  set_time_limit(5m)
  (_, snapshot) = foresee(60)
  var tried = 0
  for cluster, knot in snapshot.knots {
    if snapshot.knots.count(other => shortest(other.center - knot.center).length() < 20) > 1 {
      continue
    }

    on_ring = knot.center + direction(F32(cluster)) * (1.5 + F32(knot.size).sqrt() * 0.2)
    expect knots.nearest(snapshot.knots, on_ring, least_reach) == cluster
    tried += 1
  }

  expect tried > 20
}
