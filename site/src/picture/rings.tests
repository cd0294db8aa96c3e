import shading { direction, vec2 }
import test_tabs { BrowserTab, wait }
import ../physics/gravity { Gravity }
import ../testing/forecasts { fitted_pixel_of, foresee, pixel_of }
import ../testing/readings { color, look }
import ../testing/visits { jump_to, visit }

fn knot_at(id: Int, x: F32, y: F32) -> Knot {
  Knot { id, size: 100, center: vec2(x, y), has_just_merged: false }
}

test "a ring follows its own knot, through an edge too, and goes when the knot does" {
  earlier = [knot_at(4, 511, 1), knot_at(5, 300, 60), knot_at(6, 100, 100)]
  later = [knot_at(6, 104, 100), knot_at(7, 300, 60), knot_at(4, 3, 253)]
  expect around_knots(earlier, later, 0.25).map(ring => ring.center)
    == [vec2(512, 0), vec2(101, 100)]
}

test "the ten largest knots have bold rings, or all of them if there are fewer" (extras: List<u8>) {
  knots = List.filled_by(extras.size, k => Knot { ..knot_at(k, 0, 0), size: 48 + Int(extras[k]) })
  rings = around_knots(knots, knots, 0)
  bold_sizes = knots.filter(knot => rings[knot.id].color.a == 1).map(knot => knot.size)
  expect bold_sizes.sorted() == knots.map(knot => knot.size).sorted()[max(knots.size - 10, 0)..]
  expect rings.all(ring => ring.color.a == 1 or ring.color.a < 0.1)
}

// Whether the ring is bright gold in each of twelve directions.
fn shows_bold_ring(tab: BrowserTab, knot: Knot, pixel_at: fn(Vec2) -> (Int, Int)) -> Bool {
  List.filled_by(12, k => direction(F32(k) * 0.52)).all(outward => {
    [-0.3, 0.0, 0.3].any(off => {
      place = knot.center + outward * (1.5 + F32(knot.size).sqrt() * 0.2 + F32(off))
      seen = color(tab, pixel_at(place))
      seen.r > 170 and seen.g > 150 and seen.r > seen.b
    })
  })
}

test "the ten largest knots' rings plainly show, today under Half and early under Ours"
    with test_tabs {
  set_time_limit(12m)
  (gravity, tick) = each((Gravity.half, 160), (Gravity.ours, 27))
  ranked = foresee(tick, gravity: gravity).1.knots.sorted_by(knot => -knot.size)
  tab = visit()
  tab.click(gravity.label)
  jump_to(tab, tick)
  look(tab)

  // By today, space has swollen past the sides of the opening view.
  in_view = ranked[..10].filter(knot => 15 < pixel_of(knot.center, tick).0 < 985)
  expect in_view.size >= 7 and ranked[9].size < 200
  expect in_view.all(knot => shows_bold_ring(tab, knot, place => pixel_of(place, tick)))
  if in_view.size < 10 {
    tab.click("See all of space")
    wait(4s)
    look(tab)
    expect List
      .filled_by(20, k => k)
      .all(
        k => shows_bold_ring(tab, ranked[k], place => fitted_pixel_of(place, tick, (1000, 700)))
          == (k < 10)
      )
  }
}
