import shading { Vec2, vec2, vec3 }
import test_tabs { BrowserTab, TestColor, css, wait }
import ../rules/clusters { unlit }
import ../history/snapshot { Snapshot, pack, unpack }
import ../picture/highlight
import ../picture/lens { shortest }
import ../rules/matter { home }
import ../rules/space { cell_at }
import ../visits { color, foresee, jump_to, look, pixel_of, tap, visit }

with test_tabs

// The color at a place, once the camera has closed in on the patch.
fn color_near(tab: BrowserTab, origins: Origins, place: Vec2, tick: Int) -> TestColor {
  scale = 700 / (origins.patch.radius * 4 + 40) * (0.78 + 0.36 * F32(tick) / 160)
  pixel = vec2(500, 350) + shortest(place - origins.patch.center) * scale
  color(tab, pixel.x.to_int_clamped(), pixel.y.to_int_clamped())
}

// Whether this is the tint's color, at no less than a share of its brightness.
fn shows_tint(seen: TestColor, tint: u8, share: F32) -> Bool {
  hex = highlight.hex_of(tint)
  pure_tint = vec3(F32(hex >> 16), F32((hex >> 8) & 255), F32(hex & 255))
  found = vec3(F32(seen.r), F32(seen.g), F32(seen.b))
  found.length() > pure_tint.length() * share
    and found.normalize_or_zero().dot(pure_tint.normalize_or_zero()) > 0.99
}

// Every third speck, across and down, of those that began around the patch.
fn specks_around(origins: Origins) -> List<Size> {
  (x, y) = (origins.patch.center.x.to_int_clamped(), origins.patch.center.y.to_int_clamped())
  List.filled_by(225, k => cell_at(x - 21 + k % 15 * 3, y - 21 + k / 15 * 3))
}

test "touching a knot lights its specks and the patch that they came from, and nothing else" {
  set_time_limit(12m)
  (history, snapshot) = foresee(60)
  cluster = snapshot.knots.find_where(knot => knot.size > 400) else panic("no large knot")
  origins = history.origins(60, cluster)
  tab = visit()
  jump_to(tab, 60)
  tap(tab, pixel_of(origins.knot.center, 60))
  wait(4s)
  look(tab)
  at_knot = color_near(tab, origins, origins.knot.center, 60)
  expect origins.branches.any(branch => shows_tint(at_knot, branch.tint, 0.9))

  // A ghost marks where each member began. They're checked where no other light is in the way.
  in_the_clear =
    specks_around(origins).filter(speck => is_deserted(unpack(pack(home(speck))), snapshot))
  expect 5 < in_the_clear.count(speck => origins.lit[speck] == unlit) < in_the_clear.size - 5
  for speck in in_the_clear {
    seen = color_near(tab, origins, unpack(pack(home(speck))), 60)
    if origins.lit[speck] == unlit {
      expect seen.r + seen.g < 150
    } else {
      expect shows_tint(seen, origins.lit[speck], 0.5)
    }
  }

  tab.click("Back to the mist")
  wait(2s)
  look(tab)
  (_, mist) = foresee(0)
  expect specks_around(origins).count(speck => origins.lit[speck] != unlit) > 30
  for speck in specks_around(origins) {
    seen = color_near(tab, origins, unpack(mist.places[speck]), 0)
    tint_seen = origins.branches.first_where(branch => shows_tint(seen, branch.tint, 0.85))?.tint
    expect (tint_seen else unlit) == origins.lit[speck]
  }
}

fn is_deserted(place: Vec2, snapshot: Snapshot) -> Bool {
  snapshot.places.all(packed => shortest(unpack(packed) - place).max_abs_component() > 0.75)
}

test "a knot can be touched in the copy of space that's past an edge" {
  set_time_limit(12m)
  knot = foresee(30).1.knots.first_where(it => it.center.x < 30 and 40 < it.center.y < 200)
    else panic("no knot is near the left edge")
  tab = visit()
  jump_to(tab, 30)
  tap(tab, pixel_of(knot.center + vec2(512, 0), 30))
  wait(1s)
  expect tab.texts(css(".knot p")).any(text => text.starts_with("{knot.size} specks"))
}
