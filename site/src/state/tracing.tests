import shading { Vec2, vec2, vec3 }
import test_tabs { BrowserTab, TestColor, css, wait }
import ../geometry/cells { shortest }
import ../geometry/packing { as_drawn, unpack }
import ../history/snapshot { Snapshot }
import ../picture/highlight
import ../rules/clusters { unlit }
import ../rules/matter { birthplace }
import ../rules/space { cell_at }
import ../testing/forecasts { foresee, pixel_of }
import ../testing/readings { census, color, look, named_gravity, specks_on_card }
import ../testing/visits { click_at, drag, jump_to, visit }

with test_tabs

// The color at a place, once the camera has closed in on the patch.
fn color_near(tab: BrowserTab, origins: Origins, place: Vec2, tick: Int) -> TestColor {
  scale = 700 / (origins.patch.radius * 4 + 40) * (0.78 + 0.36 * F32(tick) / 160)
  pixel = vec2(500, 350) + shortest(place - origins.patch.center) * scale
  color(tab, (pixel.x.to_int_clamped(), pixel.y.to_int_clamped()))
}

// Whether this is the tint's color, at no less than a share of its brightness.
fn shows_tint(seen: TestColor, tint: u8, share: F32) -> Bool {
  hex = highlight.hex_of(tint)
  pure_tint = vec3(F32(hex >> 16), F32((hex >> 8) & 255), F32(hex & 255))
  found = vec3(F32(seen.r), F32(seen.g), F32(seen.b))
  found.length() > pure_tint.length() * share
    and found.normalize_or_zero().dot(pure_tint.normalize_or_zero()) > 0.99
}

// Every third speck, across and down, of those that began around the patch.
fn specks_around(origins: Origins) -> List<Size> {
  (x, y) = (origins.patch.center.x.to_int_clamped(), origins.patch.center.y.to_int_clamped())
  List.filled_by(225, k => cell_at(x - 21 + k % 15 * 3, y - 21 + k / 15 * 3))
}

test "touching a knot lights its specks and the patch that they came from, and nothing else" {
  set_time_limit(12m)
  (history, snapshot) = foresee(60)
  cluster = snapshot.knots.find_where(knot => knot.size > 400) else panic("no large knot")
  origins = history.origins(60, cluster)
  tab = visit()
  jump_to(tab, 60)
  click_at(tab, pixel_of(origins.knot.center, 60))
  wait(4s)
  look(tab)
  at_knot = color_near(tab, origins, origins.knot.center, 60)
  expect origins.branches.any(branch => shows_tint(at_knot, branch.tint, 0.9))
  expect_ghosts(tab, origins, snapshot, specks_around(origins))

  tab.click("Back to the mist")
  wait(2s)
  look(tab)
  expect specks_around(origins).count(speck => origins.lit[speck] != unlit) > 30
  expect_lit_mist(tab, origins, specks_around(origins))
}

// A ghost marks where each member began. They're checked where no other light is in the way.
fn expect_ghosts(tab: BrowserTab, origins: Origins, snapshot: Snapshot, specks: [Size]) {
  is_clear = deserted_birthplaces(snapshot)
  in_the_clear = specks.filter(speck => is_clear[speck])
  expect 5 < in_the_clear.count(speck => origins.lit[speck] == unlit) < in_the_clear.size - 5
  for speck in in_the_clear {
    seen = color_near(tab, origins, as_drawn(birthplace(speck)), origins.tick)
    if origins.lit[speck] == unlit {
      expect seen.r + seen.g < 150
    } else {
      expect shows_tint(seen, origins.lit[speck], 0.5)
    }
  }
}

// At the first tick, each of these specks has its own tint if it's a member, and none if it isn't.
fn expect_lit_mist(tab: BrowserTab, origins: Origins, specks: [Size]) {
  (_, mist) = foresee(0)
  for speck in specks {
    seen = color_near(tab, origins, unpack(mist.places[speck]), 0)
    tint_seen = origins.branches.first_where(branch => shows_tint(seen, branch.tint, 0.85))?.tint
    expect (tint_seen else unlit) == origins.lit[speck]
  }
}

// For each speck, whether no speck is now within three quarters of a cell of where it began.
fn deserted_birthplaces(snapshot: Snapshot) -> List<Bool> {
  var is_deserted = List.filled(snapshot.places.size, true)
  for place in snapshot.places.map(unpack) {
    for k in 0..9 {
      speck = cell_at(place.x.to_int_clamped() + k % 3 - 1, place.y.to_int_clamped() + k / 3 - 1)
      if shortest(place - as_drawn(birthplace(speck))).max_abs_component() <= 0.75 {
        is_deserted[speck] = false
      }
    }
  }

  is_deserted
}

test "a knot can be touched in the copy of space that's past an edge" {
  set_time_limit(12m)
  knot = foresee(30).1.knots.first_where(it => it.center.x < 30 and 40 < it.center.y < 200)
    else panic("no knot is near the left edge")
  tab = visit()
  jump_to(tab, 30)
  click_at(tab, pixel_of(knot.center + vec2(512, 0), 30))
  wait(1s)
  expect specks_on_card(tab) == knot.size
}

test "close up, a touch inside a knot's ring still chooses it" {
  set_time_limit(12m)
  knot = foresee(60).1.knots.max_by(it => it.size) else panic("no knots")
  tab = visit()
  jump_to(tab, 60)
  drag(tab, pixel_of(knot.center, 60), (500, 350))
  for _ in 0..20 { tab.scroll_by(css("canvas"), 0.0, -100.0) }

  // A cell is now 17.9 pixels wide.
  ring = (1.5 + F32(knot.size).sqrt() * 0.2) * 17.9
  click_at(tab, (500, 350 - (ring * 0.9).to_int_clamped()))
  wait(1s)
  expect specks_on_card(tab) == knot.size
}

test "a patch that lies across an edge is drawn whole" {
  set_time_limit(12m)
  (history, snapshot) = foresee(60)

  // These are the specks that began just inside the top edge and the bottom one, if their ghosts
  // would be in the clear.
  is_clear = deserted_birthplaces(snapshot)
  sides = [0, 248].map(
    row => List
      .filled_by(8 * 512, k => cell_at(k % 512, row + k / 512))
      .filter(speck => is_clear[speck])
  )
  origins = List
      .filled_by(snapshot.knots.size, cluster => history.origins(60, cluster))
      .first_where(it => sides.all(side => side.count(speck => it.lit[speck] != unlit) > 5))
    else panic("no patch lies across the top edge")
  tab = visit()
  jump_to(tab, 60)
  click_at(tab, pixel_of(origins.knot.center, 60))
  wait(4s)
  look(tab)

  for side in sides {
    nearby = side.filter(
      speck => shortest(as_drawn(birthplace(speck)) - origins.patch.center).length() < 12
    )
    expect_ghosts(tab, origins, snapshot, nearby)
  }
}

test "a second knot is lit in place of the first, and stays lit when the mist is changed" {
  set_time_limit(12m)
  (history, snapshot) = foresee(30)
  ranked = List.filled_by(snapshot.knots.size, k => k).sorted_by(k => -snapshot.knots[k].size)
  second = history.origins(30, ranked[1])
  tab = visit()
  jump_to(tab, 30)
  tab.press("k")
  look(tab)
  expect specks_on_card(tab) == snapshot.knots[ranked[0]].size
  tab.press("k")
  jump_to(tab, 0)
  wait(1s)
  look(tab)
  expect specks_on_card(tab) == second.knot.size
  expect specks_around(second).count(speck => second.lit[speck] != unlit) > 10
  expect_lit_mist(tab, second, specks_around(second))

  // The same specks stay lit when the mist is changed. This one ends up as it was.
  tab.click("Fresh mist")
  wait(1s)
  tab.click("Undo")
  look(tab)
  expect_lit_mist(tab, second, specks_around(second))
}

test "a change of gravity leaves the same specks lit, and takes away the card's rivers" {
  set_time_limit(12m)
  (history, snapshot) = foresee(160)
  cluster = snapshot.knots.find_where(knot => knot.size == 1013) else panic("Isena is missing")
  isena = history.origins(160, cluster)
  tab = visit()
  jump_to(tab, 160)
  expect census(tab) == ["131,072", "336", "84"] and named_gravity(tab) == []
  tab.press("k")
  wait(1s)
  tab.click("Trace it back")
  wait(11s)
  tab.click("Ours")
  wait(1s)
  expect tab.texts(css(".knot h2")) == ["Isena"] and tab.count(css(".rivers")) == 1

  tab.click("Double")
  look(tab)
  expect_lit_mist(tab, isena, specks_around(isena))
  jump_to(tab, 160)
  expect tab.count(css(".rivers")) == 0
    and tab.texts(css(".knot p")) == [
      "These 1,013 specks made this knot before a change to the mist or to gravity. See where they go now.",
    ]

  // The view has followed them. Slid away and back at the start, it stays on the patch.
  jump_to(tab, 0)
  for key in ["left", "right"] { tab.press_in(css("canvas"), key) }
  jump_to(tab, 160)

  // They're lit wherever Double has taken them. Where two tints overlap, their colors blend.
  look(tab)
  places = foresee(160, gravity: :double).1.places.map(unpack)
  members = List.filled_by(places.size, speck => speck).filter(speck => isena.lit[speck] != unlit)
  unblended = members.filter(
    a => members.all(
      b => isena.lit[a] == isena.lit[b] or shortest(places[a] - places[b]).length() > 0.5
    )
  )
  expect unblended.size > 100
  for speck in unblended {
    expect shows_tint(color_near(tab, isena, places[speck], 160), isena.lit[speck], 0.7)
  }
}
