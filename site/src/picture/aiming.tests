import ../geometry/packing { as_drawn, place_of }
import ../rules/matter { birthplace }
import ../testing/forecasts { foresee }

fn area(x: F32, y: F32, width: F32, height: F32) -> Area {
  Area { low: vec2(x, y), high: vec2(x + width, y + height) }
}

// A card and the clock's panel, as they are today in windows of these sizes.
const screens: List<Screen> = [
  Screen { size: vec2(1000, 700), controls: [area(676, 94, 304, 380), area(20, 624, 768, 60)] },
  Screen { size: vec2(390, 800), controls: [area(20, 72, 350, 230), area(20, 693, 350, 91)] },
  Screen { size: vec2(375, 553), controls: [area(20, 100, 335, 56), area(20, 446, 335, 91)] },
  Screen { size: vec2(667, 375), controls: [area(353, 60, 304, 56), area(10, 315, 647, 54)] },
]

test "under Double, each of today's 212 knots is shown clear, with all of its patch" {
  set_time_limit(12m)
  snapshot = foresee(160, gravity: :double).1
  var members = List.filled(snapshot.knots.size, List<Int>())
  for speck, cluster in snapshot.cluster_of {
    if cluster >= 0 { members[cluster].push(speck) }
  }

  expect members.size == 212
  for specks in members {
    (places, patch) =
      (specks.map(speck => place_of(snapshot.places[speck])), specks.map(birthplace))
    usual = Aim { center: Crowd(patch).center, zoom: 5 }
    for screen in screens {
      lens =
        aim_at(Subject.of_specks(places, patch), usual, screen, 160.0).lens(screen.aspect(), 160.0)
      expect (places + patch).all(place => screen.is_clear(as_drawn(place), lens))
    }
  }
}

test "anything is shown whole if it can be, and otherwise its heart is, from as far out as can be" (
  corner: (u16, u8),
  size: (u16, u8),
  share: (u8, u8),
  usual_center: (i16, i16),
  which: u8,
) {
  screen = screens[which % 4]
  bounds = area(F32(corner.0 % 512), F32(corner.1), F32(size.0 % 512 + 1), F32(size.1) + 1)
  heart = bounds.low + bounds.size() * vec2(F32(share.0), F32(share.1)) / 255
  usual = Aim { center: vec2(F32(usual_center.0), F32(usual_center.1)), zoom: F32(which % 9 + 1) }
  aim = aim_at(Subject { bounds, heart }, usual, screen, 160.0)
  lens = aim.lens(screen.aspect(), 160.0)
  farthest = zoom_to_fit(screen.aspect(), space_size)
  expect farthest <= aim.zoom <= usual.zoom and screen.is_clear(heart, lens)

  // Each of these screens has room for 240 cells by 200.
  is_whole = List
    .filled_by(25, k => vec2(F32(k % 5), F32(k / 5)) / 4)
    .all(part => screen.is_clear(bounds.low + bounds.size() * part, lens))
  expect is_whole or (aim.zoom == farthest and (bounds.size().x > 240 or bounds.size().y > 200))
}

test "what's clear already is left as it is" {
  subject = Subject { bounds: area(90, 90, 20, 20), heart: vec2(100, 100) }
  usual = Aim { center: vec2(101, 99), zoom: 2 }
  expect screens.all(screen => aim_at(subject, usual, screen, 0.0) == usual)
}
