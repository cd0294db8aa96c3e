import shading { Vec2, direction }
import test_tabs { BrowserTab, css, open_tab, wait }
import ./visits { brightness, color, foresee, jump_to, look, pixel_of, visit }

with test_tabs

test "an even mist grows into dark voids, blue strands and golden knots" {
  set_time_limit(12m)
  tab = visit()
  look(tab)
  points = List.filled_by(300, k => (200 + 2 * k, 350))
  expect points.all(((x, y)) => 90 < brightness(tab, x, y) < 520)

  tab.click("Start the clock")
  wait(42s)
  look(tab)
  colors = points.map(((x, y)) => color(tab, x, y))
  expect colors.count(seen => seen.r + seen.g + seen.b < 90) > 100
  expect colors.any(seen => seen.b > 120 and seen.b > seen.r + 40)
  expect colors.any(seen => seen.r > 220 and seen.r > seen.b + 30)
  expect tab.browser_messages() == []
}

test "a browser that has no GPU is told so" {
  expect open_tab("/").is_visible("This page needs WebGPU.")
}

test "the clock plays, pauses, jumps and rewinds" {
  set_time_limit(12m)
  tab = visit()
  expect tab.texts(css(".age > *")) == ["49 million years", "space stretched 1×"]

  tab.click("Start the clock")
  wait(2s)
  tab.click("Pause")
  wait(2s)
  expect tab.value("Time") == "8"

  tab.type("Time", "40")
  wait(2s)
  expect tab.texts(css(".age > *")) == ["2.4 billion years", "space stretched 13×"]
  expect tab.is_visible("Matter drains out of the voids and piles up along filaments.")

  tab.click("Back to the mist")
  wait(1s)
  expect tab.value("Time") == "0"
}

test "the picture comes back after the GPU is lost" {
  set_time_limit(12m)
  tab = visit()
  look(tab)
  before = color(tab, 400, 300)
  tab.lose_gpu()
  wait(10s)
  look(tab)
  expect color(tab, 400, 300) == before and brightness(tab, 400, 300) > 90
}

// Whether a thin circle stands out in red from what's beside it, in most of twelve directions.
fn shows_circle(tab: BrowserTab, center: Vec2, radius: F32, tick: Int) -> Bool {
  List.filled_by(12, k => direction(F32(k) * 0.52)).count(outward => {
    reds = [-1.2, -0.25, 0.0, 0.25, 1.2].map(off => {
      (x, y) = pixel_of(center + outward * (radius + F32(off)), tick)
      color(tab, x, y).r
    })

    max(reds[1], max(reds[2], reds[3])) > max(reds[0], reds[4]) + 20
  }) >= 8
}

test "knots are counted and ringed where they are, and a merger sends out a ripple" {
  set_time_limit(12m)
  (_, snapshot) = foresee(70)
  tab = visit()
  jump_to(tab, 70)
  look(tab)
  expect snapshot.knots.size > 100 and snapshot.mergers_so_far > 10
  expect tab.texts(css(".census dd"))
    == ["131,072", "{snapshot.knots.size}", "{snapshot.mergers_so_far}"]

  largest = snapshot.knots.max_by(knot => knot.size) else panic("no knots")
  (x, y) = pixel_of(largest.center, 70)
  expect brightness(tab, x, y) > 600
  expect shows_circle(tab, largest.center, 1.5 + F32(largest.size).sqrt() * 0.2, 70)

  // Two ticks on, a ripple is 1.94 times as wide as the knot's ring.
  merged = snapshot.knots.first_where(knot => knot.has_just_merged) else panic("no mergers")
  ripple_radius = (1.5 + F32(merged.size).sqrt() * 0.2) * 1.94
  expect not shows_circle(tab, merged.center, ripple_radius, 70)
  tab.click("Start the clock")
  look(tab)
  expect shows_circle(tab, merged.center, ripple_radius, 72)
}
