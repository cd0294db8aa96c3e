// Tests of the page as a whole. Those of a single feature are beside it, in state/ and views/.
import shading { Vec2, direction }
import test_tabs { BrowserTab, css, open_tab, wait }
import ./testing/forecasts { foresee, pixel_of }
import ./testing/readings { brightness, brightness_of, census, color, look }
import ./testing/visits { click_at, jump_to, visit }

with test_tabs

test "the first visit in README.md runs as shown" {
  set_time_limit(12m)
  tab = visit()
  tab.click("Start the clock")
  wait(41s)
  expect tab.texts(css(".age b")) == ["13.8 billion years"]
  expect census(tab) == ["131,072", "336", "84"]

  tab.press("k")
  wait(1s)
  expect tab.texts(css(".knot h2")) == ["Isena"]
  expect tab.has_text(css(".knot p"), "1,013 specks at 13.8 billion years.")

  tab.click("Trace it back")
  wait(11s)
  look(tab)
  expect tab.value("Time") == "0" and has_mint_near_middle(tab)
}

test "an even mist grows into dark voids, blue strands and golden knots" {
  set_time_limit(12m)
  tab = visit()
  look(tab)
  points = List.filled_by(300, k => (200 + 2 * k, 350))
  expect points.all(at => 90 < brightness(tab, at) < 520)

  tab.click("Start the clock")
  wait(42s)
  look(tab)
  colors = points.map(at => color(tab, at))
  expect colors.count(seen => brightness_of(seen) < 90) > 100
  expect colors.any(seen => seen.b > 120 and seen.b > seen.r + 40)
  expect colors.any(seen => seen.r > 220 and seen.r > seen.b + 30)
  expect tab.browser_messages() == []
}

test "a browser that has no GPU is told so" {
  expect open_tab("/").is_visible("This page needs WebGPU.")
}

test "the clock plays, pauses, jumps and rewinds" {
  set_time_limit(12m)
  tab = visit()
  expect tab.texts(css(".age > *")) == ["49 million years", "space stretched 1×"]

  tab.click("Start the clock")
  wait(2s)
  tab.click("Pause")
  wait(2s)
  expect tab.value("Time") == "8"

  tab.type("Time", "40")
  wait(2s)
  expect tab.texts(css(".age > *")) == ["2.4 billion years", "space stretched 13×"]
  expect tab.is_visible("Matter drains out of the voids and piles up along filaments.")

  tab.click("Back to the mist")
  wait(1s)
  expect tab.value("Time") == "0"
}

test "the clock's button says what it will do" {
  set_time_limit(12m)
  button = css(".timeline .primary")
  tab = visit()
  expect tab.texts(button) == ["Start the clock"]
  tab.click(button)
  expect tab.texts(button) == ["Pause"]
  wait(5s)
  tab.click(button)
  wait(1s)
  expect tab.value("Time") == "20" and tab.texts(button) == ["Keep going"]
  tab.click(button)
  wait(1s)
  expect tab.value("Time") == "24" and tab.texts(button) == ["Pause"]
  jump_to(tab, 160)
  expect tab.texts(button) == ["Watch again"]
  jump_to(tab, 0)
  expect tab.texts(button) == ["Start the clock"]
}

test "Watch again runs the clock from the start, and on to the same today" {
  set_time_limit(12m)
  tab = visit()
  jump_to(tab, 160)
  tab.click("Watch again")
  wait(5s)
  expect tab.value("Time") == "20" and tab.texts(css(".age b")) == ["935 million years"]
  expect tab.is_visible("Pause")
  wait(36s)
  expect tab.value("Time") == "160" and census(tab) == ["131,072", "336", "84"]
}

test "the picture comes back after the GPU is lost" {
  set_time_limit(12m)
  tab = visit()
  look(tab)
  before = color(tab, (400, 300))
  tab.lose_gpu()
  wait(10s)
  look(tab)
  expect color(tab, (400, 300)) == before and brightness(tab, (400, 300)) > 90
}

// Whether a thin circle stands out in red from what's beside it, in most of twelve directions.
fn shows_circle(tab: BrowserTab, center: Vec2, radius: F32, tick: Int) -> Bool {
  List.filled_by(12, k => direction(F32(k) * 0.52)).count(outward => {
    reds = [-1.2, -0.25, 0.0, 0.25, 1.2].map(
      off => color(tab, pixel_of(center + outward * (radius + F32(off)), tick)).r
    )

    max(reds[1], max(reds[2], reds[3])) > max(reds[0], reds[4]) + 20
  }) >= 8
}

test "knots are counted and ringed where they are, and a merger sends out a ripple" {
  set_time_limit(12m)
  var tick = 70
  var (history, snapshot) = foresee(tick)
  while not snapshot.knots.any(knot => knot.has_just_merged) {
    snapshot = history.advance()
    tick += 1
  }

  tab = visit()
  jump_to(tab, tick)
  look(tab)
  expect snapshot.knots.size > 100 and snapshot.mergers_so_far > 10
  expect census(tab) == ["131,072", "{snapshot.knots.size}", "{snapshot.mergers_so_far}"]

  largest = snapshot.knots.max_by(knot => knot.size) else panic("no knots")
  expect brightness(tab, pixel_of(largest.center, tick)) > 600
  expect shows_circle(tab, largest.center, 1.5 + F32(largest.size).sqrt() * 0.2, tick)

  // Two ticks on, a ripple is 1.94 times as wide as the knot's ring.
  merged = snapshot.knots.first_where(knot => knot.has_just_merged) else panic("no mergers")
  ripple_radius = (1.5 + F32(merged.size).sqrt() * 0.2) * 1.94
  expect not shows_circle(tab, merged.center, ripple_radius, tick)
  tab.click("Keep going")
  look(tab)
  expect shows_circle(tab, merged.center, ripple_radius, tick + 2)
}

test "specks sparkle in the mist, which carries on more dimly past its edge" {
  set_time_limit(12m)
  tab = visit()
  look(tab)
  row = List.filled_by(200, k => brightness(tab, (130 + k, 200)))
  expect List.filled_by(198, k => row[k + 1] - max(row[k], row[k + 2])).count(glint => glint > 8)
    >= 5

  // The top edge is at 155 pixels.
  along = [150, 160].map(y => List.filled_by(30, k => brightness(tab, (200 + 20 * k, y))).sum())
  expect along[1] * 4 / 10 < along[0] < along[1] * 8 / 10

  // There is no dark seam where the copies meet.
  expect List.filled_by(150, k => brightness(tab, (125 + 5 * k, 155))).all(seen => seen > 125)
}

test "a thumb presses ripples around where it lands" {
  set_time_limit(12m)
  tab = visit()
  look(tab)
  before = List.filled_by(40, k => brightness(tab, (160 + 3 * k, 300)))
  tab.click("Thumb")
  click_at(tab, (220, 300))
  look(tab)
  changes = List.filled_by(40, k => brightness(tab, (160 + 3 * k, 300)) - before[k])
  for side in [changes[..14], changes[26..]] {
    expect side.any(change => change > 20) and side.any(change => change < -20)
  }
}

test "touching a knot stops the clock and tints it, and touching a void lets it go" {
  set_time_limit(12m)
  knot = foresee(25).1.knots.max_by(it => it.size) else panic("no knots")
  tab = visit()
  jump_to(tab, 24)
  tab.click("Keep going")
  wait(250ms)
  click_at(tab, pixel_of(knot.center, 25))
  wait(3s)
  look(tab)
  expect tab.value("Time") == "25" and has_mint_near_middle(tab)

  click_at(tab, (500, 350))
  wait(1s)
  expect tab.count(css(".knot")) == 1

  // There are no knots yet at the fifth tick.
  jump_to(tab, 5)
  click_at(tab, (500, 350))
  look(tab)
  expect tab.count(css(".knot")) == 0 and not has_mint_near_middle(tab)
}

fn has_mint_near_middle(tab: BrowserTab) -> Bool {
  List
    .filled_by(100, k => color(tab, (485 + k % 10 * 3, 335 + k / 10 * 3)))
    .any(seen => seen.g > seen.r + 60 and seen.g > seen.b)
}

test "matter moves smoothly between ticks" {
  set_time_limit(12m)
  tab = visit()
  jump_to(tab, 24)

  // Close up, the matter's own motion is far greater than the swelling of space.
  for _ in 0..20 { tab.scroll_by(css("canvas"), 0.0, -100.0) }
  tab.set_frame_rate(8)
  tab.click("Keep going")
  wait(500ms)
  tab.set_gpu_drawing(true)
  rows = List.filled_by(3, _ => {
    wait(125ms)
    List.filled_by(100, k => brightness(tab, (455 + k % 10 * 10, 305 + k / 10 * 10)))
  })

  // The two halves of a tick change the picture about equally.
  changes =
    [0, 1].map(half => List.filled_by(100, k => (rows[half + 1][k] - rows[half][k]).abs()).sum())
  expect changes[0] < 2 * changes[1] and changes[1] < 2 * changes[0]
}

// The brightness of the window's middle column or row, as a percentage of that of its neighbors.
fn middle_against_neighbors(tab: BrowserTab, width: Int, height: Int, is_column: Bool) -> Int {
  sums = [-1, 0, 1].map(
    off => List
      .filled_by(40, k => {
        (x, y) = if is_column { (off, 2 * k - 39) } else { (2 * k - 39, off) }
        brightness(tab, (width / 2 + x, height / 2 + y))
      })
      .sum()
  )

  sums[1] * 200 / (sums[0] + sums[2])
}

test "a window whose width is odd has no bright line down its middle" {
  set_time_limit(12m)
  tab = visit(391, 801)
  look(tab)
  expect middle_against_neighbors(tab, 391, 801, true) < 110
}

test "the middle of the window is drawn like the rest, whether its sides are odd or even" {
  set_time_limit(12m)
  tab = visit()
  var lines = List<(Int, Int, Bool)>()
  for (width, height) in [(500, 256), (500, 257), (257, 500), (375, 667), (333, 333)] {
    tab.resize(width, height)
    look(tab)
    for is_column in [true, false] {
      if not (90 < middle_against_neighbors(tab, width, height, is_column) < 110) {
        lines.push((width, height, is_column))
      }
    }
  }

  expect lines == []
}
