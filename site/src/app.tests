import test_tabs { css, open_tab, wait }
import ./visits { brightness, color, look, visit }

with test_tabs

test "an even mist grows into dark voids, blue strands and golden knots" {
  set_time_limit(12m)
  tab = visit()
  look(tab)
  points = List.filled_by(300, k => (200 + 2 * k, 350))
  expect points.all(((x, y)) => 90 < brightness(tab, x, y) < 520)

  tab.click("Start the clock")
  wait(42s)
  look(tab)
  colors = points.map(((x, y)) => color(tab, x, y))
  expect colors.count(seen => seen.r + seen.g + seen.b < 90) > 100
  expect colors.any(seen => seen.b > 120 and seen.b > seen.r + 40)
  expect colors.any(seen => seen.r > 220 and seen.r > seen.b + 30)
  expect tab.browser_messages() == []
}

test "a browser that has no GPU is told so" {
  expect open_tab("/").is_visible("This page needs WebGPU.")
}

test "the clock plays, pauses, jumps and rewinds" {
  set_time_limit(12m)
  tab = visit()
  expect tab.texts(css(".age > *")) == ["49 million years", "space stretched 1×"]

  tab.click("Start the clock")
  wait(2s)
  tab.click("Pause")
  wait(2s)
  expect tab.value("Time") == "8"

  tab.type("Time", "40")
  wait(2s)
  expect tab.texts(css(".age > *")) == ["2.4 billion years", "space stretched 13×"]
  expect tab.is_visible("Matter drains out of the voids and piles up along filaments.")

  tab.click("Back to the mist")
  wait(1s)
  expect tab.value("Time") == "0"
}

test "the picture comes back after the GPU is lost" {
  set_time_limit(12m)
  tab = visit()
  look(tab)
  before = color(tab, 400, 300)
  tab.lose_gpu()
  wait(10s)
  look(tab)
  expect color(tab, 400, 300) == before and brightness(tab, 400, 300) > 90
}
