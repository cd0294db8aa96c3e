import random
import shading { vec2 }
import test_tabs { BrowserTab, css, wait }
import ../physics/expansion { today }
import ../testing/forecasts { fitted_pixel_of, foresee, isena, pixel_of }
import ../testing/readings { brightness, brightness_of, census, color, look, specks_on_card }
import ../testing/visits { click_at, drag, jump_to, visit }

with test_tabs

const see_all = "See all of space"
const phone = (390, 800)

fn ask_for_all(tab: BrowserTab) {
  if tab.is_enabled(see_all) { tab.click(see_all) }
  wait(4s)
}

// Finds all four edges of space in the picture, where fitted_pixel_of has them. What's just inside
// each one is drawn again just past the opposite one, more dimly.
fn expect_all_of_space(tab: BrowserTab, window: (Int, Int), tick: Int) {
  (left, top) = fitted_pixel_of(vec2(0, 0), tick, window)
  (right, bottom) = fitted_pixel_of(vec2(512, 256), tick, window)
  expect 0 <= left < right < window.0 and 0 <= top < bottom < window.1

  look(tab)
  columns = [left + 3, right + 3, right - 3, left - 3].map(
    x => List.filled_by(40, k => color(tab, (x, top + (bottom - top) * (k + 1) / 41)))
  )
  rows = [top + 3, bottom + 3, bottom - 3, top - 3].map(
    y => List.filled_by(40, k => color(tab, (left + (right - left) * (k + 1) / 41, y)))
  )
  for pair in (columns + rows).chunks(2) {
    // A bold ring can reach past an edge, and isn't dimmed there.
    clear = List.filled_by(40, k => k).filter(k => pair[1][k].r < 240 or pair[1][k].g < 210)
    sums = pair.map(line => clear.sum(k => brightness_of(line[k])))
    expect clear.size >= 39 and sums[0] * 4 / 10 < sums[1] < sums[0] * 8 / 10
  }
}

fn expect_card_of_isena(tab: BrowserTab) {
  wait(1s)
  expect tab.texts(css(".knot h2")) == ["Isena"]
  expect specks_on_card(tab) == 1013
}

test "on a large screen, all of today's space can be seen, and its largest knot touched" {
  set_time_limit(12m)
  window = (1920, 1080)
  tab = visit(window.0, window.1)
  jump_to(tab, today)
  expect census(tab) == ["131,072", "336", "84"]
  expect tab.is_enabled(see_all)
  ask_for_all(tab)
  expect_all_of_space(tab, window, today)
  click_at(tab, fitted_pixel_of(isena, today, window))
  expect_card_of_isena(tab)
}

test "on a phone, all of space stays in view as it swells, as the window turns, and after a knot" {
  set_time_limit(12m)
  tab = visit(phone.0, phone.1)
  jump_to(tab, 20)
  ask_for_all(tab)
  for tick in [0, 80, today] {
    jump_to(tab, tick)
    expect_all_of_space(tab, phone, tick)
    expect tab.is_disabled(see_all)
  }

  for window in [(800, 390), (2000, 500)] {
    tab.resize(window.0, window.1)
    expect_all_of_space(tab, window, today)
    expect tab.is_disabled(see_all)
  }

  tab.press("k")
  expect_card_of_isena(tab)
  expect tab.is_enabled(see_all)
  tab.click("Let go")
  wait(4s)
  expect_all_of_space(tab, (2000, 500), today)
  expect tab.is_disabled(see_all)
}

test "the minus key zooms out as far as the button does, and no farther" {
  set_time_limit(12m)
  tab = visit(phone.0, phone.1)
  jump_to(tab, today)
  for _ in 0..20 { tab.press_in(css("canvas"), "-") }
  expect_all_of_space(tab, phone, today)

  // On its side, the phone needn't be so far out.
  tab.resize(800, 390)
  expect_all_of_space(tab, (800, 390), today)
}

test "the wheel and a pinch zoom out as far as the button does" {
  set_time_limit(12m)
  tab = visit(phone.0, phone.1, has_touch: true)
  for _ in 0..20 { tab.scroll_by(css("canvas"), 0.0, 100.0) }
  expect_all_of_space(tab, phone, 0)

  for _ in 0..5 { tab.scroll_by(css("canvas"), 0.0, -100.0) }
  tab.click("Slide")
  tab.finger_down(css("canvas"), 195.0, 250.0, finger: 1)
  tab.finger_down(css("canvas"), 195.0, 550.0, finger: 2)
  tab.finger_move(css("canvas"), 195.0, 390.0, finger: 1)
  tab.finger_move(css("canvas"), 195.0, 410.0, finger: 2)
  expect_all_of_space(tab, phone, 0)
}

test "letting go of a knot returns to the opening view, or to all of space once that's been asked for" {
  set_time_limit(12m)
  knot = foresee(60).1.knots.max_by(it => it.size) else panic("no knots")
  tab = visit()
  jump_to(tab, 60)
  choose_and_let_go(tab)
  look(tab)
  at_knot = pixel_of(knot.center, 60)
  expect brightness(tab, at_knot) > 600

  // Sliding and zooming to find a knot doesn't take the request back.
  tab.press_in(css("canvas"), "left")
  ask_for_all(tab)
  for key in ["left", "+"] { tab.press_in(css("canvas"), key) }
  choose_and_let_go(tab)
  expect_all_of_space(tab, (1000, 700), 60)
  expect brightness(tab, at_knot) < 600
}

fn choose_and_let_go(tab: BrowserTab) {
  tab.press("k")
  wait(2s)
  tab.click("Let go")
  wait(4s)
}

test "the tour neither asks for all of space, nor takes it away" {
  set_time_limit(12m)
  tab = visit(phone.0, phone.1)
  for has_asked in [false, true] {
    if has_asked { tab.press_in(see_all, "enter") }
    tab.click("About this exhibit")
    tab.click("Watch the tour")
    wait(3s)
    expect tab.is_disabled(see_all) == has_asked
  }
}

test "from far out, a knot can be touched on the dimmed repeats above and below" {
  set_time_limit(12m)
  tab = visit(phone.0, phone.1)
  jump_to(tab, today)
  ask_for_all(tab)
  for laps in [-1, 1] {
    click_at(tab, fitted_pixel_of(isena + vec2(0, F32(laps * 256)), today, phone))
    expect_card_of_isena(tab)
    tab.click("Let go")
    wait(4s)
  }
}

test "from far out, a smudge on a repeat lands under the finger, and so in space itself" {
  set_time_limit(12m)
  tab = visit(phone.0, phone.1)
  ask_for_all(tab)
  look(tab)
  before = [-206, 50, 100].map(y => brightness_along(tab, y))
  drag(tab, fitted_pixel_of(vec2(30, -206), 0, phone), fitted_pixel_of(vec2(130, -206), 0, phone))
  look(tab)
  expect brightness_along(tab, -206) > before[0] + 10
  expect brightness_along(tab, 50) > before[1] + 30
  expect (brightness_along(tab, 100) - before[2]).abs() < 5
}

// The mean brightness of a row of the young mist, from its 40th cell to its 120th.
fn brightness_along(tab: BrowserTab, row: Int) -> Int {
  List
      .filled_by(
        20,
        k => brightness(tab, fitted_pixel_of(vec2(F32(40 + 4 * k), F32(row)), 0, phone)),
      )
      .sum()
    / 20
}

test "moving the view while a history is worked out changes neither it nor what a knot lights up" {
  set_time_limit(12m)
  tab = visit(phone.0, phone.1)
  tab.click("Start the clock")
  for _ in 0..5 {
    for key in ["-", "left", "+", "+", "up"] {
      tab.press_in(css("canvas"), key)
      wait(1s)
    }

    ask_for_all(tab)
  }

  expect census(tab) == ["131,072", "336", "84"]
  for key in ["+", "left", "k"] { tab.press_in(css("canvas"), key) }
  expect_card_of_isena(tab)
}

// Each side is from 200 to 2,000 pixels.
fn resize_at_random(tab: BrowserTab, edit rng: random.Rng) {
  tab.resize(200 + rng.below(1801), 200 + rng.below(1801))
}

// The camera's claim is tried at every frame of this, so a disabled button means all of space.
test "from any view, in any window, all of space can be seen, and stays till the view is moved" {
  set_time_limit(12m)
  var rng = random.new(1)
  tab = visit()
  for _ in 0..12 {
    for _ in 0..5 {
      match rng.below(4) {
        0 => resize_at_random(tab, edit rng)
        1 => tab.type("Time", "{rng.below(today + 1)}")
        else => tab.press_in(css("canvas"), ["left", "up", "+", "-", "k", "escape"][rng.below(6)])
      }

      wait(250ms)
    }

    if tab.is_enabled(see_all) { tab.press_in(see_all, "enter") } else { continue }
    wait(3s)
    for _ in 0..8 {
      match rng.below(3) {
        0 => resize_at_random(tab, edit rng)
        1 => tab.type("Time", "{[0, rng.below(today), today][rng.below(3)]}")
        else => tab.press_in(css("canvas"), ["-", "escape", "p", "b"][rng.below(4)])
      }

      wait(250ms)
      expect tab.is_disabled(see_all)
    }
  }
}
