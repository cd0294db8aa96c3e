import test_tabs { BrowserTab, css, wait }
import ../physics/expansion { today }
import ../visits { brightness, fitted_pixel_of, isena, jump_to, look, tap, visit }

with test_tabs

const see_all = "See all of space"

fn ask_for_all(tab: BrowserTab) {
  if tab.is_enabled(see_all) { tab.click(see_all) }
  wait(4s)
}

// Finds all four edges of space in the picture, where fitted_pixel_of has them. What's just inside
// each one is drawn again just past the opposite one, more dimly.
fn expect_all_of_space(tab: BrowserTab, window: (Int, Int), tick: Int) {
  (left, top) = fitted_pixel_of(vec2(0, 0), tick, window)
  (right, bottom) = fitted_pixel_of(vec2(512, 256), tick, window)
  expect 0 <= left < right < window.0 and 0 <= top < bottom < window.1

  look(tab)
  columns = [left + 3, right + 3, right - 3, left - 3].map(
    x => List.filled_by(40, k => brightness(tab, x, top + (bottom - top) * (k + 1) / 41)).sum()
  )
  rows = [top + 3, bottom + 3, bottom - 3, top - 3].map(
    y => List.filled_by(40, k => brightness(tab, left + (right - left) * (k + 1) / 41, y)).sum()
  )
  for pair in (columns + rows).chunks(2) { expect pair[0] * 4 / 10 < pair[1] < pair[0] * 8 / 10 }
}

fn expect_card_of_isena(tab: BrowserTab) {
  wait(1s)
  expect tab.texts(css(".knot h2")) == ["Isena"]
  expect tab.texts(css(".knot p"))[0].starts_with("1,013 specks")
}

test "on a large screen, all of today's space can be seen, and its largest knot touched" {
  set_time_limit(12m)
  window = (1920, 1080)
  tab = visit(window.0, window.1)
  jump_to(tab, today)
  expect tab.texts(css(".census dd")) == ["131,072", "336", "84"]
  expect tab.is_enabled(see_all)
  ask_for_all(tab)
  expect_all_of_space(tab, window, today)
  tap(tab, fitted_pixel_of(isena, today, window))
  expect_card_of_isena(tab)
}
