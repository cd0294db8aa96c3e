import test_tabs { BrowserTab, TestColor, wait }
import ../history/history { History }
import ../mist/brushes
import ../mist/mist { Mist }
import ../mist/score { Score }
import ../mist/shapes { Shape }
import ../rules/clusters { unlit }
import ../rules/space { cell_at }
import ../testing/forecasts { fitted_pixel_of, foresee, pixel_of }
import ../testing/readings {
  DotLook, brightness_of, caption, color, dot_look, dot_looks, look, percent_covered, row_of_sky,
}
import ../testing/visits {
  choose_shape, choose_try, click_at, drag, draw_along, jump_to, listed_tries, try_at, visit,
}

with test_tabs

const advice = "Gather the mist at the arrows' tails"

fn is_white(seen: TestColor) -> Bool { min(seen.r, min(seen.g, seen.b)) > 200 }

// A line is about a pixel wide, so it may be brightest in the next pixel.
fn has_white_at(tab: BrowserTab, place: Vec2) -> Bool {
  (x, y) = pixel_of(place, 0)
  [(0, 0), (1, 0), (-1, 0), (0, 1), (0, -1)].any(((a, b)) => is_white(color(tab, (x + a, y + b))))
}

// It runs all the way to its tail, and no farther.
fn shows_arrow(tab: BrowserTab, head: Vec2, tail: Vec2) -> Bool {
  back = (tail - head).normalize_or_zero()
  [head + back * 4, head.mix(tail, 0.6), tail - back * 0.5].all(place => has_white_at(tab, place))
    and not has_white_at(tab, tail + back * 2)
}

fn count_of(tab: BrowserTab, shape: Shape, kind: DotLook) -> Int {
  dot_looks(tab, shape, 0).count(seen => seen == kind)
}

test "the opening mist's arrows lead to the bow's right tip and the star's top, from upstream" {
  set_time_limit(12m)
  places = foresee(160).1.places
  (bow, star) = (Score(:bow, places).dots, Score(:star, places).dots)
  rightmost = bow.max_by(dot => dot.place.x) else panic("no dots")
  leftmost = bow.min_by(dot => dot.place.x) else panic("no dots")
  expect rightmost.place == vec2(406, 128) and rightmost.has_arrow()
  expect (rightmost.tail() - vec2(420.3, 122.4)).length() < 0.1
  expect (leftmost.place - vec2(106, 127.2)).length() < 0.1
  expect leftmost.is_covered and not leftmost.has_arrow()
  expect star[0].has_arrow() and (star[0].tail() - vec2(256.6, 22.8)).length() < 0.1
}

test "back at the start, a try's dots and arrows show, and stay put under a smudge" {
  set_time_limit(12m)
  tab = visit()
  expect try_at(tab, "Bow").starts_with("The web covers 30% of the bow, 46 of its 153 dots.")
  jump_to(tab, 160)
  expect listed_tries(tab) == ["Try 1 Bow 30% Best"]
  tab.press("k")
  wait(1s)
  tab.click("Let go")
  tab.click("Back to the mist")
  wait(6s)
  for is_smudged in [false, true] {
    if is_smudged { drag(tab, (740, 250), (740, 450)) }
    look(tab)
    expect caption(tab) == "Try 1 missed 107 dots of the bow. {advice}, then start the clock."
    expect count_of(tab, :bow, :missed) == 107 and count_of(tab, :bow, :covered) == 46
    expect shows_arrow(tab, vec2(406, 128), vec2(420.3, 122.4))
    expect dot_look(tab, pixel_of(vec2(106, 127.2), 0)) == :covered
  }

  jump_to(tab, 1)
  look(tab)
  expect dot_looks(tab, :bow, 1).count(seen => seen == :plain) == 153
  expect not has_white_at(tab, vec2(415, 124.5))
}

fn shows_stars_marks(tab: BrowserTab) -> Bool {
  look(tab)
  is_marked = caption(tab).contains(advice)
  expect shows_arrow(tab, vec2(256, 36), vec2(256.6, 22.8)) == is_marked
  is_marked
}

test "the marks show only with their own try's shape and chance ripples" {
  set_time_limit(48m)
  tab = visit()
  expect try_at(tab, "Star").starts_with("The web covers 27% of the star, 33 of its 121 dots.")
  expect shows_stars_marks(tab)
  tab.click("Fresh mist")
  expect not shows_stars_marks(tab) and count_of(tab, :star, :plain) == 121
  tab.click("Undo")
  expect shows_stars_marks(tab) and count_of(tab, :star, :covered) == 33
  choose_shape(tab, "Heart")
  expect not shows_stars_marks(tab) and count_of(tab, :heart, :plain) == 109
  choose_shape(tab, "Star")
  expect shows_stars_marks(tab)

  // Only the last try has marks, whether it was made, repeated or brought back.
  try_at(tab, "Heart")
  choose_shape(tab, "Star")
  expect not caption(tab).contains(advice)
  try_at(tab, "Star")
  expect caption(tab).starts_with("Try 1 missed 88 dots of the star.")
  choose_try(tab, 2)
  expect caption(tab).starts_with("Try 2 missed 75 dots of the heart.")
  choose_try(tab, 1)
  expect shows_stars_marks(tab)

  tab.click("About this exhibit")
  tab.click("Watch the tour")
  tab.type("Time", "0")
  expect not shows_stars_marks(tab)
}

// The arrows after one stroke along the star, worked out away from the page.
fn stars_tails() -> List<Vec2> {
  var drawn = Mist.opening()
  points = Shape.star.outline().chunks(2).map(pair => {
    (x, y) = pixel_of(pair[0], 0)
    vec2(256, 128) + vec2(F32(x - 500), F32(y - 350)) * 512 / 780
  })

  var at = points[0]
  brushes.dab(edit drawn.imprint, at, 1)
  for point in points { at = brushes.stroke(edit drawn.imprint, at, point, 1) }
  var history = History(drawn)
  var snapshot = history.begin(drawn, :ours)
  for _ in 0..160 { snapshot = history.advance() }
  Score(:star, snapshot.places).dots.filter(dot => dot.has_arrow()).map(dot => dot.tail())
}

fn percent_today(tab: BrowserTab) -> Int {
  jump_to(tab, 160)
  percent_covered(tab)
}

test "gathering at the arrows' tails makes a better try, and the first can be grown again" {
  set_time_limit(48m)
  tab = visit()
  choose_shape(tab, "Star")
  draw_along(tab, Shape.star.outline())
  first = percent_today(tab)
  first_sky = row_of_sky(tab)
  expect 55 <= first <= 65

  jump_to(tab, 0)
  for tail in stars_tails() { click_at(tab, pixel_of(tail, 0)) }
  second = percent_today(tab)
  expect second >= first + 10 and row_of_sky(tab) != first_sky
  expect listed_tries(tab) == ["Try 1 Star {first}%", "Try 2 Star {second}% Best"]

  choose_try(tab, 1)
  expect percent_today(tab) == first and row_of_sky(tab) == first_sky
}

test "today, the filament that a visitor grew shows along the covered dots" {
  set_time_limit(12m)
  dots = Shape.star.outline()
  tab = visit()
  draw_along(tab, dots)
  jump_to(tab, 160)
  look(tab)

  // These are in a band four cells wide, from each dot to the next.
  bands = List.filled_by(dots.size - 1, k => {
    along = dots[k + 1] - dots[k]
    across = vec2(-along.y, along.x).normalize_or_zero()
    List.filled_by(
      25,
      n => pixel_of(dots[k] + along * F32(n % 5) / 5 + across * F32(n / 5 - 2), 160),
    )
  })

  bare = bands.map(band => band.map(pixel => color(tab, pixel)))
  jump_to(tab, 0)
  choose_shape(tab, "Star")
  expect 55 <= percent_today(tab) <= 65
  look(tab)
  looks = dot_looks(tab, :star, 160)
  expect caption(tab).contains(", {looks.count(seen => seen == :covered)} of its 121 dots")
  expect looks.all(seen => seen == :covered or seen == :missed)

  var unhidden = List<Int>()
  for k, band in bands {
    if looks[k] != :covered or looks[k + 1] != :covered { continue }
    unhidden.push(List.filled_by(25, n => n).count(n => color(tab, band[n]) == bare[k][n]))
  }

  expect unhidden.size > 40 and unhidden.sum() >= unhidden.size * 25 * 2 / 3
  expect unhidden.all(count => count >= 10)
}

test "the marks stand out from a lit knot's patch, by their dark edges" {
  set_time_limit(12m)
  (history, snapshot) = foresee(160)

  // This is a knot whose specks began under several of the bow's dots.
  dots = Score(:bow, snapshot.places).dots
  specks_under =
    dots.map(dot => cell_at(dot.place.x.to_int_clamped(), dot.place.y.to_int_clamped()))
  cluster = List
      .filled_by(snapshot.knots.size, k => k)
      .max_by(k => specks_under.count(speck => snapshot.cluster_of[speck] == k))
    else panic("no knots")
  lit = history.origins(160, cluster).lit
  expect specks_under.count(speck => lit[speck] != unlit) >= 4

  tab = visit()
  choose_shape(tab, "Bow")
  jump_to(tab, 160)
  click_at(tab, pixel_of(snapshot.knots[cluster].center, 160))
  wait(1s)
  tab.click("See all of space")
  jump_to(tab, 0)
  look(tab)
  expect tab.is_visible("Watch it form")
  for k, dot in dots {
    if lit[specks_under[k]] == unlit { continue }
    (x, y) = fitted_pixel_of(dot.place, 0, (1000, 700))
    expect dot_look(tab, (x, y)) == if dot.is_covered { :covered } else { :missed }
    expect List
        .filled_by(81, n => color(tab, (x + n % 9 - 4, y + n / 9 - 4)))
        .count(seen => brightness_of(seen) < 90)
      >= 4
  }
}
