import shading { floor, vec2 }
import test_tabs { css, wait }
import ../geometry/packing { unpack }
import ../physics/expansion { today }
import ../testing/forecasts { fitted_pixel_of, foresee, pixel_of }
import ../testing/readings {
  DotLook, caption, color, dot_look, dot_looks, is_in_window, look, percent_covered,
}
import ../testing/visits { choose_shape, draw_along, jump_to, visit }

with test_tabs

test "a visitor who follows the dotted heart grows one, and is told how well" {
  set_time_limit(12m)
  tab = visit()
  tab.click("Fresh mist")
  choose_shape(tab, "Heart")
  expect tab.is_visible("Gather the mist along the dotted heart, then start the clock.")
  look(tab)
  (x, y) = pixel_of(Shape.heart.outline()[28], 0)
  expect color(tab, (x, y)).g > 180 and color(tab, (x + 8, y)).g < 140

  draw_along(tab, Shape.heart.outline())
  jump_to(tab, today)
  expect percent_covered(tab) >= 60
}

test "on a phone, all of the bow's dots are in the window at any age" {
  set_time_limit(12m)
  dots = Shape.bow.outline()
  tab = visit(390, 800)
  choose_shape(tab, "Bow")
  wait(1s)
  for tick in [0, 80, today] {
    jump_to(tab, tick)
    look(tab)
    pixels = dots.map(dot => fitted_pixel_of(dot, tick, (390, 800), extent: vec2(300, 124)))
    expect pixels.all(((x, y)) => 0 <= x < 390 and 0 <= y < 800)
    looks = pixels.map(pixel => dot_look(tab, pixel))
    expect DotLook.all.map(kind => looks.count(seen => seen == kind))
      == if tick == today { [0, 46, 107] } else { [153, 0, 0] }
  }

  verdict = "The web covers 30% of the bow, 46 of its 153 dots."
  expect caption(tab).starts_with(verdict)

  // The score can still be read when a card is open.
  tab.press("k")
  wait(1s)
  (words, card) = (tab.bounding_box(css("hgroup p")), tab.bounding_box(css(".knot")))
  expect tab.screen().contains(verdict) and words.height >= 12.0
  expect is_in_window(words, (390, 800)) and words.y + words.height <= card.y
}

// The camera's claim about the dots is tried at every frame of this.
test "every shape stays in a window of any shape, before a knot is chosen and after" {
  set_time_limit(12m)
  tab = visit()
  for shape in Shape.all {
    tab.resize(390, 800)
    choose_shape(tab, shape.label)
    jump_to(tab, today)
    for (width, height) in [(2000, 200), (800, 390), (700, 700), (600, 800), (200, 2000)] {
      tab.resize(width, height)
      wait(250ms)
    }

    tab.press("k")
    wait(1s)
    tab.click("Let go")
    wait(3s)
    expect caption(tab).contains("% of the {shape.name}, ")
    jump_to(tab, 0)
  }
}

test "today, a dot is a disc if the web covers it, and a ring if it doesn't" {
  set_time_limit(12m)
  places = foresee(today).1.places.map(unpack)
  tab = visit()
  choose_shape(tab, "Bow")
  jump_to(tab, today - 1)
  look(tab)
  expect dot_looks(tab, :bow, today - 1).count(seen => seen == :plain) == 153

  jump_to(tab, today)
  look(tab)
  looks = dot_looks(tab, :bow, today)
  expect looks.count(seen => seen == :covered) == 46
  for k, dot in Shape.bow.outline() {
    near = places.count(place => (place.map(floor) - dot.map(floor)).max_abs_component() <= 4)
    expect looks[k] == if near > 81 { :covered } else { :missed }

    // Its form tells without its color, since only a disc is bright in the middle.
    expect (color(tab, pixel_of(dot, today)).g > 150) == (near > 81)
  }
}
