import test_tabs { css, wait }
import ../testing/readings {
  census, chosen_gravity, expect_controls_in_window, is_in_window, named_gravity, row_of_sky,
  specks_on_card,
}
import ../testing/visits { jump_to, tab_to, visit }

with test_tabs

test "a visit begins with Ours, and another gravity changes neither the mist nor what Undo does" {
  set_time_limit(12m)
  tab = visit()
  expect chosen_gravity(tab) == ["Ours"] and named_gravity(tab) == []
  mist = row_of_sky(tab)
  tab.click("Half")
  expect chosen_gravity(tab) == ["Half"] and named_gravity(tab) == ["Half gravity"]
  expect row_of_sky(tab) == mist and tab.is_disabled("Undo")

  tab.click("Fresh mist")
  tab.click("Double")
  tab.click("Undo")
  expect chosen_gravity(tab) == ["Double"] and tab.is_disabled("Undo") and row_of_sky(tab) == mist

  tab.reload()
  wait(500ms)
  expect chosen_gravity(tab) == ["Ours"] and named_gravity(tab) == []
}

test "under Half, knots come late and stay small, after Fresh mist and Undo too" {
  set_time_limit(12m)
  tab = visit()
  tab.click("Half")
  if each(false, true) {
    tab.click("Fresh mist")
    expect chosen_gravity(tab) == ["Half"]
    tab.click("Undo")
  }

  expect chosen_gravity(tab) == ["Half"] and tab.is_disabled("Undo")
  jump_to(tab, 30)
  expect census(tab) == ["131,072", "0", "0"] and named_gravity(tab) == ["Half gravity"]
  jump_to(tab, 160)
  expect census(tab) == ["131,072", "173", "6"] and named_gravity(tab) == ["Half gravity"]
  expect tab.texts(css(".age > *")) == ["13.8 billion years", "space stretched 50×"]
  tab.press("k")
  wait(1s)
  expect specks_on_card(tab) == 293
}

test "on a phone, Double is chosen by keyboard, grows great knots, and is named beside a card" {
  set_time_limit(12m)
  tab = visit(390, 800)
  tab_to(tab, "Double")
  before = tab.bounding_box("Double")
  tab.press("enter")
  expect chosen_gravity(tab) == ["Double"] and tab.bounding_box("Double") == before
  jump_to(tab, 160)
  expect census(tab) == ["131,072", "212", "306"]
  tab.press("k")
  wait(1s)
  expect specks_on_card(tab) == 5884

  expect named_gravity(tab) == ["Double gravity"]
  name = tab.bounding_box(css(".timeline .badge"))
  expect name.height >= 12.0 and not tab.overflows_horizontally(css(".timeline .badge"))
  expect is_in_window(name, (390, 800))
  expect not tab.bounding_boxes(css(".knot, .age, button, input")).any(box => box.overlaps(name))
}

test "in any window the controls fit, leave the middle clear, and keep their rows under Double" {
  set_time_limit(12m)
  tab = visit(has_touch: each(false, true))
  for (width, height) in [(390, 800), (360, 700), (320, 568), (800, 390), (660, 700), (1680, 400)] {
    tab.resize(width, height)
    tab.click("Ours")
    before = tab.bounding_box("Double")
    tab.click("Double")
    expect tab.bounding_box("Double").y == before.y
    expect tab.bounding_box(css(".toolbox")).y > F64(height) * 0.6
    expect_controls_in_window(tab, (width, height))
  }
}
