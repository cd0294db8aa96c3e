// The visitor doesn't wait for the worker. These tests act while it's in the middle of a job.
import test_tabs { BrowserTab, css, wait }
import ../testing/forecasts { foresee, pixel_of }
import ../testing/readings { census, specks_on_card }
import ../testing/visits { click_at, jump_to, visit }

with test_tabs

// A test's worker takes up a job at once, and finishes it 10 ms later.
fn while_the_worker_is_busy(steps: fn()) {
  wait(5ms)
  steps()
  wait(1s)
}

test "an answer that comes after the visitor has let go, or has chosen again, isn't shown" {
  set_time_limit(12m)
  knots = foresee(25).1.knots
  largest = knots.max_by(knot => knot.size) else panic("no knots")
  other = knots.first_where(knot => knot.size < largest.size and 40 < knot.center.y < 200)
    else panic("no second knot")
  tab = visit()
  jump_to(tab, 25)

  // This shows that the steps below do come just before the answer.
  tab.press("k")
  wait(5ms)
  expect specks_on_card(tab) is none
  wait(10ms)
  expect specks_on_card(tab) == largest.size
  tab.press("escape")
  wait(3s)

  tab.press("k")
  while_the_worker_is_busy(() => tab.press("escape"))
  expect specks_on_card(tab) is none

  tab.press("k")
  while_the_worker_is_busy(() => click_at(tab, pixel_of(other.center, 25)))
  expect specks_on_card(tab) == other.size
}

fn knots_counted(tab: BrowserTab) -> Int? { census(tab)[1].to_int() }

test "a knot that's chosen from one mist isn't traced in the next" {
  set_time_limit(12m)
  knots = foresee(30).1.knots
  tab = visit()
  tab.click("Fresh mist")
  jump_to(tab, 30)
  fresh_count = knots_counted(tab) else 0
  expect fresh_count > 0 and fresh_count != knots.size
  jump_to(tab, 0)

  // Asking for a later tick keeps the worker busy for 10 ms, and beginning the next mist takes 10
  // more. Meanwhile the clock runs through the old snapshots, at two ticks a millisecond.
  for tick in ["0", "100", "0"] { tab.type("Time", tick) }
  tab.click("Undo")
  tab.type("Time", "30")
  wait(17ms)
  tab.type("Time", "30")
  expect knots_counted(tab) == fresh_count
  tab.press("k")

  wait(2s)
  expect knots_counted(tab) == knots.size and specks_on_card(tab) is none
  tab.press("k")
  wait(1s)
  expect specks_on_card(tab) == knots.map(knot => knot.size).max()
}

test "a change to the mist isn't lost if it comes while the last one is being worked out" {
  set_time_limit(12m)
  tab = visit()
  tab.click("Fresh mist")
  while_the_worker_is_busy(() => tab.click("Undo"))
  jump_to(tab, 30)
  expect knots_counted(tab) == foresee(30).1.knots.size
}

test "a second press of K goes on to the second knot, though the first hasn't been traced yet" {
  set_time_limit(12m)
  sizes = foresee(30).1.knots.map(knot => knot.size).sorted().reversed()
  tab = visit()
  jump_to(tab, 30)
  tab.press("k")
  while_the_worker_is_busy(() => tab.press("k"))
  expect sizes[0] != sizes[1] and specks_on_card(tab) == sizes[1]
}

test "each press of K goes one knot down the list, at any pace" {
  set_time_limit(12m)
  ranked = foresee(30).1.knots.sorted_by(knot => -knot.size)
  tab = visit()
  jump_to(tab, 30)
  var presses = 0
  for pause in [500ms, 25ms, 12ms, 7ms, 1ms, 0ms] {
    for _ in 0..3 {
      tab.press("k")
      wait(pause)
      presses += 1
    }

    wait(1s)
    expect specks_on_card(tab) == ranked[presses - 1].size
  }
}

test "the clock never shows the last gravity's universe, though it sets off at once" {
  set_time_limit(12m)
  tab = visit()
  tab.click("Double")
  jump_to(tab, 160)
  jump_to(tab, 0)
  tab.click("Ours")
  tab.type("Time", "160")

  // Each step brings a frame, and the worker has yet to begin. The clock could be at tick 10.
  wait(5ms)
  tab.type("Time", "160")
  expect tab.texts(css(".age b")) == ["49 million years"]
  wait(3s)
  expect tab.texts(css(".age b")) == ["13.8 billion years"]
  expect census(tab) == ["131,072", "336", "84"]
}

// The claim about whose history is on show is tried after each step of this.
test "the last of several quick choices of gravity is the one that grows" {
  set_time_limit(12m)
  tab = visit()
  jump_to(tab, 25)
  ours = census(tab)
  for pause in [0ms, 5ms, 12ms] {
    jump_to(tab, 0)
    tab.click("Double")
    wait(pause)
    tab.click("Ours")
    for _ in 0..8 {
      tab.type("Time", "25")
      wait(3ms)
    }

    wait(3s)
    expect census(tab) == ours and knots_counted(tab) != 0
  }

  jump_to(tab, 0)
  tab.click("Double")
  while_the_worker_is_busy(() => tab.click("Half"))
  jump_to(tab, 25)
  expect knots_counted(tab) == 0
}
