import test_tabs { css, wait }
import ../visits { foresee, jump_to, pixel_of, tap, visit }

with test_tabs

test "the card tells a knot's story, runs it both ways, and says when it's out of date" {
  set_time_limit(12m)
  (history, snapshot) = foresee(60)
  origins = List
      .filled_by(snapshot.knots.size, cluster => history.origins(60, cluster))
      .first_where(it => it.branches.size == 3 and 60 < it.knot.center.y < 200)
    else panic("no knot has had two mergers")
  tab = visit()
  jump_to(tab, 60)
  tap(tab, pixel_of(origins.knot.center, 60))
  wait(1s)
  expect tab.texts(css(".knot h2")) == [name_of(origins.knot.id)]
  expect tab.texts(css(".knot p"))
    == ["{origins.knot.size} specks at 4.1 billion years. It took in 2 other knots."]
  expect tab.count(css(".rivers polygon")) == 3

  tab.click("Trace it back")
  wait(5s)
  expect tab.value("Time") == "0"
  tab.click("Watch it form")
  wait(5s)
  expect tab.value("Time") == "60"

  jump_to(tab, 0)
  tap(tab, (400, 350))
  wait(1s)
  expect tab.has_text(css(".knot p"), "before the mist was changed")
  expect tab.count(css(".rivers")) == 0
  tab.click("Let go")
  expect tab.count(css(".knot")) == 0
}
