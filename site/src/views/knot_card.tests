import test_tabs { css, wait }
import ../testing/forecasts { foresee, pixel_of }
import ../testing/visits { click_at, jump_to, visit }

with test_tabs

test "the card tells a knot's story, runs it both ways, and says when it's out of date" {
  set_time_limit(12m)
  (history, snapshot) = foresee(60)
  origins = List
      .filled_by(snapshot.knots.size, cluster => history.origins(60, cluster))
      .first_where(it => it.branches.size == 3 and 60 < it.knot.center.y < 200)
    else panic("no knot has had two mergers")
  tab = visit()
  jump_to(tab, 60)
  click_at(tab, pixel_of(origins.knot.center, 60))
  wait(1s)
  expect tab.texts(css(".knot h2")) == [name_of(origins.knot.id)]
  expect tab.texts(css(".knot p"))
    == ["{origins.knot.size} specks at 4.1 billion years. It took in 2 other knots."]
  expect tab.count(css(".rivers polygon")) == 3
  first_formed = origins.branches.map(branch => branch.born).min() else panic("no branches")
  ages = [age_at(first_formed), "4.1 billion years"]
  expect tab.texts(css(".knot figcaption span")) == ages

  tab.click("Trace it back")
  wait(5s)
  expect tab.value("Time") == "0" and tab.texts(css(".knot figcaption span")) == ages
  tab.click("Watch it form")
  wait(5s)
  expect tab.value("Time") == "60"

  jump_to(tab, 0)
  click_at(tab, (400, 350))
  wait(1s)
  expect tab.has_text(css(".knot p"), "before a change to the mist or to gravity")
  expect tab.count(css(".rivers")) == 0
  tab.click("Let go")
  expect tab.count(css(".knot")) == 0
}

test "the rivers have an age under each end, which can be read on a phone too" {
  set_time_limit(12m)
  tab = visit()
  jump_to(tab, 160)
  tab.press("k")
  wait(1s)
  expect tab.texts(css(".knot h2")) == ["Isena"]
  for (width, height) in [(1000, 700), (390, 800)] {
    tab.resize(width, height)
    expect tab.texts(css(".knot figcaption span")) == ["1.3 billion years", "13.8 billion years"]
    [left, right] = tab.bounding_boxes(css(".knot figcaption span")) else panic("not two ages")
    (card, chart) = (tab.bounding_box(css(".knot")), tab.bounding_box(css(".rivers")))
    rivers = tab.bounding_boxes(css(".rivers polygon"))
    expect left.x.is_near(rivers.map(river => river.x).min() else 0.0, 3.0)
    expect (right.x + right.width).is_near(rivers.map(it => it.x + it.width).max() else 0.0, 3.0)
    expect 0.0 <= left.x and not left.overlaps(right) and right.x + right.width <= F64(width)
    for age in [left, right] {
      expect age.height >= 12.0 and chart.y + chart.height <= age.y
      expect age.y + age.height <= card.y + card.height <= F64(height)
    }
  }
}
