// What each tool does, when it's used on the page.
import test_tabs { css, wait }
import ./viewer { choose, figures, jars, notices, open_empty_jar, point_at, stroke, use_color }

with test_tabs

test "a color that has run out is refused, which is no step, and a blend can use what's left" {
  set_time_limit(20m)
  tab = open_empty_jar(is_drawn: false)
  tab.click("Spoon")
  for y in [60.0, 80.0, 100.0, 120.0] {
    for x in [40.0, 64.0, 88.0] { stroke(tab, [(x, y)]) }
  }

  expect figures(tab).starts_with("1,872 cells, 12 blobs") and jars(tab) == "128/2,000/2,000"
  stroke(tab, [(64.0, 140.0)])
  expect notices(tab) == ["That color has run out. Scoop some back, or choose another. ×"]

  use_color(tab, "Spoon", "Ember", 64.0, 140.0)
  expect figures(tab).starts_with("2,028 cells") and jars(tab) == "50/1,922/2,000"
  for _ in 0..2 { choose(tab, "Undo") }
  expect figures(tab).starts_with("1,716 cells")
}

test "the caption says when there's no wax, and calls a painted blob what it was spooned as" {
  set_time_limit(20m)
  tab = open_empty_jar(is_drawn: false)
  tab.click("Heater")
  stroke(tab, [(64.0, 156.0)])
  choose(tab, "Touch")
  expect tab.texts(css(".hint")) == ["This lamp has no wax. Spoon some in."]

  use_color(tab, "Spoon", "Rose", 50.0, 100.0)
  use_color(tab, "Paint", "Jade", 50.0, 100.0)
  tab.click("Touch")
  point_at(tab, 50.0, 100.0)
  wait(250ms)
  expect tab.texts(css(".hint"))
    == ["Blob 1 is a spoonful of rose. It has 156 cells, and is heavy at 30.0 °C."]
}
