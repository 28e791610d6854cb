// What each tool does, when it's used on the page.
import test_tabs { css, wait }
import ./viewer {
  choose, figures, jars, notices, open_empty_jar, point_at, seen_at, seen_on_ribbon, stroke, tally,
  use_color,
}

with test_tabs

// ## Touch, Spoon and Scoop

test "holding the pointer in the liquid pulls a blob over to it" {
  set_time_limit(20m)
  tab = open_empty_jar()
  tab.click("Spoon")
  stroke(tab, [(64.0, 90.0)])
  tab.click("Touch")
  tab.click("Slow")
  point_at(tab, 80.0, 84.0)
  tab.pointer_down()
  wait(2s)
  expect seen_at(tab, 78.0, 86.0) == "rose" and seen_at(tab, 64.0, 95.0) == "dark"
}

test "spoonfuls come out of the jars, merge when they touch, and can be cut apart" {
  set_time_limit(20m)
  tab = open_empty_jar()
  tab.click("Spoon")
  tab.click("Gold")
  stroke(tab, [(50.0, 90.0)])
  tab.click("Jade")
  stroke(tab, [(78.0, 90.0)])
  expect [50.0, 64.0, 78.0].map(x => seen_at(tab, x, 90.0)) == ["gold", "dark", "jade"]
  expect tally(tab) == "2 blobs, 0 splits, 0 mergers"
  expect tab.texts(css(".jars output")) == ["2,000", "1,766", "1,922"]
  expect tab.is_visible("312 cells of wax in the lamp")

  stroke(tab, [(64.0, 90.0)])
  expect tally(tab) == "1 blob, 0 splits, 2 mergers"

  // The strands began at 33.6, 66.5 and 50 across. Each merger is a ring, halfway between two.
  expect [41.8, 43.1, 54.1, 55.5].map(x => seen_on_ribbon(tab, x, 9.0))
    == ["dark", "pale", "dark", "pale"]
  stroke(tab, [(5.0, 90.0)])
  expect tab.is_visible("There's no room there. Spoon the wax into open liquid.")

  tab.click("Scoop")
  stroke(tab, [(64.0, 70.0), (64.0, 120.0)])
  expect tally(tab) == "2 blobs, 1 split, 2 mergers" and seen_at(tab, 64.0, 90.0) == "dark"

  // The lamp is paused, so the split's diamond is set beside the last ring, which is still hollow.
  expect [54.1, 55.5, 58.8].map(x => seen_on_ribbon(tab, x, 9.0)) == ["dark", "pale", "pale"]

  // This is on the dotted circle around the pointer.
  expect seen_at(tab, 69.0, 120.0) == "pale"
}

test "a color that has run out is refused, which is no step, and a blend can use what's left" {
  set_time_limit(20m)
  tab = open_empty_jar(is_drawn: false)
  tab.click("Spoon")
  for y in [60.0, 80.0, 100.0, 120.0] {
    for x in [40.0, 64.0, 88.0] { stroke(tab, [(x, y)]) }
  }

  expect figures(tab).starts_with("1,872 cells, 12 blobs") and jars(tab) == "128/2,000/2,000"
  stroke(tab, [(64.0, 140.0)])
  expect notices(tab) == ["That color has run out. Scoop some back, or choose another. ×"]

  use_color(tab, "Spoon", "Ember", 64.0, 140.0)
  expect figures(tab).starts_with("2,028 cells") and jars(tab) == "50/1,922/2,000"
  for _ in 0..2 { choose(tab, "Undo") }
  expect figures(tab).starts_with("1,716 cells")
}

// ## Paint

test "a press paints the blob that it starts on, and the pointer has a ring of the color" {
  set_time_limit(20m)
  tab = open_empty_jar(is_drawn: false)
  use_color(tab, "Spoon", "Rose", 50.0, 100.0)
  use_color(tab, "Spoon", "Azure", 78.0, 100.0)
  for label in ["Paint", "Jade"] { tab.click(label) }
  tab.set_gpu_drawing(true)
  stroke(tab, [(50.0, 100.0), (78.0, 100.0)])
  expect [46.0, 50.0, 54.0, 78.0].map(x => seen_at(tab, x, 100.0))
    == ["jade", "jade", "jade", "azure"]

  // No time has passed, but the strand's tip is jade already.
  expect [9.0, 15.0].map(y => seen_on_ribbon(tab, 33.6, y)) == ["jade", "rose"]
  expect seen_on_ribbon(tab, 66.5, 9.0) == "azure"
  expect figures(tab) == "312 cells, 2 blobs, 0 splits, 0 mergers"
  expect viewer.jars(tab) == "2,000/1,922/1,766"
  expect tab.texts(css(".hint")) == ["Choose a color, and press a blob to paint it."]

  point_at(tab, 64.0, 60.0)
  wait(250ms)
  expect [64.0, 66.5, 69.0].map(x => seen_at(tab, x, 60.0)) == ["dark", "jade", "dark"]

  tab.set_gpu_drawing(false)
  tab.click("Touch")
  point_at(tab, 50.0, 100.0)
  wait(250ms)
  expect tab.has_text(css(".hint"), "Blob 1 is")
}

test "a press that paints nothing is no step, and says so unless the blob is that color" {
  set_time_limit(20m)
  tab = open_empty_jar(is_drawn: false)
  use_color(tab, "Spoon", "Rose", 50.0, 100.0)
  use_color(tab, "Spoon", "Azure", 78.0, 100.0)
  use_color(tab, "Paint", "Jade", 50.0, 100.0)
  stroke(tab, [(50.0, 100.0)])
  expect viewer.notices(tab) == []

  for path in [[(64.0, 50.0), (78.0, 100.0)], [(5.0, 5.0), (5.0, 5.0)]] {
    stroke(tab, path)
    expect viewer.notices(tab) == ["There's no wax there. Press a blob to paint it. ×"]
    choose(tab, "Dismiss")
  }

  choose(tab, "Undo")
  expect viewer.jars(tab) == "1,844/2,000/1,844"
  choose(tab, "Redo")
  expect viewer.jars(tab) == "2,000/1,922/1,766"
}
