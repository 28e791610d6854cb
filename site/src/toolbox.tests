import test_tabs { BrowserTab, css, wait }
import ./viewer {
  choose, color_at, open_empty_jar, open_workshop, point_at, seen_at, stroke, use_color,
}

with test_tabs

// ## The dials

test "Pause holds the wax still, Fast hurries it, and Heat puts the coils out" {
  set_time_limit(20m)
  tab = open_workshop()
  tab.click("Pause")
  lit = color_at(tab, 90.0, 158.0)
  tab.type("Heat", "0")
  wait(2s)
  expect seen_at(tab, 70.0, 40.0) == "violet"
  expect tab.texts(css(".dials output")) == ["Off"] and color_at(tab, 90.0, 158.0).g < lit.g - 10

  tab.click("Fast")
  wait(2s)
  expect seen_at(tab, 70.0, 40.0) == "dark"
}

// ## Colors and tints

// The tool in hand, and the color that's shown as chosen.
fn in_hand(tab: BrowserTab) -> List<Text> {
  tab.texts(css(".tools [aria-pressed=true]")) + [tab.name_of(css(".swatch[aria-pressed=true]"))]
}

test "Paint and Spoon share a color, and choosing one keeps either in hand" {
  set_time_limit(20m)
  tab = viewer.open_without_gpu()
  for label in ["Spoon", "Azure", "Paint"] { tab.click(label) }
  expect in_hand(tab) == ["Paint", "Azure"]
  tab.click("Jade")
  expect in_hand(tab) == ["Paint", "Jade"]
  tab.click("Spoon")
  expect in_hand(tab) == ["Spoon", "Jade"]
  for label in ["Paint", "Scoop", "Gold"] { tab.click(label) }
  expect in_hand(tab) == ["Spoon", "Gold"]
}

// Which of the swatches for a heater is pressed.
fn chosen_tint(tab: BrowserTab) -> Text {
  label = tab.name_of(css(".swatch[aria-pressed=true]"))
  label.strip_prefix("Heater that gathers ") else label
}

test "heaters come in rose, gold and azure by turns, and plain ones stay plain" {
  set_time_limit(20m)
  tab = open_empty_jar()

  // Once the glass has been drawn, nothing needs to be until the end.
  wait(250ms)
  tab.set_gpu_drawing(false)
  tab.click("Heater")
  for y in [60.0, 80.0, 100.0, 120.0] { stroke(tab, [(50.0, y)]) }
  expect chosen_tint(tab) == "gold"

  // This is outside the glass.
  stroke(tab, [(5.0, 90.0)])
  expect chosen_tint(tab) == "gold"

  // A fifth heater is placed, and a tap removes it.
  use_color(tab, "Heater", "Heater that gathers rose", 50.0, 140.0)
  stroke(tab, [(50.0, 140.0)])
  expect chosen_tint(tab) == "gold"

  tab.click("Plain heater")
  for y in [60.0, 80.0] { stroke(tab, [(80.0, y)]) }
  expect chosen_tint(tab) == "Plain heater"

  // A gold coil's halo is dimmer than gold wax, and passes for ember.
  tab.set_gpu_drawing(true)
  point_at(tab, 80.0, 140.0)
  wait(500ms)
  expect [60.0, 80.0, 100.0, 120.0, 140.0].map(y => seen_at(tab, 50.0, y))
    == ["rose", "ember", "azure", "rose", "dark"]
  expect [60.0, 80.0].map(y => seen_at(tab, 80.0, y)) == ["pale", "pale"]
}

test "the tint moves on once for each heater that's placed, and for nothing else" {
  set_time_limit(20m)
  tab = open_empty_jar(is_drawn: false)
  tab.click("Heater")
  tab.click("Heater that gathers azure")

  // No frame comes between these presses.
  for index in 0..8 {
    point_at(tab, 50.0, 60.0 + 10.0 * F64(index))
    tab.pointer_down()
    tab.pointer_up()
  }

  wait(500ms)
  expect chosen_tint(tab) == "gold"

  // A ninth heater is refused, and then one is moved.
  stroke(tab, [(80.0, 90.0)])
  expect chosen_tint(tab) == "gold"
  stroke(tab, [(50.0, 60.0), (80.0, 60.0)])
  expect chosen_tint(tab) == "gold"

  // A design brings heaters of its own.
  tab.click("Empty jar")
  tab.click("Replace it")
  wait(500ms)
  tab.click("Classic")
  wait(500ms)
  expect chosen_tint(tab) == "gold"
}

// ## The caption under each tool

// The captions under Touch and under Spoon, with the pointer off the wax.
fn captions_of(tab: BrowserTab) -> List<Text> {
  ["Touch", "Spoon"].flat_map(tool => {
    tab.click(tool)
    point_at(tab, 64.0, 50.0)
    wait(500ms)
    tab.texts(css(".hint"))
  })
}

test "the caption names the tints that the wax needs, until each has a heater" {
  set_time_limit(20m)
  tab = open_empty_jar(is_drawn: false)
  use_color(tab, "Heater", "Heater that gathers rose", 40.0, 150.0)
  use_color(tab, "Spoon", "Rose", 40.0, 90.0)
  expect captions_of(tab) == [Tool.touch.hint, Tool.spoon.hint]

  use_color(tab, "Spoon", "Gold", 64.0, 90.0)
  use_color(tab, "Spoon", "Azure", 88.0, 90.0)
  expect captions_of(tab)
    .all(it => it == "The colors will blend, since no heater gathers gold or azure.")

  use_color(tab, "Heater", "Heater that gathers gold", 64.0, 150.0)
  expect captions_of(tab).all(it => it == "The colors will blend, since no heater gathers azure.")

  use_color(tab, "Heater", "Heater that gathers azure", 88.0, 150.0)
  expect captions_of(tab) == [Tool.touch.hint, Tool.spoon.hint]
}

test "the caption says when there's no wax, and calls a painted blob what it was spooned as" {
  set_time_limit(20m)
  tab = open_empty_jar(is_drawn: false)
  tab.click("Heater")
  stroke(tab, [(64.0, 156.0)])
  choose(tab, "Touch")
  expect tab.texts(css(".hint")) == ["This lamp has no wax. Spoon some in."]

  use_color(tab, "Spoon", "Rose", 50.0, 100.0)
  use_color(tab, "Paint", "Jade", 50.0, 100.0)
  tab.click("Touch")
  point_at(tab, 50.0, 100.0)
  wait(250ms)
  expect tab.texts(css(".hint"))
    == ["Blob 1 is a spoonful of rose. It has 156 cells, and is heavy at 30.0 °C."]
}
