import test_tabs { BrowserTab, css, wait }
import ./viewer {
  asks_on_reload, choose, color_at, figures, open_empty_jar, open_workshop, point_at, seen_at,
  seen_on_ribbon, stroke, tally, use_color,
}

with test_tabs

test "Pause holds the wax still, Fast hurries it, and Heat puts the coils out" {
  set_time_limit(20m)
  tab = open_workshop()
  tab.click("Pause")
  lit = color_at(tab, 90.0, 158.0)
  tab.type("Heat", "0")
  wait(2s)
  expect seen_at(tab, 70.0, 40.0) == "violet"
  expect tab.texts(css(".dials output")) == ["Off"] and color_at(tab, 90.0, 158.0).g < lit.g - 10

  tab.click("Fast")
  wait(2s)
  expect seen_at(tab, 70.0, 40.0) == "dark"
}

test "spoonfuls come out of the jars, merge when they touch, and can be cut apart" {
  set_time_limit(20m)
  tab = open_empty_jar()
  tab.click("Spoon")
  tab.click("Gold")
  stroke(tab, [(50.0, 90.0)])
  tab.click("Jade")
  stroke(tab, [(78.0, 90.0)])
  expect [50.0, 64.0, 78.0].map(x => seen_at(tab, x, 90.0)) == ["gold", "dark", "jade"]
  expect tally(tab) == "2 blobs, 0 splits, 0 mergers"
  expect tab.texts(css(".jars output")) == ["2,000", "1,766", "1,922"]
  expect tab.is_visible("312 cells of wax in the lamp")

  stroke(tab, [(64.0, 90.0)])
  expect tally(tab) == "1 blob, 0 splits, 2 mergers"

  // The strands began at 33.6, 66.5 and 50 across. Each merger is a ring, halfway between two.
  expect [41.8, 43.1, 54.1, 55.5].map(x => seen_on_ribbon(tab, x, 9.0))
    == ["dark", "pale", "dark", "pale"]
  stroke(tab, [(5.0, 90.0)])
  expect tab.is_visible("There's no room there. Spoon the wax into open liquid.")

  tab.click("Scoop")
  stroke(tab, [(64.0, 70.0), (64.0, 120.0)])
  expect tally(tab) == "2 blobs, 1 split, 2 mergers" and seen_at(tab, 64.0, 90.0) == "dark"

  // The lamp is paused, so the split's diamond is set beside the last ring, which is still hollow.
  expect [54.1, 55.5, 58.8].map(x => seen_on_ribbon(tab, x, 9.0)) == ["dark", "pale", "pale"]

  // This is on the dotted circle around the pointer.
  expect seen_at(tab, 69.0, 120.0) == "pale"
}

// Which of the swatches for a heater is pressed.
fn chosen_tint(tab: BrowserTab) -> Text {
  label = tab.name_of(css(".swatch[aria-pressed=true]"))
  label.strip_prefix("Heater that gathers ") else label
}

test "heaters come in rose, gold and azure by turns, and plain ones stay plain" {
  set_time_limit(20m)
  tab = open_empty_jar()

  // Once the glass has been drawn, nothing needs to be until the end.
  wait(250ms)
  tab.set_gpu_drawing(false)
  tab.click("Heater")
  for y in [60.0, 80.0, 100.0, 120.0] { stroke(tab, [(50.0, y)]) }
  expect chosen_tint(tab) == "gold"

  // This is outside the glass.
  stroke(tab, [(5.0, 90.0)])
  expect chosen_tint(tab) == "gold"

  // A fifth heater is placed, and a tap removes it.
  use_color(tab, "Heater", "Heater that gathers rose", 50.0, 140.0)
  stroke(tab, [(50.0, 140.0)])
  expect chosen_tint(tab) == "gold"

  tab.click("Plain heater")
  for y in [60.0, 80.0] { stroke(tab, [(80.0, y)]) }
  expect chosen_tint(tab) == "Plain heater"

  // A gold coil's halo is dimmer than gold wax, and passes for ember.
  tab.set_gpu_drawing(true)
  point_at(tab, 80.0, 140.0)
  wait(500ms)
  expect [60.0, 80.0, 100.0, 120.0, 140.0].map(y => seen_at(tab, 50.0, y))
    == ["rose", "ember", "azure", "rose", "dark"]
  expect [60.0, 80.0].map(y => seen_at(tab, 80.0, y)) == ["pale", "pale"]
}

test "the tint moves on once for each heater that's placed, and for nothing else" {
  set_time_limit(20m)
  tab = open_empty_jar(is_drawn: false)
  tab.click("Heater")
  tab.click("Heater that gathers azure")

  // No frame comes between these presses.
  for index in 0..8 {
    point_at(tab, 50.0, 60.0 + 10.0 * F64(index))
    tab.pointer_down()
    tab.pointer_up()
  }

  wait(500ms)
  expect chosen_tint(tab) == "gold"

  // A ninth heater is refused, and then one is moved.
  stroke(tab, [(80.0, 90.0)])
  expect chosen_tint(tab) == "gold"
  stroke(tab, [(50.0, 60.0), (80.0, 60.0)])
  expect chosen_tint(tab) == "gold"

  // A design brings heaters of its own.
  tab.click("Empty jar")
  tab.click("Replace it")
  wait(500ms)
  tab.click("Classic")
  wait(500ms)
  expect chosen_tint(tab) == "gold"
}

test "the caption names the tints that the wax needs, until each has a heater" {
  set_time_limit(20m)
  tab = open_empty_jar(is_drawn: false)
  use_color(tab, "Heater", "Heater that gathers rose", 40.0, 150.0)
  use_color(tab, "Spoon", "Rose", 40.0, 90.0)
  expect captions_of(tab) == [Tool.touch.hint, Tool.spoon.hint]

  use_color(tab, "Spoon", "Gold", 64.0, 90.0)
  use_color(tab, "Spoon", "Azure", 88.0, 90.0)
  expect captions_of(tab)
    .all(it => it == "The colors will blend, since no heater gathers gold or azure.")

  use_color(tab, "Heater", "Heater that gathers gold", 64.0, 150.0)
  expect captions_of(tab).all(it => it == "The colors will blend, since no heater gathers azure.")

  use_color(tab, "Heater", "Heater that gathers azure", 88.0, 150.0)
  expect captions_of(tab) == [Tool.touch.hint, Tool.spoon.hint]
}

// The captions under Touch and under Spoon, with the pointer off the wax.
fn captions_of(tab: BrowserTab) -> List<Text> {
  ["Touch", "Spoon"].flat_map(tool => {
    tab.click(tool)
    point_at(tab, 64.0, 50.0)
    wait(500ms)
    tab.texts(css(".hint"))
  })
}

test "holding the pointer in the liquid pulls a blob over to it" {
  set_time_limit(20m)
  tab = open_empty_jar()
  tab.click("Spoon")
  stroke(tab, [(64.0, 90.0)])
  tab.click("Touch")
  tab.click("Slow")
  point_at(tab, 80.0, 84.0)
  tab.pointer_down()
  wait(2s)
  expect seen_at(tab, 78.0, 86.0) == "rose" and seen_at(tab, 64.0, 95.0) == "dark"
}

test "a second finger does nothing until the first is lifted" {
  set_time_limit(20m)
  tab = open_empty_jar()
  tab.click("Spoon")
  tab.finger_down(css("#lamp"), 360.0, 300.0, finger: 1)
  tab.finger_down(css("#lamp"), 440.0, 300.0, finger: 2)
  for finger in [1, 2] { tab.finger_up(finger: finger) }
  tab.finger_down(css("#lamp"), 400.0, 400.0, finger: 2)
  wait(250ms)
  expect tally(tab) == "2 blobs, 0 splits, 0 mergers"
}

test "a design replaces a person's own lamp only if they agree" {
  set_time_limit(20m)
  tab = open_empty_jar(is_drawn: false)
  tab.click("Spoon")
  stroke(tab, [(64.0, 90.0)])
  tab.click("Classic")
  wait(500ms)
  expect tally(tab) == "1 blob, 0 splits, 0 mergers"

  tab.click("Keep mine")
  wait(500ms)
  expect tally(tab) == "1 blob, 0 splits, 0 mergers"

  tab.click("Classic")
  tab.click("Replace it")
  wait(500ms)
  expect tally(tab) == "8 blobs, 0 splits, 0 mergers"
}

test "the page asks before a design just when a tool has made something, and after a reload too" {
  set_time_limit(20m)
  tool = each(Tool.all)
  tab = open_workshop(is_drawn: false)
  tab.click(tool.label)

  // Paint acts only where a press starts, so it starts on the gold blob.
  stroke(tab, [if tool == :paint { (85.0, 107.0) } else { (90.0, 90.0) }, (90.0, 159.0)])
  tab.click("Globe")
  expect tab.is_visible("Replace your lamp?") == (tool != :touch)

  if tool != :touch { tab.click("Keep mine") }
  expect not asks_on_reload(tab)
  tab.click("Globe")
  expect tab.is_visible("Replace your lamp?") == (tool != :touch)
}

// ## Paint

// The tool in hand, and the color that's shown as chosen.
fn in_hand(tab: BrowserTab) -> List<Text> {
  tab.texts(css(".tools [aria-pressed=true]")) + [tab.name_of(css(".swatch[aria-pressed=true]"))]
}

test "Paint and Spoon share a color, and choosing one keeps either in hand" {
  set_time_limit(20m)
  tab = viewer.open_without_gpu()
  for label in ["Spoon", "Azure", "Paint"] { tab.click(label) }
  expect in_hand(tab) == ["Paint", "Azure"]
  tab.click("Jade")
  expect in_hand(tab) == ["Paint", "Jade"]
  tab.click("Spoon")
  expect in_hand(tab) == ["Spoon", "Jade"]
  for label in ["Paint", "Scoop", "Gold"] { tab.click(label) }
  expect in_hand(tab) == ["Spoon", "Gold"]
}

test "a press paints the blob that it starts on, and the pointer has a ring of the color" {
  set_time_limit(20m)
  tab = open_empty_jar(is_drawn: false)
  use_color(tab, "Spoon", "Rose", 50.0, 100.0)
  use_color(tab, "Spoon", "Azure", 78.0, 100.0)
  for label in ["Paint", "Jade"] { tab.click(label) }
  tab.set_gpu_drawing(true)
  stroke(tab, [(50.0, 100.0), (78.0, 100.0)])
  expect [46.0, 50.0, 54.0, 78.0].map(x => seen_at(tab, x, 100.0))
    == ["jade", "jade", "jade", "azure"]

  // No time has passed, but the strand's tip is jade already.
  expect [9.0, 15.0].map(y => seen_on_ribbon(tab, 33.6, y)) == ["jade", "rose"]
  expect seen_on_ribbon(tab, 66.5, 9.0) == "azure"
  expect figures(tab) == "312 cells, 2 blobs, 0 splits, 0 mergers"
  expect viewer.jars(tab) == "2,000/1,922/1,766"
  expect tab.texts(css(".hint")) == ["Choose a color, and press a blob to paint it."]

  point_at(tab, 64.0, 60.0)
  wait(250ms)
  expect [64.0, 66.5, 69.0].map(x => seen_at(tab, x, 60.0)) == ["dark", "jade", "dark"]

  tab.set_gpu_drawing(false)
  tab.click("Touch")
  point_at(tab, 50.0, 100.0)
  wait(250ms)
  expect tab.has_text(css(".hint"), "Blob 1 is")
}

test "a press that paints nothing is no step, and says so unless the blob is that color" {
  set_time_limit(20m)
  tab = open_empty_jar(is_drawn: false)
  use_color(tab, "Spoon", "Rose", 50.0, 100.0)
  use_color(tab, "Spoon", "Azure", 78.0, 100.0)
  use_color(tab, "Paint", "Jade", 50.0, 100.0)
  stroke(tab, [(50.0, 100.0)])
  expect viewer.notices(tab) == []

  for path in [[(64.0, 50.0), (78.0, 100.0)], [(5.0, 5.0), (5.0, 5.0)]] {
    stroke(tab, path)
    expect viewer.notices(tab) == ["There's no wax there. Press a blob to paint it. ×"]
    choose(tab, "Dismiss")
  }

  choose(tab, "Undo")
  expect viewer.jars(tab) == "1,844/2,000/1,844"
  choose(tab, "Redo")
  expect viewer.jars(tab) == "2,000/1,922/1,766"
}
