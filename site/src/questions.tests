import test_tabs { css, wait }
import ./cases { evening_file }
import ./settings { Tool }
import ./viewer {
  asks_on_reload, choose, figures, keep_as, open_empty_jar, open_file, open_workshop, stroke,
  take_down, tally, use_color,
}

with test_tabs

test "a design replaces a person's own lamp only if they agree" {
  set_time_limit(20m)
  tab = open_empty_jar(is_drawn: false)
  tab.click("Spoon")
  stroke(tab, [(64.0, 90.0)])
  tab.click("Classic")
  wait(500ms)
  expect tally(tab) == "1 blob, 0 splits, 0 mergers"

  tab.click("Keep mine")
  wait(500ms)
  expect tally(tab) == "1 blob, 0 splits, 0 mergers"

  tab.click("Classic")
  tab.click("Replace it")
  wait(500ms)
  expect tally(tab) == "8 blobs, 0 splits, 0 mergers"
}

test "the page asks before a design just when a tool has made something, and after a reload too" {
  set_time_limit(20m)
  tool = each(Tool.all)
  tab = open_workshop(is_drawn: false)
  tab.click(tool.label)

  // Paint acts only where a press starts, so it starts on the gold blob.
  stroke(tab, [if tool == :paint { (85.0, 107.0) } else { (90.0, 90.0) }, (90.0, 159.0)])
  tab.click("Globe")
  expect tab.is_visible("Replace your lamp?") == (tool != :touch)

  if tool != :touch { tab.click("Keep mine") }
  expect not asks_on_reload(tab)
  tab.click("Globe")
  expect tab.is_visible("Replace your lamp?") == (tool != :touch)
}

test "a kept lamp or a file asks before it replaces a lamp that has changed since it was kept" {
  set_time_limit(20m)
  tab = open_empty_jar(is_drawn: false)
  use_color(tab, "Spoon", "Rose", 50.0, 60.0)
  keep_as(tab, "One")

  // That it has been kept outlasts a reload.
  expect not asks_on_reload(tab)
  take_down(tab, "One")
  expect tab.count(css("dialog")) == 0

  use_color(tab, "Spoon", "Rose", 78.0, 60.0)
  take_down(tab, "One")
  choose(tab, "Keep mine")
  open_file(tab, "Evening.waxlamp", evening_file())
  choose(tab, "Keep mine")
  expect figures(tab).starts_with("312 cells")
  choose(tab, "One")
  choose(tab, "Replace it")
  expect figures(tab).starts_with("156 cells")
}

test "Redo still works after Keep, and only the lamp that was kept is replaced unasked" {
  set_time_limit(20m)
  tab = open_empty_jar(is_drawn: false)
  use_color(tab, "Spoon", "Rose", 50.0, 100.0)
  use_color(tab, "Spoon", "Azure", 78.0, 100.0)
  choose(tab, "Undo")
  keep_as(tab, "One")
  choose(tab, "Redo")
  expect figures(tab).starts_with("312 cells")

  tab.click("Gourd")
  expect tab.is_visible("Replace your lamp?")
  for label in ["Keep mine", "Undo"] { choose(tab, label) }
  expect figures(tab).starts_with("156 cells")
  choose(tab, "Gourd")
  expect tab.count(css("dialog")) == 0 and figures(tab).starts_with("2,968 cells")
}

test "a lamp that was kept and then removed is replaced unasked, and Undo brings it back" {
  set_time_limit(20m)
  tab = open_empty_jar(is_drawn: false)
  use_color(tab, "Spoon", "Rose", 50.0, 100.0)
  keep_as(tab, "Mine")
  for label in ["Shelf", "Remove Mine", "Remove it", "Close", "Gourd"] { choose(tab, label) }
  expect tab.count(css("dialog")) == 0 and figures(tab).starts_with("2,968 cells")
  choose(tab, "Undo")
  expect figures(tab).starts_with("156 cells")
}
