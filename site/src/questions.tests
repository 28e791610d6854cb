import test_tabs { css }
import ./viewer { choose, figures, keep_as, open_empty_jar, use_color }

with test_tabs

test "Redo still works after Keep, and only the lamp that was kept is replaced unasked" {
  set_time_limit(20m)
  tab = open_empty_jar(is_drawn: false)
  use_color(tab, "Spoon", "Rose", 50.0, 100.0)
  use_color(tab, "Spoon", "Azure", 78.0, 100.0)
  choose(tab, "Undo")
  keep_as(tab, "One")
  choose(tab, "Redo")
  expect figures(tab).starts_with("312 cells")

  tab.click("Gourd")
  expect tab.is_visible("Replace your lamp?")
  for label in ["Keep mine", "Undo"] { choose(tab, label) }
  expect figures(tab).starts_with("156 cells")
  choose(tab, "Gourd")
  expect tab.count(css("dialog")) == 0 and figures(tab).starts_with("2,968 cells")
}

test "a lamp that was kept and then removed is replaced unasked, and Undo brings it back" {
  set_time_limit(20m)
  tab = open_empty_jar(is_drawn: false)
  use_color(tab, "Spoon", "Rose", 50.0, 100.0)
  keep_as(tab, "Mine")
  for label in ["Shelf", "Remove Mine", "Remove it", "Close", "Gourd"] { choose(tab, label) }
  expect tab.count(css("dialog")) == 0 and figures(tab).starts_with("2,968 cells")
  choose(tab, "Undo")
  expect figures(tab).starts_with("156 cells")
}
