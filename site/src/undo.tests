// Undo and Redo on the page. Which lamps they bring back is tested in workshop.tests.
import test_tabs { css, wait }
import ./viewer {
  choose, figures, open_empty_jar, open_workshop, point_at, seen_at, seen_on_ribbon, stroke,
  use_color,
}

with test_tabs

test "Undo and Redo wind the lamp, its Heat and its ribbon back and forth" {
  set_time_limit(20m)
  tab = open_workshop()
  tab.click("Pause")
  expect tab.is_disabled("Undo") and tab.is_disabled("Redo")
  tab.click("Empty jar")
  use_color(tab, "Spoon", "Gold", 50.0, 90.0)
  stroke(tab, [(78.0, 90.0)])
  stroke(tab, [(64.0, 90.0)])
  tab.type("Heat", "150")
  expect seen_on_ribbon(tab, 43.1, 9.0) == "pale" and seen_at(tab, 64.0, 90.0) == "gold"

  choose(tab, "Undo")
  expect figures(tab) == "312 cells, 2 blobs, 0 splits, 0 mergers" and tab.value("Heat") == "100"
  expect seen_on_ribbon(tab, 43.1, 9.0) == "dark" and seen_at(tab, 64.0, 90.0) == "dark"

  choose(tab, "Redo")
  expect figures(tab) == "468 cells, 1 blob, 0 splits, 2 mergers" and tab.value("Heat") == "150"
  expect seen_on_ribbon(tab, 43.1, 9.0) == "pale" and tab.is_disabled("Redo")
}

test "a design leaves the dials alone, and Undo and Redo bring back Heat but not the pace" {
  set_time_limit(20m)
  tab = open_empty_jar(is_drawn: false)
  tab.type("Heat", "150")
  choose(tab, "Gourd")
  expect tab.value("Heat") == "150"

  tab.type("Heat", "50")
  for (button, cells, heat) in [("Undo", "0", "150"), ("Redo", "2,968", "50")] {
    choose(tab, button)
    expect figures(tab).starts_with("{cells} cells") and tab.value("Heat") == heat
    expect tab.attribute("Pause", "aria-pressed") == "true"
  }
}

test "Ctrl or Cmd with Z undoes and with Shift redoes, but not during a press" {
  set_time_limit(20m)
  tab = open_workshop(is_drawn: false)
  wait(1s)
  tab.click("Pause")
  choose(tab, "Gourd")
  choose(tab, "Undo")

  // The button that had the focus is disabled now.
  for modifier in ["ctrl", "meta"] {
    tab.press("{modifier}+shift+z")
    wait(250ms)
    expect tab.is_visible("2,968 cells of wax in the lamp")
    tab.press("{modifier}+z")
    wait(250ms)
    expect tab.is_visible("2,874 cells of wax in the lamp")
  }

  tab.type("Look back", "1")
  point_at(tab, 64.0, 60.0)
  tab.pointer_down()
  tab.press("ctrl+shift+z")
  tab.pointer_up()
  wait(250ms)
  expect tab.is_visible("2,874 cells of wax in the lamp") and tab.value("Look back") == "1"

  tab.press_in("Look back", "ctrl+shift+z")
  wait(250ms)
  expect tab.texts(css(".family output")) == ["0:00"] and tab.value("Look back") == "0"
}
