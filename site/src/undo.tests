// Undo and Redo on the page. Which lamps they bring back is tested in workshop.tests.
import test_tabs
import ./viewer { choose, figures, open_empty_jar }

with test_tabs

test "a design leaves the dials alone, and Undo and Redo bring back Heat but not the pace" {
  set_time_limit(20m)
  tab = open_empty_jar(is_drawn: false)
  tab.type("Heat", "150")
  choose(tab, "Gourd")
  expect tab.value("Heat") == "150"

  tab.type("Heat", "50")
  for (button, cells, heat) in [("Undo", "0", "150"), ("Redo", "2,968", "50")] {
    choose(tab, button)
    expect figures(tab).starts_with("{cells} cells") and tab.value("Heat") == heat
    expect tab.attribute("Pause", "aria-pressed") == "true"
  }
}
