import test_tabs { css, wait }
import ./viewer { color_at, open_workshop, seen_at, tally }

with test_tabs

test "Pause holds the wax still, Fast hurries it, and Heat puts the coils out" {
  set_time_limit(5m)
  tab = open_workshop()
  tab.click("Pause")
  lit = color_at(tab, 90.0, 158.0)
  tab.type("Heat", "0")
  wait(2s)
  expect seen_at(tab, 69.0, 34.0) == "violet"
  expect tab.texts(css(".dials output")) == ["Off"] and color_at(tab, 90.0, 158.0).g < lit.g - 10

  tab.click("Fast")
  wait(2s)
  expect seen_at(tab, 69.0, 34.0) == "dark"
}

test "a new lamp has its own glass and its own family" {
  set_time_limit(5m)
  tab = open_workshop()
  expect seen_at(tab, 54.5, 1.0) != "dark"
  tab.click("Empty jar")
  wait(1s)
  expect tally(tab) == "0 blobs, 0 splits, 0 mergers" and seen_at(tab, 92.0, 144.0) == "dark"

  // The jar is shorter, so its cap is lower.
  expect seen_at(tab, 54.5, 1.0) == "dark" and seen_at(tab, 52.0, 18.0) != "dark"
}
