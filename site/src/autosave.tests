import test_tabs { css, wait }
import ./rules/heaters { Heater }
import ./samples { without_first_label }
import ./viewer {
  add_two_spoonfuls, asks_on_reload, cells, choose, figures, jars, notices, open_empty_jar,
  open_workshop, overwrite_saved, saved, saved_lamp, stroke, use_color,
}

with test_tabs

test "the page reopens with the lamp and the pace that were left, and nothing to undo" {
  set_time_limit(20m)
  tab = open_empty_jar(is_drawn: false)
  add_two_spoonfuls(tab)
  tab.type("Heat", "150")
  wait(1s)
  expect not asks_on_reload(tab)
  expect tab.attribute("Pause", "aria-pressed") == "true" and tab.value("Heat") == "150"
  expect figures(tab) == "312 cells, 2 blobs, 0 splits, 0 mergers"
  expect jars(tab) == "1,844/2,000/1,844" and tab.is_disabled("Undo") and notices(tab) == []

  tab.click("Gourd")
  expect tab.is_visible("Replace your lamp?")
  choose(tab, "Keep mine")
  expect cells(tab) == "312"

  // The reloaded page has taken over the saving.
  tab.type("Heat", "50")
  wait(1s)
  left = saved_lamp(tab)
  expect left.heat == 50 and left.lamp.heaters.all is [Heater { tint: some(:rose), .. }]
}

test "Undo and Redo are saved within a second, and a running lamp every ten" {
  set_time_limit(20m)
  tab = open_workshop(is_drawn: false)
  choose(tab, "Empty jar")
  for (button, wax) in [("Undo", 2874), ("Redo", 0)] {
    choose(tab, button)
    expect saved_lamp(tab).lamp.tank.wax_count() == wax
  }

  for _ in 0..2 {
    ticks = saved_lamp(tab).lamp.ticks
    wait(10.25s)
    expect saved_lamp(tab).lamp.ticks >= ticks + 190
    expect not asks_on_reload(tab)
    wait(1s)
  }
}

// ## Several tabs

test "the page reopens with the tab that last had a step, and the other asks before it's left" {
  set_time_limit(20m)
  a = open_workshop(is_drawn: false)
  choose(a, "Empty jar")
  b = open_workshop(is_drawn: false)
  choose(b, "Empty jar")
  use_color(a, "Spoon", "Rose", 50.0, 60.0)
  b.type("Heat", "30")
  wait(21s)

  // The third tab runs too, and its copy doesn't overwrite the lamp that's paused in the first.
  choose(a, "Pause")
  left = saved(a)
  third = open_workshop(is_drawn: false)
  expect jars(third) == "1,844/2,000/2,000" and third.value("Heat") == "100"
  third.click("Slow")
  wait(11s)
  expect saved(a) == left
  third.close()

  stroke(a, [(78.0, 60.0)])
  use_color(b, "Spoon", "Gold", 64.0, 60.0)
  wait(500ms)
  expect jars(open_workshop(is_drawn: false)) == "2,000/1,844/2,000"
  expect not asks_on_reload(b) and asks_on_reload(a)
}

test "when three tabs take a step at once, the page reopens with one, and the others ask" {
  set_time_limit(20m)
  first = open_empty_jar(is_drawn: false)
  wait(500ms)
  tabs = [first, open_workshop(is_drawn: false), open_workshop(is_drawn: false)]
  for index, tab in tabs {
    tab.click("Spoon")
    tab.click(["Rose", "Gold", "Azure"][index])
    viewer.point_at(tab, 64.0, 60.0)
    tab.pointer_down()
  }

  for tab in tabs { tab.pointer_up() }
  wait(1s)
  made = tabs.map(jars)
  asked = tabs.map(asks_on_reload)
  expect asked.count(it => it) == 2
  expect tabs.all(tab => jars(tab) == made[asked.find(false) else panic("one didn't ask")])
}

// ## When something fails

test "with storage full, the page says so once and asks, until a save has worked" {
  set_time_limit(20m)
  tab = open_empty_jar(is_drawn: false)
  use_color(tab, "Spoon", "Rose", 50.0, 60.0)
  left = saved(tab)
  tab.set_storage_full(true)
  stroke(tab, [(78.0, 60.0)])
  expect notices(tab) is [notice] and notice.starts_with("Your lamp couldn't be saved")

  tab.click("OK")
  stroke(tab, [(50.0, 100.0)])
  wait(11s)
  expect notices(tab) == [] and cells(tab) == "468" and saved(tab) == left

  match each("leave", "undo", "make room") {
    "leave" => expect asks_on_reload(tab) and cells(tab) == "156"
    "undo" => {
      for _ in 0..2 { choose(tab, "Undo") }
      expect not asks_on_reload(tab) and cells(tab) == "156"
    }
    else => {
      tab.set_storage_full(false)
      wait(10.5s)
      expect not asks_on_reload(tab) and cells(tab) == "468"
    }
  }
}

test "a coat of paint that's saved nowhere asks before it's left, though the saved jars are the same" {
  set_time_limit(20m)
  tab = open_empty_jar(is_drawn: false)
  for x in [50.0, 78.0] { use_color(tab, "Spoon", "Rose", x, 100.0) }
  use_color(tab, "Paint", "Jade", 50.0, 100.0)
  left = jars(tab)

  tab.set_storage_full(true)
  choose(tab, "Undo")
  stroke(tab, [(78.0, 100.0)])
  expect jars(tab) == left and asks_on_reload(tab)
}

test "if the saved lamp is damaged, the page says so and opens on Classic" {
  set_time_limit(20m)
  tab = open_empty_jar(is_drawn: false)
  wait(1s)
  var stored = saved(tab)
  cover = stored.size - without_first_label(stored).size
  stored[each(9, cover + 9, stored.size / 2)] ^= 1
  overwrite_saved(tab, stored)
  expect not asks_on_reload(tab) and cells(tab) == "2,874"
  expect tab.has_text(css(".toast"), "Your last lamp couldn't be opened. It's damaged")

  wait(1s)
  expect not asks_on_reload(tab) and notices(tab) == []
}
