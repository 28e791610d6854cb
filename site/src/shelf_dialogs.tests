import test_tabs { BrowserTab, css, wait }
import ./cases { bytes_of, evening_file, with_a_full_ribbon }
import ./lamp_file
import ./rules/fixtures { cells_of }
import ./samples { shelved_as }
import ./viewer {
  add_two_spoonfuls, asks_on_reload, choose, downloaded, figures, jars, keep_as, open_empty_jar,
  open_file, open_without_gpu, running_lamp, shelf_names, stroke, take_down, use_color,
}

with test_tabs

const evening = "340 cells, 2 blobs, 1 split, 2 mergers"

// Joins the two spoonfuls with gold, and parts them again.
fn make_evening(tab: BrowserTab) {
  use_color(tab, "Spoon", "Gold", 64.0, 100.0)
  tab.click("Scoop")
  stroke(tab, [(64.0, 80.0), (64.0, 93.0), (64.0, 107.0), (64.0, 120.0)])
}

fn on_shelf(tab: BrowserTab) -> List<Text> {
  choose(tab, "Shelf")
  names = shelf_names(tab)
  tab.click("Close")
  names
}

// ## Keeping a lamp, and bringing it back

test "an evening's lamp is undone, redone, kept, and taken down again as it was" {
  set_time_limit(20m)
  tab = open_empty_jar(is_drawn: false)
  add_two_spoonfuls(tab)
  expect not asks_on_reload(tab)
  make_evening(tab)
  expect figures(tab) == evening and jars(tab) == "1,844/1,972/1,844"
  for _ in 0..2 { choose(tab, "Undo") }
  expect figures(tab) == "312 cells, 2 blobs, 0 splits, 0 mergers" and tab.is_disabled("Undo")
  for _ in 0..2 { choose(tab, "Redo") }

  keep_as(tab, " Evening ")
  choose(tab, "Shelf")
  expect shelf_names(tab) == ["Evening"]

  // The jar is 84 cells wide, and its blobs reach from 43 to 85.
  (jar, blobs) = (tab.bounding_box(css(".portrait .liquid")), tab.bounding_boxes(css(".wax path")))
  expect blobs.map(it => (22.0 + 84.0 * (it.x - jar.x) / jar.width).round()).sorted()
    == [43.0, 57.0, 71.0]
  tab.click("Close")
  choose(tab, "Gourd")
  expect figures(tab).starts_with("2,968 cells")
  tab.click("Keep")
  expect tab.value("Name") == "Lamp 1"
  choose(tab, "Put it on the shelf")

  take_down(tab, "Evening")
  expect figures(tab) == evening and jars(tab) == "1,844/1,972/1,844"
  tab.click("Fast")
  tab.type("Heat", "200")
  wait(5s)
  tab.click("Pause")
  tab.type("Look back", "3")
  take_down(tab, "Evening")
  expect figures(tab) == evening and tab.value("Heat") == "100"
  expect tab.value("Look back") == "0" and tab.attribute("Look back", "max") == "0"

  keep_as(tab, "   ")
  expect tab.is_visible("A name needs 1 to 30 characters, and not only spaces.")
  tab.type("Name", "evening")
  choose(tab, "Put it on the shelf")
  expect tab.is_visible("Replace “Evening”?")
  choose(tab, "Replace that lamp")
  expect on_shelf(tab) == ["evening", "Lamp 1"]
}

test "a painted lamp is kept, painted again, reloaded, and taken down in the color that it had" {
  set_time_limit(20m)
  tab = open_empty_jar(is_drawn: false)
  for (swatch, x) in [("Rose", 50.0), ("Azure", 78.0), ("Gold", 64.0)] {
    use_color(tab, "Spoon", swatch, x, 100.0)
  }

  use_color(tab, "Paint", "Violet", 78.0, 100.0)
  expect figures(tab) == "468 cells, 1 blob, 0 splits, 2 mergers"
  keep_as(tab, "Violet")
  use_color(tab, "Paint", "Ember", 78.0, 100.0)
  wait(500ms)
  expect not asks_on_reload(tab) and cells_of(running_lamp(tab), :ember) == 468

  tab.click("Gourd")
  expect tab.is_visible("Replace your lamp?")
  choose(tab, "Keep mine")

  choose(tab, "Shelf")
  fill = tab.attribute(css(".wax path"), "fill") else ""
  [r, g, b] = fill[4..fill.size - 1].words().list().filter_map(word => word.to_int())
    else panic("a color has three parts")
  expect b > r > g + 60
  choose(tab, "Violet")
  choose(tab, "Replace it")
  expect cells_of(running_lamp(tab), :violet) == 468
}

test "removing a lamp asks first" {
  set_time_limit(20m)
  tab = open_without_gpu()
  keep_as(tab, "One")
  choose(tab, "Shelf")
  for (answer, left) in [("Cancel", 1), ("Remove it", 0)] {
    tab.click("Remove One")
    choose(tab, answer)
    expect shelf_names(tab).size == left
  }

  expect tab.has_text(css(".shelf"), "Nothing is here yet.")
}

test "a lamp can be kept, chosen and removed with only a keyboard" {
  set_time_limit(20m)
  tab = open_without_gpu()
  choose(tab, "Empty jar")
  tab.press_in("Keep", "enter")
  for key in ["j", "a", "r", "enter"] { tab.press(key) }
  wait(750ms)
  expect tab.is_focused("Keep")

  choose(tab, "Gourd")
  tab.press_in("Shelf", "enter")
  wait(750ms)
  for key in ["tab", "enter"] { tab.press(key) }
  wait(750ms)
  expect figures(tab).starts_with("0 cells") and tab.is_focused("Shelf")

  for key in ["enter", "tab", "tab", "enter"] { tab.press(key) }
  tab.press_in("Remove it", "enter")
  wait(750ms)
  tab.press("tab")
  expect shelf_names(tab) == [] and tab.is_focused("Download your lamp")
  tab.press("escape")
  expect tab.is_focused("Shelf")
}

test "a downloaded lamp opens in another browser, as one step" {
  set_time_limit(20m)
  tab = open_without_gpu()
  choose(tab, "Shelf")
  open_file(tab, "First.waxlamp", evening_file())
  file = downloaded(tab)

  other = open_without_gpu(browser: "other")
  choose(other, "Shelf")
  open_file(other, "Evening.waxlamp", file)
  expect figures(other) == evening and downloaded(other) == file
  choose(other, "Undo")
  expect figures(other).starts_with("2,874 cells") and other.is_disabled("Undo")
}

// ## A full shelf

test "a lamp that's kept in one tab shows in another, and two can't both take the last place" {
  set_time_limit(20m)
  (a, b) = (open_without_gpu(), open_without_gpu())
  choose(b, "Shelf")
  keep_as(a, "First")
  expect shelf_names(b) == ["First"]
  b.click("Close")

  for number in 0..10 { a.store_file("shelf/{number}", "Not a lamp") }
  for (tab, name) in [(a, "A"), (b, "B")] {
    tab.click("Keep")
    tab.type("Name", name)
  }

  for tab in [a, b] { tab.click("Put it on the shelf") }
  wait(1s)
  refused = [a, b].filter(tab => tab.count(css("dialog"), showing: "The shelf is full.") == 1)
  expect refused.size == 1
  refused[0].click("Cancel")
  expect on_shelf(a).size == 12
}

test "twelve lamps with full ribbons outlast a reload, and a thirteenth is refused" {
  set_time_limit(20m)
  file = bytes_of(with_a_full_ribbon())
  tab = open_without_gpu()

  // Asking for a box moves the test to Chromium, which lists large files far more quickly.
  _ = tab.bounding_box("Shelf")
  choose(tab, "Shelf")
  open_file(tab, "Old.waxlamp", file)
  names = List.filled_by(12, index => "Lamp {12 - index}")
  for name in reverse names { keep_as(tab, name) }

  keep_as(tab, "One more")
  expect tab.has_text(css(".keep"), "The shelf is full.")
  tab.type("Name", "Lamp 12")
  choose(tab, "Put it on the shelf")
  choose(tab, "Replace that lamp")

  expect not asks_on_reload(tab) and on_shelf(tab) == names
  expect tab.attribute("Look back", "max") == "1800"
  for name in names {
    tab.click("Empty jar")
    take_down(tab, name)
    tab.click("Shelf")
    choose(tab, "Download your lamp")
    tab.click("Close")
  }

  expect tab.downloads().count(download => download.body == file) == 12
}

test "a full shelf shows on a phone, with no scrolling" {
  set_time_limit(20m)
  tab = open_without_gpu()
  file = evening_file()
  for number in 0..12 {
    tab.store_file("shelf/{number}", shelved_as("{"W".repeat(28)}{number}", file))
  }

  tab.resize(390, 800)
  choose(tab, "Shelf")
  cabinet = tab.bounding_box(css(".cabinet"))
  expect tab.bounding_boxes(css(".portrait")).size == 12
  expect tab.bounding_boxes(css(".stand"))
    .all(it => it.y + it.height <= cabinet.y + cabinet.height + 1.0)
  expect tab.bounding_boxes(css(".shelf button"))
    .all(it => it.x >= 0.0 and it.x + it.width <= 390.0 and it.y + it.height <= 800.0)
}

// ## When something fails

test "with storage full, a lamp isn't kept, and the one that it would have replaced stays" {
  set_time_limit(20m)
  tab = open_without_gpu()
  choose(tab, "Empty jar")
  keep_as(tab, "Empty")
  choose(tab, "Gourd")
  tab.set_storage_full(true)
  name = each("Gourd", "empty")
  keep_as(tab, name)
  if name == "empty" { choose(tab, "Replace that lamp") }
  expect tab.is_visible("The lamp couldn't be kept, since storage is full or refused.")

  tab.click("Cancel")
  expect on_shelf(tab) == ["Empty"]
  take_down(tab, "Empty")
  expect figures(tab).starts_with("0 cells")

  choose(tab, "Undo")
  expect running_lamp(tab).tank.wax_count() == 2968
}

test "a bad file is refused with a message, changes nothing and is no step" {
  set_time_limit(20m)
  tab = open_without_gpu()
  choose(tab, "Pause")
  (before, good) = (downloaded(tab), evening_file())
  bad: List<(List<u8>, Str)> = [
    ([], "It isn't a lamp's file."),
    (concat(["GIF89a", [1, 0, 1, 0, 0, 0, 0], ";"]), "It isn't a lamp's file."),
    (good[..good.size / 2], "It's damaged, or part of it is missing."),
    (lamp_file.with_one_more_grain(), "Its wax and its jars don't add up."),
    (lamp_file.with_a_cell_given_away(), "Two of its blobs touch."),
    (lamp_file.with_an_unknown_parent(), "Its family tree is broken."),
  ]

  choose(tab, "Shelf")
  for index, (file, reason) in bad {
    open_file(tab, "{index}", file)
    expect tab.is_visible("“{index}” couldn't be opened. {reason}")
  }

  tab.click("Close")
  expect downloaded(tab) == before and tab.is_disabled("Undo")
}

test "a damaged or impossible lamp is listed as unreadable until it's removed" {
  set_time_limit(20m)
  tab = open_without_gpu()
  tab.store_file("shelf/1", shelved_as("Forged", lamp_file.with_one_more_grain()))
  tab.store_file("shelf/2", "Not a lamp")
  keep_as(tab, "Good")
  choose(tab, "Shelf")
  expect tab.texts(css(".stand")) == ["Good", "Unreadable Forged", "Unreadable Nameless lamp"]
  for name in ["Forged", "Nameless lamp"] {
    tab.click("Remove {name}")
    choose(tab, "Remove it")
  }

  expect tab.texts(css(".stand")) == ["Good"]
}
