import test_tabs { BrowserTab, css, wait }
import ./viewer {
  add_two_spoonfuls, asks_on_reload, choose, figures, jars, keep_as, notices, open_empty_jar,
  open_workshop, shelf_names, stroke, use_color,
}

with test_tabs

const evening = "340 cells, 2 blobs, 1 split, 2 mergers"

// Joins the two spoonfuls with gold, and parts them again.
fn make_evening(tab: BrowserTab) {
  use_color(tab, "Spoon", "Gold", 64.0, 100.0)
  tab.click("Scoop")
  stroke(tab, [(64.0, 80.0), (64.0, 93.0), (64.0, 107.0), (64.0, 120.0)])
}

fn on_shelf(tab: BrowserTab) -> List<Text> {
  choose(tab, "Shelf")
  names = shelf_names(tab)
  tab.click("Close")
  names
}

fn take_down(tab: BrowserTab, name: Str) {
  choose(tab, "Shelf")
  choose(tab, name)
}

test "an evening's lamp is undone, redone, kept, and taken down again as it was" {
  set_time_limit(20m)
  tab = open_empty_jar(is_drawn: false)
  add_two_spoonfuls(tab)
  expect not asks_on_reload(tab)
  make_evening(tab)
  expect figures(tab) == evening and jars(tab) == "1,844/1,972/1,844"
  for _ in 0..2 { choose(tab, "Undo") }
  expect figures(tab) == "312 cells, 2 blobs, 0 splits, 0 mergers" and tab.is_disabled("Undo")
  for _ in 0..2 { choose(tab, "Redo") }

  keep_as(tab, " Evening ")
  choose(tab, "Shelf")
  expect shelf_names(tab) == ["Evening"]

  // The jar is 84 cells wide, and its blobs reach from 43 to 85.
  (jar, blobs) = (tab.bounding_box(css(".portrait .liquid")), tab.bounding_boxes(css(".wax path")))
  expect blobs.map(it => (22.0 + 84.0 * (it.x - jar.x) / jar.width).round()).sorted()
    == [43.0, 57.0, 71.0]
  tab.click("Close")
  choose(tab, "Gourd")
  expect figures(tab).starts_with("2,968 cells")
  tab.click("Keep")
  expect tab.value("Name") == "Lamp 1"
  choose(tab, "Put it on the shelf")

  take_down(tab, "Evening")
  expect figures(tab) == evening and jars(tab) == "1,844/1,972/1,844"
  tab.click("Fast")
  tab.type("Heat", "200")
  wait(5s)
  tab.click("Pause")
  tab.type("Look back", "3")
  take_down(tab, "Evening")
  expect figures(tab) == evening and tab.value("Heat") == "100"
  expect tab.value("Look back") == "0" and tab.attribute("Look back", "max") == "0"

  keep_as(tab, "   ")
  expect tab.is_visible("A name needs 1 to 30 characters, and not only spaces.")
  tab.type("Name", "evening")
  choose(tab, "Put it on the shelf")
  expect tab.is_visible("Replace “Evening”?")
  choose(tab, "Replace that lamp")
  expect on_shelf(tab) == ["evening", "Lamp 1"]
}

test "the shelf asks before it replaces a changed lamp or removes a kept one" {
  set_time_limit(20m)
  tab = open_empty_jar(is_drawn: false)
  choose(tab, "Shelf")
  expect tab.has_text(css(".shelf"), "Nothing is here yet.")
  tab.click("Close")
  use_color(tab, "Spoon", "Rose", 50.0, 60.0)
  keep_as(tab, "One")

  // That it has been kept outlasts a reload.
  expect not asks_on_reload(tab)
  take_down(tab, "One")
  expect tab.count(css("dialog")) == 0

  use_color(tab, "Spoon", "Rose", 78.0, 60.0)
  take_down(tab, "One")
  choose(tab, "Keep mine")
  expect figures(tab).starts_with("312 cells")
  choose(tab, "One")
  choose(tab, "Replace it")
  expect figures(tab).starts_with("156 cells")
  choose(tab, "Undo")
  expect figures(tab).starts_with("312 cells")

  choose(tab, "Shelf")
  for (answer, left) in [("Cancel", 1), ("Remove it", 0)] {
    tab.click("Remove One")
    choose(tab, answer)
    expect shelf_names(tab).size == left
  }
}

test "a lamp that's kept in one tab shows in another, and two can't both take the last place" {
  set_time_limit(20m)
  (a, b) = (open_empty_jar(is_drawn: false), open_workshop(is_drawn: false))
  choose(b, "Shelf")
  keep_as(a, "First")
  expect shelf_names(b) == ["First"]
  b.click("Close")

  for number in 0..10 { a.store_file("shelf/{number}", "Not a lamp") }
  for (tab, name) in [(a, "A"), (b, "B")] {
    tab.click("Keep")
    tab.type("Name", name)
  }

  for tab in [a, b] { tab.click("Put it on the shelf") }
  wait(1s)
  refused = [a, b].filter(tab => tab.count(css("dialog"), showing: "The shelf is full.") == 1)
  expect refused.size == 1
  refused[0].click("Cancel")
  expect on_shelf(a).size == 12
}

test "with storage full, a lamp isn't kept, and the one that it would have replaced stays" {
  set_time_limit(20m)
  tab = open_empty_jar(is_drawn: false)
  keep_as(tab, "Empty")
  use_color(tab, "Spoon", "Rose", 50.0, 60.0)
  tab.set_storage_full(true)
  name = each("Rose", "empty")
  keep_as(tab, name)
  if name == "empty" { choose(tab, "Replace that lamp") }
  expect tab.is_visible("The lamp couldn't be kept, since storage is full or refused.")

  tab.click("Cancel")
  expect on_shelf(tab) == ["Empty"]
  take_down(tab, "Empty")
  choose(tab, "Replace it")
  expect figures(tab).starts_with("0 cells")
}
