// Ways for a test to look at the page and use it, as a person would.
import test_tabs { BrowserTab, TestColor, css, open_blank_tab, wait }
import ./lamp_file
import ./rules/lamp { Lamp }
import ./samples { file_in }
import ./workshop { Snapshot }

// Opens the page with a GPU, and lets it draw its first few frames. A test that reads only the
// page's words is much quicker if nothing is drawn.
pub fn open_workshop(is_drawn: Bool = true) -> BrowserTab {
  tab = open_blank_tab()
  tab.add_gpu()
  tab.resize(800, 600)
  tab.set_frame_rate(4)

  // A visit waits for the first frame, and has only 30 seconds however busy the machine is.
  tab.set_gpu_drawing(is_drawn)
  tab.visit("/")
  wait(1s)
  tab
}

// The pixel of the lamp's canvas that shows a place in the grid. It shows at least 132 cells by
// 216, and has (64, 95) in its middle.
pub fn pixel_of(tab: BrowserTab, x: F64, y: F64) -> (F64, F64) {
  box = tab.bounding_box(css("#lamp"))
  scale = min(box.width / 132.0, box.height / 216.0)
  (box.width / 2.0 + (x - 64.0) * scale, box.height / 2.0 + (y - 95.0) * scale)
}

pub fn color_at(tab: BrowserTab, x: F64, y: F64) -> TestColor {
  (left, top) = pixel_of(tab, x, y)
  tab.color_at(css("#lamp"), left, top)
}

// What a person would call a color.
pub fn name_of(color: TestColor) -> Text {
  (r, g, b) = (color.r, color.g, color.b)
  if max(r, max(g, b)) < 130 { return "dark" }
  if max(r, max(g, b)) - min(r, min(g, b)) < 60 { return "pale" }
  if g > r and g > b { return "jade" }
  if b > r {
    return if r > g { "violet" } else { "azure" }
  }

  if b > g { return "rose" }
  if 4 * g > 3 * r { "gold" } else { "ember" }
}

pub fn seen_at(tab: BrowserTab, x: F64, y: F64) -> Text { name_of(color_at(tab, x, y)) }

// The ribbon is 100 units wide.
pub fn seen_on_ribbon(tab: BrowserTab, x: F64, y: F64) -> Text {
  scale = tab.bounding_box(css("#ribbon")).width / 100.0
  name_of(tab.color_at(css("#ribbon"), x * scale, y * scale))
}

pub fn tally(tab: BrowserTab) -> Text { tab.texts(css(".tally li")).join(", ") }

// An empty lamp that's paused, so that only the test changes it.
pub fn open_empty_jar(is_drawn: Bool = true) -> BrowserTab {
  tab = open_workshop(is_drawn: is_drawn)
  tab.click("Pause")
  tab.click("Empty jar")
  tab
}

pub fn point_at(tab: BrowserTab, x: F64, y: F64) {
  (left, top) = pixel_of(tab, x, y)
  tab.point_at(css("#lamp"), left, top)
}

// Presses at the first place, drags through the rest, and lets the picture catch up.
pub fn stroke(tab: BrowserTab, places: [(F64, F64)]) {
  for index, (x, y) in places {
    point_at(tab, x, y)
    if index == 0 { tab.pointer_down() }
  }

  tab.pointer_up()
  wait(500ms)
}

pub fn use_color(tab: BrowserTab, tool: Str, swatch: Str, x: F64, y: F64) {
  tab.click(tool)
  tab.click(swatch)
  stroke(tab, [(x, y)])
}

// The wax in the lamp and its tally, as in "312 cells, 2 blobs, 0 splits, 0 mergers".
pub fn figures(tab: BrowserTab) -> Text {
  "{tab.texts(css(".jars p")).join("").replace(" of wax in the lamp", "")}, {tally(tab)}"
}

pub fn cells(tab: BrowserTab) -> Text { figures(tab).cut(' ').0 }

pub fn jars(tab: BrowserTab) -> Text { tab.texts(css(".jars output")).join("/") }

// Presses a button, and lets the page catch up.
pub fn choose(tab: BrowserTab, label: Str) {
  tab.click(label)
  wait(750ms)
}

// Reloads the page, and says whether it asked first.
pub fn asks_on_reload(tab: BrowserTab) -> Bool {
  asked = tab.browser_messages().count(message => message == "Leave site?")
  tab.reload()
  tab.set_gpu_drawing(false)
  wait(750ms)
  tab.browser_messages().count(message => message == "Leave site?") > asked
}

pub fn notices(tab: BrowserTab) -> List<Text> { tab.texts(css(".toast")) }

// In an empty jar, places a heater and two spoonfuls that don't touch.
pub fn add_two_spoonfuls(tab: BrowserTab) {
  use_color(tab, "Heater", "Heater that gathers rose", 64.0, 156.0)
  use_color(tab, "Spoon", "Rose", 50.0, 100.0)
  use_color(tab, "Spoon", "Azure", 78.0, 100.0)
}

pub fn keep_as(tab: BrowserTab, name: Str) {
  tab.click("Keep")
  tab.type("Name", name)
  choose(tab, "Put it on the shelf")
}

pub fn take_down(tab: BrowserTab, name: Str) {
  choose(tab, "Shelf")
  choose(tab, name)
}

// The shelf has to be open.
pub fn open_file(tab: BrowserTab, name: Str, contents: [u8]) {
  tab.add_file(name, "application/octet-stream", contents)
  tab.type(css("input[type=file]"), name)
  wait(750ms)
}

// The names on the shelf, which has to be open.
pub fn shelf_names(tab: BrowserTab) -> List<Text> { tab.texts(css(".shelf .name")) }

pub fn downloaded(tab: BrowserTab) -> List<u8> {
  choose(tab, "Shelf")
  choose(tab, "Download your lamp")
  tab.click("Close")
  tab.downloads().last()?.body else []
}

// The running lamp, by way of a download.
pub fn running_lamp(tab: BrowserTab) -> Lamp { lamp_file.load(downloaded(tab)).lamp }

// What's in storage for the page to reopen with, labels and all.
pub fn saved(tab: BrowserTab) -> List<u8> { tab.stored_file("running")?.body else [] }

pub fn overwrite_saved(tab: BrowserTab, stored: [u8]) { tab.store_file("running", stored) }

pub fn saved_lamp(tab: BrowserTab) -> Snapshot { lamp_file.load(file_in(saved(tab))) }

// With no GPU the lamp stands still and the tools do nothing, but the page is far quicker to test.
pub fn open_without_gpu(browser: Str = "tab") -> BrowserTab {
  tab = open_blank_tab(browser: browser)
  tab.set_frame_rate(4)
  tab.visit("/")
  wait(1s)
  tab
}
