import test_tabs { BrowserTab, TestColor, css, open_blank_tab, wait }

with test_tabs

// Opens the page with a GPU, and lets it draw its first few frames.
fn open_workshop() -> BrowserTab {
  tab = open_blank_tab()
  tab.add_gpu()
  tab.resize(1000, 600)
  tab.set_frame_rate(4)
  tab.visit("/")
  wait(1s)
  tab
}

// The pixel of the lamp's canvas that shows a place in the grid. The canvas is 216 cells high, and
// has (64, 95) in its middle.
fn pixel_of(tab: BrowserTab, x: F64, y: F64) -> (F64, F64) {
  box = tab.bounding_box(css("#lamp"))
  scale = box.height / 216.0
  (box.width / 2.0 + (x - 64.0) * scale, box.height / 2.0 + (y - 95.0) * scale)
}

fn color_at(tab: BrowserTab, x: F64, y: F64) -> TestColor {
  (left, top) = pixel_of(tab, x, y)
  tab.color_at(css("#lamp"), left, top)
}

// What a person would call a color.
fn name_of(color: TestColor) -> Text {
  (r, g, b) = (color.r, color.g, color.b)
  if max(r, max(g, b)) < 130 { return "dark" }
  if max(r, max(g, b)) - min(r, min(g, b)) < 60 { return "pale" }
  if g > r and g > b { return "jade" }
  if b > r {
    return if r > g { "violet" } else { "azure" }
  }

  if b > g { return "rose" }
  if 4 * g > 3 * r { "gold" } else { "ember" }
}

fn seen_at(tab: BrowserTab, x: F64, y: F64) -> Text { name_of(color_at(tab, x, y)) }

test "the first screen shows each blob in its place and its color, with liquid between" {
  set_time_limit(3m)
  tab = open_workshop()
  expect seen_at(tab, 69.0, 39.0) == "violet"
  expect seen_at(tab, 57.0, 59.0) == "ember"
  expect seen_at(tab, 73.0, 81.0) == "jade"
  expect seen_at(tab, 56.0, 103.0) == "rose"
  expect seen_at(tab, 83.0, 119.0) == "gold"
  expect seen_at(tab, 92.0, 144.0) == "azure"

  liquid = color_at(tab, 82.0, 60.0)
  expect name_of(liquid) == "dark" and liquid.b > liquid.g + 15
}

// The brightest red along a short line, which crosses the wires of a coil if there's one there.
fn wire_at(tab: BrowserTab, x: F64, y: F64) -> Int {
  List.filled_by(8, step => color_at(tab, x + F64(step) * 0.36, y).r).max() else 0
}

fn is_brass(color: TestColor) -> Bool { color.r > 120 and color.r > color.g > color.b + 20 }

test "the lamp has a rim of glass, brass fittings and heaters, and lights the room" {
  set_time_limit(3m)
  tab = open_workshop()
  expect color_at(tab, 30.9, 60.0).g > color_at(tab, 27.0, 60.0).g + 15
  expect is_brass(color_at(tab, 54.5, 1.0)) and is_brass(color_at(tab, 49.5, 180.0))
  expect wire_at(tab, 89.0, 158.0) > 200 > wire_at(tab, 89.0, 151.0)

  (wall, far_wall, bench) =
    (color_at(tab, 14.0, 120.0), color_at(tab, -60.0, 20.0), color_at(tab, 10.0, 185.0))
  expect wall.r > far_wall.r + 20
  expect bench.r > bench.b + 10
}

test "without a GPU, the page says what it needs" {
  expect test_tabs.open_tab("/").is_visible("This page needs a browser with WebGPU.")
}
