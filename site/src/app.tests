import test_tabs { BrowserTab, TestColor, css, wait }
import ./viewer {
  color_at, name_of, open_workshop, pixel_of, point_at, seen_at, seen_on_ribbon, tally,
}

with test_tabs

test "the first screen shows each blob in its place and its color, with liquid between" {
  set_time_limit(20m)
  tab = open_workshop()
  expect seen_at(tab, 70.0, 44.0) == "violet"
  expect seen_at(tab, 55.0, 54.0) == "ember"
  expect seen_at(tab, 77.0, 86.0) == "jade"
  expect seen_at(tab, 47.0, 97.0) == "rose"
  expect seen_at(tab, 85.0, 107.0) == "gold"
  expect seen_at(tab, 92.0, 144.0) == "azure"

  liquid = color_at(tab, 82.0, 60.0)
  expect name_of(liquid) == "dark" and liquid.b > liquid.g + 15
}

// The brightest red along a short line, which crosses the wires of a coil if there's one there.
fn wire_at(tab: BrowserTab, x: F64, y: F64) -> Int {
  List.filled_by(8, step => color_at(tab, x + F64(step) * 0.36, y).r).max() else 0
}

fn is_brass(color: TestColor) -> Bool { color.r > 120 and color.r > color.g > color.b + 20 }

test "the lamp has a rim of glass, brass fittings and heaters, and lights the room" {
  set_time_limit(20m)
  tab = open_workshop()
  expect color_at(tab, 30.9, 60.0).g > color_at(tab, 27.0, 60.0).g + 15
  expect is_brass(color_at(tab, 54.5, 1.0)) and is_brass(color_at(tab, 49.5, 180.0))
  expect wire_at(tab, 89.0, 158.0) > 200 > wire_at(tab, 89.0, 151.0)

  (wall, far_wall, bench) =
    (color_at(tab, 14.0, 120.0), color_at(tab, -60.0, 20.0), color_at(tab, 10.0, 185.0))
  expect wall.r > far_wall.r + 20
  expect bench.r > bench.b + 10
}

test "the ribbon has a strand for each spoonful, which starts at a dot and moves down" {
  set_time_limit(20m)
  tab = open_workshop()
  expect tab.has_text(css(".legend"), "Each blob spins a strand.")
  expect tally(tab) == "7 blobs, 0 splits, 1 merger"
  expect [39.4, 57.0, 65.3, 74.7].map(x => seen_on_ribbon(tab, x, 25.0))
    == ["ember", "violet", "jade", "gold"]
  expect seen_on_ribbon(tab, 74.7, 28.0) == "pale" and seen_on_ribbon(tab, 74.7, 32.0) == "dark"

  wait(1s)
  expect seen_on_ribbon(tab, 74.7, 28.0) == "gold" and seen_on_ribbon(tab, 74.7, 32.0) == "pale"
}

test "the ribbon can be wound back" {
  set_time_limit(20m)
  tab = open_workshop()
  wait(1s)
  tab.click("Pause")
  tab.type("Look back", "1")
  wait(500ms)
  expect tab.texts(css(".family output")) == ["0:01"]
  expect seen_on_ribbon(tab, 74.7, 28.0) == "pale" and seen_on_ribbon(tab, 74.7, 32.0) == "dark"
}

test "pointing at a blob describes it, and dims the other strands" {
  set_time_limit(20m)
  tab = open_workshop()
  point_at(tab, 77.0, 89.0)
  wait(500ms)
  expect tab.has_text(css(".hint"), "Blob 6 is a spoonful of jade. It has 156 cells, and is heavy")
  expect seen_on_ribbon(tab, 65.3, 25.0) == "jade" and seen_on_ribbon(tab, 74.7, 25.0) == "dark"
}

test "on a phone, the lamp, the ribbon and the toolbox don't cover each other" {
  set_time_limit(20m)
  tab = test_tabs.open_tab("/")
  tab.resize(390, 800)
  (lamp, ribbon, tools) = (
    tab.bounding_box(css("#lamp")),
    tab.bounding_box(css("#ribbon")),
    tab.bounding_box(css(".toolbox")),
  )
  expect lamp.width > 250.0 and lamp.height > 500.0
  expect lamp.width <= ribbon.x and ribbon.x + ribbon.width <= 390.0
  expect lamp.width <= tab.bounding_box(css(".legend")).x
  expect lamp.height <= tools.y and tools.y + tools.height <= 800.0
}

test "on an upright tablet, the ribbon doesn't cover the classic lamp" {
  set_time_limit(20m)
  tab = test_tabs.open_tab("/")
  tab.resize(768, 1024)
  expect pixel_of(tab, 108.0, 128.0).0 <= tab.bounding_box(css("#ribbon")).x
}

test "in any window, a person can reach all of the board that a vessel is drawn on" {
  set_time_limit(20m)
  tab = test_tabs.open_tab("/")
  var covered = List<(Int, Int)>()
  for width in [568, 667, 760, 761, 820, 960, 1024, 1280, 1920, 2560] {
    for height in [320, 600, 760, 1080, 1366, 1920] {
      tab.resize(width, height)
      lamp = tab.bounding_box(css("#lamp"))
      ((left, top), (right, bottom)) = (pixel_of(tab, 5.0, 5.0), pixel_of(tab, 123.0, 163.0))
      expect right - left > 100.0
      for panel in [".toolbox", ".family", ".legend"].map(name => tab.bounding_box(css(name))) {
        (x, y) = (panel.x - lamp.x, panel.y - lamp.y)
        if x < right and left < x + panel.width and y < bottom and top < y + panel.height {
          covered.push((width, height))
        }
      }
    }
  }

  expect covered == []
}

// The labels that come within four pixels of either side of their buttons.
fn cramped_labels(tab: BrowserTab) -> List<Text> {
  labels = css(".choices button span")
  (words, buttons) = (tab.texts(labels), tab.bounding_boxes(css(".choices button")))
  var cramped = List<Text>()
  for index, label in tab.bounding_boxes(labels) {
    button = buttons[index]
    if min(label.x - button.x, button.x + button.width - label.x - label.width) < 4.0 {
      cramped.push(words[index])
    }
  }

  cramped
}

test "at 1100 by 680, no label touches the edge of its button" {
  set_time_limit(20m)
  tab = test_tabs.open_tab("/")
  tab.resize(1100, 680)
  expect cramped_labels(tab) == []
}

test "in a window of any width, each label has room in its button, and each button in the toolbox" {
  set_time_limit(20m)
  tab = test_tabs.open_tab("/")
  for width in [320, 390, 568, 768, 900, 1040, 1160, 1220, 1280, 1366, 1440, 2560] {
    tab.resize(width, 800)
    expect cramped_labels(tab) == [] and not tab.overflows_horizontally(css(".toolbox"))
  }
}

test "the whole toolbox shows without scrolling, even with its tools in two rows" {
  set_time_limit(20m)
  tab = test_tabs.open_tab("/")
  for (width, height) in [(800, 600), (800, 651), (1100, 680), (1280, 680), (1920, 680)] {
    tab.resize(width, height)
    (panel, last) = (tab.bounding_box(css(".toolbox")), tab.bounding_box("Empty jar"))
    expect last.y + last.height + 8.0 < panel.y + panel.height
  }
}

test "on a phone, all six tools and Paint's colors show without scrolling" {
  set_time_limit(20m)
  tab = test_tabs.open_tab("/")
  tab.resize(390, 800)
  tab.click("Paint")
  expect tab.texts(css(".tools button")) == ["Touch", "Glass", "Heater", "Spoon", "Scoop", "Paint"]

  (panel, buttons) =
    (tab.bounding_box(css(".toolbox")), tab.bounding_boxes(css(".tools button, .swatch")))
  expect buttons.size == 12
  expect buttons.all(it => 0.0 <= it.x and it.x + it.width <= 390.0)
  expect buttons.all(it => panel.y <= it.y and it.y + it.height <= 800.0)
}
