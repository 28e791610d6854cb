// How the page is laid out, in windows of all sizes.
import test_tabs { BrowserTab, css }
import ./viewer { pixel_of }

with test_tabs

test "on a phone, the lamp, the ribbon and the toolbox don't cover each other" {
  set_time_limit(20m)
  tab = test_tabs.open_tab("/")
  tab.resize(390, 800)
  (lamp, ribbon, tools) = (
    tab.bounding_box(css("#lamp")),
    tab.bounding_box(css("#ribbon")),
    tab.bounding_box(css(".toolbox")),
  )
  expect lamp.width > 250.0 and lamp.height > 500.0
  expect lamp.width <= ribbon.x and ribbon.x + ribbon.width <= 390.0
  expect lamp.width <= tab.bounding_box(css(".legend")).x
  expect lamp.height <= tools.y and tools.y + tools.height <= 800.0
}

test "on an upright tablet, the ribbon doesn't cover the classic lamp" {
  set_time_limit(20m)
  tab = test_tabs.open_tab("/")
  tab.resize(768, 1024)
  expect pixel_of(tab, 108.0, 128.0).0 <= tab.bounding_box(css("#ribbon")).x
}

test "in any window, a person can reach all of the board that a vessel is drawn on" {
  set_time_limit(20m)
  tab = test_tabs.open_tab("/")
  var covered = List<(Int, Int)>()
  for width in [568, 667, 760, 761, 820, 960, 1024, 1280, 1920, 2560] {
    for height in [320, 600, 760, 1080, 1366, 1920] {
      tab.resize(width, height)
      lamp = tab.bounding_box(css("#lamp"))
      ((left, top), (right, bottom)) = (pixel_of(tab, 5.0, 5.0), pixel_of(tab, 123.0, 163.0))
      expect right - left > 100.0
      for panel in [".toolbox", ".family", ".legend"].map(name => tab.bounding_box(css(name))) {
        (x, y) = (panel.x - lamp.x, panel.y - lamp.y)
        if x < right and left < x + panel.width and y < bottom and top < y + panel.height {
          covered.push((width, height))
        }
      }
    }
  }

  expect covered == []
}

// The labels that come within four pixels of either side of their buttons.
fn cramped_labels(tab: BrowserTab) -> List<Text> {
  labels = css(".choices button span")
  (words, buttons) = (tab.texts(labels), tab.bounding_boxes(css(".choices button")))
  var cramped = List<Text>()
  for index, label in tab.bounding_boxes(labels) {
    button = buttons[index]
    if min(label.x - button.x, button.x + button.width - label.x - label.width) < 4.0 {
      cramped.push(words[index])
    }
  }

  cramped
}

test "at 1100 by 680, no label touches the edge of its button" {
  set_time_limit(20m)
  tab = test_tabs.open_tab("/")
  tab.resize(1100, 680)
  expect cramped_labels(tab) == []
}

test "in a window of any width, each label has room in its button, and each button in the toolbox" {
  set_time_limit(20m)
  tab = test_tabs.open_tab("/")
  for width in [320, 390, 568, 768, 900, 1040, 1160, 1220, 1280, 1366, 1440, 2560] {
    tab.resize(width, 800)
    expect cramped_labels(tab) == [] and not tab.overflows_horizontally(css(".toolbox"))
  }
}

test "the whole toolbox shows without scrolling, even with its tools in two rows" {
  set_time_limit(20m)
  tab = test_tabs.open_tab("/")
  for (width, height) in [(800, 600), (800, 651), (1100, 680), (1280, 680), (1920, 680)] {
    tab.resize(width, height)
    (panel, last) = (tab.bounding_box(css(".toolbox")), tab.bounding_box("Empty jar"))
    expect last.y + last.height + 8.0 < panel.y + panel.height
  }
}

test "on a phone, all six tools and Paint's colors show without scrolling" {
  set_time_limit(20m)
  tab = test_tabs.open_tab("/")
  tab.resize(390, 800)
  tab.click("Paint")
  expect tab.texts(css(".tools button")) == ["Touch", "Glass", "Heater", "Spoon", "Scoop", "Paint"]

  (panel, buttons) =
    (tab.bounding_box(css(".toolbox")), tab.bounding_boxes(css(".tools button, .swatch")))
  expect buttons.size == 12
  expect buttons.all(it => 0.0 <= it.x and it.x + it.width <= 390.0)
  expect buttons.all(it => panel.y <= it.y and it.y + it.height <= 800.0)
}
