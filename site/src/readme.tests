// The first lamp in README.md, made just as it says.
import test_tabs { css }
import ./cases { run_ticks }
import ./viewer { choose, figures, jars, open_workshop, saved_lamp, shelf_names, stroke, use_color }
import ./workshop { Workshop }

test "a first lamp goes from Empty jar to the shelf, and its wax sinks and rises" with test_tabs {
  set_time_limit(20m)
  tab = open_workshop(is_drawn: false)
  for label in ["Pause", "Empty jar", "Heater"] { tab.click(label) }
  stroke(tab, [(64.0, 155.0)])
  for (swatch, y) in [("Rose", 146.0), ("Gold", 130.0)] {
    for x in [48.0, 64.0, 80.0] { use_color(tab, "Spoon", swatch, x, y) }
  }

  expect figures(tab) == "936 cells, 6 blobs, 0 splits, 0 mergers"
  expect jars(tab) == "1,532/1,532/2,000"
  expect tab.texts(css(".hint")) == ["The colors will blend, since no heater gathers gold."]

  made = saved_lamp(tab)
  for label in ["Slow", "Keep"] { choose(tab, label) }
  expect tab.value("Name") == "Lamp 1"
  for label in ["Put it on the shelf", "Shelf"] { choose(tab, label) }
  expect shelf_names(tab) == ["Lamp 1"] and tab.count(css(".portrait")) == 1

  // A minute is far quicker without the page. These are how low the highest blob is, each second.
  var shop = Workshop.reopen(made, 0), depths = List<F64>()
  for _ in 0..60 {
    run_ticks(edit shop, 20)
    depths.push(shop.lamp.blobs.map(blob => blob.middle.y).min() else panic("there's wax"))
  }

  landed = depths.find_where(depth => depth > 145.0) else panic("the wax sinks")
  expect depths[landed..].any(depth => depth < 80.0)
  expect shop.lamp.tree.mergers > 0 and shop.lamp.tree.splits > 0
}
