// What the GPU draws, judged by its pixels.
import test_tabs { BrowserTab, TestColor, css, wait }
import ./viewer {
  color_at, name_of, open_empty_jar, open_workshop, point_at, seen_at, seen_on_ribbon, stroke,
  tally,
}

with test_tabs

// ## The wax

test "the first screen shows each blob in its place and its color, with liquid between" {
  set_time_limit(20m)
  tab = open_workshop()
  expect seen_at(tab, 70.0, 44.0) == "violet"
  expect seen_at(tab, 55.0, 54.0) == "ember"
  expect seen_at(tab, 77.0, 86.0) == "jade"
  expect seen_at(tab, 47.0, 97.0) == "rose"
  expect seen_at(tab, 85.0, 107.0) == "gold"
  expect seen_at(tab, 92.0, 144.0) == "azure"

  liquid = color_at(tab, 82.0, 60.0)
  expect name_of(liquid) == "dark" and liquid.b > liquid.g + 15
}

test "blobs that are one cell apart aren't drawn as touching" {
  set_time_limit(20m)
  tab = open_empty_jar()
  tab.click("Spoon")
  for x in [50.0, 65.0] { stroke(tab, [(x, 90.0)]) }
  expect tally(tab) == "2 blobs, 0 splits, 0 mergers"
  expect color_at(tab, 57.5, 90.0).r < color_at(tab, 50.0, 90.0).r - 60
}

test "the view of warmth tells buoyant wax from heavy wax, whatever their colors" {
  set_time_limit(20m)
  tab = open_workshop()
  tab.click("Show each cell's warmth")
  wait(250ms)
  expect seen_at(tab, 47.0, 97.0) == "ember" and seen_at(tab, 77.0, 86.0) == "azure"
  expect seen_at(tab, 86.0, 64.0) == "dark"
  expect tab.is_visible("Orange wax is above 40 °C, and rises. Blue wax sinks.")
}

// ## The glass, the brass and the coils

// The brightest red along a short line, which crosses the wires of a coil if there's one there.
fn wire_at(tab: BrowserTab, x: F64, y: F64) -> Int {
  List.filled_by(8, step => color_at(tab, x + F64(step) * 0.36, y).r).max() else 0
}

fn is_brass(color: TestColor) -> Bool { color.r > 120 and color.r > color.g > color.b + 20 }

test "the lamp has a rim of glass, brass fittings and heaters, and lights the room" {
  set_time_limit(20m)
  tab = open_workshop()
  expect color_at(tab, 30.9, 60.0).g > color_at(tab, 27.0, 60.0).g + 15
  expect is_brass(color_at(tab, 54.5, 1.0)) and is_brass(color_at(tab, 49.5, 180.0))
  expect wire_at(tab, 89.0, 158.0) > 200 > wire_at(tab, 89.0, 151.0)

  (wall, far_wall, bench) =
    (color_at(tab, 14.0, 120.0), color_at(tab, -60.0, 20.0), color_at(tab, 10.0, 185.0))
  expect wall.r > far_wall.r + 20
  expect bench.r > bench.b + 10
}

test "a new lamp has its own glass and its own family" {
  set_time_limit(20m)
  tab = open_workshop()
  expect seen_at(tab, 54.5, 1.0) != "dark"
  tab.click("Empty jar")
  wait(1s)
  expect tally(tab) == "0 blobs, 0 splits, 0 mergers" and seen_at(tab, 92.0, 144.0) == "dark"
  expect tab.is_visible("This lamp has no heater. Place one near the bottom.")

  // The jar is shorter, so its cap is lower.
  expect seen_at(tab, 54.5, 1.0) == "dark" and seen_at(tab, 52.0, 18.0) != "dark"
}

test "a heater glows in its tint where it's placed, until it's tapped" {
  set_time_limit(20m)
  tab = open_empty_jar()
  tab.click("Heater")
  tab.click("Heater that gathers azure")
  stroke(tab, [(50.0, 90.0)])
  expect seen_at(tab, 50.0, 92.8) == "azure"
  stroke(tab, [(50.0, 90.0)])
  expect seen_at(tab, 50.0, 92.8) == "dark"
}

test "a stroke shows in the mirror as it's drawn, and then becomes a vessel with a cap" {
  set_time_limit(20m)
  tab = open_empty_jar()
  tab.click("Glass")
  point_at(tab, 118.0, 80.0)
  tab.pointer_down()
  point_at(tab, 118.0, 150.0)
  wait(500ms)
  expect seen_at(tab, 118.0, 100.0) == "pale" and seen_at(tab, 10.0, 100.0) == "pale"
  expect seen_at(tab, 39.0, 74.0) == "dark"
  wall = color_at(tab, 112.0, 135.0)

  tab.pointer_up()
  wait(500ms)
  expect seen_at(tab, 39.0, 74.0) != "dark" and color_at(tab, 112.0, 135.0).b > wall.b + 10
}

test "a loop that runs on inside itself is drawn full of liquid, with no glass in it" {
  set_time_limit(20m)
  tab = open_empty_jar()
  tab.click("Glass")
  tab.click("Mirror")

  // The last lamp's wax has to fade from the picture first.
  wait(1s)
  wall = color_at(tab, 111.4, 100.0)
  liquid = [45.0, 60.0].map(y => color_at(tab, 80.0, y))
  stroke(tab, [
    (30.0, 25.0), (110.0, 25.0), (110.0, 150.0), (20.0, 150.0), (20.0, 45.0), (95.0, 45.0),
    (95.0, 110.0),
  ])

  // This is on the new rim.
  expect color_at(tab, 111.4, 100.0).g > wall.g + 15

  // The stroke passes through the first of these, and goes twice round the second.
  for index, y in [45.0, 60.0] {
    expect (color_at(tab, 80.0, y).b - liquid[index].b).abs() < 6
  }
}

test "a vessel with a sloping floor has brass under its middle, from its floor to the bench" {
  set_time_limit(20m)
  tab = open_empty_jar()
  tab.click("Glass")
  tab.click("Mirror")
  stroke(tab, [
    (10.0, 20.0), (60.0, 40.0), (120.0, 10.0), (100.0, 90.0), (118.0, 150.0), (30.0, 160.0),
    (45.0, 90.0), (10.0, 22.0),
  ])

  // Even in its shade, brass has more green than blue, and neither the wall nor the bench does.
  brass_at = [187.0, 159.8, 155.8].map(y => {
    [35.0, 55.0, 90.0, 110.0].filter(x => color_at(tab, x, y).g > color_at(tab, x, y).b + 8)
  })

  // At 155.8, the floor is just above x = 90, and x = 55 is still in the liquid.
  expect brass_at == [[55.0, 90.0], [55.0, 90.0], [90.0]]
}

// ## The ribbon

test "the ribbon has a strand for each spoonful, which starts at a dot and moves down" {
  set_time_limit(20m)
  tab = open_workshop()
  expect tab.has_text(css(".legend"), "Each blob spins a strand.")
  expect tally(tab) == "7 blobs, 0 splits, 1 merger"
  expect [39.4, 57.0, 65.3, 74.7].map(x => seen_on_ribbon(tab, x, 25.0))
    == ["ember", "violet", "jade", "gold"]
  expect seen_on_ribbon(tab, 74.7, 28.0) == "pale" and seen_on_ribbon(tab, 74.7, 32.0) == "dark"

  wait(1s)
  expect seen_on_ribbon(tab, 74.7, 28.0) == "gold" and seen_on_ribbon(tab, 74.7, 32.0) == "pale"
}

test "the ribbon can be wound back" {
  set_time_limit(20m)
  tab = open_workshop()
  wait(1s)
  tab.click("Pause")
  tab.type("Look back", "1")
  wait(500ms)
  expect tab.texts(css(".family output")) == ["0:01"]
  expect seen_on_ribbon(tab, 74.7, 28.0) == "pale" and seen_on_ribbon(tab, 74.7, 32.0) == "dark"
}

test "pointing at a blob describes it, and dims the other strands" {
  set_time_limit(20m)
  tab = open_workshop()
  point_at(tab, 77.0, 89.0)
  wait(500ms)
  expect tab.has_text(css(".hint"), "Blob 6 is a spoonful of jade. It has 156 cells, and is heavy")
  expect seen_on_ribbon(tab, 65.3, 25.0) == "jade" and seen_on_ribbon(tab, 74.7, 25.0) == "dark"
}
