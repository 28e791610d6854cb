// Using the tools with only a keyboard.
import test_tabs { BrowserTab, css, wait }
import ./rules/fixtures { cells_of }
import ./rules/grid { point }
import ./rules/pigments { Shade }
import ./rules/tank { Cell, Wax }
import ./settings { Tool }
import ./viewer { choose, open_empty_jar, running_lamp, seen_at, stroke, tally }

with test_tabs

test "wax can be spooned in with only a keyboard" {
  set_time_limit(20m)
  tab = open_empty_jar(is_drawn: false)
  tab.press_in("Spoon", "enter")
  for _ in 0..4 { tab.press("shift+tab") }
  expect tab.is_focused(css("#lamp"))

  tab.press("space")
  wait(500ms)
  expect tally(tab) == "1 blob, 0 splits, 0 mergers"
}

test "a blob is painted with only a keyboard, and the others are as they were" {
  set_time_limit(20m)
  tab = open_empty_jar(is_drawn: false)
  choose(tab, "Classic")
  before = running_lamp(tab)

  tab.press_in("Paint", "enter")
  for key in ["tab", "tab", "tab", "enter"] + List.filled(9, "shift+tab") { tab.press(key) }
  expect tab.is_focused(css("#lamp"))

  // The keys start at (64, 84), and move by three cells.
  for key in ["right", "right"] + List.filled(15, "up") + ["space"] { tab.press(key) }
  after = running_lamp(tab)
  expect cells_of(before, :violet) == 316 and after.blobs.size == 8
  expect after.tank.cells == before.tank.cells.map(cell => match cell {
    :wax(wax) if wax.dye == Shade.violet.dye => Cell.wax(Wax { ..wax, dye: Shade.gold.dye })
    else => cell
  })
}

test "the keys stop at the board's edge, and don't move with Ctrl held" {
  set_time_limit(20m)
  tab = open_empty_jar(is_drawn: false)
  tab.click("Spoon")
  tab.focus(css("#lamp"))
  for key in List.filled(30, "left") + List.filled(15, "right") + ["ctrl+right", "space"] {
    tab.press(key)
  }

  spooned = running_lamp(tab)
  expect spooned.blobs.map(blob => (blob.cells, blob.middle)) == [(156, point(50.0, 84.0))]
  expect tab.downloads().map(file => file.name) == ["My lamp.waxlamp"]
}

// What the page says now, and what it says when a design is chosen. It ends with a fresh lamp.
fn words_on_starting_over(tab: BrowserTab) -> List<Text> {
  wait(250ms)
  words = tab.texts(css(".toolbox, .family, .hint"))
  tab.click("Classic")
  question = tab.texts(css("dialog"))
  if not question.is_empty() { tab.click("Replace it") }
  words + question
}

test "each tool does the same from the keys as from a mouse" {
  set_time_limit(20m)
  tab = open_empty_jar(is_drawn: false)
  tab.click("Classic")
  for tool in Tool.all {
    tab.click(tool.label)
    untouched = words_on_starting_over(tab)

    // Paint starts lower down, on the gold blob.
    rows = if tool == :paint { 8 } else { 2 }
    stroke(tab, [(85.0, 84.0 + 3.0 * F64(rows)), (85.0, 114.0)])
    by_mouse = words_on_starting_over(tab)

    // The keys start at (64, 84), and move by three cells.
    tab.focus(css("#lamp"))
    for key in List.filled(7, "right") + List.filled(rows, "down") { tab.press(key) }
    tab.key_down("space")
    for _ in rows..10 {
      tab.key_repeat("space")
      tab.press("down")
    }

    tab.key_up("space")
    expect words_on_starting_over(tab) == by_mouse and by_mouse != untouched

    tab.focus(css("#lamp"))
    for key in List.filled(7, "left") + List.filled(10, "up") { tab.press(key) }
  }
}

test "the keys say how they work, show where they are, and let go when the focus leaves" {
  set_time_limit(20m)
  tab = open_empty_jar()
  tab.click("Spoon")
  stroke(tab, [(64.0, 99.0)])
  tab.click("Scoop")
  expect not tab.is_visible(css("#keys"))
  for _ in 0..5 { tab.press("shift+tab") }
  expect tab.is_visible(css("#keys"))

  tab.key_down("space")
  tab.focus("Heat")
  tab.key_up("space")
  for _ in 0..2 { tab.press_in(css("#lamp"), "down") }
  tab.click("Touch")
  tab.press_in(css("#lamp"), "up")
  wait(250ms)
  expect tab.is_visible("156 cells of wax in the lamp") and seen_at(tab, 65.5, 87.0) == "pale"
}
