// Which pointer a press belongs to, and the ways that the page cuts one short. screen.tests has
// those for a lost GPU, and keys.tests for a lost focus.
import test_tabs { BrowserTab, css, wait }
import ./cases
import ./rules/grid { point }
import ./rules/lamp { Lamp }
import ./rules/tank { Cell }
import ./settings { Settings, Tool }
import ./viewer {
  choose, figures, open_empty_jar, open_workshop, pixel_of, point_at, saved_lamp, stroke, tally,
  use_color,
}
import ./workshop { Workshop }

with test_tabs

test "a second finger does nothing until the first is lifted" {
  set_time_limit(20m)
  tab = open_empty_jar()
  tab.click("Spoon")
  tab.finger_down(css("#lamp"), 360.0, 300.0, finger: 1)
  tab.finger_down(css("#lamp"), 440.0, 300.0, finger: 2)
  for finger in [1, 2] { tab.finger_up(finger: finger) }
  tab.finger_down(css("#lamp"), 400.0, 400.0, finger: 2)
  wait(250ms)
  expect tally(tab) == "2 blobs, 0 splits, 0 mergers"
}

fn open_rose_lamp() -> BrowserTab {
  tab = open_empty_jar(is_drawn: false)
  use_color(tab, "Spoon", "Rose", 50.0, 100.0)
  tab
}

// The mouse moves to (64, 95) with no button down. The test's own pointer can't let go unheard.
fn move_unpressed(tab: BrowserTab) { tab.fire_event(css("#lamp"), "pointermove") }

test "a scoop whose release is never heard doesn't go on scooping" {
  set_time_limit(20m)
  tab = open_rose_lamp()
  tab.click("Scoop")
  point_at(tab, 80.0, 100.0)
  tab.pointer_down()
  if each(true, false) {
    tab.hide()
    tab.show()
  } else {
    move_unpressed(tab)
  }

  point_at(tab, 40.0, 100.0)
  tab.pointer_up()
  wait(500ms)
  expect figures(tab).starts_with("156 cells")
  choose(tab, "Undo")
  expect figures(tab).starts_with("0 cells")
}

test "a scoop that's held as the tab is hidden is saved within a second, as one step" {
  set_time_limit(20m)
  tab = open_rose_lamp()
  tab.click("Scoop")
  point_at(tab, 50.0, 100.0)
  tab.pointer_down()
  tab.hide()
  wait(1s)
  other = open_workshop(is_drawn: false)
  expect figures(other).starts_with("76 cells")
  other.close()

  tab.show()
  tab.press("ctrl+z")
  wait(250ms)
  expect figures(tab).starts_with("156 cells")
}

// A pixel's place isn't quite a cell's, so the heaters' places are rounded.
fn contents(lamp: Lamp) -> (List<Cell>, List<Text>) {
  (
    lamp.tank.cells,
    lamp.heaters.all.map(it => "{it.tint?.name else "plain"} {it.at.x.round()} {it.at.y.round()}"),
  )
}

type Ending = canceled | hidden | moved_unpressed

test "however a press is cut short, any tool's work stays as one step, and it does no more" {
  set_time_limit(20m)
  ending = each(Ending.all)
  tab = open_rose_lamp()
  var rose = Workshop(:empty, 1)
  cases.spoon(edit rose, :rose, 50.0, 100.0)
  tab.click("Jade")
  for tool in Tool.all {
    (held, y) = (Settings { tool, shade: :jade }, if tool is :spoon { 60.0 } else { 100.0 })
    var model = copy rose
    _ = model.apply(:gesture(:press(point(47.0, y))), held)
    _ = model.apply(:gesture(:move(point(36.0, 140.0))), held)
    is_step = model.apply(:gesture(:lose), held).is_step
    expect is_step == (tool is not :touch | :glass)

    tab.click(tool.label)
    point_at(tab, 47.0, y)
    tab.pointer_down()
    point_at(tab, 36.0, 140.0)
    match ending {
      :canceled => tab.fire_event(css("#lamp"), "pointercancel")
      :hidden => tab.hide()
      :moved_unpressed => move_unpressed(tab)
    }

    wait(750ms)
    expect contents(saved_lamp(tab).lamp) == contents(model.lamp)

    // Undo works only if the press is over. If that was no step, it takes back the spoonful.
    if ending is :hidden { tab.show() }
    point_at(tab, 54.0, 90.0)
    tab.press("ctrl+z")
    point_at(tab, 54.0, 110.0)
    tab.pointer_up()
    wait(250ms)
    if not is_step {
      expect figures(tab).starts_with("0 cells")
      tab.click("Redo")
    }

    wait(500ms)
    expect contents(saved_lamp(tab).lamp) == contents(rose.lamp)
  }
}

test "a press of a key or a finger outlasts a move of the mouse, but not the hiding of the tab" {
  set_time_limit(20m)
  tab = open_rose_lamp()
  tab.click("Scoop")
  is_key = each(true, false)
  if is_key {
    tab.focus(css("#lamp"))
    tab.key_down("space")
  } else {
    (left, top) = pixel_of(tab, 64.0, 84.0)
    tab.finger_down(css("#lamp"), left, top)
  }

  move_unpressed(tab)
  tab.press("ctrl+z")
  wait(250ms)
  expect figures(tab).starts_with("156 cells")

  // The mouse is heard again, though neither was let go.
  tab.hide()
  tab.show()
  stroke(tab, [(50.0, 100.0)])
  expect figures(tab).starts_with("76 cells")
}
