import test_tabs { BrowserTab, css, wait }
import ./lamp_file
import ./viewer {
  choose, downloaded, figures, keep_as, open_empty_jar, open_workshop, point_at, seen_at,
  seen_on_ribbon, stroke, use_color,
}

with test_tabs

// ## Losing the GPU

fn age(tab: BrowserTab) -> Int { lamp_file.load(downloaded(tab)).lamp.ticks }

test "if the GPU restarts while the tab is hidden, the lamp runs on, and can be undone and kept" {
  set_time_limit(20m)
  tab = open_workshop(is_drawn: false)
  tab.click("Glass")
  stroke(tab, [(80.0, 40.0), (80.0, 70.0)])
  expect not figures(tab).starts_with("2,874 cells")

  tab.hide()
  for _ in 0..each(1, 2) {
    tab.lose_gpu()
    wait(10s)
  }

  tab.show()
  tab.set_gpu_drawing(true)
  wait(500ms)
  expect seen_at(tab, 55.0, 54.0) == "ember" and seen_on_ribbon(tab, 74.7, 25.0) == "gold"

  tab.set_gpu_drawing(false)
  earlier = age(tab)
  expect age(tab) > earlier
  choose(tab, "Undo")
  keep_as(tab, "Whole")
  choose(tab, "Empty jar")
  for label in ["Shelf", "Whole"] { choose(tab, label) }
  expect figures(tab).starts_with("2,874 cells")
  expect lamp_file.load(downloaded(tab)).lamp.tank.wax_count() == 2874
}

type Event = lose_gpu | regain_gpu | hide | show

// Each order is tried with time for a frame after each event, and without.
test "in whatever order the GPU and the tab come and go, the lamp and its Undo are still there" {
  set_time_limit(20m)
  tab = open_workshop(is_drawn: false)
  tab.click("Pause")
  choose(tab, "Gourd")
  orders: List<List<Event>> = [
    [:lose_gpu, :regain_gpu, :hide, :show],
    [:lose_gpu, :hide, :regain_gpu, :show],
    [:lose_gpu, :hide, :show, :regain_gpu],
    [:hide, :lose_gpu, :show, :regain_gpu],
    [:hide, :lose_gpu, :regain_gpu, :show],
    [:hide, :lose_gpu, :regain_gpu, :lose_gpu, :show, :regain_gpu],
  ]

  for order in orders {
    for pause in [0s, 250ms] {
      for event in order {
        match event {
          :lose_gpu => tab.lose_gpu(missing_for: 1s)
          :regain_gpu => wait(2.25s)
          :hide => tab.hide()
          :show => tab.show()
        }

        wait(pause)
      }

      // New glass gets new scenery, so the old has to be drawn before Undo is pressed.
      wait(250ms)
      for (button, cells) in [("Undo", "2,874"), ("Redo", "2,968")] {
        tab.click(button)
        wait(250ms)
        expect figures(tab).starts_with("{cells} cells")
      }
    }
  }
}

// ## The end of a press

fn open_rose_lamp() -> BrowserTab {
  tab = open_empty_jar(is_drawn: false)
  use_color(tab, "Spoon", "Rose", 50.0, 100.0)
  tab
}

// The mouse moves to (64, 95) with no button down. The test's own pointer can't let go unheard.
fn move_unpressed(tab: BrowserTab) { tab.fire_event(css("#lamp"), "pointermove") }

test "a scoop whose release is never heard doesn't go on scooping" {
  set_time_limit(20m)
  tab = open_rose_lamp()
  tab.click("Scoop")
  point_at(tab, 80.0, 100.0)
  tab.pointer_down()
  if each(true, false) {
    tab.hide()
    tab.show()
  } else {
    move_unpressed(tab)
  }

  point_at(tab, 40.0, 100.0)
  tab.pointer_up()
  wait(500ms)
  expect figures(tab).starts_with("156 cells")
  choose(tab, "Undo")
  expect figures(tab).starts_with("0 cells")
}

test "a scoop that's held as the tab is hidden is saved within a second, as one step" {
  set_time_limit(20m)
  tab = open_rose_lamp()
  tab.click("Scoop")
  point_at(tab, 50.0, 100.0)
  tab.pointer_down()
  tab.hide()
  wait(1s)
  other = open_workshop(is_drawn: false)
  expect figures(other).starts_with("76 cells")
  other.close()

  tab.show()
  tab.press("ctrl+z")
  wait(250ms)
  expect figures(tab).starts_with("156 cells")
}
