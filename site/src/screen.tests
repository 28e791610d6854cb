import test_tabs { wait }
import ./viewer {
  choose, figures, keep_as, open_empty_jar, open_workshop, point_at, running_lamp, seen_at,
  seen_on_ribbon, stroke, tally,
}

with test_tabs

test "without a GPU, the page says what it needs" {
  expect test_tabs.open_tab("/").is_visible("This page needs a browser with WebGPU.")
}

test "the lamp is drawn again after the GPU has been lost" {
  set_time_limit(20m)
  tab = open_workshop()
  tab.lose_gpu(missing_for: 1s)
  wait(2.75s)
  expect seen_at(tab, 92.0, 144.0) == "azure" and seen_on_ribbon(tab, 74.7, 28.0) == "gold"
}

test "if the GPU restarts while the tab is hidden, the lamp runs on, and can be undone and kept" {
  set_time_limit(20m)
  tab = open_workshop(is_drawn: false)
  tab.click("Glass")
  stroke(tab, [(80.0, 40.0), (80.0, 70.0)])
  expect not figures(tab).starts_with("2,874 cells")

  tab.hide()
  for _ in 0..each(1, 2) {
    tab.lose_gpu()
    wait(10s)
  }

  tab.set_gpu_drawing(true)
  tab.show()
  wait(500ms)
  expect seen_at(tab, 55.0, 54.0) == "ember" and seen_on_ribbon(tab, 74.7, 25.0) == "gold"

  tab.set_gpu_drawing(false)
  earlier = running_lamp(tab).ticks
  expect running_lamp(tab).ticks > earlier
  choose(tab, "Undo")
  keep_as(tab, "Whole")
  choose(tab, "Empty jar")
  for label in ["Shelf", "Whole"] { choose(tab, label) }
  expect figures(tab).starts_with("2,874 cells")
  expect running_lamp(tab).tank.wax_count() == 2874
}

type Event = lose_gpu | regain_gpu | hide | show

// Each order is tried with time for a frame after each event, and without.
test "in whatever order the GPU and the tab come and go, the lamp and its Undo are still there" {
  set_time_limit(80m)
  tab = open_workshop(is_drawn: false)
  tab.click("Pause")
  choose(tab, "Gourd")
  orders: List<List<Event>> = [
    [:lose_gpu, :regain_gpu, :hide, :show],
    [:lose_gpu, :hide, :regain_gpu, :show],
    [:lose_gpu, :hide, :show, :regain_gpu],
    [:hide, :lose_gpu, :show, :regain_gpu],
    [:hide, :lose_gpu, :regain_gpu, :show],
    [:hide, :lose_gpu, :regain_gpu, :lose_gpu, :show, :regain_gpu],
  ]

  for order in orders {
    for pause in [0s, 250ms] {
      for event in order {
        match event {
          :lose_gpu => tab.lose_gpu(missing_for: 1s)
          :regain_gpu => wait(2.25s)
          :hide => tab.hide()
          :show => tab.show()
        }

        wait(pause)
      }

      // New glass gets new scenery, so the old has to be drawn before Undo is pressed.
      wait(250ms)
      for (button, cells) in [("Undo", "2,874"), ("Redo", "2,968")] {
        tab.click(button)
        wait(250ms)
        expect figures(tab).starts_with("{cells} cells")
      }
    }
  }
}

// ## A press while the GPU is away

test "a scoop that's let go while the GPU is away doesn't go on scooping" {
  set_time_limit(20m)
  tab = open_empty_jar(is_drawn: false)
  tab.click("Spoon")
  stroke(tab, [(64.0, 90.0)])
  tab.click("Scoop")
  point_at(tab, 64.0, 60.0)
  tab.pointer_down()
  tab.lose_gpu(missing_for: 1s)
  tab.pointer_up()
  wait(3s)
  point_at(tab, 64.0, 120.0)
  wait(500ms)
  expect tab.is_visible("156 cells of wax in the lamp")
}

// Hand.perform's claims cover every tool, so long as it's told that a press has ended.
test "a press always ends, whichever part of it the GPU is missing for" {
  set_time_limit(20m)
  tab = open_empty_jar(is_drawn: false)
  tab.click("Spoon")
  stroke(tab, [(64.0, 90.0)])
  tab.click("Scoop")
  for (first, last) in [(0, 0), (0, 1), (0, 2), (1, 1), (1, 2), (2, 2)] {
    point_at(tab, 64.0, 50.0)
    for step in 0..3 {
      if step == first { tab.lose_gpu(missing_for: 1s) }
      match step {
        0 => tab.pointer_down()
        1 => point_at(tab, 64.0, 60.0)
        else => tab.pointer_up()
      }

      if step == last { wait(2.5s) }
    }

    point_at(tab, 64.0, 120.0)
    wait(250ms)
    expect tally(tab) == "1 blob, 0 splits, 0 mergers"
  }

  stroke(tab, [(64.0, 60.0), (64.0, 120.0)])
  expect tally(tab) == "0 blobs, 0 splits, 0 mergers"
}
