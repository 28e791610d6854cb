import test_tabs { BrowserTab, css, wait }
import ./lamp_file
import ./viewer {
  choose, downloaded, figures, keep_as, open_workshop, seen_at, seen_on_ribbon, stroke,
}

with test_tabs

// ## Losing the GPU

fn age(tab: BrowserTab) -> Int { lamp_file.load(downloaded(tab)).lamp.ticks }

test "if the GPU restarts while the tab is hidden, the lamp runs on, and can be undone and kept" {
  set_time_limit(20m)
  tab = open_workshop(is_drawn: false)
  tab.click("Glass")
  stroke(tab, [(80.0, 40.0), (80.0, 70.0)])
  expect not figures(tab).starts_with("2,874 cells")

  tab.hide()
  for _ in 0..each(1, 2) {
    tab.lose_gpu()
    wait(10s)
  }

  tab.show()
  tab.set_gpu_drawing(true)
  wait(500ms)
  expect seen_at(tab, 55.0, 54.0) == "ember" and seen_on_ribbon(tab, 74.7, 25.0) == "gold"

  tab.set_gpu_drawing(false)
  earlier = age(tab)
  expect age(tab) > earlier
  choose(tab, "Undo")
  keep_as(tab, "Whole")
  choose(tab, "Empty jar")
  for label in ["Shelf", "Whole"] { choose(tab, label) }
  expect figures(tab).starts_with("2,874 cells")
  expect lamp_file.load(downloaded(tab)).lamp.tank.wax_count() == 2874
}
