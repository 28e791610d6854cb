// What one release of the page makes of the lamps that another has stored.
import test_tabs { wait }
import ./cases { bytes_of }
import ./samples { file_in, kept_with_paint, saved_with_cover }
import ./settings { Settings }
import ./viewer { asks_on_reload, choose, figures, jars, notices, open_without_gpu }
import ./workshop { Workshop }

with test_tabs

test "a painted lamp that was saved with a cover reopens, and the one that was kept opens" {
  set_time_limit(20m)
  tab = open_without_gpu()
  wait(1s)
  tab.store_file("running", saved_with_cover())
  tab.store_file("shelf/1", kept_with_paint())
  expect not asks_on_reload(tab) and notices(tab) == []
  expect figures(tab).starts_with("312 cells") and jars(tab) == "2,000/1,844/1,844"

  for label in ["Shelf", "Lamp 1"] { choose(tab, label) }
  expect tab.is_visible("Replace your lamp?")
  choose(tab, "Replace it")
  expect figures(tab).starts_with("156 cells") and jars(tab) == "2,000/1,922/1,922"
}

test "a lamp's file has just the bytes that the last release gave it" {
  var shop = Workshop(:empty, 1)
  cases.spoon(edit shop, :rose, 50.0, 100.0)
  cases.paint(edit shop, :jade, 50.0, 100.0)
  expect bytes_of(shop.snapshot(Settings {})) == file_in(kept_with_paint())

  cases.spoon(edit shop, :jade, 78.0, 100.0)
  expect bytes_of(shop.snapshot(Settings {})) == file_in(saved_with_cover())
}
