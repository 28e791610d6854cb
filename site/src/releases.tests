// What one release of the page makes of the lamps that another has stored.
import bytes { Bytes }
import test_tabs { BrowserTab, wait }
import ./cases { bytes_of }
import ./first_release
import ./lamp_file
import ./layout
import ./samples {
  file_in, kept_with_paint, saved_before_paint, saved_with_cover, shelved_as, without_first_label,
}
import ./settings { Settings }
import ./viewer {
  add_two_spoonfuls, asks_on_reload, cells, choose, downloaded, figures, jars, keep_as, notices,
  open_empty_jar, open_file, open_without_gpu, open_workshop, overwrite_saved, saved, take_down,
  use_color,
}
import ./workshop { Workshop }

with test_tabs

// ## Opening what other releases stored

test "a lamp that was saved before there was Paint reopens, and still counts as kept" {
  set_time_limit(20m)
  tab = viewer.open_without_gpu()
  wait(1s)
  overwrite_saved(tab, saved_before_paint())
  expect not asks_on_reload(tab) and notices(tab) == []
  expect figures(tab) == "312 cells, 2 blobs, 0 splits, 0 mergers"
  expect jars(tab) == "1,844/2,000/1,844" and tab.attribute("Pause", "aria-pressed") == "true"

  choose(tab, "Gourd")
  expect cells(tab) == "2,968"
}

test "a lamp that was kept or downloaded before there was Paint still opens" {
  set_time_limit(20m)
  tab = open_without_gpu()
  file = file_in(saved_before_paint())
  tab.store_file("shelf/1", shelved_as("Old", file))
  choose(tab, "Shelf")
  if each(true, false) { choose(tab, "Old") } else { open_file(tab, "Old.waxlamp", file) }
  expect figures(tab) == "312 cells, 2 blobs, 0 splits, 0 mergers"
  expect cases.are_the_same(
    lamp_file.load(downloaded(tab)),
    cases.two_spoonfuls().snapshot(Settings {}),
  )
}

data LaterLabel is Bytes { label: Text = "from a later release" }

test "a painted lamp that was stored with no cover reopens, as does one with a later label" {
  set_time_limit(20m)
  tab = open_empty_jar(is_drawn: false)
  use_color(tab, "Spoon", "Rose", 50.0, 100.0)
  use_color(tab, "Paint", "Jade", 50.0, 100.0)
  wait(500ms)
  (stored, uncovered) = (saved(tab), without_first_label(saved(tab)))

  // That's how the release with Paint stored it. The page takes it over, and gives it a cover.
  overwrite_saved(tab, uncovered)
  expect not asks_on_reload(tab) and notices(tab) == [] and jars(tab) == "2,000/1,922/1,922"
  wait(1s)
  expect_safe_from_old_tabs(saved(tab))

  // This page will be an old tab one day.
  cover = stored[..stored.size - uncovered.size]
  later = concat([cover, layout.framed(LaterLabel {}), file_in(stored)])
  overwrite_saved(tab, later)
  expect not asks_on_reload(tab) and jars(tab) == "2,000/1,922/1,922"
  tab.click("Slow")
  wait(11s)
  expect saved(tab) == later and notices(tab) == []
}

test "a painted lamp that was saved with a cover reopens, and the one that was kept opens" {
  set_time_limit(20m)
  tab = open_without_gpu()
  wait(1s)
  overwrite_saved(tab, saved_with_cover())
  tab.store_file("shelf/1", kept_with_paint())
  expect not asks_on_reload(tab) and notices(tab) == []
  expect figures(tab).starts_with("312 cells") and jars(tab) == "2,000/1,844/1,844"

  for label in ["Shelf", "Lamp 1"] { choose(tab, label) }
  expect tab.is_visible("Replace your lamp?")
  choose(tab, "Replace it")
  expect figures(tab).starts_with("156 cells") and jars(tab) == "2,000/1,922/1,922"
}

// ## Storing what other releases can open

test "a lamp's file has just the bytes that the last release gave it" {
  var shop = Workshop(:empty, 1)
  cases.spoon(edit shop, :rose, 50.0, 100.0)
  cases.paint(edit shop, :jade, 50.0, 100.0)
  expect bytes_of(shop.snapshot(Settings {})) == file_in(kept_with_paint())

  cases.spoon(edit shop, :jade, 78.0, 100.0)
  expect bytes_of(shop.snapshot(Settings {})) == file_in(saved_with_cover())
}

test "a lamp that's saved or kept again gets just the labels that the last release gave it" {
  set_time_limit(20m)
  tab = open_without_gpu()
  wait(1s)
  overwrite_saved(tab, saved_with_cover())
  expect not asks_on_reload(tab)
  wait(1s)

  // The page has taken over the saving, so only the tab's id is new, and the label's checksum.
  (stored, sample) = (saved(tab), saved_with_cover())
  cover = sample.size - without_first_label(sample).size
  expect stored.size == sample.size and stored[..cover + 4] == sample[..cover + 4]
  changed =
    List.filled_by(sample.size, at => at).filter(at => at >= cover + 8 and stored[at] != sample[at])
  expect changed is [first, .., last] and last - first < 36

  // Replacing a lamp keeps its key, by which the test can find it. Its number is then 2.
  tab.store_file("shelf/1", kept_with_paint())
  take_down(tab, "Lamp 1")
  choose(tab, "Replace it")
  keep_as(tab, "Lamp 1")
  choose(tab, "Replace that lamp")
  expect shelved_as("Lamp 1", file_in(kept_with_paint())) == kept_with_paint()
  expect tab.stored_file("shelf/1")?.body
    == shelved_as("Lamp 1", file_in(kept_with_paint()), number: 2)
}

// ## Tabs that still run the page from before Paint

test "the tests' copy of the page from before Paint reads what that page really saved" {
  expect first_release.step_in(saved_before_paint()) is not none
}

// The tab stands for one that runs the page from before Paint, and saves if that page would.
fn save_as_before_paint(tab: BrowserTab, shop: Workshop, occasion: first_release.Occasion) {
  now = Clock.now()
  step = if occasion is :step { some(first_release.Step { at: now, tab: "old" }) } else { none }
  if first_release.saves_over(saved(tab), step, occasion, now) {
    overwrite_saved(tab, first_release.stored(bytes_of(shop.snapshot(Settings {})), step))
  }
}

test "a tab from before Paint saves over a newer lamp only when it has had a step" {
  set_time_limit(20m)
  a = open_workshop(is_drawn: false)
  a.hide()
  b = open_empty_jar(is_drawn: false)
  use_color(b, "Spoon", "Rose", 50.0, 100.0)
  use_color(b, "Paint", "Jade", 50.0, 100.0)
  wait(2s)
  b.close()

  save_as_before_paint(a, Workshop(:classic, 0), :time)
  third = open_workshop(is_drawn: false)
  expect cells(third) == "156" and jars(third) == "2,000/1,922/1,922"
  wait(1s)
  third.close()

  var azure = Workshop(:empty, 0)
  cases.spoon(edit azure, :azure, 78.0, 100.0)
  save_as_before_paint(a, azure, :step)
  a.show()
  expect not asks_on_reload(a) and cells(a) == "156" and jars(a) == "2,000/2,000/1,844"
}

// That tab may have no step, an earlier one, or this very one, if it was loaded from a cache.
fn expect_safe_from_old_tabs(stored: [u8]) {
  (now, theirs) = (Clock.now(), first_release.step_in(stored))
  earlier = first_release.Step { at: now - 1h, tab: "old" }
  for occasion in [first_release.Occasion.time, :opening, :setting] {
    for mine in [none, some(earlier), theirs] {
      expect not first_release.saves_over(stored, mine, occasion, now)
    }
  }

  expect not first_release.saves_over(stored, earlier, :step, now)
  expect first_release.saves_over(stored, first_release.Step { ..earlier, at: now }, :step, now)
}

test "whatever a lamp has been through, only a later step in an old tab takes its place" {
  set_time_limit(20m)
  tab = open_empty_jar(is_drawn: false)
  wait(1s)
  expect_safe_from_old_tabs(saved(tab))
  add_two_spoonfuls(tab)
  expect_safe_from_old_tabs(saved(tab))
  use_color(tab, "Paint", "Jade", 50.0, 100.0)
  expect_safe_from_old_tabs(saved(tab))
  keep_as(tab, "Jade")
  expect_safe_from_old_tabs(saved(tab))
  expect not asks_on_reload(tab)
  wait(1s)
  expect_safe_from_old_tabs(saved(tab))

  // The page still knows that the lamp was kept with its paint on, so it doesn't ask.
  choose(tab, "Gourd")
  expect cells(tab) == "2,968"
}
