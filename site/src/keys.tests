// Using the tools with only a keyboard.
import test_tabs { css }
import ./lamp_file
import ./rules/grid { point }
import ./viewer { open_empty_jar, running_lamp }

with test_tabs

test "the keys stop at the board's edge, and don't move with Ctrl held" {
  set_time_limit(20m)
  tab = open_empty_jar(is_drawn: false)
  tab.click("Spoon")
  tab.focus(css("#lamp"))
  for key in List.filled(30, "left") + List.filled(15, "right") + ["ctrl+right", "space"] {
    tab.press(key)
  }

  spooned = running_lamp(tab)
  expect spooned.blobs.map(blob => (blob.cells, blob.middle)) == [(156, point(50.0, 84.0))]
  expect tab.downloads().map(file => file.name) == ["My lamp.waxlamp"]
}
