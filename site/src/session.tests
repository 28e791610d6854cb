import test_tabs { wait }
import ./viewer { open_without_gpu }

with test_tabs

test "frames take no more memory as they go by" {
  set_time_limit(20m)
  tab = open_without_gpu()
  tab.set_frame_rate(60)
  wait(10s)
  before = tab.memory()
  wait(30s)
  expect tab.memory() - before < 10_000
}
