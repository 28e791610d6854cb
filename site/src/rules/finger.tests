import ./designs { Design }
import ./grid { point }
import ./lamp { Spoonful }

// Where a blob that starts at (64, 90) is after three seconds of a touch.
fn after_touch(degrees: F64, finger: Finger) -> Point {
  var jar = Design.empty.build(1)
  _ = jar.spoon(Spoonful { at: point(64.0, 90.0), shade: :rose, degrees })
  for _ in 0..60 { jar.tick(finger: finger) }
  expect jar.blobs.size == 1
  jar.blobs[0].middle
}

test "a pull brings a cold blob up to the finger" {
  at = point(78.0, 80.0)
  expect (after_touch(28.0, Finger { at, touch: :pull }) - at).length() < 6.0
}

test "warming sends a cold blob up, and chilling sends a warm one down" {
  expect after_touch(35.0, Finger { at: point(64.0, 90.0), touch: :warm }).y < 85.0
  expect after_touch(45.0, Finger { at: point(64.0, 90.0), touch: :chill }).y > 95.0
}
