import ./fixtures { box_of_liquid, fill, rectangle }

expect lift(39.0) == -1.0 and lift(40.0) == 0.0 and lift(43.0) == 3.0 and lift(75.0) == 12.0

// The mean temperature of a patch of wax, six seconds after it was at 60 degrees.
fn after_cooling(patch: [Place]) -> F64 {
  var box = box_of_liquid(), warmth = Warmth()
  fill(edit box, patch)
  for at in patch { warmth.bring_toward(at, 60.0, 1.0) }
  for _ in 0..120 { warmth.conduct(box) }
  patch.sum(at => warmth.degrees[at]) / F64(patch.size)
}

test "wax stays buoyant in open liquid, and turns heavy against the glass" {
  expect 50.0 < after_cooling(rectangle(30, 30, 40, 34)) < 60.0
  expect room_degrees < after_cooling(rectangle(30, 10, 40, 14)) < turning_degrees
}

test "a pocket with glass all around it cools to the room's temperature, and no further" {
  var pocket = Tank(), warmth = Warmth()
  at = grid.place(20, 20)
  pocket.clear(at)
  warmth.bring_toward(at, 60.0, 1.0)
  warmth.conduct(pocket)
  expect warmth.degrees[at] == room_degrees
}
