import ./rules/designs { Design }
import ./rules/grid { point }

// Presses at the first point, drags through the rest and lets go. Returns what the person is told.
fn stroke(edit lamp: Lamp, chosen: Settings, points: [Point]) -> List<Notice> {
  gestures =
    [Gesture.press(points[0])] + points[1..].map(at => Gesture.move(at)) + [Gesture.release]
  var hand = Hand(), notices = List<Notice>()
  for gesture in gestures {
    if hand.perform(gesture, edit lamp, chosen) is some(notice) { notices.push(notice) }
  }

  notices
}

const gold_heater = Settings { tool: :heater, tint: :gold }

test "a heater is placed by a press, moved by a drag, and removed by an unsteady tap" {
  var lamp = Design.empty.build(1)
  expect stroke(edit lamp, gold_heater, [point(50.0, 100.0)]) == []
  expect lamp.heaters.all == [Heater { at: point(50.0, 100.0), tint: :gold }]

  // The last point is outside the glass, where it can't follow.
  _ = stroke(edit lamp, gold_heater, [point(52.0, 100.0), point(80.0, 120.0), point(200.0, 120.0)])
  expect lamp.heaters.all == [Heater { at: point(80.0, 120.0), tint: :gold }]

  _ = stroke(edit lamp, gold_heater, [point(82.0, 120.0), point(83.0, 120.0)])
  expect lamp.heaters.all == []
}

test "heaters go only inside the glass, and there are eight" {
  var lamp = Design.empty.build(1)
  expect stroke(edit lamp, gold_heater, [point(10.0, 100.0)]) == [:heater_outside]
  for index in 0..8 {
    expect stroke(edit lamp, gold_heater, [point(50.0, 60.0 + F64(index) * 10.0)]) == []
  }

  expect stroke(edit lamp, gold_heater, [point(80.0, 100.0)]) == [:too_many_heaters]
  expect lamp.heaters.all.size == 8
}
