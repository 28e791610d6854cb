import ./effects { Notice }
import ./rules/designs { Design }
import ./rules/grid { point }

// Presses at the first point, drags through the rest and lets go. Returns what the person is told.
fn stroke(edit lamp: Lamp, chosen: Settings, points: [Point]) -> List<Notice> {
  gestures =
    [Gesture.press(points[0])] + points[1..].map(at => Gesture.move(at)) + [Gesture.release]
  var hand = Hand(), notices = List<Notice>()
  for gesture in gestures {
    if hand.perform(gesture, edit lamp, chosen) is some(:refused(notice)) { notices.push(notice) }
  }

  notices
}

const gold_heater = Settings { tool: :heater, tint: :gold }

test "a heater is placed by a press, moved by a drag, and removed by an unsteady tap" {
  var lamp = Design.empty.build(1)
  expect stroke(edit lamp, gold_heater, [point(50.0, 100.0)]) == []
  expect lamp.heaters.all == [Heater { at: point(50.0, 100.0), tint: :gold }]

  // The last point is outside the glass, where it can't follow.
  _ = stroke(edit lamp, gold_heater, [point(52.0, 100.0), point(80.0, 120.0), point(200.0, 120.0)])
  expect lamp.heaters.all == [Heater { at: point(80.0, 120.0), tint: :gold }]

  _ = stroke(edit lamp, gold_heater, [point(82.0, 120.0), point(83.0, 120.0)])
  expect lamp.heaters.all == []
}

test "a tap on a heater removes that one, and not its neighbor" {
  var lamp = Design.empty.build(1)
  (tapped, neighbor) = (Heater { at: point(50.0, 100.0) }, Heater { at: point(50.0, 106.0) })
  lamp.set_heaters([tapped, neighbor])
  _ = stroke(edit lamp, gold_heater, [tapped.at])
  expect lamp.heaters.all == [neighbor]
}

test "a drag takes the nearest heater, in whatever order they were placed" (offsets: [i8; 3]) {
  set_time_limit(2m)
  var lamp = Design.empty.build(1)
  columns = offsets.map(offset => 64.0 + F64(offset % 7))
  lamp.set_heaters(columns.map(x => Heater { at: point(x, 100.0) }))
  _ = stroke(edit lamp, gold_heater, [point(64.0, 100.0), point(64.0, 140.0)])
  taken = lamp.heaters.all.find_where(heater => heater.at.y == 140.0) else panic("one has moved")
  expect columns.all(x => (columns[taken] - 64.0).abs() <= (x - 64.0).abs())
}

test "heaters go only inside the glass, and there are eight" {
  var lamp = Design.empty.build(1)
  expect stroke(edit lamp, gold_heater, [point(10.0, 100.0)]) == [:heater_outside]
  for index in 0..8 {
    expect stroke(edit lamp, gold_heater, [point(50.0, 60.0 + F64(index) * 10.0)]) == []
  }

  expect stroke(edit lamp, gold_heater, [point(80.0, 100.0)]) == [:too_many_heaters]
  expect lamp.heaters.all.size == 8
}

test "a new vessel keeps the wax that it holds, and takes its heaters in" {
  var lamp = Design.empty.build(1)
  lamp.set_heaters([Heater { at: point(64.5, 158.0) }, Heater { at: point(60.0, 70.0) }])
  _ = stroke(edit lamp, Settings { tool: :spoon }, [point(64.0, 60.0)])
  _ = stroke(edit lamp, Settings { tool: :spoon }, [point(64.0, 140.0)])
  expect stroke(edit lamp, Settings { tool: :glass }, [point(94.0, 20.0), point(94.0, 100.0)]) == []
  expect lamp.blobs.map(blob => blob.id) == [0] and lamp.tank.wax_count() == 156
  expect lamp.heaters.all.map(heater => heater.at) == [point(64.5, 99.5), point(60.0, 70.0)]
}

test "a stroke that holds too little leaves the lamp as it was" {
  var lamp = Design.classic.build(1)
  points = [point(70.0, 50.0), point(70.0, each(50.0, 70.0))]
  expect stroke(edit lamp, Settings { tool: :glass }, points) == [:vessel_too_small]
  expect lamp.tank == Design.classic.build(1).tank
}

test "a vessel has a twin only if the mirror is on" {
  var lamp = Design.empty.build(1)
  is_mirrored = each(true, false)
  triangle = [point(80.0, 30.0), point(120.0, 130.0), point(80.0, 130.0), point(80.0, 32.0)]
  expect stroke(edit lamp, Settings { tool: :glass, is_mirrored }, triangle) == []
  expect lamp.cell_at(point(90.0, 110.0)) is :liquid
  expect (lamp.cell_at(point(38.0, 110.0)) is :liquid) == is_mirrored
}
