import math { tau }

fn columns_at(outline: Outline, y: Int) -> List<Int> {
  List.filled_by(grid.width, x => x).filter(x => outline.holds(grid.place(x, y)))
}

fn span(from: Int, to: Int) -> List<Int> { List.filled_by(to - from, x => from + x) }

test "a mirrored line, on either side, makes a jar" {
  x = each(44.0, 84.0)
  jar = Outline([point(x, 30.0), point(x, 130.0)], true)
  expect columns_at(jar, 80) == span(44, 84)
  expect columns_at(jar, 30).has(64) and columns_at(jar, 129).has(64)
  expect columns_at(jar, 29).is_empty() and columns_at(jar, 130).is_empty()
}

test "a loop to one side makes one vessel, or two in the mirror" {
  stroke = [
    point(80.0, 30.0), point(110.0, 30.0), point(110.0, 130.0), point(80.0, 130.0),
    point(80.0, 35.0),
  ]
  expect columns_at(Outline(stroke, false), 80) == span(80, 110)
  expect columns_at(Outline(stroke, true), 80) == span(18, 48) + span(80, 110)
}

// A stroke that goes round an oval by this many degrees, or the other way if they're negative.
fn oval(middle: Point, radii: Point, start: Int, degrees: Int) -> List<Point> {
  List.filled_by(degrees.abs() + 1, step => {
    angle = F64(if degrees > 0 { start + step } else { start - step }) * tau / 360.0
    middle + point(angle.cos(), angle.sin()) * radii
  })
}

test "an oval that runs on past its start isn't cut in two" {
  vessel = Outline(oval(point(64.0, 85.0), point(40.0, 60.0), 0, 380), true)
  expect span(30, 140).filter(y => not vessel.holds(grid.place(64, y))) == []
}

test "an oval that stops well short of its start isn't cut in two" {
  stroke = List.filled_by(69, step => {
    angle = F64(100 + 5 * step) * tau / 360.0
    point(68.0 + 40.0 * angle.sin(), 90.0 - 60.0 * angle.cos())
  })

  vessel = Outline(stroke, true)
  expect span(35, 145).filter(y => not vessel.holds(grid.place(64, y))) == []
}

test "an open stroke on one side has a waist, and a level lid and floor" {
  corners = [(80.0, 10.0), (110.0, 30.0), (74.0, 80.0), (110.0, 130.0), (95.0, 158.0)]
  vessel = Outline(corners.map(((x, y)) => point(x, y)), true)
  expect [9, 10, 30, 80, 130, 157, 158].map(y => columns_at(vessel, y).size)
    == [0, 30, 86, 24, 88, 52, 0]
  expect grid.places_where(at => vessel.holds(at)).size == 8948
}

test "a loop holds just what it goes round, wherever it starts and however far it runs on" (
  start: u16,
  overrun: u16,
  is_clockwise: Bool,
  is_mirrored: Bool,
  is_to_one_side: Bool,
) {
  (middle, radii) = (point(if is_to_one_side { 95.0 } else { 64.0 }, 85.0), point(25.0, 50.0))
  degrees = (360 + Int(overrun) % 500) * (if is_clockwise { 1 } else { -1 })
  vessel = Outline(oval(middle, radii, start, degrees), is_mirrored)
  for place in 0..grid.area by 13 {
    at = grid.center(place)
    outward = (
      ((if is_mirrored and at.x < 64.0 { point(128.0 - at.x, at.y) } else { at }) - middle) / radii
    ).length()

    // Smoothing draws the glass in a little.
    if outward < 0.9 or outward > 1.0 { expect vessel.holds(place) == (outward < 0.9) }
  }
}

test "an oval across the mirror is whole, wherever it starts and however short it stops" (
  start: u16,
  shortfall: u8,
  shift: i8,
  is_clockwise: Bool,
) {
  degrees = (360 - Int(shortfall) % 90) * (if is_clockwise { 1 } else { -1 })
  stroke = oval(point(64.0 + F64(shift % 8), 85.0), point(40.0, 60.0), start, degrees)
  mirrored = Outline(stroke, true)
  expect span(50, 120).all(y => mirrored.holds(grid.place(64, y)))

  // Its right half is just what the stroke, or its reflection, makes without the mirror.
  right_side = grid.places_where(at => grid.column(at) >= 64 and grid.row(at) % 8 == 0)
  expect [stroke, stroke.map(reflected)].any(drawn => {
    freehand = Outline(drawn, false)
    right_side.all(at => mirrored.holds(at) == freehand.holds(at))
  })
}

// If this is a loop, its top slopes down from right to left, and otherwise it has a level lid.
test "an open stroke is a loop only if it reaches more than 12 cells to both sides" {
  (reach, side) = (each(12.0, 12.1), each(1.0, -1.0))
  corners = [(40.0, 30.0), (40.0, 130.0), (-reach, 130.0), (-reach, 100.0)]
  vessel = Outline(corners.map(((x, y)) => point(64.0 + side * x, y)), true)
  expect vessel.holds(grid.place(64, 110))
  expect vessel.holds(grid.place(64, 50)) == (reach == 12.0)
}

test "a mirrored loop with a long tail gets a lid and a floor, and one with a short tail doesn't" {
  tail = each(16, 28)
  circle = oval(point(95.0, 100.0), point(22.0, 22.0), 270, 360)
  vessel = Outline(circle + List.filled_by(tail + 1, step => point(95.0, 78.0 - F64(step))), true)
  expect vessel.holds(grid.place(95, 100)) and vessel.holds(grid.place(64, 70)) == (tail == 28)
}

test "a stroke that leaves the grid stops at the margin" {
  expect columns_at(Outline([point(900.0, -900.0), point(900.0, 900.0)], true), 80) == span(5, 123)
}

test "a tap holds nothing" {
  expect columns_at(Outline([point(80.0, 80.5)], each(true, false)), 80).is_empty()
}
