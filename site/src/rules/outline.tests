fn columns_at(outline: Outline, y: Int) -> List<Int> {
  List.filled_by(grid.width, x => x).filter(x => outline.holds(grid.place(x, y)))
}

fn span(from: Int, to: Int) -> List<Int> { List.filled_by(to - from, x => from + x) }

test "a mirrored line, on either side, makes a jar" {
  x = each(44.0, 84.0)
  jar = Outline([point(x, 30.0), point(x, 130.0)], true)
  expect columns_at(jar, 80) == span(44, 84)
  expect columns_at(jar, 30).has(64) and columns_at(jar, 129).has(64)
  expect columns_at(jar, 29).is_empty() and columns_at(jar, 130).is_empty()
}

test "a loop to one side makes one vessel, or two in the mirror" {
  stroke = [
    point(80.0, 30.0), point(110.0, 30.0), point(110.0, 130.0), point(80.0, 130.0),
    point(80.0, 35.0),
  ]
  expect columns_at(Outline(stroke, false), 80) == span(80, 110)
  expect columns_at(Outline(stroke, true), 80) == span(18, 48) + span(80, 110)
}

test "a stroke that leaves the grid stops at the margin" {
  expect columns_at(Outline([point(900.0, -900.0), point(900.0, 900.0)], true), 80) == span(5, 123)
}

test "a tap holds nothing" {
  expect columns_at(Outline([point(80.0, 80.5)], each(true, false)), 80).is_empty()
}
