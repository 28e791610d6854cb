import ./fixtures { box_of_liquid, fill, middle_of, rectangle, wax_places }

const middle = grid.point(40.0, 40.0)

// Where some wax has got to after it has been kept at one temperature.
fn after_flowing(wax: [Place], degrees: F64, ticks: Int) -> List<Place> {
  var box = box_of_liquid(), warmth = Warmth(), rng = random.new(1)
  fill(edit box, wax)
  for at in wax { warmth.bring_toward(at, degrees, 1.0) }

  no_glow = List.filled(grid.area, 0.0)
  for _ in 0..ticks { flow(edit box, edit warmth, no_glow, edit rng) }
  wax_places(box)
}

fn climb_at(degrees: F64) -> F64 {
  middle.y - middle_of(after_flowing(grid.disc(middle, 9.0), degrees, 150)).y
}

test "a blob rises above the turning temperature, hangs at it, and sinks below it" {
  expect climb_at(60.0) > climb_at(43.0) > 3.0
  expect climb_at(40.0).abs() < 1.0
  expect climb_at(25.0) < climb_at(37.0) < -3.0
}

test "a bar of wax pulls itself round" {
  blob = after_flowing(rectangle(25, 36, 55, 44), turning_degrees, 400)
  center = middle_of(blob)

  // A circle of 240 cells has a radius of 8.7.
  expect blob.size == 240 and blob.all(at => (grid.center(at) - center).length() < 11.0)
}

test "a slide moves each cell of a line by one place, with its warmth" {
  var box = box_of_liquid(), warmth = Warmth(), line = List<Place>()
  fill(edit box, rectangle(21, 20, 24, 21))
  warmth.bring_toward(grid.place(23, 20), 60.0, 1.0)
  trace_line(edit line, box, grid.place(20, 20), Heading(0.0), 0.5)
  slide(edit box, edit warmth, line)
  expect wax_places(box) == rectangle(20, 20, 23, 21)
  expect line.map(at => warmth.degrees[at]) == [25.0, 25.0, 60.0, 25.0]
}

test "where the pull just breaks even, a slide goes up if it's warm and down if it's cold" {
  (degrees, is_upward) = (each(25.0, 39.9, 40.0, 40.1, 75.0), each(true, false))
  var box = box_of_liquid(), warmth = Warmth()
  fill(edit box, rectangle(20, 20, 26, 26))
  for at in wax_places(box) { warmth.bring_toward(at, degrees, 1.0) }

  line = if is_upward { rectangle(22, 19, 23, 26) } else { rectangle(22, 20, 23, 27).reversed() }
  no_glow = List.filled(grid.area, 0.0)
  pull = gain_in_pull(box, warmth, no_glow, line)
  try_slide(edit box, edit warmth, no_glow, none, line, pull)
  expect box.cells[line[0]].is_wax() == if is_upward { degrees > 40.0 } else { degrees < 40.0 }
}

// No claim covers a line that has both warm and cold wax.
test "where the pull just breaks even, a mixed line goes the way that its lifts add up to" (
  offsets: [i8; 6],
  is_upward: Bool,
) {
  var box = box_of_liquid(), warmth = Warmth()
  fill(edit box, rectangle(20, 20, 26, 26))
  above_turning = offsets.map(offset => Int(offset) % 16)
  for index, at in rectangle(22, 20, 23, 26) {
    warmth.bring_toward(at, F64(40 + above_turning[index]), 1.0)
  }

  line = if is_upward { rectangle(22, 19, 23, 26) } else { rectangle(22, 20, 23, 27).reversed() }
  no_glow = List.filled(grid.area, 0.0)
  pull = gain_in_pull(box, warmth, no_glow, line)
  try_slide(edit box, edit warmth, no_glow, none, line, pull)
  net = above_turning.sum(degrees => degrees.clamp(-12, 12))
  expect box.cells[line[0]].is_wax() == if is_upward { net > 0 } else { net < 0 }
}

// The claims about lift take the pull as given, so it mustn't hide a lift of its own.
test "the wax's pull is the same upside down" (missing: u32, warm: u32, foreign: u32) {
  gains = [false, true].map(is_flipped => {
    var box = box_of_liquid(), warmth = Warmth()
    for bit, upright in rectangle(20, 12, 25, 17) {
      at = if is_flipped { flipped(upright) } else { upright }
      if grid.column(at) != 22 and (missing >> bit) & 1 == 1 { continue }

      fill(edit box, [at], blob: (foreign >> bit) & 1)
      if (warm >> bit) & 1 == 1 { warmth.bring_toward(at, 60.0, 1.0) }
    }

    line = rectangle(22, 11, 23, 17).map(at => if is_flipped { flipped(at) } else { at })
    gain_in_pull(box, warmth, List.filled(grid.area, 0.0), line)
  })

  // The same terms are added in another order.
  expect (gains[0] - gains[1]).abs() < 1e-12
}

// The place that's as far from the floor of the box as this one is from its lid.
fn flipped(at: Place) -> Place { grid.place(grid.column(at), 79 - grid.row(at)) }

test "a neck may snap between two large drops, but not to shed a crumb" {
  size = each(2, 6)
  var box = box_of_liquid()
  fill(
    edit box,
    rectangle(20, 20, 26, 26) + rectangle(26, 21, 29, 22) + rectangle(29, 20, 29 + size, 26),
  )
  expect cohesion.would_crumble(box, grid.place(19, 21), grid.place(27, 21)) == (size == 2)
}

test "one cell can't hop across a gap to another blob" {
  var box = box_of_liquid()
  fill(edit box, rectangle(20, 20, 26, 26), blob: 0)
  fill(edit box, rectangle(27, 20, 33, 26), blob: 1)
  expect cohesion.would_crumble(box, grid.place(26, 22), grid.place(25, 22))
}
