import ./fixtures { box_of_liquid, fill, percent_of }

const left = grid.point(25.0, 40.0)
const right = grid.point(55.0, 40.0)

test "a heater warms what it reaches, unless it's off" {
  var warmth = Warmth()
  heaters = Heaters([Heater { at: left }])
  heaters.warm(box_of_liquid(), edit warmth, 0.0)
  expect warmth == Warmth()

  heaters.warm(box_of_liquid(), edit warmth, 1.0)
  expect warmth.degrees[grid.place(25, 40)] > warmth.degrees[grid.place(33, 40)] > 25.0
  expect warmth.degrees[grid.place(36, 40)] == 25.0
}

// The percentage of rose in two pools of violet wax, after each has lain on a heater.
fn rose_after_sorting(left_tint: Pigment?, right_tint: Pigment?) -> List<Int> {
  var box = box_of_liquid(), rng = random.new(1)
  pools = [grid.disc(left, 10.0), grid.disc(right, 10.0)]
  for pool in pools { fill(edit box, pool, :violet) }

  heaters = Heaters([Heater { at: left, tint: left_tint }, Heater { at: right, tint: right_tint }])
  for _ in 0..600 { heaters.sort_pigments(edit box, edit rng) }
  pools.map(pool => percent_of(box, pool, :rose))
}

test "tinted heaters part a blend into its pigments" {
  rose = rose_after_sorting(:rose, :azure)
  expect rose[0] > 90 and rose[1] < 10
}

test "plain heaters leave a blend alone" { expect rose_after_sorting(none, none) == [50, 50] }
