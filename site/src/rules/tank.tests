import ./pigments { Shade }

// Places 0 to 3 are liquid, and then 0 is given rose wax and 1 is given jade.
fn small_tank() -> Tank {
  var tank = Tank()
  for at in 0..4 { tank.clear(at) }
  _ = tank.pour(0, Wax { dye: Shade.rose.dye, blob: 0 })
  _ = tank.pour(1, Wax { dye: Shade.jade.dye, blob: 1 })
  tank
}

test "pouring takes from the jars, and clearing gives back" {
  var tank = small_tank()
  expect tank.wax_count() == 2
  expect Tank().jars.minus(tank.jars) == Mix { rose: 6000, gold: 3000, azure: 3000 }

  tank.clear(0)
  tank.clear(1, is_inside: false)
  expect tank.cells[..2] == [:liquid, :glass]
  expect tank.wax_count() == 0 and tank.jars == Tank().jars
}

test "an empty jar gives nothing, but the others still do" {
  var tank = Tank()
  for at in 0..cells_per_jar + 10 {
    tank.clear(at)
    expect tank.pour(at, Wax { dye: Shade.rose.dye, blob: 0 }) == (at < cells_per_jar)
  }

  expect not tank.pour(cells_per_jar, Wax { dye: Shade.ember.dye, blob: 0 })
  expect tank.pour(cells_per_jar, Wax { dye: Shade.jade.dye, blob: 0 })
}

test "a trade stops when either cell runs out" {
  var tank = small_tank()
  tank.trade(0, 1, :rose, :gold, 5000)
  expect tank.cells[0] == :wax(Wax { dye: Shade.ember.dye, blob: 0 })
  expect tank.cells[1] == :wax(Wax { dye: Shade.violet.dye, blob: 1 })
}

test "wax doesn't trade with liquid, or with itself" {
  var tank = small_tank()
  tank.trade(1, each(1, 2), :gold, :azure, 100)
  expect tank == small_tank()
}
