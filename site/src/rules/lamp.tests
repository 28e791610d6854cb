import ./audit { ancestors_of, expect_true_record, expect_whole_blobs }
import ./designs { Design }
import ./finger { Touch }
import ./fixtures { cells_of, pair, percent_of, twins_apart, wax_places }
import ./grid { point }

fn run_seconds(edit lamp: Lamp, seconds: Int, power: F64 = 1.0) {
  for _ in 0..seconds * ticks_per_second { lamp.tick(power) }
}

// The wax cells and the grains of each pigment, counted one cell at a time.
fn contents(lamp: Lamp) -> (Int, List<Int>) {
  cells = lamp.tank.cells
  (
    cells.count(cell => cell.is_wax()),
    Pigment.all.map(pigment => cells.sum(cell => cell.grains(pigment))),
  )
}

test "in each design, blobs split and merge and the wax is all kept" {
  set_time_limit(5m)
  var lamp = each(Design.classic, Design.gourd, Design.globe, Design.trident).build(1)
  (before, first_mergers) = (contents(lamp), lamp.tree.mergers)
  var blobs_seen = 0
  for _ in 0..60 {
    run_seconds(edit lamp, 1)
    expect contents(lamp) == before and lamp.blobs.size <= 25
    blobs_seen += lamp.blobs.size
  }

  expect lamp.tree.splits >= 3 and lamp.tree.mergers >= first_mergers + 3
  expect blobs_seen / 60 >= 4
}

test "wax in the corners of the largest vessel stays inside the glass" {
  var lamp = Lamp(Outline([point(900.0, -900.0), point(900.0, 900.0)], true), 1)
  glass = lamp.tank.cells.map(cell => cell is :glass)
  for at in [point(5.0, 5.0), point(123.0, 5.0), point(5.0, 163.0), point(123.0, 163.0)] {
    expect lamp.spoon(Spoonful { at, shade: :rose, radius: 12.0 }) == :poured
    for _ in 0..20 { lamp.tick(finger: Finger { at, touch: :pull }) }
  }

  expect lamp.tank.cells.map(cell => cell is :glass) == glass
}

test "cold wax rises from a heater, and sinks again when it's turned off" {
  set_time_limit(2m)
  var lamp = Design.empty.build(1)
  lamp.set_heaters([Heater { at: point(64.0, 158.0) }])
  _ = lamp.spoon(Spoonful { at: point(64.0, 152.0), shade: :rose, radius: 15.0 })
  run_seconds(edit lamp, 15, power: 0.0)
  expect lamp.blobs.all(blob => blob.middle.y > 148.0)

  run_seconds(edit lamp, 38)
  expect lamp.blobs.any(blob => blob.middle.y < 100.0)

  run_seconds(edit lamp, 105, power: 0.0)
  expect lamp.blobs.all(blob => blob.middle.y > 135.0)
}

// ## Colors

test "two colors blend when their blobs join" {
  set_time_limit(2m)
  var lamp = Design.empty.build(1)
  _ = lamp.spoon(Spoonful { at: point(58.0, 60.0), shade: :rose })
  _ = lamp.spoon(Spoonful { at: point(72.0, 60.0), shade: :gold })
  expect lamp.tree.origins == [:spoon(:rose, 58), :spoon(:gold, 72), :merger(0, 1)]

  run_seconds(edit lamp, 45)
  expect wax_places(lamp.tank).all(at => 35 <= percent_of(lamp.tank, [at], :rose) <= 65)
}

// The claims keep only the lamp's totals, so they would let a color leak across open liquid.
test "with plain heaters, a blob keeps its own pigment until it splits or merges" {
  set_time_limit(5m)
  var lamp = each(Design.classic, Design.trident).build(3)
  lamp.set_heaters(lamp.heaters.all.map(heater => Heater { at: heater.at }))
  var first_mixes = Map.of(lamp.blobs, blob => (blob.id, blob.mix))
  for _ in 0..30 * ticks_per_second {
    lamp.tick(2.0)
    for blob in lamp.blobs {
      first = first_mixes.get_or_insert(blob.id, blob.mix)
      expect blob.mix == first
    }
  }
}

test "tinted heaters sort the pigments only while they're on" {
  var lamp = Design.empty.build(1)
  (left, right, power) = (point(45.0, 154.0), point(83.0, 154.0), each(0.0, 1.0))
  lamp.set_heaters([Heater { at: left, tint: :rose }, Heater { at: right, tint: :azure }])
  for at in [left, right] { _ = lamp.spoon(Spoonful { at, shade: :violet }) }
  run_seconds(edit lamp, 2, power: power)
  rose = percent_of(lamp.tank, wax_places(lamp.tank).filter(at => grid.column(at) < 64), :rose)
  expect if power == 0.0 { rose == 50 } else { rose > 70 }
}

// ## The family tree

test "after every tick, each blob is one piece and the tree says what happened" {
  set_time_limit(5m)
  var lamp = each(Design.classic, Design.gourd, Design.globe, Design.trident).build(2)
  first_mergers = lamp.tree.mergers
  for _ in 0..30 * ticks_per_second {
    earlier = copy lamp
    lamp.tick(2.0)
    expect_whole_blobs(lamp)
    expect_true_record(earlier, lamp)
  }

  expect lamp.tree.splits >= 3 and lamp.tree.mergers >= first_mergers + 3
}

// A design that has run untouched, just before and just after one of its ticks.
fn around_tick(design: Design, seed: Int, tick: Int) -> (Lamp, Lamp) {
  var lamp = design.build(seed)
  for _ in 1..tick { lamp.tick() }
  earlier = copy lamp
  lamp.tick()
  expect_true_record(earlier, lamp)
  (earlier, lamp)
}

// The sizes of the blobs that one lamp has and another hasn't, from the smallest up.
fn sizes_only_in(lamp: Lamp, other: Lamp) -> List<Int> {
  own = lamp.blobs.filter(blob => not other.blobs.any(it => it.id == blob.id))
  own.map(blob => blob.cells).sorted()
}

test "two blobs that run together make one merger, and no split" {
  (earlier, later) = around_tick(:globe, 12, 25)
  expect sizes_only_in(earlier, later) == [599, 1055] and sizes_only_in(later, earlier) == [1654]
  expect (later.blobs.size, later.tree.splits, later.tree.mergers) == (6, 1, 3)
  expect later.tree.origins[earlier.tree.origins.size..].map(origin => origin.parents().sorted())
    == [earlier.blobs.filter(blob => blob.cells is 599 | 1055).map(blob => blob.id).sorted()]
}

test "three blobs that run together make two mergers, and no split" {
  set_time_limit(5m)
  (earlier, later) = around_tick(:gourd, 2, 1247)
  expect sizes_only_in(earlier, later) == [98, 131, 1717]
    and sizes_only_in(later, earlier) == [1946]
  expect (later.tree.splits, later.tree.mergers) == (earlier.tree.splits, earlier.tree.mergers + 2)
}

test "two small blobs that tangle as they join make one merger, and no split" {
  set_time_limit(5m)
  (earlier, later) = around_tick(:trident, 14, 2035)
  expect sizes_only_in(earlier, later) == [117, 262] and sizes_only_in(later, earlier) == [379]
  expect (later.tree.splits, later.tree.mergers) == (earlier.tree.splits, earlier.tree.mergers + 1)
}

test "three minutes of a design count just the splits and mergers that happened" {
  set_time_limit(10m)
  (design, seed, splits, mergers) =
    each((Design.gourd, 2, 46, 44), (Design.globe, 4, 73, 66), (Design.classic, 0, 54, 55))
  var lamp = design.build(seed)
  run_seconds(edit lamp, 180)
  expect (lamp.tree.splits, lamp.tree.mergers) == (splits, mergers)
}

test "a piece that's shed as its blob lands on another doesn't descend from that other" {
  set_time_limit(2m)
  var lamp = Design.globe.build(4)
  for _ in 0..435 { lamp.tick() }
  (first, earlier) = (lamp.tree.origins.size, copy lamp.blobs)
  [parent, other] = [395, 354].flat_map(cells => earlier.filter(blob => blob.cells == cells))
    else panic("there's one blob of each size")
  lamp.tick()
  expect lamp.tree.origins[first..].map(origin => origin.parents().sorted())
    == [[parent.id], [parent.id], [other.id, first + 1]]
  expect lamp.blobs.filter(blob => blob.id >= first).map(blob => (blob.id, blob.cells))
    == [(first, 211), (first + 2, 538)]
  expect not ancestors_of(lamp.tree, first).has(other.id)
}

test "glass that's drawn through a blob splits it" {
  var lamp = Design.empty.build(1)
  _ = lamp.spoon(Spoonful { at: point(64.0, 90.0), shade: :rose, radius: 15.0 })
  expect lamp.reshape(twins_apart(4.0))
  expect lamp.tree.origins[1..] == [:split(0), :split(0)]
  expect_whole_blobs(lamp)
}

// ## Paint

// All that there is to a lamp but its colors.
fn expect_same_but_for_color(lamp: Lamp, other: Lamp) {
  expect lamp.tank.cells.map(cell => cell.blob()) == other.tank.cells.map(cell => cell.blob())
  expect lamp.warmth == other.warmth and lamp.tree == other.tree and lamp.ticks == other.ticks
  expect lamp.blobs.map(it => Blob { ..it, mix: Mix {} })
    == other.blobs.map(it => Blob { ..it, mix: Mix {} })
}

test "paint covers one whole blob, and its old pigment goes back in the jars" {
  var lamp = pair()
  expect lamp.paint(point(45.0, 100.0), :jade) == :painted
  expect lamp.blobs.map(blob => blob.mix) == [Shade.jade, :rose].map(it => it.dye.times(156))
  expect cells_of(lamp, :jade) == 156 and cells_of(lamp, :rose) == 156
  expect lamp.tank.jars == Mix { rose: 1844, gold: 1922, azure: 1922 }.times(6000)
  expect_same_but_for_color(lamp, pair())
}

test "paint does nothing to liquid, to glass, off the grid, or to a blob that's that color" {
  var lamp = pair()
  for at in [point(64.0, 50.0), point(5.0, 5.0), point(-300.0, 100.0)] {
    expect lamp.paint(at, :jade) == :no_wax
  }

  expect lamp.paint(point(50.0, 100.0), :rose) == :already_that_color
  expect lamp.parts() == pair().parts()
}

test "a blob is painted if only the pressed part of it is that color, or only its average is" {
  var lamp = Design.empty.build(1)
  _ = lamp.spoon(Spoonful { at: point(57.0, 100.0), shade: :rose })
  _ = lamp.spoon(Spoonful { at: point(71.0, 100.0), shade: :azure })
  expect lamp.blobs.map(blob => blob.mix) == [Shade.violet.dye.times(312)]

  shade = each(Shade.rose, Shade.violet)
  expect lamp.paint(point(57.0, 100.0), shade) == :painted and cells_of(lamp, shade) == 312
}

// A lamp with one blob of this many cells. The first of them are gold, and the rest are rose.
fn slab(cells: Int, gold: Int) -> Lamp {
  empty = Design.empty.build(1)
  var parts = empty.parts()
  for index, at in fixtures.rectangle(24, 60, 104, 140)[..cells] {
    dye = (if index < gold { Shade.gold } else { Shade.rose }).dye
    parts.cells[at] = :wax(Wax { dye, blob: 0 })
    parts.jars = parts.jars.minus(dye)
  }

  Lamp.restore(parts, [:spoon(:rose, 64)])
}

test "paint can use up a jar, counting the blob's own pigment, but is refused if that's too little" {
  (cells, gold, shade, is_enough) = each(
    (2000, 1, Shade.azure, true),
    (2001, 1, Shade.azure, false),
    (2000, 1, Shade.rose, true),
    (2001, 1, Shade.rose, false),
    // Both jars are empty, and the first cells need the rose that the last ones have.
    (4000, 2000, Shade.ember, true),
  )
  var lamp = slab(cells, gold)
  if is_enough {
    expect lamp.paint(point(64.0, 70.0), shade) == :painted and cells_of(lamp, shade) == cells
  } else {
    expect lamp.paint(point(64.0, 70.0), shade) == :too_little_paint
    expect lamp.parts() == slab(cells, gold).parts()
  }
}

test "painted wax blends, and is sorted by tinted heaters, just as spooned wax is" {
  (left, right) = (point(45.0, 154.0), point(83.0, 154.0))
  lamps = [Shade.gold, :violet].map(shade => {
    var lamp = Design.empty.build(1)
    lamp.set_heaters([Heater { at: left, tint: :rose }, Heater { at: right, tint: :azure }])
    for at in [left, right] {
      _ = lamp.spoon(Spoonful { at, shade })
      _ = lamp.paint(at, :violet)
    }

    _ = lamp.spoon(Spoonful { at: point(45.0, 142.0), shade: :jade })
    run_seconds(edit lamp, 2)
    lamp
  })

  expect lamps[0].tank == lamps[1].tank and cells_of(lamps[0], :violet) < 10
}

test "a painted lamp moves just as it would have unpainted" (
  design: Design,
  seed: u8,
  presses: [(u8, Shade, Touch); 3],
) {
  set_time_limit(10m)
  var plain = design.build(seed), painted = design.build(seed)
  for (choice, shade, touch) in presses {
    wax = wax_places(plain.tank)
    at = grid.center(wax.get(Int(choice) * 997 % max(wax.size, 1)) else 0)
    _ = painted.paint(at, shade)
    for _ in 0..4 {
      plain.tick(2.0, Finger { at, touch })
      painted.tick(2.0, Finger { at, touch })
    }

    expect_same_but_for_color(painted, plain)
  }
}

test "a Classic with one blob painted is in step with an unpainted one after three minutes" {
  set_time_limit(10m)
  var plain = Design.classic.build(0)
  run_seconds(edit plain, 20)
  expect (plain.blobs.size, plain.tree.splits, plain.tree.mergers) == (8, 7, 7)

  var painted = copy plain
  expect painted.paint(point(77.0, 18.0), :azure) == :painted
  expect cells_of(painted, :azure) == cells_of(plain, :azure) + 315
  run_seconds(edit plain, 160)
  run_seconds(edit painted, 160)
  expect (painted.blobs.size, painted.tree.splits, painted.tree.mergers) == (7, 54, 55)
  expect_same_but_for_color(painted, plain)
}
