import ./cases {
  are_the_same, counts, cut_down_the_middle, from_middle, jars, paint, press, run_ticks, spoon,
  two_spoonfuls,
}
import ./effects { Notice }
import ./lamp_file
import ./ribbon { Spot }
import ./rules/audit { expect_whole_blobs, piece_at }
import ./rules/finger { Touch }
import ./rules/fixtures { cells_of }
import ./rules/grid { Place, point }
import ./rules/lamp { Spoonful }
import ./rules/pigments { Pigment, Shade }
import ./rules/tank { BlobId, Cell, Wax }
import ./settings { Tool }

// Small numbers in a path are near the lamp's middle, and large ones are off the grid.
data Stroke { tool: Tool, touch: Touch, shade: Shade, is_mirrored: Bool, path: [(i8, i8); 4] }

test "whatever a person does, the wax is all there and each blob has a strand" (
  strokes: [Stroke; 4],
) {
  set_time_limit(10m)
  var shop = Workshop(:classic, 1)
  for Stroke { tool, touch, shade, is_mirrored, path } in strokes {
    chosen = Settings { tool, touch, shade, is_mirrored, heat: 200 }
    press(edit shop, chosen, path.map(from_middle), is_running: true)
    tank = shop.lamp.tank
    expect shop.lamp.blobs.sum(blob => blob.cells) + tank.spare_cells == 6000
    for pigment in Pigment.all {
      expect shop.lamp.blobs.sum(blob => blob.mix.grains(pigment)) + tank.jars.grains(pigment)
        == 12_000_000
    }

    expect_whole_blobs(shop.lamp)
    expect shop.lamp.blobs.all(blob => blob.cells >= 24)
    expect shop.lamp.heaters.all.all(heater => shop.lamp.cell_at(heater.at) is not :glass)
    expect shop.lamp.warmth.degrees.all(degrees => 25.0 <= degrees <= 75.0)
    expect shop.ribbon.strands.values().map(strand => strand.origin) == shop.lamp.tree.origins
  }
}

test "a paused blob can be cut and mended again and again" {
  set_time_limit(2m)
  var shop = Workshop(:empty, 1)
  for x in [52.0, 76.0] {
    press(edit shop, Settings { tool: :spoon }, [point(x, 90.0)])
  }

  for _ in 0..60 {
    press(edit shop, Settings { tool: :spoon }, [point(64.0, 90.0)])
    press(edit shop, Settings { tool: :scoop }, [point(64.0, 70.0), point(64.0, 110.0)])
  }

  expect shop.lamp.tree.splits == 60 and shop.lamp.blobs.size == 2
}

// ## Time

test "the lamp keeps to its pace, and doesn't catch up after a long gap" {
  var shop = Workshop(:empty, 1)
  shop.advance(0.05, Settings { pace: :paused })
  expect shop.lamp.ticks == 0
  shop.advance(0.05, Settings { pace: :fast })
  expect shop.lamp.ticks == 3
  shop.advance(600.0, Settings {})
  expect shop.lamp.ticks == 8
}

test "the heat dial sets how fast a heater warms" {
  warmed = [0, 100, 200].map(heat => {
    var shop = Workshop(:empty, 1)
    _ = shop.apply(:gesture(:press(point(64.0, 90.0))), Settings { tool: :heater })
    shop.advance(0.05, Settings { heat })
    shop.lamp.warmth.degrees[grid.place(64, 90)].round()
  })

  expect warmed == [25.0, 26.0, 27.0]
}

// ## The ribbon

test "a strand ends in just the pigment that its blob has, whether or not time passes" (
  presses: [(Tool, Shade, i8, Bool); 6],
) {
  set_time_limit(5m)
  var shop = Workshop(:empty, 1)
  for (tool, shade, offset, is_paused) in presses {
    chosen = Settings { tool, shade, pace: if is_paused { :paused } else { :slow } }
    press(edit shop, chosen, [point(64.0 + F64(offset % 16), 90.0)])
    shop.advance(0.05, chosen)
    for blob in shop.lamp.blobs {
      expect shop.ribbon.strands.get(blob.id)?.tip().mix == blob.mix
    }
  }
}

test "two blobs that run together add one ring to the ribbon, and no diamond" {
  var shop = Workshop(:globe, 12)
  for _ in 0..24 { shop.advance(0.05, Settings {}) }
  first = shop.ribbon.strands.size
  shop.advance(0.05, Settings {})
  expect shop.lamp.ticks == 25
  expect shop.ribbon.strands.values()[first..].map(strand => strand.origin) is [:merger(_, _)]
}

test "a painted blob's strand has the new color from the present on, and the old one below" {
  set_time_limit(5m)
  var shop = Workshop(:classic, 0)
  run_ticks(edit shop, 400)
  id = shop.lamp.cell_at(point(77.0, 18.0)).blob() else panic("a blob is there")
  earlier = copy shop.ribbon
  expect counts(shop) == [2874, 8, 7, 7] and paint(edit shop, :azure, 77.0, 18.0)
  expect shop.ribbon.strands.all(
    (other, strand) => (earlier.strands.get(other) == strand) == (other != id)
  )

  below = (earlier.strands.get(id)?.stitches else []).filter(stitch => stitch.tick < 400)
  expect below.size > 50 and below[below.size - 1].mix == Shade.gold.dye.times(315)
  for ticks in [0, 12] {
    run_ticks(edit shop, ticks)
    stitches = shop.ribbon.strands.get(id)?.stitches else []
    expect stitches[..below.size] == below and stitches.last()?.tick == 400 + ticks
    expect stitches[below.size..].all(stitch => stitch.mix == Shade.azure.dye.times(315))
  }
}

// The strands that have some part between two ticks, with their marks.
fn strands_between(ribbon: Ribbon, from: Int, until: Int) -> List<(BlobId, Spot)> {
  var found = List<(BlobId, Spot)>()
  for id, strand in ribbon.strands {
    if strand.stitches[0].tick <= until and strand.tip().tick >= from {
      found.push((id, strand.mark))
    }
  }

  found
}

test "wound back half an hour, Classic's ribbon has the family that it had then, also in its file" {
  set_time_limit(20m)
  var shop = Workshop(:classic, 0)
  run_ticks(edit shop, 7200)
  then = strands_between(shop.ribbon, 6000, 7200)
  expect then.size == 34

  run_ticks(edit shop, 36_000)
  expect counts(shop) == [2874, 11, 703, 702]
  expect shop.top_of_ribbon(Settings { seconds_back: 1800 }) == 7200.0
  expect shop.remembered_seconds() == 1800
  expect strands_between(shop.ribbon, 6000, 7200) == then

  file = cases.bytes_of(shop.snapshot(Settings {}))
  expect strands_between(lamp_file.load(file).ribbon, 6000, 7200) == then and file.size < 4_500_000
}

// ## Undo and Redo

fn undo(edit shop: Workshop) -> ignorable Bool { shop.apply(:undo, Settings {}).is_step }

fn redo(edit shop: Workshop) -> ignorable Bool { shop.apply(:redo, Settings {}).is_step }

test "a whole press is one step, unless it changes nothing" {
  var shop = two_spoonfuls()
  expect spoon(edit shop, :gold, 64.0, 100.0) and counts(shop) == [468, 1, 0, 2]
  expect not spoon(edit shop, :gold, 64.0, 100.0)
  expect not press(edit shop, Settings { tool: :scoop }, [point(64.0, 50.0), point(64.0, 60.0)])
  expect not press(
    edit shop,
    Settings { tool: :heater },
    [156.0, 140.0, 156.0].map(y => point(64.0, y)),
  )
  expect cut_down_the_middle(edit shop) and counts(shop) == [340, 2, 1, 2]
  expect jars(shop) == [1844, 1972, 1844] and shop.lamp.blobs.map(blob => blob.cells) == [170, 170]

  expect undo(edit shop) and counts(shop) == [468, 1, 0, 2]
  expect undo(edit shop) and counts(shop) == [312, 2, 0, 0]
  expect shop.ribbon.strands.values().all(strand => strand.origin is :spoon(_, _))
  expect redo(edit shop) and redo(edit shop) and counts(shop) == [340, 2, 1, 2]
  expect not redo(edit shop)
}

test "Undo brings back a Classic that a stray stroke has cut down, though time has passed" {
  set_time_limit(10m)
  var shop = Workshop(:classic, 0)
  run_ticks(edit shop, 3600)
  expect counts(shop) == [2874, 7, 54, 55]

  whole = shop.snapshot(Settings {})
  press(edit shop, Settings { tool: :glass }, [point(80.0, 40.0), point(80.0, 70.0)])
  expect shop.lamp.tank.wax_count() == 386
  run_ticks(edit shop, 200)
  small = shop.snapshot(Settings {})

  undo(edit shop)
  expect are_the_same(shop.snapshot(Settings {}), whole) and shop.lamp.heaters.all.size == 3
  expect jars(shop) == [837, 1068, 1221] and shop.remembered_seconds() == 180

  redo(edit shop)
  expect are_the_same(shop.snapshot(Settings {}), small) and shop.lamp.ticks == 3800
}

test "after 21 steps, Undo works twenty times" {
  var shop = Workshop(:empty, 1)
  for _ in 0..21 {
    press(edit shop, Settings { tool: :heater }, [point(64.0, 90.0)])
  }

  for _ in 0..20 { expect undo(edit shop) }
  expect not undo(edit shop) and shop.lamp.heaters.all.size == 1
}

test "neither Undo nor Redo works during a press, however it ends" {
  var shop = two_spoonfuls()
  undo(edit shop)
  chosen = Settings { tool: each(Tool.all) }
  _ = shop.apply(:gesture(:press(point(50.0, 100.0))), chosen)
  held = shop.snapshot(chosen)
  expect not undo(edit shop) and not redo(edit shop) and are_the_same(shop.snapshot(chosen), held)

  _ = shop.apply(:gesture(each(Gesture.release, Gesture.lose)), chosen)
  expect undo(edit shop)
}

test "a scoop is a step of its own if a design cuts it short, or if it began as a touch" {
  var shop = two_spoonfuls()
  _ = shop.apply(:gesture(:press(point(50.0, 80.0))), Settings {
    tool: each(Tool.touch, Tool.scoop),
  })

  _ = shop.apply(:gesture(:move(point(50.0, 120.0))), Settings { tool: :scoop })
  _ = shop.apply(:start(:gourd), Settings {})
  expect undo(edit shop) and shop.lamp.tank.wax_count() == 156
  expect undo(edit shop) and shop.lamp.tank.wax_count() == 312
}

test "a spoonful that's scooped back in the same press is a step, though the recipe is as it was" {
  var shop = Workshop(:empty, 1)
  _ = shop.apply(:gesture(:press(point(64.0, 100.0))), Settings { tool: :spoon })
  scoop = Settings { tool: :scoop }
  for x in [58.0, 64.0, 70.0] {
    for y in [80.0, 120.0] { _ = shop.apply(:gesture(:move(point(x, y))), scoop) }
  }

  expect shop.apply(:gesture(:release), scoop).is_step and not shop.has_own_work()
  expect not shop.ribbon.strands.is_empty() and undo(edit shop) and shop.ribbon.strands.is_empty()
}

type Deed = use(Tool, i8, i8) | start_over | turn_heat(u8) | let_run | take_back | do_again

test "Undo and Redo bring back just what two plain stacks of lamps would" (deeds: [Deed; 10]) {
  set_time_limit(10m)
  var shop = two_spoonfuls(), chosen = Settings {}
  var earlier = List<Snapshot>(), later = List<Snapshot>()
  while undo(edit shop) {}
  for _ in 0..3 {
    earlier.push(shop.snapshot(chosen))
    redo(edit shop)
  }

  for deed in deeds {
    before = shop.snapshot(chosen)
    var is_step = false
    match deed {
      :use(tool, x, y) => {
        path = [point(64.0 + F64(x), 100.0), point(80.0, 100.0 + F64(y))]
        press(edit shop, Settings { ..chosen, tool }, path)
        is_step = not are_the_same(shop.snapshot(chosen), before)
      }
      :start_over =>
        is_step = shop.apply(:start(:empty), chosen).effect == :brought_lamp(chosen.heat)
      :turn_heat(percent) => chosen.heat = Int(percent) % 21 * 10
      :let_run => shop.advance(0.1, chosen)
      :take_back => {
        if shop.apply(:undo, chosen).effect is some(:brought_lamp(heat)) { chosen.heat = heat }
        if not earlier.is_empty() { later.push(before) }
        expect are_the_same(shop.snapshot(chosen), earlier.pop() else before)
      }
      :do_again => {
        if shop.apply(:redo, chosen).effect is some(:brought_lamp(heat)) { chosen.heat = heat }
        if not later.is_empty() { earlier.push(before) }
        expect are_the_same(shop.snapshot(chosen), later.pop() else before)
      }
    }

    if is_step {
      earlier.push(before)
      later.clear()
    }

    expect shop.steps.can_undo() != earlier.is_empty() and shop.steps.can_redo() != later.is_empty()
  }
}

// ## Paint

test "a blob is painted, taken back, painted again, joined to another and painted whole" {
  var shop = two_spoonfuls()
  jade = Settings { tool: :paint, shade: :jade }
  expect press(edit shop, jade, [point(50.0, 100.0), point(78.0, 100.0)])
  expect [Shade.jade, :azure].map(it => cells_of(shop.lamp, it)) == [156, 156]
  expect counts(shop) == [312, 2, 0, 0] and shop.lamp.cell_at(point(50.0, 100.0)).blob() == 0

  painted = shop.snapshot(jade)
  expect not paint(edit shop, :jade, 50.0, 100.0) and not paint(edit shop, :jade, 5.0, 5.0)
  expect not press(edit shop, jade, [point(64.0, 50.0), point(78.0, 100.0)])
  expect are_the_same(shop.snapshot(jade), painted)
  expect undo(edit shop) and are_the_same(shop.snapshot(jade), two_spoonfuls().snapshot(jade))
  expect redo(edit shop) and are_the_same(shop.snapshot(jade), painted)

  spoon(edit shop, :gold, 64.0, 100.0)
  expect counts(shop) == [468, 1, 0, 2] and paint(edit shop, :violet, 78.0, 100.0)
  expect counts(shop) == [468, 1, 0, 2] and cells_of(shop.lamp, :violet) == 468
}

// Two rose blobs of one size, after some presses of paint.
fn recipe_after(presses: [(F64, Shade)]) -> Recipe {
  var lamp = Design.empty.build(1)
  for x in [50.0, 78.0] {
    _ = lamp.spoon(Spoonful { at: point(x, 100.0), shade: :rose })
  }

  for (x, shade) in presses { _ = lamp.paint(point(x, 100.0), shade) }
  Recipe(lamp)
}

test "a recipe tells lamps apart by their paint, though their jars are the same" {
  (one, other) = each(
    (recipe_after([(50.0, :jade)]), recipe_after([(78.0, :jade)])),
    (recipe_after([]), recipe_after([(50.0, :jade), (50.0, :rose)])),
  )
  expect one.jars == other.jars and one != other
}

test "a coat of paint that leaves the jars as they were is still a step, and a change of one's own" {
  var shop = Workshop(:empty, 1)
  spoon(edit shop, :rose, 57.0, 100.0)
  spoon(edit shop, :azure, 71.0, 100.0)
  _ = shop.apply(:keep(Recipe(shop.lamp)), Settings {})
  before = jars(shop)
  expect paint(edit shop, :violet, 57.0, 100.0) and jars(shop) == before and shop.has_own_work()
  expect undo(edit shop) and cells_of(shop.lamp, :rose) == 156 and not shop.has_own_work()
}

// Paint, put plainly: the cells after a press, or the reason that's given for leaving them.
fn after_paint(cells: [Cell], at: Place, shade: Shade) -> (List<Cell>, Notice?) {
  :wax(pressed) = cells[at] else return (cells, Notice.no_wax)
  var after: List<Cell> = cells
  for place in piece_at(cells, at) { after[place] = :wax(Wax { ..pressed, dye: shade.dye }) }
  is_too_much = Pigment.all.any(pigment => after.sum(cell => cell.grains(pigment)) > 12_000_000)
  if is_too_much { (cells, Notice.too_little_paint) } else { (after, none) }
}

test "a press of Paint does just what a plain flood of color would" (
  presses: [(Shade, u8, u8); 6],
) {
  set_time_limit(10m)
  var shop = Workshop(:classic, 1)
  for (shade, x, y) in presses {
    (at, chosen) = (grid.place(25 + x % 80, 155 - y % 128), Settings { tool: :paint, shade })
    before = copy shop.lamp.tank.cells
    effect = shop.apply(:gesture(:press(grid.center(at))), chosen).effect
    _ = shop.apply(:gesture(:move(point(85.0, 114.0))), chosen)
    is_step = shop.apply(:gesture(:release), chosen).is_step
    (cells, reason) = after_paint(before, at, shade)
    expect shop.lamp.tank.cells == cells and is_step == (cells != before)
    expect effect == reason.map(notice => Effect.refused(notice))
    run_ticks(edit shop, 1)
  }
}

test "when the jars have too little, a press of Paint says so, and is no step" {
  var shop = Workshop(:classic, 0)
  expect paint(edit shop, :rose, 93.0, 150.0)

  (before, rose) = (shop.snapshot(Settings {}), Settings { tool: :paint, shade: :rose })
  expect shop.apply(:gesture(:press(point(64.0, 150.0))), rose).effect
    == :refused(:too_little_paint)
  expect not shop.apply(:gesture(:release), rose).is_step
  expect are_the_same(shop.snapshot(rose), before)
}
