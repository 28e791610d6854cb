import ./rules/audit { expect_whole_blobs }
import ./rules/finger { Touch }
import ./rules/grid { Point, point }
import ./rules/pigments { Pigment, Shade }
import ./settings { Tool }

data Stroke { tool: Tool, touch: Touch, shade: Shade, is_mirrored: Bool, path: [(i8, i8); 4] }

// Small numbers are near the lamp's middle, and large ones are off the grid.
fn make(edit shop: Workshop, stroke: Stroke) {
  chosen = Settings {
    tool: stroke.tool,
    touch: stroke.touch,
    shade: stroke.shade,
    is_mirrored: stroke.is_mirrored,
    heat: 200,
  }

  for index, (x, y) in stroke.path {
    at = point(64.0 + F64(x), 100.0 + F64(y))
    _ = shop.apply(:gesture(if index == 0 { :press(at) } else { :move(at) }), chosen)
    if index % 2 == 1 { shop.advance(0.05, chosen) }
  }

  _ = shop.apply(:gesture(:release), chosen)
}

test "whatever a person does, the wax is all there and each blob has a strand" (
  strokes: [Stroke; 4],
) {
  set_time_limit(10m)
  var shop = Workshop(:classic, 1)
  for stroke in strokes {
    make(edit shop, stroke)
    tank = shop.lamp.tank
    expect shop.lamp.blobs.sum(blob => blob.cells) + tank.spare_cells == 6000
    for pigment in Pigment.all {
      expect shop.lamp.blobs.sum(blob => blob.mix.grains(pigment)) + tank.jars.grains(pigment)
        == 12_000_000
    }

    expect_whole_blobs(shop.lamp)
    expect shop.lamp.blobs.all(blob => blob.cells >= 24)
    expect shop.lamp.heaters.all.all(heater => shop.lamp.cell_at(heater.at) is not :glass)
    expect shop.lamp.heat.degrees.all(degrees => 25.0 <= degrees <= 75.0)
    expect shop.ribbon.strands.values().map(strand => strand.origin) == shop.lamp.tree.origins
  }
}

// Presses at the first point, drags through the rest and lets go, with no time passing.
fn drag(edit shop: Workshop, chosen: Settings, path: [Point]) {
  _ = shop.apply(:gesture(:press(path[0])), chosen)
  for at in path[1..] { _ = shop.apply(:gesture(:move(at)), chosen) }
  _ = shop.apply(:gesture(:release), chosen)
}

test "a paused blob can be cut and mended again and again" {
  set_time_limit(2m)
  var shop = Workshop(:empty, 1)
  for x in [52.0, 76.0] { drag(edit shop, Settings { tool: :spoon }, [point(x, 90.0)]) }
  for _ in 0..60 {
    drag(edit shop, Settings { tool: :spoon }, [point(64.0, 90.0)])
    drag(edit shop, Settings { tool: :scoop }, [point(64.0, 70.0), point(64.0, 110.0)])
  }

  expect shop.lamp.tree.splits == 60 and shop.lamp.blobs.size == 2
}

test "a strand ends in just the pigment that its blob has, whether or not time passes" (
  presses: [(Tool, Shade, i8, Bool); 6],
) {
  set_time_limit(5m)
  var shop = Workshop(:empty, 1)
  for (tool, shade, offset, is_paused) in presses {
    chosen = Settings { tool, shade, pace: if is_paused { :paused } else { :slow } }
    drag(edit shop, chosen, [point(64.0 + F64(offset % 16), 90.0)])
    shop.advance(0.05, chosen)
    for blob in shop.lamp.blobs {
      expect shop.ribbon.strands.get(blob.id)?.tip().mix == blob.mix
    }
  }
}

test "two blobs that run together add one ring to the ribbon, and no diamond" {
  var shop = Workshop(:globe, 12)
  for _ in 0..24 { shop.advance(0.05, Settings {}) }
  first = shop.ribbon.strands.size
  shop.advance(0.05, Settings {})
  expect shop.lamp.ticks == 25
  expect shop.ribbon.strands.values()[first..].map(strand => strand.origin) is [:merger(_, _)]
}

test "the lamp keeps to its pace, and doesn't catch up after a long gap" {
  var shop = Workshop(:empty, 1)
  shop.advance(0.05, Settings { pace: :paused })
  expect shop.lamp.ticks == 0
  shop.advance(0.05, Settings { pace: :fast })
  expect shop.lamp.ticks == 3
  shop.advance(600.0, Settings {})
  expect shop.lamp.ticks == 8
}

test "the heat dial sets how fast a heater warms" {
  warmed = [0, 100, 200].map(heat => {
    var shop = Workshop(:empty, 1)
    _ = shop.apply(:gesture(:press(point(64.0, 90.0))), Settings { tool: :heater })
    shop.advance(0.05, Settings { heat })
    shop.lamp.heat.degrees[grid.place(64, 90)].round()
  })

  expect warmed == [25.0, 26.0, 27.0]
}
