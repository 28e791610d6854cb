import ./audit { ancestors_of, groups_of }
import ./blobs { Blob }
import ./cohesion { smallest_drop }
import ./designs { Design }
import ./fixtures { wax_places }
import ./grid { point }
import ./lamp { Lamp, Spoonful }
import ./outline { Outline }
import ./tank { BlobId }

test "a spoonful needs liquid to go in, and enough wax in its jars" {
  var lamp = Design.empty.build(1)
  expect lamp.spoon(Spoonful { at: point(3.0, 3.0), shade: :rose }) == :no_room
  expect lamp.spoon(Spoonful { at: point(64.0, 90.0), shade: :rose, radius: 26.0 }) == :jar_is_empty
  expect lamp.tree.origins.is_empty() and lamp.tank.wax_count() == 0

  expect lamp.spoon(Spoonful { at: point(64.0, 90.0), shade: :jade }) == :poured
  mix = Shade.jade.dye.times(156)
  expect lamp.blobs == [Blob { id: 0, cells: 156, middle: point(64.0, 90.0), degrees: 30.0, mix }]
}

// Two chambers, with a wall between them that's two cells thick.
fn walled_lamp() -> Lamp {
  corners = [(65.0, 60.0), (105.0, 60.0), (105.0, 150.0), (65.0, 150.0), (65.0, 60.0)]
  Lamp(Outline(corners.map(((x, y)) => point(x, y)), true), 1)
}

// The color of each of a blob's ancestors, or none if it isn't a spoonful.
fn shades_behind(lamp: Lamp, blob: BlobId) -> List<Shade?> {
  ancestors_of(lamp.tree, blob).map(id => {
    if lamp.tree.origins[id] is :spoon(shade, _) { some(shade) } else { none }
  })
}

test "a spoonful across a wall doesn't merge the blobs on its two sides" {
  var lamp = walled_lamp()
  for (x, shade) in [(52.0, Shade.rose), (76.0, Shade.azure), (64.0, Shade.gold)] {
    expect lamp.spoon(Spoonful { at: point(x, 110.0), shade }) == :poured
  }

  [left, right] = lamp.blobs else panic("there's a blob in each chamber")
  expect (left.cells, right.cells, lamp.tree.splits, lamp.tree.mergers) == (208, 208, 0, 2)
  expect shades_behind(lamp, left.id) == [:rose, :gold]
  expect shades_behind(lamp, right.id) == [:azure, :gold]
  expect not ancestors_of(lamp.tree, left.id).any(id => ancestors_of(lamp.tree, right.id).has(id))
}

test "a spoonful across a wall is two spoonfuls, and not a split" {
  var lamp = walled_lamp()
  expect lamp.spoon(Spoonful { at: point(64.0, 110.0), shade: :gold }) == :poured
  expect lamp.blobs.map(blob => (blob.id, blob.cells)) == [(0, 64), (1, 64)]
  expect lamp.tree.origins == [:spoon(:gold, 60), :spoon(:gold, 67)]
  expect (lamp.tree.splits, lamp.tree.mergers) == (0, 0)
}

test "wherever it falls, each piece of a spoonful is a spoonful, and none is a split" (
  offsets: [(i8, i8); 4],
) {
  set_time_limit(5m)
  var lamp = walled_lamp()
  for (x, y) in offsets {
    earlier = copy lamp
    _ = lamp.spoon(Spoonful { at: point(64.0 + F64(x % 12), 110.0 + F64(y % 12)), shade: :gold })
    added = groups_of(wax_places(lamp.tank).filter(at => earlier.tank.cells[at] is :liquid))
    origins = lamp.tree.origins[earlier.tree.origins.size..]
    expect origins.count(origin => origin is :spoon(_, _)) == added.size and lamp.tree.splits == 0
    expect lamp.tree.mergers - earlier.tree.mergers
      == earlier.blobs.size + added.size - lamp.blobs.size
    expect lamp.blobs.all(blob => blob.cells >= smallest_drop)
  }
}
