import ./designs { Design }
import ./fixtures { twins_apart }
import ./grid { point }
import ./lamp { Lamp, Spoonful }

test "a scoop cuts a blob in two, and leaves no crumbs" {
  var lamp = Design.empty.build(1)
  _ = lamp.spoon(Spoonful { at: point(64.0, 90.0), shade: :ember, radius: 12.0 })
  lamp.scoop(point(64.0, 60.0), point(64.0, 120.0))
  expect lamp.tree.origins[1..] == [:split(0), :split(0)] and lamp.blobs.size == 2

  // This misses a sliver at the left.
  lamp.scoop(point(58.0, 60.0), point(58.0, 120.0))
  expect lamp.blobs.map(blob => (blob.id, blob.cells)) == [(2, lamp.tank.wax_count())]
}

test "a scoop that leaves one blob and a crumb records no split" {
  var lamp = Design.empty.build(1)
  _ = lamp.spoon(Spoonful { at: point(64.0, 90.0), shade: :rose })
  lamp.scoop(point(63.0, 70.0), point(63.0, 110.0))
  expect lamp.blobs.size == 1 and lamp.tree.origins == [:spoon(:rose, 64)]
}

test "a spoonful that would make only crumbs is refused" {
  var lamp = Lamp(twins_apart(5.0), 1)
  expect lamp.spoon(Spoonful { at: point(64.0, 90.0), shade: :rose }) == :no_room
  expect lamp.tree.origins.is_empty() and lamp.tank.wax_count() == 0
}
