import ../rules/designs { Design }
import ../rules/fixtures { middle_of }
import ../rules/grid { point }
import ../rules/lamp { Lamp }
import ../rules/outline { Outline }

test "whatever its shape, a vessel has brass on the bench to both sides of its middle" (
  corners: [(u8, u8); 6],
  is_mirrored: Bool,
) {
  set_time_limit(5m)
  stroke = corners.map(((x, y)) => point(F64(x % 128), F64(y % 168)))
  vessel = Lamp(Outline(stroke, is_mirrored), 1).tank
  inside = grid.places_where(at => vessel.cells[at] is not :glass)

  // A lamp refuses a smaller vessel.
  if inside.size < 600 { return }

  middle = F32(middle_of(inside).x)
  feet = fittings(vessel).filter(fitting => fitting.end == bench_y)
  expect feet.any(foot => foot.x - foot.radius_at(1) < middle - 1)
  expect feet.any(foot => foot.x + foot.radius_at(1) > middle + 1)

  // Each foot has some of the vessel over it, and leaves no gap below that.
  floors = floors_of(vessel)
  for foot in feet {
    above = inside
      .map(at => grid.center(at).to_f32())
      .filter(at => abs(at.x - foot.x) <= foot.radius - lip)
    expect not above.is_empty()
    for x in Set.of(above.map(at => at.x.to_int_clamped(0, grid.width))) {
      lowest = above.last_where(at => at.x == F32(x) + 0.5) else panic("the column has vessel")
      expect foot.joint - foot.rise_at(floors, lowest.x) <= lowest.y
    }
  }
}

test "the designs have one foot each, as wide as their floors" {
  feet = Design.all.flat_map(design => fittings(design.build(1).tank).filter(it => it.is_foot()))
  expect feet.map(foot => (foot.x, foot.joint, foot.radius))
    == [(64, 157.5, 38), (64, 157.5, 39), (64, 149.5, 40), (64, 157.5, 38), (64, 157.5, 40)]
}
