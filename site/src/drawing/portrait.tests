import ../cases { evening }
import ../rules/designs { Design }
import ../rules/grid { Place }

// The cells that a path covers, in order.
fn places_in(path: Str) -> List<Place> {
  var places = List<Place>()
  for run in path.split('M').list()[1..] {
    [x, y, length, ..] = run
        .replace("h", " ")
        .replace("v", " ")
        .words()
        .list()
        .filter_map(word => word.to_int())
      else panic("a run has a place and a length")
    for column in x..x + length { places.push(grid.place(column, y)) }
  }

  places
}

test "a portrait has just its lamp's glass and wax, each cell once" {
  var lamp = each(Design.all).build(1)
  for _ in 0..40 { lamp.tick() }
  seen = Portrait(lamp)
  expect places_in(seen.liquid) == grid.places_where(at => lamp.tank.cells[at] is not :glass)
  expect seen.wax.flat_map(patch => places_in(patch.path)).sorted()
    == grid.places_where(at => lamp.tank.cells[at].is_wax())
}

test "the wax in a portrait has its own colors" {
  [rose, gold, azure] = Portrait(evening().lamp).wax
      .sorted_by(patch => places_in(patch.path).map(grid.column).min() else 0)
    else panic("it has three")
  expect [rose, gold, azure].map(patch => places_in(patch.path).size) == [156, 28, 156]
  expect rose.color[0] > rose.color[2] > rose.color[1]
  expect gold.color[0] > gold.color[1] > gold.color[2]
  expect azure.color[2] > azure.color[1] > azure.color[0]
}
