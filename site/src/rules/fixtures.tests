// Small tanks and lamps for the other tests to share, and ways to measure their wax.
import ./designs { Design }
import ./grid { Place, Point, point }
import ./lamp { Lamp, Spoonful }
import ./outline { Outline }
import ./pigments { Pigment, Shade }
import ./tank { BlobId, Tank, Wax }

// A box of liquid, from column 10 up to 70 and from row 10 up to 70.
pub fn box_of_liquid() -> Tank {
  var box = Tank()
  for at in rectangle(10, 10, 70, 70) { box.clear(at) }
  box
}

pub fn rectangle(left: Int, top: Int, right: Int, bottom: Int) -> List<Place> {
  var places = List<Place>()
  for y in top..bottom {
    for x in left..right { places.push(grid.place(x, y)) }
  }

  places
}

pub fn fill(edit box: Tank, places: [Place], shade: Shade = :rose, blob: BlobId = 0) {
  for at in places { _ = box.pour(at, Wax { dye: shade.dye, blob }) }
}

pub fn wax_places(box: Tank) -> List<Place> {
  rectangle(0, 0, grid.width, grid.height).filter(at => box.cells[at].is_wax())
}

pub fn middle_of(places: [Place]) -> Point {
  var sum = grid.point(0.0, 0.0)
  for at in places { sum += grid.center(at) }
  sum / F64(places.size)
}

// How much of the pigment at these places is of one kind, in percent.
pub fn percent_of(box: Tank, places: [Place], pigment: Pigment) -> Int {
  100 * places.sum(at => box.cells[at].grains(pigment)) / (places.size * pigments.grains_per_cell)
}

// How many cells are just this color.
pub fn cells_of(lamp: Lamp, shade: Shade) -> Int {
  lamp.tank.cells.count(cell => cell is :wax(wax) and wax.dye == shade.dye)
}

// Blobs 0 and 1 are spoonfuls that don't touch.
pub fn pair() -> Lamp {
  var lamp = Design.empty.build(1)
  for x in [50.0, 78.0] {
    _ = lamp.spoon(Spoonful { at: point(x, 100.0), shade: :rose })
  }

  lamp
}

// Two vessels, each of which is this far from the axis.
pub fn twins_apart(distance: F64) -> Outline {
  x = 64.0 + distance
  Outline(
    [point(x, 50.0), point(100.0, 50.0), point(100.0, 130.0), point(x, 130.0), point(x, 55.0)],
    true,
  )
}
