// The grid of square cells that a lamp is made of. Places are numbered in rows, from the top left.
import vectors

pub const width = 128
pub const height = 168
pub const area = width * height

// No vessel comes this close to the grid's edge, so a cell inside one can always look around it.
pub const margin = 5

// Adding one of these to a place inside a vessel gives one of its four neighbors.
pub const steps: [Int; 4] = [1, width, -1, -width]

pub type Place = Int where 0 <= it < area

// A position that's measured in cells, with y running down.
pub type Point = vectors.Vec2<F64>

pub fn point(x: F64, y: F64) -> Point { vectors.vec2(x, y) }

pub fn place(x: Int, y: Int) -> Place { y * width + x }

pub fn column(at: Place) -> Int { at % width }

pub fn row(at: Place) -> Int { at / width }

pub fn center(at: Place) -> Point { point(F64(column(at)) + 0.5, F64(row(at)) + 0.5) }

pub fn place_at(at: Point) -> Place? {
  (x, y) = (try at.x.floor().to_int(), try at.y.floor().to_int())
  if 0 <= x < width and 0 <= y < height { place(x, y) } else { none }
}

// Neighbors share a side. Cells that meet only at a corner don't touch.
pub fn are_neighbors(a: Place, b: Place) -> Bool {
  (column(a) - column(b)).abs() + (row(a) - row(b)).abs() == 1
}

// The place to the right, below, to the left or above. At the grid's edge, it's the place itself.
pub fn neighbor(at: Place, side: Int) -> Place {
  match side {
    0 if column(at) < width - 1 => at + 1
    1 if row(at) < height - 1 => at + width
    2 if column(at) > 0 => at - 1
    3 if row(at) > 0 => at - width
    else => at
  }
}

pub fn is_in_margin(at: Place) -> Bool {
  not (margin <= column(at) < width - margin and margin <= row(at) < height - margin)
}

pub fn places_where(is_wanted: fn(Place) -> Bool) -> List<Place> {
  var places = List<Place>()
  for at in 0..area {
    if is_wanted(at) { places.push(at) }
  }

  places
}

// The places whose centers are inside a circle, which may reach beyond the grid.
pub fn disc(middle: Point, radius: F64) -> List<Place> {
  (low, high) = (middle - radius, middle + radius + 1.0)
  var places = List<Place>()
  for y in low.y.to_int_clamped(0, height)..high.y.to_int_clamped(0, height) {
    for x in low.x.to_int_clamped(0, width)..high.x.to_int_clamped(0, width) {
      if (center(place(x, y)) - middle).length() < radius { places.push(place(x, y)) }
    }
  }

  places
}

expect are_neighbors(place(3, 3), place(3, 4)) and not are_neighbors(place(3, 3), place(4, 4))
expect not are_neighbors(place(width - 1, 3), place(0, 4))
expect place_at(point(3.9, 4.0)) == place(3, 4) and place_at(point(-0.5, 4.0)) is none
expect disc(point(10.5, 10.5), 1.2).size == 5
expect disc(point(0.0, 0.0), 1.0) == [0] and disc(point(-50.0, 900.0), 5.0).is_empty()
