// The shape of a vessel, which is made from one stroke of the pointer.
import bytes { Bytes }
import ./grid { Place, Point, point }

pub const axis = F64(grid.width) / 2.0

// A stroke is kept inside this rectangle, which leaves the grid its margin.
pub const top_left = point(F64(grid.margin), F64(grid.margin))
pub const bottom_right = point(F64(grid.width), F64(grid.height)) - top_left

const corner_count = 120

// A stroke needs to come only this near to its start to close a loop.
const loop_gap = 12.0

// In the mirror, a stroke is also a loop if it goes farther than this past the axis on both sides.
const loop_reach = 12.0

// A closed polygon. If it's mirrored, only the part to the right of the axis counts, and the left
// is its reflection.
pub type Outline { pub readonly corners: List<Point>, pub readonly is_mirrored: Bool }
pub Outline is Bytes

// Closes a stroke and smooths it, as a glassblower would.
pub fn Outline.new(stroke: [Point], is_mirrored: Bool) -> Outline {
  require stroke.size > 0

  var path = stroke.map(keep_in_bounds)
  if is_mirrored { path = right_half(path) }
  Outline { corners: smoothed(smoothed(smoothed(evenly_spaced(path)))), is_mirrored }
}

// For an outline that has been read back. Rounding can give a stroke one corner to spare.
pub fn Outline.could_be_drawn(self) -> Bool {
  @corners.size <= corner_count + 1 and @corners.all(at => grid.place_at(at) is not none)
}

pub fn keep_in_bounds(at: Point) -> Point {
  point(at.x.clamp(top_left.x, bottom_right.x), at.y.clamp(top_left.y, bottom_right.y))
}

pub fn reflected(at: Point) -> Point { point(2.0 * axis - at.x, at.y) }

// An open stroke gets a level lid and floor. They run past the axis, so that smoothing their ends
// leaves no notch there.
fn right_half(stroke: [Point]) -> List<Point> {
  is_on_left = stroke.sum(at => at.x - axis) < 0.0
  path = stroke.map(at => if is_on_left { reflected(at) } else { at })
  if is_loop(path) or reaches_both_sides(path) { return path }

  path + [point(axis - 15.0, path[path.size - 1].y), point(axis - 15.0, path[0].y)]
}

// Whether a stroke comes back to its start, and either stops there or runs on over its own track.
fn is_loop(path: [Point]) -> Bool {
  (first, last) = (path[0], path[path.size - 1])
  leaves_start = path.find_where(at => not are_near(at, first)) else return true
  passes_end = path.find_where(at => are_near(at, last)) else panic("the end is near itself")
  path[max(leaves_start, passes_end)..].any(at => are_near(at, first))
}

fn reaches_both_sides(path: [Point]) -> Bool {
  path.any(at => at.x < axis - loop_reach) and path.any(at => at.x > axis + loop_reach)
}

fn are_near(a: Point, b: Point) -> Bool { (a - b).length() < loop_gap }

fn evenly_spaced(path: [Point]) -> List<Point> {
  sides = List.filled_by(path.size, index => (path[index], path[(index + 1) % path.size]))
  spacing = max(sides.sum(((from, to)) => (to - from).length()) / F64(corner_count), 0.5)
  var corners = List<Point>(), along = 0.0
  for (from, to) in sides {
    length = (to - from).length()
    while along < length {
      corners.push(from.mix(to, along / length))
      along += spacing
    }

    along -= length
  }

  corners
}

fn smoothed(corners: [Point]) -> List<Point> {
  count = corners.size
  List.filled_by(
    count,
    index => (corners[index] + corners[(index + 1) % count] + corners[(index + 2) % count]) / 3.0,
  )
}

pub fn Outline.holds(self, place: Place) -> Bool {
  claim if result { not grid.is_in_margin(place) }

  if grid.is_in_margin(place) { return false }

  at = grid.center(place)
  @goes_round(if @is_mirrored and at.x < axis { reflected(at) } else { at })
}

// Whether the polygon winds round a point, however many times. If it does, its sides to the right
// of the point run down and up in different numbers.
pub fn Outline.goes_round(self, at: Point) -> Bool {
  var turns = 0
  for index, from in @corners {
    to = @corners[(index + 1) % @corners.size]
    if (from.y > at.y) == (to.y > at.y) { continue }
    if at.x < from.x + (to.x - from.x) * (at.y - from.y) / (to.y - from.y) {
      turns += if to.y > from.y { 1 } else { -1 }
    }
  }

  turns != 0
}
