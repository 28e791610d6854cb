// A crumb is a body of wax that's too small to be a drop. No tool leaves one.
import ./bodies { sketch_of }
import ./cohesion { smallest_drop }
import ./grid { Place }
import ./tank { Cells, Tank }

// Leaves out the places where wax would make only a crumb, as it can beyond a wall of glass.
pub fn without_crumbs(vessel: Tank, room: [Place]) -> List<Place> {
  claim every at in result { room.has(at) }

  // Wax that touches is about to merge, so it's measured together.
  crumbs = crumbs_in(sketch_of(grid.places_where(at => vessel.cells[at].is_wax()) + room))
  room.filter(at => not crumbs.has(at))
}

// The places of all the wax that's in bodies too small to be drops.
pub fn crumbs_in(cells: Cells) -> List<Place> {
  claim every at in result { cells[at].is_wax() }

  found = bodies.find(cells)
  var sizes = List.filled(found.starts.size, 0), wax = List<Place>()
  for at in 0..grid.area {
    if not cells[at].is_wax() { continue }

    sizes[found.numbers[at]] += 1
    wax.push(at)
  }

  wax.filter(at => sizes[found.numbers[at]] < smallest_drop)
}
