// What it means for wax to be connected. Only claims and proofs use this.
import ./family { is_contact }
import ./grid { Place, are_neighbors }
import ./tank { Tank }

pub spec fn are_joined(tank: Tank, a: Place, b: Place) -> Bool {
  are_neighbors(a, b) and tank.cells[a].is_wax() and tank.cells[b].is_wax()
}

spec data Path { places: List<Place> }

spec fn Path.leads(self, tank: Tank, from: Place, to: Place) -> Bool {
  @places.size > 0
    and @places[0] == from
    and @places[@places.size - 1] == to
    and every index in 1..@places.size { are_joined(tank, @places[index - 1], @places[index]) }
}

// Whether a path of wax leads from one place to another, from neighbor to neighbor.
pub spec fn are_connected(tank: Tank, from: Place, to: Place) -> Bool {
  opaque
  any path: Path { path.leads(tank, from, to) }
}

// Whether each blob is one connected piece.
pub spec fn has_whole_blobs(tank: Tank) -> Bool {
  every a: Place {
    every b: Place {
      if tank.cells[a].is_wax() and tank.cells[a].blob() == tank.cells[b].blob() {
        are_connected(tank, a, b)
      }
    }
  }
}

proof fn by_path(tank: Tank, from: Place, to: Place, path: Path) {
  require path.leads(tank, from, to)
  claim are_connected(tank, from, to)
}

pub proof fn starts(tank: Tank, at: Place) {
  claim are_connected(tank, at, at)

  by_path(tank, at, at, Path { places: [at] })
}

pub proof fn extends(tank: Tank, from: Place, to: Place, next: Place) {
  require are_connected(tank, from, to), are_joined(tank, to, next)
  claim are_connected(tank, from, next)

  prove every path: Path {
    if path.leads(tank, from, to) { are_connected(tank, from, next) }
  } by {
    by_path(tank, from, next, Path { places: path.places + [next] })
  }
}

// Two places that are connected to a third are connected to each other.
pub proof fn meet(tank: Tank, start: Place, a: Place, b: Place) {
  require are_connected(tank, start, a), are_connected(tank, start, b)
  claim are_connected(tank, a, b)

  starts(tank, a)

  // Go back along the path to `a`,
  prove every path: Path {
    if path.leads(tank, start, a) { are_connected(tank, a, start) }
  } by {
    runs_both_ways(tank, a, path, path.places.size - 1)
  }

  // and then out along the path to `b`.
  prove every path: Path {
    if path.leads(tank, start, b) { are_connected(tank, a, b) }
  } by {
    // That path begins at `start`, which `a` is now connected to.
    runs_both_ways(tank, a, path, path.places.size - 1)
  }
}

// Whatever is connected to one place on a path is connected to its first, and the reverse.
proof fn runs_both_ways(tank: Tank, from: Place, path: Path, steps: Int) {
  require 0 <= steps < path.places.size
  require every index in 1..path.places.size {
    are_joined(tank, path.places[index - 1], path.places[index])
  }

  claim are_connected(tank, from, path.places[0]) == are_connected(tank, from, path.places[steps])

  if steps > 0 {
    (one, next) = (path.places[steps - 1], path.places[steps])
    runs_both_ways(tank, from, path, steps - 1)

    // The last step can be taken either way.
    if are_connected(tank, from, one) { extends(tank, from, one, next) }
    if are_connected(tank, from, next) { extends(tank, from, next, one) }
  }
}

// Where no blobs touch, a path stays in one blob. So it's still there if that blob's wax is.
pub proof fn stays_in_blob(was: Tank, now: Tank, from: Place, to: Place) {
  require are_connected(was, from, to)
  require every a: Place {
    every b: Place { not is_contact(was, a, b) }
  }

  require every at: Place {
    if was.cells[at].is_wax() and was.cells[at].blob() == was.cells[from].blob() {
      now.cells[at].is_wax()
    }
  }

  claim was.cells[to].blob() == was.cells[from].blob() and are_connected(now, from, to)

  prove every path: Path {
    if path.leads(was, from, to) {
      was.cells[to].blob() == was.cells[from].blob() and are_connected(now, from, to)
    }
  } by {
    prove every index in 0..path.places.size {
      was.cells[path.places[index]].blob() == was.cells[from].blob()
    }

    by_path(now, from, to, path)
  }
}
