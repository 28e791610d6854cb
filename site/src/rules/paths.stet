// What it means for wax to be connected. Only claims and proofs use this.
import ./bodies { has_whole_bodies }
import ./grid { Place, are_neighbors }
import ./tank { Cells }

// Whether two places share a side, and both hold wax.
pub spec fn are_joined(cells: Cells, a: Place, b: Place) -> Bool {
  are_neighbors(a, b) and cells[a].is_wax() and cells[b].is_wax()
}

spec data Path { places: List<Place> }

spec fn Path.leads(self, cells: Cells, from: Place, to: Place) -> Bool {
  @places.size > 0
    and @places[0] == from
    and @places[@places.size - 1] == to
    and every index in 1..@places.size { are_joined(cells, @places[index - 1], @places[index]) }
}

// Whether a path of wax leads from one place to another, from neighbor to neighbor. It may pass
// through any blobs, so this says that they're in one body.
pub spec fn are_connected(cells: Cells, from: Place, to: Place) -> Bool {
  opaque
  any path: Path { path.leads(cells, from, to) }
}

// Whether each blob's wax lies in one body.
pub spec fn has_whole_blobs(cells: Cells) -> Bool {
  every a: Place {
    every b: Place {
      if cells[a].is_wax() and cells[a].blob() == cells[b].blob() { are_connected(cells, a, b) }
    }
  }
}

proof fn by_path(cells: Cells, from: Place, to: Place, path: Path) {
  require path.leads(cells, from, to)
  claim are_connected(cells, from, to)
}

pub proof fn starts(cells: Cells, at: Place) {
  claim are_connected(cells, at, at)

  by_path(cells, at, at, Path { places: [at] })
}

pub proof fn extends(cells: Cells, from: Place, to: Place, next: Place) {
  require are_connected(cells, from, to), are_joined(cells, to, next)
  claim are_connected(cells, from, next)

  prove every path: Path {
    if path.leads(cells, from, to) { are_connected(cells, from, next) }
  } by {
    by_path(cells, from, next, Path { places: path.places + [next] })
  }
}

// Two places that are connected to a third are connected to each other.
pub proof fn meet(cells: Cells, start: Place, a: Place, b: Place) {
  require are_connected(cells, start, a), are_connected(cells, start, b)
  claim are_connected(cells, a, b)

  starts(cells, a)

  // Go back along the path to `a`,
  prove every path: Path {
    if path.leads(cells, start, a) { are_connected(cells, a, start) }
  } by {
    runs_both_ways(cells, a, path, path.places.size - 1)
  }

  // and then out along the path to `b`.
  prove every path: Path {
    if path.leads(cells, start, b) { are_connected(cells, a, b) }
  } by {
    // That path begins at `start`, which `a` is now connected to.
    runs_both_ways(cells, a, path, path.places.size - 1)
  }
}

// Whatever is connected to one place on a path is connected to its first, and the reverse.
proof fn runs_both_ways(cells: Cells, from: Place, path: Path, steps: Int) {
  require 0 <= steps < path.places.size
  require every index in 1..path.places.size {
    are_joined(cells, path.places[index - 1], path.places[index])
  }

  claim are_connected(cells, from, path.places[0]) == are_connected(cells, from, path.places[steps])

  if steps > 0 {
    (one, next) = (path.places[steps - 1], path.places[steps])
    runs_both_ways(cells, from, path, steps - 1)

    // The last step can be taken either way.
    if are_connected(cells, from, one) { extends(cells, from, one, next) }
    if are_connected(cells, from, next) { extends(cells, from, next, one) }
  }
}

// A path stays in one body.
pub proof fn stays_in_body(cells: Cells, numbers: [Int], from: Place, to: Place) {
  require are_connected(cells, from, to), has_whole_bodies(cells, numbers)
  claim numbers[to] == numbers[from]

  prove every path: Path {
    if path.leads(cells, from, to) { numbers[to] == numbers[from] }
  } by {
    prove every index in 0..path.places.size { numbers[path.places[index]] == numbers[from] }
  }
}

// It stays in one blob too, if no two blobs touch.
pub proof fn stays_in_blob(cells: Cells, from: Place, to: Place) {
  require are_connected(cells, from, to)
  require every a: Place {
    every b: Place {
      if are_joined(cells, a, b) { cells[a].blob() == cells[b].blob() }
    }
  }

  claim cells[to].blob() == cells[from].blob()

  prove every path: Path {
    if path.leads(cells, from, to) { cells[to].blob() == cells[from].blob() }
  } by {
    prove every index in 0..path.places.size {
      cells[path.places[index]].blob() == cells[from].blob()
    }
  }
}

// Whether all the wax that was joined still is, whatever its labels are now.
pub spec fn keeps_joins(now: Cells, was: Cells) -> Bool {
  every a: Place {
    every b: Place {
      if are_joined(was, a, b) { are_joined(now, a, b) }
    }
  }
}

// A path lasts for as long as its joins do.
pub proof fn lasts(now: Cells, was: Cells, from: Place, to: Place) {
  require are_connected(was, from, to), keeps_joins(now, was)
  claim are_connected(now, from, to)
}

// Blobs stay whole if each has the cells that it had, whatever their colors are now.
pub proof fn stays_whole_in_place(now: Cells, was: Cells) {
  require has_whole_blobs(was)
  require every at: Place { now[at].blob() == was[at].blob() }
  claim has_whole_blobs(now)

  prove every a: Place {
    every b: Place {
      if now[a].is_wax() and now[a].blob() == now[b].blob() { are_connected(now, a, b) }
    }
  } by {
    lasts(now, was, a, b)
  }
}

// Two whole blobs make a whole one, if they touch at `a` and `b`.
pub proof fn stays_whole(now: Cells, was: Cells, a: Place, b: Place) {
  require has_whole_blobs(was), keeps_joins(now, was), are_joined(now, a, b)
  require every at: Place {
    if now[at].is_wax() { was[at].is_wax() }
  }

  require every one: Place {
    every other: Place {
      if now[one].blob() == now[other].blob() and was[one].blob() != was[other].blob() {
        was[one].blob() == was[a].blob() or was[one].blob() == was[b].blob()
      }
    }
  }

  claim has_whole_blobs(now)

  // Each blob is still connected within itself.
  prove every one: Place {
    every other: Place {
      if was[one].is_wax() and was[one].blob() == was[other].blob() {
        are_connected(now, one, other)
      }
    }
  }

  // The wax of both is connected to `a`, and so any of it to any other.
  prove every at: Place {
    if was[at].blob() == was[b].blob() { are_connected(now, a, at) }
  } by {
    extends(now, b, b, a)
    meet(now, b, a, at)
  }
}
