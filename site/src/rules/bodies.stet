// Finds the bodies of wax. A body is all the wax that's joined side to side, whichever blobs it
// belongs to.
import ./grid { Place }
import ./paths { are_connected, are_joined }
import ./pigments { Shade }
import ./tank { Cell, Cells, Wax }

const no_body = -1

// `numbers` says which body each place of wax is in, and `starts` has one place of each body.
pub data Bodies { numbers: List<Int>, starts: List<Place> }

pub fn find(cells: Cells) -> Bodies {
  claim has_whole_bodies(cells, result.numbers)
    and has_true_starts(cells, result.numbers, result.starts)
  claim every at: Place {
    if cells[at].is_wax() { is_in_body(cells, result.starts, at, result.numbers[at]) }
  }

  var numbers = List.filled(grid.area, no_body), starts = List<Place>()
  for at, cell in cells {
    invariant every a: Place {
      if numbers[a] == no_body {
        a >= at or not cells[a].is_wax()
      } else {
        is_in_body(cells, starts, a, numbers[a])
      }
    }

    if cell.is_wax() and numbers[at] == no_body {
      flood(cells, edit numbers, at, starts.size)
      starts.push(at)
    }
  }

  Bodies { numbers, starts }
}

// Gives a number to all the wax that can be reached from `start`.
fn flood(cells: Cells, edit numbers: List<Int>, start: Place, number: Size) {
  proved require has_whole_bodies(cells, numbers) and numbers[start] == no_body
  proved require cells[start].is_wax()
  claim has_whole_bodies(cells, numbers) and only_adds(cells, numbers, old numbers, start, number)

  proof paths.starts(cells, start)
  var waiting: List<Place> = [start]
  numbers[start] = number
  while waiting.pop() is some(at) {
    invariant only_adds(cells, numbers, old numbers, start, number)
    invariant every a in waiting { cells[a].is_wax() and are_connected(cells, start, a) }

    // Each place that this flood has numbered is waiting, or has passed its number on.
    invariant every a: Place {
      numbers[a] == (old numbers)[a] or waiting.has(a) or has_spread(cells, numbers, a, 4)
    }

    for side in 0..4 {
      invariant only_adds(cells, numbers, old numbers, start, number)
      invariant every a in waiting { cells[a].is_wax() and are_connected(cells, start, a) }
      invariant every a: Place {
        numbers[a] == (old numbers)[a]
          or waiting.has(a)
          or has_spread(cells, numbers, a, if a == at { side } else { 4 })
      }

      near = grid.neighbor(at, side)
      if numbers[near] == no_body and cells[near].is_wax() {
        proof if near != at { paths.extends(cells, start, at, near) }
        numbers[near] = number
        waiting.push(near)
      }
    }
  }
}

// A sketch of some wax, for finding its bodies.
pub fn sketch_of(places: [Place]) -> Cells {
  var cells = List.filled(grid.area, Cell.liquid)
  for at in places { cells[at] = :wax(Wax { dye: Shade.rose.dye, blob: 0 }) }
  cells
}

// Two places of wax have the same number just when they're connected.
pub proof fn tells_apart(cells: Cells, found: Bodies, a: Place, b: Place) {
  require has_whole_bodies(cells, found.numbers)
  require is_in_body(cells, found.starts, a, found.numbers[a])
  require is_in_body(cells, found.starts, b, found.numbers[b])
  claim (found.numbers[a] == found.numbers[b]) == are_connected(cells, a, b)

  if found.numbers[a] == found.numbers[b] {
    paths.meet(cells, found.starts[found.numbers[a]], a, b)
  }

  if are_connected(cells, a, b) { paths.stays_in_body(cells, found.numbers, a, b) }
}

// Whether each start is wax of its own body.
pub spec fn has_true_starts(cells: Cells, numbers: [Int], starts: [Place]) -> Bool {
  numbers.size == grid.area
    and every number, start in starts { cells[start].is_wax() and numbers[start] == number }
}

// Whether a place is connected to the start of the body with this number.
pub spec fn is_in_body(cells: Cells, starts: [Place], at: Place, number: Int) -> Bool {
  0 <= number < starts.size and are_connected(cells, starts[number], at)
}

// Whether wax that's joined always has the same number.
pub spec fn has_whole_bodies(cells: Cells, numbers: [Int]) -> Bool {
  numbers.size == grid.area and every a: Place {
    every b: Place {
      if are_joined(cells, a, b) { numbers[a] == numbers[b] }
    }
  }
}

// Whether the only change is that `start`, and places that are connected to it, have this number.
spec fn only_adds(cells: Cells, numbers: [Int], before: [Int], start: Place, number: Int) -> Bool {
  numbers.size == grid.area and numbers[start] == number and every a: Place {
    numbers[a] == before[a]
      or (before[a] == no_body and numbers[a] == number and are_connected(cells, start, a))
  }
}

// Whether the wax that's joined to a place on its first few sides has been numbered.
spec fn has_spread(cells: Cells, numbers: [Int], at: Place, sides: Int) -> Bool {
  every side in 0..4 {
    near = grid.neighbor(at, side)
    side >= sides or numbers[near] != no_body or not cells[near].is_wax()
  }
}
