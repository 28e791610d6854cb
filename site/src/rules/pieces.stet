// Finds the connected pieces of wax in a tank.
import ./grid { Place }
import ./paths { are_connected, are_joined }
import ./tank { Tank }

const no_piece = -1

// `numbers` says which piece each place of wax is in, and `starts` has one place of each piece.
pub data Pieces { numbers: List<Int>, starts: List<Place> }

pub fn find(tank: Tank) -> Pieces {
  claim has_whole_pieces(tank, result.numbers)
    and has_true_starts(tank, result.numbers, result.starts)
  claim every at: Place {
    if tank.cells[at].is_wax() { is_in_piece(tank, result.starts, at, result.numbers[at]) }
  }

  var numbers = List.filled(grid.area, no_piece), starts = List<Place>()
  for at, cell in tank.cells {
    invariant every a: Place {
      if numbers[a] == no_piece {
        a >= at or not tank.cells[a].is_wax()
      } else {
        is_in_piece(tank, starts, a, numbers[a])
      }
    }

    if cell.is_wax() and numbers[at] == no_piece {
      flood(tank, edit numbers, at, starts.size)
      starts.push(at)
    }
  }

  Pieces { numbers, starts }
}

// Gives a number to all the wax that can be reached from `start`.
fn flood(tank: Tank, edit numbers: List<Int>, start: Place, number: Size) {
  proved require has_whole_pieces(tank, numbers) and numbers[start] == no_piece
  proved require tank.cells[start].is_wax()
  claim has_whole_pieces(tank, numbers) and only_adds(tank, numbers, old numbers, start, number)

  proof paths.starts(tank, start)
  var waiting: List<Place> = [start]
  numbers[start] = number
  while waiting.pop() is some(at) {
    invariant only_adds(tank, numbers, old numbers, start, number)
    invariant every a in waiting { tank.cells[a].is_wax() and are_connected(tank, start, a) }

    // Each place that this flood has numbered is waiting, or has passed its number on.
    invariant every a: Place {
      numbers[a] == (old numbers)[a] or waiting.has(a) or has_spread(tank, numbers, a, 4)
    }

    for side in 0..4 {
      invariant only_adds(tank, numbers, old numbers, start, number)
      invariant every a in waiting { tank.cells[a].is_wax() and are_connected(tank, start, a) }
      invariant every a: Place {
        numbers[a] == (old numbers)[a]
          or waiting.has(a)
          or has_spread(tank, numbers, a, if a == at { side } else { 4 })
      }

      near = grid.neighbor(at, side)
      if numbers[near] == no_piece and tank.cells[near].is_wax() {
        proof if near != at { paths.extends(tank, start, at, near) }
        numbers[near] = number
        waiting.push(near)
      }
    }
  }
}

// Whether each start is wax of its own piece.
pub spec fn has_true_starts(tank: Tank, numbers: [Int], starts: [Place]) -> Bool {
  numbers.size == grid.area
    and every number, start in starts { tank.cells[start].is_wax() and numbers[start] == number }
}

// Whether a place is connected to the start of the piece with this number.
pub spec fn is_in_piece(tank: Tank, starts: [Place], at: Place, number: Int) -> Bool {
  0 <= number < starts.size and are_connected(tank, starts[number], at)
}

// Whether wax that touches always has the same number.
pub spec fn has_whole_pieces(tank: Tank, numbers: [Int]) -> Bool {
  numbers.size == grid.area and every a: Place {
    every b: Place {
      if are_joined(tank, a, b) { numbers[a] == numbers[b] }
    }
  }
}

// Whether the only change is that `start`, and places that are connected to it, have this number.
spec fn only_adds(tank: Tank, numbers: [Int], before: [Int], start: Place, number: Int) -> Bool {
  numbers.size == grid.area and numbers[start] == number and every a: Place {
    numbers[a] == before[a]
      or (before[a] == no_piece and numbers[a] == number and are_connected(tank, start, a))
  }
}

// Whether the wax on the first few sides of a place has been numbered.
spec fn has_spread(tank: Tank, numbers: [Int], at: Place, sides: Int) -> Bool {
  every side in 0..4 {
    near = grid.neighbor(at, side)
    side >= sides or numbers[near] != no_piece or not tank.cells[near].is_wax()
  }
}
