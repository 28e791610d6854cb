// Finds the connected pieces of wax in a tank.
import ./grid { Place, are_neighbors }
import ./tank { Tank }

const no_piece = -1

// `numbers` says which piece each place of wax is in, and `starts` has one place of each piece.
pub data Pieces { numbers: List<Int>, starts: List<Place> }

pub fn find(tank: Tank) -> Pieces {
  claim has_whole_pieces(tank, result.numbers)

  var numbers = List.filled(grid.area, no_piece), starts = List<Place>()
  for at, cell in tank.cells {
    if cell.is_wax() and numbers[at] == no_piece {
      flood(tank, edit numbers, at, starts.size)
      starts.push(at)
    }
  }

  Pieces { numbers, starts }
}

// Gives a number to all the wax that can be reached from `start`.
fn flood(tank: Tank, edit numbers: List<Int>, start: Place, number: Size) {
  proved require has_whole_pieces(tank, numbers) and numbers[start] == no_piece
  claim has_whole_pieces(tank, numbers)

  var waiting: List<Place> = [start]
  numbers[start] = number
  while waiting.pop() is some(at) {
    invariant only_adds(numbers, old numbers, number)

    // Each place that this flood has numbered is waiting, or has passed its number on.
    invariant every a: Place {
      numbers[a] == (old numbers)[a] or waiting.has(a) or has_spread(tank, numbers, a, 4)
    }

    for side in 0..4 {
      invariant only_adds(numbers, old numbers, number)
      invariant every a: Place {
        numbers[a] == (old numbers)[a]
          or waiting.has(a)
          or has_spread(tank, numbers, a, if a == at { side } else { 4 })
      }

      near = grid.neighbor(at, side)
      if numbers[near] == no_piece and tank.cells[near].is_wax() {
        numbers[near] = number
        waiting.push(near)
      }
    }
  }
}

spec fn are_joined(tank: Tank, a: Place, b: Place) -> Bool {
  are_neighbors(a, b) and tank.cells[a].is_wax() and tank.cells[b].is_wax()
}

// Whether wax that touches always has the same number.
pub spec fn has_whole_pieces(tank: Tank, numbers: [Int]) -> Bool {
  numbers.size == grid.area and every a: Place {
    every b: Place {
      if are_joined(tank, a, b) { numbers[a] == numbers[b] }
    }
  }
}

spec fn only_adds(numbers: [Int], before: [Int], number: Int) -> Bool {
  numbers.size == grid.area and every a: Place {
    numbers[a] == before[a] or (before[a] == no_piece and numbers[a] == number)
  }
}

// Whether the wax on the first few sides of a place has been numbered.
spec fn has_spread(tank: Tank, numbers: [Int], at: Place, sides: Int) -> Bool {
  every side in 0..4 {
    near = grid.neighbor(at, side)
    side >= sides or numbers[near] != no_piece or not tank.cells[near].is_wax()
  }
}
