// Finds the pieces of each blob. A piece is all of one blob's wax that lies in one body, so its
// parts may be joined only by way of other blobs.
import ./bodies { Bodies }
import ./grid { Place }
import ./paths { are_connected }
import ./tank { Cells }

const no_piece = -1

// `numbers` says which piece each place of wax is in, and `starts` has the first place of each.
pub data Pieces { numbers: List<Int>, starts: List<Place> }

pub fn find(cells: Cells) -> Pieces {
  claim bodies.has_true_starts(cells, result.numbers, result.starts)
  claim every at: Place {
    if cells[at].is_wax() { 0 <= result.numbers[at] < result.starts.size }
  }

  claim every a: Place {
    every b: Place {
      if cells[a].is_wax() and cells[b].is_wax() {
        (result.numbers[a] == result.numbers[b])
          == (cells[a].blob() == cells[b].blob() and are_connected(cells, a, b))
      }
    }
  }

  found = bodies.find(cells)
  var numbers = List.filled(grid.area, no_piece), starts = List<Place>()
  for at, cell in cells {
    // Each place is numbered for the one start that has its blob and its body.
    invariant every done in 0..at {
      if cells[done].is_wax() {
        0 <= numbers[done] < starts.size and are_alike(cells, found, starts[numbers[done]], done)
      }
    }

    invariant every later in 0..starts.size {
      every earlier in 0..later { not are_alike(cells, found, starts[earlier], starts[later]) }
    }

    if not cell.is_wax() { continue }

    // The pieces that reach this row are mostly those that began last.
    known = starts.find_last_where(start => are_alike(cells, found, start, at))
    numbers[at] = known else starts.size
    if known is none { starts.push(at) }
  }

  prove every a: Place {
    every b: Place {
      if cells[a].is_wax() and cells[b].is_wax() {
        (found.numbers[a] == found.numbers[b]) == are_connected(cells, a, b)
      }
    }
  } by {
    bodies.tells_apart(cells, found, a, b)
  }

  Pieces { numbers, starts }
}

// Whether the wax at two places is in the same body, and of the same blob.
fn are_alike(cells: Cells, found: Bodies, a: Place, b: Place) -> Bool {
  found.numbers[a] == found.numbers[b] and cells[a].blob() == cells[b].blob()
}
