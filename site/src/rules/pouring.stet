// Puts a spoonful in the tank and in the family tree.
import ./bodies { Bodies, sketch_of }
import ./family { Family }
import ./grid { Place, Point }
import ./paths { has_whole_blobs }
import ./pigments { Shade }
import ./tank { Tank, Wax, has_blob, only_adds_blobs }

// Glass or wax may divide a spoonful, and then each piece enters the tree as a spoonful of its own.
pub fn pour_pieces(
  edit vessel: Tank,
  edit tree: Family,
  places: [Place],
  shade: Shade,
  spoon: Point,
) {
  proved require tree.accounts_for(vessel) and has_whole_blobs(vessel.cells)
  claim tree.accounts_for(vessel) and has_whole_blobs(vessel.cells)
  claim tree.grew_from(old tree) and tree.splits == old tree.splits
  claim every blob in old tree.origins.size..tree.origins.size {
    tree.origins[blob] is :spoon(_, _) and has_blob(vessel, blob)
  }

  claim only_adds_blobs(vessel, old vessel, old tree.origins.size)

  sketch = sketch_of(places)
  found = bodies.find(sketch)
  first = tree.origins.size
  for piece in 0..found.starts.size {
    invariant tree.origins.size == first + piece
    invariant every blob in first..first + piece { tree.origins[blob] is :spoon(_, _) }

    _ = tree.record_spoonful(shade, column_of(found, piece, spoon))
  }

  for at in 0..grid.area {
    invariant every place: Place {
      if place < at and sketch[place].is_wax() {
        (old vessel).cells[place] is :liquid
          and vessel.cells[place].blob() == first + found.numbers[place]
      } else {
        vessel.cells[place] == (old vessel).cells[place]
      }
    }

    if not sketch[at].is_wax() { continue }

    is_poured = vessel.pour(at, Wax { dye: shade.dye, blob: first + found.numbers[at] })
    if not is_poured { panic("the place is liquid, and the jars have enough") }
  }

  prove every blob in first..tree.origins.size { has_blob(vessel, blob) } by {
    prove vessel.cells[found.starts[blob - first]].blob() == blob
  }

  // A new blob is connected through the start of its piece, and an old one as it was.
  prove paths.keeps_joins(vessel.cells, sketch)
    and paths.keeps_joins(vessel.cells, old vessel.cells)
  prove every a: Place {
    every b: Place {
      if vessel.cells[a].is_wax() and vessel.cells[a].blob() == vessel.cells[b].blob() {
        paths.are_connected(vessel.cells, a, b)
      }
    }
  } by {
    if sketch[a].is_wax() {
      paths.meet(sketch, found.starts[found.numbers[a]], a, b)
      paths.lasts(vessel.cells, sketch, a, b)
    }
  }
}

// A whole spoonful is recorded at the spoon's column, and a piece of one at its own middle.
fn column_of(found: Bodies, piece: Int, spoon: Point) -> Int {
  if found.starts.size == 1 { return spoon.x.to_int_clamped(0, grid.width) }

  own = grid.places_where(at => found.numbers[at] == piece)
  (own.sum(at => grid.center(at).x) / F64(own.size)).to_int_clamped(0, grid.width)
}
