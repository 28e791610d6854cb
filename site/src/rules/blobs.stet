// What can be said of each blob as a whole.
import ./grid { Point }
import ./pigments { Mix }
import ./tank { BlobId, Tank }
import ./warmth { Warmth }

// `middle` and `degrees` are means over the blob's cells, and `mix` is their total.
pub data Blob {
  id: BlobId,
  cells: Int = 0,
  middle: Point = grid.point(0.0, 0.0),
  degrees: F64 = 0.0,
  mix: Mix = Mix {},
}

pub fn measure(tank: Tank, warmth: Warmth) -> List<Blob> {
  var found = Map<BlobId, Blob>()
  for at, cell in tank.cells {
    :wax(wax) = cell else continue
    edit blob = found.get_or_insert(wax.blob, Blob { id: wax.blob })
    blob.cells += 1
    blob.middle += grid.center(at)
    blob.degrees += warmth.degrees[at]
    blob.mix = blob.mix.plus(wax.dye)
  }

  found.map((_, sum) => Blob {
    ..sum,
    middle: sum.middle / F64(sum.cells),
    degrees: sum.degrees / F64(sum.cells),
  })
}
