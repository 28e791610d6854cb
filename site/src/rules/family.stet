// The family tree, which says where every blob that there has ever been came from. A split or a
// merger ends the blobs that go into it, and makes new ones.
import ./grid { Place }
import ./pigments { Shade }
import ./tank { BlobId, Tank }

pub type Origin =
  | spoon(shade: Shade, column: Int)
  | split(parent: BlobId)
  | merger(first: BlobId, second: BlobId)

pub fn Origin.parents(self) -> List<BlobId> {
  match self {
    :spoon(_, _) => []
    :split(parent) => [parent]
    :merger(first, second) => [first, second]
  }
}

// A blob's id is its index in `origins`. Only the three methods below can add to the tree.
pub type Family {
  pub readonly origins: List<Origin> = [],
  pub readonly splits: Int = 0,
  pub readonly mergers: Int = 0,
}
  claim @mergers == @origins.count(origin => origin is :merger(_, _))

pub fn Family.new() -> Family { Family {} }

// Whether two places share a side, and hold the wax of two different blobs.
pub spec fn is_contact(tank: Tank, a: Place, b: Place) -> Bool {
  grid.are_neighbors(a, b)
    and tank.cells[a].is_wax()
    and tank.cells[b].is_wax()
    and tank.cells[a].blob() != tank.cells[b].blob()
}

pub fn Family.record_merger(edit self, tank: Tank, a: Place, b: Place) -> BlobId {
  // Every caller has to prove that two separate blobs really touch.
  proved require is_contact(tank, a, b)
  claim @origins[..result] == old @origins and @origins.size == result + 1
  claim @origins[result] is :merger(one, other)
    and tank.cells[a].blob() == one
    and tank.cells[b].blob() == other

  (some(first), some(second)) =
    (tank.cells[a].blob(), tank.cells[b].blob()) else panic("a contact is between wax")
  @origins.push(:merger(first, second))
  @mergers += 1
  @origins.size - 1
}

// Returns the id of the first piece, and the others follow it.
pub fn Family.record_split(edit self, parent: BlobId, pieces: Size) -> BlobId {
  require pieces >= 2
  claim @mergers == old @mergers and @origins[..result] == old @origins

  first = @origins.size
  @origins.append(List.filled(pieces, Origin.split(parent)))
  @splits += 1
  first
}

pub fn Family.record_spoonful(edit self, shade: Shade, column: Int) -> BlobId {
  claim @origins == old @origins + [Origin.spoon(shade, column)]

  @origins.push(:spoon(shade, column))
  @origins.size - 1
}
