// The family tree, which says where every blob that there has ever been came from. A split or a
// merger ends the blobs that go into it, and makes new ones.
import ./grid { Place }
import ./paths { has_whole_blobs }
import ./pigments { Shade }
import ./tank { BlobId, Tank, has_blob, has_the_same_sizes, size_of }

pub type Origin =
  | spoon(shade: Shade, column: Int)
  | split(parent: BlobId)
  | merger(first: BlobId, second: BlobId)

pub spec fn Origin.has_parent(self, blob: BlobId) -> Bool {
  self == :split(blob) or (self is :merger(first, second) and (blob == first or blob == second))
}

pub fn Origin.parents(self) -> List<BlobId> {
  claim every blob: BlobId { result.has(blob) == @has_parent(blob) }

  match self {
    :spoon(_, _) => []
    :split(parent) => [parent]
    :merger(first, second) => [first, second]
  }
}

// A blob's id is its index in `origins`. Only the three `record` methods below can add to the tree.
pub type Family {
  pub readonly origins: List<Origin> = [],
  pub readonly splits: Int = 0,
  pub readonly mergers: Int = 0,
}
  claim @mergers == @origins.count(origin => origin is :merger(_, _))
  claim @splits == splits_in(@origins)
  // Parents come before their children, and a merger has two different ones.
  claim every child, origin in @origins {
    match origin {
      :spoon(_, _) => true
      :split(parent) => 0 <= parent < child
      :merger(first, second) => 0 <= first < child and 0 <= second < child and first != second
    }
  }
  // A blob ends only once, so two blobs share a parent only if they're pieces of one split.
  claim every later in 0..@origins.size {
    every earlier in 0..later {
      every parent: BlobId {
        if @origins[earlier].has_parent(parent) and @origins[later].has_parent(parent) {
          @origins[later] == :split(parent) and @origins[later - 1] == :split(parent)
        }
      }
    }
  }
  // A split makes at least two blobs.
  claim every child, origin in @origins {
    if origin is :split(_) {
      @origins.get(child - 1) == origin or @origins.get(child + 1) == origin
    }
  }
  // What has been recorded never changes.
  claim every method { @grew_from(old self) }

// The number of blobs that have split, however many pieces each made.
spec fn splits_in(origins: [Origin]) -> Int {
  range_list(0, origins.size).count(blob => has_split(origins, blob))
}

spec fn has_split(origins: [Origin], blob: Int) -> Bool {
  any origin in origins { origin is :split(parent) and parent == blob }
}

pub fn Family.new() -> Family { Family {} }

// A tree that was put away, unless it breaks one of the rules above.
pub fn Family.restore(take origins: List<Origin>) -> Family? {
  claim if result is some(tree) { tree.origins == origins }

  var has_ended = List.filled(origins.size, false), splits = 0
  for child, origin in origins {
    invariant has_ended.size == origins.size and splits == splits_in(origins[..child])
    invariant every blob in 0..origins.size {
      has_ended[blob] == any earlier in 0..child { origins[earlier].has_parent(blob) }
    }

    invariant every later in 0..child { fits_in(origins, later) }

    match origin {
      :spoon(_, _) => {}
      // The later pieces of a split were vouched for with the first.
      :split(_) if origins.get(child - 1) == origin => {}
      :split(parent) => {
        if not (0 <= parent < child) or has_ended[parent] { return none }
        if origins.get(child + 1) != origin { return none }
        has_ended[parent] = true
        splits += 1
      }
      :merger(first, second) => {
        if not (0 <= first < child and 0 <= second < child) or first == second { return none }
        if has_ended[first] or has_ended[second] { return none }
        has_ended[first] = true
        has_ended[second] = true
      }
    }

    spec is_new_split = origin is :split(_) and origins.get(child - 1) != origin
    proof splits_add_up(
      origins[..child],
      origins[..child + 1],
      if origin is :split(parent) and is_new_split { some(parent) } else { none },
    )
  }

  Family { splits, mergers: origins.count(origin => origin is :merger(_, _)), origins }
}

// Whether one blob of a tree keeps the tree's rules.
spec fn fits_in(origins: [Origin], child: Int) -> Bool {
  require 0 <= child < origins.size

  origin = origins[child]
  (every parent: BlobId {
    if origin.has_parent(parent) {
      0 <= parent < child and every earlier in 0..child {
        if origins[earlier].has_parent(parent) {
          origin == :split(parent) and origins[child - 1] == :split(parent)
        }
      }
    }
  })
    and (if origin is :merger(first, second) { first != second })
    and (if origin is :split(_) {
      origins.get(child - 1) == origin or origins.get(child + 1) == origin
    })
}

// Whether all the wax belongs to blobs that haven't ended.
pub fn Family.owns_all_wax(self, tank: Tank) -> Bool {
  claim result == @accounts_for(tank)

  var is_living = List.filled(@origins.size, true)
  for child, origin in @origins {
    invariant is_living.size == @origins.size and every blob in 0..@origins.size {
      is_living[blob] == every earlier in 0..child { not @origins[earlier].has_parent(blob) }
    }

    if origin is :split(parent) { is_living[parent] = false }
    if origin is :merger(first, second) {
      is_living[first] = false
      is_living[second] = false
    }
  }

  tank.cells.all(cell => cell.blob() is not some(blob) or is_living.get(blob) == true)
}

pub spec fn Family.grew_from(self, earlier: Family) -> Bool {
  earlier.origins.is_prefix_of(@origins)
}

// Whether a blob is in the tree, and hasn't split or merged.
pub spec fn Family.is_alive(self, blob: BlobId) -> Bool {
  0 <= blob < @origins.size and every origin in @origins { not origin.has_parent(blob) }
}

// Whether a blob is this ancestor, or descends from it by way of only blobs from `first` on.
pub spec fn Family.descends(self, blob: BlobId, ancestor: BlobId, first: Size) -> Bool {
  decreases max(blob, 0)
  claim if result { ancestor <= blob }

  if blob == ancestor { return true }
  if not (first <= blob < @origins.size) { return false }

  match @origins[blob] {
    :spoon(_, _) => false
    :split(parent) => @descends(parent, ancestor, first)
    :merger(one, other) => @descends(one, ancestor, first) or @descends(other, ancestor, first)
  }
}

// Whether all the wax belongs to blobs that haven't ended.
pub spec fn Family.accounts_for(self, tank: Tank) -> Bool {
  every at: Place {
    if tank.cells[at].blob() is some(blob) { @is_alive(blob) }
  }
}

// Whether each blob from this one on has wax, unless it has split or merged.
pub spec fn Family.has_no_ghosts(self, tank: Tank, first: BlobId) -> Bool {
  every blob in first..@origins.size {
    if @is_alive(blob) { has_blob(tank, blob) }
  }
}

// Whether the pieces of each split from `first` on are still apart, so that no blob with wax
// descends from two of them.
pub spec fn Family.has_no_false_splits(self, tank: Tank, first: Size) -> Bool {
  every at: Place {
    every one in first..@origins.size {
      every other in first..one {
        if tank.cells[at].blob() is some(blob) and @are_siblings(one, other) {
          not (@descends(blob, one, 0) and @descends(blob, other, 0))
        }
      }
    }
  }
}

// Whether two blobs are pieces of one split.
pub spec fn Family.are_siblings(self, one: BlobId, other: BlobId) -> Bool {
  one != other
    and @origins.get(one) is some(:split(parent))
    and @origins.get(other) == :split(parent)
}

pub proof fn still_accounts_for(tree: Family, now: Tank, was: Tank) {
  require tree.accounts_for(was), has_the_same_sizes(now, was)
  claim tree.accounts_for(now)

  prove every at: Place {
    if now.cells[at].blob() is some(blob) { tree.is_alive(blob) }
  } by {
    if now.cells[at].blob() is some(blob) { prove size_of(now, blob) > 0 }
  }
}

// Whether two places share a side, and hold the wax of two different blobs.
pub spec fn is_contact(tank: Tank, a: Place, b: Place) -> Bool {
  grid.are_neighbors(a, b)
    and tank.cells[a].is_wax()
    and tank.cells[b].is_wax()
    and tank.cells[a].blob() != tank.cells[b].blob()
}

pub fn Family.record_merger(edit self, tank: Tank, a: Place, b: Place) -> BlobId {
  // Every caller has to prove that two separate blobs really touch, and that each lies in one body.
  proved require is_contact(tank, a, b) and has_whole_blobs(tank.cells) and @accounts_for(tank)
  claim @origins[..result] == old @origins and @origins.size == result + 1
  claim @origins[result] is :merger(one, other)
    and tank.cells[a].blob() == one
    and tank.cells[b].blob() == other

  (some(first), some(second)) =
    (tank.cells[a].blob(), tank.cells[b].blob()) else panic("a contact is between wax")
  @origins.push(:merger(first, second))
  proof splits_add_up(old @origins, @origins, none)
  @mergers += 1
  @origins.size - 1
}

// Returns the id of the first piece, and the others follow it.
pub fn Family.record_split(edit self, parent: BlobId, pieces: Size) -> BlobId {
  require pieces >= 2
  proved require @is_alive(parent)
  claim @mergers == old @mergers and @origins[..result] == old @origins
  claim @origins.size == result + pieces
  claim every child in result..@origins.size { @origins[child] == :split(parent) }

  first = @origins.size
  @origins.append(List.filled(pieces, Origin.split(parent)))
  proof splits_add_up(old @origins, @origins, parent)
  @splits += 1
  first
}

pub fn Family.record_spoonful(edit self, shade: Shade, column: Int) -> BlobId {
  claim @origins == old @origins + [Origin.spoon(shade, column)] and result == old @origins.size

  @origins.push(:spoon(shade, column))
  proof splits_add_up(old @origins, @origins, none)
  @origins.size - 1
}

// How the count of splits changes when a tree grows, if `parent` is the only blob to split.
proof fn splits_add_up(was: [Origin], now: [Origin], parent: BlobId?) {
  require was.size <= now.size
  require every origin in was {
    if origin is :split(blob) { blob < was.size }
  }

  require if parent is some(blob) { 0 <= blob < was.size and not has_split(was, blob) }
  require every blob in 0..now.size {
    has_split(now, blob) == (has_split(was, blob) or (parent is some(split) and split == blob))
  }

  claim splits_in(now) == splits_in(was) + Int(parent is not none)

  // The old blobs and the new are counted apart, and none of the new has split.
  range_list_join(0, was.size, now.size)
  count_range(range_list(was.size, now.size), blob => has_split(now, blob))
  if parent is some(split) {
    count_differs_at(
      range_list(0, was.size),
      split,
      blob => has_split(now, blob),
      blob => has_split(was, blob),
    )
  }
}
