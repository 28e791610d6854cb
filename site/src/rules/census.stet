// Looks over the wax after it has moved, and writes what has happened to it in the family tree.
import ./family { Family, is_contact }
import ./grid { Place }
import ./paths { are_connected, has_whole_blobs }
import ./pieces
import ./tank { BlobId, Tank, has_blob, has_the_same_glass, holds_the_same }

pub fn update(edit tank: Tank, edit tree: Family) {
  proved require tree.accounts_for(tank)
  claim tree.accounts_for(tank)
  claim tree.grew_from(old tree)
  claim holds_the_same(tank, old tank) and has_the_same_glass(tank, old tank)

  // Afterward no two blobs touch. So any that do at the next census were separate until then.
  claim not has_contact(tank)

  // Each blob lies in one body, so no split is missed.
  claim has_whole_blobs(tank.cells)
  claim makes_no_ghosts(tank, tree, old tank, old tree)

  // A new blob descends from just those of the old blobs whose wax it has.
  claim has_true_ancestors(tank, tree, old tank, old tree.origins.size)

  // A blob splits only if it has come apart.
  claim if has_whole_blobs(old tank.cells) { tree.splits == old tree.splits }

  // No two pieces of one split end up in the same blob.
  claim tree.has_no_false_splits(tank, old tree.origins.size)

  // A merger is recorded if two blobs touch, and only then.
  claim (tree.mergers > old tree.mergers) == has_contact(old tank)

  // The blobs of each merger were touching already, and not only after some wax was renamed.
  claim before Family.record_merger(_, _, a, b) { is_contact(old tank, a, b) }
  claim never uses Tank.rename except [merge, split_blobs]

  // Splits come first, so that a piece which has broken free takes no part in a merger.
  split_blobs(edit tank, edit tree)
  spec divided = tank
  spec divided_tree = tree
  spec first_merger = tree.origins.size
  while find_contact(tank) is some((a, b)) {
    // A merger moves no wax, and its child descends from just the pieces whose wax it has.
    invariant has_true_ancestors(tank, tree, divided, first_merger)
    invariant tree.grew_from(divided_tree)
    invariant every id in first_merger..tree.origins.size { tree.origins[id] is :merger(_, _) }
    invariant every at: Place { tank.cells[at].is_wax() == (old tank).cells[at].is_wax() }

    // Every merger needs this, so each has to keep it for the next.
    invariant has_whole_blobs(tank.cells)
    invariant every one: Place {
      every other: Place {
        if is_contact(tank, one, other) { is_contact(old tank, one, other) }
      }
    }

    invariant if tree.mergers == old tree.mergers {
      has_contact(tank) == has_contact(old tank)
    } else {
      tree.mergers > old tree.mergers and has_contact(old tank)
    }

    spec unmerged = tank
    spec earlier = tree
    merge(edit tank, edit tree, a, b)
    proof inherits(tank, tree, unmerged, earlier, old tank, old tree.origins.size)
    proof inherits(tank, tree, unmerged, earlier, divided, first_merger)
  }

  proof pieces_stay_apart(tank, tree, divided, old tank, old tree.origins.size, first_merger)
}

// The pieces of a split are in different bodies, and a blob that has merged still lies in one.
proof fn pieces_stay_apart(
  tank: Tank,
  tree: Family,
  divided: Tank,
  start: Tank,
  first: Size,
  first_merger: Size,
) {
  require first <= first_merger <= tree.origins.size
  require every id in first_merger..tree.origins.size { tree.origins[id] is :merger(_, _) }
  require every id in first..first_merger { tree.origins[id] is :split(parent) and parent < first }
  require every at: Place {
    if divided.cells[at].blob() is some(piece) and first <= piece < first_merger {
      start.cells[at].blob() is some(parent) and tree.origins[piece] == :split(parent)
    }
  }

  require is_split_by_body(divided, start), has_true_ancestors(tank, tree, divided, first_merger)
  require has_whole_blobs(tank.cells), paths.keeps_joins(start.cells, tank.cells)
  claim tree.has_no_false_splits(tank, first)

  // No piece of a split descends from another.
  prove every blob in 0..tree.origins.size {
    every piece in first..first_merger {
      tree.descends(blob, piece, 0) == tree.descends(blob, piece, first_merger)
    }
  }

  // The wax of each blob was in one body from the start.
  prove every a: Place {
    every b: Place {
      if tank.cells[a].is_wax() and tank.cells[a].blob() == tank.cells[b].blob() {
        are_connected(start.cells, a, b)
      }
    }
  } by {
    paths.lasts(start.cells, tank.cells, a, b)
  }
}

pub spec fn has_contact(tank: Tank) -> Bool {
  any a: Place {
    any b: Place { is_contact(tank, a, b) }
  }
}

// Whether each living blob has wax, apart from any that had already lost it all.
pub spec fn makes_no_ghosts(tank: Tank, tree: Family, old_tank: Tank, old_tree: Family) -> Bool {
  every blob: BlobId {
    if tree.is_alive(blob) and (blob >= old_tree.origins.size or has_blob(old_tank, blob)) {
      has_blob(tank, blob)
    }
  }
}

// Whether each blob has wax from the blobs before `first` that it descends from, and from no
// others.
spec fn has_true_ancestors(tank: Tank, tree: Family, old_tank: Tank, first: Size) -> Bool {
  every at: Place {
    every ancestor in 0..first {
      if tank.cells[at].blob() is some(blob) {
        tree.descends(blob, ancestor, first) == any other: Place {
          tank.cells[other].blob() == blob and old_tank.cells[other].blob() == ancestor
        }
      }
    }
  }
}

pub fn find_contact(tank: Tank) -> (Place, Place)? {
  claim if result is some((a, b)) { is_contact(tank, a, b) } else { not has_contact(tank) }

  for at, cell in tank.cells {
    :wax(wax) = cell else continue
    for side in 0..2 {
      near = grid.neighbor(at, side)
      if tank.cells[near] is :wax(other) and other.blob != wax.blob { return (at, near) }
    }
  }

  none
}

// Gives all the wax of two blobs that touch to their child, and no other wax.
fn merge(edit tank: Tank, edit tree: Family, a: Place, b: Place) {
  proved require tree.accounts_for(tank) and is_contact(tank, a, b) and has_whole_blobs(tank.cells)
  claim tree.accounts_for(tank) and has_whole_blobs(tank.cells)
  claim tree.mergers == old tree.mergers + 1 and tree.splits == old tree.splits
  claim is_merger(tank, tree, old tank, old tree)
  claim makes_no_ghosts(tank, tree, old tank, old tree)
  claim tree.grew_from(old tree)
  claim holds_the_same(tank, old tank) and has_the_same_glass(tank, old tank)
  claim every place: Place {
    was = (old tank).cells[place].blob()
    is_parent = was == (old tank).cells[a].blob() or was == (old tank).cells[b].blob()
    tank.cells[place].blob() == if is_parent { old tree.origins.size } else { was }
  }

  child = tree.record_merger(tank, a, b)
  parents = tree.origins[child].parents()
  for at in 0..grid.area {
    invariant every place: Place {
      was = (old tank).cells[place].blob()
      tank.cells[place].blob()
        == if place < at and was is some(blob) and parents.has(blob) { child } else { was }
    }

    if tank.cells[at].blob() is some(blob) and parents.has(blob) { tank.rename(at, child) }
  }

  proof paths.stays_whole(tank.cells, old tank.cells, a, b)
}

// Whether the tree has grown by one merger, whose child has all of its parents' wax and no other.
spec fn is_merger(tank: Tank, tree: Family, was: Tank, earlier: Family) -> Bool {
  child = earlier.origins.size
  tree.grew_from(earlier)
    and tree.origins.size == child + 1
    and tree.origins[child] is :merger(one, other)
    and has_blob(was, one)
    and has_blob(was, other)
    and every at: Place {
      blob = was.cells[at].blob()
      tank.cells[at].blob() == if blob == one or blob == other { some(child) } else { blob }
    }
}

// A merger's child has the ancestors of both its parents, and the wax of both.
proof fn inherits(tank: Tank, tree: Family, was: Tank, earlier: Family, start: Tank, first: Size) {
  require is_merger(tank, tree, was, earlier), earlier.accounts_for(was)
  require has_true_ancestors(was, earlier, start, first), first <= earlier.origins.size
  claim has_true_ancestors(tank, tree, start, first)

  // The blobs that were there already keep their ancestors.
  prove every blob in 0..earlier.origins.size {
    every ancestor in 0..first {
      tree.descends(blob, ancestor, first) == earlier.descends(blob, ancestor, first)
    }
  }
}

fn split_blobs(edit tank: Tank, edit tree: Family) {
  proved require tree.accounts_for(tank)
  claim tree.accounts_for(tank)
  claim tree.grew_from(old tree)
  claim holds_the_same(tank, old tank) and has_the_same_glass(tank, old tank)
  claim tree.mergers == old tree.mergers
  claim has_whole_blobs(tank.cells)
  claim if has_whole_blobs(old tank.cells) { tree.splits == old tree.splits }
  claim has_true_ancestors(tank, tree, old tank, old tree.origins.size)
  claim every a: Place {
    every b: Place { is_contact(tank, a, b) == is_contact(old tank, a, b) }
  }

  claim makes_no_ghosts(tank, tree, old tank, old tree)

  // Two places stay in one blob just when they're in one body, so there's a piece for each body.
  claim is_split_by_body(tank, old tank)

  // Wax stays in its blob, or goes to a new one that the tree says has split from that.
  claim every at: Place {
    if (old tank).cells[at].blob() is some(was) {
      tank.cells[at].blob() is some(now) and is_piece_of(tree, now, was)
    }
  }

  // Each new blob has wax, so no split is made up.
  claim every id in old tree.origins.size..tree.origins.size {
    any at: Place { tank.cells[at].blob() == id }
  }

  found = pieces.find(tank.cells)
  owners = found.starts.map(at => tank.cells[at].blob() else panic("a piece starts at wax"))

  // A piece's owner was read at its start, and all of its wax has that label.
  prove every at: Place {
    if tank.cells[at].is_wax() { tank.cells[at].blob() == owners[found.numbers[at]] }
  }

  ids = name_pieces(edit tree, owners)

  // In most ticks nothing splits, and then no wax needs a new label.
  if ids == owners { return }

  for at in 0..grid.area {
    invariant every place: Place {
      was = (old tank).cells[place]
      tank.cells[place].blob()
        == if place < at and was.is_wax() { ids[found.numbers[place]] } else { was.blob() }
    }

    if tank.cells[at].is_wax() { tank.rename(at, ids[found.numbers[at]]) }
  }

  prove every piece, id in ids { tank.cells[found.starts[piece]].blob() == id }

  prove paths.keeps_joins(tank.cells, old tank.cells)
  prove is_split_by_body(tank, old tank)

  // Neighbors are in one body, so a split makes no new contact.
  prove every a: Place {
    every b: Place {
      if grid.are_neighbors(a, b) { is_contact(tank, a, b) == is_contact(old tank, a, b) }
    }
  } by {
    if paths.are_joined(old tank.cells, a, b) { paths.extends(old tank.cells, a, a, b) }
  }

  // Renaming changes no path, so each piece still lies in one body.
  prove every a: Place {
    every b: Place {
      if tank.cells[a].is_wax() and tank.cells[a].blob() == tank.cells[b].blob() {
        are_connected(tank.cells, a, b)
      }
    }
  }
}

// Whether two places of wax are in one blob now just if they were before, and are in one body.
spec fn is_split_by_body(now: Tank, was: Tank) -> Bool {
  every a: Place {
    every b: Place {
      if was.cells[a].is_wax() and was.cells[b].is_wax() {
        (now.cells[a].blob() == now.cells[b].blob())
          == (was.cells[a].blob() == was.cells[b].blob() and are_connected(was.cells, a, b))
      }
    }
  }
}

// Whether a blob is this owner itself, or has split from it.
spec fn is_piece_of(tree: Family, blob: BlobId, owner: BlobId) -> Bool {
  blob == owner or tree.origins.get(blob) == :split(owner)
}

// A piece keeps its owner's id if it's the whole of that blob. Otherwise the blob has split.
fn name_pieces(edit tree: Family, owners: [BlobId]) -> List<BlobId> {
  proved require every owner in owners { tree.is_alive(owner) }
  claim result.size == owners.size and every id in result { tree.is_alive(id) }
  claim every piece in 0..result.size {
    is_alone(result, piece) and is_piece_of(tree, result[piece], owners[piece])
  }

  claim every id in old tree.origins.size..tree.origins.size { result.has(id) }
  claim tree.splits == old tree.splits
    or any piece in 0..owners.size { not is_alone(owners, piece) }
  claim tree.mergers == old tree.mergers and tree.grew_from(old tree)

  var ids: List<BlobId> = owners
  for index in 0..owners.size {
    invariant every piece, id in ids {
      is_piece_of(tree, id, owners[piece]) and (id == owners[piece] or is_alone(ids, piece))
    }

    invariant (tree.splits == old tree.splits and ids == owners)
      or any piece in 0..owners.size { not is_alone(owners, piece) }

    split_if_apart(edit tree, edit ids, ids[index])
  }

  ids
}

// Whether no other piece has this one's id.
spec fn is_alone(ids: [BlobId], piece: Int) -> Bool {
  0 <= piece < ids.size
    and every other in 0..ids.size { other == piece or ids[other] != ids[piece] }
}

// If several pieces have this blob's id, gives each a new one of its own.
fn split_if_apart(edit tree: Family, edit ids: List<BlobId>, blob: BlobId) {
  proved require every id in ids { tree.is_alive(id) }
  claim ids.size == old ids.size and every id in ids { tree.is_alive(id) }
  claim every piece, was in old ids {
    if was == blob or is_alone(old ids, piece) { is_alone(ids, piece) }
  }

  claim every piece, was in old ids {
    if was == blob and not is_alone(old ids, piece) {
      tree.origins.get(ids[piece]) == :split(blob)
    } else {
      ids[piece] == was
    }
  }

  claim every id in old tree.origins.size..tree.origins.size { ids.has(id) }
  claim tree.splits == old tree.splits or any piece in 0..ids.size { not is_alone(old ids, piece) }
  claim tree.mergers == old tree.mergers and tree.grew_from(old tree)

  own = pieces_of(ids, blob)
  if own.size < 2 { return }

  first = tree.record_split(blob, own.size)
  for offset, piece in own {
    invariant every done in 0..offset { ids[own[done]] == first + done }
    invariant every other in 0..ids.size {
      (old ids)[other] == blob or ids[other] == (old ids)[other]
    }

    ids[piece] = first + offset
  }

  prove every id in first..tree.origins.size { ids.has(id) } by { prove ids[own[id - first]] == id }
}

fn pieces_of(ids: [BlobId], blob: BlobId) -> List<Size> {
  claim every piece in result { piece < ids.size and ids[piece] == blob }
  claim every piece, id in ids {
    if id == blob { result.has(piece) }
  }

  claim every later in 0..result.size {
    every earlier in 0..later { result[earlier] < result[later] }
  }

  var found = List<Size>()
  for piece, id in ids {
    if id == blob { found.push(piece) }
  }

  found
}
