// Looks over the wax after it has moved, and writes what has happened to it in the family tree.
import ./family { Family, is_contact }
import ./grid { Place }
import ./pieces
import ./tank { BlobId, Tank, has_the_same_glass, holds_the_same }

pub fn update(edit tank: Tank, edit tree: Family) {
  claim holds_the_same(tank, old tank) and has_the_same_glass(tank, old tank)

  // Afterward no two blobs touch. So any that do at the next census were separate until then.
  claim not has_contact(tank)

  // A merger is recorded if two blobs touch, and only then.
  claim (tree.mergers > old tree.mergers) == has_contact(old tank)

  merge_blobs(edit tank, edit tree)
  split_blobs(edit tank, edit tree)
}

pub spec fn has_contact(tank: Tank) -> Bool {
  any a: Place {
    any b: Place { is_contact(tank, a, b) }
  }
}

fn find_contact(tank: Tank) -> (Place, Place)? {
  claim if result is some((a, b)) { is_contact(tank, a, b) } else { not has_contact(tank) }

  for at, cell in tank.cells {
    :wax(wax) = cell else continue
    for side in 0..2 {
      near = grid.neighbor(at, side)
      if tank.cells[near] is :wax(other) and other.blob != wax.blob { return (at, near) }
    }
  }

  none
}

fn merge_blobs(edit tank: Tank, edit tree: Family) {
  claim holds_the_same(tank, old tank) and has_the_same_glass(tank, old tank)
  claim (tree.mergers > old tree.mergers) == has_contact(old tank)

  while find_contact(tank) is some((a, b)) {
    invariant if tree.mergers == old tree.mergers {
      identical(tank, old tank)
    } else {
      tree.mergers > old tree.mergers and has_contact(old tank)
    }

    child = tree.record_merger(tank, a, b)
    parents = tree.origins[child].parents()
    for at in 0..grid.area {
      if tank.cells[at].blob() is some(blob) and parents.has(blob) { tank.rename(at, child) }
    }
  }
}

fn split_blobs(edit tank: Tank, edit tree: Family) {
  claim holds_the_same(tank, old tank) and has_the_same_glass(tank, old tank)
  claim tree.mergers == old tree.mergers
  claim not has_contact(tank)

  found = pieces.find(tank)
  owners = found.starts.map(at => tank.cells[at].blob() else panic("a piece starts at wax"))
  ids = name_pieces(edit tree, owners)
  for at in 0..grid.area {
    if tank.cells[at].is_wax() { tank.rename(at, ids[found.numbers[at]]) }
  }
}

// A piece keeps its owner's id if it's the whole of that blob. Otherwise the blob has split.
fn name_pieces(edit tree: Family, owners: [BlobId]) -> List<BlobId> {
  claim tree.mergers == old tree.mergers

  var ids = List<BlobId>()
  for index, owner in owners {
    count = owners.count(other => other == owner)
    id = match owners[..index].find_last_where(other => other == owner) {
      some(sibling) => ids[sibling] + 1
      none => if count == 1 { owner } else { tree.record_split(owner, count) }
    }

    ids.push(id)
  }

  ids
}
