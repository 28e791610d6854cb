// Looks a running lamp over, for the other tests. It calls none of the code that it checks.
import ./family { Family, Origin }
import ./grid { Place, width }
import ./lamp { Lamp }
import ./tank { BlobId, Cell, Tank }

fn places_by_blob(vessel: Tank) -> Map<BlobId, List<Place>> {
  var found = Map<BlobId, List<Place>>()
  for at, cell in vessel.cells {
    if cell is :wax(wax) { found.get_or_insert(wax.blob, []).push(at) }
  }

  found
}

// All the wax that can be reached from a place, whatever its labels say.
pub fn piece_at(cells: [Cell], start: Place) -> List<Place> {
  var is_found = List.filled(grid.area, false), piece = List<Place>()
  var waiting: List<Place> = [start]
  while waiting.pop() is some(at) {
    if is_found[at] or cells[at] is not :wax(_) { continue }

    is_found[at] = true
    piece.push(at)
    for near in [at - width, at - 1, at + 1, at + width] { waiting.push(near) }
  }

  piece.sorted()
}

// Every blob that this one descends from, in order.
pub fn ancestors_of(tree: Family, blob: BlobId) -> List<BlobId> {
  var found = Set<BlobId>(), waiting = tree.origins[blob].parents()
  while waiting.pop() is some(ancestor) {
    if found.add(ancestor) { waiting.append(tree.origins[ancestor].parents()) }
  }

  found.keys().sorted()
}

test "the ancestors of a blob that has split and rejoined a hundred times are each found once" {
  var origins: List<Origin> = [:spoon(:gold, 0), :spoon(:rose, 0)]
  for _ in 0..100 {
    last = origins.size - 1
    origins += [Origin.split(last), :split(last), :merger(last + 1, last + 2)]
  }

  tree = Family.restore(origins) else panic("it's a sound tree")
  expect ancestors_of(tree, 301) == List.filled_by(300, index => index + 1)
}

// Of the blobs from `first` on, this one doesn't descend from two that are pieces of one split.
pub fn expect_no_false_split(tree: Family, blob: BlobId, first: BlobId) {
  origins = ancestors_of(tree, blob).filter(id => id >= first).map(id => tree.origins[id])
  splits = origins.filter(origin => origin is :split(_))
  expect splits.all(split => splits.count(other => other == split) == 1)
}

// Sorts some places into groups that are connected, from neighbor to neighbor.
pub fn groups_of(places: [Place]) -> List<List<Place>> {
  var groups = List<List<Place>>()
  for at in places {
    joined = groups.filter(group => group.any(other => distance(at, other) == 1))
    groups.retain(group => not joined.has(group))
    groups.push(joined.flat_map(group => group) + [at])
  }

  groups
}

// Each blob is exactly one connected piece, and is listed once with its size.
pub fn expect_whole_blobs(lamp: Lamp) {
  found = places_by_blob(lamp.tank)
  for _, places in found { expect places == piece_at(lamp.tank.cells, places[0]) }
  expect lamp.blobs.map(blob => (blob.id, blob.cells)).sorted()
    == found.map((id, places) => (id, Int(places.size))).sorted()
}

// What one tick has added to the tree accounts for every cell, and only merges wax that was close.
pub fn expect_true_record(earlier: Lamp, later: Lamp) {
  (was, now) = (places_by_blob(earlier.tank), places_by_blob(later.tank))

  // A clan is some blobs that this tick's events connect. It starts as one blob, with its wax.
  var clans = was.map((id, wax) => Clan { members: [id], wax })
  for id in earlier.tree.origins.size..later.tree.origins.size {
    var clan = match later.tree.origins[id] {
      :spoon(_, _) => panic("a tick adds no wax")
      :split(parent) => {
        expect was.has(parent)
        take_clan(edit clans, parent)
      }
      // Two blobs can both split and then trade pieces, which puts those in one clan already.
      :merger(first, second) if clans.any(it => it.members.has(first) and it.members.has(second)) =>
        take_clan(edit clans, first)
      :merger(first, second) => {
        one = take_clan(edit clans, first)
        other = take_clan(edit clans, second)
        expect are_close(one.wax, other.wax)
        Clan { members: one.members + other.members, wax: one.wax + other.wax }
      }
    }

    clan.members.push(id)
    clans.push(clan)
  }

  for clan in clans {
    expect clan.members.sum(id => now.get(id)?.size else 0) == clan.wax.size
  }

  for id, _ in now {
    if not was.has(id) {
      expect_no_false_split(later.tree, id, earlier.tree.origins.size)
    }
  }
}

data Clan { members: List<BlobId>, wax: List<Place> }

fn take_clan(edit clans: List<Clan>, member: BlobId) -> Clan {
  index = clans.find_where(clan => clan.members.has(member)) else panic("blob {member} had no wax")
  clans.remove(index)
}

// In one tick a blob's edge moves by a cell, so two blobs can close a gap of two cells.
fn are_close(one: [Place], other: [Place]) -> Bool {
  one.any(a => other.any(b => distance(a, b) <= 3))
}

fn distance(a: Place, b: Place) -> Int {
  (a % width - b % width).abs() + (a / width - b / width).abs()
}
