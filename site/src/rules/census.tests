import ./audit { ancestors_of, expect_no_false_split, groups_of }
import ./fixtures { box_of_liquid, fill, rectangle, wax_places }

// Each patch is spooned in as a blob of its own, and they're numbered from 0.
fn after_census(patches: [List<Place>]) -> (Tank, Family) {
  var box = box_of_liquid(), tree = Family()
  for patch in patches {
    for at in patch { box.clear(at) }
    fill(edit box, patch, blob: tree.record_spoonful(:rose, 0))
  }

  update(edit box, edit tree)
  (box, tree)
}

test "blobs that share a side merge" {
  (box, tree) = after_census([rectangle(20, 20, 25, 25), rectangle(25, 24, 30, 30)])
  expect tree.origins == [:spoon(:rose, 0), :spoon(:rose, 0), :merger(0, 1)]
  expect wax_places(box).all(at => box.cells[at].blob() == 2)
}

test "blobs don't merge at a corner, across a gap, or around the grid's edge" {
  (_, tree) = after_census([
    rectangle(20, 20, 25, 25), rectangle(25, 25, 30, 30), rectangle(31, 25, 35, 30),
    rectangle(127, 3, 128, 4), rectangle(0, 4, 1, 5),
  ])
  expect tree.origins.size == 5 and tree.mergers == 0
}

test "three blobs that meet at once make two mergers" {
  (_, tree) =
    after_census([rectangle(20, 20, 25, 25), rectangle(20, 25, 25, 30), rectangle(20, 30, 25, 35)])
  expect tree.origins[3..] == [:merger(0, 1), :merger(3, 2)]
}

test "a blob that's cut in three makes one split with three children" {
  var (box, tree) = after_census([rectangle(20, 20, 25, 21)])
  for x in [21, 23] { box.clear(grid.place(x, 20)) }
  update(edit box, edit tree)
  expect tree.origins[1..] == [:split(0), :split(0), :split(0)] and tree.splits == 1
  expect wax_places(box).filter_map(at => box.cells[at].blob()) == [1, 2, 3]
}

test "two blobs that are cut at once each make a split of their own" {
  var (box, tree) = after_census([rectangle(20, 20, 21, 25), rectangle(30, 20, 31, 23)])
  for at in rectangle(20, 21, 31, 22) + rectangle(20, 23, 21, 24) { box.clear(at) }
  update(edit box, edit tree)
  expect tree.origins[2..] == [:split(0), :split(0), :split(0), :split(1), :split(1)]
  expect tree.splits == 2
  expect wax_places(box).filter_map(at => box.cells[at].blob()) == [2, 5, 3, 6, 4]
}

test "halves of a blob that land on two others don't make those each other's kin" {
  (left, right) = (grid.place(20, 20), grid.place(45, 20))
  (box, tree) = after_census([
    rectangle(25, 20, 30, 25) + rectangle(40, 20, 45, 25),
    rectangle(20, 20, 25, 25),
    rectangle(45, 20, 50, 25),
  ])
  expect (tree.splits, tree.mergers) == (1, 2)
  expect [left, right].map(at => box.cells[at].blob().map(blob => ancestors_of(tree, blob)))
    == [[0, 1, 3], [0, 2, 4]]
}

test "halves of a blob that land on two others don't split if those touch each other" {
  (box, tree) = after_census([
    rectangle(25, 20, 30, 25) + rectangle(40, 20, 45, 25),
    rectangle(25, 25, 35, 30),
    rectangle(35, 25, 45, 30),
  ])
  expect (tree.splits, tree.mergers) == (0, 2)
  expect wax_places(box).all(at => box.cells[at].blob() == 4)
}

test "parts of a blob that touch the same other are one piece, and a free part is another" {
  (joined, free) = (grid.place(20, 20), grid.place(50, 20))
  (box, tree) = after_census([
    rectangle(20, 20, 25, 25) + rectangle(30, 20, 35, 25) + rectangle(50, 20, 55, 25),
    rectangle(25, 20, 30, 25),
  ])
  expect tree.origins[2..] == [:split(0), :split(0), :merger(2, 1)]
  expect (tree.splits, tree.mergers) == (1, 1)
  expect [joined, free].map(at => box.cells[at].blob().map(blob => ancestors_of(tree, blob)))
    == [[0, 1, 2], [0]]
}

// A slow model, which grows a group until no other wax is next to it.
fn reachable(wax: [Place], start: Place) -> List<Place> {
  var group: List<Place> = [start]
  loop {
    next = wax.first_where(a => not group.has(a) and group.any(b => grid.are_neighbors(a, b)))
      else return group.sorted()
    group.push(next)
  }
}

test "whatever is poured and scooped, each blob is exactly one connected piece" (
  poured: u32,
  scooped: u32,
) {
  patch = rectangle(20, 20, 25, 25)
  var spoonfuls = List<List<Place>>()
  for bit, at in patch {
    if (poured >> bit) & 1 == 0 { spoonfuls.push([at]) }
  }

  var (box, tree) = after_census(spoonfuls)
  for bit, at in patch {
    if (scooped >> bit) & 3 == 3 { box.clear(at) }
  }

  update(edit box, edit tree)
  wax = patch.filter(at => box.cells[at].is_wax())
  for start in wax {
    expect wax.filter(at => box.cells[at].blob() == box.cells[start].blob())
      == reachable(wax, start)
  }
}

test "however three blobs are strewn, the tree goes by the bodies that they make" (
  labels: [u8; 25],
) {
  set_time_limit(2m)
  patch = rectangle(20, 20, 25, 25)
  var strewn = List.filled(3, List<Place>())
  for index, label in labels {
    if label % 5 < 3 { strewn[label % 5].push(patch[index]) }
  }

  (box, tree) = after_census(strewn)
  bodies = groups_of(wax_places(box))
  for body in bodies {
    blob = box.cells[body[0]].blob() else panic("a body is of wax")
    expect (ancestors_of(tree, blob) + [blob]).filter(id => id < 3)
      == [0, 1, 2].filter(id => strewn[id].any(at => body.has(at)))
    expect_no_false_split(tree, blob, 3)
  }

  // A blob has one piece for each body that its wax lies in, and then each body becomes one blob.
  counts = strewn.map(places => bodies.count(body => places.any(at => body.has(at))))
  for blob, count in counts {
    expect tree.origins.count(origin => origin == :split(blob)) == if count > 1 { count } else { 0 }
  }

  expect tree.splits == counts.count(count => count > 1)
  expect tree.mergers == counts.sum(count => Int(count)) - bodies.size
}
