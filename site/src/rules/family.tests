// The rules of a tree, put plainly. Returns how many blobs have split, if they all hold.
fn splits_if_sound(origins: [Origin]) -> Int? {
  var splits = 0
  for id, origin in origins {
    if origin.parents().any(parent => not (0 <= parent < id)) { return none }
    if origin is :merger(first, second) and first == second { return none }

    children = List.filled_by(origins.size, it => it).filter(it => origins[it].parents().has(id))
    if children.is_empty() or (children is [only] and origins[only] is :merger(_, _)) { continue }

    are_in_a_row = children[children.size - 1] - children[0] + 1 == children.size
    are_pieces = children.all(child => origins[child] == :split(id))
    if children.size < 2 or not are_in_a_row or not are_pieces { return none }
    splits += 1
  }

  splits
}

test "of all the small trees, just the sound ones are accepted" {
  set_time_limit(2m)
  choices: [Origin; _] = [
    :spoon(:rose, 0), :split(-1), :split(0), :split(1), :split(2), :merger(0, 1), :merger(1, 1),
    :merger(2, 1), :merger(3, 2), :merger(0, 9),
  ]

  var accepted = 0
  for number in 0..100_000 {
    origins = [Origin.spoon(:gold, 0)] + "{number}".bytes.map(digit => choices[digit - '0'])
    splits = Family.restore(origins)?.splits
    expect splits == splits_if_sound(origins)
    if splits is not none { accepted += 1 }
  }

  expect accepted >= 10
}
