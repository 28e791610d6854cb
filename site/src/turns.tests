fn second(count: Int) -> Moment { Moment.from_ms(1000 * count) }

fn turn(tab: Str, stepped_in: Str, at: Int) -> Turn {
  Turn { tab, step: Step { at: second(at), tab: stepped_in } }
}

// The occasions on which a tab would save, at second 100.
fn allowed(mine: Turn, stored: Turn?, is_rival_open: Bool = true) -> List<Occasion> {
  Occasion.all.filter(it => may_save(mine, it, stored, is_rival_open, second(100)))
}

test "a step that was slow to be saved doesn't overwrite a later one, but wins a tie" {
  expect allowed(turn("A", "A", 50), turn("B", "B", 51)) == []
  expect allowed(turn("A", "A", 50), turn("B", "B", 51), is_rival_open: false) == []
  expect allowed(turn("A", "A", 50), turn("B", "B", each(49, 50))) == [:step]
}

test "a lamp that's dated far in the future doesn't stop others from being saved" {
  expect allowed(turn("A", "A", 50), turn("B", "B", 4_000_000_000)) == [:step]
}

test "a copy takes over only from a tab that has closed, and never by merely running" {
  (original, duplicate) = (turn("A", "A", 50), turn("C", "A", 50))
  expect allowed(duplicate, original) == [:step]
  expect allowed(duplicate, original, is_rival_open: false) == [:opening, :setting, :keep, :step]
}

test "until some lamp has had a step, any tab's dials are saved" {
  fresh = Turn { tab: "A", step: none }
  expect allowed(fresh, none) == Occasion.all
  expect allowed(fresh, Turn { tab: "B", step: none }) == [:setting, :keep, :step]
}
