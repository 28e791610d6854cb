fn shelf_of(names: [Str]) -> List<Entry> {
  var shelf = List<Entry>()
  for name in names {
    shelf.push(Entry { id: "{shelf.size}", label: name_from(name).map(it => new_label(it, shelf)) })
  }

  shelf
}

test "a name has 1 to 30 characters once it's trimmed" {
  expect name_from(" Evening ") == "Evening" and name_from(" {"é".repeat(30)} ") == "é".repeat(30)
  for typed in ["", "   ", "\u{a0}\u{3000}\t", "x".repeat(31)] { expect name_from(typed) is none }
}

test "the name that's offered has the lowest number that's free, in any case" {
  expect offered_name([]) == "Lamp 1"
  expect offered_name(shelf_of(["Lamp 4", "LAMP 2", "Evening", "lamp 1", "Lamp 30"])) == "Lamp 3"
}

test "a name that's taken is asked about, and again if that lamp has been replaced meanwhile" {
  shelf = shelf_of(["Été", "Evening"])
  expect placing_of("éTÉ", shelf, none) == :ask_about(shelf[0])
  expect placing_of("evening", shelf, shelf[1]) == :replace(shelf[1])

  newer = Entry { ..shelf[1], label: new_label("Evening", shelf) }
  expect placing_of("evening", [shelf[0], newer], shelf[1]) == :ask_about(newer)
}

test "a lamp with no label takes up one of the twelve places, and is listed last" {
  shelf = shelf_of("a b c d e  f g h i j k".split(' ').list())
  expect placing_of("z", shelf[1..], none) == :add and placing_of("z", shelf, none) == :refuse
  expect shelf.sorted_by(entry => entry.age()).map(entry => entry.label?.name else "?").join("")
    == "kjihgfedcba?"
}
