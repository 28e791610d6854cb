// The rules of the shelf: what a lamp may be called, and where it goes.
import bytes { Bytes }
import unicode

pub const most_lamps = 12
pub const longest_name = 30

pub type Name = Text where 1 <= it.char_count() <= longest_name

pub fn name_from(typed: Str) -> Name? { Name.of(unicode.trim(typed)) }

// A lamp's number is higher than those of the lamps that were there before it.
pub data ShelfLabel is Bytes { name: Name, number: Int }

// A kept lamp, and its key in storage. One whose label is damaged still takes up a place.
pub data Entry { key id: Text, label: ShelfLabel? }

pub fn Entry.is_called(self, name: Str) -> Bool {
  @label is some(label) and unicode.name_key(label.name) == unicode.name_key(name)
}

// Those with no label sort last.
pub fn Entry.age(self) -> Int { -(@label?.number else 0) }

pub type Placing = add | replace(Entry) | ask_about(Entry) | refuse

// `agreed` is the lamp that a person has agreed to replace, as it was when they were asked.
pub fn placing_of(name: Str, shelf: [Entry], agreed: Entry?) -> Placing {
  spec is_taken = shelf.any(entry => entry.is_called(name))
  claim (result is :add) == (not is_taken and shelf.size < most_lamps)
  claim (result is :refuse) == (not is_taken and shelf.size >= most_lamps)

  // No lamp is lost unless it has this name, and its owner has agreed to lose that very lamp.
  claim if result is :replace(lost) { shelf.has(lost) and lost.is_called(name) and agreed == lost }
  claim if result is :ask_about(rival) {
    shelf.has(rival) and rival.is_called(name) and agreed != rival
  }

  match shelf.first_where(entry => entry.is_called(name)) {
    some(rival) => if agreed == rival { :replace(rival) } else { :ask_about(rival) }
    none => if shelf.size < most_lamps { :add } else { :refuse }
  }
}

pub fn new_label(name: Name, shelf: [Entry]) -> ShelfLabel {
  claim result.name == name
  claim every entry in shelf { (entry.label?.number else 0) < result.number }

  var newest = 0
  for entry in shelf { newest = max(newest, entry.label?.number else 0) }
  ShelfLabel { name, number: newest + 1 }
}

pub fn offered_name(shelf: [Entry]) -> Text {
  var number = 1
  while shelf.any(entry => entry.is_called("Lamp {number}")) { number += 1 }
  "Lamp {number}"
}
