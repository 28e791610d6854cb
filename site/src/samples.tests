// What earlier releases really stored, and ways to get at the parts of it.
import bytes
import codec
import crc
import ./lamp_file
import ./shelving { ShelfLabel, name_from }

const runs_before_paint: Str = embed "samples/saved_before_paint.txt"
const runs_with_cover: Str = embed "samples/saved_with_cover.txt"
const runs_with_paint: Str = embed "samples/kept_with_paint.txt"

// What the page saved before it had Paint: a label, and then the file of `two_spoonfuls`. The lamp
// was paused, and had just been kept.
pub fn saved_before_paint() -> List<u8> { spelled_out(runs_before_paint) }

// "Lamp 1" on the shelf. It's the Empty jar, with a spoonful of rose at (50, 100) that was painted
// jade.
pub fn kept_with_paint() -> List<u8> { spelled_out(runs_with_paint) }

// What the first page with a cover saved, once that lamp had had a spoonful of jade at (78, 100).
pub fn saved_with_cover() -> List<u8> { spelled_out(runs_with_cover) }

// Each line has a count, and the bytes that come that many times.
fn spelled_out(runs: Str) -> List<u8> {
  var stored = List<u8>()
  for line in runs.lines() {
    (count, some(run)) = line.cut(' ') else panic("a line has two words")
    for _ in 0..(count.to_int() else panic("it's a count")) {
      stored.extend(codec.from_hex(run) else panic("it's hex"))
    }
  }

  stored
}

pub fn without_first_label(stored: [u8]) -> List<u8> {
  stored[8 + Int(stored.le32(0) else panic("a lamp is saved"))..]
}

// The lamp's own file, without the labels that storage has in front of it.
pub fn file_in(stored: [u8]) -> List<u8> {
  if stored.starts_with(lamp_file.signature) {
    stored
  } else {
    file_in(without_first_label(stored))
  }
}

// A lamp's file with a label in front, as every release has put it on the shelf.
pub fn shelved_as(name: Str, file: [u8], number: Int = 1) -> List<u8> {
  label = bytes.encode(ShelfLabel { name: name_from(name) else panic("it's a name"), number })
  concat([u32(label.size).le_bytes(), crc.crc32(0, label).le_bytes(), label, file])
}
