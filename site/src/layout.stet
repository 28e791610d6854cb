// What's in the browser's storage, and which release wrote which form. Each must still open.
//
//     Key        Written by                       Holds, from front to back
//     running    the release before Paint         RunningLabel, lamp's file
//     running    the first release with Paint     RunningLabel, lamp's file
//     running    every release since              Cover, RunningLabel, lamp's file
//     shelf/ID   every release                    ShelfLabel, lamp's file
//
// A download is a lamp's file alone, which lamp_file.stet lays out. A label or a cover comes after
// its size and its checksum, of four bytes each, so it's quick to read by itself.
//
// Paint added `coats` to the recipe in a RunningLabel, and to a lamp's file. Where they're missing,
// they're read as empty. A release can't read a record with a field that it doesn't know, so the
// one before Paint can read neither of those.
import browser
import bytes { Anywhere, Bytes }
import crc
import ./files
import ./rules/flaws { Flaw }
import ./rules/heaters { Heater }
import ./rules/outline { Outline }
import ./rules/pigments { Mix }
import ./settings { Pace }
import ./shelving { ShelfLabel }
import ./turns { Turn }
import ./workshop { Recipe }

// ## Names, which tabs of every release share

pub const running_key = "running"
pub const shelf_folder = "shelf/"

// A tab holds the first of these locks as it saves the running lamp, and the second as it changes
// the shelf. It also holds one that's named by its own id, for as long as it's open.
pub const saving_lock = "running"
pub const shelf_lock = "shelf/"

// ## The running lamp

pub data RunningLabel is Bytes { turn: Turn, pace: Pace, first_recipe: Recipe }

// A tab of an earlier release saves over a lamp whose label it can't read. So a cover goes in front
// of the label. It's a label as the release before Paint had them, and must never gain a field.
data Cover is Bytes { turn: Turn, pace: Pace, first_recipe: CoverRecipe }
data CoverRecipe { outline: Outline, heaters: List<Heater>, jars: Mix }

// A cover has this in place of a tab's id, which tells it from a label. It has to be the name of
// the saving lock. An earlier page holds that as it saves, so it finds this "tab" open, and doesn't
// take over the saving of a lamp that it couldn't read.
const cover_mark = saving_lock

fn Cover.new(label: RunningLabel) -> Cover {
  Recipe { outline, heaters, jars, .. } = label.first_recipe
  Cover {
    turn: Turn { ..label.turn, tab: cover_mark },
    pace: label.pace,
    first_recipe: CoverRecipe { outline, heaters, jars },
  }
}

// All that goes in front of the lamp's file.
pub fn running_head(label: RunningLabel) -> List<u8> { framed(Cover(label)) + framed(label) }

// The label, and the lamp's file. If a later release wrote the label, its cover stands in for it.
pub fn read_running(stored: File) -> (RunningLabel, File) fails Flaw {
  (front, rest) = await read_frame(stored)
  first = bytes.try_decode<RunningLabel>(front) else fail Flaw.damaged
  if first.turn.tab != cover_mark { return (first, rest) }

  (covered, file) = await read_frame(rest)
  (bytes.try_decode<RunningLabel>(covered) else first, file)
}

// ## A lamp on the shelf

pub fn shelved_head(label: ShelfLabel) -> List<u8> { framed(label) }

pub fn read_shelved(stored: File) -> (ShelfLabel, File) fails Flaw {
  (front, file) = await read_frame(stored)
  (bytes.try_decode<ShelfLabel>(front) else fail Flaw.damaged, file)
}

// ## The frame round a label or a cover

const frame_size = 8

pub fn framed<Label: Bytes<Anywhere>>(label: Label) -> List<u8> {
  written = bytes.encode(label)
  concat([u32(written.size).le_bytes(), crc.crc32(0, written).le_bytes(), written])
}

// The bytes in the first frame, and what follows them.
fn read_frame(stored: File) -> (List<u8>, File) fails Flaw {
  frame = await files.bytes_in(stored, 0, frame_size)
  end = frame_size + Int(frame.le32(0) else fail Flaw.damaged)
  written = await files.bytes_in(stored, frame_size, end)
  if frame.le32(4) != crc.crc32(0, written) { fail Flaw.damaged }

  (written, Files.slice(stored, end, Files.size(stored)))
}
