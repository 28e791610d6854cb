// A lamp as bytes, for a download or for storage: a signature, some sheets, and a checksum of both.
import bytes { Bytes }
import crc
import ./ribbon { Ribbon, Strand }
import ./rules/family { Origin }
import ./rules/flaws { Flaw }
import ./rules/lamp { Lamp, Parts }
import ./rules/tank { BlobId }
import ./settings { most_heat }
import ./workshop { Recipe, Snapshot }

pub const signature = "Wax Lamp Workshop\n"

// The first sheet is the lamp. Its tree and its ribbon can be long, so each takes many.
type Sheet =
  | lamp(parts: Parts, heat: Int)
  | origins(List<Origin>)
  | strand(id: BlobId, strand: Strand)

Sheet is Bytes

const origins_per_sheet = 10_000

// Sends the file in pieces that are quick to make, so that the caller can pause between them.
pub fn write(kept: Snapshot, send: fn([u8])) {
  send(signature)
  var sum = crc.crc32(0, signature)
  put(:lamp(kept.lamp.parts(), kept.heat), edit sum, send)
  for some_origins in kept.lamp.tree.origins.chunks(origins_per_sheet) {
    put(:origins(some_origins), edit sum, send)
  }

  for id, strand in kept.ribbon.strands { put(:strand(id, strand), edit sum, send) }
  send(sum.le_bytes())
}

fn put(sheet: Sheet, edit sum: u32, send: fn([u8])) {
  piece = bytes.encode(sheet)
  sum = crc.crc32(sum, piece)
  send(piece)
}

// What's read counts as just opened, so it has no changes of its own yet.
pub fn load(file: [u8]) -> Snapshot fails Flaw {
  if not file.starts_with(signature) { fail Flaw.not_a_lamp }

  body = file[..file.size - 4]
  if file.le32(body.size) != crc.crc32(0, body) { fail Flaw.damaged }

  var at: Int = signature.size, origins = List<Origin>(), strands = Map<BlobId, Strand>()
  some(:lamp(parts, heat)) = bytes.try_decode_at<Sheet>(body, edit at) else fail Flaw.damaged
  while at < body.size {
    match bytes.try_decode_at<Sheet>(body, edit at) {
      some(:origins(more)) => origins.extend(more)
      some(:strand(id, strand)) if not strands.has(id) => strands[id] = strand
      else => fail Flaw.damaged
    }
  }

  if not (0 <= heat <= most_heat) { fail Flaw.heaters }

  lamp = Lamp.restore(parts, origins)
  ribbon = Ribbon.restore(strands, lamp) else fail Flaw.ribbon
  Snapshot { first_recipe: Recipe(lamp), lamp, ribbon, heat }
}
