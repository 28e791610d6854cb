// Lamps as the browser's files. layout.stet says what goes in front of one that's stored.
import browser
import ./lamp_file { signature }
import ./rules/flaws { Flaw }
import ./workshop { Snapshot }

// This much of a file takes about 5 ms to make.
const bytes_between_pauses = 250_000

// It pauses now and then, so that the page can go on drawing.
pub fn pack(kept: Snapshot, name: Str, head: [u8] = []) -> File {
  // These aren't Blobs, since Chromium can crash as it stores a file that's made of many of those.
  var pieces: List<Uint8Array> = [Uint8Array(head)], unpaused = 0
  await lamp_file.write(kept, piece => {
    pieces.push(Uint8Array(piece))
    unpaused += piece.size

    // A hidden tab draws nothing, and its pauses would last a second each.
    if unpaused > bytes_between_pauses and Window.is_visible() {
      unpaused = 0
      await sleep(1ms)
    }
  })

  File(pieces, name, type: "application/octet-stream")
}

pub fn bytes_in(file: File, start: Int, end: Int) -> List<u8> fails Flaw {
  await Files.read_bytes(Files.slice(file, start, end)) else fail Flaw.unreadable
}

// A file of some other kind may be huge, so no more than its start is read.
pub fn contents(file: File) -> List<u8> fails Flaw {
  start = await bytes_in(file, 0, signature.size)
  if start == signature.bytes { await bytes_in(file, 0, Files.size(file)) } else { start }
}

pub fn unpack(file: File) -> Snapshot fails Flaw { lamp_file.load(await contents(file)) }

// Returns false if storage is full or refused, and what was there before is then as it was.
pub fn store(key: Str, head: [u8], kept: Snapshot) -> Bool {
  await Storage.set_file(key, await pack(kept, key, head: head))
}
