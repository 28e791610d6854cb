import ./cases {
  are_the_same, bytes_of, counts, evening, evening_file, from_middle, press, run_ticks,
}
import ./rules/designs { Design }
import ./rules/grid { point }
import ./rules/pigments { Shade }
import ./settings { Settings, Tool }
import ./workshop { Workshop }

test "a lamp comes back from its file as it was, after any tools and any time" (
  design: Design,
  strokes: [(Tool, Shade, Bool, [(i8, i8); 3], Bool); 3],
  heat: u8,
) {
  set_time_limit(10m)
  var shop = Workshop(design, 1)
  for (tool, shade, is_mirrored, path, is_paused) in strokes {
    chosen = Settings { tool, shade, is_mirrored, heat: Int(heat) % 21 * 10 }
    press(edit shop, chosen, path.map(from_middle))
    if not is_paused { shop.advance(0.1, chosen) }

    kept = shop.snapshot(chosen)
    expect are_the_same(load(bytes_of(kept)), kept)
  }
}

test "the file of an evening's lamp opens, and runs on without changing the one that was kept" {
  kept = evening().snapshot(Settings { heat: 150 })
  file = bytes_of(kept)
  var shop = Workshop(:classic, 1)
  expect shop.apply(:open(load(file)), Settings {}).effect == :brought_lamp(150)
  expect counts(shop) == [340, 2, 1, 2] and not shop.has_own_work()

  run_ticks(edit shop, 40)
  _ = shop.apply(:open(load(file)), Settings {})
  expect are_the_same(shop.snapshot(Settings { heat: 150 }), kept)

  for _ in 0..2 { _ = shop.apply(:undo, Settings {}) }
  expect counts(shop) == [2874, 8, 0, 0]
}

test "a painted lamp comes back from its file with its coats" {
  var kept = evening().snapshot(Settings {})
  expect kept.lamp.paint(point(50.0, 100.0), :jade) == :painted
  expect are_the_same(load(bytes_of(kept)), kept)
}

test "a file that's empty, a picture, cut short or changed anywhere is refused" {
  good = evening_file()
  expect load([]) fails Flaw.not_a_lamp
  expect load([0x89, 'P', 'N', 'G', 13, 10, 26, 10]) fails Flaw.not_a_lamp
  for size in [signature.size, signature.size + 4, good.size / 2, good.size - 1] {
    expect load(good[..size]) fails Flaw.damaged
  }

  for at in signature.size..good.size by 997 {
    var changed = copy good
    changed[at] ^= 1
    expect load(changed) fails Flaw.damaged
  }
}

fn sheets_of(file: [u8]) -> List<Sheet> {
  var sheets = List<Sheet>(), at: Int = signature.size
  while at < file.size - 4 {
    sheets.push(bytes.try_decode_at<Sheet>(file, edit at) else panic("the file is good"))
  }

  sheets
}

// The evening's file, changed by someone who gets its checksum right. Its blobs are 5 and 6.
fn forged(change: fn(edit Sheet)) -> List<u8> {
  var file: List<u8> = signature.bytes
  var sheets = sheets_of(evening_file())
  for edit sheet in sheets {
    change(edit sheet)
    bytes.encode_to(sheet, edit file)
  }

  file + crc.crc32(0, file).le_bytes()
}

fn with_parts(change: fn(edit Parts)) -> List<u8> {
  forged((edit sheet) => if edit sheet is :lamp(parts, _) { change(edit parts) })
}

fn with_strand(change: fn(edit Strand)) -> List<u8> {
  forged((edit sheet) => if edit sheet is :strand(6, strand) { change(edit strand) })
}

pub fn with_one_more_grain() -> List<u8> { with_parts((edit it) => it.jars.gold += 1) }

pub fn with_a_cell_given_away() -> List<u8> {
  with_parts((edit it) => if edit it.cells[grid.place(50, 100)] is :wax(wax) {
    wax.blob = 11 - wax.blob
  })
}

pub fn with_an_unknown_parent() -> List<u8> {
  forged((edit sheet) => if edit sheet is :origins(all) { all[3] = :merger(0, 99) })
}

test "an impossible lamp is refused, though its checksum is right" {
  expect load(forged((edit _) => {})).lamp.blobs.map(blob => blob.id).sorted() == [5, 6]
  expect load(with_one_more_grain()) fails Flaw.totals
  expect load(with_a_cell_given_away()) fails Flaw.blobs_touch
  expect load(with_an_unknown_parent()) fails Flaw.tree
  expect load(forged((edit sheet) => if edit sheet is :lamp(_, heat) {
    heat = 201
  })) fails Flaw.heaters
}

test "a ribbon that couldn't be woven on is refused" {
  expect load(with_strand((edit it) => it.stitches.clear())) fails Flaw.ribbon
  expect load(with_strand((edit it) => it.origin = :split(3))) fails Flaw.ribbon
  expect load(with_strand((edit it) => it.drift = F64.nan())) fails Flaw.ribbon
  expect load(with_strand((edit it) => it.mark.tick = Int.min_value())) fails Flaw.ribbon
  expect load(with_strand((edit it) => it.stitches[0].tick = 1)) fails Flaw.ribbon
  expect load(with_strand((edit it) => it.stitches[0].width = 0.0)) fails Flaw.ribbon
  expect load(with_strand((edit it) => it.stitches[0].mix.rose = Int.max_value())) fails Flaw.ribbon

  // These leave a living blob with no strand, or with one that has stopped.
  expect load(forged((edit sheet) => if sheet is :strand(6, _) {
    sheet = :origins([])
  })) fails Flaw.ribbon

  expect load(with_parts((edit it) => it.ticks += 1)) fails Flaw.ribbon
}

test "a cell whose grains would overflow is refused" {
  most = Int.max_value()
  (dye, huge) = (Shade.rose.dye, pigments.Mix { rose: most, gold: most, azure: 6002 })
  good = evening_file()
  body = good[..good.size - 4].replace(
    bytes.encode(Loose { it: dye })[3..],
    bytes.encode(Loose { it: huge })[3..],
  )
  expect body.size > good.size
  expect load(body + crc.crc32(0, body).le_bytes()) fails Flaw.damaged
}

data Loose is Bytes { it: pigments.Mix }

test "a tree that takes several sheets comes back whole" {
  young = evening().lamp
  origins = young.tree.origins + List.filled_by(25_000, index => Origin.spoon(:gold, index % 128))
  aged = Lamp.restore(young.parts(), origins)
  kept = Snapshot { ..evening().snapshot(Settings {}), lamp: aged }
  expect load(bytes_of(kept)).lamp.tree == aged.tree
}
