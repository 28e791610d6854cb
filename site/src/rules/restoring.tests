import ./designs { Design }
import ./fixtures { pair }
import ./grid { point }

test "a running lamp can be made again from its parts after any tick" {
  set_time_limit(5m)
  var lamp = each(Design.all).build(3)
  for _ in 0..200 {
    lamp.tick(2.0)
    again = Lamp.restore(lamp.parts(), lamp.tree.origins)
    expect again.tank == lamp.tank and again.warmth == lamp.warmth and again.heaters == lamp.heaters
    expect again.tree == lamp.tree and again.blobs == lamp.blobs and again.ticks == lamp.ticks
  }
}

fn flaw_after(spoil: fn(edit Parts)) -> Flaw? {
  lamp = pair()
  var parts = lamp.parts()
  spoil(edit parts)
  _ = Lamp.restore(parts, lamp.tree.origins) catch flaw { return flaw }
  none
}

fn rose_of(blob: BlobId) -> Cell { :wax(Wax { dye: Shade.rose.dye, blob }) }

test "impossible parts are refused" {
  (in_first, in_liquid) = (grid.place(50, 100), grid.place(64, 60))
  expect flaw_after((edit _) => {}) is none
  expect flaw_after((edit it) => it.jars.gold += 1) == :totals
  expect flaw_after((edit it) => it.cells[in_first] = :liquid) == :totals
  expect flaw_after((edit it) => it.cells[in_first] = rose_of(1)) == :blobs_touch
  expect flaw_after((edit it) => it.cells.swap(in_first, in_liquid)) == :blob_in_pieces
  expect flaw_after((edit it) => it.cells[in_first] = rose_of(each(-1, 2))) == :tree
  expect flaw_after((edit it) => it.coats.push(Coat { blob: each(-1, 2), shade: :jade })) == :tree
  expect flaw_after((edit it) => it.cells.swap(in_first, 0)) == :glass
  expect flaw_after((edit it) => it.outline = Design.globe.build(1).outline) == :glass
  expect flaw_after((edit it) => it.heaters.push(Heater { at: point(8.0, 8.0) })) == :heaters
  expect flaw_after((edit it) => it.heaters = List.filled(9, Heater { at: point(64.0, 60.0) }))
    == :heaters
  expect flaw_after((edit it) => it.degrees[in_first] = each(24.0, 76.0, F64.nan())) == :warmth
  expect flaw_after((edit it) => it.degrees.truncate(9)) == :warmth
  expect flaw_after((edit it) => it.ticks = each(-1, Int.max_value())) == :damaged
}

test "a vessel that's too small to draw is refused, and so is wax that overdraws a jar" {
  tiny = Lamp(Outline([point(70.0, 60.0), point(70.0, 70.0)], true), 1)
  expect Lamp.restore(tiny.parts(), []) fails Flaw.glass
  expect flaw_after((edit it) => {
    it.cells = it.cells.map(cell => if cell is :glass { cell } else { rose_of(0) })
    it.jars.rose = 6000 * (2000 - it.cells.count(cell => cell.is_wax()))
  }) == :totals
}

test "wax whose blob has ended is refused" {
  lamp = pair()
  expect Lamp.restore(lamp.parts(), lamp.tree.origins + [Origin.merger(0, 1)]) fails Flaw.tree
}
