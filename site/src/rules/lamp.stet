// A whole lamp: what's always true of it, what it does in each tick, and what a person can do to
// it. restoring.stet is the rest of this module, and makes a lamp again from what was stored.
import random { Rng }
import ./blending
import ./blobs { Blob }
import ./census
import ./cohesion { smallest_drop }
import ./crumbs { crumbs_in, without_crumbs }
import ./family { Family, Origin }
import ./finger { Finger }
import ./flaws { Flaw }
import ./flow
import ./grid { Place, Point }
import ./heaters { Heater, Heaters, most_heaters }
import ./outline { Outline }
import ./paths { has_whole_blobs }
import ./pigments { Mix, Pigment, Shade }
import ./pouring { pour_pieces }
import ./tank {
  BlobId, Cell, Cells, Tank, Wax, has_the_same_glass, has_the_same_sizes, holds_the_same, is_sealed,
  only_adds_blobs, only_lacks_wax, wax_in, only_recolors, is_wholly, has_paint_for,
}
import ./warmth { Warmth, room_degrees }

part restoring

pub const ticks_per_second = 20
pub const spoon_radius = 7.0
pub const scoop_radius = 5.0

const fewest_vessel_cells = 600

// No lamp has run for this long, which is over a million years. Sums on ticks below it are safe.
pub const most_ticks = 1_000_000_000_000_000

// The record that a blob was painted. A lamp keeps a list of all that it has had.
pub data Coat { blob: BlobId, shade: Shade }

pub type Lamp {
  pub readonly outline: Outline,
  pub readonly tank: Tank,
  pub readonly warmth: Warmth = Warmth(),
  pub readonly heaters: Heaters = Heaters([]),
  pub readonly tree: Family = Family(),
  pub readonly blobs: List<Blob> = [],
  pub readonly ticks: Int = 0,
  pub readonly coats: List<Coat> = [],
  rng: Rng,
}
  // No two blobs are left touching, so those that merge were separate until then.
  claim not census.has_contact(@tank)
  // Each blob lies in one body.
  claim has_whole_blobs(@tank.cells)
  // All the wax belongs to blobs that are in the tree, and haven't ended.
  claim @tree.accounts_for(@tank)
  // The glass is just where its outline says, and the grid's edge is always glass.
  claim every at: Place { (@tank.cells[at] is :glass) == not @outline.holds(at) }
  claim is_sealed(@tank)
  // Only these four tools move pigment between the lamp and its jars, and only three move wax.
  claim every method except [spoon, scoop, reshape, paint] { holds_the_same(@tank, old @tank) }
  claim every method except [spoon, scoop, reshape] {
    wax_in(@tank.cells) == wax_in(old @tank.cells)
  }
  // A lamp never loses or rewrites any of its history.
  claim every method { @tree.grew_from(old @tree) }
  // Nor does it make any up. A blob that a tick or a tool adds to the tree is there to be seen.
  claim every method { @tree.has_no_ghosts(@tank, old @tree.origins.size) }
  // So is a split, since no two of its pieces are in the same blob when that tick or tool is over.
  claim every method { @tree.has_no_false_splits(@tank, old @tree.origins.size) }

// This is the proof that each blob is one connected piece: two cells of wax are in the same blob
// just when a path of wax joins them. Nothing needs to call it, since it's proved for every lamp
// there is.
pub proof fn each_blob_is_one_piece(lamp: Lamp, a: Place, b: Place) {
  require lamp.tank.cells[a].is_wax()
  claim (lamp.tank.cells[a].blob() == lamp.tank.cells[b].blob())
    == paths.are_connected(lamp.tank.cells, a, b)

  if paths.are_connected(lamp.tank.cells, a, b) { paths.stays_in_blob(lamp.tank.cells, a, b) }
}

// A vessel full of liquid, with no wax or heaters.
pub fn Lamp.new(shape: Outline, seed: Int) -> Lamp {
  var vessel = Tank()
  for at in 0..grid.area { vessel.clear(at, is_inside: shape.holds(at)) }
  Lamp { outline: shape, tank: vessel, rng: random.new(seed) }
}

pub fn Lamp.cell_at(self, at: Point) -> Cell {
  if grid.place_at(at) is some(place) { @tank.cells[place] } else { :glass }
}

// The pigments that will blend into the others, for want of a heater to gather them.
pub fn Lamp.missing_tints(self) -> List<Pigment> {
  held = Pigment.all.filter(pigment => @tank.holds(pigment))
  if held.size < 2 { return [] }

  held.filter(pigment => not @heaters.all.any(heater => heater.tint == pigment))
}

// ## What the lamp does by itself

// `power` is 0 when the heaters are off, and 1 as a rule.
pub fn Lamp.tick(edit self, power: F64 = 1.0, finger: Finger? = none) {
  // Left to itself, a lamp keeps every cell of its wax and every grain of each pigment.
  claim holds_the_same(@tank, old @tank)

  // Nor does it make or break any glass.
  claim has_the_same_glass(@tank, old @tank)

  // The labels stay true until the census. A cell takes its label along as it swaps from neighbor
  // to neighbor, and nothing else changes one, so each blob gets there with all of its cells.
  claim never uses Tank.swap except [flow.flow]
  claim never uses Tank.pour
  claim never uses Tank.clear
  claim never uses Family.record_spoonful
  claim before census.update(moved, _) { has_the_same_sizes(moved, old @tank) }

  @heaters.warm(@tank, edit @warmth, power)
  if finger is some(held) { held.change_warmth(@tank, edit @warmth) }
  @warmth.conduct(@tank)
  flow.flow(edit @tank, edit @warmth, @heaters.glow, edit @rng, finger: finger)
  blending.blend(edit @tank, @ticks)
  if power > 0.0 { @heaters.sort_pigments(edit @tank, edit @rng) }
  proof family.still_accounts_for(@tree, @tank, old @tank)
  census.update(edit @tank, edit @tree)
  @blobs = blobs.measure(@tank, @warmth)
  @ticks += 1
}

// ## What a person does

pub fn Lamp.set_heaters(edit self, all: [Heater]) { @heaters = Heaters(all) }

// Swaps the glass for another, unless that's too small. Wax that's left outside goes back in the
// jars, and a heater moves to the nearest place inside.
pub fn Lamp.reshape(edit self, shape: Outline) -> Bool {
  claim before census.update(left, _) { only_lacks_wax(left, old @tank) }

  is_inside = List.filled_by(grid.area, at => shape.holds(at))
  if is_inside.count(it => it) < fewest_vessel_cells { return false }

  for at in 0..grid.area {
    invariant every done in 0..at { (@tank.cells[done] is :glass) == not is_inside[done] }
    invariant only_lacks_wax(@tank, old @tank)

    if is_inside[at] and @tank.cells[at] is not :glass { continue }
    @tank.clear(at, is_inside: is_inside[at])
    @warmth.bring_toward(at, room_degrees, 1.0)
  }

  @outline = shape
  @blobs = sweep_and_take_census(edit @tank, edit @tree, @warmth)
  @set_heaters(@heaters.all.map(heater => Heater { ..heater, at: @nearest_inside(heater.at) }))
  true
}

fn Lamp.nearest_inside(self, at: Point) -> Point {
  if @cell_at(at) is not :glass { return at }

  centers = List.filled_by(grid.area, place => grid.center(place))
  inside = centers.filter(other => @cell_at(other) is not :glass)
  nearest = inside.min_by(other => (other - at).length_squared().to_int_clamped())
  nearest else panic("a vessel isn't empty")
}

pub data Spoonful { at: Point, shade: Shade, radius: F64 = spoon_radius, degrees: F64 = 30.0 }

pub type SpoonResult = poured | no_room | jar_is_empty

// Fills the liquid under the spoon with wax, if the jars have enough for all of it.
pub fn Lamp.spoon(edit self, spoonful: Spoonful) -> SpoonResult {
  claim @tree.splits == old @tree.splits

  // Each piece of a spoonful is a new blob, and takes the place only of liquid.
  claim before census.update(filled, _) {
    only_adds_blobs(filled, old @tank, old @tree.origins.size)
  }

  room = grid.disc(spoonful.at, spoonful.radius).filter(at => @tank.cells[at] is :liquid)
  if room.size < smallest_drop { return :no_room }
  if not @tank.jars.covers(spoonful.shade.dye.times(room.size)) { return :jar_is_empty }

  places = without_crumbs(@tank, room)
  if places.is_empty() { return :no_room }

  pour_pieces(edit @tank, edit @tree, places, spoonful.shade, spoonful.at)
  for at in places { @warmth.bring_toward(at, spoonful.degrees, 1.0) }
  census.update(edit @tank, edit @tree)
  @blobs = blobs.measure(@tank, @warmth)
  :poured
}

pub type PaintResult = painted | no_wax | already_that_color | too_little_paint

// Turns the whole blob at a point one color, if the jars have enough for all of it.
pub fn Lamp.paint(edit self, at: Point, shade: Shade) -> PaintResult {
  spec pressed = old @cell_at(at).blob()

  // No other wax changes color. Nothing moves, and the warmth, the tree and the random numbers that
  // are to come stay as they were.
  claim only_recolors(@tank, old @tank, pressed)
  claim identical(self, Lamp { ..old self, tank: @tank, blobs: @blobs, coats: @coats })

  // Wax is painted unless it's that color already, or there's too little.
  claim result == match pressed {
    none => PaintResult.no_wax
    some(blob) if is_wholly(old @tank, blob, shade.dye) => PaintResult.already_that_color
    some(blob) if has_paint_for(old @tank, blob, shade.dye) => PaintResult.painted
    else => PaintResult.too_little_paint
  }

  // It's all of the blob or none of it, and only a press that paints adds a coat.
  claim if result is :painted and pressed is some(blob) {
    is_wholly(@tank, blob, shade.dye) and @coats == old @coats + [Coat { blob, shade }]
  } else {
    identical(self, old self)
  }

  blob = @cell_at(at).blob() else return :no_wax
  coated = Cell.wax(Wax { dye: shade.dye, blob })
  if @tank.cells.all(cell => cell.blob() != blob or cell == coated) { return :already_that_color }
  if not @tank.paint(blob, shade.dye) { return :too_little_paint }

  proof paths.stays_whole_in_place(@tank.cells, old @tank.cells)
  @coats.push(Coat { blob, shade })
  @blobs = blobs.measure(@tank, @warmth)
  :painted
}

// Puts the wax along a line back in the jars.
pub fn Lamp.scoop(edit self, from: Point, to: Point) {
  claim before census.update(left, _) { only_lacks_wax(left, old @tank) }

  steps = (to - from).length().to_int_clamped(1, 500)
  for step in 0..=steps {
    // The claims about glass are slow to prove without this.
    invariant has_the_same_glass(@tank, old @tank)
    invariant only_lacks_wax(@tank, old @tank)

    for at in grid.disc(from.mix(to, F64(step) / F64(steps)), scoop_radius) {
      if @tank.cells[at].is_wax() { @tank.clear(at) }
    }
  }

  @blobs = sweep_and_take_census(edit @tank, edit @tree, @warmth)
}

// A tool can leave crumbs that are too small to see, so those go back in the jars before the census
// can count them. Returns the blobs that remain.
fn sweep_and_take_census(edit vessel: Tank, edit tree: Family, warmth: Warmth) -> List<Blob> {
  proved require tree.accounts_for(vessel)
  claim tree.accounts_for(vessel) and not census.has_contact(vessel)
  claim has_the_same_glass(vessel, old vessel) and has_whole_blobs(vessel.cells)
  claim tree.grew_from(old tree) and tree.has_no_ghosts(vessel, old tree.origins.size)
  claim tree.has_no_false_splits(vessel, old tree.origins.size)

  for at in crumbs_in(vessel.cells) {
    invariant only_lacks_wax(vessel, old vessel)

    vessel.clear(at)
  }

  census.update(edit vessel, edit tree)
  blobs.measure(vessel, warmth)
}
