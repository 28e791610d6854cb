// All the wax that there is: what's in the lamp, and what's still in the jars. Other
// modules can change it only by the methods here, so they can't make or lose any.
import ./grid { Place }
import ./pigments { Dye, Mix, Pigment, grains_per_cell, only }

pub const cells_per_jar = 2000
pub const grains_per_jar = cells_per_jar * grains_per_cell

pub type BlobId = Int

pub data Wax { dye: Dye, blob: BlobId }

// Everything outside the vessel counts as glass.
pub type Cell = glass | liquid | wax(Wax)

// A cell for each place in the grid.
pub type Cells = List<Cell> where it.size == grid.area

pub fn Cell.is_wax(self) -> Bool { self is :wax(_) }

pub fn Cell.blob(self) -> BlobId? {
  if self is :wax(wax) { wax.blob } else { none }
}

pub fn Cell.grains(self, pigment: Pigment) -> Int {
  if self is :wax(wax) { wax.dye.grains(pigment) } else { 0 }
}

pub spec fn wax_in(cells: [Cell]) -> Int { cells.count(cell => cell.is_wax()) }

pub spec fn grains_in(cells: [Cell], pigment: Pigment) -> Int {
  cells.sum(cell => cell.grains(pigment))
}

pub type Tank { pub readonly cells: Cells, pub readonly spare_cells: Int, pub readonly jars: Mix }
  // The number of wax cells and the amount of each pigment never change.
  claim wax_in(@cells) + @spare_cells == 3 * cells_per_jar
  claim grains_in(@cells, :rose) + @jars.rose == grains_per_jar
  claim grains_in(@cells, :gold) + @jars.gold == grains_per_jar
  claim grains_in(@cells, :azure) + @jars.azure == grains_per_jar
  // No jar gives more than it has.
  claim @jars.covers(Mix {})
  // Only these four can change which blob is where, and each says exactly how it does.
  claim every method except [pour, clear, swap, rename] { has_the_same_labels(self, old self) }

// Whether two lamps hold as many wax cells, and as much of each pigment, leaving the jars aside.
pub spec fn holds_the_same(a: Tank, b: Tank) -> Bool {
  wax_in(a.cells) == wax_in(b.cells)
    and grains_in(a.cells, :rose) == grains_in(b.cells, :rose)
    and grains_in(a.cells, :gold) == grains_in(b.cells, :gold)
    and grains_in(a.cells, :azure) == grains_in(b.cells, :azure)
}

pub spec fn has_the_same_glass(a: Tank, b: Tank) -> Bool {
  every at: Place { (a.cells[at] is :glass) == (b.cells[at] is :glass) }
}

// A cell's label says which blob it belongs to.
pub spec fn has_the_same_labels(a: Tank, b: Tank) -> Bool {
  every at: Place { a.cells[at].blob() == b.cells[at].blob() }
}

pub spec fn has_blob(tank: Tank, blob: BlobId) -> Bool {
  any at: Place { tank.cells[at].blob() == blob }
}

pub spec fn size_of(tank: Tank, blob: BlobId) -> Int {
  tank.cells.count(cell => cell.blob() == blob)
}

pub spec fn has_the_same_sizes(a: Tank, b: Tank) -> Bool {
  every blob: BlobId { size_of(a, blob) == size_of(b, blob) }
}

pub spec fn only_colors_differ(a: Tank, b: Tank) -> Bool {
  has_the_same_glass(a, b) and has_the_same_labels(a, b) and has_the_same_sizes(a, b)
}

// Whether all the wax that's left is as it was, and where it was.
pub spec fn only_lacks_wax(now: Tank, was: Tank) -> Bool {
  every at: Place {
    if now.cells[at].is_wax() { now.cells[at] == was.cells[at] }
  }
}

// Whether the only change is that blobs from `first` on have taken the place of some liquid.
pub spec fn only_adds_blobs(now: Tank, was: Tank, first: BlobId) -> Bool {
  every at: Place {
    now.cells[at] == was.cells[at]
      or (was.cells[at] is :liquid and now.cells[at].blob() is some(blob) and blob >= first)
  }
}

// Whether nothing has changed but the color of this blob, if there is one.
pub spec fn only_recolors(now: Tank, was: Tank, blob: BlobId?) -> Bool {
  every at: Place {
    now.cells[at] == was.cells[at]
      or (blob is not none and was.cells[at].blob() == blob and now.cells[at].blob() == blob)
  }
}

pub spec fn is_wholly(tank: Tank, blob: BlobId, dye: Dye) -> Bool {
  every at: Place {
    if tank.cells[at] is :wax(wax) and wax.blob == blob { wax.dye == dye }
  }
}

// Whether the jars and a blob have enough pigment between them to give all of its cells this dye.
pub spec fn has_paint_for(tank: Tank, blob: BlobId, dye: Dye) -> Bool {
  every pigment: Pigment {
    tank.jars.grains(pigment) + grains_of(tank.cells, blob, pigment)
      >= size_of(tank, blob) * dye.grains(pigment)
  }
}

spec fn grains_of(cells: [Cell], blob: BlobId, pigment: Pigment) -> Int {
  cells.sum(cell => if cell.blob() == blob { cell.grains(pigment) } else { 0 })
}

// Whether the grid's margin is all glass, so that any other cell can look around it.
pub spec fn is_sealed(tank: Tank) -> Bool {
  every at: Place {
    if grid.is_in_margin(at) { tank.cells[at] is :glass }
  }
}

// Solid glass, with all of the wax in the jars.
pub fn Tank.new() -> Tank {
  Tank {
    cells: List.filled(grid.area, Cell.glass),
    spare_cells: 3 * cells_per_jar,
    jars: Mix { rose: grains_per_jar, gold: grains_per_jar, azure: grains_per_jar },
  }
}

// A tank that was put away, unless it has the wrong amount of some pigment.
pub fn Tank.restore(take cells: Cells, jars: Mix) -> Tank? {
  claim if result is some(tank) { tank.cells == cells and tank.jars == jars }

  if jars != jars_left_by(cells) or not jars.covers(Mix {}) { return none }

  Tank { spare_cells: 3 * cells_per_jar - cells.count(cell => cell.is_wax()), cells, jars }
}

// An amount is negative if these cells have more of a pigment than there is.
fn jars_left_by(cells: Cells) -> Mix {
  Mix {
    rose: grains_per_jar - cells.sum(cell => cell.grains(:rose)),
    gold: grains_per_jar - cells.sum(cell => cell.grains(:gold)),
    azure: grains_per_jar - cells.sum(cell => cell.grains(:azure)),
  }
}

pub fn Tank.wax_count(self) -> Int {
  claim result == wax_in(@cells)

  3 * cells_per_jar - @spare_cells
}

// Whether any of the wax in the lamp has this pigment.
pub fn Tank.holds(self, pigment: Pigment) -> Bool {
  claim result == (grains_in(@cells, pigment) > 0)

  @jars.grains(pigment) < grains_per_jar
}

// ## What a person does

// Turns a cell of liquid into wax from the jars, if they have enough for it.
pub fn Tank.pour(edit self, at: Place, wax: Wax) -> Bool {
  claim result == (old @cells[at] is :liquid and old @jars.covers(wax.dye))
  claim if result {
    @cells == (old @cells).with_item_at(at, :wax(wax))
  } else {
    identical(self, old self)
  }

  if @cells[at] is not :liquid or not @jars.covers(wax.dye) { return false }
  @cells[at] = :wax(wax)
  @jars = @jars.minus(wax.dye)
  @spare_cells -= 1
  true
}

// Makes a cell liquid, or glass if it isn't inside the vessel. Any wax goes back to the jars.
pub fn Tank.clear(edit self, at: Place, is_inside: Bool = true) {
  claim @cells == (old @cells).with_item_at(at, if is_inside { :liquid } else { :glass })

  if @cells[at] is :wax(wax) {
    @jars = @jars.plus(wax.dye)
    @spare_cells += 1
  }

  @cells[at] = if is_inside { :liquid } else { :glass }
}

// Gives each cell of a blob one dye from the jars, and puts its old pigment back in them. It's all
// done at once, so the blob's own pigment counts, and nothing changes if there's still too little.
pub fn Tank.paint(edit self, blob: BlobId, dye: Dye) -> Bool {
  claim result == has_paint_for(old self, blob, dye)
  claim if result { is_wholly(self, blob, dye) } else { identical(self, old self) }
  claim only_recolors(self, old self, blob)

  painted = @cells.map(cell => cell.painted(blob, dye))
  proof paint_adds_up(@cells, blob, dye, :rose)
  proof paint_adds_up(@cells, blob, dye, :gold)
  proof paint_adds_up(@cells, blob, dye, :azure)
  left = jars_left_by(painted)
  if not left.covers(Mix {}) { return false }

  @cells = painted
  @jars = left
  true
}

fn Cell.painted(self, blob: BlobId, dye: Dye) -> Cell {
  if @blob() == blob { :wax(Wax { dye, blob }) } else { self }
}

// Painting takes away a blob's own pigment, and adds the dye's once for each of its cells.
proof fn paint_adds_up(cells: [Cell], blob: BlobId, dye: Dye, pigment: Pigment) {
  claim grains_in(cells.map(cell => cell.painted(blob, dye)), pigment)
    == grains_in(cells, pigment)
      - grains_of(cells, blob, pigment)
      + cells.count(cell => cell.blob() == blob) * dye.grains(pigment)

  if cells.size > 0 { paint_adds_up(cells[1..], blob, dye, pigment) }
}

// ## What the lamp does by itself

// This is the only way that wax moves: it changes places with the liquid next to it.
pub fn Tank.swap(edit self, wax: Place, liquid: Place) {
  require grid.are_neighbors(wax, liquid) and @cells[wax].is_wax() and @cells[liquid] is :liquid
  claim @cells == (old @cells).with_item_at(liquid, old @cells[wax]).with_item_at(wax, :liquid)
  claim has_the_same_sizes(self, old self)
  claim holds_the_same(self, old self)

  @cells.swap(wax, liquid)
}

// The wax at `a` gives up to `most` grains of one pigment to the wax at `b`, and takes as many of
// another in return.
pub fn Tank.trade(edit self, a: Place, b: Place, given: Pigment, taken: Pigment, most: Int) {
  claim holds_the_same(self, old self) and has_the_same_sizes(self, old self)

  :wax(first) = @cells[a] else return
  :wax(second) = @cells[b] else return
  grains = min(most, min(first.dye.grains(given), second.dye.grains(taken)))
  if a == b or grains <= 0 { return }

  change = only(taken, grains).minus(only(given, grains))
  @cells[a] = :wax(Wax { ..first, dye: first.dye.plus(change) })
  @cells[b] = :wax(Wax { ..second, dye: second.dye.minus(change) })
}

// Says which blob the wax at a place belongs to.
pub fn Tank.rename(edit self, at: Place, blob: BlobId) {
  claim holds_the_same(self, old self)
  claim if old @cells[at] is :wax(wax) {
    @cells == (old @cells).with_item_at(at, :wax(Wax { dye: wax.dye, blob }))
  } else {
    identical(self, old self)
  }

  :wax(wax) = @cells[at] else return
  if wax.blob != blob { @cells[at] = :wax(Wax { ..wax, blob }) }
}
