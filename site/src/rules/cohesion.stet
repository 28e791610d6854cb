// The wax's pull on itself, which rounds a blob and keeps it from crumbling.
import ./grid { Place, width }
import ./tank { BlobId, Tank, is_sealed }
import ./warmth { Warmth }

// How strongly wax is drawn to each thing, where the rest of its own blob is 1. Rising wax holds
// only loosely to sinking wax, which is why a blob pinches apart. Other blobs have a skin that
// pushes it away, except where a heater has melted that.
const to_unlike_wax = 0.3
const to_other_blob = -1.0
const to_glass = 0.12
const melting_glow = 0.05

// Warm wax also clings to a heater's coil, so it swells there before it breaks free.
const to_coil = 0.5

// Wax doesn't shed a drop of fewer cells than this.
pub const smallest_drop = 24

// No bond reaches past the grid's margin.
data Bond { step: Int, strength: F64 } where -grid.margin * width <= step <= grid.margin * width

// A cell feels the others for some way around, since with only its neighbors blobs would be square.
const bonds = all_bonds()

fn all_bonds() -> List<Bond> {
  var found = List<Bond>()
  for y in -4..=4 {
    for x in -4..=4 {
      squared = x * x + y * y
      strength = 22 - squared + (if squared <= 2 { 55 } else { 0 })
      if squared > 0 and strength > 0 {
        found.push(Bond { step: y * width + x, strength: F64(strength) })
      }
    }
  }

  total = found.sum(bond => bond.strength)
  found.map(bond => Bond { ..bond, strength: bond.strength / total })
}

// How well the wax that's now at `wax` would be held at `at`, once `vacated` is liquid. It's 1 deep
// inside a blob, and about a half at a flat edge.
pub fn pull(tank: Tank, warmth: Warmth, glow: [F64], wax: Place, at: Place, vacated: Place) -> F64 {
  proved require is_sealed(tank) and glow.size == grid.area
  proved require tank.cells[wax].is_wax() and tank.cells[at] is not :glass
  claim never panics

  :wax(own) = tank.cells[wax] else panic("only wax is pulled")
  is_buoyant = warmth.is_buoyant(wax)
  var sum = if is_buoyant { to_coil * glow[at] * glow[at] } else { 0.0 }
  for bond in bonds {
    near = at + bond.step
    if near == vacated { continue }

    sum += bond.strength * match tank.cells[near] {
      :liquid => 0.0
      :glass => to_glass
      :wax(other) if other.blob != own.blob => if glow[near] > melting_glow {
        1.0
      } else {
        to_other_blob
      }
      :wax(_) => if warmth.is_buoyant(near) == is_buoyant { 1.0 } else { to_unlike_wax }
    }
  }

  sum
}

// The eight cells around a place, in order.
const ring: [Int; 8] = [1, 1 + width, width, width - 1, -1, -1 - width, -width, 1 - width]

// Whether too small a drop would break off a blob, if it filled one place and vacated another.
pub fn would_crumble(tank: Tank, filled: Place, vacated: Place) -> Bool {
  proved require is_sealed(tank) and tank.cells[filled] is :liquid and tank.cells[vacated].is_wax()
  claim never panics

  move = Move { filled, vacated, blob: tank.cells[vacated].blob() }
  if not grid.steps.any(step => move.leaves_wax(tank, filled + step)) { return true }

  // Nothing breaks off while the wax around the vacated place is all in one arc.
  var arcs = 0
  for index, step in ring {
    next = vacated + ring[(index + 1) % 8]
    if move.leaves_wax(tank, vacated + step) and not move.leaves_wax(tank, next) { arcs += 1 }
  }

  arcs > 1 and grid.steps.any(step => move.leaves_crumb(tank, vacated + step))
}

data Move { filled: Place, vacated: Place, blob: BlobId? }

fn Move.leaves_wax(self, tank: Tank, at: Place) -> Bool {
  at == @filled or (at != @vacated and tank.cells[at].blob() == @blob)
}

fn Move.leaves_crumb(self, tank: Tank, start: Place) -> Bool {
  proved require is_sealed(tank) and tank.cells[@filled] is :liquid and @blob is not none
  claim never panics

  if not @leaves_wax(tank, start) { return false }

  var drop: List<Place> = [start], searched = 0
  while searched < drop.size < smallest_drop {
    invariant every at in drop { tank.cells[at] is not :glass }

    for step in grid.steps {
      near = drop[searched] + step
      if @leaves_wax(tank, near) and not drop.has(near) { drop.push(near) }
    }

    searched += 1
  }

  drop.size < smallest_drop
}
