// How warm each cell is, in degrees Celsius, and what that does to the weight of wax.
import ./grid { Place }
import ./tank { Cell, Tank, is_sealed }

pub const room_degrees = 25.0
pub const turning_degrees = 40.0
pub const hottest_degrees = 75.0

// Wax gets no lighter or heavier once it's this many degrees from turning.
const greatest_lift = 12.0

// How hard the liquid pushes a cell of wax upward. It's negative for wax that sinks.
pub fn lift(degrees: F64) -> F64 {
  // Wax is buoyant above its turning temperature, and only there.
  claim (result > 0.0) == (degrees > turning_degrees)
  claim (result < 0.0) == (degrees < turning_degrees)

  (degrees - turning_degrees).clamp(-greatest_lift, greatest_lift)
}

// Each of these is the share of a difference in temperature that flows in one tick. Wax parts with
// its warmth slowly in open liquid, so a blob stays warm until it comes to the glass.
const like_to_like = 0.2
const wax_to_liquid = 0.01
const through_glass = 0.4
const wax_to_room = 0.003
const liquid_to_room = 0.006

// The same heat changes the temperature of wax less than that of liquid.
fn response(cell: Cell) -> F64 {
  if cell.is_wax() { 1.0 / 6.0 } else { 1.0 }
}

pub type Warmth { pub readonly degrees: List<F64> }
  claim @degrees.size == grid.area

pub fn Warmth.new() -> Warmth { Warmth { degrees: List.filled(grid.area, room_degrees) } }

// Warmth that was put away, unless no lamp could have it. The slack is for rounding.
pub fn Warmth.restore(take degrees: List<F64>) -> Warmth? {
  claim if result is some(warmth) { identical(warmth.degrees, degrees) }

  is_possible = degrees.all(it => room_degrees - 0.001 <= it <= hottest_degrees + 0.001)
  if is_possible and degrees.size == grid.area { Warmth { degrees } } else { none }
}

pub fn Warmth.is_buoyant(self, at: Place) -> Bool {
  claim result == (lift(@degrees[at]) > 0.0)

  @degrees[at] > turning_degrees
}

// Moves a cell's temperature some share of the way to another.
pub fn Warmth.bring_toward(edit self, at: Place, degrees: F64, share: F64) {
  @degrees[at] += (degrees - @degrees[at]) * share
}

// Cells take their warmth with them when they move.
pub fn Warmth.swap(edit self, a: Place, b: Place) { @degrees.swap(a, b) }

// Spreads warmth between neighbors for one tick, and loses some to the room.
pub fn Warmth.conduct(edit self, tank: Tank) {
  proved require is_sealed(tank)
  claim never panics

  for at, cell in tank.cells {
    if cell is :glass { continue }

    var loss = if cell.is_wax() { wax_to_room } else { liquid_to_room }
    for step in grid.steps {
      if tank.cells[at + step] is :glass {
        loss += through_glass
      } else if step > 0 {
        @exchange(tank, at, at + step)
      }
    }

    @bring_toward(at, room_degrees, min(loss * response(cell), 1.0))
  }
}

fn Warmth.exchange(edit self, tank: Tank, a: Place, b: Place) {
  are_alike = tank.cells[a].is_wax() == tank.cells[b].is_wax()
  heat = (@degrees[b] - @degrees[a]) * (if are_alike { like_to_like } else { wax_to_liquid })
  @degrees[a] += heat * response(tank.cells[a])
  @degrees[b] -= heat * response(tank.cells[b])
}
