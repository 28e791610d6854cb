// How wax moves. A cell of liquid at a blob's edge swaps with the wax next to it, again and again
// along a straight line, until it comes out on the far side. That's a slide, since the whole line
// of wax has moved up by one cell. Slides are tried at random, and made if they gain enough.
import math { tau }
import random { Rng }
import ./cohesion
import ./finger { Finger }
import ./grid { Place, width }
import ./tank { Tank, has_the_same_glass, has_the_same_sizes, holds_the_same, is_sealed }
import ./warmth { Warmth, lift, turning_degrees }

const tries_per_edge_cell = 4

// These are in the units of the wax's pull. Without the jitter, a flat edge would never move.
const gravity = 0.0016
const drag_per_cell = 0.0013
const jitter = 0.05

// Moves the wax for one tick.
pub fn flow(
  edit tank: Tank,
  edit heat: Warmth,
  glow: [F64],
  edit rng: Rng,
  finger: Finger? = none,
) {
  proved require is_sealed(tank) and glow.size == grid.area
  claim holds_the_same(tank, old tank) and has_the_same_glass(tank, old tank)
  claim has_the_same_sizes(tank, old tank)
  claim never panics

  edge = gaps_to_try(tank, finger)
  var line = List<Place>()
  for _ in 0..edge.size * tries_per_edge_cell {
    gap = edge[rng.below(edge.size)]
    if tank.cells[gap] is not :liquid { continue }

    trace_line(edit line, tank, gap, Heading(rng.float() * tau), rng.float())
    if line.size < 2 { continue }

    resistance = drag_per_cell * F64(line.size) * rng.float() + jitter * (rng.float() - rng.float())
    gain = gravity * work_of_lift(heat, line)
      + gain_in_pull(tank, heat, glow, line)
      + gain_in_lure(finger, line)
    if gain > resistance and not cohesion.would_crumble(tank, gap, line[line.size - 1]) {
      slide(edit tank, edit heat, line)
    }
  }
}

// The gaps near a finger that's pulling are listed several times, so that the wax keeps up with it.
fn gaps_to_try(tank: Tank, finger: Finger?) -> List<Place> {
  proved require is_sealed(tank)

  var gaps = liquid_beside_wax(tank)
  if finger is some(held) {
    lured = gaps.filter(at => held.lure(at) > 0.0)
    for _ in 0..3 { gaps.extend(lured) }
  }

  gaps
}

fn liquid_beside_wax(tank: Tank) -> List<Place> {
  proved require is_sealed(tank)
  claim never panics

  var edge = List<Place>()
  for at, cell in tank.cells {
    if cell is :liquid and grid.steps.any(step => tank.cells[at + step].is_wax()) { edge.push(at) }
  }

  edge
}

// Whether this is a cell of liquid, and then cells of wax that are each next to the one before. It
// never comes back to a place.
spec fn is_line(tank: Tank, line: [Place]) -> Bool {
  line.size > 0 and tank.cells[line[0]] is :liquid and every index in 1..line.size {
    tank.cells[line[index]].is_wax()
      and grid.are_neighbors(line[index], line[index - 1])
      and every earlier in 0..index { line[earlier] != line[index] }
  }
}

// A direction on the grid: a step across, a step up or down, and the share of steps that go across.
data Heading { across: Int, down: Int, sideways_share: F64 }
  where across.abs() == 1 and down.abs() == width

fn Heading.new(angle: F64) -> Heading {
  (x, y) = (angle.cos(), angle.sin())
  Heading {
    across: if x > 0.0 { 1 } else { -1 },
    down: if y > 0.0 { width } else { -width },
    sideways_share: x.abs() / (x.abs() + y.abs()),
  }
}

// How far a place is toward the corner of the grid that this leads to.
spec fn Heading.headway(self, at: Int) -> Int {
  (x, y) = (at % width, at / width)
  (if @across > 0 { x } else { -x }) + (if @down > 0 { y } else { -y })
}

// Makes `line` the gap, and then the wax that's met by going from neighbor to neighbor on a
// heading. `phase`, from 0 to 1, shifts the places where the line steps sideways.
fn trace_line(edit line: List<Place>, tank: Tank, gap: Place, heading: Heading, phase: F64) {
  proved require is_sealed(tank) and tank.cells[gap] is :liquid
  claim is_line(tank, line) and line[0] == gap
  claim never panics

  var at: Int = gap, owed = phase
  line.clear()
  loop {
    invariant 0 <= at < grid.area and tank.cells[at] is not :glass
    invariant if line.is_empty() {
      at == gap
    } else {
      is_line(tank, line)
        and line[0] == gap
        and tank.cells[at].is_wax()
        and grid.are_neighbors(at, line[line.size - 1])
    }

    // It can't come back to a place, since each step takes it farther the same way.
    invariant every done in line { heading.headway(done) < heading.headway(at) }

    line.push(at)
    owed += heading.sideways_share
    if owed >= 1.0 {
      owed -= 1.0
      at += heading.across
    } else {
      at += heading.down
    }

    prove heading.headway(at) > heading.headway(line[line.size - 1])
    if not tank.cells[at].is_wax() { return }
  }
}

// What's gained from warmth and weight if each cell of wax moves to the place before it in a line.
fn work_of_lift(heat: Warmth, line: [Place]) -> F64 {
  // Raising wax never pays unless some of it is above the turning temperature.
  claim if only_raises_cold_wax(heat, line) { result <= 0.0 }

  var work = 0.0
  for index in 1..line.size {
    (from, to) = (line[index], line[index - 1])
    if to == from - width { work += lift(heat.degrees[from]) }
    if to == from + width { work -= lift(heat.degrees[from]) }
  }

  work
}

spec fn only_raises_cold_wax(heat: Warmth, line: [Place]) -> Bool {
  every index in 1..line.size {
    heat.degrees[line[index]] <= turning_degrees
      and grid.row(line[index - 1]) <= grid.row(line[index])
  }
}

// Only the two ends of a line change a blob's shape.
fn gain_in_pull(tank: Tank, heat: Warmth, glow: [F64], line: [Place]) -> F64 {
  proved require is_sealed(tank)
    and is_line(tank, line)
    and line.size >= 2
    and glow.size == grid.area

  (gap, first, last) = (line[0], line[1], line[line.size - 1])
  cohesion.pull(tank, heat, glow, first, gap, last)
    - cohesion.pull(tank, heat, glow, last, last, last)
}

fn gain_in_lure(finger: Finger?, line: [Place]) -> F64 {
  held = finger else return 0.0
  held.lure(line[0]) - held.lure(line[line.size - 1])
}

fn slide(edit tank: Tank, edit heat: Warmth, line: [Place]) {
  proved require is_line(tank, line)
  claim holds_the_same(tank, old tank) and has_the_same_glass(tank, old tank)
  claim has_the_same_sizes(tank, old tank)
  claim never panics

  for index in 1..line.size {
    invariant tank.cells[line[index - 1]] is :liquid
    invariant every later in index..line.size {
      tank.cells[line[later]] == (old tank).cells[line[later]]
    }

    tank.swap(line[index], line[index - 1])
    heat.swap(line[index], line[index - 1])
  }
}
