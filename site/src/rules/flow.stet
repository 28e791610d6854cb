// How wax moves. A cell of liquid at a blob's edge swaps with the wax next to it, again and again
// along a straight line, until it comes out on the far side. That's a slide, since the whole line
// of wax has moved up by one cell. Slides are tried at random, and made if they gain enough.
import math { tau }
import random { Rng }
import ./cohesion
import ./finger { Finger }
import ./grid { Place, width }
import ./tank { Tank, has_the_same_glass, has_the_same_sizes, holds_the_same, is_sealed }
import ./warmth { Warmth, lift, turning_degrees }

const tries_per_edge_cell = 4

// These are in the units of the wax's pull. Without the jitter, a flat edge would never move.
const gravity = 0.0016
const drag_per_cell = 0.0013
const jitter = 0.05

// Moves the wax for one tick.
pub fn flow(
  edit tank: Tank,
  edit warmth: Warmth,
  glow: [F64],
  edit rng: Rng,
  finger: Finger? = none,
) {
  proved require is_sealed(tank) and glow.size == grid.area
  claim holds_the_same(tank, old tank) and has_the_same_glass(tank, old tank)
  claim has_the_same_sizes(tank, old tank)
  claim never panics

  // Cold wax is raised, or warm wax lowered, only where its pull on itself and a finger's come
  // within a jitter of favoring that.
  claim before slide(now, warmth_now, line) {
    if is_against_lift(warmth_now, line) {
      gain_in_pull(now, warmth_now, glow, line) + gain_in_lure(finger, line) > -jitter
    }
  }

  claim never uses Tank.swap except [slide]

  edge = gaps_to_try(tank, finger)
  var line = List<Place>()
  for _ in 0..edge.size * tries_per_edge_cell {
    gap = edge[rng.below(edge.size)]
    if tank.cells[gap] is not :liquid { continue }

    trace_line(edit line, tank, gap, Heading(rng.float() * tau), rng.float())
    if line.size < 2 { continue }

    try_slide(edit tank, edit warmth, glow, finger, line, resistance_to(line, edit rng))
  }
}

fn resistance_to(line: [Place], edit rng: Rng) -> F64 {
  claim result >= -jitter

  drag_per_cell * F64(line.size) * rng.float() + jitter * (rng.float() - rng.float())
}

// Makes a slide if it gains more than this resistance, and leaves no crumb.
fn try_slide(
  edit tank: Tank,
  edit warmth: Warmth,
  glow: [F64],
  finger: Finger?,
  line: [Place],
  resistance: F64,
) {
  proved require is_sealed(tank)
    and glow.size == grid.area
    and is_line(tank, line)
    and line.size >= 2
  spec pulls = gain_in_pull(old tank, old warmth, glow, line) + gain_in_lure(finger, line)
  spec crumbles = cohesion.would_crumble(old tank, line[0], line[line.size - 1])

  // Lift never brings about a slide that goes against it, or stops one that goes with it. A slide
  // has been made if its gap is filled.
  claim if is_against_lift(old warmth, line) and tank.cells[line[0]].is_wax() { pulls > resistance }
  claim if is_with_lift(old warmth, line) and pulls > resistance and not crumbles {
    tank.cells[line[0]].is_wax()
  }

  claim holds_the_same(tank, old tank) and has_the_same_glass(tank, old tank)
  claim has_the_same_sizes(tank, old tank)
  claim never panics

  gain = total_gain(
    work_of_lift(warmth, line),
    gain_in_pull(tank, warmth, glow, line),
    gain_in_lure(finger, line),
  )
  if gain > resistance and not cohesion.would_crumble(tank, line[0], line[line.size - 1]) {
    slide(edit tank, edit warmth, line)
  }
}

fn total_gain(work: F64, pull: F64, lure: F64) -> F64 {
  // Rounding never makes the work of lift count the wrong way.
  claim every bar: F64 {
    if work <= 0.0 and result > bar { pull + lure > bar }
  }

  claim every bar: F64 {
    if work >= 0.0 and pull + lure > bar { result > bar }
  }

  gravity * work + pull + lure
}

// The gaps near a finger that's pulling are listed several times, so that the wax keeps up with it.
fn gaps_to_try(tank: Tank, finger: Finger?) -> List<Place> {
  proved require is_sealed(tank)

  var gaps = liquid_beside_wax(tank)
  if finger is some(held) {
    lured = gaps.filter(at => held.lure(at) > 0.0)
    for _ in 0..3 { gaps.extend(lured) }
  }

  gaps
}

fn liquid_beside_wax(tank: Tank) -> List<Place> {
  proved require is_sealed(tank)
  claim never panics

  var edge = List<Place>()
  for at, cell in tank.cells {
    if cell is :liquid and grid.steps.any(step => tank.cells[at + step].is_wax()) { edge.push(at) }
  }

  edge
}

// Whether this is a cell of liquid, and then cells of wax that are each next to the one before. It
// never comes back to a place.
spec fn is_line(tank: Tank, line: [Place]) -> Bool {
  line.size > 0 and tank.cells[line[0]] is :liquid and every index in 1..line.size {
    tank.cells[line[index]].is_wax()
      and grid.are_neighbors(line[index], line[index - 1])
      and every earlier in 0..index { line[earlier] != line[index] }
  }
}

// A direction on the grid: a step across, a step up or down, and the share of steps that go across.
data Heading { across: Int, down: Int, sideways_share: F64 }
  where across.abs() == 1 and down.abs() == width

fn Heading.new(angle: F64) -> Heading {
  (x, y) = (angle.cos(), angle.sin())
  Heading {
    across: if x > 0.0 { 1 } else { -1 },
    down: if y > 0.0 { width } else { -width },
    sideways_share: x.abs() / (x.abs() + y.abs()),
  }
}

// How far a place is toward the corner of the grid that this leads to.
spec fn Heading.headway(self, at: Int) -> Int {
  (x, y) = (at % width, at / width)
  (if @across > 0 { x } else { -x }) + (if @down > 0 { y } else { -y })
}

// Makes `line` the gap, and then the wax that's met by going from neighbor to neighbor on a
// heading. `phase`, from 0 to 1, shifts the places where the line steps sideways.
fn trace_line(edit line: List<Place>, tank: Tank, gap: Place, heading: Heading, phase: F64) {
  proved require is_sealed(tank) and tank.cells[gap] is :liquid
  claim is_line(tank, line) and line[0] == gap
  claim never panics

  var at: Int = gap, owed = phase
  line.clear()
  loop {
    // It stays inside the glass, so the next step is on the grid.
    invariant 0 <= at < grid.area and tank.cells[at] is not :glass

    // It can't come back to a place, since each step takes it farther the same way.
    invariant every done in line { heading.headway(done) < heading.headway(at) }

    line.push(at)
    owed += heading.sideways_share
    if owed >= 1.0 {
      owed -= 1.0
      at += heading.across
    } else {
      at += heading.down
    }

    prove heading.headway(at) > heading.headway(line[line.size - 1])
    if not tank.cells[at].is_wax() { return }
  }
}

// What's gained from warmth and weight if each cell of wax moves to the place before it in a line.
fn work_of_lift(warmth: Warmth, line: [Place]) -> F64 {
  // Raising cold wax never pays, and nor does lowering warm wax. The reverse never costs anything.
  claim if is_against_lift(warmth, line) { result <= 0.0 }
  claim if is_with_lift(warmth, line) { result >= 0.0 }

  var work = 0.0
  for index in 1..line.size {
    (from, to) = (line[index], line[index - 1])
    if to == from - width { work += lift(warmth.degrees[from]) }
    if to == from + width { work -= lift(warmth.degrees[from]) }
  }

  work
}

// Whether a slide raises no wax that's above the turning temperature, and lowers none that's below.
spec fn is_against_lift(warmth: Warmth, line: [Place]) -> Bool {
  every index in 1..line.size {
    (degrees, climb) = (warmth.degrees[line[index]], climb_at(line, index))
    (climb <= 0 or degrees <= turning_degrees) and (climb >= 0 or degrees >= turning_degrees)
  }
}

// Whether a slide raises no wax that's below the turning temperature, and lowers none that's above.
spec fn is_with_lift(warmth: Warmth, line: [Place]) -> Bool {
  every index in 1..line.size {
    (degrees, climb) = (warmth.degrees[line[index]], climb_at(line, index))
    (climb <= 0 or degrees >= turning_degrees) and (climb >= 0 or degrees <= turning_degrees)
  }
}

// The number of rows by which a slide raises one cell of its line.
spec fn climb_at(line: [Place], index: Int) -> Int {
  require 1 <= index < line.size

  grid.row(line[index]) - grid.row(line[index - 1])
}

// Only the two ends of a line change a blob's shape.
fn gain_in_pull(tank: Tank, warmth: Warmth, glow: [F64], line: [Place]) -> F64 {
  proved require is_sealed(tank)
    and is_line(tank, line)
    and line.size >= 2
    and glow.size == grid.area

  (gap, first, last) = (line[0], line[1], line[line.size - 1])
  cohesion.pull(tank, warmth, glow, first, gap, last)
    - cohesion.pull(tank, warmth, glow, last, last, last)
}

fn gain_in_lure(finger: Finger?, line: [Place]) -> F64 {
  proved require line.size > 0
  claim never panics

  held = finger else return 0.0
  held.lure(line[0]) - held.lure(line[line.size - 1])
}

fn slide(edit tank: Tank, edit warmth: Warmth, line: [Place]) {
  proved require is_line(tank, line)
  claim holds_the_same(tank, old tank) and has_the_same_glass(tank, old tank)
  claim has_the_same_sizes(tank, old tank)
  claim never panics

  // Each cell of wax moves by one place, with its label, its color and its warmth.
  claim every index in 1..line.size {
    tank.cells[line[index - 1]] == (old tank).cells[line[index]]
      and identical(warmth.degrees[line[index - 1]], (old warmth).degrees[line[index]])
  }

  claim tank.cells[line[line.size - 1]] is :liquid
  claim every at: Place { line.has(at) or tank.cells[at] == (old tank).cells[at] }

  for index in 1..line.size {
    invariant every done in 1..index {
      tank.cells[line[done - 1]] == (old tank).cells[line[done]]
        and identical(warmth.degrees[line[done - 1]], (old warmth).degrees[line[done]])
    }

    // The gap travels along the line, just behind the wax that's still to move.
    invariant tank.cells[line[index - 1]] is :liquid
    invariant every later in index..line.size {
      tank.cells[line[later]] == (old tank).cells[line[later]]
        and identical(warmth.degrees[line[later]], (old warmth).degrees[line[later]])
    }

    tank.swap(line[index], line[index - 1])
    warmth.swap(line[index], line[index - 1])
  }
}
