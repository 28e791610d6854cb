// Lays the family tree out as a braid, with one strand for each blob. Places across the ribbon run
// from 0 to 1, and places along it are ticks.
import ./rules/blobs { Blob }
import ./rules/family { Origin }
import ./rules/grid
import ./rules/lamp { Lamp, most_ticks, ticks_per_second }
import ./rules/pigments { Mix }
import ./rules/tank { BlobId }

// How far the ribbon can be wound back.
pub const remembered_ticks = 30 * 60 * ticks_per_second

// It's kept for longer, since a ribbon that's wound right back shows some below its top.
const kept_ticks = remembered_ticks + 5 * 60 * ticks_per_second

const ticks_per_stitch = 5

// How long before its birth a spoonful's strand begins, and parents' strands start to converge.
const lead_ticks = 80

// The room that a mark needs, across the ribbon and along it. As it's drawn, these are one length.
const mark_across = 0.049
const mark_ticks = 23

pub data Stitch { tick: Int, across: F64, width: F64, mix: Mix }

pub data Spot { tick: Int, across: F64 }

// The last stitch of a living blob's strand is always at the present. `drift` is its sideways
// speed, and `mark` is where its origin is shown.
pub data Strand { origin: Origin, mark: Spot, stitches: List<Stitch>, drift: F64 = 0.0 }

pub fn Strand.tip(self) -> Stitch { @stitches[@stitches.size - 1] }

pub type Ribbon { pub readonly strands: Map<BlobId, Strand> = Map(), next_id: BlobId = 0 }

pub fn Ribbon.new() -> Ribbon { Ribbon {} }

// A ribbon that was put away with this lamp, unless it tells another story or couldn't be woven on.
pub fn Ribbon.restore(take strands: Map<BlobId, Strand>, owner: Lamp) -> Ribbon? {
  claim if result is some(ribbon) { identical(ribbon.strands, strands) }

  origins = owner.tree.origins
  is_true = strands.all((id, it) => origins.get(id) == it.origin and it.is_sound(owner.ticks))
    and owner.blobs.all(blob => strands.get(blob.id)?.tip().tick == owner.ticks)
  if is_true { Ribbon { strands, next_id: origins.size } } else { none }
}

// Its stitches are in order, and all of its numbers are safe to work with. A strand may swing past
// the ribbon's edge, and a knot has the grains of many blobs, so those bounds are loose.
fn Strand.is_sound(self, now: Int) -> Bool {
  var last = -most_ticks
  for stitch in @stitches {
    if not (last <= stitch.tick <= now and is_near(stitch.across) and 0.0 < stitch.width < 1.0) {
      return false
    }

    if not (stitch.mix.covers(Mix {}) and most_grains.covers(stitch.mix)) { return false }
    if stitch.mix == Mix {} { return false }
    last = stitch.tick
  }

  @stitches.size >= 2
    and -most_ticks <= @mark.tick <= now
    and is_near(@mark.across)
    and is_near(@drift)
}

const most_grains = Mix { rose: 1 << 40, gold: 1 << 40, azure: 1 << 40 }

fn is_near(across: F64) -> Bool { across.abs() < 100.0 }

// Catches up with a lamp, which has these origins in its family tree and these blobs alive.
pub fn Ribbon.follow(edit self, origins: [Origin], alive: [Blob], tick: Int) {
  for id in @next_id..origins.size {
    first = @first_stitch(origins[id], tick)

    // The pieces of a split share one mark.
    mark = if origins[id] is :split(_)
        and @strands.get(id - 1) is some(last)
        and last.origin == origins[id] {
      last.mark
    } else {
      @free_spot_by(first)
    }

    @strands[id] = Strand { origin: origins[id], mark, stitches: straight_run(first, tick) }
  }

  @next_id = origins.size
  for (blob, lane) in @lanes(alive) {
    if edit @strands.get(blob.id) is some(strand) { strand.grow(blob, lane, tick) }
  }

  if tick % ticks_per_second == 0 {
    @strands.retain((_, strand) => strand.tip().tick >= tick - kept_ticks)
    for _, edit strand in @strands { strand.forget_until(tick - kept_ticks) }
  }
}

// A mark goes at its strand's start, or as little to one side as keeps it off the others. Only if
// the ribbon is full from edge to edge does it go lower down.
fn Ribbon.free_spot_by(self, start: Stitch) -> Spot {
  var tick = start.tick
  loop {
    var taken = List<Spot>()
    for _, strand in @strands {
      if (strand.mark.tick - tick).abs() < mark_ticks { taken.push(strand.mark) }
    }

    for step in 0..=100 {
      for side in [1.0, -1.0] {
        spot = Spot { tick, across: (start.across + side * F64(step) / 100.0).clamp(0.0, 1.0) }
        if taken.all(other => are_clear(spot, other)) { return spot }
      }
    }

    tick -= mark_ticks
  }
}

fn are_clear(a: Spot, b: Spot) -> Bool {
  grid.point((a.across - b.across) / mark_across, F64(a.tick - b.tick) / mark_ticks).length() >= 1.0
}

// The first stitch and the last stay, since that's where the strand joins its parents and children.
fn Strand.forget_until(edit self, tick: Int) {
  stale = @stitches[1..@stitches.size - 1].partition_point(stitch => stitch.tick <= tick)
  @stitches.remove_range(1, 1 + stale)
}

fn straight_run(first: Stitch, until: Int) -> List<Stitch> {
  var stitches: List<Stitch> = [first]
  for tick in first.tick + ticks_per_stitch..until by ticks_per_stitch {
    stitches.push(Stitch { ..first, tick })
  }

  stitches + [Stitch { ..first, tick: until }]
}

fn Ribbon.tip_of(self, id: BlobId) -> Stitch {
  @strands.get(id)?.tip() else panic("a blob's strand is kept for longer than it lives")
}

// A child starts just where its parents end.
fn Ribbon.first_stitch(edit self, origin: Origin, tick: Int) -> Stitch {
  match origin {
    :spoon(shade, column) => Stitch {
      tick: tick - lead_ticks,
      across: (0.5 + F64(column - grid.width / 2) / 80.0).clamp(0.05, 0.95),
      width: 0.02,
      mix: shade.dye,
    }
    :split(parent) => @tip_of(parent)
    :merger(first, second) => {
      knot = meeting_of(@tip_of(first), @tip_of(second), tick)
      for parent in [first, second] {
        if edit @strands.get(parent) is some(strand) { strand.bend_to(knot) }
      }

      knot
    }
  }
}

// The thinner strand goes most of the way.
fn meeting_of(a: Stitch, b: Stitch, tick: Int) -> Stitch {
  across = (a.across * a.width + b.across * b.width) / (a.width + b.width)
  Stitch { tick, across, width: max(a.width, b.width), mix: a.mix.plus(b.mix) }
}

// Nobody knows that two blobs will merge until they do, so their strands are bent afterward.
fn Strand.bend_to(edit self, knot: Stitch) {
  from = max(@stitches[0].tick, knot.tick - lead_ticks)
  for edit stitch in @stitches {
    if stitch.tick <= from { continue }

    progress = F64(stitch.tick - from) / F64(knot.tick - from)
    stitch.across += (knot.across - stitch.across) * progress * progress * (3.0 - 2.0 * progress)
  }

  @stitches[@stitches.size - 1] = Stitch { ..@tip(), tick: knot.tick, across: knot.across }
}

fn width_of(blob: Blob) -> F64 { F64(blob.cells).sqrt() * 0.0016 }

// Spaces the strands evenly. They keep their order until their blobs are well out of it, since each
// crossing makes the tree harder to read.
fn Ribbon.lanes(self, alive: [Blob]) -> List<(Blob, F64)> {
  ordered = alive.sorted_by(
    blob => (@tip_of(blob.id).across * 300.0 + blob.middle.x * 2.0).to_int_clamped()
  )
  gap = (1.0 - alive.sum(width_of)) / F64(alive.size + 1)
  var lanes = List<(Blob, F64)>(), edge = 0.0
  for blob in ordered {
    edge += gap + width_of(blob)
    lanes.push((blob, edge - width_of(blob) / 2.0))
  }

  lanes
}

// The tip swings toward its lane on a damped spring, which leaves a smooth curve behind it.
fn Strand.grow(edit self, blob: Blob, lane: F64, tick: Int) {
  // A tool can change a blob's color while no time passes.
  @stitches[@stitches.size - 1].mix = blob.mix
  tip = @tip()
  if tip.tick == tick { return }

  @drift += (lane - tip.across) * 0.0012 - @drift * 0.07
  next = Stitch {
    tick,
    across: tip.across + @drift,
    width: tip.width + (width_of(blob) - tip.width) * 0.1,
    mix: blob.mix,
  }

  if tip.tick % ticks_per_stitch != 0 { _ = @stitches.pop() }
  @stitches.push(next)
}

// A blob, and each of its ancestors that's still on the ribbon.
pub fn Ribbon.lineage(self, id: BlobId) -> Set<BlobId> {
  var found = Set<BlobId>(), waiting: List<BlobId> = [id]
  while waiting.pop() is some(next) {
    strand = @strands.get(next) else continue
    if not found.has(next) { waiting.append(strand.origin.parents()) }
    found.add(next)
  }

  found
}
