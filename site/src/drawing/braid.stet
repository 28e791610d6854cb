// Draws the ribbon: a band of dark silk, with the family tree stitched down it. The present is at
// the top. The ribbon is 100 units wide.
import browser
import gpu
import graphics { Frame }
import shading {
  Camera2d, Quad, Rgb, Rgba, Vec2, abs, black, modulo, noise, rgb, saturate, sin, smoothstep, sqrt,
  vec2,
}
import ../ribbon { Ribbon, Strand }
import ../rules/tank { BlobId }
import ./colors { band, cream }

const units_per_tick = 0.2
const present_y: F32 = 9

// A length of a strand, between two stitches.
data Thread { from: Vec2, to: Vec2, radius: F32, color: Rgb }

// What marks the start of a strand.
type Mark = dot | diamond | ring
data Knot { at: Vec2, mark: Mark }

// All that's in sight, when the tick `now` is at the top and the ribbon is `length` units long.
data Needlework { now: F64, length: F32, threads: List<Thread> = [], knots: List<Knot> = [] }

// If a blob is being watched, all but it and its ancestors are dimmed.
pub fn draw(canvas: HTMLCanvasElement, ribbon: Ribbon, now: F64, watched: BlobId?) {
  frame = Frame.new(canvas)
  blur = 100 / F32(frame.width)
  length = F32(frame.height) * blur
  work = Needlework(ribbon, now, length, watched)
  unrolled = F32(now % 60_000.0 * units_per_tick)
  frame.render_to_screen(black, (edit pass) => {
    pass.camera = Camera2d { top_left: Vec2.zero(), size: vec2(100, length) }
    pass.fill(pixel => silk(pixel.position_2d(), unrolled, blur))
    pass.draw_quads(
      gpu.Buffer.of(work.threads),
      :alpha,
      thread => Quad.stroke(thread.from, thread.to, thread.radius + blur),
      (pixel, thread) => thread.color_at(pixel.position_2d(), blur),
    )
    pass.draw_quads(
      gpu.Buffer.of(work.knots),
      :alpha,
      knot => Quad.square(knot.at, 4),
      (pixel, knot) => knot.color_at(pixel.position_2d(), blur),
    )
  })
}

fn Needlework.new(ribbon: Ribbon, now: F64, length: F32, watched: BlobId?) -> Needlework {
  var work = Needlework { now, length }
  lineage = watched.map(id => ribbon.lineage(id))

  // The dimmed strands go underneath.
  for is_dimmed in [true, false] {
    for id, strand in ribbon.strands {
      if (lineage?.has(id) else true) != is_dimmed { work.add(strand, is_dimmed) }
    }
  }

  work
}

fn Needlework.place(self, tick: Int, across: F64) -> Vec2 {
  vec2(3 + F32(across) * 94, present_y + F32((@now - F64(tick)) * units_per_tick))
}

fn Needlework.add(edit self, strand: Strand, is_dimmed: Bool) {
  brightness: F32 = if is_dimmed { 0.06 } else { 1 }
  first = @threads.size
  for index in reverse 1..strand.stitches.size {
    (last, stitch) = (strand.stitches[index - 1], strand.stitches[index])
    (from, to) = (@place(last.tick, last.across), @place(stitch.tick, stitch.across))
    if to.y > @length + 5 { break }
    if from.y < -5 or from == to { continue }

    @threads.push(Thread {
      from,
      to,
      radius: F32(stitch.width) * 47,
      color: colors.of_mix(stitch.mix) * brightness,
    })
  }

  // Newer lengths go on top, or a color that was just painted would be hidden by the old one.
  @threads[first..].reverse()

  mark: Mark = match strand.origin {
    :spoon(_, _) => :dot
    :split(_) => :diamond
    :merger(_, _) => :ring
  }

  at = @place(strand.mark.tick, strand.mark.across)
  if not is_dimmed and at.y <= @length + 5 { @knots.push(Knot { at, mark }) }
}

// The weave and the hems move down with the stitches, and the sheen stays still.
fn silk(at: Vec2, unrolled: F32, blur: F32) -> Rgb {
  along = at.y - unrolled
  weave = 0.8 + noise(vec2(at.x * 0.06, along * 1.1)) * 0.4
  sheen = 1 + 0.35 * sin(at.y * 0.03 + at.x * 0.02)
  from_middle = abs(at.x - 50)
  dashes = smoothstep(1.4, 1, abs(modulo(along, 4) - 2))
  hem = band(from_middle - 47.2, 0.1 + blur * 0.5) * dashes + band(from_middle - 50, 0.7)
  rgb(0.011, 0.007, 0.022) * (weave * sheen) + rgb(0.3, 0.17, 0.06) * hem
}

// It's shaded by the distance from its line and not from its ends, so that lengths join seamlessly.
fn Thread.color_at(self, at: Vec2, blur: F32) -> Rgba {
  (span, offset) = (@to - @from, at - @from)
  distance =
    (offset - span * saturate(offset.dot(span) / max(span.length_squared(), 0.0001))).length()
  aside = offset.cross(span.normalize_or_zero()) / @radius
  roundness = sqrt(saturate(1 - aside * aside))
  colors.exposed(@color * (0.16 + roundness * roundness * 0.95))
    .with_alpha(smoothstep(0.7, -0.7, (distance - @radius) / blur))
}

fn Knot.color_at(self, at: Vec2, blur: F32) -> Rgba {
  offset = at - @at
  (to_edge, to_cream) = match @mark {
    :dot => (offset.length() - 1.5, offset.length() - 1)
    :diamond => (abs(offset.x) + abs(offset.y) - 2.4, abs(offset.x) + abs(offset.y) - 1.7)
    :ring => (offset.length() - 2.1, abs(offset.length() - 1.35) - 0.35)
  }

  (cream * smoothstep(0.6, -0.6, to_cream / blur)).with_alpha(smoothstep(0.7, -0.7, to_edge / blur))
}
