// The lamp's caps and feet, which are made to fit whatever glass has been drawn.
import graphics { Texture }
import shading { Quad, Rgba, Vec2, abs, mix, noise, rgb, saturate, smoothstep, sqrt, vec2 }
import ../rules/grid
import ../rules/tank { Tank }
import ./colors { band }
import ./glow
import ./room { bench_y }

const brass = rgb(0.9, 0.52, 0.2)

// A fitting is this much wider than the glass that it holds.
const lip: F32 = 3

// A fitting meets the glass at `joint`, where it has this radius, and reaches up or down to `end`.
// Where the vessel's floor is higher than a foot's joint, the brass may `rise` this far to meet it.
pub data Fitting { x: F32, joint: F32, end: F32, radius: F32, rise: F32 = 0 }

// There's a cap on each of the vessel's highest parts, and a foot under each of its lowest. If the
// vessel would topple off those feet, it gets one under its middle instead.
pub fn fittings(vessel: Tank) -> List<Fitting> {
  first = vessel.cells.find_where(cell => cell is not :glass) else return []
  last = vessel.cells.find_last_where(cell => cell is not :glass) else return []
  (top, bottom) = (grid.row(first), grid.row(last))
  (caps, feet) = (along_row(vessel, top + 2, F32(top - 14)), along_row(vessel, bottom - 2, bench_y))
  inside = grid.places_where(at => vessel.cells[at] is not :glass)
  middle = F32(inside.sum(at => grid.center(at).x) / F64(inside.size))
  is_steady = feet.any(foot => foot.x - foot.radius / 2 <= middle)
    and feet.any(foot => foot.x + foot.radius / 2 >= middle)
  caps + if is_steady { feet } else { [foot_under(middle, floors_of(vessel))] }
}

// How far down the vessel reaches in each column of the grid. It's the bench where there's no
// vessel.
pub fn floors_of(vessel: Tank) -> List<F32> {
  var floors = List.filled(grid.width, bench_y)
  for at, cell in vessel.cells {
    if cell is not :glass { floors[grid.column(at)] = F32(grid.center(at).y) }
  }

  floors
}

fn foot_under(middle: F32, floors: [F32]) -> Fitting {
  // The vessel's floor, from left to right, with x measured from the middle.
  var floor = List<Vec2>()
  for x, y in floors {
    if y < bench_y { floor.push(vec2(F32(x) + 0.5 - middle, y)) }
  }

  // If the middle is between two chambers, the foot has to reach them both.
  right = floor.partition_point(at => at.x < 0)
  to_both = max(-floor[right - 1].x, floor[right].x) + lip
  radius = max(0.6 * min(-floor[0].x, floor[floor.size - 1].x), to_both)
  held = floor.filter(at => abs(at.x) <= radius).map(at => at.y)
  (some(highest), some(lowest)) = (held.min(), held.max()) else panic("the foot reaches the floor")
  Fitting { x: middle, joint: lowest, end: bench_y, radius, rise: lowest - highest }
}

fn along_row(vessel: Tank, y: Int, end: F32) -> List<Fitting> {
  var found = List<Fitting>(), run = 0
  for x in 0..grid.width {
    if vessel.cells[grid.place(x, y)] is not :glass {
      run += 1
    } else if run > 0 {
      found.push(Fitting {
        x: F32(x) - F32(run) / 2,
        joint: F32(y) + 0.5,
        end,
        radius: F32(run) / 2 + lip,
      })

      run = 0
    }
  }

  found
}

fn Fitting.is_foot(self) -> Bool { @end > @joint }

// The quad has room for a foot's shadow.
pub fn Fitting.quad(self) -> Quad {
  start = @joint - @rise
  Quad.rectangle(vec2(@x, (start + @end) / 2), vec2(@radius * 3 + 20, abs(@end - start) + 24), 0)
}

// A cap tapers, and a foot has a waist. `along` goes from 0 at the joint to 1 at the end.
pub fn Fitting.radius_at(self, along: F32) -> F32 {
  if not @is_foot() { return @radius * mix(1, 0.72, along) }

  @radius * (0.58 + max(0.42 - along, (along - 0.42) * 0.66))
}

// The brass stops just inside the vessel, which is drawn over its edge.
fn Fitting.rise_at(self, floors: [F32], x: F32) -> F32 {
  shading.clamp(@joint - floors[x.to_int_clamped(0, grid.width - 1)], 0, @rise)
}

pub fn Fitting.color_at(self, floors: [F32], far_glow: Texture, at: Vec2, blur: F32) -> Rgba {
  length = abs(@end - @joint)
  along = (at.y - @joint) / (@end - @joint)
  radius = @radius_at(saturate(along))
  across = shading.clamp((at.x - @x) / radius, -1, 1)

  // The ends are round, and are seen from the height of the lamp's middle.
  roundness = sqrt(saturate(1 - across * across))
  from_joint = along * length - roundness * saturate(along) * radius * 0.07
  past_ends = max(from_joint - length, -from_joint - @rise_at(floors, at.x))
  cover = smoothstep(blur, -blur, max(abs(at.x - @x) - radius, past_ends))

  cast = glow.light_at(far_glow, vec2(@x + across * @radius * 1.5, mix(@joint, 84, 0.25)))
  metal = brass * (cast * (roundness * 0.7) + shine(across)) * @finish(across, from_joint)
  colors.exposed(metal * cover).with_alpha(max(cover, @shadow_at(at)))
}

// The room's reflection. `across` goes from -1 at the left edge to 1 at the right.
fn shine(across: F32) -> F32 {
  0.025
    + band(across + 0.5, 0.09) * 0.6
    + band(across + 0.42, 0.34) * 0.3
    + band(across - 0.78, 0.12) * 0.14
}

// How much light the metal gives back, with its brush marks and its grooves.
fn Fitting.finish(self, across: F32, from_joint: F32) -> F32 {
  length = abs(@end - @joint)
  past_waist = from_joint - length * (if @is_foot() { 0.42 } else { 0.86 })
  grooves = saturate(band(past_waist, 0.35) + band(from_joint - length + 2, 0.3))
  brushed = 0.88 + noise(vec2(across * 1.5, from_joint * 4)) * 0.24
  brushed * mix(0.55, 1, smoothstep(-0.5, 0.5, past_waist)) * (1 - grooves * 0.7)
}

fn Fitting.shadow_at(self, at: Vec2) -> F32 {
  if not @is_foot() { return 0 }

  0.85 * smoothstep(1.35, 0.85, vec2((at.x - @x) / @radius, (at.y - @end - 1) / 6).length())
}
