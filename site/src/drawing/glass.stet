// The vessel, and the liquid that fills it.
import gpu
import graphics { Sampler, Texture }
import shading {
  Rgb, Vec2, exp, floor, noise, random, rgb, saturate, sin, smoothstep, transparent, vec2,
}
import ../rules/grid { Point, point }
import ../rules/outline { Outline }
import ./colors { band }
import ./layers { grid_camera, grid_size }

// The glass reaches this many cells out from the liquid.
pub const thickness: F32 = 1.6

const axis = F32(outline.axis)

// How far a place is from the outline, which is negative inside it, and which way is out.
pub data Wall { distance: F32, outward: Vec2 }

// Where a stroke runs on inside itself, a side has liquid on both hands, and so it isn't a wall.
data Side { from: Vec2, to: Vec2, is_wall: Bool }

fn Side.new(shape: Outline, from: Point, to: Point) -> Side {
  aside = point(from.y - to.y, to.x - from.x).normalize_or_zero() * 0.01
  is_wall = [0.1, 0.5, 0.9].any(along => {
    at = from.mix(to, along)
    shape.goes_round(at + aside) != shape.goes_round(at - aside)
  })

  Side { from: from.to_f32(), to: to.to_f32(), is_wall }
}

// A layer that has the Wall of each place. It only needs drawing when the outline changes.
pub fn render_walls(shape: Outline) -> Texture {
  corners = shape.corners
  sides = gpu.Buffer.of(
    List.filled_by(
      corners.size,
      index => Side(shape, corners[index], corners[(index + 1) % corners.size]),
    )
  )

  is_mirrored = shape.is_mirrored
  graphics.create_texture_by_drawing(
    grid.width * 2,
    grid.height * 2,
    transparent,
    (edit pass) => {
      pass.camera = grid_camera
      pass.fill(pixel => {
        at = pixel.position_2d()
        flip: F32 = if is_mirrored and at.x < axis { -1 } else { 1 }
        wall = nearest_wall(sides.items(), vec2(axis + (at.x - axis) * flip, at.y))
        rgb(wall.distance, wall.outward.x * flip, wall.outward.y)
      })
    },
    sampler: Sampler { repeats: false, mipmaps: false },
  )
}

fn nearest_wall(sides: [Side], at: Vec2) -> Wall {
  var nearest = vec2(1000, 0), turns: F32 = 0
  for side in sides {
    (span, offset) = (side.to - side.from, at - side.from)
    away = offset - span * saturate(offset.dot(span) / max(span.length_squared(), 0.0001))
    if side.is_wall and away.length_squared() < nearest.length_squared() { nearest = away }
    if (side.from.y > at.y) != (side.to.y > at.y) and offset.x < span.x * offset.y / span.y {
      turns += if span.y > 0 { 1 } else { -1 }
    }
  }

  sign: F32 = if turns == 0 { 1 } else { -1 }
  Wall { distance: nearest.length() * sign, outward: nearest.normalize_or_zero() * sign }
}

pub fn wall_at(walls: Texture, at: Vec2) -> Wall {
  on_grid = vec2(shading.clamp(at.x, 0, grid_size.x), shading.clamp(at.y, 0, grid_size.y))
  found = layers.sample(walls, on_grid)
  Wall { distance: found.r + (at - on_grid).length(), outward: found.gb() }
}

// The liquid is brightest above the bulb, and slow shafts of light drift through it.
pub fn liquid(at: Vec2, wall: Wall, glow: Rgb, power: F32, time: F32) -> Rgb {
  lowness = saturate(at.y / grid_size.y)
  shafts = noise(vec2((at.x - axis) / (230 - at.y) * 16, at.y * 0.012 + time * 0.12))
  depth = 1 - 0.6 * exp(min(wall.distance, 0) * 0.1)
  bulb = rgb(0.036, 0.008, 0.06) * (lowness * lowness * power * (0.6 + shafts))
  (rgb(0.004, 0.006, 0.032) + bulb) * depth + glow * 0.3 + (glow * 2 + 0.07) * specks(at, time)
}

// Tiny bubbles drift upward, one in each of a few squares of a lattice.
fn specks(at: Vec2, time: F32) -> F32 {
  drifted = (at + vec2(sin(at.y * 0.09 + time * 0.3) * 1.5, time * 0.9)) / 7
  square = drifted.map(floor)
  seed = (square.x * 3 + square.y * 300).to_int_clamped(0, 9_000_000)
  speck = square + vec2(random(seed), random(seed + 1)) * 0.7 + 0.15
  band((drifted - speck).length(), 0.04) * saturate(random(seed + 2) * 3 - 2)
}

// Lays the glass over what's inside it. Its thick edge catches `glow`, the light of the wax nearby.
pub fn glaze(inside: Rgb, at: Vec2, wall: Wall, glow: Rgb, blur: F32) -> Rgb {
  sheen = rgb(0.62, 0.7, 1)
  faces = band(wall.distance - thickness, 0.3) + band(wall.distance, 0.25) * 0.4
  edge = sheen * (0.018 + faces * 0.13) + glow * (0.5 + faces * 1.6)

  // A window to the upper left leaves one long highlight, and a faint one on the far side.
  facing = wall.outward.dot(vec2(-0.92, -0.39))
  near = smoothstep(0.72, 1, facing)
    * (band(wall.distance + 4, 0.6) * 0.2 + band(wall.distance + 5, 2.5) * 0.015)
  far = smoothstep(-0.4, -1, facing) * band(wall.distance + 2.5, 0.7) * 0.04
  inside.mix(edge, smoothstep(-blur, blur, wall.distance))
    + sheen * ((near + far) * (1.2 - at.y / grid_size.y))
}
