// Helpers for textures that cover the lamp's grid.
import graphics { Frame, Texture }
import shading { Camera2d, Rgb, Rgba, Vec2, black, exp, floor, transparent, vec2 }
import ../rules/grid

pub const grid_size = vec2(F32(grid.width), F32(grid.height))
pub const grid_camera = Camera2d { top_left: Vec2.zero(), size: grid_size }

// `at` is measured in cells, as it is wherever the lamp is drawn.
pub fn sample(layer: Texture, at: Vec2) -> Rgba { layer.sample(at / grid_size) }

// Reads a layer of one pixel for each cell through a cubic spline, which hides the cells' corners.
// Four blended samples, carefully placed, do the work of sixteen.
pub fn sample_smoothly(layer: Texture, at: Vec2) -> Rgba {
  cell = (at - 0.5).map(floor)
  t = at - 0.5 - cell
  u = vec2(1, 1) - t
  far_weight = (t * 3 + t * t * 3 - t * t * t * 2 + 1) / 6
  near = cell + 0.5 - u * u * u / 6 / (vec2(1, 1) - far_weight)
  far = cell + 1.5 + t * t * t / 6 / far_weight
  above = sample(layer, near).mix(sample(layer, vec2(far.x, near.y)), far_weight.x)
  below = sample(layer, vec2(near.x, far.y)).mix(sample(layer, far), far_weight.x)
  above.mix(below, far_weight.y)
}

// Spreads a layer's light about this many of its pixels each way.
pub fn render_blurred(edit frame: Frame, layer: Texture, spread: F32) -> Texture {
  var blurred = layer
  for way in [vec2(1 / F32(layer.width), 0), vec2(0, 1 / F32(layer.height))] {
    blurred = frame.render_to_texture(layer.width, layer.height, transparent, (edit pass) => {
      pass.fill(pixel => blur_along(blurred, pixel.uv, way * spread))
    })
  }

  blurred
}

fn blur_along(layer: Texture, uv: Vec2, spread: Vec2) -> Rgb {
  var sum = black
  for tap in -12..=12 {
    offset = F32(tap) / 4
    sum += layer.sample(uv + spread * offset).rgb() * (exp(-offset * offset / 2) / 10)
  }

  sum
}
