// Turns square cells of wax into smooth, rounded blobs that glow.
import graphics { Frame, Texture }
import math { tau }
import shading {
  Rgb, Rgba, Vec2, Vec3, direction, exp, gray, saturate, smoothstep, sqrt, transparent, vec2, vec3,
}
import ../rules/grid { height, width }
import ./colors
import ./layers { sample, sample_smoothly }

// The blurred cells count as wax where they're denser than this.
const surface: F32 = 0.48

// In `field`, alpha is how dense the wax is. It scales the other channels, which are the shares of
// rose and gold, and the temperature over 100. `relief` has the slope of `thickness` and its value.
pub data WaxLayers { field: Texture, relief: Texture }

// `seconds` is how long the picture has had to catch up with the cells since the last frame.
pub fn render(edit frame: Frame, cells: Texture, seconds: F32) -> WaxLayers {
  // Cells move in jumps, so the picture eases after them.
  easing = 1 - exp(-6 * seconds)
  field = frame.render_to_persistent_texture(0, width, height, (edit pass, before) => {
    pass.fill_with_alpha(
      :replace,
      pixel => before.sample(pixel.uv).mix(blurred(cells, pixel.column(), pixel.row()), easing),
    )
  })

  WaxLayers { field, relief: render_relief(edit frame, field) }
}

// Blurs the nearest blob apart from the others, so that two which are close don't seem to touch.
fn blurred(cells: Texture, x: Int, y: Int) -> Rgba {
  var mark = cells.load(x, y).a, marked = transparent, others = transparent
  for down in -4..=4 {
    for across in -4..=4 {
      cell = cells.load(x +% across, y +% down)
      if cell.a == 0 { continue }
      if mark == 0 { mark = cell.a }

      weighted =
        cell.rgb().opaque() * (exp(-vec2(F32(across), F32(down)).length_squared() / 8) / 24)
      if cell.a == mark { marked += weighted } else { others += weighted }
    }
  }

  if marked.a >= others.a { marked } else { others }
}

// Blows each blob up like a balloon, in coarse steps and then fine ones. What it settles to is the
// square of the blob's thickness, which makes a sphere of a round blob.
fn render_relief(edit frame: Frame, field: Texture) -> Texture {
  var swollen = frame.render_to_texture(1, 1, transparent, (edit _) => {})
  for radius in swelling_steps {
    swollen = frame.render_to_texture(width, height, transparent, (edit pass) => {
      pass.fill(pixel => gray(swell(field, swollen, pixel.position_2d(), radius)))
    })
  }

  frame.render_to_texture(width, height, transparent, (edit pass) => pass.fill(pixel => {
    at = pixel.position_2d()
    across = sample(swollen, at + vec2(1, 0)).r - sample(swollen, at - vec2(1, 0)).r
    down = sample(swollen, at + vec2(0, 1)).r - sample(swollen, at - vec2(0, 1)).r
    shading.rgb(across / 2, down / 2, sample(swollen, at).r)
  }))
}

const swelling_steps: [F32; _] = [4, 4, 3.5, 3.5, 3, 3, 2.5, 2.5, 2, 2, 1.5, 1.5, 1]

fn swell(field: Texture, swollen: Texture, at: Vec2, radius: F32) -> F32 {
  inside = smoothstep(surface - 0.25, surface + 0.1, sample(field, at).a)
  if inside == 0 { return 0 }

  var around: F32 = 0
  for turn in 0..8 {
    around += sample(swollen, at + direction(F32(turn) * tau / 8) * radius).r / 8
  }

  (around + radius * radius) * inside
}

// The wax's color at a place, with an alpha of 0 where there's none. A pixel is `blur` cells wide.
pub fn color_at(blobs: WaxLayers, at: Vec2, blur: F32) -> Rgba {
  wax = sample_smoothly(blobs.field, at)
  cover = smoothstep(-0.14 * blur, 0.14 * blur, wax.a - surface)
  if cover == 0 { return transparent }

  shape = sample_smoothly(blobs.relief, at)
  thickness = sqrt(max(shape.b, 0.01) * smoothstep(surface - 0.1, surface + 0.3, wax.a))
  normal = Vec3.of(shape.rg() * -0.5, thickness).normalize_or_zero()
  warmth = smoothstep(0.28, 0.58, wax.b / wax.a)
  lit(colors.of_shares(wax.r / wax.a, wax.g / wax.a), normal, thickness, warmth).with_alpha(cover)
}

// Wax is lit from the bulb below, and glows from within as it warms.
fn lit(color: Rgb, normal: Vec3, thickness: F32, warmth: F32) -> Rgb {
  from_below = saturate(normal.dot(vec3(0.1, 0.85, 0.5)) * 0.6 + 0.4).powi(2)
  core = (1 - exp(-thickness * 0.16)) * normal.z
  rim = saturate(1 - normal.z).powi(3)
  gleam = saturate(normal.dot(vec3(-0.42, -0.52, 0.744))).powi(28)
  body =
    color * (0.08 + from_below * (0.6 + warmth * 0.9) + core * (0.2 + warmth * 0.8) + rim * 0.5)
  body + colors.pearl * (gleam * 0.16 + from_below * from_below * (0.02 + warmth * 0.12))
}

// The light that's given off by the wax at a place.
pub fn light_at(field: Texture, at: Vec2) -> Rgb {
  wax = sample(field, at)
  shares = wax.rgb() / max(wax.a, 0.001)
  colors.of_shares(shares.r, shares.g) * (wax.a * (0.45 + smoothstep(0.28, 0.58, shares.b)))
}
