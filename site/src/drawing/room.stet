// The wall and the workbench behind the lamp, which are lit by its wax.
import graphics { Texture }
import shading { Rgb, Vec2, abs, floor, modulo, noise, rgb, smoothstep, vec2 }
import ./colors { band }
import ./glow

// The lamp stands on the bench at `bench_y`, and the bench meets the wall at `horizon`.
pub const bench_y: F32 = 188
const horizon: F32 = 175

pub fn color_at(far_glow: Texture, at: Vec2, blur: F32) -> Rgb {
  wall(far_glow, at, blur).mix(bench(far_glow, at), smoothstep(-blur, blur, at.y - horizon))
}

fn wall(far_glow: Texture, at: Vec2, blur: F32) -> Rgb {
  halo = band((at - vec2(64, 105)).length(), 125)
  light =
    rgb(0.002, 0.002, 0.005) + rgb(0.012, 0.006, 0.02) * halo + glow.light_at(far_glow, at) * 0.26
  light * ((0.85 + wallpaper(at, blur) * 0.4) * (1 - 0.5 * band(at.y - horizon, 5)))
}

// Rows of overlapping fans. It's 1 on their ribs, and 0 between them.
fn wallpaper(at: Vec2, blur: F32) -> F32 {
  radius: F32 = 12
  row = floor(at.y / radius)
  in_front = vec2(modulo(at.x + row * radius, 2 * radius) - radius, modulo(at.y, radius) - radius)
  behind = vec2(radius - abs(in_front.x), in_front.y)
  distance = if in_front.length() < radius {
    in_front.length()
  } else {
    (behind + vec2(0, radius)).length()
  }

  band(modulo(distance + 2, 4) - 2, 0.15 + blur)
}

fn bench(far_glow: Texture, at: Vec2) -> Rgb {
  nearness = max(at.y - horizon, 0)
  along = (at.x - 64) / (1 + nearness * 0.025)
  grain = noise(vec2(along * 0.02, at.y * 1.1 + noise(vec2(along * 0.03, at.y * 0.2)) * 3))
  pool = band(((at - vec2(64, bench_y)) * vec2(1, 3.6)).length(), 95)
  cast = glow.light_at(far_glow, vec2(64 + along * 0.7, 140))
  light = rgb(0.012, 0.012, 0.024) + (rgb(0.09, 0.06, 0.07) + cast * 0.6) * pool
  rgb(0.42, 0.26, 0.2) * light * (0.65 + grain * 0.55)
}
