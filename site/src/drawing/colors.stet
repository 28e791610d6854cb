// The colors of wax and of light, which the lamp and its ribbon share.
import graphics { Fragment }
import shading { Rgb, exp, fract, rgb, saturate, smoothstep, sqrt }
import ../rules/pigments { Mix, Pigment }

const rose = rgb(1, 0.025, 0.13)
const ember = rgb(1, 0.15, 0.012)
const gold = rgb(1, 0.5, 0.02)
const jade = rgb(0.04, 0.75, 0.2)
const azure = rgb(0.015, 0.36, 1)
const violet = rgb(0.36, 0.06, 1)
pub const cream = rgb(1, 0.9, 0.75)
pub const pearl = rgb(1, 0.64, 0.7)

// The color of wax that has these shares of two pigments, the rest being azure. Two pigments make a
// pure hue. The third pales it toward pearl, where real paint would turn to mud.
pub fn of_shares(rose_share: F32, gold_share: F32) -> Rgb {
  azure_share = saturate(1 - rose_share - gold_share)
  least = min(rose_share, min(gold_share, azure_share))
  rest = max(1 - 3 * least, 0.001)
  (r, g, a) =
    ((rose_share - least) / rest, (gold_share - least) / rest, (azure_share - least) / rest)
  unmixed = rose * favor(2 * r - 1) + gold * favor(2 * g - 1) + azure * favor(2 * a - 1)
  mixed = ember * favor(2 * min(r, g)) + jade * favor(2 * min(g, a)) + violet * favor(2 * min(a, r))
  (unmixed + mixed).mix(pearl, saturate(3 * least).powi(6))
}

// Leans toward the nearer of two hues, since some of those between them are drab.
fn favor(share: F32) -> F32 { smoothstep(0, 1, share) }

pub fn of_mix(mix: Mix) -> Rgb {
  total = F32(mix.rose + mix.gold + mix.azure)
  of_shares(F32(mix.rose) / total, F32(mix.gold) / total)
}

// The color of a heater, which may be plain.
pub fn of_tint(tint: Pigment?) -> Rgb {
  tint.map(pigment => of_mix(pigments.only(pigment, 1))) else cream
}

// Brings any amount of light into the screen's range, so that bright colors fade gently to white.
pub fn exposed(light: Rgb) -> Rgb {
  light.map(amount => saturate(1 - exp(-1.7 * amount)).pow(1.15))
}

// Adds a grain that's too fine to see, without which dark gradients would show as stripes.
pub fn dithered(color: Rgb, pixel: Fragment) -> Rgb {
  grain = fract(52.98 * fract(pixel.x * 0.06711 + pixel.y * 0.00584)) - 0.5
  color.map(amount => amount + sqrt(max(amount, 0)) * grain / 110)
}

// A soft band, which is 1 where `distance` is 0.
pub fn band(distance: F32, width: F32) -> F32 { exp(-(distance * distance) / (width * width)) }
