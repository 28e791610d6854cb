// Dotted lines that show where a tool will act.
import math { tau }
import shading { Quad, Rgb, Rgba, Vec2, direction, smoothstep }
import ../hand { Hand }
import ../rules/grid { Point }
import ../rules/heaters
import ../rules/lamp { scoop_radius, spoon_radius }
import ../settings { Settings }
import ./colors { cream }

pub data Dot { at: Vec2, radius: F32, color: Rgb }

pub fn dots(pointer: Hand, chosen: Settings) -> List<Dot> {
  at = pointer.at else return []
  match chosen.tool {
    :heater => circle(at, heaters.reach, colors.of_tint(chosen.tint))
    :spoon => circle(at, spoon_radius, colors.of_mix(chosen.shade.dye))
    :scoop => circle(at, scoop_radius, cream)
  }
}

fn circle(middle: Point, radius: F64, color: Rgb) -> List<Dot> {
  List.filled_by(24, index => Dot {
    at: middle.to_f32() + direction(F32(index) * tau / 24) * F32(radius),
    radius: 0.33,
    color,
  })
}

pub fn Dot.quad(self) -> Quad { Quad.square(@at, @radius + 1) }

pub fn Dot.color_at(self, at: Vec2, blur: F32) -> Rgba {
  @color.with_alpha(smoothstep(0.6, -0.6, ((at - @at).length() - @radius) / blur))
}
