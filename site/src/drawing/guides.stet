// Dotted lines that show where a tool will act.
import math { tau }
import shading { Quad, Rgb, Rgba, Vec2, black, direction, smoothstep }
import ../hand { Hand }
import ../rules/grid { Point, point }
import ../rules/heaters
import ../rules/lamp { scoop_radius, spoon_radius }
import ../rules/outline { axis, bottom_right, reflected, top_left }
import ../settings { Settings }
import ./colors { cream }

pub data Dot { at: Vec2, radius: F32, color: Rgb }

pub fn dots(pointer: Hand, chosen: Settings) -> List<Dot> {
  match (chosen.tool, pointer.at) {
    (:glass, _) =>
      drawing_board(chosen.is_mirrored) + sketch(pointer, chosen.is_mirrored) + cursor(pointer)
    (_, none) => []
    (:touch, some(at)) if pointer.grip is not none => circle(at, chosen.touch.reach, cream)
    (:touch, _) => cursor(pointer)
    (:heater, some(at)) => circle(at, heaters.reach, colors.of_tint(chosen.tint))
    (:spoon, some(at)) => circle(at, spoon_radius, colors.of_mix(chosen.shade.dye))
    (:scoop, some(at)) => circle(at, scoop_radius, cream)
    (:paint, some(at)) => ring(at, colors.of_mix(chosen.shade.dye))
  }
}

// The browser draws no pointer for the keys.
fn cursor(pointer: Hand) -> List<Dot> {
  at = pointer.at else return []
  circle(at, 1.5, cream)
}

// It has a dark edge, so that it shows on wax of its own color.
fn ring(middle: Point, color: Rgb) -> List<Dot> {
  band = circle(middle, 2.5, color)
  band.map(dot => Dot { ..dot, radius: 0.65, color: black }) + band
}

// The bounds that a stroke is kept in, and the mirror.
fn drawing_board(is_mirrored: Bool) -> List<Dot> {
  (top_right, bottom_left) = (reflected(top_left), reflected(bottom_right))
  frame = line(top_left, top_right)
    + line(top_right, bottom_right)
    + line(bottom_right, bottom_left)
    + line(bottom_left, top_left)
  if is_mirrored {
    frame + line(point(axis, top_left.y), point(axis, bottom_right.y))
  } else {
    frame
  }
}

fn sketch(pointer: Hand, is_mirrored: Bool) -> List<Dot> {
  some(:drawing(stroke)) = pointer.grip else return []
  points = if is_mirrored { stroke + stroke.map(reflected) } else { stroke }
  points.map(at => Dot { at: at.to_f32(), radius: 0.75, color: cream })
}

fn line(from: Point, to: Point) -> List<Dot> {
  count = ((to - from).length() / 3.0).to_int_clamped(1, 100)
  List.filled_by(count, index => Dot {
    at: from.mix(to, F64(index) / F64(count)).to_f32(),
    radius: 0.25,
    color: cream * 0.3,
  })
}

fn circle(middle: Point, radius: F64, color: Rgb) -> List<Dot> {
  List.filled_by(24, index => Dot {
    at: middle.to_f32() + direction(F32(index) * tau / 24) * F32(radius),
    radius: 0.33,
    color,
  })
}

pub fn Dot.quad(self) -> Quad { Quad.square(@at, @radius + 1) }

pub fn Dot.color_at(self, at: Vec2, blur: F32) -> Rgba {
  @color.with_alpha(smoothstep(0.6, -0.6, ((at - @at).length() - @radius) / blur))
}
