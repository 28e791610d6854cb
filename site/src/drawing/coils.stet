// The heaters, which are drawn as coils of hot wire.
import shading { Quad, Rgb, Rgba, Vec2, abs, rgb, sin, smoothstep, vec2 }
import ../rules/heaters { Heater }
import ./colors

pub data Coil { at: Vec2, color: Rgb }

pub fn Coil.of(heater: Heater) -> Coil {
  Coil { at: heater.at.to_f32(), color: colors.of_tint(heater.tint) }
}

pub fn Coil.quad(self) -> Quad { Quad.square(@at, 14) }

// The color is premultiplied, so that the wire covers what's behind it and its halo only adds.
pub fn Coil.color_at(self, at: Vec2, power: F32, time: F32, blur: F32) -> Rgba {
  offset = at - @at
  var to_wire: F32 = 99
  for turn in -2..=2 {
    in_turn = vec2((offset.x - F32(turn) * 1.9 + offset.y * 0.2) * 1.6, offset.y)
    to_wire = min(to_wire, abs(in_turn.length() - 1.9) * 0.75)
  }

  heat = power * (1 + 0.1 * sin(time * 1.7 + @at.x))
  wire = smoothstep(blur, -blur, to_wire - 0.17)
  shadow = smoothstep(0.9, 0.2, to_wire) * 0.55
  hot = rgb(0.1, 0.08, 0.07) + (@color * 2.5 + rgb(1.2, 1, 0.8)) * heat
  halo = @color * (smoothstep(14, 0, (offset * vec2(1, 1.4)).length()).powi(3) * heat * 0.4)
  (colors.exposed(hot) * wire + halo).with_alpha(max(wire, shadow))
}
