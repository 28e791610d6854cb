// The light that the wax gives off, which colors the liquid, the brass and the room.
import graphics { Frame, Texture }
import shading { Camera2d, Rgb, Vec2, transparent, vec2 }
import ./layers
import ./wax

// The light has faded to nothing by the edges of this.
const lit_area = Camera2d { top_left: vec2(-96, -92), size: vec2(320, 352) }

// The same light, blurred a little and a lot.
pub data Glow { near: Texture, far: Texture }

pub fn render(edit frame: Frame, field: Texture) -> Glow {
  source = frame.render_to_texture(160, 176, transparent, (edit pass) => {
    pass.camera = lit_area
    pass.fill(pixel => wax.light_at(field, pixel.position_2d()))
  })

  near = layers.render_blurred(edit frame, source, 2.6)
  Glow { near, far: layers.render_blurred(edit frame, near, 15) }
}

pub fn light_at(layer: Texture, at: Vec2) -> Rgb {
  layer.sample((at - lit_area.top_left) / lit_area.size).rgb()
}
