// Draws the lamp on its canvas.
import browser
import graphics { Frame, Texture }
import shading { Camera2d, Vec2, black, smoothstep, vec2 }
import ../rules/lamp { Lamp }
import ../rules/outline { Outline }
import ./colors
import ./glass
import ./wax

// This much of the scene is always in view, in cells.
const scene_middle = vec2(64, 95)
const scene_size = vec2(132, 216)

// What's seen on a canvas of this size.
pub fn camera(canvas_size: Vec2) -> Camera2d {
  size = canvas_size * max(scene_size.x / canvas_size.x, scene_size.y / canvas_size.y)
  Camera2d { top_left: scene_middle - size / 2, size }
}

// What's kept on the GPU for as long as the vessel keeps its shape.
pub type Stage { pub readonly outline: Outline, walls: Texture }

pub fn Stage.new(lamp: Lamp) -> Stage {
  Stage { outline: lamp.outline, walls: glass.render_walls(lamp.outline) }
}

// `seconds` is how much of the lamp's time has passed since the last frame.
pub fn Stage.draw(self, canvas: HTMLCanvasElement, lamp: Lamp, seconds: F32) {
  var frame = Frame.new(canvas)
  seen = camera(vec2(F32(frame.width), F32(frame.height)))
  blur = seen.size.y / F32(frame.height)
  time = F32(lamp.ticks % 100_000) / 30
  blobs = wax.render(edit frame, lamp, seconds)
  frame.render_to_screen(black, (edit pass) => {
    pass.camera = seen
    pass.fill_with_alpha(:alpha, pixel => {
      at = pixel.position_2d()
      wall = glass.wall_at(@walls, at)
      if wall.distance > glass.thickness + blur { return shading.transparent }

      blob = wax.color_at(blobs.field, blobs.relief, at, blur)
      inside = glass.liquid(at, wall, time).mix(blob.rgb(), blob.a)
      colors.exposed(glass.glaze(inside, at, wall, black, blur))
        .with_alpha(smoothstep(blur, -blur, wall.distance - glass.thickness))
    })
  })
}
