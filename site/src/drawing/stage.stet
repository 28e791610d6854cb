// Draws the lamp and its room, from back to front.
import browser
import gpu
import graphics { Frame, RenderPass, Texture }
import shading { Camera2d, Quad, Rgb, Vec2, black, smoothstep, vec2 }
import ../rules/lamp { Lamp, ticks_per_second }
import ../rules/outline { Outline }
import ../settings { Settings }
import ../workshop { Workshop }
import ./brass { Fitting }
import ./cells
import ./coils { Coil }
import ./colors
import ./glass
import ./glow { Glow }
import ./guides
import ./layers { grid_size }
import ./room
import ./wax { WaxLayers }

// This much of the scene is always in view, in cells.
const scene_middle = vec2(64, 95)
const scene_size = vec2(132, 216)

// What's seen on a canvas of this size.
pub fn camera(canvas_size: Vec2) -> Camera2d {
  size = canvas_size * max(scene_size.x / canvas_size.x, scene_size.y / canvas_size.y)
  Camera2d { top_left: scene_middle - size / 2, size }
}

// What's kept on the GPU for as long as the vessel keeps its shape.
pub type Stage {
  pub readonly outline: Outline,
  walls: Texture,
  fittings: gpu.Buffer<Fitting>,
  floors: gpu.Buffer<F32>,
}

pub fn Stage.new(lamp: Lamp) -> Stage {
  Stage {
    outline: lamp.outline,
    walls: glass.render_walls(lamp.outline),
    fittings: gpu.Buffer.of(brass.fittings(lamp.tank)),
    floors: gpu.Buffer.of(brass.floors_of(lamp.tank)),
  }
}

// What the parts of one frame share. A pixel is `blur` cells wide.
data Shot {
  cells: Texture,
  blobs: WaxLayers,
  light: Glow,
  blur: F32,
  time: F32,
  power: F32,
  shows_warmth: Bool,
}

// `seconds` is the time since the last frame.
pub fn Stage.draw(self, canvas: HTMLCanvasElement, shop: Workshop, chosen: Settings, seconds: F32) {
  lamp = shop.lamp
  var frame = Frame.new(canvas)
  seen = camera(vec2(F32(frame.width), F32(frame.height)))
  uploaded = cells.upload(lamp)
  blobs = wax.render(edit frame, uploaded, seconds * max(F32(chosen.pace.speed), 1))
  shot = Shot {
    cells: uploaded,
    blobs,
    light: glow.render(edit frame, blobs.field),
    blur: seen.size.y / F32(frame.height),
    // An F32 would grow too coarse in a lamp that's left on for days.
    time: F32(lamp.ticks % 100_000) / ticks_per_second,
    power: F32(chosen.power()),
    shows_warmth: chosen.shows_warmth,
  }

  frame.render_to_screen(black, (edit pass) => {
    pass.camera = seen
    @draw_room(edit pass, shot)
    @draw_vessel(edit pass, shot)
    draw_heaters(edit pass, shot, lamp)
    draw_guides(edit pass, shot, guides.dots(shop.hand, chosen))
  })
}

fn Stage.draw_room(self, edit pass: RenderPass, shot: Shot) {
  pass.fill(
    pixel => colors.dithered(room.color_at(shot.light.far, pixel.position_2d(), shot.blur), pixel)
  )
  pass.draw_quads(
    @fittings,
    :premultiplied,
    fitting => fitting.quad(),
    (pixel, fitting) => fitting.color_at(
      @floors.items(),
      shot.light.far,
      pixel.position_2d(),
      shot.blur,
    ),
  )
}

fn Stage.draw_vessel(self, edit pass: RenderPass, shot: Shot) {
  whole_grid = gpu.Buffer.of([Quad.rectangle(grid_size / 2, grid_size, 0)])
  pass.draw_quads(
    whole_grid,
    :alpha,
    quad => quad,
    (pixel, _) => {
      at = pixel.position_2d()
      wall = glass.wall_at(@walls, at)
      cover = smoothstep(shot.blur, -shot.blur, wall.distance - glass.thickness)
      if cover == 0 { return none }

      nearby = glow.light_at(shot.light.near, at)
      glazed = glass.glaze(shot.contents_at(at, wall, nearby), at, wall, nearby, shot.blur)
      colors.dithered(colors.exposed(glazed), pixel).with_alpha(cover)
    },
  )
}

fn Shot.contents_at(self, at: Vec2, wall: glass.Wall, nearby_light: Rgb) -> Rgb {
  if @shows_warmth { return cells.warmth_at(@cells, at) }

  blob = wax.color_at(@blobs, at, @blur)
  glass.liquid(at, wall, nearby_light, @power, @time).mix(blob.rgb(), blob.a)
}

fn draw_heaters(edit pass: RenderPass, shot: Shot, lamp: Lamp) {
  pass.draw_quads(
    gpu.Buffer.of(lamp.heaters.all.map(Coil.of)),
    :premultiplied,
    coil => coil.quad(),
    (pixel, coil) => coil.color_at(pixel.position_2d(), shot.power, shot.time, shot.blur),
  )
}

fn draw_guides(edit pass: RenderPass, shot: Shot, dots: [guides.Dot]) {
  pass.draw_quads(
    gpu.Buffer.of(dots),
    :alpha,
    dot => dot.quad(),
    (pixel, dot) => dot.color_at(pixel.position_2d(), shot.blur),
  )
}
