// The lamp's cells as the GPU gets them, and a view that shows them as they are.
import graphics { Sampler, Texture }
import shading { Rgb, Vec2, abs, fract, rgb, saturate, smoothstep }
import ../rules/grid
import ../rules/lamp { Lamp }
import ../rules/pigments { grains_per_cell }
import ../rules/warmth { hottest_degrees, room_degrees, turning_degrees }

// A pixel has a cell's shares of rose and gold, its temperature over 100, and a mark that tells
// blobs apart. The mark is 0 where there's no wax.
pub fn upload(lamp: Lamp) -> Texture {
  pixels = List.filled_by(grid.area, at => {
    // The turning temperature is a whole byte, so rounding up leaves each cell on its side of it.
    warmth = u32((lamp.warmth.degrees[at] * 2.55).ceil().to_int_clamped(0, 255)) << 16
    :wax(wax) = lamp.tank.cells[at] else return warmth
    (rose, gold) = (wax.dye.rose * 255 / grains_per_cell, wax.dye.gold * 255 / grains_per_cell)
    u32(rose) | (u32(gold) << 8) | warmth | (u32(wax.blob % 255 + 1) << 24)
  })

  graphics.create_texture(pixels, grid.width, Sampler { srgb: false, mipmaps: false })
}

// Buoyant wax is the color of fire, and heavy wax of ice. Liquid is dark, and reddens as it warms.
pub fn warmth_at(cells: Texture, at: Vec2) -> Rgb {
  cell = cells.load(at.x.to_int_clamped(0, grid.width), at.y.to_int_clamped(0, grid.height))
  degrees = cell.b * 100
  below = saturate((turning_degrees - degrees) / (turning_degrees - room_degrees))
  above = saturate((degrees - turning_degrees) / (hottest_degrees - turning_degrees))
  color = if cell.a == 0 {
    rgb(0.14, 0.012, 0.06).mix(rgb(0.005, 0.005, 0.025), below) * (1 + above * 2)
  } else if degrees > turning_degrees + 0.1 {
    rgb(0.8, 0.07, 0.015).mix(rgb(2.5, 1.3, 0.15), above)
  } else {
    rgb(0.1, 0.5, 0.7).mix(rgb(0.015, 0.05, 0.45), below)
  }

  from_center = max(abs(fract(at.x) - 0.5), abs(fract(at.y) - 0.5))
  color * (1 - 0.3 * smoothstep(0.2, 0.5, from_center))
}
