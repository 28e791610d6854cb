// Pigments spread through the wax, so blobs that have joined slowly come to one color.
import ./grid
import ./pigments { Pigment, grains_per_cell }
import ./tank { Tank, only_colors_differ }

const slowness = 5

// Each tick evens out one pair of pigments, either along the rows or down the columns.
pub fn blend(edit tank: Tank, tick: Size) {
  claim only_colors_differ(tank, old tank)

  step = grid.steps[tick % 2]
  (one, other) = (Pigment.all[tick % 3], Pigment.all[(tick + 1) % 3])
  for at in 0..grid.area - step {
    :wax(a) = tank.cells[at] else continue
    :wax(b) = tank.cells[at + step] else continue
    excess = a.dye.grains(one) * b.dye.grains(other) - a.dye.grains(other) * b.dye.grains(one)
    grains = excess / (grains_per_cell * slowness)
    if grains > 0 { tank.trade(at, at + step, one, other, grains) }
    if grains < 0 { tank.trade(at, at + step, other, one, -grains) }
  }
}
