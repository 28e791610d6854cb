// The coils that warm the wax. Tinted ones also sort its pigments, or every lamp would end up all
// of one color.
import random { Rng }
import ./grid { Place, Point }
import ./pigments { Pigment }
import ./tank { Tank, only_colors_differ }
import ./warmth { Warmth, hottest_degrees }

pub const most_heaters = 8

// A heater warms the cells that are within this distance.
pub const reach = 10.5

const heat_per_tick = 0.02
const trades_per_tick = 40

pub data Heater { at: Point, tint: Pigment? = none }

// `glow` is 0 at a place that no heater reaches, and 1 at a heater's center.
pub type Heaters {
  pub readonly all: List<Heater>,
  pub readonly glow: List<F64>,
  reached: List<List<Place>>,
}
  claim @glow.size == grid.area

pub fn Heaters.new(all: [Heater]) -> Heaters {
  reached = all.map(heater => grid.disc(heater.at, reach))
  var glow = List.filled(grid.area, 0.0)
  for index, heater in all {
    for at in reached[index] {
      nearness = 1.0 - (grid.center(at) - heater.at).length_squared() / (reach * reach)
      glow[at] = min(glow[at] + nearness, 1.0)
    }
  }

  Heaters { all, glow, reached }
}

// `power` is 0 when the heaters are off, and 1 as a rule.
pub fn Heaters.warm(self, tank: Tank, edit warmth: Warmth, power: F64) {
  for places in @reached {
    for at in places {
      if tank.cells[at] is :glass { continue }
      warmth.bring_toward(at, hottest_degrees, @glow[at] * heat_per_tick * power)
    }
  }
}

// A tinted heater draws its pigment out of the wax on the other heaters, and pays with the rest.
pub fn Heaters.sort_pigments(self, edit tank: Tank, edit rng: Rng) {
  claim only_colors_differ(tank, old tank)

  for index, heater in @all {
    invariant only_colors_differ(tank, old tank)

    tint = heater.tint else continue
    for _ in 0..trades_per_tick {
      other = rng.below(@all.size)
      if @all[other].tint == tint { continue }

      here = rng.choice(@reached[index]) else continue
      there = rng.choice(@reached[other]) else continue
      for unwanted in Pigment.all {
        invariant only_colors_differ(tank, old tank)

        if unwanted != tint {
          tank.trade(here, there, unwanted, tint, pigments.grains_per_cell)
        }
      }
    }
  }
}
