// Lamps for the other tests to share, and ways to make and compare them.
import ./lamp_file
import ./ribbon { Ribbon }
import ./rules/family { Origin }
import ./rules/grid { Point, point }
import ./rules/lamp { Lamp, Parts }
import ./rules/pigments { Shade, grains_per_cell }
import ./settings { Settings }
import ./workshop { Recipe, Snapshot, Workshop }

// Presses at the first point, drags through the rest and lets go. Returns whether that was a step.
// No time passes unless the lamp `is_running`, and then a tick comes after every second point.
pub fn press(
  edit shop: Workshop,
  chosen: Settings,
  path: [Point],
  is_running: Bool = false,
) -> ignorable Bool {
  for index, at in path {
    _ = shop.apply(:gesture(if index == 0 { :press(at) } else { :move(at) }), chosen)
    if is_running and index % 2 == 1 { shop.advance(0.05, chosen) }
  }

  shop.apply(:gesture(:release), chosen).is_step
}

// A place on the lamp, for a test that generates its presses.
pub fn from_middle(offset: (i8, i8)) -> Point { point(64.0 + F64(offset.0), 100.0 + F64(offset.1)) }

pub fn spoon(edit shop: Workshop, shade: Shade, x: F64, y: F64) -> ignorable Bool {
  press(edit shop, Settings { tool: :spoon, shade }, [point(x, y)])
}

pub fn paint(edit shop: Workshop, shade: Shade, x: F64, y: F64) -> ignorable Bool {
  press(edit shop, Settings { tool: :paint, shade }, [point(x, y)])
}

pub fn run_ticks(edit shop: Workshop, ticks: Int) {
  for _ in 0..ticks { shop.advance(0.05, Settings {}) }
}

// The Empty jar, with a heater and two spoonfuls that don't touch.
pub fn two_spoonfuls() -> Workshop {
  var shop = Workshop(:empty, 1)
  press(edit shop, Settings { tool: :heater }, [point(64.0, 156.0)])
  spoon(edit shop, :rose, 50.0, 100.0)
  spoon(edit shop, :azure, 78.0, 100.0)
  shop
}

pub fn cut_down_the_middle(edit shop: Workshop) -> ignorable Bool {
  press(edit shop, Settings { tool: :scoop }, [80.0, 93.0, 107.0, 120.0].map(y => point(64.0, y)))
}

// The same, after gold has joined them and a scoop has parted them.
pub fn evening() -> Workshop {
  var shop = two_spoonfuls()
  spoon(edit shop, :gold, 64.0, 100.0)
  cut_down_the_middle(edit shop)
  shop
}

// The wax cells, blobs, splits and mergers.
pub fn counts(shop: Workshop) -> [Int; 4] {
  lamp = shop.lamp
  [lamp.tank.wax_count(), lamp.blobs.size, lamp.tree.splits, lamp.tree.mergers]
}

pub fn jars(shop: Workshop) -> List<Int> {
  left = shop.lamp.tank.jars
  [left.rose, left.gold, left.azure].map(grains => grains / grains_per_cell)
}

// Whether two lamps agree in all but their random numbers.
pub fn are_the_same(a: Snapshot, b: Snapshot) -> Bool {
  (one, other) = (a.lamp, b.lamp)
  (one.outline == other.outline and one.heaters == other.heaters and a.heat == b.heat)
    and (one.tank == other.tank and one.warmth == other.warmth and one.blobs == other.blobs)
    and (one.tree == other.tree and one.ticks == other.ticks and one.coats == other.coats)
    and (a.ribbon == b.ribbon and a.ribbon.strands.keys() == b.ribbon.strands.keys())
}

pub fn bytes_of(kept: Snapshot) -> List<u8> {
  var file = List<u8>()
  lamp_file.write(kept, piece => file.extend(piece))
  file
}

pub fn evening_file() -> List<u8> { bytes_of(evening().snapshot(Settings {})) }

// A Classic that has stood still for 36 minutes, so that its strands are as long as any get. A
// spoonful has come and gone in each second, so it also has as many strands as a busy lamp does.
pub fn with_a_full_ribbon() -> Snapshot {
  young = Workshop(:classic, 0).lamp
  (first, seconds) = (young.tree.origins.size, 36 * 60)
  origins = young.tree.origins + List.filled(seconds, Origin.spoon(:gold, 64))
  aged = Lamp.restore(Parts { ..young.parts(), ticks: seconds * 20 }, origins)
  var woven = Ribbon()
  for tick in 0..=aged.ticks { woven.follow(origins[..first + tick / 20], aged.blobs, tick) }
  Snapshot { first_recipe: Recipe(aged), lamp: aged, ribbon: woven, heat: 100 }
}
