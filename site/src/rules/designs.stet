// Ready-made lamps to start from. Each is built as a person would build it.
import ./grid { Point, point }
import ./heaters { Heater }
import ./lamp { Lamp, Spoonful }
import ./outline { Outline, axis }

pub table Design | label: Str {
  classic        | "Classic"
  gourd          | "Gourd"
  globe          | "Globe"
  trident        | "Trident"
  empty          | "Empty jar"
}

pub fn Design.build(self, seed: Int) -> Lamp {
  var built = Lamp(Outline(@right_side(), true), seed)
  built.set_heaters(@heaters())
  for spoonful in @wax() { _ = built.spoon(spoonful) }
  built
}

// In a design, x is measured from the lamp's axis.
fn at(x: Int, y: Int) -> Point { point(axis + F64(x), F64(y)) }

fn Design.right_side(self) -> List<Point> {
  match self {
    :classic => [at(21, 8), at(42, 112), at(44, 128), at(42, 143), at(35, 160)]
    :gourd => [
      at(14, 8), at(27, 16), at(34, 30), at(34, 44), at(28, 57), at(23, 68), at(27, 79), at(42, 92),
      at(52, 110), at(53, 128), at(47, 146), at(35, 160),
    ]
    :globe => [
      at(13, 20), at(13, 44), at(33, 54), at(49, 72), at(57, 94), at(57, 114), at(50, 134),
      at(36, 152),
    ]
    :trident => [
      at(12, 8), at(15, 60), at(14, 96), at(20, 104), at(27, 96), at(31, 70), at(32, 36),
      at(56, 36), at(58, 80), at(54, 120), at(46, 146), at(36, 160),
    ]
    :empty => [at(26, 24), at(26, 34), at(42, 46), at(42, 150), at(37, 160)]
  }
}

fn Design.floor(self) -> Int {
  if self is :globe { 152 } else { 160 }
}

fn Design.heaters(self) -> List<Heater> {
  if self is :empty { return [] }

  y = @floor() - 2
  [
    Heater { at: at(-26, y), tint: :rose },
    Heater { at: at(0, y), tint: :gold },
    Heater { at: at(26, y), tint: :azure },
  ]
}

// Some of the wax starts warm and on its way, so that there's something to see at once.
fn Design.wax(self) -> List<Spoonful> {
  if self is :empty { return [] }

  y = @floor()
  (left, right) = if self is :trident {
    (at(-44, 90), at(44, 66))
  } else {
    (at(-17, y - 56), at(13, y - 80))
  }

  [
    Spoonful { at: at(-29, y - 10), shade: :rose, radius: 15.0, degrees: 43.0 },
    Spoonful { at: at(29, y - 10), shade: :azure, radius: 15.0, degrees: 26.0 },
    Spoonful { at: at(0, y - 10), shade: :gold, radius: 12.5, degrees: 31.0 },
    Spoonful { at: at(21, y - 46), shade: :gold, radius: 10.0, degrees: 52.0 },
    Spoonful { at: left, shade: :rose, radius: 11.0, degrees: 50.0 },
    Spoonful { at: right, shade: :jade, radius: 7.0, degrees: 30.0 },
    Spoonful { at: at(-9, y - 100), shade: :ember, radius: 7.0, degrees: 52.0 },
    Spoonful { at: at(6, y - 122), shade: :violet, radius: 10.0, degrees: 33.0 },
  ]
}
