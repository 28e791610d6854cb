// A finger that's held to the lamp.
import ./grid { Place, Point }
import ./tank { Tank }
import ./warmth { Warmth, hottest_degrees, room_degrees }

pub table Touch | label: Str | reach: F64 {
  pull          | "Pull"     | 26.0
  warm          | "Warm"     | 11.0
  chill         | "Chill"    | 11.0
}

const heat_per_tick = 0.06

// This is in the units of the wax's pull on itself, and is enough to lift a cold blob.
const strongest_lure = 1.3

pub data Finger { at: Point, touch: Touch }

// How strongly the finger draws wax to a place.
pub fn Finger.lure(self, place: Place) -> F64 {
  if @touch is not :pull { return 0.0 }

  strongest_lure * max(1.0 - (grid.center(place) - @at).length() / @touch.reach, 0.0)
}

pub fn Finger.change_warmth(self, tank: Tank, edit warmth: Warmth) {
  degrees = match @touch {
    :pull => return
    :warm => hottest_degrees
    :chill => room_degrees
  }

  for at in grid.disc(@at, @touch.reach) {
    if tank.cells[at] is not :glass { warmth.bring_toward(at, degrees, heat_per_tick) }
  }
}
