// What the pointer does to a lamp, with each of the tools.
import ./rules/grid { Point }
import ./rules/lamp { Lamp, Spoonful }
import ./settings { Settings }

// The pointer is lost when it leaves the canvas, or the browser takes it over.
pub type Gesture = press(Point) | move(Point) | release | lose

// Why something couldn't be done.
pub table Notice | text: Str {
  no_room        | "There's no room there. Spoon the wax into open liquid."
  jar_is_empty   | "That color has run out. Scoop some back, or choose another."
}

pub type Hand { pub readonly at: Point? = none, pub readonly is_pressed: Bool = false }

pub fn Hand.new() -> Hand { Hand {} }

pub fn Hand.perform(edit self, gesture: Gesture, edit lamp: Lamp, chosen: Settings) -> Notice? {
  match gesture {
    :press(at) => {
      self = Hand { at, is_pressed: true }
      return @press(at, edit lamp, chosen)
    }
    :move(to) => {
      if @is_pressed and @at is some(from) { @drag(from, to, edit lamp, chosen) }
      @at = to
    }
    :release => self = Hand { at: @at }
    :lose => self = Hand()
  }

  none
}

fn Hand.press(edit self, at: Point, edit lamp: Lamp, chosen: Settings) -> Notice? {
  match chosen.tool {
    :spoon => return spoon(edit lamp, Spoonful { at, shade: chosen.shade })
    :scoop => lamp.scoop(at, at)
  }

  none
}

fn Hand.drag(edit self, from: Point, to: Point, edit lamp: Lamp, chosen: Settings) {
  match chosen.tool {
    :spoon => {}
    :scoop => lamp.scoop(from, to)
  }
}

fn spoon(edit lamp: Lamp, spoonful: Spoonful) -> Notice? {
  match lamp.spoon(spoonful) {
    :poured => none
    :no_room => Notice.no_room
    :jar_is_empty => Notice.jar_is_empty
  }
}
