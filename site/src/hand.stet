// What the pointer does to a lamp, with each of the tools.
//
// A press is followed in three places, each of which answers its own question.
// - Whose is it? `pressed_pointer`, in app.stet, is the mouse, finger or keyboard that's down, and
//   the others are ignored. It changes as events come, so it runs ahead of the next two.
// - What has it hold of? `Hand.grip`, here, is set from a press's first gesture to its last. For
//   the tools and for Undo, a press is under way just when there's a grip.
// - Will it be a step? `Workshop.press` has the lamp from before it. It's set with the grip, or
//   later for a press that begins as a Touch, and ends with the grip.
import ./effects { Effect }
import ./rules/finger { Finger }
import ./rules/grid { Point }
import ./rules/heaters { Heater, most_heaters }
import ./rules/lamp { Lamp, Spoonful }
import ./rules/outline { Outline, keep_in_bounds }
import ./rules/pigments { Pigment, Shade }
import ./rules/tank { only_recolors }
import ./settings { Settings }

// `lose` cuts a press short. What it changed stays, but an unfinished stroke is dropped, and a
// heater that was only touched isn't removed. It comes:
// - from app.stet, when the pointer leaves the canvas or the browser takes it over, when the mouse
//   moves with no button down after a release that wasn't heard, when the page is hidden, and when
//   the canvas loses the focus while the keys are pressing;
// - from session.stet, when the GPU is lost;
// - from workshop.stet, when a design, a kept lamp or a file replaces the lamp.
// The last two leave `pressed_pointer` set until that pointer lets go.
pub type Gesture = press(Point) | move(Point) | release | lose

// A heater can be taken hold of from this far away, and starts to move after a drag of this much.
const grasp = 7.0
const slack = 2.0

// What a pressed pointer has hold of. A heater that's touched and never carried has been tapped.
pub type Grip =
  | tool
  | touching(heater: Int, from: Point)
  | carrying(heater: Int)
  | drawing(stroke: List<Point>)

pub type Hand { pub readonly at: Point? = none, pub readonly grip: Grip? = none }

pub fn Hand.new() -> Hand { Hand {} }

// A touch acts in every tick for as long as it's held, where the other tools act on a gesture.
pub fn Hand.finger(self, chosen: Settings) -> Finger? {
  if chosen.tool is not :touch or @grip is none { return none }

  Finger { at: try @at, touch: chosen.touch }
}

pub fn Hand.perform(edit self, gesture: Gesture, edit lamp: Lamp, chosen: Settings) -> Effect? {
  // Once a press has ended, no tool changes the lamp until the next one.
  claim if gesture is :release | :lose { @grip is none }
  claim if old @grip is none and gesture is not :press(_) {
    @grip is none and identical(lamp, old lamp)
  }

  // Paint changes only the blob under the start of a press, and dragging paints no others.
  claim if chosen.tool is :paint and gesture is :press(at) {
    only_recolors(lamp.tank, old lamp.tank, (old lamp).cell_at(at).blob())
  }

  claim if chosen.tool is :paint and gesture is :move(_) { identical(lamp, old lamp) }

  // A lamp's own claims wouldn't stop a tool from swapping it for a new one, with no history.
  claim lamp.tree.grew_from(old lamp.tree)

  match gesture {
    :press(at) => {
      self = Hand { at, grip: :tool }
      return @press(at, edit lamp, chosen)
    }
    :move(to) => {
      if @grip is not none and @at is some(from) { @drag(from, to, edit lamp, chosen) }
      @at = to
    }
    :release => return @release(edit lamp, chosen)
    :lose => self = Hand()
  }

  none
}

fn Hand.press(edit self, at: Point, edit lamp: Lamp, chosen: Settings) -> Effect? {
  match chosen.tool {
    :touch => {}
    :glass => @grip = :drawing([keep_in_bounds(at)])
    :heater => return @grasp_heater(at, edit lamp, chosen.tint)
    :spoon => return spoon(edit lamp, Spoonful { at, shade: chosen.shade })
    :scoop => lamp.scoop(at, at)
    :paint => return paint(edit lamp, at, chosen.shade)
  }

  none
}

fn Hand.drag(edit self, from: Point, to: Point, edit lamp: Lamp, chosen: Settings) {
  match chosen.tool {
    :glass => @draw_to(keep_in_bounds(to))
    :heater => @carry_heater(to, edit lamp)
    :touch | :spoon | :paint => {}
    :scoop => lamp.scoop(from, to)
  }
}

fn Hand.release(edit self, edit lamp: Lamp, chosen: Settings) -> Effect? {
  match try @grip.take() {
    :touching(heater, _) =>
      lamp.set_heaters(lamp.heaters.all[..heater] + lamp.heaters.all[heater + 1..])
    :drawing(stroke) => {
      if not lamp.reshape(Outline(stroke, chosen.is_mirrored)) {
        return Effect.refused(:vessel_too_small)
      }
    }
    else => {}
  }

  none
}

// A stroke's points are one cell apart, however fast it's drawn.
fn Hand.draw_to(edit self, to: Point) {
  if edit @grip is some(:drawing(stroke)) {
    while stroke.last() is some(end) and (to - end).length() >= 1.0 {
      stroke.push(end + (to - end).normalize_or_zero())
    }
  }
}

// Takes hold of the heater that's here, or else of a new one.
fn Hand.grasp_heater(edit self, at: Point, edit lamp: Lamp, tint: Pigment?) -> Effect? {
  if nearest_in_grasp(lamp.heaters.all, at) is some(heater) {
    @grip = :touching(heater, at)
    return none
  }

  if lamp.cell_at(at) is :glass { return Effect.refused(:heater_outside) }
  if lamp.heaters.all.size >= most_heaters { return Effect.refused(:too_many_heaters) }

  @grip = :carrying(lamp.heaters.all.size)
  lamp.set_heaters(lamp.heaters.all + [Heater { at, tint }])
  Effect.placed_heater
}

// Of two that are equally near, it's the later one, which is drawn on top.
fn nearest_in_grasp(heaters: [Heater], at: Point) -> Int? {
  var nearest: Int? = none, least = grasp
  for index, heater in reverse heaters {
    distance = (heater.at - at).length()
    if distance < least {
      nearest = index
      least = distance
    }
  }

  nearest
}

fn Hand.carry_heater(edit self, to: Point, edit lamp: Lamp) {
  if @grip is some(:touching(heater, from)) and (to - from).length() > slack {
    @grip = :carrying(heater)
  }

  if @grip is some(:carrying(heater)) and lamp.cell_at(to) is not :glass {
    var moved = copy lamp.heaters.all
    moved[heater].at = to
    lamp.set_heaters(moved)
  }
}

fn spoon(edit lamp: Lamp, spoonful: Spoonful) -> Effect? {
  match lamp.spoon(spoonful) {
    :poured => Effect.poured
    :no_room => Effect.refused(:no_room)
    :jar_is_empty => Effect.refused(:jar_is_empty)
  }
}

fn paint(edit lamp: Lamp, at: Point, shade: Shade) -> Effect? {
  match lamp.paint(at, shade) {
    :painted | :already_that_color => none
    :no_wax => Effect.refused(:no_wax)
    :too_little_paint => Effect.refused(:too_little_paint)
  }
}
