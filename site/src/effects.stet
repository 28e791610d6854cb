// What an input did. The code that does it says so here, and nothing has to work it out afterward.

// Only what something else has to act on is told, so most gestures have no effect to report.
pub type Effect =
  | refused(Notice)
  | poured
  | placed_heater
  // Another lamp has taken the place of the last, and has this Heat.
  | brought_lamp(heat: Int)
  | kept

// Why something couldn't be done.
pub table Notice   | text: Str {
  no_room          | "There's no room there. Spoon the wax into open liquid."
  jar_is_empty     | "That color has run out. Scoop some back, or choose another."
  no_wax           | "There's no wax there. Press a blob to paint it."
  too_little_paint | "There isn't enough of that color for this blob. Scoop some back, or choose another."
  heater_outside   | "A heater has to go inside the glass."
  too_many_heaters | "That's all the heaters there are. Tap one to take it out."
  vessel_too_small | "That's too small for a vessel. Try a longer stroke, farther out."
}
