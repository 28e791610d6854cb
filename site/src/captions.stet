// The line of text under the lamp.
import ./rules/blobs { Blob }
import ./rules/family { Origin }
import ./rules/lamp { Lamp }
import ./rules/warmth { lift, turning_degrees }
import ./settings { Settings }
import ./workshop { Workshop }

// It's about the blob under the pointer, or else what the lamp lacks, or else what can be done.
pub fn caption(shop: Workshop, chosen: Settings) -> Text {
  if shop.watched_blob(chosen) is some(blob) {
    return describe(blob, shop.lamp.tree.origins[blob.id])
  }

  if chosen.tool is :spoon { return warning_of_blending(shop.lamp) else chosen.tool.hint }
  if chosen.tool is not :touch { return chosen.tool.hint }
  if shop.lamp.heaters.all.is_empty() {
    return "This lamp has no heater. Place one near the bottom."
  }

  if shop.lamp.blobs.is_empty() { return "This lamp has no wax. Spoon some in." }
  if chosen.shows_warmth {
    return "Orange wax is above {turning_degrees.to_fixed(0)} °C, and rises. Blue wax sinks."
  }

  warning_of_blending(shop.lamp) else chosen.tool.hint
}

fn warning_of_blending(lamp: Lamp) -> Text? {
  var names = lamp.missing_tints().map(pigment => pigment.name)
  last = try names.pop()
  listed: Text = if names.is_empty() { last } else { "{names.join(", ")} or {last}" }
  "The colors will blend, since no heater gathers {listed}."
}

// People count blobs from 1.
fn describe(blob: Blob, origin: Origin) -> Text {
  birth: Text = match origin {
    :spoon(shade, _) => "is a spoonful of {shade.name}"
    :split(parent) => "split from blob {parent + 1}"
    :merger(first, second) => "is a merger of blobs {first + 1} and {second + 1}"
  }

  weight = if lift(blob.degrees) > 0.0 { "buoyant" } else { "heavy" }
  (cells, degrees) = (blob.cells.with_commas(), blob.degrees.to_fixed(1))
  "Blob {blob.id + 1} {birth}. It has {cells} cells, and is {weight} at {degrees} °C."
}

expect describe(Blob { id: 9, cells: 1200, degrees: 40.5 }, :merger(3, 6))
  == "Blob 10 is a merger of blobs 4 and 7. It has 1,200 cells, and is buoyant at 40.5 °C."

expect describe(Blob { id: 9, cells: 30, degrees: 39.9 }, :split(0))
  == "Blob 10 split from blob 1. It has 30 cells, and is heavy at 39.9 °C."
