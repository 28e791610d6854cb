import ./cases { press }
import ./rules/grid { point }
import ./rules/pigments { Pigment, Shade }
import ./settings { Tool }

test "whatever wax and heaters a lamp has, the caption warns just when its colors will blend" (
  shades: [Shade?; 3],
  tints: [Pigment?; 3],
  heaters: u8,
) {
  set_time_limit(5m)
  var shop = Workshop(:empty, 1)
  (spooned, placed) = (shades.filter_map(it => it), tints[..heaters % 4])
  for index, shade in spooned {
    press(edit shop, Settings { tool: :spoon, shade }, [point(40.0 + 20.0 * F64(index), 90.0)])
  }

  for index, tint in placed {
    press(edit shop, Settings { tool: :heater, tint }, [point(40.0 + 20.0 * F64(index), 150.0)])
  }

  held = Pigment.all.filter(pigment => spooned.any(shade => shade.dye.grains(pigment) > 0))
  missing = held.filter(pigment => held.size > 1 and not placed.has(pigment))
  for tool in Tool.all {
    for shows_warmth in [false, true] {
      said = caption(shop, Settings { tool, shows_warmth })
      has_other_news = tool == :touch and (placed.is_empty() or spooned.is_empty() or shows_warmth)
      warns = tool is :touch | :spoon and not has_other_news and not missing.is_empty()
      expect said.contains("will blend") == warns
      expect (said == tool.hint) == not (warns or has_other_news)
      if warns {
        expect Pigment.all.filter(pigment => said.contains(pigment.name)) == missing
      }
    }
  }
}

test "a blob's caption comes before the warning, which ends when a color is scooped out" {
  var shop = Workshop(:empty, 1)
  press(edit shop, Settings { tool: :heater, tint: none }, [point(64.0, 150.0)])
  press(edit shop, Settings { tool: :spoon, shade: :rose }, [point(40.0, 90.0)])
  press(edit shop, Settings { tool: :spoon, shade: :jade }, [point(80.0, 90.0)])
  expect caption(shop, Settings {}).starts_with("Blob 2 is a spoonful of jade.")
  expect caption(shop, Settings { tool: :spoon })
    == "The colors will blend, since no heater gathers rose, gold or azure."

  for x in [77.0, 83.0] {
    for y in [87.0, 93.0] { press(edit shop, Settings { tool: :scoop }, [point(x, y)]) }
  }

  expect caption(shop, Settings {}) == Tool.touch.hint
}
