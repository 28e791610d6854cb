import ./cases { cells_of, jars, spoon }
import ./rules/grid { point }
import ./rules/pigments { Pigment }

fn press(edit waiting: Backlog, x: F64, y: F64) {
  waiting.send(:gesture(:press(point(x, y))))
  waiting.send(:gesture(:release))
}

test "a press paints with the tool and color that were in hand, and not those that come after" {
  var shop = Workshop(:empty, 1), waiting = Backlog()
  spoon(edit shop, :rose, 50.0, 100.0)
  for choice in [Choice.tool(:paint), :shade(:jade)] { waiting.choose(choice) }
  _ = waiting.catch_up(edit shop)

  next = each(Choice.tool(:scoop), Choice.shade(:gold))
  press(edit waiting, 50.0, 100.0)
  waiting.choose(next)
  _ = waiting.catch_up(edit shop)
  expect cells_of(shop.lamp, :jade) == 156
  expect (waiting.chosen.tool, waiting.chosen.shade)
    == if next is :tool(_) { (:scoop, :jade) } else { (:paint, :gold) }
}

test "two spoonfuls and two heaters that come between two frames each get their own color" {
  var shop = Workshop(:empty, 1), waiting = Backlog()
  waiting.choose(:tool(:spoon))
  press(edit waiting, 50.0, 100.0)
  waiting.choose(:shade(:azure))
  press(edit waiting, 78.0, 100.0)
  for choice in [Choice.tool(:heater), :tint(:rose)] { waiting.choose(choice) }
  for x in [45.0, 83.0] { press(edit waiting, x, 156.0) }
  expect waiting.catch_up(edit shop) == News { occasion: :step }

  expect jars(shop) == [1844, 2000, 1844] and waiting.chosen.tint == Pigment.azure
  expect shop.lamp.heaters.all.map(it => (it.at.x, it.tint)) == [(45.0, :rose), (83.0, :gold)]
  for _ in 0..4 { expect shop.apply(:undo, waiting.chosen).is_step }
  expect not shop.steps.can_undo()
}
