import ./cases { are_the_same, from_middle, jars, spoon }
import ./rules/fixtures { cells_of }
import ./rules/grid { point }
import ./rules/pigments { Pigment }
import ./settings { Tool }

fn send_tap(edit waiting: Backlog, x: F64, y: F64) {
  waiting.send(:gesture(:press(point(x, y))))
  waiting.send(:gesture(:release))
}

test "a press paints with the tool and color that were in hand, and not those that come after" {
  var shop = Workshop(:empty, 1), waiting = Backlog()
  spoon(edit shop, :rose, 50.0, 100.0)
  for choice in [Choice.tool(:paint), :shade(:jade)] { waiting.choose(choice) }
  _ = waiting.catch_up(edit shop)

  next = each(Choice.tool(:scoop), Choice.shade(:gold))
  send_tap(edit waiting, 50.0, 100.0)
  waiting.choose(next)
  _ = waiting.catch_up(edit shop)
  expect cells_of(shop.lamp, :jade) == 156
  expect (waiting.chosen.tool, waiting.chosen.shade)
    == if next is :tool(_) { (:scoop, :jade) } else { (:paint, :gold) }
}

test "two spoonfuls and two heaters that come between two frames each get their own color" {
  var shop = Workshop(:empty, 1), waiting = Backlog()
  waiting.choose(:tool(:spoon))
  send_tap(edit waiting, 50.0, 100.0)
  waiting.choose(:shade(:azure))
  send_tap(edit waiting, 78.0, 100.0)
  for choice in [Choice.tool(:heater), :tint(:rose)] { waiting.choose(choice) }
  for x in [45.0, 83.0] { send_tap(edit waiting, x, 156.0) }
  expect waiting.catch_up(edit shop) == News { has_step: true }

  expect jars(shop) == [1844, 2000, 1844] and waiting.chosen.tint == Pigment.azure
  expect shop.lamp.heaters.all.map(it => (it.at.x, it.tint)) == [(45.0, :rose), (83.0, :gold)]
  for _ in 0..4 { expect shop.apply(:undo, waiting.chosen).is_step }
  expect not shop.steps.can_undo()
}

test "a Keep is news but no step, and a lamp that arrives sets the dials but not the tint" {
  var shop = Workshop(:empty, 1), waiting = Backlog()
  waiting.send(:keep(workshop.Recipe(shop.lamp)))
  expect waiting.catch_up(edit shop) == News { was_kept: true }

  waiting.choose(:look_back(5))
  waiting.send(:open(Workshop(:classic, 1).snapshot(Settings { heat: 150 })))
  expect waiting.catch_up(edit shop) == News { has_step: true }
  expect waiting.chosen == Settings { heat: 150 }
}

type Act = pick(Choice) | use(Tool) | down(i8, i8) | drag(i8, i8) | up | start_over | undo | redo

fn act_out(edit waiting: Backlog, act: Act) {
  match act {
    :pick(choice) => waiting.choose(choice)
    :use(tool) => {
      waiting.choose(:tool(tool))
      waiting.send(:gesture(:press(point(78.0, 100.0))))
      for (x, y) in [(100.0, 150.0), (40.0, 140.0)] { waiting.send(:gesture(:move(point(x, y)))) }
    }
    :down(x, y) => waiting.send(:gesture(:press(from_middle((x, y)))))
    :drag(x, y) => waiting.send(:gesture(:move(from_middle((x, y)))))
    :up => waiting.send(:gesture(:release))
    :start_over => waiting.send(:start(:empty))
    :undo => waiting.send(:undo)
    :redo => waiting.send(:redo)
  }
}

// A quick machine has a frame after each act, and a slow one has two in all.
test "however few frames there are, the same acts give the same lamp, toolbox, notices and Undo" (
  bursts: [[Act; 8]; 2],
) {
  set_time_limit(10m)
  var quick_shop = cases.two_spoonfuls(), slow_shop = cases.two_spoonfuls()
  var quick = Backlog(), slow = Backlog()
  for acts in bursts {
    var notices = List<Notice>()
    for act in acts {
      act_out(edit quick, act)
      notices.append(quick.catch_up(edit quick_shop).notices)
      act_out(edit slow, act)
      expect slow.chosen.tool == quick.chosen.tool
    }

    expect slow.catch_up(edit slow_shop).notices == notices and slow.chosen == quick.chosen
    expect are_the_same(slow_shop.snapshot(slow.chosen), quick_shop.snapshot(quick.chosen))
  }

  for input in [Input.gesture(:release)] + List.filled(20, Input.undo) {
    expect slow_shop.apply(input, slow.chosen) == quick_shop.apply(input, quick.chosen)
    expect are_the_same(slow_shop.snapshot(slow.chosen), quick_shop.snapshot(quick.chosen))
  }
}
