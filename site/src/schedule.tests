const still = Standing { heat: 100, pace: :slow, ticks: 0 }
const run_on = Standing { ..still, ticks: 1 }

// The page opened at time 0, and its first save has worked, at 1,000.
fn after_opening() -> Schedule {
  var schedule = Schedule()
  schedule.start(still, 0.0)
  schedule.hand_over(:opening, still, 1000.0)
  _ = schedule.begin_save()
  schedule
}

test "the first save comes a second after the page opens, even if the lamp stands still" {
  var schedule = Schedule()
  expect schedule.due(News {}, still, 5000.0) is none

  schedule.start(still, 5000.0)
  standing = each(still, run_on)
  expect [5999.0, 6000.0].map(now => schedule.due(News {}, standing, now)) == [none, :opening]
}

test "a step, a Keep or a change of Heat or pace is saved at once, for the strongest reason" {
  (schedule, hotter) = (after_opening(), Standing { ..still, heat: 110 })
  expect schedule.due(News { has_step: true, was_kept: true }, hotter, 1001.0) == :step
  expect schedule.due(News { was_kept: true }, hotter, 1001.0) == :keep
  expect schedule.due(News {}, hotter, 1001.0) == :setting
  expect schedule.due(News {}, Standing { ..still, pace: :fast }, 1001.0) == :setting
}

test "a running lamp is saved every ten seconds, and one that stands still isn't saved again" {
  schedule = after_opening()
  expect [10_999.0, 11_000.0].map(now => schedule.due(News {}, run_on, now)) == [none, :time]
  expect schedule.due(News { notices: [:no_room] }, still, 1e9) is none
}

test "a failed save is tried again after ten seconds, and lends its occasion to any before then" {
  var schedule = after_opening()
  schedule.hand_over(:step, still, 2000.0)
  schedule.owe(schedule.begin_save())
  expect [11_999.0, 12_000.0].map(now => schedule.due(News {}, still, now)) == [none, :step]

  schedule.hand_over(:setting, still, 3000.0)
  expect schedule.begin_save() == :step and schedule.due(News {}, still, 1e9) is none
}
