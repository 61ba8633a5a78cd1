import ./assignment

const pair: Str = embed "../test/pair.json"

// Runs the file's first assignment, at 6 m/min.
fn full_trial(days: Days) -> Trial {
  world = setup.parse(pair)
  plan = Plan { speed: 6, assignment: assignment.from_roster(world.assignments[0], world) }
  run(world, days, feed.draw(world, days.seed), plan)
}

test "one day over the pace is enough, and the figures stay the first day's" {
  // On seed 4, Zé makes 21 picks in a minute against his 17.
  two = full_trial(Days { seed: 2, count: 2 })
  three = full_trial(Days { seed: 2, count: 3 })
  expect two.is_within_pace() and two.days_over() == 0
  expect three.excesses == [0, 0, 4] and not three.is_within_pace() and three.days_over() == 1
  expect three.outcome == two.outcome and three.outcome.income() == 10.46
}

test "the last day can be the largest seed's" {
  expect full_trial(Days { seed: Int.max_value() - 1, count: 2 }).excesses.size == 2
}
