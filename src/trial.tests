import ./assignment
import ./helpers { pair }

fn full_plan(world: Setup) -> Plan {
  Plan { speed: 6, assignment: assignment.from_roster(world.assignments[0], world) }
}

fn full_trial(days: Days) -> Trial {
  world = setup.parse(pair)
  Simulator(world, days).run(full_plan(world))
}

test "one day over the pace is enough, and the figures stay the first day's" {
  // On seed 4, Zé makes 21 picks in a minute against his 17.
  two = full_trial(Days { seed: 2, count: 2 })
  three = full_trial(Days { seed: 2, count: 3 })
  expect two.is_known_to_keep_pace() and two.days_over() == 0
  expect three.excesses == [0, 0, 4]
    and not three.is_known_to_keep_pace()
    and three.days_over() == 1
  expect three.outcome == two.outcome and three.outcome.income() == 10.46
}

test "the last day can be the largest seed's" {
  expect full_trial(Days { seed: Int.max_value() - 1, count: 2 }).excesses.size == 2
}

test "a trial can stop at the first day over the pace, and the sooner that is, the worse" {
  world = setup.parse(pair)
  (seed, days_run, strain) = each((2, 3, 3.2), (4, 1, 4.0))
  var stopped = Simulator(world, Days { seed, count: 10 }).run_first_day(full_plan(world))
  stopped.run_until_over(world)
  expect stopped.excesses.size == days_run and stopped.strain() == strain
}

test "stopping early never changes whether a plan keeps the pace" (days: Days) {
  world = setup.parse(pair)
  plan = full_plan(world)
  var stopped = Simulator(world, days).run_first_day(plan)
  stopped.run_until_over(world)
  excesses = List.filled_by(days.count, day => {
    outcome.evaluate(world, feed.draw(world, days.seed + day), plan).excess()
  })

  expect stopped.is_known_to_keep_pace() == excesses.all(excess => excess == 0)
  expect finish(stopped, world).excesses == excesses
}
