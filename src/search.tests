import ./helpers { either_example, one_day, without_rhythms }
import ./setup { example, parse }
import ./trial { Days }

test "every plan tried is workable and new" (seed: Int) {
  var world = Setup { ..either_example(), shift_minutes: 1 }
  world.sorters.truncate(3)
  world.belt.feed_kg_per_hour = 50
  world.belt.stations[0].bins = 1
  assignments =
    explore(Simulator(world, one_day(seed)), 10, [], 12).map(tried => tried.outcome.plan.assignment)
  expect Set.of(assignments).size == assignments.size
  for tried in assignments {
    expect Set.of(tried.posts.map(post => post.station)).size == 3
    for post in tried.posts {
      expect 1 <= post.materials.size <= (if post.station == 0 { 1 } else { 3 })
      expect not post.materials.has(6)  // Nobody buys this one.
    }
  }
}

test "in a world small enough to try everything, it finds the best income within the pace" {
  var world = Setup { ..without_rhythms(), shift_minutes: 2, picks_per_minute: 22 }
  world.sorters.truncate(2)
  world.belt.stations.truncate(2)
  for edit station in world.belt.stations { station.bins = 1 }
  simulator = Simulator(world, Days { seed: 1, count: each(1, 10) })
  var everything = List<Trial>()
  for station in 0..2 {
    for pair in 0..36 {
      posts: List<Post> = [
        Post { station, materials: [pair / 6] },
        Post { station: 1 - station, materials: [pair % 6] },
      ]
      everything.push(simulator.run(Plan { speed: 10, assignment: Assignment { posts } }))
    }
  }

  best = everything
    .filter(plan => plan.is_known_to_keep_pace())
    .map(plan => plan.first_day_income())
    .max()
  expect best != everything.map(plan => plan.first_day_income()).max()  // The pace matters here.
  tried = explore(simulator, 10, [], 600)
  expect tried[income_leader(tried)].first_day_income() == best
}

test "it tries the stations that nobody stands at" {
  var world = Setup { ..either_example(), shift_minutes: 1 }
  world.sorters.truncate(1)
  world.belt.stations.truncate(3)
  tried = explore(Simulator(world, one_day(1)), 10, [], 200)
  expect Set.of(tried.map(plan => plan.outcome.plan.assignment.posts[0].station)).size == 3
}

test "the more income the members would give up, the further it evens out the work" {
  file = either_example()
  gaps = [setup.Percent(2), 50].map(margin => {
    world = Setup { ..file, shift_minutes: 1, income_for_evenness_percent: margin }
    simulator = Simulator(world, one_day(1))
    var search = Search { simulator, speed: 10, rng: random.new(1) }
    _ = search.evaluate(assignment.from_roster(world.assignments[0], world))
    search.even_out(200)
    search.tried[leader(search.tried, 50)].outcome.load_gap
  })

  expect gaps[1] < gaps[0]
}

test "evening out always goes on from the leader of all that was tried" (
  seed: Int,
  share: u8,
  pace: u8,
) {
  margin = setup.Percent.units(Int(share) * 20)
  world = Setup {
    ..either_example(),
    shift_minutes: 1,
    picks_per_minute: 40 - Int(pace) % 32,
    income_for_evenness_percent: margin,
  }

  simulator = Simulator(world, one_day(seed))
  var quick = Search { simulator, speed: 18, rng: random.new(seed) }
  _ = quick.evaluate(first_guess(world))
  var plain = copy quick
  quick.even_out(40)
  for _ in 0..40 { _ = plain.try_change(leader(plain.tried, margin)) }
  expect quick.tried == plain.tried
}

test "it gives, changes and removes the rhythms of those who accept one, and of nobody else" {
  var world = Setup { ..parse(example), shift_minutes: 1, picks_per_minute: 6 }
  world.sorters.truncate(2)
  world.sorters[0].accepts_rhythm = false
  world.sorters[1].accepts_rhythm = true
  world.sorters[1].picks_per_minute = 5
  var rng = random.new(1), current = first_guess(world), steps = Set<(Pace?, Pace?)>()
  for _ in 0..5000 {
    next = changed(current, world, edit rng)
    if not next.is_workable(world) { continue }
    expect next.posts[0].rhythm is none
    steps.add((current.posts[1].rhythm, next.posts[1].rhythm))
    current = next
  }

  expect Set.of(steps.map(step => step.1)) == Set.of<Pace?>([none, 1, 2, 3, 4, 5])
  expect steps.has((none, 5)) and steps.has((5, none))
}

test "leaving out the later days of a poor plan doesn't change where the search goes" (
  seed: u8,
  pace: u8,
) {
  var world = Setup { ..parse(example), shift_minutes: 1, picks_per_minute: 26 + Int(pace) % 8 }
  for sorter, edit member in world.sorters { member.accepts_rhythm = sorter < Int(seed) % 6 }

  // At 100%, every plan earns enough to be recommended, and so no day is left out.
  paths = [setup.Percent(0), 100].map(margin => {
    file = Setup { ..world, income_for_evenness_percent: margin }
    simulator = Simulator(file, Days { seed, count: 3 })
    var search = Search { simulator, speed: 18, rng: random.new(seed) }
    _ = search.evaluate(first_guess(file))
    search.raise_income(40)
    (search.tried.map(plan => plan.outcome.plan), income_leader(search.tried))
  })

  expect paths[0] == paths[1]
}
