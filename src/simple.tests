import ./setup { example, parse }

test "the simple assignments are listed once each, unless there's one too many" {
  (sorters, stations, count) = each((1, 1, 4), (1, 3, 12), (2, 2, 32), (2, 4, 192), (3, 4, 1536))
  var world = parse(example)
  world.sorters.truncate(sorters)
  world.sorters[0].accepts_rhythm = false
  world.belt.stations.truncate(stations)
  world.materials[1].percent = 0
  world.materials[3].bale = none
  listed = assignments(world, count)
  expect listed.size == count and Set.of(listed).size == count
  expect assignments(world, count - 1).is_empty()

  rhythms: List<setup.Pace?> = [none, 32, 26]
  for one in listed {
    expect one.is_workable(world)
    expect one.posts.all(post => post.materials is [0 | 2 | 4 | 5])
    expect one.posts.map(post => post.rhythm) == rhythms[..sorters]
  }
}

test "a crew with more plans than an Int can count has too many" {
  var world = parse(example)
  world.sorters = List.filled(40, world.sorters[0])
  world.belt.stations = List.filled(40, world.belt.stations[0])
  expect assignments(world, 1_000_000).is_empty()
}
