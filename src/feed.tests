import ./setup { example, parse }

fn is_near(actual: Int, expected: Int, percent: Int) -> Bool {
  (actual - expected).abs() * 100 <= expected * percent
}

test "a seed repeats its items, and another seed doesn't" {
  short = Setup { ..parse(example), shift_minutes: 5 }
  expect draw(short, 7) == draw(short, 7)
  expect draw(short, 7) != draw(short, 8)
}

test "the items follow the mix and the feed rate" {
  drops = draw(parse(example), 1)

  // Four hours at 600 kg an hour, so each 1% is 24 kg.
  for material, percent in [30, 14, 16, 9, 7, 2, 22] {
    grams = drops.filter(drop => drop.item.material == material).sum(drop => drop.item.grams)
    expect is_near(grams, percent * 24_000, percent: 5)
  }
}

test "twice the speed brings twice the mistakes" {
  drops = draw(parse(example), 1)
  expect drops.all(drop => drop.seen_as(0, 200) == drop.item.material)
  expect is_near(
    drops.count(drop => drop.seen_as(5, 10) != drop.item.material),
    drops.size / 20,
    percent: 8,
  )
  expect is_near(
    drops.count(drop => drop.seen_as(5, 20) != drop.item.material),
    drops.size / 10,
    percent: 8,
  )
}

test "items land in order, within the shift and on the belt" (seed: Int, width_cm: setup.Span) {
  var short = Setup { ..parse(example), shift_minutes: 1 }
  short.belt.width_cm = width_cm
  drops = draw(short, seed)
  expect drops.map(drop => drop.at_ms).is_sorted()
  expect drops.all(drop => drop.at_ms < 60_000 and drop.item.across_mm <= width_cm * 10)
}
