import ./setup { example, parse }

fn is_near(actual: Int, expected: Int, percent: Int) -> Bool {
  (actual - expected).abs() * 100 <= expected * percent
}

test "a seed repeats its items, and another seed doesn't" {
  short = Setup { ..parse(example), shift_minutes: 5 }
  expect draw(short, 7) == draw(short, 7)
  expect draw(short, 7) != draw(short, 8)
}

test "the items follow the mix and the feed rate" {
  drops = draw(parse(example), 1)

  // Four hours at 600 kg an hour, so each 1% is 24 kg.
  for material, percent in [30, 14, 16, 9, 7, 2, 22] {
    grams = drops.filter(drop => drop.item.material == material).sum(drop => drop.item.grams)
    expect is_near(grams, percent * 24_000, percent: 5)
  }
}

test "twice the speed brings twice the mistakes" {
  drops = draw(parse(example), 1)
  expect drops.all(drop => drop.seen_as(0, 200) == drop.item.material)
  expect is_near(
    drops.count(drop => drop.seen_as(5, 10) != drop.item.material),
    drops.size / 20,
    percent: 8,
  )
  expect is_near(
    drops.count(drop => drop.seen_as(5, 20) != drop.item.material),
    drops.size / 10,
    percent: 8,
  )
}

test "items land in order, within the shift and on the belt" (seed: Int, width_cm: setup.Span) {
  var short = Setup { ..parse(example), shift_minutes: 1 }
  short.belt.width_cm = width_cm
  drops = draw(short, seed)
  expect drops.map(drop => drop.at_ms).is_sorted()
  expect drops.all(drop => drop.at_ms < 60_000 and drop.item.across_mm <= width_cm * 10)
}

test "items have their material's size, vary in weight by half, and use the belt's whole width" {
  var world = Setup { ..parse(example), shift_minutes: 60 }
  world.belt.width_cm = each(45, 130)
  world.materials[0].item_cm = 40
  width_mm = world.belt.width_cm * 10
  drops = draw(world, 1)
  for index, material in world.materials {
    items = drops.map(drop => drop.item).filter(item => item.material == index)
    half_mm = material.item_cm * 5
    expect items.all(item => item.half_side_mm == half_mm)
    expect spans(items.map(item => item.across_mm), half_mm, width_mm - half_mm)
    half_grams = material.item_grams / 2
    expect spans(
      items.map(item => item.grams),
      material.item_grams - half_grams,
      material.item_grams + half_grams,
    )
  }
}

// All the values are in the range, and some come within 2% of each end.
fn spans(values: List<Int>, low: Int, high: Int) -> Bool {
  slack = (high - low) / 50
  values.all(value => low <= value <= high)
    and values.any(value => value <= low + slack)
    and values.any(value => value >= high - slack)
}

test "an item is most often taken for a common material of similar weight" {
  var world = Setup { ..parse(example), shift_minutes: 30 }
  world.materials.truncate(4)

  // Beside the first, one is as heavy and common, one as heavy but rare, and one common but light.
  for index, (percent, grams) in [(Percent(45), 100), (45, 100), (5.5, 100), (4.5, 10)] {
    world.materials[index].percent = percent
    world.materials[index].item_grams = grams
  }

  mistaken = draw(world, 1).filter(drop => drop.item.material == 0).map(drop => drop.lookalike)
  counts = List.filled_by(4, material => Int(mistaken.count(seen => seen == material)))
  expect counts[0] == 0 and counts[1] > 5 * counts[2] and counts[1] > 20 * counts[3]
}

test "a lone material is never taken for another" {
  var world = Setup { ..parse(example), shift_minutes: 1 }
  world.materials = [Material { ..world.materials[0], percent: 100 }]
  drops = draw(world, 1)
  expect drops.size > 0 and drops.all(drop => drop.seen_as(100, 200) == 0)
}
