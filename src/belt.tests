const reach = Reach { along_mm: 1000, across_mm: 0, radius_mm: 500 }
const a_pick = Pick { sorter: 0, bin: 0, at_ms: 0 }

fn item(across_mm: Millimeters, half_side_mm: Millimeters = 50) -> Item {
  Item { material: 0, grams: 30, across_mm, half_side_mm }
}

test "reach is a circle, including its edge" {
  var belt = Belt(2000)
  belt.feed(item(300))
  for (run_mm, is_reached) in [(599, false), (600, true), (1400, true), (1401, false)] {
    belt.run_to(run_mm)
    expect belt.can_pick(0, reach) == is_reached
  }
}

test "a can under a box can be picked once the box is gone, and only once" {
  var belt = Belt(2000)
  belt.feed(item(300))
  belt.run_to(200)
  belt.feed(item(100, half_side_mm: 200))
  belt.run_to(1000)
  expect not belt.can_pick(0, reach)
  belt.pick(1, reach, a_pick)
  expect belt.can_pick(0, reach)
  belt.pick(0, reach, a_pick)
  expect not belt.can_pick(0, reach)
}

test "a box that just misses a can's center doesn't hide it" {
  (behind_mm, across_mm) = each((201, 300), (0, 99), (0, 501))
  var belt = Belt(2000)
  belt.feed(item(300))
  belt.run_to(behind_mm)
  belt.feed(item(across_mm, half_side_mm: 200))
  belt.run_to(1000)
  expect belt.can_pick(0, reach)
}

test "what nobody picks falls off the end" {
  var belt = Belt(2000)
  for across_mm in [100, 300, 300] { belt.feed(item(across_mm)) }
  belt.run_to(1)
  belt.feed(item(700))
  belt.run_to(1000)
  belt.pick(0, reach, a_pick)
  belt.run_to(2001)
  expect belt.pieces.map(piece => piece.place)
    == [:binned(a_pick), :rejects(true), :rejects(false), :on_belt]
}
