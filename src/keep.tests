import ./advice { plan, uneven_days }
import ./trial { Trial }

const usual = 7  // the assignment's position in the file

// The first plan is the recommended one, and those at the positions in `own` are the assignment's.
fn verdict(plans: [Trial], own: [Size], margin: Percent) -> Verdict {
  listed = List.filled_by(plans.size, index => Row {
    name: "plan {index}",
    trial: plans[index],
    roster_index: if own.has(index) { usual } else { none },
  })

  decide(listed, 0, usual, margin)
}

test "keeping may cost exactly the members' share, and not a centavo more" {
  plans = [plan(200, 0), plan(190, 50), plan(189.99, 0), plan(0, 0), plan(201, 90)]
  expect verdict(plans, [1], 5) == :kept(1, 0)
  expect verdict(plans, [1], 4.99) == :too_costly(usual)
  expect verdict(plans, [2], 5) == :too_costly(usual)
  expect verdict(plans, [3], 100) == :kept(3, 0)
  expect verdict(plans, [4], 0) == :kept(4, 0)
  expect verdict([plan(0, 0), plan(0, 0)], [1], 0) == :kept(1, 0)
}

test "the row that's kept is the best paid, then the most even, then the earliest" {
  expect verdict([plan(100, 0), plan(98, 1), plan(99, 50)], [1, 2], 5) == :kept(2, 0)
  expect verdict([plan(100, 0), plan(99, 6), plan(99, 5)], [1, 2], 5) == :kept(2, 0)
  expect verdict([plan(100, 0), plan(99, 5, missed: 2), plan(99, 5, missed: 1)], [1, 2], 5)
    == :kept(1, 0)
}

test "a row that's recommended anyway stands, even beside a better-paid one" {
  expect verdict([plan(99, 0), plan(100, 50)], [0, 1], 5) == :recommended_anyway
}

test "a row that's over the pace is never kept" {
  plans = [plan(100, 0), plan(500, 0, excess: 1), plan(96, 0)]
  expect verdict(plans, [1], each(0, 100)) == :over_pace(usual)
  expect verdict(plans, [1, 2], 5) == :kept(2, 0)
  expect verdict(plans, [1, 2], 3) == :too_costly(usual)
}

test "keeping goes by the average" {
  plans = [
    uneven_days(10, total: 300, load_gap: 0),
    uneven_days(200, total: 284.99, load_gap: 0),
    uneven_days(1, total: 285, load_gap: 0),
  ]
  expect verdict(plans, [1], 5) == :too_costly(usual)
  expect verdict(plans, [1, 2], 5) == :kept(2, 0)
}

test "keeping compares the averages as they're printed, rounded down to the centavo" {
  plans = [uneven_days(100, total: 300.02, load_gap: 5), plan(100, 5)]
  expect verdict(plans, [1], 0) == :kept(1, 0)
}
