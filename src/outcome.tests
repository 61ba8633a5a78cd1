import ./assignment
import ./belt { Item, Pick, Place }
import ./setup { example, parse }

const pet = 2
const cans = 5
const trash = 6

fn piece(material: Size, kg: Size, place: Place) -> Piece {
  Piece {
    item: Item { material, grams: kg * 1000, across_mm: 0, half_side_mm: 0 },
    mark_mm: 0,
    place,
  }
}

fn usual_plan(world: Setup, speed: setup.Speed) -> Plan {
  Plan { speed, assignment: assignment.from_roster(world.assignments[0], world) }
}

test "a minute's work, added up by hand" {
  world = Setup { ..parse(example), shift_minutes: 1 }
  pieces = [
    piece(pet, 80, :binned(Pick { sorter: 0, bin: pet, at_ms: 0 })),
    piece(pet, 76, :binned(Pick { sorter: 2, bin: pet, at_ms: 1000 })),
    piece(trash, 4, :binned(Pick { sorter: 2, bin: pet, at_ms: 2000 })),
    piece(cans, 2, :binned(Pick { sorter: 2, bin: cans, at_ms: 3000 })),
    piece(pet, 1, :rejects(true)),
    piece(cans, 1, :rejects(false)),
    piece(trash, 9, :rejects(false)),
    piece(pet, 5, :on_belt),
  ]
  outcome = assess(world, usual_plan(world, 10), pieces, [Set.of([0, 1, 4, 5, 7]), Set()])

  // One bale of 80 kg is clean, at 3.20, and the other has 5% of trash, at 1.60.
  expect outcome.takings == Takings { bales: 2, over_limit: 1, finished: 384, started: 15 }
  expect outcome.income() == 399 and outcome.missed == 10.7
  expect outcome.flows[pet] == Flow { right_bin: 2, rejected_covered: 1, on_belt: 1 }
  expect outcome.flows[trash] == Flow { wrong_bin: 1, rejected_in_view: 1 }
  expect outcome.workloads[2] == Workload { picks: 3, peak: 3, pace: 26 }
  expect outcome.load_gap == 12

  // Of the five that Ana held back from, she picked one later, Cida took one and one is on the
  // belt.
  expect outcome.passes == [Passes { let_pass: 4, lost: 2 }, Passes { let_pass: 0, lost: 0 }]
}

test "one pick over one member's own pace is an excess" {
  world = Setup { ..parse(example), shift_minutes: 1 }
  (picks, excess) = each((26, 0), (27, 1))
  pieces = List.filled_by(picks, second => {
    piece(pet, 1, :binned(Pick { sorter: 2, bin: pet, at_ms: second * 1000 }))
  })

  expect assess(world, usual_plan(world, 10), pieces, []).excess() == excess
}

test "a slow belt hides more, and a fast one brings more mistakes" {
  world = Setup { ..parse(example), shift_minutes: 30 }
  drops = feed.draw(world, 1)
  slow = evaluate(world, drops, usual_plan(world, 5))
  fast = evaluate(world, drops, usual_plan(world, 25))
  expect slow.flows[pet].rejected_covered > 2 * fast.flows[pet].rejected_covered
  expect fast.flows[pet].wrong_bin > 2 * slow.flows[pet].wrong_bin
  expect slow.flows.map(flow => flow.fed()) == fast.flows.map(flow => flow.fed())
  expect slow.flows.sum(flow => flow.fed()) == drops.size
}
