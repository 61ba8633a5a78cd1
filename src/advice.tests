import ./assignment { Assignment }
import ./outcome { Earned, Takings }
import ./shift { Plan }
import ./workload { Workload }

// The second of its two sorters has chosen a pace of 20.
fn plan(income: Earned, load_gap: Int, peak: Size = 20, missed: Reais = 0) -> Outcome {
  Outcome {
    plan: Plan { speed: 10, assignment: Assignment { posts: [] } },
    flows: [],
    stocks: [],
    workloads: [
      Workload { picks: 30, peak: 30, pace: 30 },
      Workload { picks: peak, peak, pace: 20 },
    ],
    takings: Takings { bales: 1, over_limit: 0, finished: income, started: 0 },
    missed,
    load_gap,
  }
}

test "one pick over one member's pace rules a plan out, whatever it earns" {
  expect recommend([plan(9000, 0, peak: 21), plan(1, 90)], each(0, 100)) == 1
  expect recommend([plan(9000, 0, peak: 21)], 2) is none
  expect recommend([], 2) is none
}

test "evenness wins only within the members' margin" {
  plans = [plan(97.99, 0), plan(98, 10), plan(100, 50), plan(500, 0, peak: 21)]
  expect recommend(plans, 2) == 1
  expect recommend(plans, 0) == 2
  expect recommend(plans, 100) == 0
}

test "ties" {
  expect recommend([plan(99, 5), plan(100, 5)], 2) == 1
  expect recommend([plan(100, 5, missed: 2), plan(100, 5, missed: 1)], 2) == 1
  expect recommend([plan(0, 5), plan(0, 5)], 2) == 0
}

test "a started bale counts as much as a finished one" {
  var started = plan(1, 5)
  started.takings.started = 99
  expect recommend([plan(99, 5), started], each(0, 2)) == 1
}
