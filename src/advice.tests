import ./assignment { Assignment }
import ./outcome { Earned, Outcome, Takings }
import ./shift { Plan }
import ./trial { Days }

// `excess` is on the second of three days.
fn plan(income: Earned, load_gap: Int, excess: Size = 0, missed: Reais = 0) -> Trial {
  outcome = Outcome {
    plan: Plan { speed: 10, assignment: Assignment { posts: [] } },
    flows: [],
    stocks: [],
    workloads: [],
    passes: [],
    takings: Takings { bales: 1, over_limit: 0, finished: income, started: 0 },
    missed,
    load_gap,
  }

  Trial { days: Days { seed: 1, count: 3 }, outcome, excesses: [0, excess, 0] }
}

test "one pick over the pace on one day rules a plan out, whatever it earns" {
  expect recommend([plan(9000, 0, excess: 1), plan(1, 90)], each(0, 100)) == 1
  expect recommend([plan(9000, 0, excess: 1)], 2) is none
  expect recommend([], 2) is none
}

test "evenness wins only within the members' margin" {
  plans = [plan(97.99, 0), plan(98, 10), plan(100, 50), plan(500, 0, excess: 1)]
  expect recommend(plans, 2) == 1
  expect recommend(plans, 0) == 2
  expect recommend(plans, 100) == 0
}

test "ties" {
  expect recommend([plan(99, 5), plan(100, 5)], 2) == 1
  expect recommend([plan(100, 5, missed: 2), plan(100, 5, missed: 1)], 2) == 1
  expect recommend([plan(0, 5), plan(0, 5)], 2) == 0
}

test "a started bale counts as much as a finished one" {
  var started = plan(1, 5)
  started.outcome.takings.started = 99
  expect recommend([plan(99, 5), started], each(0, 2)) == 1
}
