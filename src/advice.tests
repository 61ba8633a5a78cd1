import ./assignment { Assignment }
import ./outcome { Earned, Outcome, Takings }
import ./shift { Plan }
import ./trial { Days }

// It earns `income` on each of three days, and `excess` is on the second.
pub fn plan(income: Earned, load_gap: Int, excess: Size = 0, missed: Reais = 0) -> Trial {
  outcome = Outcome {
    plan: Plan { speed: 10, assignment: Assignment { posts: [] } },
    flows: [],
    stocks: [],
    workloads: [],
    passes: [],
    takings: Takings { bales: 1, over_limit: 0, finished: income, started: 0 },
    missed,
    load_gap,
  }

  Trial {
    days: Days { seed: 1, count: 3 },
    outcome,
    excesses: [0, excess, 0],
    total_income: income * 3,
  }
}

pub fn uneven_days(first_day: Earned, total: Earned, load_gap: Int) -> Trial {
  Trial { ..plan(first_day, load_gap), total_income: total }
}

test "one pick over the pace on one day rules a plan out, whatever it earns" {
  expect recommend([plan(9000, 0, excess: 1), plan(1, 90)], each(Basis.all), each(0, 100)) == 1
  expect recommend([plan(9000, 0, excess: 1)], each(Basis.all), 2) is none
  expect recommend([], each(Basis.all), 2) is none
}

test "evenness wins only within the members' margin" {
  plans = [plan(97.99, 0), plan(98, 10), plan(100, 50), plan(500, 0, excess: 1)]
  expect recommend(plans, each(Basis.all), 2) == 1
  expect recommend(plans, each(Basis.all), 0) == 2
  expect recommend(plans, each(Basis.all), 100) == 0
}

test "ties" {
  expect recommend([plan(99, 5), plan(100, 5)], each(Basis.all), 2) == 1
  expect recommend([plan(100, 5, missed: 2), plan(100, 5, missed: 1)], each(Basis.all), 2) == 1
  expect recommend([plan(0, 5), plan(0, 5)], each(Basis.all), 2) == 0
}

test "a started bale counts as much as a finished one" {
  var started = plan(1, 5)
  started.outcome.takings.started = 99
  expect recommend([plan(99, 5), started], :first_day, each(0, 2)) == 1
}

test "the best paid, the margin and ties all go by the income that's asked for" {
  (lucky, steady) =
    (uneven_days(200, total: 294, load_gap: 5), uneven_days(100, total: 300, load_gap: 5))
  margin = each(Percent(0), 2, 100)
  expect recommend([lucky, steady], :first_day, margin) == 0
  expect recommend([lucky, steady], :average, margin) == 1

  expect recommend([steady, uneven_days(1, total: 294, load_gap: 0)], :average, 2) == 1
  expect recommend([steady, uneven_days(200, total: 293.99, load_gap: 0)], :average, 2) == 0
}

test "averages are compared as they're printed, rounded down to the centavo" {
  plans = [plan(100, 5), uneven_days(100, total: 300.02, load_gap: 5)]
  expect recommend(plans, :average, 0) == 0
}
