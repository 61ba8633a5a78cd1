// Chooses the plan to recommend.
import ./outcome { Outcome }
import ./setup { Percent, Reais }

pub spec fn keeps_pace(outcome: Outcome) -> Bool {
  every work in outcome.workloads { work.peak <= work.pace }
}

// Returns true if `income` falls short of `best` by no more than `margin`.
pub fn is_close(income: Reais, best: Reais, margin: Percent) -> Bool {
  income.units * 10_000 >= best.units * (10_000 - margin.units)
}

// Returns the position of the plan to recommend. Of those that keep everyone's pace and earn within
// `margin` of the best such plan, it's the one that shares the work most evenly. A tie goes to the
// higher income, then to less material missed, and then to the earlier plan.
pub fn recommend(outcomes: [Outcome], margin: Percent) -> Size? {
  claim (result is none) == every outcome in outcomes { not keeps_pace(outcome) }
  claim if result is some(chosen) { chosen < outcomes.size and keeps_pace(outcomes[chosen]) }

  // Evenness never costs the members more than they agreed to give up for it.
  claim if result is some(chosen) {
    every other in outcomes {
      if keeps_pace(other) {
        (earned(other) - earned(outcomes[chosen])) * 10_000 <= earned(other) * margin.units
      }
    }
  }

  // No plan that qualifies shares the work more evenly.
  claim if result is some(chosen) {
    every other in outcomes {
      if qualifies(other, outcomes, margin) { outcomes[chosen].load_gap <= other.load_gap }
    }
  }

  var chosen = try best_paid(outcomes)
  best = outcomes[chosen].income()
  for index, outcome in outcomes {
    if not outcome.is_within_pace() or not is_close(outcome.income(), best, margin) { continue }
    if preference(outcome) < preference(outcomes[chosen]) { chosen = index }
  }

  chosen
}

// The plan keeps everyone's pace, and gives up at most `margin` of the income of any that does.
pub spec fn qualifies(plan: Outcome, outcomes: [Outcome], margin: Percent) -> Bool {
  keeps_pace(plan) and every other in outcomes {
    if keeps_pace(other) {
      (earned(other) - earned(plan)) * 10_000 <= earned(other) * margin.units
    }
  }
}

spec fn earned(outcome: Outcome) -> Int {
  outcome.takings.finished.units + outcome.takings.started.units
}

fn best_paid(outcomes: [Outcome]) -> Size? {
  claim (result is none) == every outcome in outcomes { not keeps_pace(outcome) }
  claim if result is some(top) {
    top < outcomes.size and keeps_pace(outcomes[top]) and every other in outcomes {
      if keeps_pace(other) { earned(other) <= earned(outcomes[top]) }
    }
  }

  var best: Size? = none
  for index, outcome in outcomes {
    if best is some(leader) and outcomes[leader].income() >= outcome.income() { continue }
    if outcome.is_within_pace() { best = index }
  }

  best
}

// Lower is better.
fn preference(outcome: Outcome) -> (Int, Int, Int) {
  (outcome.load_gap, -outcome.income().units, outcome.missed.units)
}
