// Chooses the plan to recommend.
import ./setup { Percent, Reais }
import ./trial { Trial, keeps_pace }

// Which income plans are ranked by. The search goes by the first day's, and the table by the
// average.
pub type Basis = first_day | average

// Returns true if `income` falls short of `best` by no more than `margin`.
pub fn is_close(income: Reais, best: Reais, margin: Percent) -> Bool {
  income.units * 10_000 >= best.units * (10_000 - margin.units)
}

// Returns the position of the plan to recommend. Of those that keep everyone's pace and earn within
// `margin` of the best such plan, it's the one that shares the work most evenly. A tie goes to the
// higher income, then to less material missed, and then to the earlier plan.
pub fn recommend(plans: [Trial], basis: Basis, margin: Percent) -> Size? {
  claim (result is none) == every plan in plans { not keeps_pace(plan) }
  claim if result is some(chosen) { chosen < plans.size and keeps_pace(plans[chosen]) }

  // Evenness never costs the members more than they agreed to give up for it.
  claim if result is some(chosen) {
    every other in plans {
      if keeps_pace(other) {
        (earned(other, basis) - earned(plans[chosen], basis)) * 10_000
          <= earned(other, basis) * margin.units
      }
    }
  }

  // No plan that qualifies shares the work more evenly.
  claim if result is some(chosen) {
    every other in plans {
      if qualifies(other, plans, basis, margin) {
        plans[chosen].outcome.load_gap <= other.outcome.load_gap
      }
    }
  }

  var chosen = try best_paid(plans, basis)
  best = income_of(plans[chosen], basis)
  for index, plan in plans {
    if not plan.is_known_to_keep_pace() or not is_close(income_of(plan, basis), best, margin) {
      continue
    }

    if preference(plan, basis) < preference(plans[chosen], basis) { chosen = index }
  }

  chosen
}

// The plan keeps everyone's pace, and gives up at most `margin` of the income of any that does.
pub spec fn qualifies(plan: Trial, plans: [Trial], basis: Basis, margin: Percent) -> Bool {
  keeps_pace(plan) and every other in plans {
    if keeps_pace(other) {
      (earned(other, basis) - earned(plan, basis)) * 10_000 <= earned(other, basis) * margin.units
    }
  }
}

// The plan keeps everyone's pace, and gives up at most `margin` of the advised one's average
// income.
pub spec fn can_replace(plan: Trial, advised: Trial, margin: Percent) -> Bool {
  keeps_pace(plan)
    and (earned(advised, :average) - earned(plan, :average)) * 10_000
      <= earned(advised, :average) * margin.units
}

spec fn earned(plan: Trial, basis: Basis) -> Int {
  match basis {
    :first_day => plan.outcome.takings.finished.units + plan.outcome.takings.started.units
    :average => plan.total_income.units / plan.days.count
  }
}

fn income_of(plan: Trial, basis: Basis) -> Reais {
  claim result.units == earned(plan, basis)

  match basis {
    :first_day => plan.first_day_income()
    :average => plan.average_income()
  }
}

fn best_paid(plans: [Trial], basis: Basis) -> Size? {
  claim (result is none) == every plan in plans { not keeps_pace(plan) }
  claim if result is some(top) {
    top < plans.size and keeps_pace(plans[top]) and every other in plans {
      if keeps_pace(other) { earned(other, basis) <= earned(plans[top], basis) }
    }
  }

  var best: Size? = none
  for index, plan in plans {
    if not plan.is_known_to_keep_pace() { continue }
    if best is some(leader) and income_of(plans[leader], basis) >= income_of(plan, basis) {
      continue
    }

    best = index
  }

  best
}

// Lower is better.
fn preference(plan: Trial, basis: Basis) -> (Int, Int, Int) {
  (plan.outcome.load_gap, -income_of(plan, basis).units, plan.outcome.missed.units)
}
