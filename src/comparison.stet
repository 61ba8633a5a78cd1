// Tries the members' assignments and searches for others, all on the same days, and recommends one.
import ./advice
import ./assignment { Assignment }
import ./keep
import ./rows { Row }
import ./search
import ./setup { Percent, Setup }
import ./shift { Plan }
import ./simple
import ./trial { Days, Simulator, Trial, is_agreed, is_fully_tried, keeps_pace }

pub type Comparison {
  pub readonly rows: List<Row>,
  pub readonly recommended: Size?,
  pub readonly keep_verdict: keep.Verdict? = none,  // none without --keep
}
  claim if @recommended is some(index) { index < @rows.size and keeps_pace(@rows[index].trial) }

// `tries` is how many changes the search makes at each speed, and the most simple plans to try.
pub fn compare(setup: Setup, days: Days, tries: Size) -> Comparison {
  // Every plan is judged on the same days, and has the first day's figures and all the days'
  // income.
  claim if succeeds {
    every row in result.rows { is_fully_tried(row.trial, setup, days) }
  }

  // A plan is recommended only if nobody exceeds their pace on the belt on any of those days, and
  // one is if any can be.
  claim if succeeds and result.recommended is some(index) {
    is_always_comfortable(result.rows[index].trial.outcome.plan, setup, days)
  }

  claim if succeeds and result.recommended is none {
    every row in result.rows {
      not is_always_comfortable(row.trial.outcome.plan, setup, days)
    }
  }

  // If everyone accepts a rhythm, there's always a plan to recommend, however few the tries.
  claim if succeeds and setup.is_all_willing() and setup.belt.speeds.size > 0 {
    result.recommended is not none
  }

  // A plan is also recommended if any simple one keeps the pace, and they number at most the tries.
  claim if succeeds and result.recommended is none { simple.none_will_do(setup, days, tries) }

  // No plan has a rhythm that its sorter doesn't accept, or that's above their pace.
  claim if succeeds {
    every row in result.rows { is_agreed(row.trial, setup) }
  }

  // By the table's own figures, it gives up no more average income than the file allows, and is the
  // most even plan that does so.
  claim if succeeds and result.recommended is some(index) {
    is_best(
      result.rows[index].trial,
      result.rows.map(row => row.trial),
      setup.income_for_evenness_percent,
    )
  }

  // That trusts the totals that the rows carry. This doesn't: the same limit holds for what the
  // plans earn when each is run afresh on every day.
  claim if succeeds and result.recommended is some(index) {
    every row in result.rows {
      if keeps_pace(row.trial) {
        earns_nearly_as_much(
          result.rows[index].trial.outcome.plan,
          row.trial.outcome.plan,
          setup,
          days,
        )
      }
    }
  }

  entries = rows.list_entries(setup)
  simulator = Simulator(setup, days)
  found = find_plans(simulator, entries.map(entry => entry.assignment), tries)
  listed = rows.fill(simulator, entries, found)
  recommended =
    advice.recommend(listed.map(row => row.trial), :average, setup.income_for_evenness_percent)
  Comparison { rows: listed, recommended }
}

// Searches from the `given` assignments, and falls back on the simple plans.
fn find_plans(simulator: Simulator, given: List<Assignment>, tries: Size) -> List<Trial> {
  proved require every start in given { start.is_agreed(simulator.setup) }
  claim trial.are_sound(result, simulator)
  claim trial.any_keeps_pace(result) or simple.none_will_do(simulator.setup, simulator.days, tries)
  claim if simulator.setup.is_all_willing() and simulator.setup.belt.speeds.size > 0 {
    trial.any_keeps_pace(result)
  }

  var found = search.run(simulator, given, tries)

  // The search has tried `given`, so if none of its finds keeps the pace, no row would.
  if not found.any(tried => tried.is_known_to_keep_pace()) {
    found += simple.try_all(simulator, tries)
  }

  found
}

// Recommends the file's assignment at `roster_index` instead, if that gives up at most `margin`.
pub fn Comparison.keep(edit self, roster_index: Size, margin: Percent) {
  // Only the star moves, and it never comes or goes.
  claim identical(@rows, old @rows)
  claim (@recommended is none) == (old @recommended is none)

  // Keeping it never has anyone exceed their pace, or costs more than the members agreed to.
  claim if old @recommended is some(before) and @recommended is some(after) {
    advice.can_replace(@rows[after].trial, @rows[before].trial, margin)
  }

  // The star only moves to that assignment from another, and does whenever one of its rows allows.
  claim if old @recommended is some(before) and @recommended is some(after) {
    if @rows[before].roster_index != roster_index
        and keep.is_allowed(@rows, roster_index, @rows[before], margin) {
      @rows[after].roster_index == roster_index and @keep_verdict == :kept(after, before)
    } else {
      after == before
    }
  }

  // Unless that assignment was recommended anyway or is now, the true reason is given.
  claim if old @recommended is some(before) and @rows[before].roster_index == roster_index {
    @keep_verdict == :recommended_anyway
  }

  claim if not (@recommended is some(after) and @rows[after].roster_index == roster_index) {
    if keep.is_always_over(@rows, roster_index) {
      @keep_verdict == :over_pace(roster_index)
    } else {
      @keep_verdict == :too_costly(roster_index)
    }
  }

  verdict = keep.decide(@rows, @recommended, roster_index, margin)
  if verdict is :kept(row, _) { @recommended = row }
  @keep_verdict = verdict
}

spec fn is_always_comfortable(plan: Plan, setup: Setup, days: Days) -> Bool {
  every day in 0..days.count { trial.is_comfortable(plan, setup, days.seed + day) }
}

spec fn earns_nearly_as_much(plan: Plan, other: Plan, setup: Setup, days: Days) -> Bool {
  (trial.average_earned(other, setup, days) - trial.average_earned(plan, setup, days)) * 10_000
    <= trial.average_earned(other, setup, days) * setup.income_for_evenness_percent.units
}

spec fn is_best(chosen: Trial, plans: [Trial], margin: Percent) -> Bool {
  advice.qualifies(chosen, plans, :average, margin) and every other in plans {
    if advice.qualifies(other, plans, :average, margin) {
      chosen.outcome.load_gap <= other.outcome.load_gap
    }
  }
}
