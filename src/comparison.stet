// Tries the members' assignments and searches for others, at each speed and all on the same days.
import cores
import ./advice
import ./assignment { Assignment }
import ./progress { Progress }
import ./search
import ./setup { Percent, Setup, Speed }
import ./shift { Plan }
import ./simple
import ./trial { Days, Simulator, Trial, is_agreed, is_fully_tried, keeps_pace }

// `roster` is a position among the file's assignments, and is none for a find or for one with
// rhythms added. The name can't tell, since the file may call an assignment "found: income".
pub data Row { name: Text, trial: Trial, roster: Size? = none }

// An assignment that's tried at every speed.
data Entry { name: Text, assignment: Assignment, roster: Size? = none }

// What came of asking to keep an assignment that wasn't recommended anyway.
pub type Staying =
  | kept(displaced: Size)     // in place of the row at that position
  | over_pace(roster: Size)   // none of its rows keeps the pace
  | too_costly(roster: Size)  // those that do give up too much

pub type Comparison {
  pub readonly rows: List<Row>,
  pub readonly recommended: Size?,
  pub readonly staying: Staying? = none,
}
  claim if @recommended is some(index) { index < @rows.size and keeps_pace(@rows[index].trial) }

// `tries` is how many changes the search makes at each speed, and the most simple plans to try.
pub fn compare(setup: Setup, days: Days, tries: Size) -> Comparison {
  // Every plan is judged on the same days, and has the first day's figures and all the days'
  // income.
  claim if succeeds {
    every row in result.rows { is_fully_tried(row.trial, setup, days) }
  }

  // A plan is recommended only if nobody exceeds their pace on the belt on any of those days, and
  // one is if any can be.
  claim if succeeds and result.recommended is some(index) {
    is_always_comfortable(result.rows[index].trial.outcome.plan, setup, days)
  }

  claim if succeeds and result.recommended is none {
    every row in result.rows {
      not is_always_comfortable(row.trial.outcome.plan, setup, days)
    }
  }

  // If everyone accepts a rhythm, there's always a plan to recommend, however few the tries.
  claim if succeeds and setup.is_all_willing() and setup.belt.speeds.size > 0 {
    result.recommended is not none
  }

  // A plan is also recommended if any simple one keeps the pace, and they number at most the tries.
  claim if succeeds and result.recommended is none { simple.none_will_do(setup, days, tries) }

  // No plan has a rhythm that its sorter doesn't accept, or that's above their pace.
  claim if succeeds {
    every row in result.rows { is_agreed(row.trial, setup) }
  }

  // It gives up no more average income than the file allows, and is the most even plan that does
  // so.
  claim if succeeds and result.recommended is some(index) {
    is_best(
      result.rows[index].trial,
      result.rows.map(row => row.trial),
      setup.income_for_evenness_percent,
    )
  }

  // Over all the days, no plan that keeps the pace earns much more than the recommended one.
  claim if succeeds and result.recommended is some(index) {
    every row in result.rows {
      if keeps_pace(row.trial) {
        earns_nearly_as_much(
          result.rows[index].trial.outcome.plan,
          row.trial.outcome.plan,
          setup,
          days,
        )
      }
    }
  }

  given = list_entries(setup)
  rows = try_plans(Simulator(setup, days), given, tries)
  recommended =
    advice.recommend(rows.map(row => row.trial), :average, setup.income_for_evenness_percent)
  Comparison { rows, recommended }
}

// Recommends the file's assignment at position `roster` instead, if that gives up at most `margin`.
pub fn Comparison.keep(edit self, roster: Size, margin: Percent) {
  // Only the star moves, and it never comes or goes.
  claim identical(@rows, old @rows)
  claim (@recommended is none) == (old @recommended is none)

  // Staying never has anyone exceed their pace, or costs more than the members agreed to.
  claim if old @recommended is some(before) and @recommended is some(after) {
    advice.can_replace(@rows[after].trial, @rows[before].trial, margin)
  }

  // The star only moves to that assignment from another, and does whenever one of its rows allows.
  claim if old @recommended is some(before) and @recommended is some(after) {
    if @rows[before].roster != roster and can_stay(@rows, roster, @rows[before].trial, margin) {
      @rows[after].roster == roster and @staying == :kept(before)
    } else {
      after == before
    }
  }

  // Unless that assignment was recommended anyway or is now, the true reason is given.
  claim if old @recommended is some(before) and @rows[before].roster == roster {
    @staying == old @staying
  }

  claim if not (@recommended is some(after) and @rows[after].roster == roster) {
    if (every row in @rows { row.roster != roster or not keeps_pace(row.trial) }) {
      @staying == :over_pace(roster)
    } else {
      @staying == :too_costly(roster)
    }
  }

  var familiar = List<Size>()
  for index, row in @rows {
    invariant every known in familiar { known < index and @rows[known].roster == roster }
    invariant every earlier in 0..index {
      if @rows[earlier].roster == roster { familiar.has(earlier) }
    }

    if row.roster == roster { familiar.push(index) }
  }

  if @recommended is some(advised) {
    if familiar.has(advised) { return }
    if advice.stay(@rows.map(row => row.trial), familiar, advised, margin) is some(kept) {
      @staying = :kept(advised)
      @recommended = kept
      return
    }
  }

  is_ever_within_pace = familiar.any(index => @rows[index].trial.is_within_pace())
  @staying = if is_ever_within_pace { :too_costly(roster) } else { :over_pace(roster) }
}

spec fn can_stay(rows: [Row], roster: Size, advised: Trial, margin: Percent) -> Bool {
  any row in rows {
    row.roster == roster and advice.can_replace(row.trial, advised, margin)
  }
}

spec fn is_always_comfortable(plan: Plan, setup: Setup, days: Days) -> Bool {
  every day in 0..days.count { trial.is_comfortable(plan, setup, days.seed + day) }
}

spec fn earns_nearly_as_much(plan: Plan, other: Plan, setup: Setup, days: Days) -> Bool {
  (trial.average_earned(other, setup, days) - trial.average_earned(plan, setup, days)) * 10_000
    <= trial.average_earned(other, setup, days) * setup.income_for_evenness_percent.units
}

spec fn is_best(chosen: Trial, plans: [Trial], margin: Percent) -> Bool {
  advice.qualifies(chosen, plans, :average, margin) and every other in plans {
    if advice.qualifies(other, plans, :average, margin) {
      chosen.outcome.load_gap <= other.outcome.load_gap
    }
  }
}

// Returns the file's assignments, and then each with rhythms added, unless that one is there
// already.
fn list_entries(setup: Setup) -> List<Entry> {
  claim if succeeds {
    every entry in result { entry.assignment.is_agreed(setup) }
  }

  own = List.filled_by(setup.assignments.size, roster => Entry {
    name: setup.assignments[roster].name,
    assignment: assignment.from_roster(setup.assignments[roster], setup),
    roster,
  })

  var entries = own
  for entry in own {
    steady = entry.assignment.with_rhythms(setup)
    if entries.any(earlier => earlier.assignment == steady) { continue }
    entries.push(Entry { name: "{entry.name} + rhythm", assignment: steady })
  }

  entries
}

fn try_plans(simulator: Simulator, given: [Entry], tries: Size) -> List<Row> {
  proved require every entry in given { entry.assignment.is_agreed(simulator.setup) }
  claim every row in result { is_fully_tried(row.trial, simulator.setup, simulator.days) }
  claim every row in result { is_agreed(row.trial, simulator.setup) }
  claim if simulator.setup.is_all_willing() and simulator.setup.belt.speeds.size > 0 {
    any row in result { keeps_pace(row.trial) }
  }

  claim (any row in result { keeps_pace(row.trial) })
    or simple.none_will_do(simulator.setup, simulator.days, tries)

  var found = search.run(simulator, given.map(entry => entry.assignment), tries)

  // The search starts from `given`, so if none of its finds keeps the pace, no row would.
  if not found.any(tried => tried.is_within_pace()) { found += simple.try_all(simulator, tries) }

  // Each speed's finds count as one.
  Progress.begin(:rows, simulator.setup.belt.speeds.size * (given.size + 1))
  by_speed =
    cores.map(simulator.setup.belt.speeds, speed => rows_at(speed, simulator, given, found))
  by_speed.flat_map(at_speed => at_speed)
}

fn rows_at(speed: Speed, simulator: Simulator, given: [Entry], found: [Trial]) -> List<Row> {
  proved require every entry in given { entry.assignment.is_agreed(simulator.setup) }
  proved require trial.are_sound(found, simulator)
  claim every row in result {
    is_fully_tried(row.trial, simulator.setup, simulator.days)
      and is_agreed(row.trial, simulator.setup)
  }

  claim if search.has_find_at(speed, found) {
    any row in result { keeps_pace(row.trial) }
  }

  own = given.map(entry => {
    tried = simulator.run(Plan { speed, assignment: entry.assignment })
    Progress.count_plan()
    Row { name: entry.name, trial: tried, roster: entry.roster }
  })

  (best_paid, even) = search.finds_at(speed, simulator, found)
  Progress.count_plan()
  with_finds(own, best_paid, even)
}

// Adds the search's best-paid plan and its most even one, unless they're there already.
fn with_finds(take rows: List<Row>, best_paid: Trial, even: Trial) -> List<Row> {
  claim (old rows).is_prefix_of(result)
  claim any row in result { row.trial.outcome.plan == best_paid.outcome.plan }
  claim every row in result {
    (old rows).has(row) or row.trial == best_paid or row.trial == even
  }

  for (aim, found) in [("income", best_paid), ("even", even)] {
    if rows.any(row => row.trial.outcome.plan == found.outcome.plan) { continue }
    rows.push(Row {
      name: "found: {if found.is_within_pace() { aim } else { "nearest" }}",
      trial: found,
    })
  }

  rows
}
