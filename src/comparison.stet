// Tries the members' assignments and searches for others, at each speed and all on the same days.
import cores
import ./advice
import ./assignment { Assignment }
import ./progress { Progress, Stage }
import ./search
import ./setup { Percent, Setup, Speed }
import ./shift { Plan }
import ./simple
import ./trial { Days, Simulator, Trial, keeps_pace }

// `roster` is a position among the file's assignments, and is none for a find or for one with
// rhythms added. The name can't tell, since the file may call an assignment "found: income".
pub data Row { name: Text, trial: Trial, roster: Size? = none }

// An assignment that's tried at every speed.
data Entry { name: Text, assignment: Assignment, roster: Size? = none }

// What came of asking to keep an assignment that wasn't recommended anyway.
pub type Staying =
  | kept(displaced: Size)     // in place of the row at that position
  | over_pace(roster: Size)   // none of its rows keeps the pace
  | too_costly(roster: Size)  // those that do give up too much

pub type Comparison {
  pub readonly rows: List<Row>,
  pub readonly recommended: Size?,
  pub readonly staying: Staying? = none,
}
  claim if @recommended is some(index) { index < @rows.size and keeps_pace(@rows[index].trial) }

// `tries` is how many changes the search makes at each speed, and the most simple plans to try.
pub fn compare(setup: Setup, days: Days, tries: Size) -> Comparison {
  // Every plan is judged on the same days, and has the first day's figures and all the days'
  // income.
  claim if succeeds {
    every row in result.rows { is_fully_tried(row.trial, setup, days) }
  }

  // A plan is recommended only if nobody exceeds their pace on the belt on any of those days, and
  // one is if any can be.
  claim if succeeds and result.recommended is some(index) {
    is_always_comfortable(result.rows[index].trial.outcome.plan, setup, days)
  }

  claim if succeeds and result.recommended is none {
    every row in result.rows {
      not is_always_comfortable(row.trial.outcome.plan, setup, days)
    }
  }

  // If everyone accepts a rhythm, there's always a plan to recommend, however few the tries.
  claim if succeeds and setup.is_all_willing() and setup.belt.speeds.size > 0 {
    result.recommended is not none
  }

  // A plan is also recommended if any simple one keeps the pace, and they number at most the tries.
  claim if succeeds and result.recommended is none { has_no_simple_way(setup, days, tries) }

  // No plan has a rhythm that its sorter doesn't accept, or that's above their pace.
  claim if succeeds {
    every row in result.rows { is_agreed(row.trial, setup) }
  }

  // It gives up no more average income than the file allows, and is the most even plan that does
  // so.
  claim if succeeds and result.recommended is some(index) {
    is_best(
      result.rows[index].trial,
      result.rows.map(row => row.trial),
      setup.income_for_evenness_percent,
    )
  }

  // Over all the days, no plan that keeps the pace earns much more than the recommended one.
  claim if succeeds and result.recommended is some(index) {
    every row in result.rows {
      if keeps_pace(row.trial) {
        earns_nearly_as_much(
          result.rows[index].trial.outcome.plan,
          row.trial.outcome.plan,
          setup,
          days,
        )
      }
    }
  }

  given = list_entries(setup)
  rows = try_plans(Simulator(setup, days), given, tries)
  recommended =
    advice.recommend(rows.map(row => row.trial), :average, setup.income_for_evenness_percent)
  Comparison { rows, recommended }
}

// Recommends the file's assignment at position `roster` instead, if that gives up at most `margin`.
pub fn Comparison.keep(edit self, roster: Size, margin: Percent) {
  // Only the star moves, and it never comes or goes.
  claim identical(@rows, old @rows)
  claim (@recommended is none) == (old @recommended is none)

  // Staying never has anyone exceed their pace, or costs more than the members agreed to.
  claim if old @recommended is some(before) and @recommended is some(after) {
    advice.can_replace(@rows[after].trial, @rows[before].trial, margin)
  }

  // The star only moves to that assignment from another, and does whenever one of its rows allows.
  claim if old @recommended is some(before) and @recommended is some(after) {
    if @rows[before].roster != roster and can_stay(@rows, roster, @rows[before].trial, margin) {
      @rows[after].roster == roster and @staying == :kept(before)
    } else {
      after == before
    }
  }

  // Unless that assignment was recommended anyway or is now, the true reason is given.
  claim if old @recommended is some(before) and @rows[before].roster == roster {
    @staying == old @staying
  }

  claim if not (@recommended is some(after) and @rows[after].roster == roster) {
    if (every row in @rows { row.roster != roster or not keeps_pace(row.trial) }) {
      @staying == :over_pace(roster)
    } else {
      @staying == :too_costly(roster)
    }
  }

  var familiar = List<Size>()
  for index, row in @rows {
    invariant every known in familiar { known < index and @rows[known].roster == roster }
    invariant every earlier in 0..index {
      if @rows[earlier].roster == roster { familiar.has(earlier) }
    }

    if row.roster == roster { familiar.push(index) }
  }

  if @recommended is some(advised) {
    if familiar.has(advised) { return }
    if advice.stay(@rows.map(row => row.trial), familiar, advised, margin) is some(kept) {
      @staying = :kept(advised)
      @recommended = kept
      return
    }
  }

  is_ever_within_pace = familiar.any(index => @rows[index].trial.is_within_pace())
  @staying = if is_ever_within_pace { :too_costly(roster) } else { :over_pace(roster) }
}

spec fn can_stay(rows: [Row], roster: Size, advised: Trial, margin: Percent) -> Bool {
  any row in rows {
    row.roster == roster and advice.can_replace(row.trial, advised, margin)
  }
}

spec fn is_fully_tried(plan: Trial, setup: Setup, days: Days) -> Bool {
  trial.is_true_to_days(plan, setup, days) and plan.excesses.size == days.count
}

spec fn is_agreed(plan: Trial, setup: Setup) -> Bool {
  plan.outcome.plan.assignment.is_agreed(setup)
}

spec fn has_find_at(speed: Speed, found: [Trial]) -> Bool {
  any tried in found { tried.outcome.plan.speed == speed and keeps_pace(tried) }
}

spec fn is_always_comfortable(plan: Plan, setup: Setup, days: Days) -> Bool {
  every day in 0..days.count { trial.is_comfortable(plan, setup, days.seed + day) }
}

// There are more simple plans than tries, or each exceeds the pace at every speed.
spec fn has_no_simple_way(setup: Setup, days: Days, tries: Int) -> Bool {
  simple.ways(setup, setup.sorters.size) > tries
    or every speed in setup.belt.speeds, way: Assignment {
      if way.posts.size == setup.sorters.size and simple.are_simple(way.posts, setup) {
        simple.is_over(way, speed, setup, days)
      }
    }
}

spec fn earns_nearly_as_much(plan: Plan, other: Plan, setup: Setup, days: Days) -> Bool {
  (trial.average_earned(other, setup, days) - trial.average_earned(plan, setup, days)) * 10_000
    <= trial.average_earned(other, setup, days) * setup.income_for_evenness_percent.units
}

spec fn is_best(chosen: Trial, plans: [Trial], margin: Percent) -> Bool {
  advice.qualifies(chosen, plans, :average, margin) and every other in plans {
    if advice.qualifies(other, plans, :average, margin) {
      chosen.outcome.load_gap <= other.outcome.load_gap
    }
  }
}

// Returns the file's assignments, and then each with rhythms added, unless that one is there
// already.
fn list_entries(setup: Setup) -> List<Entry> {
  claim if succeeds {
    every entry in result { entry.assignment.is_agreed(setup) }
  }

  own = List.filled_by(setup.assignments.size, roster => Entry {
    name: setup.assignments[roster].name,
    assignment: assignment.from_roster(setup.assignments[roster], setup),
    roster,
  })

  var entries = own
  for entry in own {
    steady = entry.assignment.with_rhythms(setup)
    if entries.any(earlier => earlier.assignment == steady) { continue }
    entries.push(Entry { name: "{entry.name} + rhythm", assignment: steady })
  }

  entries
}

fn try_plans(simulator: Simulator, given: [Entry], tries: Size) -> List<Row> {
  proved require every entry in given { entry.assignment.is_agreed(simulator.setup) }
  claim every row in result { is_fully_tried(row.trial, simulator.setup, simulator.days) }
  claim every row in result { is_agreed(row.trial, simulator.setup) }
  claim if simulator.setup.is_all_willing() and simulator.setup.belt.speeds.size > 0 {
    any row in result { keeps_pace(row.trial) }
  }

  claim (any row in result { keeps_pace(row.trial) })
    or has_no_simple_way(simulator.setup, simulator.days, tries)

  var found = search_speeds(simulator, given.map(entry => entry.assignment), tries)

  // The search starts from `given`, so if none of its finds keeps the pace, no row would.
  if not found.any(tried => tried.is_within_pace()) { found += try_simple_plans(simulator, tries) }

  // Each speed's finds count as one.
  Progress.begin(:rows, simulator.setup.belt.speeds.size * (given.size + 1))
  by_speed =
    cores.map(simulator.setup.belt.speeds, speed => rows_at(speed, simulator, given, found))
  by_speed.flat_map(at_speed => at_speed)
}

fn rows_at(speed: Speed, simulator: Simulator, given: [Entry], found: [Trial]) -> List<Row> {
  proved require every entry in given { entry.assignment.is_agreed(simulator.setup) }
  proved require every tried in found {
    trial.is_true_to_days(tried, simulator.setup, simulator.days)
      and is_agreed(tried, simulator.setup)
  }

  claim every row in result {
    is_fully_tried(row.trial, simulator.setup, simulator.days)
      and is_agreed(row.trial, simulator.setup)
  }

  claim if has_find_at(speed, found) {
    any row in result { keeps_pace(row.trial) }
  }

  own = given.map(entry => {
    tried = simulator.run(Plan { speed, assignment: entry.assignment })
    Progress.count_plan()
    Row { name: entry.name, trial: tried, roster: entry.roster }
  })

  (best_paid, even) = finds_at(speed, simulator.setup, simulator.days, found)
  Progress.count_plan()
  with_finds(own, best_paid, even)
}

// A good assignment for one speed is often good for the next. So each speed scouts alone, and
// then goes on from the best that any of them found. That rescues a search that got stuck.
fn search_speeds(simulator: Simulator, given: List<Assignment>, tries: Size) -> List<Trial> {
  proved require every start in given { start.is_agreed(simulator.setup) }
  claim every found in result {
    trial.is_true_to_days(found, simulator.setup, simulator.days)
  }

  claim every found in result { is_agreed(found, simulator.setup) }
  claim every found in result { simulator.setup.belt.speeds.has(found.outcome.plan.speed) }
  claim if simulator.setup.is_all_willing() {
    every speed in simulator.setup.belt.speeds { has_find_at(speed, result) }
  }

  scouted = search_round(:scouting, simulator, given, tries / 2)
  starts = given + scouted.map(found => found[search.leader(found, 0)].outcome.plan.assignment)
  refined = search_round(:refining, simulator, starts, tries - tries / 2)
  (refined + scouted).flat_map(found => found)
}

// Returns a shortlist for each speed.
fn search_round(
  stage: Stage,
  simulator: Simulator,
  starts: [Assignment],
  tries: Size,
) -> List<List<Trial>> {
  proved require every start in starts { start.is_agreed(simulator.setup) }
  claim every shortlist in result, found in shortlist {
    trial.is_true_to_days(found, simulator.setup, simulator.days)
      and is_agreed(found, simulator.setup)
      and simulator.setup.belt.speeds.has(found.outcome.plan.speed)
  }

  claim result.size == simulator.setup.belt.speeds.size
  claim if simulator.setup.is_all_willing() {
    every index, speed in simulator.setup.belt.speeds { has_find_at(speed, result[index]) }
  }

  // Each speed tries the starts and a first guess, and then makes its changes.
  Progress.begin(stage, simulator.setup.belt.speeds.size * (starts.size + 1 + tries))
  cores.map(simulator.setup.belt.speeds, speed => {
    tried = search.explore(simulator, speed, starts, tries)
    search.shortlist(tried, simulator.setup.income_for_evenness_percent)
  })
}

// Returns the best-paid simple plan at each speed where any keeps the pace.
fn try_simple_plans(simulator: Simulator, tries: Size) -> List<Trial> {
  claim every found in result {
    trial.is_true_to_days(found, simulator.setup, simulator.days)
  }

  claim every found in result { is_agreed(found, simulator.setup) }
  claim every found in result { simulator.setup.belt.speeds.has(found.outcome.plan.speed) }
  claim trial.any_keeps_pace(result) or has_no_simple_way(simulator.setup, simulator.days, tries)

  candidates = simple.assignments(simulator.setup, tries)
  if candidates.is_empty() { return [] }
  Progress.begin(:simple_plans, simulator.setup.belt.speeds.size * candidates.size)
  by_speed =
    cores.map(simulator.setup.belt.speeds, speed => simple.best_paid(simulator, speed, candidates))
  prove every index, speed in simulator.setup.belt.speeds {
    if by_speed[index] is none {
      simple.are_all_over(candidates, speed, simulator.setup, simulator.days)
    }
  }

  by_speed.filter_map(found => found)
}

// Returns the best-paid plan that was found at this speed, and the most even one. The table counts
// every day over the pace, so they're run on any days that the search left out.
fn finds_at(speed: Speed, setup: Setup, days: Days, found: [Trial]) -> (Trial, Trial) {
  claim if (every tried in found { trial.is_true_to_days(tried, setup, days) }) {
    is_fully_tried(result.0, setup, days) and is_fully_tried(result.1, setup, days)
  }

  claim if (every tried in found { is_agreed(tried, setup) }) {
    is_agreed(result.0, setup) and is_agreed(result.1, setup)
  }

  claim result.0.outcome.plan.speed == speed
  claim if has_find_at(speed, found) { keeps_pace(result.0) }

  margin = setup.income_for_evenness_percent
  overall = found[search.leader(found, margin)]
  here = found.filter(tried => tried.outcome.plan.speed == speed)

  // A speed's own most even plan may earn too little beside another speed's best.
  even = if overall.outcome.plan.speed == speed {
    overall
  } else {
    here[search.leader(here, margin)]
  }

  (trial.finish(here[search.leader(here, 0)], setup), trial.finish(even, setup))
}

// Adds the search's best-paid plan and its most even one, unless they're there already.
fn with_finds(take rows: List<Row>, best_paid: Trial, even: Trial) -> List<Row> {
  claim (old rows).is_prefix_of(result)
  claim any row in result { row.trial.outcome.plan == best_paid.outcome.plan }
  claim every row in result {
    (old rows).has(row) or row.trial == best_paid or row.trial == even
  }

  for (aim, found) in [("income", best_paid), ("even", even)] {
    if rows.any(row => row.trial.outcome.plan == found.outcome.plan) { continue }
    rows.push(Row {
      name: "found: {if found.is_within_pace() { aim } else { "nearest" }}",
      trial: found,
    })
  }

  rows
}
