// Tries the members' assignments and searches for others, at each speed and all on the same items.
import parallel
import ./advice
import ./assignment { Assignment }
import ./feed { Drop }
import ./outcome { Outcome }
import ./search
import ./setup { Percent, Setup }
import ./shift { Plan }

pub data Row { name: Text, outcome: Outcome }

pub type Comparison { pub readonly rows: List<Row>, pub readonly recommended: Size? }
  claim if @recommended is some(index) {
    index < @rows.size and advice.keeps_pace(@rows[index].outcome)
  }

// `tries` is how many changes the search makes at each speed.
pub fn compare(setup: Setup, seed: Int, tries: Size) -> Comparison {
  // Every plan is judged on the same items: those of the seed.
  claim if succeeds {
    every row in result.rows {
      outcome.is_true_to_shift(row.outcome, setup, feed.draw(setup, seed))
    }
  }

  // A plan is recommended only if nobody exceeds their pace on the belt, and one is if any can be.
  claim if succeeds and result.recommended is some(index) {
    is_comfortable(result.rows[index].outcome.plan, setup, seed)
  }

  // Members work a plan every day, so that holds on the following days' items too.
  claim if succeeds and result.recommended is some(index) {
    every day in 0..10 {
      if seed + day <= Int.max_value() {
        is_comfortable(result.rows[index].outcome.plan, setup, seed + day)
      }
    }
  }

  claim if succeeds and result.recommended is none {
    every row in result.rows { not is_comfortable(row.outcome.plan, setup, seed) }
  }

  // It gives up no more income than the file allows, and is the most even plan that does so.
  claim if succeeds and result.recommended is some(index) {
    is_best(
      result.rows[index].outcome,
      result.rows.map(row => row.outcome),
      setup.income_for_evenness_percent,
    )
  }

  given = setup.assignments.map(roster => assignment.from_roster(roster, setup))
  drops = feed.draw(setup, seed)
  rows = try_plans(setup, drops, given, seed, tries)
  prove every row in rows {
    advice.keeps_pace(row.outcome) == is_comfortable(row.outcome.plan, setup, seed)
  } by {
    outcome.pace_is_true(row.outcome, setup, drops)
  }

  recommended = advice.recommend(rows.map(row => row.outcome), setup.income_for_evenness_percent)
  Comparison { rows, recommended }
}

// Nobody exceeds their pace when the plan is run on the seed's items.
spec fn is_comfortable(plan: Plan, setup: Setup, seed: Int) -> Bool {
  outcome.keeps_chosen_pace(shift.run(setup, feed.draw(setup, seed), plan).pieces, setup)
}

spec fn is_best(chosen: Outcome, plans: [Outcome], margin: Percent) -> Bool {
  advice.qualifies(chosen, plans, margin) and every other in plans {
    if advice.qualifies(other, plans, margin) { chosen.load_gap <= other.load_gap }
  }
}

fn try_plans(
  setup: Setup,
  drops: [Drop],
  given: List<Assignment>,
  seed: Int,
  tries: Size,
) -> List<Row> {
  proved require feed.fits_shift(drops, setup)
  claim every row in result { outcome.is_true_to_shift(row.outcome, setup, drops) }

  margin = setup.income_for_evenness_percent
  found = search_speeds(setup, drops, given, seed, tries)
  overall = found[search.leader(found, margin)]
  by_speed = parallel.map(setup.belt.speeds, speed => {
    own = List.filled_by(given.size, index => Row {
      name: setup.assignments[index].name,
      outcome: outcome.evaluate(setup, drops, Plan { speed, assignment: given[index] }),
    })

    // A speed's own most even plan may earn too little beside another speed's best.
    here = found.filter(tried => tried.plan.speed == speed)
    even = if overall.plan.speed == speed { overall } else { here[search.leader(here, margin)] }
    with_finds(own, here[search.leader(here, 0)], even)
  })

  by_speed.flat_map(at_speed => at_speed)
}

// A good assignment for one speed is often good for the next. So each speed scouts alone, and
// then goes on from the best that any of them found. That rescues a search that got stuck.
fn search_speeds(
  setup: Setup,
  drops: [Drop],
  given: List<Assignment>,
  seed: Int,
  tries: Size,
) -> List<Outcome> {
  proved require feed.fits_shift(drops, setup)
  claim every found in result { outcome.is_true_to_shift(found, setup, drops) }

  margin = setup.income_for_evenness_percent
  scouted = parallel.map(setup.belt.speeds, speed => {
    search.shortlist(search.explore(setup, drops, speed, given, seed, tries / 2), margin)
  })

  starts = given + scouted.map(found => found[search.leader(found, 0)].plan.assignment)
  refined = parallel.map(setup.belt.speeds, speed => {
    search.shortlist(search.explore(setup, drops, speed, starts, seed, tries - tries / 2), margin)
  })

  (refined + scouted).flat_map(found => found)
}

// Adds the search's best-paid plan and its most even one, unless they're there already.
fn with_finds(take rows: List<Row>, best_paid: Outcome, even: Outcome) -> List<Row> {
  claim (old rows).is_prefix_of(result)
  claim every row in result {
    (old rows).has(row) or row.outcome == best_paid or row.outcome == even
  }

  for (aim, found) in [("income", best_paid), ("even", even)] {
    if rows.any(row => row.outcome.plan == found.plan) { continue }
    rows.push(Row {
      name: "found: {if found.is_within_pace() { aim } else { "nearest" }}",
      outcome: found,
    })
  }

  rows
}
