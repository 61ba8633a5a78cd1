// Looks for good assignments at each speed. There are far too many to try them all, so it makes
// small changes at random. It only proposes: the advice module decides what may be recommended.
import cores
import random
import ./advice
import ./assignment { Assignment, Post }
import ./progress { Progress, Stage }
import ./setup { Pace, Reais, Setup, Speed }
import ./shift { Plan }
import ./trial { Simulator, Trial, any_keeps_pace, are_sound, keeps_pace }

// These steer the search, and were set by trial.
const first_temperature = 0.7
const caution_step = 0.02

type Change =
  | add
  | remove
  | replace
  | hand_over
  | trade_materials
  | trade_places
  | move_station
  | change_rhythm

// How one step of the annealing is judged. `saleable` is what the day's items could earn.
data Criteria { saleable: F64, caution: F64, temperature: F64 }

type Search {
  simulator: read Simulator,
  speed: Speed,
  rng: random.Rng,
  tried: List<Trial> = [],
  positions: Map<Assignment, Size> = Map(),  // in `tried`
  best_income: Reais = 0,                    // of those that keep the pace
}
  claim every known in @tried {
    trial.is_true_to_days(known, @simulator.setup, @simulator.days)
  }
  claim every known in @tried { trial.is_agreed(known, @simulator.setup) }
  claim every known in @tried { known.outcome.plan.speed == @speed }

  // Until a plan keeps the pace, none is passed over, so none with everyone in rhythm has been
  // tried.
  claim any_keeps_pace(@tried)
    or (@best_income == 0 and every known, _ in @positions { not known.is_steady() })

// Returns the plans that `finds_at` chooses from. `tries` is for each speed.
//
// A good assignment for one speed is often good for the next. So each speed scouts alone, and
// then goes on from the best that any of them found. That rescues a search that got stuck.
pub fn run(simulator: Simulator, given: List<Assignment>, tries: Size) -> List<Trial> {
  proved require every start in given { start.is_agreed(simulator.setup) }
  claim are_sound(result, simulator)
  claim if simulator.setup.is_all_willing() {
    every speed in simulator.setup.belt.speeds { has_find_at(speed, result) }
  }

  scouted = run_round(:scouting, simulator, given, tries / 2)
  starts = given + scouted.map(found => found[income_leader(found)].outcome.plan.assignment)
  refined = run_round(:refining, simulator, starts, tries - tries / 2)
  (refined + scouted).flat_map(found => found)
}

// Returns the best-paid plan that was found at this speed, and the most even one. The table counts
// every day over the pace, so they're run on any days that the search left out.
pub fn finds_at(speed: Speed, simulator: Simulator, found: [Trial]) -> (Trial, Trial) {
  spec setup = simulator.setup
  spec days = simulator.days
  claim if (every tried in found { trial.is_true_to_days(tried, setup, days) }) {
    trial.is_fully_tried(result.0, setup, days) and trial.is_fully_tried(result.1, setup, days)
  }

  claim if (every tried in found { trial.is_agreed(tried, setup) }) {
    trial.is_agreed(result.0, setup) and trial.is_agreed(result.1, setup)
  }

  claim result.0.outcome.plan.speed == speed
  claim if has_find_at(speed, found) { keeps_pace(result.0) }

  margin = simulator.setup.income_for_evenness_percent
  overall = found[leader(found, margin)]
  here = found.filter(tried => tried.outcome.plan.speed == speed)

  // A speed's own most even plan may earn too little beside another speed's best.
  even = if overall.outcome.plan.speed == speed { overall } else { here[leader(here, margin)] }
  best_paid = here[income_leader(here)]
  (trial.finish(best_paid, simulator.setup), trial.finish(even, simulator.setup))
}

pub spec fn has_find_at(speed: Speed, found: [Trial]) -> Bool {
  any tried in found { tried.outcome.plan.speed == speed and keeps_pace(tried) }
}

// Returns a shortlist for each speed.
fn run_round(
  stage: Stage,
  simulator: Simulator,
  starts: [Assignment],
  tries: Size,
) -> List<List<Trial>> {
  proved require every start in starts { start.is_agreed(simulator.setup) }
  claim every found in result { are_sound(found, simulator) }
  claim result.size == simulator.setup.belt.speeds.size
  claim if simulator.setup.is_all_willing() {
    every index, speed in simulator.setup.belt.speeds { has_find_at(speed, result[index]) }
  }

  // Each speed tries the starts and a first guess, and then makes its changes.
  speeds = simulator.setup.belt.speeds
  Progress.begin(stage, speeds.size * (starts.size + 1 + tries))
  cores.map(speeds, speed => {
    shortlist(explore(simulator, speed, starts, tries), simulator.setup.income_for_evenness_percent)
  })
}

// Returns every plan that was tried, beginning with `starts`. None is run past its first day over
// the pace, and one that earns too little to be a find may only be run on the first.
pub fn explore(
  simulator: Simulator,
  speed: Speed,
  starts: [Assignment],
  tries: Size,
) -> List<Trial> {
  proved require every start in starts { start.is_agreed(simulator.setup) }
  claim every tried in result {
    trial.is_true_to_days(tried, simulator.setup, simulator.days)
  }

  claim every tried in result { trial.is_agreed(tried, simulator.setup) }
  claim every tried in result { tried.outcome.plan.speed == speed }
  claim if simulator.setup.is_all_willing() { any_keeps_pace(result) }

  var search = Search { simulator, speed, rng: random.stream(simulator.days.seed, speed.units) }
  for start in starts {
    _ = search.evaluate(start)
    Progress.count_plan()
  }

  _ = search.evaluate(first_guess(simulator.setup))
  Progress.count_plan()
  search.raise_income(tries - tries / 4)
  search.even_out(tries / 4)
  search.tried
}

// Returns the position of the plan that would be recommended of these by the first day's income, or
// if none keeps the pace, of the one that comes nearest.
pub fn leader(tried: [Trial], margin: setup.Percent) -> Size {
  claim if any_keeps_pace(tried) { result < tried.size and keeps_pace(tried[result]) }

  advice.recommend(tried, :first_day, margin)
    else tried.find_min_by(plan => plan.strain())
    else panic("the first guess is always tried")
}

// Returns the leader when no income is given up for even work. That's the best paid of those that
// keep the pace, or else the nearest.
pub fn income_leader(tried: [Trial]) -> Size { leader(tried, margin: 0) }

// Returns the plans that could still be the leader, whatever others they're later set beside.
fn shortlist(tried: [Trial], margin: setup.Percent) -> List<Trial> {
  claim every kept in result { tried.has(kept) }
  claim if any_keeps_pace(tried) { any_keeps_pace(result) }

  best = tried[income_leader(tried)]
  if not best.is_known_to_keep_pace() { return [best] }
  tried.filter(
    plan => plan.is_known_to_keep_pace()
      and advice.is_close(plan.first_day_income(), best.first_day_income(), margin)
  )
}

// Deals one material to each sorter, starting with the one that has the most money in it. Those
// who accept a rhythm get one, so if everyone does, this plan keeps the pace.
fn first_guess(setup: Setup) -> Assignment {
  claim result.is_agreed(setup)
  claim if setup.is_all_willing() { result.is_steady() }

  sold = setup.saleable().sorted_by(index => -money_in(setup.materials[index]))
  Assignment {
    posts: List.filled_by(setup.sorters.size, station => Post {
      station,
      materials: [sold[station % sold.size]],
    }),
  }.with_rhythms(setup)
}

// This is in proportion to what a saleable material's part of the mix could earn.
fn money_in(material: setup.Material) -> Int {
  terms = material.bale else panic("what's saleable has a bale")
  terms.price.units * material.percent.units
}

// Returns the assignment's position in `tried`, and runs it if it's new. The later days take most
// of the time, so they're left out if it earns too little to be a find.
fn Search.evaluate(edit self, assignment: Assignment) -> Size {
  proved require assignment.is_agreed(@simulator.setup)
  claim if assignment.is_steady() or any_keeps_pace(old @tried) { any_keeps_pace(@tried) }

  if @positions.get(assignment) is some(known) { return known }
  @positions[assignment] = @tried.size
  var fresh = @simulator.run_first_day(Plan { speed: @speed, assignment })
  if advice.is_close(
    fresh.first_day_income(),
    @best_income,
    @simulator.setup.income_for_evenness_percent,
  ) {
    fresh.run_until_over(@simulator.setup)
    prove if assignment.is_steady() { keeps_pace(fresh) } by {
      trial.steady_is_never_over(fresh, @simulator.setup)
    }

    if fresh.is_known_to_keep_pace() { @best_income = max(@best_income, fresh.first_day_income()) }
  }

  @tried.push(fresh)
  @tried.size - 1
}

// This is simulated annealing: at first it will step to a poorer plan, since a better one may lie
// beyond. The best plans are just within the pace, so it weaves across that edge. `caution` is the
// weight of the pace against that of income, and grows for as long as the pace is exceeded.
fn Search.raise_income(edit self, tries: Size) {
  claim if any_keeps_pace(old @tried) { any_keeps_pace(@tried) }

  var current = leader(@tried, 0), caution = 0.5
  saleable =
    F64(max((@tried[current].first_day_income() + @tried[current].outcome.missed).units, 1))
  for step in 0..tries {
    next = @try_change(current) else continue

    // No day of the current plan was left out for earning too little, so false means that it's
    // over.
    is_within_pace = @tried[current].is_known_to_keep_pace()
    caution += caution_step * (if is_within_pace { -caution } else { 1.0 - caution })
    temperature = first_temperature * (1.0 - F64(step) / F64(tries))
    criteria = Criteria { saleable, caution, temperature }

    // More days can only add strain. So they're run only if the step would be taken without them,
    // by the same random number that will decide it.
    var rehearsal = copy @rng
    if criteria.allow_step(@tried[current], @tried[next], edit rehearsal) {
      @tried[next].run_until_over(@simulator.setup)
    }

    if criteria.allow_step(@tried[current], @tried[next], edit @rng) { current = next }
  }
}

fn Criteria.allow_step(self, before: Trial, after: Trial, edit rng: random.Rng) -> Bool {
  percent_gained =
    100.0 * F64((after.first_day_income() - before.first_day_income()).units) / @saleable
  gain = (1.0 - @caution) * percent_gained - @caution * (after.strain() - before.strain())
  gain >= 0.0 or rng.chance((gain / @temperature).exp())
}

fn Search.even_out(edit self, tries: Size) {
  claim if any_keeps_pace(old @tried) { any_keeps_pace(@tried) }

  margin = @simulator.setup.income_for_evenness_percent
  var current = leader(@tried, margin)
  for _ in 0..tries {
    known = @tried.size
    next = @try_change(current) else continue

    // Going over them all is slow, and only a new plan that beats the leader can unseat it.
    if next >= known and leader([@tried[current], @tried[next]], margin) == 1 {
      current = leader(@tried, margin)
    }
  }
}

// Tries a small change to a known plan. Returns none if the members couldn't work that way.
fn Search.try_change(edit self, from: Size) -> Size? {
  Progress.count_plan()
  candidate = changed(@tried[from].outcome.plan.assignment, @simulator.setup, edit @rng)
  if candidate.is_workable(@simulator.setup) { @evaluate(candidate) } else { none }
}

fn changed(assignment: Assignment, setup: Setup, edit rng: random.Rng) -> Assignment {
  claim if assignment.is_agreed(setup) { result.is_agreed(setup) }

  var posts = assignment.posts
  (sorter, partner) = (rng.below(posts.size), rng.below(posts.size))
  (mine, theirs) = (assignment.posts[sorter], assignment.posts[partner])
  slot = rng.below(mine.materials.size)
  mix = setup.mix()
  material = mix[rng.below(mix.size)]
  willing = setup.willing_sorters()
  changes = Change.all.filter(change => change is not :change_rhythm or not willing.is_empty())
  match changes[rng.below(changes.size)] {
    :add => posts[sorter].materials.push(material)
    :remove => _ = posts[sorter].materials.remove(slot)
    :replace => posts[sorter].materials[slot] = material
    :hand_over => {
      _ = posts[sorter].materials.remove(slot)
      posts[partner].materials.push(mine.materials[slot])
    }
    :trade_materials => {
      posts[sorter].materials = theirs.materials
      posts[partner].materials = mine.materials
    }
    :trade_places => {
      // A rhythm stays with its sorter, since the other may not accept it.
      posts[sorter] = Post { ..theirs, rhythm: mine.rhythm }
      posts[partner] = Post { ..mine, rhythm: theirs.rhythm }
    }
    :move_station => {
      station = rng.below(setup.belt.stations.size)
      if posts.find_where(post => post.station == station) is some(there) {
        posts[there].station = mine.station
      }

      posts[sorter].station = station
    }
    :change_rhythm => {
      chosen = willing[rng.below(willing.size)]
      posts[chosen].rhythm = next_rhythm(posts[chosen].rhythm, setup.pace_of(chosen), edit rng)
    }
  }

  for edit post in posts { post.materials.sort() }
  Assignment { posts }
}

// Most often the next rhythm is near the last, by up to a quarter of the sorter's pace.
fn next_rhythm(rhythm: Pace?, pace: Pace, edit rng: random.Rng) -> Pace? {
  current = rhythm else return pace
  stride = pace.ceil_div(4)
  match rng.below(6) {
    0 => none
    1 => pace
    else => rng.between(max(current - stride, 1), min(current + stride, pace))
  }
}
