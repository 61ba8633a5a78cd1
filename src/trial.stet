// Runs a plan on several days' items, to see whether it keeps the pace on them all.
import ./feed { Drop }
import ./outcome { Earned, Outcome }
import ./setup { Reais, Setup }
import ./shift { Plan }

pub type DayCount = Int where 1 <= it <= 30

// The days checked: the seed's, and those of the seeds after it.
pub data Days { seed: Int, count: DayCount } where seed <= Int.max_value() - (count - 1)

// What every plan of a comparison is run on. The first day's items are drawn once, for them all.
pub type Simulator {
  pub readonly setup: read Setup,
  pub readonly days: Days,
  first_drops: List<Drop>,
}
  claim feed.is_drawn(@first_drops, @setup, @days.seed)

pub fn Simulator.new(setup: Setup, days: Days) -> Simulator {
  Simulator { setup, days, first_drops: feed.draw(setup, days.seed) }
}

pub data Trial {
  days: Days,
  outcome: Outcome,      // the first day's
  excesses: List<Size>,  // by day, as far as they've been run
  total_income: Earned,  // of those days
}

pub fn Trial.first_day_income(self) -> Reais { @outcome.income() }

// Returns the income per day checked, rounded down to the centavo.
pub fn Trial.average_income(self) -> Reais {
  require @excesses.size == @days.count
  claim result.units == @total_income.units / @days.count

  Reais.units(@total_income.units / @days.count)
}

pub fn Trial.days_over(self) -> Int { @excesses.count(excess => excess > 0) }

// Returns how far the plan is from keeping the pace, as the picks too many on an average day. A day
// that wasn't run is taken to be like the last that was, so the later a plan fails, the better.
pub fn Trial.strain(self) -> F64 {
  F64(@excesses.sum() + @excesses[@excesses.size - 1] * @days_left()) / F64(@days.count)
}

// Returns false if a day was over the pace, and also if a day hasn't been run.
pub fn Trial.is_known_to_keep_pace(self) -> Bool {
  claim result == keeps_pace(self)

  @days_left() == 0 and @days_over() == 0
}

// Every day has been run, and on none did anyone make a pick too many.
pub spec fn keeps_pace(trial: Trial) -> Bool {
  trial.excesses.size == trial.days.count and every excess in trial.excesses { excess == 0 }
}

pub spec fn any_keeps_pace(trials: [Trial]) -> Bool {
  any trial in trials { keeps_pace(trial) }
}

// Nobody exceeds their pace when the plan is run on the seed's items.
pub spec fn is_comfortable(plan: Plan, setup: Setup, seed: Int) -> Bool {
  outcome.keeps_chosen_pace(shift.run(setup, feed.draw(setup, seed), plan).belt.pieces, setup)
}

// On one of the days, someone makes at least one pick too many.
pub spec fn is_ever_over(plan: Plan, setup: Setup, days: Days) -> Bool {
  any day in 0..days.count { is_over_on(plan, setup, days.seed + day) }
}

// What the plan earns on an average one of the days, in centavos and rounded down.
pub spec fn average_earned(plan: Plan, setup: Setup, days: Days) -> Int {
  total_earned(plan, setup, days.seed, days.count) / days.count
}

spec fn total_earned(plan: Plan, setup: Setup, first_seed: Int, count: Int) -> Int {
  range_list(0, count).sum(day => earned_on(plan, setup, first_seed + day))
}

spec fn earned_on(plan: Plan, setup: Setup, seed: Int) -> Int {
  opaque
  takings = outcome.evaluate(setup, feed.draw(setup, seed), plan).takings
  takings.finished.units + takings.started.units
}

// The outcome is the first day's, the total is that of the days run, and a day has an excess
// exactly if someone exceeds their pace.
pub spec fn is_true_to_days(trial: Trial, setup: Setup, days: Days) -> Bool {
  opaque
  trial.days == days
    and feed.draw(setup, days.seed) returns _
    and outcome.is_true_to_shift(trial.outcome, setup, feed.draw(setup, days.seed))
    and trial.excesses.size <= days.count
    and trial.total_income.units
      == total_earned(trial.outcome.plan, setup, days.seed, trial.excesses.size)
    and every day in 0..trial.excesses.size {
      is_excess_of(trial.excesses[day], trial.outcome.plan, setup, days.seed + day)
    }
}

pub spec fn is_fully_tried(trial: Trial, setup: Setup, days: Days) -> Bool {
  is_true_to_days(trial, setup, days) and trial.excesses.size == days.count
}

pub spec fn is_agreed(trial: Trial, setup: Setup) -> Bool {
  trial.outcome.plan.assignment.is_agreed(setup)
}

// Each could go in the table: it's true to the days, its rhythms are agreed, and its speed is one
// of the file's.
pub spec fn are_sound(trials: [Trial], simulator: Simulator) -> Bool {
  every trial in trials {
    is_true_to_days(trial, simulator.setup, simulator.days)
      and is_agreed(trial, simulator.setup)
      and simulator.setup.belt.speeds.has(trial.outcome.plan.speed)
  }
}

// The excess is 0 exactly if everyone keeps their pace. Its size isn't claimed.
spec fn is_excess_of(excess: Int, plan: Plan, setup: Setup, seed: Int) -> Bool {
  opaque

  claim if result and excess > 0 { is_over_on(plan, setup, seed) }

  can_run(plan, setup, seed) and (excess == 0) == is_comfortable(plan, setup, seed)
}

spec fn is_over_on(plan: Plan, setup: Setup, seed: Int) -> Bool {
  opaque
  can_run(plan, setup, seed) and not is_comfortable(plan, setup, seed)
}

spec fn can_run(plan: Plan, setup: Setup, seed: Int) -> Bool {
  Int.min_value() <= seed <= Int.max_value()
    and feed.draw(setup, seed) returns _
    and shift.run(setup, feed.draw(setup, seed), plan) returns _
}

// A plan in which everyone has a rhythm has no day over the pace.
pub proof fn steady_is_never_over(trial: Trial, setup: Setup) {
  require is_true_to_days(trial, setup, trial.days)
  require trial.outcome.plan.assignment.is_agreed(setup)
    and trial.outcome.plan.assignment.is_steady()
  claim every day in 0..trial.excesses.size { trial.excesses[day] == 0 } by {
    outcome.steady_keeps_pace(setup, feed.draw(setup, trial.days.seed + day), trial.outcome.plan)
  }
}

// Runs the plan on every day.
pub fn Simulator.run(self, plan: Plan) -> Trial {
  claim result.outcome.plan == plan and is_true_to_days(result, @setup, @days)
  claim result.excesses.size == @days.count

  finish(@run_first_day(plan), @setup)
}

pub fn Simulator.run_first_day(self, plan: Plan) -> Trial {
  claim result.outcome.plan == plan and is_true_to_days(result, @setup, @days)

  first = outcome.evaluate(@setup, @first_drops, plan)
  Trial { days: @days, outcome: first, excesses: [first.excess()], total_income: first.income() }
}

// Runs the days that are left, but stops after the first on which anyone exceeds their pace.
pub fn Trial.run_until_over(edit self, setup: Setup) {
  claim @days == old @days and @outcome == old @outcome
  claim if is_true_to_days(old self, setup, @days) { is_true_to_days(self, setup, @days) }
  claim if keeps_pace(old self) { keeps_pace(self) }
  claim @excesses.size >= @days.count or any excess in @excesses { excess > 0 }

  while @days_left() > 0 and @days_over() == 0 { @run_next_day(setup) }
}

// Runs the days that are left.
pub fn finish(take trial: Trial, setup: Setup) -> Trial {
  claim result.days == (old trial).days and result.outcome == (old trial).outcome
  claim if is_true_to_days(old trial, setup, result.days) {
    is_true_to_days(result, setup, result.days) and result.excesses.size == result.days.count
  }

  claim if keeps_pace(old trial) { keeps_pace(result) }

  while trial.days_left() > 0 { trial.run_next_day(setup) }
  trial
}

fn Trial.days_left(self) -> Int { @days.count - @excesses.size }

// The items are drawn again for each plan, since a month of the largest shifts would fill 12 GB.
fn Trial.run_next_day(edit self, setup: Setup) {
  require @excesses.size < @days.count
  claim @days == old @days and @outcome == old @outcome
  claim if is_true_to_days(old self, setup, @days) { is_true_to_days(self, setup, @days) }

  drops = feed.draw(setup, @days.seed + @excesses.size)
  day = outcome.evaluate(setup, drops, @outcome.plan)
  proof outcome.pace_is_true(day, setup, drops)
  @excesses.push(day.excess())
  @total_income += day.income()
}
