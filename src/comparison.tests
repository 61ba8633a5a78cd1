import ./feed
import ./outcome
import ./progress { Progress }
import ./helpers { either_example, one_day, trio, without_rhythms }
import ./setup { example, parse }

fn recommended_trial(compared: Comparison) -> Trial {
  compared.rows[compared.recommended else panic("a plan should be found")].trial
}

test "when a recommended plan is run again, nobody is over their pace in any minute" {
  pace = each(18, 24, 30)
  days = Days { seed: 4, count: each(1, 3) }
  var world = Setup { ..either_example(), shift_minutes: 3, picks_per_minute: pace }
  world.sorters[2].picks_per_minute = 15
  world.belt.speeds = [5, 12]
  chosen = recommended_trial(compare(world, days, 150))
  for day in 0..days.count {
    ended = shift.run(world, feed.draw(world, 4 + day), chosen.outcome.plan)
    picks = ended.belt.pieces.filter_map(piece => if piece.place is :binned(pick) {
      some(pick)
    } else {
      none
    })

    expect picks.size > 60
    for first in picks {
      in_minute =
        picks.count(pick => pick.sorter == first.sorter and 0 <= pick.at_ms - first.at_ms < 60_000)
      expect in_minute <= (if first.sorter == 2 { 15 } else { pace })
    }
  }
}

test "every plan gets the same items, and a seed repeats its answer" {
  world = Setup { ..either_example(), shift_minutes: 2 }
  days = Days { seed: 9, count: each(1, 3) }
  compared = compare(world, days, 20)
  expect compared == compare(world, days, 20)
  drops = feed.draw(world, 9)
  fed = List.filled_by(7, material => Int(drops.count(drop => drop.item.material == material)))
  for row in compared.rows {
    expect row.trial.outcome.flows.map(flow => flow.fed()) == fed
  }
}

test "one sorter, no assignment and an empty belt" {
  var world = Setup { ..either_example(), shift_minutes: 1, assignments: [] }
  world.sorters.truncate(1)
  world.belt.feed_kg_per_hour = 1
  for edit material in world.materials { material.item_grams = 1_000_000 }
  compared = compare(world, one_day(1), each(0, 20))
  expect compared.recommended == 0
  expect compared.rows.all(row => row.trial.first_day_income() == 0)
}

test "if the search can't keep the pace, its nearest plan is shown but not recommended" {
  var world = Setup { ..without_rhythms(), shift_minutes: 2, picks_per_minute: 1, assignments: [] }

  world.sorters.truncate(2)
  compared = compare(world, one_day(1), 40)
  expect compared.recommended is none
  expect compared.rows.size == world.belt.speeds.size
  expect compared.rows.all(row => row.name == "found: nearest")
}

test "the recommendation gives up as much income for evenness as the file says" {
  var chosen = List<Trial>()
  for margin in [Percent(0), 2, 30] {
    world = Setup { ..without_rhythms(), shift_minutes: 2, income_for_evenness_percent: margin }

    compared = compare(world, one_day(4), 30)
    within = compared.rows.map(row => row.trial).filter(plan => plan.is_known_to_keep_pace())
    best =
      within.map(plan => plan.first_day_income().units).max() else panic("a plan should be found")
    close =
      within.filter(plan => (best - plan.first_day_income().units) * 10_000 <= best * margin.units)
    advised = recommended_trial(compared)
    expect close.has(advised)
      and close.all(plan => plan.outcome.load_gap >= advised.outcome.load_gap)
    chosen.push(advised)
  }

  // The share matters on this day: each larger one buys more even work with some income.
  for step in 1..chosen.size {
    expect chosen[step].outcome.load_gap < chosen[step - 1].outcome.load_gap
    expect chosen[step].first_day_income() < chosen[step - 1].first_day_income()
  }
}

test "the search's even plan gives up as much as the file allows, and no more" {
  var world = Setup {
    ..without_rhythms(),
    shift_minutes: 2,
    assignments: [],
    income_for_evenness_percent: 30,
  }

  world.belt.speeds = [10]
  [rich, even] = compare(world, one_day(4), 60).rows else panic("both plans should be found")
  expect rich.name == "found: income" and even.name == "found: even"
  expect 70 <= even.trial.first_day_income().units * 100 / rich.trial.first_day_income().units < 98
  expect even.trial.outcome.load_gap < rich.trial.outcome.load_gap
}

test "a more even plan that the search tried isn't left out" {
  world = Setup { ..without_rhythms(), shift_minutes: 2, income_for_evenness_percent: 10 }

  // On day 1 it isn't the choice at its own speed, and on day 2 it's found while scouting.
  (seed, gap) = each((1, 56), (2, 39))
  advised = recommended_trial(compare(world, one_day(seed), 60))
  expect advised.outcome.load_gap <= gap
}

// Every plan that compare runs, in both rounds of its search.
fn all_tried(world: Setup, days: Days, tries_a_round: Size) -> List<Trial> {
  simulator = Simulator(world, days)
  var starts = world.assignments.map(roster => assignment.from_roster(roster, world))
  starts += starts.map(start => start.with_rhythms(world))
  var all = List<Trial>()
  for _ in 0..2 {
    round = world.belt.speeds.map(speed => search.explore(simulator, speed, starts, tries_a_round))
    for tried in round {
      starts.push(tried[search.income_leader(tried)].outcome.plan.assignment)
      all.extend(tried.map(plan => trial.finish(plan, world)))
    }
  }

  all
}

type Share = Int where 0 <= it <= 100
type FewDays = Days where it.count <= 3

test "on the first day, no plan that was tried is better than the table's best" (
  days: FewDays,
  share: Share,
) {
  margin = Percent.units(share * share)
  var world = Setup { ..either_example(), shift_minutes: 1, income_for_evenness_percent: margin }
  world.belt.speeds = [14, 18, 24]
  compared = compare(world, days, 24)
  tried = all_tried(world, days, 12)
  listed = compared.rows.map(row => row.trial)
  advised = advice.recommend(listed, :first_day, margin).map(index => listed[index])
  best = advice.recommend(tried, :first_day, margin).map(index => tried[index])
  if days.count == 1 {
    expect advised == compared.recommended.map(index => listed[index])
  }

  expect advised?.outcome.load_gap == best?.outcome.load_gap
    and advised?.first_day_income() == best?.first_day_income()
}

fn absent_glass() -> setup.Material {
  setup.Material { ..parse(example).materials[0], name: "vidro", percent: 0 }
}

test "waiting for a material that never comes isn't recommended" {
  var world = Setup { ..without_rhythms(), shift_minutes: 2, picks_per_minute: 1, assignments: [] }

  world.sorters.truncate(2)
  world.materials.push(absent_glass())
  expect compare(world, one_day(1), 400).recommended is none
}

test "listing a material at 0% changes no plan" (seed: Int, position: u8, is_sold: Bool) {
  var world = Setup { ..either_example(), shift_minutes: 1, assignments: [] }
  world.belt.speeds = [18]
  world.materials[1].bale = none  // so that the first guess runs out of materials
  var listed = world
  listed.materials.insert(Int(position) % 8, setup.Material {
    ..absent_glass(),
    bale: if is_sold { absent_glass().bale } else { none },
  })

  tables = [world, listed].map(file => compare(file, one_day(seed), 16).rows.map(row => {
    (row.trial.outcome.plan.assignment.roster_lines(file), row.trial.outcome.takings)
  }))

  expect tables[0] == tables[1]
}

test "the search's finds are run on every day too, and are named by them all" (seed: u8) {
  var world = Setup { ..without_rhythms(), shift_minutes: 1, picks_per_minute: 14, assignments: [] }

  world.sorters.truncate(2)
  for row in compare(world, Days { seed, count: 6 }, 4).rows {
    over = List.filled_by(6, day => {
      ended = outcome.evaluate(world, feed.draw(world, Int(seed) + day), row.trial.outcome.plan)
      ended.workloads.any(work => work.peak > 14)
    })

    expect row.trial.days_over() == over.count(is_over => is_over)
    expect (row.name == "found: nearest") == over.has(true)
  }
}

data Member { pace: setup.Pace, accepts_rhythm: Bool }

// A minute of the example, with these members in place of its own.
fn crewed_by(members: [Member; 6]) -> Setup {
  var world = Setup { ..parse(example), shift_minutes: 1, picks_per_minute: 1000 }
  world.belt.speeds = [6, 18]
  for index, member in members {
    world.sorters[index].picks_per_minute = member.pace
    world.sorters[index].accepts_rhythm = member.accepts_rhythm
  }

  world
}

test "if everyone accepts a rhythm, a plan is recommended" (
  members: [Member; 6],
  days: FewDays,
  has_assignments: Bool,
) {
  var world = crewed_by(members)
  for edit sorter in world.sorters { sorter.accepts_rhythm = true }
  if not has_assignments { world.assignments.clear() }
  expect compare(world, days, each(0, 6)).recommended is not none
}

test "no row has a rhythm that its sorter couldn't be given in the file" (
  members: [Member; 6],
  seed: Int,
) {
  for row in compare(crewed_by(members), one_day(seed), 20).rows {
    for sorter, post in row.trial.outcome.plan.assignment.posts {
      rhythm = post.rhythm else continue
      expect members[sorter].accepts_rhythm and rhythm <= members[sorter].pace
    }
  }
}

test "two assignments that come to the same plan with rhythms get one row for it" {
  var world = crewed_by([Member { pace: 20, accepts_rhythm: true }; 6])
  var partly = setup.Roster { ..world.assignments[0], name: "partly" }
  partly.posts[0].rhythm = 20
  var gentle = setup.Roster { ..partly, name: "gentle" }
  gentle.posts[0].rhythm = 19
  world.assignments += [partly, gentle]
  entries = rows.list_entries(world)
  expect entries.map(entry => entry.name)
    == ["usual", "partly", "gentle", "usual + rhythm", "gentle + rhythm"]
  expect entries[4].assignment.posts.map(post => post.rhythm) == [19, 20, 20, 20, 20, 20]
}

test "a rhythm below someone's pace is found when it shares the work more evenly" {
  // Both can only pick PET, and whoever is first on the belt would take nearly all of it.
  var world = Setup { ..parse(example), shift_minutes: 10, picks_per_minute: 60, assignments: [] }
  world.belt.speeds = [10]
  world.belt.stations.truncate(2)
  world.sorters =
    ["Ana", "Bruno"].map(name => setup.Sorter { name, reach_cm: 80, accepts_rhythm: true })
  for edit material in world.materials {
    if material.name != "PET" { material.bale = none }
  }

  expect compare(world, one_day(1), 0).rows[0].trial.outcome.load_gap > 40

  advised = recommended_trial(compare(world, one_day(1), 1000)).outcome
  expect advised.load_gap < 10
  expect advised.plan.assignment.posts.any(post => post.rhythm is some(rhythm) and rhythm < 60)
}

// The row that gets the star with --keep, worked out the plain way from the table.
fn star_when_keeping(name: Str, plain: Comparison, share: Percent) -> Size? {
  advised = try plain.recommended
  if plain.rows[advised].name == name { return advised }
  var own = List<(Int, Int, Size)>()
  for index, row in plain.rows {
    if row.name != name or row.trial.days_over() > 0 { continue }
    cost = plain.rows[advised].trial.average_income().units - row.trial.average_income().units
    own.push((cost, row.trial.outcome.load_gap, index))
  }

  (cost, _, index) = own.min() else return advised
  if cost * 10_000 <= plain.rows[advised].trial.average_income().units * share.units {
    index
  } else {
    advised
  }
}

test "keeping an assignment only moves the star, as the plain model does" (
  days: FewDays,
  share: Share,
  pace: u8,
) {
  margin = Percent.units(share * share)
  var world = Setup { ..either_example(), shift_minutes: 1, picks_per_minute: 26 + Int(pace) % 20 }
  world.belt.speeds = [6, 14, 24]
  var lighter = setup.Roster { ..world.assignments[0], name: "lighter" }
  lighter.posts[3].picks = ["PEAD"]
  world.assignments.push(lighter)
  plain = compare(world, days, 8)
  expect compare(Setup { ..world, income_for_habit_percent: margin }, days, 8) == plain

  for index, roster in world.assignments {
    var kept = copy plain
    kept.keep(index, margin)
    expect kept.rows == plain.rows
    expect kept.recommended == star_when_keeping(roster.name, plain, margin)
    displaced = if kept.keep_verdict is some(:kept(_, row)) { some(row) } else { none }
    expect displaced == if kept.recommended == plain.recommended { none } else { plain.recommended }
  }
}

// Every way to give each of three sorters a station and one material, worked out the plain way.
fn one_material_each(world: Setup) -> List<Assignment> {
  var all = List<Assignment>()
  for stations in [[0, 1, 2], [0, 2, 1], [1, 0, 2], [1, 2, 0], [2, 0, 1], [2, 1, 0]] {
    for digits in 0..27 {
      materials = [digits / 9, digits / 3 % 3, digits % 3]
      all.push(Assignment {
        posts: List.filled_by(3, sorter => assignment.Post {
          station: stations[sorter],
          materials: [materials[sorter]],
          rhythm: if world.sorters[sorter].accepts_rhythm { world.picks_per_minute } else { none },
        }),
      })
    }
  }

  all
}

test "if the search keeps the pace nowhere, each speed's best-paid simple plan is found" (
  days: FewDays,
  pace: u8,
  is_rita_willing: Bool,
) {
  var world = Setup { ..parse(trio), shift_minutes: 2, picks_per_minute: 24 - Int(pace) % 18 }
  world.sorters[0].accepts_rhythm = is_rita_willing
  compared = compare(world, days, 162)
  if all_tried(world, days, 81).any(tried => tried.is_known_to_keep_pace()) {
    expect compared.recommended is not none
    expect Progress.begin.calls.all(call => call.args.stage != :simple_plans)
    return
  }

  simulator = Simulator(world, days)
  for speed in world.belt.speeds {
    best = one_material_each(world)
      .map(posts => simulator.run(Plan { speed, assignment: posts }))
      .filter(tried => tried.is_known_to_keep_pace())
      .map(tried => tried.first_day_income())
      .max()
    [row] = compared.rows.filter(row => row.trial.outcome.plan.speed == speed)
      else panic("each speed has one find")
    if best is some(income) {
      expect row.name == "found: income" and row.trial.first_day_income() == income
      expect compared.recommended is not none
    } else {
      expect row.name == "found: nearest"
    }
  }
}

test "a simple plan never takes the place of one of the file's, whatever that's called" {
  var world = parse(trio)
  days = Days { seed: 1, count: 10 }
  nearest = compare(world, days, 161).rows[0].trial.outcome.plan.assignment
  world.assignments = [setup.Roster { name: "found: nearest", posts: nearest.roster_lines(world) }]
  expect compare(world, days, 161).recommended is none
  expect compare(world, days, 162).rows.map(row => (row.name, row.roster_index)) == [
    ("found: nearest", 0),
    ("found: income", none),
    ("found: nearest", 0),
    ("found: income", none),
  ]
}

test "progress counts as many plans as it said that there would be" (
  seed: u8,
  tries: u8,
  pace: u8,
) {
  var world = Setup { ..parse(trio), shift_minutes: 1, picks_per_minute: 1 + Int(pace) % 30 }
  world.assignments = [
    setup.Roster { name: "usual", posts: one_material_each(world)[0].roster_lines(world) },
  ]
  _ = compare(world, one_day(seed), tries)
  expect Progress.count_plan.calls.size == Progress.begin.calls.sum(call => call.args.plans)
}
