// These tests run the real main on a simulated machine.
import clock { FakeClock }
import json
import system { FakeLog }
import unix { FakeTerminal }
import server/scenarios { CommandResult, run_command, write_file }
import ./end_to_end/printed
import ./helpers { alone, brisk, pair, small, trio, with_pasted, without_rhythms }
import ./setup { Roster, RosterLine }

// The example with no rhythms, a short shift, and bales small enough to be finished in it.
fn short_example() -> Setup {
  var world = Setup { ..without_rhythms(), shift_minutes: 5 }
  for edit material in world.materials {
    if edit material.bale is some(terms) and terms.kg == 80 { terms.kg = 1 }
  }

  world
}

fn with_tool(scene: fn()) { scenarios.run(main, autostart: false, scene) }

fn run_on(world: Setup, command: Str, options: Str) -> CommandResult {
  write_file("world.json", json.encode(world))
  run_command("{command} world.json {options}")
}

const expected_reports = embed "../test/expected/"

fn expected(name: Str) -> Text {
  (_, report) = expected_reports.first_where(((file, _)) => file == "{name}.out")
    else panic("there's no {name}.out")
  report.utf8_lossy()
}

fn refusal(message: Str) -> CommandResult {
  CommandResult { exit_code: 2, stderr: "belt: {message}\n" }
}

test "example prints a setup" with scenarios {
  with_tool(() => {
    expect run_command("example") == CommandResult { stdout: setup.example }
  })
}

test "show describes a plan" with scenarios {
  with_tool(() => {
    expect run_on(short_example(), "show", "--assignment usual --speed 12.5")
      == CommandResult { stdout: expected("show") }
    expect run_on(short_example(), "show", "--assignment usual --speed 12.5 --seed 2").stdout
      != expected("show")
  })
}

test "mistakes are explained" with scenarios {
  with_tool(() => {
    expect run_command("show x --assignment usual --speed 9")
      == refusal(`"x": no such file or folder`)
    expect run_on(short_example(), "show", "--assignment new --speed 9")
      == refusal("there's no assignment named new")
    expect run_on(short_example(), "show", "--assignment usual --speed 0").exit_code == 2
  })
}

test "compare sets its finds beside the members' assignment" with scenarios {
  with_tool(() => {
    expect run_on(short_example(), "compare", "--tries 60 --days 1")
      == CommandResult { stdout: expected("compare") }
  })
}

test "if every plan exceeds one member's pace, none is recommended" with scenarios {
  with_tool(() => {
    var world = short_example()
    world.sorters[2].picks_per_minute = 1
    result = run_on(world, "compare", "--tries 0")
    expect result.exit_code == 1 and result.stdout.contains("No plan is recommended")
    expect not result.stdout.contains("Recommended:") and not result.stdout.contains("*")
    expect result.stdout.contains("face each other") and not result.stdout.contains("more sorters")
  })
}

fn expect_same_when_pasted(world: Setup, report: Str, speed: Int) {
  pasted = with_pasted(world, printed.roster(report))
  expect run_on(pasted, "show", "--assignment new --speed {speed}").stdout
    == "\"new\" at {speed} m/min\n\n{printed.details(report)}"
}

test "the recommended plan, pasted into the file, gives the same figures" with scenarios {
  with_tool(() => {
    report = expected("compare")
    expect printed.after_legend(report).starts_with(`Recommended: "found: income" at 18 m/min`)
    expect_same_when_pasted(short_example(), report, speed: 18)
  })
}

test "compare and show draw the same day's items for a seed, and 1 is the default" with scenarios {
  with_tool(() => {
    var incomes = List<Text>()
    for seed in ["", "--seed 1", "--seed 2", "--seed -7"] {
      report = run_on(short_example(), "compare", "--tries 0 {seed}").stdout
      plan = run_on(short_example(), "show", "--assignment usual --speed 6 {seed}").stdout
      income = printed.plan_row(report, "usual", "6").cell("Income R$")
      expect printed.income(plan) == income
      incomes.push(income)
    }

    expect incomes[0] == incomes[1] and Set.of(incomes).size == 3
  })
}

test "the report names the file's share for evenness" with scenarios {
  with_tool(() => {
    world = Setup { ..short_example(), income_for_evenness_percent: 12.5 }
    expect run_on(world, "compare", "--tries 0").stdout.contains("at most 12.5% of the best")
  })
}

test "the income is shared among the sorters, and an empty station gets none" with scenarios {
  with_tool(() => {
    var world = short_example()
    world.belt.stations.insert(0, setup.Station { at_cm: 50, side: :left })
    world.assignments[0].posts[0].station = 7
    plan = run_on(world, "show", "--assignment usual --speed 12.5").stdout
    share = printed.centavos(printed.income(plan)) / 6
    expect share > 100
    expect plan.contains("equal share: R$ {share / 100}.{(share % 100).zero_pad(2)}.\n")
    expect plan.contains("\n7        Ana ") and not plan.contains("\n1 ")
  })
}

test "each row of the table has the figures that show gives for its name and speed" with scenarios {
  with_tool(() => {
    world = setup.parse(small)
    report = run_on(world, "compare", "--tries 0 --seed 5 --days 1").stdout
    var incomes = Set<Text>()
    for name in ["morning", "evening"] {
      for speed in ["6", "7.5"] {
        row = printed.plan_row(report, name, speed)
        plan = run_on(world, "show", "--assignment {name} --speed {speed} --seed 5").stdout
        expect plan.starts_with("\"{name}\" at {speed} m/min\n")
        (income, finished) = (row.cell("Income R$"), row.cell("Bales R$"))
        expect plan.contains("Income: R$ {income}, of which R$ {finished} is in finished bales.")
        expect plan.contains("Missed in the rejects: R$ {row.cell("Missed R$")}.")
        expect row.cell("Pace") == if plan.contains("OVER") { "OVER 1/1" } else { "ok" }
        _ = incomes.add(income)
      }
    }

    expect incomes.size > 1
  })
}

test "the first plan in the table can be the recommended one" with scenarios {
  with_tool(() => {
    // So little is fed that nothing lands, and all the plans tie.
    var world = setup.parse(small)
    world.belt.feed_kg_per_hour = 1
    result = run_on(world, "compare", "")
    expect result.exit_code == 0 and result.stdout.contains(`Recommended: "morning" at 6 m/min`)
  })
}

test "compare makes 1,000 tries and checks 10 days unless it's told otherwise" {
  expect Compare {} == Compare { seed: 1, days: 10, tries: 1000 }
}

test "a second recommended plan can be pasted beside the first" with scenarios {
  with_tool(() => {
    var world = short_example()
    for _ in 0..2 {
      world = with_pasted(world, printed.roster(run_on(world, "compare", "--tries 20").stdout))
    }

    expect run_on(world, "show", "--assignment usual --speed 6").stderr == ""
  })
}

test "the recommended plan keeps the pace on the days after the seed's too" with scenarios {
  with_tool(() => {
    world = setup.parse(pair)
    report = run_on(world, "compare", "--tries 0 --seed 2").stdout
    (name, speed) = printed.recommended(report)
    for seed in 2..=11 {
      plan = run_on(world, "show", "--assignment {name} --speed {speed} --seed {seed}")
      expect plan.exit_code == 0 and not plan.stdout.contains("OVER")
    }
  })
}

test "days that are out of range, or that run past the largest seed, are refused" with scenarios {
  with_tool(() => {
    world = setup.parse(pair)
    for options in [
      "--days 0",
      "--days 31",
      "--days -1",
      "--days many",
      "--days 2 --seed {Int.max_value()}",
      "--seed {Int.max_value() - 8}",
    ] {
      result = run_on(world, "compare", "--tries 0 {options}")
      expect result.exit_code == 2 and result.stdout == "" and result.stderr.contains("--days")
    }
  })
}

test "the days can reach either end of the seeds" with scenarios {
  with_tool(() => {
    var world = setup.parse(pair)
    world.belt.feed_kg_per_hour = 12
    (least, most) = (Int.min_value(), Int.max_value())
    for (options, seeds) in [
      ("--seed {most} --days 1", "(seed {most})"),
      ("--seed {most - 9}", "(seeds {most - 9} to {most})"),
      ("--seed {least} --days 30", "(seeds {least} to {least + 29})"),
    ] {
      expect run_on(world, "compare", "--tries 0 {options}").stdout.contains(seeds)
    }
  })
}

test "the days checked decide which plan is recommended, and change no figure" with scenarios {
  with_tool(() => {
    world = setup.parse(pair)
    options = "--tries 0 --seed 2"
    expect run_on(world, "compare", options) == CommandResult { stdout: expected("pair-10-days") }
    expect run_on(world, "compare", "{options} --days 2")
      == CommandResult { stdout: expected("pair-2-days") }
    expect run_on(world, "compare", "{options} --days 3")
      == CommandResult { stdout: expected("pair-3-days") }
  })
}

test "a plan that's over on later days isn't recommended, and the search finds one that isn't"
    with scenarios {
  with_tool(() => {
    world = setup.parse(alone)
    expect run_on(world, "compare", "--tries 0")
      == CommandResult { exit_code: 1, stdout: expected("alone-over") }
    expect run_on(world, "compare", "") == CommandResult { stdout: expected("alone-found") }
  })
}

test "for every number of days, Average and Pace agree with show on those seeds" with scenarios {
  with_tool(() => {
    world = setup.parse(pair)
    plans = [("full", "6"), ("light", "6"), ("full", "12"), ("light", "12")]
    var days_over = [0; 4], centavos = [0; 4]
    for days in 1..=30 {
      report = run_on(world, "compare", "--tries 0 --seed -3 --days {days}").stdout
      for index, (name, speed) in plans {
        plan = run_on(world, "show", "--assignment {name} --speed {speed} --seed {days - 4}")
        if plan.stdout.contains("OVER") { days_over[index] += 1 }
        centavos[index] += printed.centavos(printed.income(plan.stdout))
        row = printed.plan_row(report, name, speed)
        expect printed.centavos(row.cell("Average R$")) == centavos[index] / days
        expect row.cell("Pace")
          == if days_over[index] == 0 { "ok" } else { "OVER {days_over[index]}/{days}" }
      }
    }

    expect days_over.any(count => 1 < count < 30)
  })
}

test "5,000 tries find more than 1,000 do" with scenarios {
  set_time_limit(120s)
  with_tool(() => {
    var world = Setup { ..without_rhythms(), shift_minutes: 5 }
    world.belt.speeds = [10]
    options = "--days 1 --seed 2"
    expect run_on(world, "compare", "{options} --tries 5000")
      == CommandResult { stdout: expected("5000-tries") }
    report = run_on(world, "compare", options).stdout
    expect printed.plan_row(report, "found: income", "10").cell("Income R$") == "56.76"
  })
}

// The pair, with another feed, when those who are named accept a rhythm.
fn willing_pair(feed_kg_per_hour: setup.Weight, names: [Str]) -> Setup {
  var world = setup.parse(pair)
  world.belt.feed_kg_per_hour = feed_kg_per_hour
  for edit sorter in world.sorters { sorter.accepts_rhythm = names.has(sorter.name) }
  world
}

test "what one sorter lets pass goes on to the next, who needn't accept a rhythm" with scenarios {
  with_tool(() => {
    var world = willing_pair(240, ["Rita"])
    world.assignments = [
      Roster {
        name: "shared",
        posts: [
          RosterLine { station: 1, sorter: "Rita", picks: ["PET", "lata"], rhythm: 13 },
          RosterLine { station: 2, sorter: "Zé", picks: ["PET"] },
        ],
      },
    ]
    expect run_on(world, "show", "--assignment shared --speed 6")
      == CommandResult { stdout: expected("rhythm-shared") }

    world.assignments[0].posts[1].rhythm = 10
    expect run_on(world, "compare", "--tries 0")
      == refusal("assignment shared: Zé has a rhythm, but their accepts_rhythm isn't true")
  })
}

test "rhythms are shown by station, and can't be above one's own pace" with scenarios {
  with_tool(() => {
    var world = Setup {
      ..willing_pair(240, ["Rita", "Zé"]),
      picks_per_minute: 40,
      seconds_per_pick: 1.8,
    }

    world.belt.stations[1].at_cm = 100
    world.assignments = [
      Roster {
        name: "facing",
        posts: [
          RosterLine { station: 2, sorter: "Rita", picks: ["PET", "papel"], rhythm: 40 },
          RosterLine { station: 1, sorter: "Zé", picks: ["PET", "papel", "lata"], rhythm: 17 },
        ],
      },
    ]
    expect run_on(world, "show", "--assignment facing --speed 12 --seed 4")
      == CommandResult { stdout: expected("rhythm-facing") }

    world.assignments[0].posts[1].rhythm = 18
    expect run_on(world, "show", "--assignment facing --speed 12")
      == refusal("assignment facing: Zé's rhythm must be from 1 to their pace of 17")
  })
}

test "each assignment is tried again with rhythms, which keep the pace on any day" with scenarios {
  with_tool(() => {
    expect run_on(willing_pair(200, ["Rita", "Zé"]), "compare", "--tries 0 --seed 2")
      == CommandResult { stdout: expected("rhythm-everyone") }
  })
}

test "a row with rhythms is left out if an earlier one has the same plan" with scenarios {
  with_tool(() => {
    var world = willing_pair(120, ["Zé"])
    world.belt.speeds = [6]
    for index, (name, rhythm) in [("gentle", 12), ("steady", 17)] {
      var roster = Roster { ..world.assignments[index], name }
      roster.posts[1].rhythm = rhythm
      world.assignments.push(roster)
    }

    expect run_on(world, "compare", "--tries 0 --seed 2")
      == CommandResult { stdout: expected("rhythm-repeated") }
  })
}

test "the first guess has rhythms" with scenarios {
  with_tool(() => {
    var world = Setup { ..setup.parse(alone), assignments: [] }
    world.sorters[0].accepts_rhythm = true
    expect run_on(world, "compare", "--tries 0 --days 30")
      == CommandResult { stdout: expected("rhythm-alone") }
  })
}

test "someone who doesn't accept a rhythm can still rule out every plan" with scenarios {
  with_tool(() => {
    var world = willing_pair(240, ["Zé"])
    world.belt.speeds = [6]
    expect run_on(world, "compare", "--tries 0 --days 3")
      == CommandResult { exit_code: 1, stdout: expected("rhythm-over") }
  })
}

test "a plan that the search gave rhythms, pasted into the file, gives the same figures"
    with scenarios {
  with_tool(() => {
    var world = Setup { ..setup.parse(setup.example), shift_minutes: 5 }
    world.belt.speeds = [10]
    report = run_on(world, "compare", "--tries 60").stdout
    expect printed.roster(report).contains(`"rhythm":`)
    expect_same_when_pasted(world, report, speed: 10)
  })
}

fn brisk_keeping_for(share: setup.Percent) -> Setup {
  Setup { ..setup.parse(brisk), income_for_habit_percent: share }
}

test "a kept assignment's best-paid row is recommended, if it's close enough" with scenarios {
  with_tool(() => {
    expect run_on(brisk_keeping_for(9.85), "compare", "--tries 0 --seed 3 --keep USUAL")
      == CommandResult { stdout: expected("keep-usual") }
    expect run_on(brisk_keeping_for(10.16), "compare", "--tries 0 --seed 5 --keep USUAL")
      == CommandResult { stdout: expected("keep-faster") }
    expect run_on(brisk_keeping_for(25), "compare", "--tries 0 --seed 3 --days 1 --keep light")
      == CommandResult { stdout: expected("keep-tied") }
  })
}

// Returns the same result, with the reason that `name` isn't kept after the legend.
fn not_kept(plain: CommandResult, name: Str, why: Str) -> CommandResult {
  end = "the first day's.\n\n"
  CommandResult {
    ..plain,
    stdout: plain.stdout.replace(end, "{end}\"{name}\" isn't kept: {why}.\n\n"),
  }
}

test "--keep only adds its reason if staying costs too much" with scenarios {
  with_tool(() => {
    for (world, seed, name, share) in [
      (brisk_keeping_for(5), 1, "usual", "5%"),
      (brisk_keeping_for(5), 3, "usual", "5%"),
      (brisk_keeping_for(9.84), 3, "usual", "9.84%"),
      (brisk_keeping_for(25), 3, "light", "25%"),
      (brisk_keeping_for(8.48), 2, "usual", "8.48%"),
      (brisk_keeping_for(8.5), 2, "usual", "8.5%"),
    ] {
      plain = run_on(world, "compare", "--tries 0 --seed {seed}")
      expect plain.stdout.contains(`Recommended: "all" at 6 m/min`)
      expect run_on(world, "compare", "--tries 0 --seed {seed} --keep {name}")
        == not_kept(plain, name, "within the pace, it gives up more than {share}")
    }
  })
}

test "--keep changes nothing if the assignment is recommended anyway" with scenarios {
  with_tool(() => {
    plain = run_on(brisk_keeping_for(5), "compare", "--tries 0 --seed 2")
    expect plain.stdout.contains(`Recommended: "all" at 6 m/min`)
    expect run_on(brisk_keeping_for(5), "compare", "--tries 0 --seed 2 --keep all") == plain
  })
}

test "only one of the file's assignments can be kept, and for at most 100%" with scenarios {
  with_tool(() => {
    world = setup.parse(brisk)
    expect run_on(world, "compare", "--keep sunday")
      == refusal("there's no assignment named sunday")

    // A Setup can't hold this share, so it goes into the text.
    write_file("too-much.json", brisk.replace(`"belt"`, `"income_for_habit_percent": 101, "belt"`))
    result = run_command("compare too-much.json --keep usual")
    expect result.exit_code == 2 and result.stdout == ""
    expect result.stderr.contains("income_for_habit_percent")
  })
}

test "--keep never recommends a row that's over the pace" with scenarios {
  with_tool(() => {
    var world = Setup { ..willing_pair(120, ["Zé"]), income_for_habit_percent: 100 }
    options = "--tries 0 --seed 2"
    why = "someone exceeds their pace at every speed"

    // "full" earns the most, but is over at both speeds.
    expect run_on(world, "compare", "{options} --keep full")
      == not_kept(run_on(world, "compare", options), "full", why)

    // "light" earns more at 12 m/min, but is over on one day there.
    kept = run_on(world, "compare", "{options} --keep light").stdout
    expect kept.contains("9.43       3.34  19%        9.35  OVER 1/10")
    expect kept.contains("Recommended: \"light\" at 6 m/min\nYou asked to keep")

    world.belt.feed_kg_per_hour = 240
    plain = run_on(world, "compare", options)
    expect plain.exit_code == 1
    expect run_on(world, "compare", "{options} --keep light") == not_kept(plain, "light", why)
  })
}

test "only the kept assignment's own rows count, whatever others are called" with scenarios {
  with_tool(() => {
    var world = Setup { ..willing_pair(120, ["Zé"]), income_for_habit_percent: 100 }
    world.assignments[1].name = "full + rhythm"
    kept = run_on(world, "compare", "--tries 0 --seed 2 --keep 'full + rhythm'").stdout
    expect kept.contains("Income: R$ 9.33,")
    expect kept.contains(`"full + rhythm" at 6 m/min, which would be recommended otherwise`)

    for name in ["full + rhythm", "found: income"] {
      expect run_on(willing_pair(120, ["Zé"]), "compare", "--keep '{name}'")
        == refusal("there's no assignment named {name}")
    }
  })
}

test "an assignment can be kept in place of another with the same posts" with scenarios {
  with_tool(() => {
    var world = brisk_keeping_for(2)
    world.assignments.push(Roster { ..world.assignments[1], name: "twin" })
    expect run_on(world, "compare", "--tries 0 --keep twin").stdout
      .contains("Recommended: \"twin\" at 6 m/min\nYou asked to keep")
  })
}

test "one lucky day doesn't choose the speed" with scenarios {
  with_tool(() => {
    // "all" earns more at 6 m/min on seed 5, but more at 12 over seeds 5 to 14.
    world = setup.parse(brisk)
    advice = run_on(world, "compare", "--tries 0 --seed 5").stdout
    expect printed.recommended(advice) == ("all", "12")
    expect advice == expected("lucky-day")
  })
}

test "a simple plan that the search misses is recommended" with scenarios {
  with_tool(() => {
    world = setup.parse(trio)
    expect run_on(world, "compare", "--tries 162")
      == CommandResult { stdout: expected("trio-found") }
  })
}

test "simple plans aren't tried if they outnumber the tries, and the advice says to try more"
    with scenarios {
  with_tool(() => {
    world = setup.parse(trio)
    expect run_on(world, "compare", "--tries 161")
      == CommandResult { exit_code: 1, stdout: expected("trio-over") }
  })
}

test "income from bales that are mostly rubbish comes with a warning" with scenarios {
  with_tool(() => {
    var world = Setup { ..setup.parse(brisk), shift_minutes: 60 }
    world.materials = [
      setup.Material { ..world.materials[2], percent: 1 },
      setup.Material { ..world.materials[3], percent: 99 },
    ]
    world.assignments = [Roster { ..world.assignments[0], name: "cans" }]
    for edit post in world.assignments[0].posts { post.picks = ["lata"] }
    expect run_on(world, "show", "--assignment cans --speed 12")
      == CommandResult { stdout: expected("rubbish") }
    expect run_on(world, "compare", "--tries 0").stdout
      .contains(expected("rubbish").trim_prefix("\"cans\" at 12 m/min"))
  })
}

test "the report says why an assignment isn't kept" with scenarios {
  with_tool(() => {
    expect run_on(brisk_keeping_for(9.84), "compare", "--tries 0 --seed 3 --keep USUAL")
      == CommandResult { stdout: expected("keep-costly") }

    var gentle = Setup { ..brisk_keeping_for(100), picks_per_minute: 20 }
    gentle.sorters[1].picks_per_minute = none
    expect run_on(gentle, "compare", "--tries 0 --keep usual")
      == CommandResult { stdout: expected("keep-over") }
    expect run_on(setup.parse(alone), "compare", "--tries 0 --keep usual")
      == CommandResult { exit_code: 1, stdout: expected("keep-no-plan") }
  })
}

test "--keep either recommends the assignment, or gives the reason that the table shows" (
  seed: u8,
  pace: u8,
  share: u8,
) with scenarios {
  with_tool(() => {
    var world = brisk_keeping_for(setup.Percent.units(Int(share) % 32 * 100))
    world.picks_per_minute = 28 - Int(pace) % 16
    world.sorters[1].picks_per_minute = none
    for roster in world.assignments {
      name = roster.name
      report = run_on(world, "compare", "--tries 0 --days 2 --seed {seed} --keep {name}").stdout
      answer = printed.after_legend(report)
      own = printed.plan_rows(report).filter(row => row.cell("Assignment") == name)
      if own.any(row => row.has_star) {
        expect answer.starts_with("Recommended: \"{name}\"")
      } else if own.any(row => row.cell("Pace") == "ok") {
        expect answer
          == "\"{name}\" isn't kept: within the pace, it gives up more than {share % 32}%."
      } else {
        expect answer == "\"{name}\" isn't kept: someone exceeds their pace at every speed."
      }
    }
  })
}

test "however slow the machine, a terminal hears of each try and row, and nothing else does" (
  seed: u8,
  tries: u8,
  attached: Bool,
  has_piped_output: Bool,
)
    with Clock = FakeClock { step: 60_000 },
      Log = FakeLog {},
      Terminal = FakeTerminal { attached, has_piped_output } {
  world = Setup { ..setup.parse(trio), shift_minutes: 1 }
  _ = compare(world, Compare { seed, days: 2, tries })
  if attached {
    expect Set.of(Log.lines).size >= (Int(tries) + 1) * world.belt.speeds.size
  } else {
    expect Log.lines.is_empty()
  }
}

test "show takes any speed and seed, skips an empty station, and marks who's over" with scenarios {
  with_tool(() => {
    var world = setup.parse(brisk)
    world.belt.stations.insert(0, setup.Station { at_cm: 50, side: :right })
    world.sorters[1].picks_per_minute = 12
    world.assignments.retain(roster => roster.name == "all")
    for edit post in world.assignments[0].posts { post.station += 1 }
    expect run_on(world, "show", "--assignment ALL --speed 7.5 --seed -3")
      == CommandResult { stdout: expected("empty-station") }
  })
}

test "a material can be listed at 0%, and an item can be wider than the belt" with scenarios {
  with_tool(() => {
    var world = setup.parse(brisk)
    world.materials[1].item_cm = 90
    world.materials.insert(1, setup.Material {
      name: "vidro",
      percent: 0,
      item_grams: 300,
      item_cm: 10,
      bale: setup.Terms { kg: 5, price: 0.3, limit_percent: 5, lower_price: 0.1 },
    })

    world.assignments[1].posts[0].picks = ["PET", "vidro", "lata"]
    expect run_on(world, "show", "--assignment all --speed 12")
      == CommandResult { stdout: expected("odd-materials") }
  })
}

test "the printed assignment's name is new to the file, whatever the case" with scenarios {
  with_tool(() => {
    var world = setup.parse(brisk)
    world.assignments[0].name = "New"
    world.assignments[1].name = "new2"
    expect run_on(world, "compare", "--tries 0 --days 3")
      == CommandResult { stdout: expected("third-new") }
  })
}

test "a more even find is recommended, if the members would give up enough" with scenarios {
  with_tool(() => {
    var world = Setup { ..setup.parse(brisk), income_for_evenness_percent: 30, assignments: [] }
    world.belt.speeds = [6]
    for edit station in world.belt.stations { station.bins = 1 }
    expect run_on(world, "compare", "--tries 2000 --seed 1 --days 3")
      == CommandResult { stdout: expected("found-even") }
  })
}

test "each material that a buyer may refuse has its own warning" with scenarios {
  with_tool(() => {
    var world = Setup { ..setup.parse(brisk), mistake_percent: 30 }
    world.belt.speeds = [12]
    expect run_on(world, "compare", "--tries 0 --days 2")
      == CommandResult { stdout: expected("three-warnings") }
  })
}

test "an assignment that earns the same is kept even for 0%" with scenarios {
  with_tool(() => {
    var world = brisk_keeping_for(0)
    world.assignments.push(Roster { ..world.assignments[1], name: "twin" })
    expect run_on(world, "compare", "--tries 0 --keep twin")
      == CommandResult { stdout: expected("keep-twin") }
  })
}

test "a mix that doesn't add up is refused, with its total" with scenarios {
  with_tool(() => {
    var world = setup.parse(brisk)
    world.materials[0].percent = 29.5
    expect run_on(world, "compare", "")
      == refusal("the materials add up to 99.50%, and not to 100%")
  })
}

test "one assignment that needs too many bins stops the whole comparison" with scenarios {
  with_tool(() => {
    var world = setup.parse(brisk)
    world.belt.stations[1].bins = 2
    expect run_on(world, "compare", "--tries 0")
      == refusal("assignment all: Zé picks more materials than the station has bins")
  })
}
