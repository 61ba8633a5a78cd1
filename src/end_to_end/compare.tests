// The table of plans, the search's finds and the advice.
import server/scenarios { CommandResult }
import ../helpers { brisk, more_tries, short_example, small, trio, without_rhythms }
import ../main { expected, run_on, with_tool }
import ../setup { Setup }
import ./printed

test "compare sets its finds beside the members' assignment" with scenarios {
  with_tool(() => {
    expect run_on(short_example(), "compare", "--tries 60 --days 1")
      == CommandResult { stdout: expected("compare") }
  })
}

test "compare and show draw the same day's items for a seed, and 1 is the default" with scenarios {
  with_tool(() => {
    var incomes = List<Text>()
    for seed in ["", "--seed 1", "--seed 2", "--seed -7"] {
      report = run_on(short_example(), "compare", "--tries 0 {seed}").stdout
      plan = run_on(short_example(), "show", "--assignment usual --speed 6 {seed}").stdout
      income = printed.plan_row(report, "usual", "6").cell("Income R$")
      expect printed.income(plan) == income
      incomes.push(income)
    }

    expect incomes[0] == incomes[1] and Set.of(incomes).size == 3
  })
}

test "each row of the table has the figures that show gives for its name and speed" with scenarios {
  with_tool(() => {
    world = setup.parse(small)
    report = run_on(world, "compare", "--tries 0 --seed 5 --days 1").stdout
    var incomes = Set<Text>()
    for name in ["morning", "evening"] {
      for speed in ["6", "7.5"] {
        row = printed.plan_row(report, name, speed)
        plan = run_on(world, "show", "--assignment {name} --speed {speed} --seed 5").stdout
        expect plan.starts_with("\"{name}\" at {speed} m/min\n")
        (income, finished) = (row.cell("Income R$"), row.cell("Bales R$"))
        expect plan.contains("Income: R$ {income}, of which R$ {finished} is in finished bales.")
        expect plan.contains("Missed in the rejects: R$ {row.cell("Missed R$")}.")
        expect row.cell("Pace") == if plan.contains("OVER") { "OVER 1/1" } else { "ok" }
        _ = incomes.add(income)
      }
    }

    expect incomes.size > 1
  })
}

test "the first plan in the table can be the recommended one" with scenarios {
  with_tool(() => {
    // So little is fed that nothing lands, and all the plans tie.
    var world = setup.parse(small)
    world.belt.feed_kg_per_hour = 1
    result = run_on(world, "compare", "")
    expect result.exit_code == 0 and result.stdout.contains(`Recommended: "morning" at 6 m/min`)
  })
}

test "the report names the file's share for evenness" with scenarios {
  with_tool(() => {
    world = Setup { ..short_example(), income_for_evenness_percent: 12.5 }
    expect run_on(world, "compare", "--tries 0").stdout.contains("at most 12.5% of the best")
  })
}

test "a more even find is recommended, if the members would give up enough" with scenarios {
  with_tool(() => {
    var world = Setup { ..setup.parse(brisk), income_for_evenness_percent: 30, assignments: [] }
    world.belt.speeds = [6]
    for edit station in world.belt.stations { station.bins = 1 }
    expect run_on(world, "compare", "--tries 2000 --seed 1 --days 3")
      == CommandResult { stdout: expected("found-even") }
  })
}

test "5,000 tries find more than 1,000 do" with scenarios {
  set_time_limit(120s)
  with_tool(() => {
    var world = Setup { ..without_rhythms(), shift_minutes: 5 }
    world.belt.speeds = [10]
    options = "--days 1 --seed 2"
    expect run_on(world, "compare", "{options} --tries 5000")
      == CommandResult { stdout: expected("5000-tries") }
    report = run_on(world, "compare", options).stdout
    expect printed.plan_row(report, "found: income", "10").cell("Income R$") == "56.76"
  })
}

test "more tries can also find a poorer plan, as README.md warns" with scenarios {
  set_time_limit(120s)
  with_tool(() => {
    for (tries, average) in [(1000, "13.01"), (5000, "12.59")] {
      report = run_on(setup.parse(more_tries), "compare", "--tries {tries}").stdout
      (name, speed) = printed.recommended(report)
      expect printed.plan_row(report, name, speed).cell("Average R$") == average
    }
  })
}

test "if every plan exceeds one member's pace, none is recommended" with scenarios {
  with_tool(() => {
    var world = short_example()
    world.sorters[2].picks_per_minute = 1
    result = run_on(world, "compare", "--tries 0")
    expect result.exit_code == 1 and result.stdout.contains("No plan is recommended")
    expect not result.stdout.contains("Recommended:") and not result.stdout.contains("*")
    expect result.stdout.contains("face each other") and not result.stdout.contains("more sorters")
  })
}

test "a simple plan that the search misses is recommended" with scenarios {
  with_tool(() => {
    world = setup.parse(trio)
    expect run_on(world, "compare", "--tries 162")
      == CommandResult { stdout: expected("trio-found") }
  })
}

test "simple plans aren't tried if they outnumber the tries, and the advice says to try more"
    with scenarios {
  with_tool(() => {
    world = setup.parse(trio)
    expect run_on(world, "compare", "--tries 161")
      == CommandResult { exit_code: 1, stdout: expected("trio-over") }
  })
}
