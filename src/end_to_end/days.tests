// Checking the pace, and averaging the income, over several days.
import server/scenarios { CommandResult }
import ../helpers { alone, brisk, pair }
import ../main { expected, run_on, with_tool }
import ../setup
import ./printed

test "the days checked decide which plan is recommended, and change no figure" with scenarios {
  with_tool(() => {
    world = setup.parse(pair)
    options = "--tries 0 --seed 2"
    expect run_on(world, "compare", options) == CommandResult { stdout: expected("pair-10-days") }
    expect run_on(world, "compare", "{options} --days 2")
      == CommandResult { stdout: expected("pair-2-days") }
    expect run_on(world, "compare", "{options} --days 3")
      == CommandResult { stdout: expected("pair-3-days") }
  })
}

test "the recommended plan keeps the pace on the days after the seed's too" with scenarios {
  with_tool(() => {
    world = setup.parse(pair)
    report = run_on(world, "compare", "--tries 0 --seed 2").stdout
    (name, speed) = printed.recommended(report)
    for seed in 2..=11 {
      plan = run_on(world, "show", "--assignment {name} --speed {speed} --seed {seed}")
      expect plan.exit_code == 0 and not plan.stdout.contains("OVER")
    }
  })
}

test "a plan that's over on later days isn't recommended, and the search finds one that isn't"
    with scenarios {
  with_tool(() => {
    world = setup.parse(alone)
    expect run_on(world, "compare", "--tries 0")
      == CommandResult { exit_code: 1, stdout: expected("alone-over") }
    expect run_on(world, "compare", "") == CommandResult { stdout: expected("alone-found") }
  })
}

test "one lucky day doesn't choose the speed" with scenarios {
  with_tool(() => {
    // "all" earns more at 6 m/min on seed 5, but more at 12 over seeds 5 to 14.
    world = setup.parse(brisk)
    advice = run_on(world, "compare", "--tries 0 --seed 5").stdout
    expect printed.recommended(advice) == ("all", "12")
    expect advice == expected("lucky-day")
  })
}

test "for every number of days, Average and Pace agree with show on those seeds" with scenarios {
  with_tool(() => {
    world = setup.parse(pair)
    plans = [("full", "6"), ("light", "6"), ("full", "12"), ("light", "12")]
    var days_over = [0; 4], centavos = [0; 4]
    for days in 1..=30 {
      report = run_on(world, "compare", "--tries 0 --seed -3 --days {days}").stdout
      for index, (name, speed) in plans {
        plan = run_on(world, "show", "--assignment {name} --speed {speed} --seed {days - 4}")
        if plan.stdout.contains("OVER") { days_over[index] += 1 }
        centavos[index] += printed.centavos(printed.income(plan.stdout))
        row = printed.plan_row(report, name, speed)
        expect printed.centavos(row.cell("Average R$")) == centavos[index] / days
        expect row.cell("Pace")
          == if days_over[index] == 0 { "ok" } else { "OVER {days_over[index]}/{days}" }
      }
    }

    expect days_over.any(count => 1 < count < 30)
  })
}

test "days that are out of range, or that run past the largest seed, are refused" with scenarios {
  with_tool(() => {
    world = setup.parse(pair)
    for options in [
      "--days 0",
      "--days 31",
      "--days -1",
      "--days many",
      "--days 2 --seed {Int.max_value()}",
      "--seed {Int.max_value() - 8}",
    ] {
      result = run_on(world, "compare", "--tries 0 {options}")
      expect result.exit_code == 2 and result.stdout == "" and result.stderr.contains("--days")
    }
  })
}

test "the days can reach either end of the seeds" with scenarios {
  with_tool(() => {
    var world = setup.parse(pair)
    world.belt.feed_kg_per_hour = 12
    (least, most) = (Int.min_value(), Int.max_value())
    for (options, seeds) in [
      ("--seed {most} --days 1", "(seed {most})"),
      ("--seed {most - 9}", "(seeds {most - 9} to {most})"),
      ("--seed {least} --days 30", "(seeds {least} to {least + 29})"),
    ] {
      expect run_on(world, "compare", "--tries 0 {options}").stdout.contains(seeds)
    }
  })
}
