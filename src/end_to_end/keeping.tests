// compare --keep.
import server/scenarios { CommandResult, run_command, write_file }
import ../helpers { alone, brisk, willing_pair }
import ../main { expected, refusal, run_on, with_tool }
import ../setup { Roster, Setup }
import ./printed

fn brisk_keeping_for(share: setup.Percent) -> Setup {
  Setup { ..setup.parse(brisk), income_for_habit_percent: share }
}

// Returns the same result, with the reason that `name` isn't kept after the legend.
fn not_kept(plain: CommandResult, name: Str, why: Str) -> CommandResult {
  end = "the first day's.\n\n"
  CommandResult {
    ..plain,
    stdout: plain.stdout.replace(end, "{end}\"{name}\" isn't kept: {why}.\n\n"),
  }
}

test "a kept assignment's best-paid row is recommended, if it's close enough" with scenarios {
  with_tool(() => {
    expect run_on(brisk_keeping_for(9.85), "compare", "--tries 0 --seed 3 --keep USUAL")
      == CommandResult { stdout: expected("keep-usual") }
    expect run_on(brisk_keeping_for(10.16), "compare", "--tries 0 --seed 5 --keep USUAL")
      == CommandResult { stdout: expected("keep-faster") }
    expect run_on(brisk_keeping_for(25), "compare", "--tries 0 --seed 3 --days 1 --keep light")
      == CommandResult { stdout: expected("keep-tied") }
  })
}

test "an assignment can be kept in place of another with the same posts" with scenarios {
  with_tool(() => {
    var world = brisk_keeping_for(2)
    world.assignments.push(Roster { ..world.assignments[1], name: "twin" })
    expect run_on(world, "compare", "--tries 0 --keep twin").stdout
      .contains("Recommended: \"twin\" at 6 m/min\nYou asked to keep")
  })
}

test "an assignment that earns the same is kept even for 0%" with scenarios {
  with_tool(() => {
    var world = brisk_keeping_for(0)
    world.assignments.push(Roster { ..world.assignments[1], name: "twin" })
    expect run_on(world, "compare", "--tries 0 --keep twin")
      == CommandResult { stdout: expected("keep-twin") }
  })
}

test "--keep changes nothing if the assignment is recommended anyway" with scenarios {
  with_tool(() => {
    plain = run_on(brisk_keeping_for(5), "compare", "--tries 0 --seed 2")
    expect plain.stdout.contains(`Recommended: "all" at 6 m/min`)
    expect run_on(brisk_keeping_for(5), "compare", "--tries 0 --seed 2 --keep all") == plain
  })
}

test "only the kept assignment's own rows count, whatever others are called" with scenarios {
  with_tool(() => {
    var world = Setup { ..willing_pair(120, ["Zé"]), income_for_habit_percent: 100 }
    world.assignments[1].name = "full + rhythm"
    kept = run_on(world, "compare", "--tries 0 --seed 2 --keep 'full + rhythm'").stdout
    expect kept.contains("Income: R$ 9.33,")
    expect kept.contains(`"full + rhythm" at 6 m/min, which would be recommended otherwise`)

    for name in ["full + rhythm", "found: income"] {
      expect run_on(willing_pair(120, ["Zé"]), "compare", "--keep '{name}'")
        == refusal("there's no assignment named {name}")
    }
  })
}

test "the report says why an assignment isn't kept" with scenarios {
  with_tool(() => {
    expect run_on(brisk_keeping_for(9.84), "compare", "--tries 0 --seed 3 --keep USUAL")
      == CommandResult { stdout: expected("keep-costly") }

    var gentle = Setup { ..brisk_keeping_for(100), picks_per_minute: 20 }
    gentle.sorters[1].picks_per_minute = none
    expect run_on(gentle, "compare", "--tries 0 --keep usual")
      == CommandResult { stdout: expected("keep-over") }
    expect run_on(setup.parse(alone), "compare", "--tries 0 --keep usual")
      == CommandResult { exit_code: 1, stdout: expected("keep-no-plan") }
  })
}

test "--keep only adds its reason if keeping costs too much" with scenarios {
  with_tool(() => {
    for (world, seed, name, share) in [
      (brisk_keeping_for(5), 1, "usual", "5%"),
      (brisk_keeping_for(5), 3, "usual", "5%"),
      (brisk_keeping_for(9.84), 3, "usual", "9.84%"),
      (brisk_keeping_for(25), 3, "light", "25%"),
      (brisk_keeping_for(8.48), 2, "usual", "8.48%"),
      (brisk_keeping_for(8.5), 2, "usual", "8.5%"),
    ] {
      plain = run_on(world, "compare", "--tries 0 --seed {seed}")
      expect plain.stdout.contains(`Recommended: "all" at 6 m/min`)
      expect run_on(world, "compare", "--tries 0 --seed {seed} --keep {name}")
        == not_kept(plain, name, "within the pace, it gives up more than {share}")
    }
  })
}

test "--keep never recommends a row that's over the pace" with scenarios {
  with_tool(() => {
    var world = Setup { ..willing_pair(120, ["Zé"]), income_for_habit_percent: 100 }
    options = "--tries 0 --seed 2"
    why = "someone exceeds their pace at every speed"

    // "full" earns the most, but is over at both speeds.
    expect run_on(world, "compare", "{options} --keep full")
      == not_kept(run_on(world, "compare", options), "full", why)

    // "light" earns more at 12 m/min, but is over on one day there.
    kept = run_on(world, "compare", "{options} --keep light").stdout
    expect kept.contains("9.43       3.34  19%        9.35  OVER 1/10")
    expect kept.contains("Recommended: \"light\" at 6 m/min\nYou asked to keep")

    world.belt.feed_kg_per_hour = 240
    plain = run_on(world, "compare", options)
    expect plain.exit_code == 1
    expect run_on(world, "compare", "{options} --keep light") == not_kept(plain, "light", why)
  })
}

test "--keep either recommends the assignment, or gives the reason that the table shows" (
  seed: u8,
  pace: u8,
  share: u8,
) with scenarios {
  with_tool(() => {
    var world = brisk_keeping_for(setup.Percent.units(Int(share) % 32 * 100))
    world.picks_per_minute = 28 - Int(pace) % 16
    world.sorters[1].picks_per_minute = none
    for roster in world.assignments {
      name = roster.name
      report = run_on(world, "compare", "--tries 0 --days 2 --seed {seed} --keep {name}").stdout
      answer = printed.after_legend(report)
      own = printed.plan_rows(report).filter(row => row.cell("Assignment") == name)
      if own.any(row => row.has_star) {
        expect answer.starts_with("Recommended: \"{name}\"")
      } else if own.any(row => row.cell("Pace") == "ok") {
        expect answer
          == "\"{name}\" isn't kept: within the pace, it gives up more than {share % 32}%."
      } else {
        expect answer == "\"{name}\" isn't kept: someone exceeds their pace at every speed."
      }
    }
  })
}

test "only one of the file's assignments can be kept, and for at most 100%" with scenarios {
  with_tool(() => {
    world = setup.parse(brisk)
    expect run_on(world, "compare", "--keep sunday")
      == refusal("there's no assignment named sunday")

    // A Setup can't hold this share, so it goes into the text.
    write_file("too-much.json", brisk.replace(`"belt"`, `"income_for_habit_percent": 101, "belt"`))
    result = run_command("compare too-much.json --keep usual")
    expect result.exit_code == 2 and result.stdout == ""
    expect result.stderr.contains("income_for_habit_percent")
  })
}
