// Pasting the recommended plan into the file.
import server/scenarios { CommandResult }
import ../helpers { brisk, short_example, with_pasted }
import ../main { expected, run_on, with_tool }
import ../setup { Setup }
import ./printed

fn expect_same_when_pasted(world: Setup, report: Str, speed: Int) {
  pasted = with_pasted(world, printed.roster(report))
  expect run_on(pasted, "show", "--assignment new --speed {speed}").stdout
    == "\"new\" at {speed} m/min\n\n{printed.details(report)}"
}

test "the recommended plan, pasted into the file, gives the same figures" with scenarios {
  with_tool(() => {
    report = expected("compare")
    expect printed.after_legend(report).starts_with(`Recommended: "found: income" at 18 m/min`)
    expect_same_when_pasted(short_example(), report, speed: 18)
  })
}

test "a plan that the search gave rhythms, pasted into the file, gives the same figures"
    with scenarios {
  with_tool(() => {
    var world = Setup { ..setup.parse(setup.example), shift_minutes: 5 }
    world.belt.speeds = [10]
    report = run_on(world, "compare", "--tries 60").stdout
    expect printed.roster(report).contains(`"rhythm":`)
    expect_same_when_pasted(world, report, speed: 10)
  })
}

test "a second recommended plan can be pasted beside the first" with scenarios {
  with_tool(() => {
    var world = short_example()
    for _ in 0..2 {
      world = with_pasted(world, printed.roster(run_on(world, "compare", "--tries 20").stdout))
    }

    expect run_on(world, "show", "--assignment usual --speed 6").stderr == ""
  })
}

test "the printed assignment's name is new to the file, whatever the case" with scenarios {
  with_tool(() => {
    var world = setup.parse(brisk)
    world.assignments[0].name = "New"
    world.assignments[1].name = "new2"
    expect run_on(world, "compare", "--tries 0 --days 3")
      == CommandResult { stdout: expected("third-new") }
  })
}
