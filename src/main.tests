// These tests run the real main on a simulated machine.
import server/scenarios { CommandResult, run_command, write_file }

// The example with a short shift, and bales small enough to be finished in it.
fn short_example() -> Text {
  setup.example.replace(`"shift_minutes": 240`, `"shift_minutes": 5`).replace(`"kg": 80`, `"kg": 1`)
}

fn with_tool(scene: fn()) {
  scenarios.run(main, autostart: false, () => {
    write_file("coop.json", short_example())
    scene()
  })
}

fn refusal(message: Str) -> CommandResult {
  CommandResult { exit_code: 2, stderr: "belt: {message}\n" }
}

test "example prints a setup" with scenarios {
  with_tool(() => {
    expect run_command("example") == CommandResult { stdout: setup.example }
  })
}

const shown: Str = embed "../test/show.out"

test "show describes a plan" with scenarios {
  with_tool(() => {
    expect run_command("show coop.json --assignment usual --speed 12.5")
      == CommandResult { stdout: shown }
    expect run_command("show coop.json --assignment usual --speed 12.5 --seed 2").stdout != shown
  })
}

test "mistakes are explained" with scenarios {
  with_tool(() => {
    expect run_command("show x --assignment usual --speed 9")
      == refusal(`"x": no such file or folder`)
    expect run_command("show coop.json --assignment new --speed 9")
      == refusal("there's no assignment named new")
    expect run_command("show coop.json --assignment usual --speed 0").exit_code == 2
  })
}

const compared: Str = embed "../test/compare.out"

test "compare sets its finds beside the members' assignment" with scenarios {
  with_tool(() => {
    expect run_command("compare coop.json --tries 60") == CommandResult { stdout: compared }
  })
}

test "if every plan exceeds one member's pace, none is recommended" with scenarios {
  with_tool(() => {
    write_file(
      "gentle.json",
      short_example().replace(`"picks_per_minute": 26`, `"picks_per_minute": 1`),
    )
    result = run_command("compare gentle.json --tries 0")
    expect result.exit_code == 1 and result.stdout.contains("No plan is recommended")
    expect not result.stdout.contains("Recommended:") and not result.stdout.contains("*")
  })
}

test "the recommended plan, pasted into the file, gives the same figures" with scenarios {
  with_tool(() => {
    paragraphs = compared.split_text("\n\n").list()
    roster = paragraphs[paragraphs.size - 1]
    write_file(
      "new.json",
      short_example().replace(`"assignments": [`, "\"assignments\": [{roster},"),
    )
    expect paragraphs[2].starts_with(`Recommended: "found: income" at 18 m/min`)
    expect run_command("show new.json --assignment new --speed 18").stdout
      == "\"new\" at 18 m/min\n\n{paragraphs[3..7].join("\n\n")}\n"
  })
}
