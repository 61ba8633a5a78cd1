// The command line as a whole. The tests in end_to_end/ take a topic each, with these helpers.
import clock { FakeClock }
import json
import system { FakeLog }
import unix { FakeTerminal }
import server/scenarios { CommandResult, run_command, write_file }
import ./helpers { brisk, short_example, trio }

// Installs the real main on a simulated machine.
pub fn with_tool(scene: fn()) { scenarios.run(main, autostart: false, scene) }

pub fn run_on(world: Setup, command: Str, options: Str) -> CommandResult {
  write_file("world.json", json.encode(world))
  run_command("{command} world.json {options}")
}

const expected_reports = embed "../test/expected/"

pub fn expected(name: Str) -> Text {
  (_, report) = expected_reports.first_where(((file, _)) => file == "{name}.out")
    else panic("there's no {name}.out")
  report.utf8_lossy()
}

pub fn refusal(message: Str) -> CommandResult {
  CommandResult { exit_code: 2, stderr: "belt: {message}\n" }
}

test "example prints a setup" with scenarios {
  with_tool(() => {
    expect run_command("example") == CommandResult { stdout: setup.example }
  })
}

test "compare makes 1,000 tries and checks 10 days unless it's told otherwise" {
  expect Compare {} == Compare { seed: 1, days: 10, tries: 1000 }
}

test "mistakes are explained" with scenarios {
  with_tool(() => {
    expect run_command("show x --assignment usual --speed 9")
      == refusal(`"x": no such file or folder`)
    expect run_on(short_example(), "show", "--assignment new --speed 9")
      == refusal("there's no assignment named new")
    expect run_on(short_example(), "show", "--assignment usual --speed 0").exit_code == 2
  })
}

test "a mix that doesn't add up is refused, with its total" with scenarios {
  with_tool(() => {
    var world = setup.parse(brisk)
    world.materials[0].percent = 29.5
    expect run_on(world, "compare", "")
      == refusal("the materials add up to 99.50%, and not to 100%")
  })
}

test "one assignment that needs too many bins stops the whole comparison" with scenarios {
  with_tool(() => {
    var world = setup.parse(brisk)
    world.belt.stations[1].bins = 2
    expect run_on(world, "compare", "--tries 0")
      == refusal("assignment all: Zé picks more materials than the station has bins")
  })
}

test "however slow the machine, a terminal hears of each try and row, and nothing else does" (
  seed: u8,
  tries: u8,
  attached: Bool,
  has_piped_output: Bool,
)
    with Clock = FakeClock { step: 60_000 },
      Log = FakeLog {},
      Terminal = FakeTerminal { attached, has_piped_output } {
  world = Setup { ..setup.parse(trio), shift_minutes: 1 }
  _ = compare(world, Compare { seed, days: 2, tries })
  if attached {
    expect Set.of(Log.lines).size >= (Int(tries) + 1) * world.belt.speeds.size
  } else {
    expect Log.lines.is_empty()
  }
}
