// The command line. Only this module reads a file or prints a report.
import cli
import io
import system
import ./assignment
import ./comparison
import ./feed
import ./outcome
import ./progress { Meter, Progress }
import ./report
import ./setup { Invalid, Setup, Speed }
import ./shift { Plan }
import ./trial { DayCount, Days }

// Compares belt speeds and station assignments for a cooperative's sorting belt.
type Command =
  | example                           // print a setup file to start from
  | compare(file: cli.File, Compare)  // compare plans, and recommend one
  | show(file: cli.File, Show)        // describe one of the file's assignments at one speed

data Compare {
  seed: Int = 1,        // which day's items to draw first
  days: DayCount = 10,  // days to check the pace on, each with the next seed
  tries: Tries = 1000,  // changes to try at each speed, in search of assignments
  keep: Text? = none,   // one of the file's assignments to stay with, if that costs little
} where seed <= Int.max_value() - (days - 1), "--days runs past the largest seed"

type Tries = Int where 0 <= it <= 1_000_000

data Show {
  assignment: Text,  // its name in the file
  speed: Speed,      // in meters a minute
  seed: Int = 1,     // which day's items to draw
}

Command is cli.Cli
Compare is cli.Cli { keep as "--keep NAME" }
Show is cli.Cli { assignment as "--assignment NAME" }

data Answer { text: Text, exit_code: u8 = 0 }

fn load(file: cli.File) -> Setup { setup.parse(io.read_text(file.path())) }

fn compare(cooperative: Setup, options: Compare) -> Answer {
  // The plans are compared on the days and with the tries that were asked for, however many.
  claim before comparison.compare(_, checked, tries) {
    checked.seed == options.seed and checked.count == options.days and tries == options.tries
  }

  // The star is only moved if that was asked for, once, and by the file's share for --keep.
  claim comparison.Comparison.keep.calls.size <= if options.keep is none { 0 } else { 1 }
  claim before comparison.Comparison.keep(_, _, margin) {
    margin == cooperative.income_for_habit_percent
  }

  // A wrong name is refused before any plan is tried.
  claim before comparison.compare(_, _, _) {
    options.keep is none or assignment.find_roster_index returned _
  }

  to_keep = options.keep.map(name => assignment.find_roster_index(cooperative, name))
  days = Days { seed: options.seed, count: options.days }
  var compared = with Progress = Meter(is_shown: Terminal.is_terminal(:error)) {
    comparison.compare(cooperative, days, options.tries)
  }

  if to_keep is some(roster_index) {
    compared.keep(roster_index, cooperative.income_for_habit_percent)
  }

  Answer {
    text: report.overview(cooperative, compared),
    exit_code: if compared.recommended is none { 1 } else { 0 },
  }
}

fn show(cooperative: Setup, options: Show) -> Text {
  roster = cooperative.assignments[assignment.find_roster_index(cooperative, options.assignment)]
  plan = Plan { speed: options.speed, assignment: assignment.from_roster(roster, cooperative) }
  shown = outcome.evaluate(cooperative, feed.draw(cooperative, options.seed), plan)
  "{report.title(roster.name, plan.speed)}\n\n{report.details(cooperative, shown)}"
}

fn run(command: Command) -> Answer {
  match command {
    :example => Answer { text: setup.example }
    :compare(file, options) => compare(load(file), options)
    :show(file, options) => Answer { text: show(load(file), options) }
  }
}

// Returns the exit code.
fn print(answer: Answer) -> u8 {
  io.write_stdout(answer.text) catch e { return io.report(3, "belt: output was lost: {e}") }
  answer.exit_code
}

fn main() -> u8 {
  command = cli.read<Command>("belt", prints_help: false) catch e {
    if e.reason is not :help { return cli.report(e) }
    return print(Answer { text: e.help.map(line => "{line}\n").join("") })
  }

  answer = run(command) catch e {
    return match e {
      Invalid(mistake) => io.report(2, "belt: {system.unquoted_line(mistake.message)}")
      io.Error(error) => io.report(2, "belt: {error}")
    }
  }

  print(answer)
}
