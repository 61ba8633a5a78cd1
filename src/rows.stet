// Builds the table's rows: at each speed, the members' assignments and then what was found.
import cores
import ./assignment { Assignment }
import ./progress { Progress }
import ./search
import ./setup { Setup, Speed }
import ./shift { Plan }
import ./trial { Simulator, Trial, keeps_pace }

// `roster_index` is a position among the file's assignments, and is none for a find or for one with
// rhythms added. The name can't tell, since the file may call an assignment "found: income".
pub data Row { name: Text, trial: Trial, roster_index: Size? = none }

// An assignment that's tried at every speed.
pub data Entry { name: Text, assignment: Assignment, roster_index: Size? = none }

// Returns the file's assignments, and then each with rhythms added, unless that one is there
// already.
pub fn list_entries(setup: Setup) -> List<Entry> {
  claim if succeeds {
    every entry in result { entry.assignment.is_agreed(setup) }
  }

  own = List.filled_by(setup.assignments.size, roster_index => Entry {
    name: setup.assignments[roster_index].name,
    assignment: assignment.from_roster(setup.assignments[roster_index], setup),
    roster_index,
  })

  var entries = own
  for entry in own {
    steady = entry.assignment.with_rhythms(setup)
    if entries.any(earlier => earlier.assignment == steady) { continue }
    entries.push(Entry { name: "{entry.name} + rhythm", assignment: steady })
  }

  entries
}

// Runs every entry at every speed, and adds each speed's best of the plans that were `found`.
pub fn fill(simulator: Simulator, entries: [Entry], found: [Trial]) -> List<Row> {
  proved require every entry in entries { entry.assignment.is_agreed(simulator.setup) }
  proved require trial.are_sound(found, simulator)
  claim are_complete(result, simulator)
  claim if trial.any_keeps_pace(found) {
    any row in result { keeps_pace(row.trial) }
  }

  // Each speed's finds count as one.
  speeds = simulator.setup.belt.speeds
  Progress.begin(:rows, speeds.size * (entries.size + 1))
  by_speed = cores.map(speeds, speed => rows_at(speed, simulator, entries, found))
  by_speed.flat_map(at_speed => at_speed)
}

// Each has been run on every day, and its rhythms are agreed.
spec fn are_complete(rows: [Row], simulator: Simulator) -> Bool {
  every row in rows {
    trial.is_fully_tried(row.trial, simulator.setup, simulator.days)
      and trial.is_agreed(row.trial, simulator.setup)
  }
}

fn rows_at(speed: Speed, simulator: Simulator, entries: [Entry], found: [Trial]) -> List<Row> {
  proved require every entry in entries { entry.assignment.is_agreed(simulator.setup) }
  proved require trial.are_sound(found, simulator)
  claim are_complete(result, simulator)
  claim if search.has_find_at(speed, found) {
    any row in result { keeps_pace(row.trial) }
  }

  own = entries.map(entry => {
    tried = simulator.run(Plan { speed, assignment: entry.assignment })
    Progress.count_plan()
    Row { name: entry.name, trial: tried, roster_index: entry.roster_index }
  })

  (best_paid, even) = search.finds_at(speed, simulator, found)
  Progress.count_plan()
  with_finds(own, best_paid, even)
}

// Adds the search's best-paid plan and its most even one, unless they're there already.
fn with_finds(take rows: List<Row>, best_paid: Trial, even: Trial) -> List<Row> {
  claim (old rows).is_prefix_of(result)
  claim any row in result { row.trial.outcome.plan == best_paid.outcome.plan }
  claim every row in result {
    (old rows).has(row) or row.trial == best_paid or row.trial == even
  }

  for (aim, found) in [("income", best_paid), ("even", even)] {
    if rows.any(row => row.trial.outcome.plan == found.outcome.plan) { continue }
    rows.push(Row {
      name: "found: {if found.is_known_to_keep_pace() { aim } else { "nearest" }}",
      trial: found,
    })
  }

  rows
}
