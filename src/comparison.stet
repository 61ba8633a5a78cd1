// Tries each assignment at each speed, all on the same items.
import parallel
import ./advice
import ./assignment
import ./feed
import ./outcome { Outcome }
import ./setup { Setup }
import ./shift { Plan }

pub data Row { name: Text, outcome: Outcome }

pub type Comparison { pub readonly rows: List<Row>, pub readonly recommended: Size? }
  claim if @recommended is some(index) {
    index < @rows.size and advice.keeps_pace(@rows[index].outcome)
  }

pub fn compare(setup: Setup, seed: Int) -> Comparison {
  given = setup.assignments.map(roster => assignment.from_roster(roster, setup))
  drops = feed.draw(setup, seed)
  by_speed = parallel.map(setup.belt.speeds, speed => {
    List.filled_by(given.size, index => Row {
      name: setup.assignments[index].name,
      outcome: outcome.evaluate(setup, drops, Plan { speed, assignment: given[index] }),
    })
  })

  rows = by_speed.flat_map(at_speed => at_speed)
  recommended = advice.recommend(rows.map(row => row.outcome), setup.income_for_evenness_percent)
  Comparison { rows, recommended }
}
