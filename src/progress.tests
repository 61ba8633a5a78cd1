import cores
import system { FakeLog }
import tasks

with Log = FakeLog {}

test "cores count together, and there's a line every five seconds at most" {
  with Progress = Meter(is_shown: true) {
    Progress.begin(:refining, 9)
    for _ in 0..2 {
      _ = cores.map([1, 2, 3, 4], _ => Progress.count_plan())
      _ = tasks.sleep(6s)
    }

    Progress.count_plan()
    Progress.begin(:rows, 2)
  }

  expect Log.lines == [
    "Searching, round 2 of 2: 0 of 9 plans",
    "Searching, round 2 of 2: 5 of 9 plans",
    "Searching, round 2 of 2: 9 of 9 plans",
    "Filling in the table: 0 of 2 plans",
  ]
}
