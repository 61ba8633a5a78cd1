// How hard each sorter works, measured against the pace that they chose.
import ./setup { Minutes, Pace }

const minute_ms = 60_000

pub data Workload { picks: Size, peak: Size, pace: Pace }

// `times_ms` has the moment of each pick, in any order.
pub fn Workload.new(times_ms: [Size], pace: Pace) -> Workload {
  Workload { picks: times_ms.size, peak: busiest_minute(times_ms.sorted()), pace }
}

// Returns how many picks too many there were in the busiest minute.
pub fn Workload.excess(self) -> Size { max(@peak - @pace, 0) }

// Returns the shift's picks as a percentage of those that the sorter's own pace allows.
pub fn Workload.load_percent(self, minutes: Minutes) -> Int {
  @picks.mul_div(100, @pace * minutes, :half_up) else panic("a shift has few picks")
}

// Returns the most picks in any 60 seconds, and not only in those that begin on the minute.
fn busiest_minute(times_ms: [Size]) -> Size {
  proved require times_ms.is_sorted()
  claim every last in 0..times_ms.size, first in 0..=last {
    if times_ms[last] - times_ms[first] < 60_000 { last - first + 1 <= result }
  }

  var most = 0, oldest = 0
  for newest, time_ms in times_ms {
    while time_ms - times_ms[oldest] >= minute_ms { oldest += 1 }
    most = max(most, newest - oldest + 1)
  }

  most
}
