// How hard each sorter works, measured against the pace that they chose.
import ./setup { Minutes, Pace }

const minute_ms = 60_000

pub data Workload { picks: Size, peak: Size, pace: Pace }

pub spec fn count_in_minute(times_ms: [Size], start_ms: Int) -> Int {
  times_ms.count(time_ms => start_ms <= time_ms < start_ms + 60_000)
}

// `times_ms` has the moment of each pick, in any order.
pub fn Workload.new(times_ms: [Size], pace: Pace) -> Workload {
  claim result.picks == times_ms.size and result.pace == pace

  // No minute has more picks than the peak, and some minute has that many.
  claim every start_ms: Int { count_in_minute(times_ms, start_ms) <= result.peak }
  claim any start_ms: Int { count_in_minute(times_ms, start_ms) >= result.peak }

  Workload { picks: times_ms.size, peak: busiest_minute(times_ms.sorted()), pace }
}

// Returns how many picks too many there were in the busiest minute.
pub fn Workload.excess(self) -> Size { max(@peak - @pace, 0) }

// Returns the shift's picks as a percentage of those that the sorter's own pace allows.
pub fn Workload.load_percent(self, minutes: Minutes) -> Int {
  claim result == @load(minutes)

  @picks.mul_div(100, @pace * minutes, :half_up) else panic("a shift has few picks")
}

pub spec fn Workload.load(self, minutes: Minutes) -> Int {
  (200 * @picks + @pace * minutes) / (2 * @pace * minutes)
}

// Returns the most picks in any 60 seconds, and not only in those that begin on the minute.
fn busiest_minute(times_ms: [Size]) -> Size {
  proved require times_ms.is_sorted()
  claim every last in 0..times_ms.size, first in 0..=last {
    if times_ms[last] - times_ms[first] < 60_000 { last - first + 1 <= result }
  }

  claim every start_ms: Int { count_in_minute(times_ms, start_ms) <= result }
  claim any start_ms: Int { count_in_minute(times_ms, start_ms) >= result }

  var most = 0, oldest = 0
  spec var busiest_start_ms = 0
  for newest, time_ms in times_ms {
    invariant oldest <= newest
    invariant every early in 0..oldest, later in newest..times_ms.size {
      times_ms[later] - times_ms[early] >= 60_000
    }

    invariant every last in 0..newest, first in 0..=last {
      if times_ms[last] - times_ms[first] < 60_000 { last - first + 1 <= most }
    }

    invariant every start_ms: Int { count_in_minute(times_ms[..newest], start_ms) <= most }
    invariant 0 <= busiest_start_ms <= 1 << 56
      and count_in_minute(times_ms, busiest_start_ms) >= most

    while time_ms - times_ms[oldest] >= minute_ms {
      invariant oldest <= newest
      invariant every early in 0..oldest, later in newest..times_ms.size {
        times_ms[later] - times_ms[early] >= 60_000
      }

      oldest += 1
    }

    proof latest_minute(times_ms, oldest, newest)
    spec busiest_start_ms = if newest - oldest + 1 > most {
      times_ms[oldest]
    } else {
      busiest_start_ms
    }

    most = max(most, newest - oldest + 1)
  }

  most
}

// The picks from `oldest` to `newest` fall in one minute, and no minute that ends with `newest`
// has an earlier one.
proof fn latest_minute(times_ms: [Size], oldest: Int, newest: Int) {
  require times_ms.is_sorted() and 0 <= oldest <= newest < times_ms.size
  require times_ms[newest] - times_ms[oldest] < 60_000
  require every early in 0..oldest { times_ms[newest] - times_ms[early] >= 60_000 }
  claim count_in_minute(times_ms, times_ms[oldest]) >= newest - oldest + 1 by {
    prove count_in_minute(times_ms[oldest..newest + 1], times_ms[oldest]) == newest - oldest + 1
  }

  claim every start_ms: Int {
    if start_ms <= times_ms[newest] < start_ms + 60_000 {
      count_in_minute(times_ms[..newest + 1], start_ms) <= newest - oldest + 1
    }
  }
}
