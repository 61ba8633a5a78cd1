test "a rush across the turn of a minute counts in full" {
  expect Workload([61_000, 58_000, 59_000, 60_000], 3) == Workload { picks: 4, peak: 4, pace: 3 }
}

test "working steadily at the pace doesn't exceed it" {
  steady = Workload(List.filled_by(90, pick => Size(pick * 2000)), 30)
  expect steady.peak == 30 and steady.excess() == 0
  expect steady.load_percent(3) == 100 and steady.load_percent(8) == 38
}

test "the peak matches a count of each minute" (seconds: List<u8>) {
  times_ms = seconds.map(second => Size(Int(second) * 1000))
  counts = times_ms.map(start => times_ms.count(time => start <= time < start + 60_000))
  expect Workload(times_ms, 1).peak == (counts.max() else 0)
}
