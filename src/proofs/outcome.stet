// Why picks that are a beat apart can't crowd a minute.
part of outcome

spec fn picks_between(pieces: [Piece], sorter: Int, from_ms: Int, to_ms: Int) -> Int {
  pieces.count(piece => {
    piece.place is :binned(pick) and pick.sorter == sorter and from_ms <= pick.at_ms < to_ms
  })
}

proof fn minute_fits_rhythm(pieces: [Piece], plan: Plan, sorter: Int, start_ms: Int) {
  require shift.are_spaced(pieces, plan)
  claim if shift.rhythm_of(plan, sorter) is some(rhythm) {
    picks_in_minute(pieces, sorter, start_ms) <= rhythm
  }

  if shift.rhythm_of(plan, sorter) is some(rhythm) {
    one_pick_a_beat(pieces, plan, sorter, start_ms, rhythm)
  }
}

proof fn one_pick_a_beat(pieces: [Piece], plan: Plan, sorter: Int, start_ms: Int, beats: Int) {
  require shift.are_spaced(pieces, plan) and beats >= 0
  decreases beats
  claim picks_between(pieces, sorter, start_ms, start_ms + beats * shift.beat_ms(plan, sorter))
    <= beats

  if beats > 0 {
    spec last_ms = start_ms + (beats - 1) * shift.beat_ms(plan, sorter)
    spec end_ms = last_ms + shift.beat_ms(plan, sorter)
    one_pick_a_beat(pieces, plan, sorter, start_ms, beats - 1)

    // The last beat has room for just one pick, and the earlier ones hold the rest.
    prove picks_between(pieces, sorter, last_ms, end_ms) <= 1
    prove picks_between(pieces, sorter, start_ms, end_ms)
      <= picks_between(pieces, sorter, start_ms, last_ms)
        + picks_between(pieces, sorter, last_ms, end_ms)
  }
}
