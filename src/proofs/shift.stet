// What holds partway through a shift, from which `run`'s claims follow.
part of shift

spec fn is_under_way(belt: Belt, drops: [Drop], setup: Setup, plan: Plan, now_ms: Int) -> Bool {
  belt.length_mm == setup.belt.length_cm * 10
    and has_reached(belt, drops, plan.speed, now_ms)
    and is_fed(belt.pieces, drops, plan.speed)
    and is_settled(belt.pieces, belt.run_mm, setup)
    and are_fair(belt.pieces, drops, setup, plan)
    and is_picked_by(belt.pieces, now_ms)
}

// The belt has run until `now_ms`, and has been fed just what was due by then.
spec fn has_reached(belt: Belt, drops: [Drop], speed: Speed, now_ms: Int) -> Bool {
  belt.run_mm == travel_mm(speed, now_ms)
    and every i in 0..drops.size { (i < belt.pieces.size) == (drops[i].at_ms <= now_ms) }
}

spec fn is_picked_by(pieces: [Piece], now_ms: Int) -> Bool {
  every piece in pieces {
    if piece.place is :binned(pick) { pick.at_ms <= now_ms }
  }
}

// The picks so far keep the rhythms, and nobody is due within a beat of one of their own.
spec fn is_in_step(pieces: [Piece], workers: [Worker], plan: Plan) -> Bool {
  are_spaced(pieces, plan)
    and workers.all_distinct(worker => worker.sorter)
    and every worker in workers, piece in pieces {
      if piece.place is :binned(pick) and pick.sorter == worker.sorter {
        pick.at_ms + beat_ms(plan, worker.sorter) <= worker.due_at_ms
      }
    }
}

spec fn has_same_picks(before: [Piece], after: [Piece]) -> Bool {
  before.size <= after.size and every i in 0..after.size {
    if i < before.size and before[i].place is :binned(_) {
      after[i] == before[i]
    } else {
      after[i].place is not :binned(_)
    }
  }
}

// A pick that the belt allows is fair by the setup and the drops, and the earlier ones stay so.
proof fn pick_is_fair(
  before: Belt,
  after: [Piece],
  worker: Worker,
  target: Target,
  pick: Pick,
  drops: [Drop],
  setup: Setup,
  plan: Plan,
) {
  require feed.fits_shift(drops, setup) and pick.at_ms <= setup.shift_minutes * 60_000
  require is_under_way(before, drops, setup, plan, pick.at_ms)
  require worker.is_posted(setup, plan) and worker.targets.has(target)
  require pick.sorter == worker.sorter and pick.bin == target.bin
  require target.index < before.pieces.size and before.can_pick(target.index, worker.reach)
  require after.size == before.pieces.size and after[target.index].place == :binned(pick)
  require every i in 0..after.size { i == target.index or after[i] == before.pieces[i] }
  claim are_fair(after, drops, setup, plan) and is_picked_by(after, pick.at_ms)

  // `can_pick` says both of these, in terms of the belt as it is now.
  prove is_in_reach(pick, drops[target.index], setup, plan)
  prove is_uncovered(after, drops, plan.speed, target.index, pick.at_ms)
}
