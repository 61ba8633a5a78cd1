// Runs the belt for one shift, while each sorter chooses what to grab.
part proofs/shift

import ./assignment { Assignment }
import ./belt { Belt, Pick, Piece, Reach }
import ./feed { Drop }
import ./setup { Pace, Setup, Speed, Tenths }

// Sorters look at the belt ten times a second.
const glance_ms = 100

pub data Plan { speed: Speed, assignment: Assignment }

// The belt as a shift ends, and by sorter, the pieces that they could have picked at some turn but
// for their rhythm. They may have picked some of those later.
pub data Ending { belt: Belt, held_back: List<Set<Size>> }

// A piece that a sorter believes to be one of theirs.
data Target { index: Size, bin: Size, worth: Int, was_held_back: Bool = false }

type Worker {
  sorter: Size,
  station: Size,
  reach: Reach,
  prices: List<Int?>,          // by material, and none for those that this sorter leaves
  targets: List<Target> = [],  // those in front of them that were in view
  noticed: Size = 0,           // how many pieces they've looked over
  lifts_seen: Size = 0,        // how many picks they've looked under
  free_at_ms: Int = 0,         // when their last grab is over
  due_at_ms: Int = 0,          // when their rhythm allows the next
}
  claim every target in @targets {
    target.bin < @prices.size and @prices[target.bin] is not none
  }

// How far the belt has run after `elapsed_ms`. A Speed's unit is 100 mm a minute.
pub spec fn travel_mm(speed: Speed, elapsed_ms: Int) -> Int {
  speed.units * 100 * elapsed_ms / 60_000
}

// The pieces are the first of the drops, each once, and each lies where the belt was as it landed.
pub spec fn is_fed(pieces: [Piece], drops: [Drop], speed: Speed) -> Bool {
  pieces.size <= drops.size and every i in 0..pieces.size {
    pieces[i].item == drops[i].item and pieces[i].mark_mm == travel_mm(speed, drops[i].at_ms)
  }
}

// What nobody picked is in the rejects if it has gone over the end, and otherwise on the belt.
pub spec fn is_settled(pieces: [Piece], run_mm: Int, setup: Setup) -> Bool {
  every piece in pieces {
    piece.place is :binned(_)
      or (piece.place is :rejects(_)) == (run_mm - piece.mark_mm > setup.belt.length_cm * 10)
  }
}

// The sorter has a bin for it, and at that moment the item had landed, hadn't gone over the end,
// and was within their own reach of their own station.
pub spec fn is_in_reach(pick: Pick, drop: Drop, setup: Setup, plan: Plan) -> Bool {
  post = plan.assignment.posts.get(pick.sorter) else return false
  sorter = setup.sorters.get(pick.sorter) else return false
  station = setup.belt.stations.get(post.station) else return false
  along_mm = travel_mm(plan.speed, pick.at_ms) - travel_mm(plan.speed, drop.at_ms)
  edge_mm = if station.side is :left { 0 } else { setup.belt.width_cm * 10 }
  post.materials.has(pick.bin)
    and drop.at_ms <= pick.at_ms <= setup.shift_minutes * 60_000
    and along_mm <= setup.belt.length_cm * 10
    and belt.is_within(
      along_mm - station.at_cm * 10,
      drop.item.across_mm - edge_mm,
      sorter.reach_cm * 10,
    )
}

// Whatever had landed over an item's center by `at_ms` had been picked by then.
pub spec fn is_uncovered(
  pieces: [Piece],
  drops: [Drop],
  speed: Speed,
  index: Int,
  at_ms: Int,
) -> Bool {
  0 <= index < drops.size and every later in index + 1..drops.size {
    if drops[later].at_ms <= at_ms and lies_over(drops[later], drops[index], speed) {
      later < pieces.size and pieces[later].place is :binned(lifted) and lifted.at_ms <= at_ms
    }
  }
}

spec fn lies_over(above: Drop, below: Drop, speed: Speed) -> Bool {
  (travel_mm(speed, above.at_ms) - travel_mm(speed, below.at_ms)).abs() <= above.item.half_side_mm
    and (above.item.across_mm - below.item.across_mm).abs() <= above.item.half_side_mm
}

// Every pick was one that its sorter could make at the moment that it records.
pub spec fn are_fair(pieces: [Piece], drops: [Drop], setup: Setup, plan: Plan) -> Bool {
  pieces.size <= drops.size and every i in 0..pieces.size {
    if pieces[i].place is :binned(pick) {
      is_in_reach(pick, drops[i], setup, plan)
        and is_uncovered(pieces, drops, plan.speed, i, pick.at_ms)
    }
  }
}

pub spec fn rhythm_of(plan: Plan, sorter: Int) -> Pace? {
  post = try plan.assignment.posts.get(sorter)
  post.rhythm
}

// A minute divided by the sorter's rhythm and rounded up, or 0 if they have none.
pub spec fn beat_ms(plan: Plan, sorter: Int) -> Int {
  if rhythm_of(plan, sorter) is some(rhythm) { (60_000 + rhythm - 1) / rhythm } else { 0 }
}

// Any two picks by one sorter are at least a beat of their rhythm apart.
pub spec fn are_spaced(pieces: [Piece], plan: Plan) -> Bool {
  every i in 0..pieces.size, j in 0..pieces.size {
    if i != j and pieces[i].place is :binned(one) and pieces[j].place is :binned(other) {
      one.sorter != other.sorter or (one.at_ms - other.at_ms).abs() >= beat_ms(plan, one.sorter)
    }
  }
}

// Returns how long a sorter picks nothing after each pick.
pub fn seconds_apart(setup: Setup, rhythm: Pace?) -> Tenths {
  claim if rhythm is some(picks) { result.units * 100 >= (60_000 + picks - 1) / picks }

  picks_per_minute = rhythm else return setup.seconds_per_pick
  Tenths.units(max(Int(600).ceil_div(picks_per_minute), setup.seconds_per_pick.units))
}

// The belt starts empty.
pub fn run(setup: Setup, drops: [Drop], plan: Plan) -> Ending {
  proved require feed.fits_shift(drops, setup)
  claim result.belt.pieces.size == drops.size and is_fed(result.belt.pieces, drops, plan.speed)
  claim is_settled(result.belt.pieces, travel_mm(plan.speed, setup.shift_minutes * 60_000), setup)
  claim are_fair(result.belt.pieces, drops, setup, plan)
  claim are_spaced(result.belt.pieces, plan)

  var belt = Belt(setup.belt.length_cm * 10), lifted = List<Size>()
  var workers = List.filled_by(setup.sorters.size, sorter => Worker(setup, plan, sorter))
  var held_back = List.filled(setup.sorters.size, Set<Size>())
  order_turns(edit workers)
  for glance in 0..setup.shift_minutes * 60_000 / glance_ms + 1 {
    // The belt and the workers stay as the setup describes them.
    invariant belt.length_mm == setup.belt.length_cm * 10
      and every worker in workers { worker.is_posted(setup, plan) }
    invariant if glance == 0 { belt.pieces.is_empty() }
    invariant if glance > 0 {
      is_under_way(belt, drops, setup, plan, (glance - 1) * glance_ms)
    }

    now_ms = glance * glance_ms
    advance(edit belt, setup, drops, plan.speed, now_ms)
    earlier_picks = lifted.size
    for edit worker in workers {
      // A turn moves nobody from their post.
      invariant every other in workers { other.is_posted(setup, plan) }
      invariant is_under_way(belt, drops, setup, plan, now_ms)
      invariant is_in_step(belt.pieces, workers, plan)

      if now_ms < worker.free_at_ms { continue }
      worker.look(belt, lifted, index => drops[index].seen_as(setup.mistake_percent, plan.speed))
      if now_ms < worker.due_at_ms {
        worker.hold_back(belt, edit held_back[worker.sorter])
        continue
      }

      target = worker.choose(belt) else continue
      pick = Pick { sorter: worker.sorter, bin: target.bin, at_ms: now_ms }
      spec before = belt
      belt.pick(target.index, worker.reach, pick)
      proof pick_is_fair(before, belt.pieces, worker, target, pick, drops, setup, plan)
      worker.free_at_ms = now_ms + setup.seconds_per_pick.units * 100
      rhythm = plan.assignment.posts[worker.sorter].rhythm
      worker.due_at_ms = now_ms + seconds_apart(setup, rhythm).units * 100
      lifted.push(target.index)
    }

    if lifted.size > earlier_picks { order_turns(edit workers) }
  }

  Ending { belt, held_back }
}

// Of two sorters who go for one item at once, it falls to the one who has rested longer. That goes
// by their last grab, and not by when a rhythm's wait ended.
fn order_turns(edit workers: List<Worker>) {
  claim every worker in workers { (old workers).has(worker) }
  claim if (old workers).all_distinct(worker => worker.sorter) {
    workers.all_distinct(worker => worker.sorter)
  }

  workers.sort_by(worker => (worker.free_at_ms, worker.station))
}

// Runs the belt until `now_ms`, and feeds it what lands in the meantime.
fn advance(edit belt: Belt, setup: Setup, drops: [Drop], speed: Speed, now_ms: Size) {
  proved require feed.fits_shift(drops, setup) and belt.length_mm == setup.belt.length_cm * 10
  proved require is_fed(belt.pieces, drops, speed)
  proved require every i in 0..belt.pieces.size { drops[i].at_ms <= now_ms }
  claim is_fed(belt.pieces, drops, speed) and is_settled(belt.pieces, belt.run_mm, setup)
  claim has_reached(belt, drops, speed, now_ms) and belt.length_mm == old belt.length_mm
  claim has_same_picks(old belt.pieces, belt.pieces)

  while drops.get(belt.pieces.size) is some(drop) and drop.at_ms <= now_ms {
    belt.run_to(distance_mm(speed, drop.at_ms))
    belt.feed(drop.item)
  }

  belt.run_to(distance_mm(speed, now_ms))
}

// A tenth of a meter a minute is a millimeter in 600 ms.
fn distance_mm(speed: Speed, elapsed_ms: Size) -> Size {
  claim result == travel_mm(speed, elapsed_ms)

  speed.units * elapsed_ms / 600
}

// The worker has their sorter's reach, at that sorter's station, and no bins but that sorter's.
spec fn Worker.is_posted(self, setup: Setup, plan: Plan) -> Bool {
  post = plan.assignment.posts.get(@sorter) else return false
  sorter = setup.sorters.get(@sorter) else return false
  station = setup.belt.stations.get(post.station) else return false
  @reach.along_mm == station.at_cm * 10
    and @reach.across_mm == (if station.side is :left { 0 } else { setup.belt.width_cm * 10 })
    and @reach.radius_mm == sorter.reach_cm * 10
    and every material in 0..@prices.size {
      @prices[material] is none or post.materials.has(material)
    }
}

fn Worker.new(setup: Setup, plan: Plan, sorter: Size) -> Worker {
  claim result.sorter == sorter and result.is_posted(setup, plan)

  post = plan.assignment.posts[sorter]
  station = setup.belt.stations[post.station]
  across_mm = match station.side {
    :left => 0
    :right => setup.belt.width_cm * 10
  }

  radius_mm = setup.sorters[sorter].reach_cm * 10
  prices = List.filled_by(setup.materials.size, material => {
    if post.materials.has(material) { setup.materials[material].bale?.price.units } else { none }
  })

  reach = Reach { along_mm: station.at_cm * 10, across_mm, radius_mm }
  Worker { sorter, station: post.station, reach, prices }
}

// Notes the pieces that have come near or been uncovered, and forgets those that have gone by or
// been taken. `lifted` has every piece that anyone has picked, in the order of the picks.
fn Worker.look(edit self, belt: Belt, lifted: [Size], seen_as: fn(Size) -> Size) {
  near_mm = @reach.along_mm - @reach.radius_mm
  far_mm = @reach.along_mm + @reach.radius_mm
  for above in lifted[@lifts_seen..] {
    center_mm = belt.along_mm(above)
    if center_mm > far_mm or center_mm + belt.pieces[above].item.half_side_mm < near_mm { continue }
    for index in belt.beneath(above) {
      if index < @noticed { @notice(belt, index, seen_as(index)) }
    }
  }

  @lifts_seen = lifted.size
  while @noticed < belt.pieces.size and belt.along_mm(@noticed) >= near_mm {
    @notice(belt, @noticed, seen_as(@noticed))
    @noticed += 1
  }

  @targets.retain(target => {
    belt.pieces[target.index].place is :on_belt and belt.along_mm(target.index) <= far_mm
  })
}

// A slow belt buries thousands of pieces, so those are left out until something is lifted off them.
fn Worker.notice(edit self, belt: Belt, index: Size, bin: Size) {
  price = @prices[bin] else return
  piece = belt.pieces[index]
  passes_in_reach = @reach.includes(@reach.along_mm, piece.item.across_mm)
  if piece.place is :on_belt and passes_in_reach and not belt.is_covered(index) {
    if @targets.any(target => target.index == index) { return }
    @targets.push(Target { index, bin, worth: price * piece.item.grams })
  }
}

// Adds every target that could be picked now to `held_back`. Like `choose`, it forgets those that
// have been covered since they were noticed.
fn Worker.hold_back(edit self, belt: Belt, edit held_back: Set<Size>) {
  for position in reverse 0..@targets.size {
    target = @targets[position]
    if target.was_held_back or not @can_reach(belt, target) { continue }
    if belt.can_pick(target.index, @reach) {
      held_back.add(target.index)
      @targets[position].was_held_back = true
    } else {
      _ = @targets.swap_remove(position)
    }
  }
}

// Returns the most valuable target that can be picked now, and forgets any better ones that have
// been covered since they were noticed.
fn Worker.choose(edit self, belt: Belt) -> Target? {
  claim if result is some(target) {
    @targets.has(target) and target.index < belt.pieces.size and belt.can_pick(target.index, @reach)
  }

  loop {
    best = try @find_best(belt)
    if belt.can_pick(@targets[best].index, @reach) { return @targets[best] }
    _ = @targets.swap_remove(best)
  }
}

// Of two targets in reach that are worth the same, the better is the one that's further along.
fn Worker.find_best(self, belt: Belt) -> Size? {
  var best: Size? = none
  for position, target in @targets {
    if best is some(leader) and @targets[leader].rank() >= target.rank() { continue }
    if @can_reach(belt, target) { best = position }
  }

  best
}

fn Worker.can_reach(self, belt: Belt, target: Target) -> Bool {
  @reach.includes(belt.along_mm(target.index), belt.pieces[target.index].item.across_mm)
}

fn Target.rank(self) -> (Int, Int) { (@worth, -@index) }
