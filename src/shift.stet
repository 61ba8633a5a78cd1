// Runs the belt for one shift, while each sorter chooses what to grab.
import ./assignment { Assignment, Post }
import ./belt { Belt, Pick, Piece, Reach }
import ./feed { Drop }
import ./setup { Setup, Speed }

// Sorters look at the belt ten times a second.
const glance_ms = 100

pub data Plan { speed: Speed, assignment: Assignment }

// A piece that a sorter believes to be one of theirs.
data Target { index: Size, bin: Size, worth: Int }

type Worker {
  sorter: Size,
  reach: Reach,
  prices: List<Int?>,          // by material, and none for those that this sorter leaves
  targets: List<Target> = [],  // those in front of them, with the furthest along first
  noticed: Size = 0,           // how many pieces they've looked over
  free_at_ms: Int = 0,
}

// How far the belt has run after `elapsed_ms`. A Speed's unit is 100 mm a minute.
pub spec fn travel_mm(speed: Speed, elapsed_ms: Int) -> Int {
  speed.units * 100 * elapsed_ms / 60_000
}

// The pieces are the first of the drops, each once, and each lies where the belt was as it landed.
pub spec fn is_fed(pieces: [Piece], drops: [Drop], speed: Speed) -> Bool {
  pieces.size <= drops.size and every i in 0..pieces.size {
    pieces[i].item == drops[i].item and pieces[i].mark_mm == travel_mm(speed, drops[i].at_ms)
  }
}

// What nobody picked is in the rejects if it has gone over the end, and otherwise on the belt.
pub spec fn is_settled(pieces: [Piece], run_mm: Int, setup: Setup) -> Bool {
  every piece in pieces {
    piece.place is :binned(_)
      or (piece.place is :rejects(_)) == (run_mm - piece.mark_mm > setup.belt.length_cm * 10)
  }
}

// Returns the belt as it stands when the shift ends. It starts empty.
pub fn run(setup: Setup, drops: [Drop], plan: Plan) -> Belt {
  proved require feed.fits_shift(drops, setup)
  claim result.pieces.size == drops.size and is_fed(result.pieces, drops, plan.speed)
  claim is_settled(result.pieces, travel_mm(plan.speed, setup.shift_minutes * 60_000), setup)

  var belt = Belt(setup.belt.length_cm * 10)
  var workers = List.filled_by(
    setup.sorters.size,
    sorter => Worker(setup, sorter, plan.assignment.posts[sorter]),
  )
  for glance in 0..setup.shift_minutes * 60_000 / glance_ms + 1 {
    invariant belt.length_mm == setup.belt.length_cm * 10
    invariant is_fed(belt.pieces, drops, plan.speed) and is_settled(belt.pieces, belt.run_mm, setup)
    invariant if glance > 0 {
      has_reached(belt, drops, plan.speed, (glance - 1) * glance_ms)
    }

    now_ms = glance * glance_ms
    advance(edit belt, setup, drops, plan.speed, now_ms)
    for edit worker in workers {
      invariant belt.length_mm == setup.belt.length_cm * 10
      invariant is_fed(belt.pieces, drops, plan.speed)
        and is_settled(belt.pieces, belt.run_mm, setup)
      invariant has_reached(belt, drops, plan.speed, now_ms)

      if now_ms < worker.free_at_ms { continue }
      worker.look(belt, index => drops[index].seen_as(setup.mistake_percent, plan.speed))
      if worker.grab(edit belt, now_ms) {
        worker.free_at_ms = now_ms + setup.seconds_per_pick.units * 100
      }
    }
  }

  belt
}

// The belt has run until `now_ms`, and nothing that's due is still waiting.
spec fn has_reached(belt: Belt, drops: [Drop], speed: Speed, now_ms: Int) -> Bool {
  belt.run_mm == travel_mm(speed, now_ms)
    and every i in belt.pieces.size..drops.size { drops[i].at_ms > now_ms }
}

// Runs the belt until `now_ms`, and feeds it what lands in the meantime.
fn advance(edit belt: Belt, setup: Setup, drops: [Drop], speed: Speed, now_ms: Size) {
  proved require feed.fits_shift(drops, setup) and belt.length_mm == setup.belt.length_cm * 10
  proved require is_fed(belt.pieces, drops, speed)
  claim is_fed(belt.pieces, drops, speed) and is_settled(belt.pieces, belt.run_mm, setup)
  claim has_reached(belt, drops, speed, now_ms) and belt.length_mm == old belt.length_mm

  while drops.get(belt.pieces.size) is some(drop) and drop.at_ms <= now_ms {
    invariant is_fed(belt.pieces, drops, speed) and belt.length_mm == old belt.length_mm

    belt.run_to(distance_mm(speed, drop.at_ms))
    belt.feed(drop.item)
  }

  belt.run_to(distance_mm(speed, now_ms))
}

// A tenth of a meter a minute is a millimeter in 600 ms.
fn distance_mm(speed: Speed, elapsed_ms: Size) -> Size {
  claim result == travel_mm(speed, elapsed_ms)

  speed.units * elapsed_ms / 600
}

fn Worker.new(setup: Setup, sorter: Size, post: Post) -> Worker {
  station = setup.belt.stations[post.station]
  across_mm = match station.side {
    :left => 0
    :right => setup.belt.width_cm * 10
  }

  radius_mm = setup.sorters[sorter].reach_cm * 10
  prices = List.filled_by(setup.materials.size, material => {
    if post.materials.has(material) { setup.materials[material].bale?.price.units } else { none }
  })

  Worker { sorter, reach: Reach { along_mm: station.at_cm * 10, across_mm, radius_mm }, prices }
}

// Notes the pieces that have come near, and forgets those that have gone by or been taken.
fn Worker.look(edit self, belt: Belt, seen_as: fn(Size) -> Size) {
  near_mm = @reach.along_mm - @reach.radius_mm
  far_mm = @reach.along_mm + @reach.radius_mm
  while @noticed < belt.pieces.size and belt.along_mm(@noticed) >= near_mm {
    bin = seen_as(@noticed)
    if @prices[bin] is some(price) {
      @targets.push(Target {
        index: @noticed,
        bin,
        worth: price * belt.pieces[@noticed].item.grams,
      })
    }

    @noticed += 1
  }

  @targets.retain(target => {
    belt.pieces[target.index].place is :on_belt and belt.along_mm(target.index) <= far_mm
  })
}

// Returns the most valuable target that can be picked now. Of two that are worth the same, it's the
// one that's further along.
fn Worker.choose(self, belt: Belt) -> Target? {
  claim if result is some(target) {
    target.index < belt.pieces.size and belt.can_pick(target.index, @reach)
  }

  var best: Target? = none
  for target in @targets {
    if best is some(chosen) and chosen.worth >= target.worth { continue }
    if belt.can_pick(target.index, @reach) { best = target }
  }

  best
}

// Returns false if there was nothing to grab.
fn Worker.grab(self, edit belt: Belt, now_ms: Size) -> Bool {
  target = @choose(belt) else return false
  belt.pick(target.index, @reach, Pick { sorter: @sorter, bin: target.bin, at_ms: now_ms })
  true
}
