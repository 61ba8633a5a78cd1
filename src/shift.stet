// Runs the belt for one shift, while each sorter chooses what to grab.
import ./assignment { Assignment, Post }
import ./belt { Belt, Pick, Reach }
import ./feed { Drop }
import ./setup { Setup, Speed }

// Sorters look at the belt ten times a second.
const glance_ms = 100

pub data Plan { speed: Speed, assignment: Assignment }

// A piece that a sorter believes to be one of theirs.
data Target { index: Size, bin: Size, worth: Int }

type Worker {
  sorter: Size,
  reach: Reach,
  prices: List<Int?>,          // by material, and none for those that this sorter leaves
  targets: List<Target> = [],  // those in front of them, with the furthest along first
  noticed: Size = 0,           // how many pieces they've looked over
  free_at_ms: Int = 0,
}

// Returns the belt as it stands when the shift ends. It starts empty.
pub fn run(setup: Setup, drops: [Drop], plan: Plan) -> Belt {
  var belt = Belt(setup.belt.length_cm * 10)
  var workers = List.filled_by(
    setup.sorters.size,
    sorter => Worker(setup, sorter, plan.assignment.posts[sorter]),
  )
  for now_ms in 0..=setup.shift_minutes * 60_000 by glance_ms {
    for drop in drops[belt.pieces.size..] {
      if drop.at_ms > now_ms { break }
      belt.run_to(distance_mm(plan.speed, drop.at_ms))
      belt.feed(drop.item)
    }

    belt.run_to(distance_mm(plan.speed, now_ms))
    for edit worker in workers {
      if now_ms < worker.free_at_ms { continue }
      worker.look(belt, index => drops[index].seen_as(setup.mistake_percent, plan.speed))
      if worker.grab(edit belt, now_ms) {
        worker.free_at_ms = now_ms + setup.seconds_per_pick.units * 100
      }
    }
  }

  belt
}

// A tenth of a meter a minute is a millimeter in 600 ms.
fn distance_mm(speed: Speed, elapsed_ms: Size) -> Size { speed.units * elapsed_ms / 600 }

fn Worker.new(setup: Setup, sorter: Size, post: Post) -> Worker {
  station = setup.belt.stations[post.station]
  across_mm = match station.side {
    :left => 0
    :right => setup.belt.width_cm * 10
  }

  radius_mm = setup.sorters[sorter].reach_cm * 10
  prices = List.filled_by(setup.materials.size, material => {
    if post.materials.has(material) { setup.materials[material].bale?.price.units } else { none }
  })

  Worker { sorter, reach: Reach { along_mm: station.at_cm * 10, across_mm, radius_mm }, prices }
}

// Notes the pieces that have come near, and forgets those that have gone by or been taken.
fn Worker.look(edit self, belt: Belt, seen_as: fn(Size) -> Size) {
  near_mm = @reach.along_mm - @reach.radius_mm
  far_mm = @reach.along_mm + @reach.radius_mm
  while @noticed < belt.pieces.size and belt.along_mm(@noticed) >= near_mm {
    bin = seen_as(@noticed)
    if @prices[bin] is some(price) {
      @targets.push(Target {
        index: @noticed,
        bin,
        worth: price * belt.pieces[@noticed].item.grams,
      })
    }

    @noticed += 1
  }

  @targets.retain(target => {
    belt.pieces[target.index].place is :on_belt and belt.along_mm(target.index) <= far_mm
  })
}

// Returns the most valuable target that can be picked now. Of two that are worth the same, it's the
// one that's further along.
fn Worker.choose(self, belt: Belt) -> Target? {
  claim if result is some(target) {
    target.index < belt.pieces.size and belt.can_pick(target.index, @reach)
  }

  var best: Target? = none
  for target in @targets {
    if best is some(chosen) and chosen.worth >= target.worth { continue }
    if belt.can_pick(target.index, @reach) { best = target }
  }

  best
}

// Returns false if there was nothing to grab.
fn Worker.grab(self, edit belt: Belt, now_ms: Size) -> Bool {
  target = @choose(belt) else return false
  belt.pick(target.index, @reach, Pick { sorter: @sorter, bin: target.bin, at_ms: now_ms })
  true
}
