// A simple plan gives each sorter a station and just one material. A small crew has few enough of
// them to try them all, when the search finds nothing that keeps the pace.
import cores
import ./assignment { Assignment, Post }
import ./progress { Progress }
import ./setup { Setup, Speed }
import ./shift { Plan }
import ./trial { Days, Simulator, Trial, keeps_pace }

// Returns the best-paid simple plan at each speed where any keeps the pace. If there are more than
// `limit` simple plans, it tries none.
pub fn try_all(simulator: Simulator, limit: Size) -> List<Trial> {
  claim trial.are_sound(result, simulator)
  claim trial.any_keeps_pace(result) or none_will_do(simulator.setup, simulator.days, limit)

  candidates = assignments(simulator.setup, limit)
  if candidates.is_empty() { return [] }
  speeds = simulator.setup.belt.speeds
  Progress.begin(:simple_plans, speeds.size * candidates.size)
  by_speed = cores.map(speeds, speed => best_paid(simulator, speed, candidates))
  by_speed.filter_map(found => found)
}

// There are more simple plans than `limit`, or each exceeds the pace at every speed.
pub spec fn none_will_do(setup: Setup, days: Days, limit: Int) -> Bool {
  ways(setup, setup.sorters.size) > limit or every speed in setup.belt.speeds, way: Assignment {
    if way.posts.size == setup.sorters.size and are_simple(way.posts, setup) {
      is_over(way, speed, setup, days)
    }
  }
}

// Each of these posts is at a station of its own, and picks one saleable material.
spec fn are_simple(posts: [Post], setup: Setup) -> Bool {
  (every sorter, post in posts { is_simple(post, sorter, setup) })
    and every later in 0..posts.size, earlier in 0..later {
      posts[earlier].station != posts[later].station
    }
}

spec fn is_simple(post: Post, index: Int, setup: Setup) -> Bool {
  sorter = setup.sorters.get(index) else return false
  [picked] = post.materials else return false
  material = setup.materials.get(picked) else return false
  post.station < setup.belt.stations.size
    and material.is_saleable()
    and if sorter.accepts_rhythm {
      post.rhythm == (sorter.picks_per_minute else setup.picks_per_minute)
    } else {
      post.rhythm is none
    }
}

// The number of ways to give that many sorters a simple post each.
spec fn ways(setup: Setup, sorters: Int) -> Int {
  claim result >= 0

  if sorters <= 0 { return 1 }
  free_stations = max(setup.belt.stations.size - (sorters - 1), 0)
  ways(setup, sorters - 1) * free_stations
    * setup.materials.count(material => material.is_saleable())
}

// With each of the assignments, someone exceeds their pace on one of the days.
spec fn are_all_over(candidates: [Assignment], speed: Speed, setup: Setup, days: Days) -> Bool {
  every candidate in candidates { is_over(candidate, speed, setup, days) }
}

spec fn is_over(candidate: Assignment, speed: Speed, setup: Setup, days: Days) -> Bool {
  opaque
  trial.is_ever_over(Plan { speed, assignment: candidate }, setup, days)
}

// Returns every simple assignment, or an empty list if there are more than `limit`.
fn assignments(setup: Setup, limit: Size) -> List<Assignment> {
  claim every listed in result { listed.is_agreed(setup) }
  claim if ways(setup, setup.sorters.size) <= limit {
    every wanted: Assignment {
      if wanted.posts.size == setup.sorters.size and are_simple(wanted.posts, setup) {
        result.has(wanted)
      }
    }
  }

  if not are_at_most(limit, setup) { return [] }
  placings(setup, setup.sorters.size).map(posts => Assignment { posts })
}

// Of the assignments that keep the pace at this speed, returns the one that earns the most on the
// first day. A tie goes to the earlier.
fn best_paid(simulator: Simulator, speed: Speed, candidates: [Assignment]) -> Trial? {
  claim if result is some(found) {
    keeps_pace(found)
      and trial.is_true_to_days(found, simulator.setup, simulator.days)
      and found.outcome.plan.speed == speed
      and candidates.has(found.outcome.plan.assignment)
  }

  claim if result is none {
    are_all_over(candidates, speed, simulator.setup, simulator.days)
  }

  var best: Trial? = none
  for done, candidate in candidates {
    // Until one keeps the pace, none is skipped, so each has been seen to exceed it.
    invariant if best is none {
      are_all_over(candidates[..done], speed, simulator.setup, simulator.days)
    }

    Progress.count_plan()
    var tried = simulator.run_first_day(Plan { speed, assignment: candidate })
    if best is some(leader) and leader.first_day_income() >= tried.first_day_income() { continue }
    tried.run_until_over(simulator.setup)
    if tried.is_known_to_keep_pace() { best = tried }
  }

  best
}

// The count stops just past the limit, since a large crew's wouldn't fit in an Int.
fn are_at_most(limit: Size, setup: Setup) -> Bool {
  claim result == (ways(setup, setup.sorters.size) <= limit)

  materials = setup.saleable().size
  var count = 1
  for sorter in 0..setup.sorters.size {
    invariant count == min(ways(setup, sorter), limit + 1)

    free_stations = Size(setup.belt.stations.size - sorter)
    count = min(count * free_stations * materials, limit + 1)
  }

  count <= limit
}

// Returns every way to give the first `count` sorters a simple post each.
fn placings(setup: Setup, count: Size) -> List<List<Post>> {
  claim every posts in result {
    posts.size == count and every sorter, post in posts { post.suits(sorter, setup) }
  }

  claim every posts: List<Post> {
    if posts.size == count and are_simple(posts, setup) { result.has(posts) }
  }

  if count == 0 { return [[]] }
  choices = posts_for(count - 1, setup)
  shorter = placings(setup, count - 1)
  longer = shorter.flat_map(earlier => extensions(earlier, choices))
  prove every posts: List<Post> {
    if posts.size == count and are_simple(posts, setup) { longer.has(posts) }
  } by {
    prove are_simple(posts[..count - 1], setup)
    prove shorter.has(posts[..count - 1])
    prove choices.has(posts[count - 1])
    prove posts == posts[..count - 1] + [posts[count - 1]]
  }

  longer
}

// Returns `earlier` followed by each of the choices whose station is free.
fn extensions(earlier: List<Post>, choices: [Post]) -> List<List<Post>> {
  claim every post in choices {
    if (every other in earlier { other.station != post.station }) { result.has(earlier + [post]) }
  }

  free = choices.filter(post => earlier.all(other => other.station != post.station))
  free.map(post => earlier + [post])
}

// Returns every simple post that the sorter could have.
fn posts_for(sorter: Size, setup: Setup) -> List<Post> {
  claim every post in result { post.suits(sorter, setup) }
  claim every post: Post {
    if is_simple(post, sorter, setup) { result.has(post) }
  }

  rhythm = setup.default_rhythm(sorter)
  materials = setup.saleable()
  by_station = List.filled_by(setup.belt.stations.size, station => {
    materials.map(material => Post { station, materials: [material], rhythm })
  })

  prove every post: Post {
    if is_simple(post, sorter, setup) { by_station[post.station].has(post) }
  }

  by_station.flat_map(posts => posts)
}
