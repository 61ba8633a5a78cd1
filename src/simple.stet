// A simple plan gives each sorter a station and just one material. A small crew has few enough of
// them to try them all, when the search finds nothing that keeps the pace.
import ./assignment { Assignment, Post }
import ./feed { Drop }
import ./progress { Progress }
import ./setup { Setup, Speed }
import ./shift { Plan }
import ./trial { Days, Trial, keeps_pace }

// Returns every simple assignment, or an empty list if there are more than `limit`.
pub fn assignments(setup: Setup, limit: Size) -> List<Assignment> {
  claim every listed in result { listed.is_agreed(setup) }

  if not are_at_most(limit, setup) { return [] }
  placings(setup, setup.sorters.size).map(posts => Assignment { posts })
}

// Of the assignments that keep the pace at this speed, returns the one that earns the most on the
// first day. A tie goes to the earlier.
pub fn best_paid(
  setup: Setup,
  days: Days,
  drops: [Drop],
  speed: Speed,
  candidates: [Assignment],
) -> Trial? {
  proved require feed.is_drawn(drops, setup, days.seed)
  claim if result is some(found) {
    keeps_pace(found)
      and trial.is_true_to_days(found, setup, days)
      and found.outcome.plan.speed == speed
      and candidates.has(found.outcome.plan.assignment)
  }

  var best: Trial? = none
  for candidate in candidates {
    Progress.count_plan()
    var tried = trial.run_first_day(setup, days, drops, Plan { speed, assignment: candidate })
    if best is some(leader) and leader.income() >= tried.income() { continue }
    tried.run_until_over(setup)
    if tried.is_within_pace() { best = tried }
  }

  best
}

// The count stops just past the limit, since a large crew's wouldn't fit in an Int.
fn are_at_most(limit: Size, setup: Setup) -> Bool {
  materials = setup.saleable().size
  var count = 1
  for sorter in 0..setup.sorters.size {
    count = min(count * (setup.belt.stations.size - sorter) * materials, limit + 1)
  }

  count <= limit
}

// Returns every way to give the first `count` sorters a simple post each.
fn placings(setup: Setup, count: Size) -> List<List<Post>> {
  claim every posts in result {
    posts.size == count and every sorter, post in posts { post.suits(sorter, setup) }
  }

  if count == 0 { return [[]] }
  choices = posts_for(count - 1, setup)
  placings(setup, count - 1).flat_map(earlier => {
    free = choices.filter(post => earlier.all(other => other.station != post.station))
    free.map(post => earlier + [post])
  })
}

// Whoever accepts a rhythm gets their own pace as one.
fn posts_for(sorter: Size, setup: Setup) -> List<Post> {
  claim every post in result { post.suits(sorter, setup) }

  rhythm = if setup.sorters[sorter].accepts_rhythm { some(setup.pace_of(sorter)) } else { none }
  var posts = List<Post>()
  for station in 0..setup.belt.stations.size {
    for material in setup.saleable() { posts.push(Post { station, materials: [material], rhythm }) }
  }

  posts
}
