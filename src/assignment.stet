// Who stands at which station, which materials they pick there, and at what rhythm.
import unicode
import ./setup { Invalid, Name, Pace, Roster, RosterLine, Setup }

// The station and the materials are positions in the setup's lists.
pub data Post { station: Size, materials: List<Size>, rhythm: Pace? = none }

// There's a post for each sorter, in the setup's order.
pub data Assignment { posts: List<Post> }

table Fault      | message: Str {
  shared_station | "shares a station"
  idle           | "picks nothing"
  too_few_bins   | "picks more materials than the station has bins"
  repeated       | "picks the same material twice"
  unsold         | "picks a material that has no bale"
}

fn Assignment.fault_of(self, sorter: Size, setup: Setup) -> Fault? {
  post = @posts[sorter]
  if @posts.count(other => other.station == post.station) > 1 { return :shared_station }
  if post.materials.is_empty() { return :idle }
  if post.materials.size > setup.belt.stations[post.station].bins { return :too_few_bins }
  if Set.of(post.materials).size < post.materials.size { return :repeated }
  if post.materials.any(material => setup.materials[material].bale is none) { return :unsold }
  none
}

pub fn Assignment.is_workable(self, setup: Setup) -> Bool {
  every sorter in 0..@posts.size { @fault_of(sorter, setup) is none }
}

// Only those who accept a rhythm have one, and none is above the pace that its sorter chose.
pub spec fn Assignment.is_agreed(self, setup: Setup) -> Bool {
  @posts.size == setup.sorters.size and every sorter, post in @posts { post.suits(sorter, setup) }
}

pub spec fn Post.suits(self, index: Int, setup: Setup) -> Bool {
  sorter = setup.sorters.get(index) else return false
  rhythm = @rhythm else return true
  sorter.accepts_rhythm and rhythm <= (sorter.picks_per_minute else setup.picks_per_minute)
}

pub fn Assignment.is_steady(self) -> Bool {
  claim result == every post in @posts { post.rhythm is not none }

  @posts.all(post => post.rhythm is not none)
}

// Everyone who accepts a rhythm, and has none, gets their own pace as one.
pub fn Assignment.with_rhythms(self, setup: Setup) -> Assignment {
  claim if @is_agreed(setup) { result.is_agreed(setup) }
  claim if setup.is_all_willing() { result.is_steady() }

  var posts = @posts
  for sorter, edit post in posts {
    if post.rhythm is none { post.rhythm = setup.default_rhythm(sorter) }
  }

  Assignment { posts }
}

// Returns its position among the file's assignments.
pub fn find_roster_index(setup: Setup, name: Str) -> Size {
  find_name("assignment", setup.assignments.map(roster => roster.name), name)
}

// Returns the first of new, new2, new3… that isn't the name of one of the file's assignments.
pub fn unused_name(setup: Setup) -> Text {
  taken = Set.of(setup.assignments.map(roster => unicode.name_key(roster.name)))
  var name = "new", number = 1
  while taken.has(name) {
    number += 1
    name = "new{number}"
  }

  name
}

// Looks up a roster's names, and fails if the members couldn't work that way.
pub fn from_roster(roster: Roster, setup: Setup) -> Assignment {
  claim if succeeds { result.is_agreed(setup) }

  resolve(roster, setup) catch e {
    fail Invalid { message: "assignment {roster.name}: {e.message}" }
  }
}

// Returns the sorters' positions, in the order of their stations.
pub fn Assignment.sorters_by_station(self) -> List<Size> {
  List.filled_by(@posts.size, sorter => Size(sorter)).sorted_by(sorter => @posts[sorter].station)
}

// Returns the assignment by names, in the order of the stations.
pub fn Assignment.roster_lines(self, setup: Setup) -> List<RosterLine> {
  @sorters_by_station().map(sorter => RosterLine {
    station: @posts[sorter].station + 1,
    sorter: setup.sorters[sorter].name,
    picks: @posts[sorter].materials.map(material => setup.materials[material].name),
    rhythm: @posts[sorter].rhythm,
  })
}

fn resolve(roster: Roster, setup: Setup) -> Assignment {
  claim if succeeds { result.is_agreed(setup) }

  sorter_names = setup.sorters.map(sorter => sorter.name)
  material_names = setup.materials.map(material => material.name)
  var by_sorter = Map<Size, Post>()
  for line in roster.posts {
    invariant every known, post in by_sorter { post.suits(known, setup) }

    sorter = find_name("sorter", sorter_names, line.sorter)
    if by_sorter.has(sorter) { fail Invalid { message: "{line.sorter} has two stations" } }
    if not (1 <= line.station <= setup.belt.stations.size) {
      fail Invalid { message: "there's no station {line.station}" }
    }

    materials = line.picks.map(name => find_name("material", material_names, name))
    rhythm = line.rhythm.map(asked => check_rhythm(asked, sorter, setup))
    by_sorter[sorter] = Post { station: line.station - 1, materials: materials.sorted(), rhythm }
  }

  var assignment = Assignment { posts: [] }
  for sorter, name in sorter_names {
    invariant assignment.posts.size == sorter
    invariant every known, post in assignment.posts { post.suits(known, setup) }

    assignment.posts.push(by_sorter.get(sorter)
      else fail Invalid { message: "{name} has no station" })
  }

  for sorter, name in sorter_names {
    if assignment.fault_of(sorter, setup) is some(fault) {
      fail Invalid { message: "{name} {fault.message}" }
    }
  }

  assignment
}

fn check_rhythm(rhythm: Int, sorter: Size, setup: Setup) -> Pace {
  name = setup.sorters[sorter].name
  if not setup.sorters[sorter].accepts_rhythm {
    fail Invalid { message: "{name} has a rhythm, but their accepts_rhythm isn't true" }
  }

  pace = setup.pace_of(sorter)
  if not (1 <= rhythm <= pace) {
    fail Invalid { message: "{name}'s rhythm must be from 1 to their pace of {pace}" }
  }

  rhythm
}

fn find_name(what: Str, names: [Name], wanted: Str) -> Size {
  names.find_where(name => unicode.name_key(name) == unicode.name_key(wanted))
    else fail Invalid { message: "there's no {what} named {wanted}" }
}
