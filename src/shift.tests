import ./assignment { Post }
import ./belt { Item, Place }
import ./setup { Side, Station, example, parse }

// These make a small, crowded world, where reaches overlap and items pile up.
type Sold = Int where 0 <= it <= 2
type Small = Int where 1 <= it <= 10
type Rhythm = Int where 1 <= it <= 90

data Sample {
  gap: Small,
  material: Sold,
  lookalike: Sold,
  weight: Small,
  across: Small,
  size: Small,
  clarity: Small,
}

data Person {
  at: Small,
  side: Side,
  reach: Small,
  first: Sold,
  second: Sold,
  rhythm: Rhythm? = none,
}

// The rest of what a shift reads from the setup.
data Shed {
  width: Small = 4,
  tail: Small = 1,
  hand: Small = 5,
  mistakes: Small = 2,
  prices: [Small; 3] = [2, 1, 10],
}

fn small_setup(people: [Person], shed: Shed = Shed {}) -> Setup {
  var small = Setup {
    ..parse(example),
    shift_minutes: 1,
    seconds_per_pick: setup.Tenths.units(shed.hand * 2),
    mistake_percent: setup.Percent.units((shed.mistakes - 1) * 1000),
  }

  small.belt.length_cm = 180 + shed.tail * 20
  small.belt.width_cm = shed.width * 20
  small.belt.stations = people.map(person => Station { at_cm: person.at * 20, side: person.side })
  small.sorters = people.map(person => setup.Sorter { name: "x", reach_cm: person.reach * 10 })
  for material, price in shed.prices {
    small.materials[material].bale = setup.Terms {
      kg: 1,
      price: setup.Reais.units(price * 32),
      limit_percent: 5,
      lower_price: 0,
    }
  }

  small
}

fn plan_for(people: [Person], speed: Speed) -> Plan {
  posts = List.filled_by(people.size, sorter => Post {
    // so that a sorter's number can't pass for their station's
    station: (sorter + 1) % people.size,
    materials: [people[sorter].first, people[sorter].second],
    rhythm: people[sorter].rhythm,
  })

  Plan { speed, assignment: Assignment { posts } }
}

fn drops_for(samples: [Sample], world: Setup) -> List<Drop> {
  var drops = List<Drop>(), at_ms = 0
  for sample in samples {
    at_ms = min(at_ms + (sample.gap - 1) * 130, 59_999)
    item = Item {
      material: sample.material,
      grams: sample.weight,
      across_mm: sample.across * world.belt.width_cm,
      half_side_mm: sample.size * 25,
    }

    clarity = (sample.clarity - 1) * 100_000
    drops.push(Drop { at_ms, item, lookalike: sample.lookalike, clarity })
  }

  drops
}

data Modeled { places: List<Place>, held_back: List<Set<Size>> }

// The same shift, done slowly and plainly: at each glance, everyone considers every item.
fn plain_shift(world: Setup, drops: [Drop], plan: Plan) -> Modeled {
  marks = drops.map(drop => drop.at_ms * plan.speed.units * 100 / 60_000)
  mistakes_per_million = world.mistake_percent.units * 100 * plan.speed.units / 100
  var places = List<Place>(), last_pick = List.filled(world.sorters.size, -60_000)
  var held_back = List.filled(world.sorters.size, Set<Size>())
  for tenth in 0..=world.shift_minutes * 600 {
    now = tenth * 100
    run_mm = now * plan.speed.units * 100 / 60_000
    places.grow_to(drops.count(drop => drop.at_ms <= now), :on_belt)
    for i in 0..places.size {
      if places[i] is :on_belt and run_mm - marks[i] > world.belt.length_cm * 10 {
        places[i] = :rejects(is_under(drops, marks, places, i))
      }
    }

    posts = plan.assignment.posts
    turns = List.filled_by(posts.size, sorter => (last_pick[sorter], posts[sorter].station, sorter))
    for (_, _, sorter) in turns.sorted() {
      post = posts[sorter]
      if (now - last_pick[sorter]) / 100 < world.seconds_per_pick.units { continue }
      station = world.belt.stations[post.station]
      var choices = List<(Int, Int, Int)>()
      for i, place in places {
        item = drops[i].item
        seen = if drops[i].clarity < mistakes_per_million {
          drops[i].lookalike
        } else {
          item.material
        }

        x = run_mm - marks[i] - station.at_cm * 10
        y = item.across_mm - (if station.side is :left { 0 } else { world.belt.width_cm * 10 })
        if place is :on_belt
            and post.materials.has(seen)
            and x * x + y * y <= (world.sorters[sorter].reach_cm * 10).pow(2)
            and not is_under(drops, marks, places, i) {
          terms = world.materials[seen].bale else panic("only what's sold is assigned")
          choices.push((-terms.price.units * item.grams, i, seen))
        }
      }

      if post.rhythm is some(rhythm) and (now - last_pick[sorter]) * rhythm < 60_000 {
        for (_, left, _) in choices { held_back[sorter].add(left) }
        continue
      }

      (_, chosen, bin) = choices.min() else continue
      places[chosen] = :binned(Pick { sorter, bin, at_ms: now })
      last_pick[sorter] = now
    }
  }

  Modeled { places, held_back }
}

fn Ending.modeled(self) -> Modeled {
  Modeled { places: @belt.pieces.map(piece => piece.place), held_back: @held_back }
}

fn is_under(drops: [Drop], marks: [Int], places: [Place], i: Int) -> Bool {
  for j in i + 1..places.size {
    half = drops[j].item.half_side_mm
    aside = drops[j].item.across_mm - drops[i].item.across_mm
    if places[j] is :on_belt and marks[j] - marks[i] <= half and -half <= aside <= half {
      return true
    }
  }

  false
}

test "a shift matches a plain model" (
  samples: List<Sample>,
  people: [Person; 3],
  shed: Shed,
  pace: Small,
) {
  world = small_setup(people, shed)
  drops = drops_for(samples, world)
  plan = plan_for(people, setup.Tenths.units(pace * pace * 7))
  ended = run(world, drops, plan)
  expect ended.belt.pieces.map(piece => piece.item) == drops.map(drop => drop.item)
  expect ended.modeled() == plain_shift(world, drops, plan)
}

test "a busy minute matches the plain model" {
  rhythms: [Rhythm?; 2] = each([none, none], [13, none], [7, 45])
  people = [
    Person { at: 3, side: :left, reach: 6, first: 0, second: 2, rhythm: rhythms[0] },
    Person { at: 5, side: :right, reach: 7, first: 1, second: 2, rhythm: rhythms[1] },
  ]
  (seed, shed) =
    each((1, Shed {}), (2, Shed {}), (3, Shed { width: 6, tail: 4, hand: 8, mistakes: 4 }))
  world = small_setup(people, shed)
  drops = feed.draw(world, seed)
  plan = plan_for(people, each(1.2, 3, 12.5, 60))
  expect run(world, drops, plan).modeled() == plain_shift(world, drops, plan)
}

test "sorters who face each other under a falling pile match the plain model" (
  seed: Int,
  shed: Shed,
) {
  person = Person { at: 1, side: :left, reach: 6, first: 0, second: 2, rhythm: 11 }
  people = [person, Person { ..person, side: :right, rhythm: 24 }]
  var world = small_setup(people, shed)
  world.belt.feed_kg_per_hour = 250
  drops = feed.draw(world, seed)
  plan = plan_for(people, 1.5)
  expect run(world, drops, plan).modeled() == plain_shift(world, drops, plan)
}

test "with time for just one grab, a sorter takes the bottle and lets the paper go" {
  people = [Person { at: 5, side: :left, reach: 5, first: 1, second: 2 }]
  paper = Sample { gap: 1, material: 1, lookalike: 0, weight: 10, across: 2, size: 1, clarity: 10 }

  world = small_setup(people)
  drops = drops_for([paper, Sample { ..paper, material: 2, across: 1 }], world)
  ended = run(world, drops, plan_for(people, 60))
  expect ended.belt.pieces.map(piece => piece.place)
    == [:rejects(false), :binned(Pick { sorter: 0, bin: 2, at_ms: 600 })]
}

// Returns the moment of each pick, when one sorter stands at 1 m and the belt runs at 6 m/min.
fn pick_times(world: Setup, across_mm: [Int], rhythm: Pace? = none) -> List<Int> {
  drops = across_mm.map(across => Drop {
    at_ms: 0,
    item: Item { material: 0, grams: 1, across_mm: across, half_side_mm: 0 },
    lookalike: 0,
    clarity: 0,
  })

  post = Post { station: 0, materials: [0], rhythm }
  plan = Plan { speed: 6, assignment: Assignment { posts: [post] } }
  run(world, drops, plan).belt.pieces
    .filter_map(piece => if piece.place is :binned(pick) { some(Int(pick.at_ms)) } else { none })
}

test "a right-hand station stands at the right edge, however wide the belt is" {
  people = [Person { at: 5, side: :right, reach: 3, first: 0, second: 0 }]
  world = small_setup(people, Shed { width: each(2, 4, 7) })
  edge_mm = world.belt.width_cm * 10
  expect pick_times(world, [edge_mm]) == [7000]
  expect pick_times(world, [edge_mm - 300]) == [10_000]
  expect pick_times(world, [edge_mm - 301]) == []
}

test "a grab takes as long as the members say" {
  people = [Person { at: 5, side: :left, reach: 3, first: 0, second: 0 }]
  quick = Setup { ..small_setup(people), seconds_per_pick: 0.1 }
  expect pick_times(quick, [0, 1, 2]) == [7000, 7100, 7200]
  expect pick_times(Setup { ..quick, seconds_per_pick: 2.5 }, [0, 1, 2]) == [7000, 9500, 12_000]
  expect pick_times(Setup { ..quick, seconds_per_pick: 6.1 }, [0, 1, 2]) == [7000]
}

test "a rhythm's wait is rounded up to a tenth, and is never shorter than a grab" {
  people = [Person { at: 5, side: :left, reach: 3, first: 0, second: 0 }]
  quick = Setup { ..small_setup(people), seconds_per_pick: 0.1 }
  expect pick_times(quick, [0, 1, 2], 30) == [7000, 9000, 11_000]
  expect pick_times(quick, [0, 1, 2], 29) == [7000, 9100, 11_200]
  expect pick_times(quick, [0, 1, 2], 13) == [7000, 11_700]
  expect pick_times(quick, [0, 1, 2], 599) == [7000, 7200, 7400]
  expect pick_times(quick, [0, 1, 2], each(600, 1000)) == [7000, 7100, 7200]
  expect pick_times(Setup { ..quick, seconds_per_pick: 2.5 }, [0, 1, 2], 30) == [7000, 9500, 12_000]
}

test "with more in reach than anyone could pick, no minute has more picks than the rhythm" (
  rhythm: Pace,
  seed: Int,
) {
  people = [Person { at: 5, side: :left, reach: 8, first: 1, second: 2 }]
  var world = Setup { ..small_setup(people), shift_minutes: 3, seconds_per_pick: 0.1 }
  world.belt.feed_kg_per_hour = 10_000
  var plan = plan_for(people, 100)
  plan.assignment.posts[0].rhythm = rhythm
  times = run(world, feed.draw(world, seed), plan).belt.pieces
    .filter_map(piece => if piece.place is :binned(pick) { some(Int(pick.at_ms)) } else { none })
    .sorted()
  expect times.size >= rhythm
  for later in rhythm..times.size { expect times[later] - times[later - rhythm] >= 60_000 }
}

fn picks_by(ended: Ending, sorter: Int) -> Int {
  ended.belt.pieces.count(piece => piece.place is :binned(pick) and pick.sorter == sorter)
}

test "two equal sorters who face each other share the work" {
  person = Person { at: 5, side: :left, reach: 6, first: 0, second: 0 }
  people = [person, Person { ..person, side: :right }]
  var world = Setup { ..small_setup(people), shift_minutes: 120 }
  world.belt.width_cm = each(30, 50)
  ended = run(world, feed.draw(world, 1), plan_for(people, 24))
  (first, second) = (picks_by(ended, 0), picks_by(ended, 1))
  expect first > 500 and (first - second).abs() * 10 < first
}

test "the order in which the file lists the sorters changes nothing" (
  samples: List<Sample>,
  people: [Person; 3],
  shed: Shed,
  pace: Small,
) {
  var world = small_setup(people, shed)
  var plan = plan_for(people, setup.Tenths.units(pace * pace * 7))
  drops = drops_for(samples, world)
  renumbered = run(world, drops, plan).belt.pieces.map(piece => match piece.place {
    :binned(pick) => Place.binned(Pick { ..pick, sorter: 2 - pick.sorter })
    else => piece.place
  })

  world.sorters.reverse()
  plan.assignment.posts.reverse()
  expect run(world, drops, plan).belt.pieces.map(piece => piece.place) == renumbered
}

test "a sorter is relieved by help across the belt, and not by help further down it" {
  person = Person { at: 3, side: :left, reach: 5, first: 2, second: 2 }
  crews: List<List<Person>> = [
    [person],
    [person, Person { ..person, at: 9 }],
    [person, Person { ..person, side: :right }],
  ]
  picks = crews.map(people => {
    world = Setup { ..small_setup(people, Shed { width: 3 }), shift_minutes: 30 }

    // The last sorter has the first station.
    picks_by(run(world, feed.draw(world, 1), plan_for(people, 10)), people.size - 1)
  })

  expect picks[1] == picks[0] and picks[2] * 4 < picks[0] * 3
}
