import ./belt { Item, Place }
import ./setup { Side, Station, example, parse }

// These make a small, crowded world, where reaches overlap and items pile up.
type Sold = Int where 0 <= it <= 2
type Small = Int where 1 <= it <= 10

data Sample {
  gap: Small,
  material: Sold,
  lookalike: Sold,
  weight: Small,
  across: Small,
  size: Small,
  is_unclear: Bool,
}

data Person { at: Small, side: Side, reach: Small, first: Sold, second: Sold }

fn small_setup(people: [Person]) -> Setup {
  var small = Setup { ..parse(example), shift_minutes: 1 }
  small.belt.length_cm = 200
  small.belt.stations = people.map(person => Station { at_cm: person.at * 20, side: person.side })
  small.sorters = people.map(person => setup.Sorter { name: "x", reach_cm: person.reach * 10 })
  small
}

fn plan_for(people: [Person], speed: Speed) -> Plan {
  posts = List.filled_by(people.size, station => Post {
    station,
    materials: [people[station].first, people[station].second],
  })

  Plan { speed, assignment: Assignment { posts } }
}

fn drops_for(samples: [Sample]) -> List<Drop> {
  var drops = List<Drop>(), at_ms = 0
  for sample in samples {
    at_ms = min(at_ms + (sample.gap - 1) * 130, 59_999)
    item = Item {
      material: sample.material,
      grams: sample.weight,
      across_mm: sample.across * 75,
      half_side_mm: sample.size * 25,
    }

    drops.push(Drop {
      at_ms,
      item,
      lookalike: sample.lookalike,
      clarity: if sample.is_unclear { 0 } else { 999_999 },
    })
  }

  drops
}

// The same shift, done slowly and plainly: at each glance, everyone considers every item.
fn plain_shift(world: Setup, drops: [Drop], plan: Plan) -> List<Place> {
  marks = drops.map(drop => drop.at_ms * plan.speed.units * 100 / 60_000)
  var places = List<Place>(), last_pick = List.filled(world.sorters.size, -1000)
  for tenth in 0..=600 {
    now = tenth * 100
    run_mm = now * plan.speed.units * 100 / 60_000
    places.grow_to(drops.count(drop => drop.at_ms <= now), :on_belt)
    for i in 0..places.size {
      if places[i] is :on_belt and run_mm - marks[i] > 2000 {
        places[i] = :rejects(is_under(drops, marks, places, i))
      }
    }

    for sorter, post in plan.assignment.posts {
      if now - last_pick[sorter] < 1000 { continue }
      station = world.belt.stations[post.station]
      var choices = List<(Int, Int, Int)>()
      for i, place in places {
        item = drops[i].item
        seen = if drops[i].clarity == 0 { drops[i].lookalike } else { item.material }
        x = run_mm - marks[i] - station.at_cm * 10
        y = if station.side is :left { item.across_mm } else { 800 - item.across_mm }
        if place is :on_belt
            and post.materials.has(seen)
            and x * x + y * y <= (world.sorters[sorter].reach_cm * 10).pow(2)
            and not is_under(drops, marks, places, i) {
          choices.push((-[70, 50, 320][seen] * item.grams, i, seen))
        }
      }

      (_, chosen, bin) = choices.min() else continue
      places[chosen] = :binned(Pick { sorter, bin, at_ms: now })
      last_pick[sorter] = now
    }
  }

  places
}

fn is_under(drops: [Drop], marks: [Int], places: [Place], i: Int) -> Bool {
  for j in i + 1..places.size {
    half = drops[j].item.half_side_mm
    aside = drops[j].item.across_mm - drops[i].item.across_mm
    if places[j] is :on_belt and marks[j] - marks[i] <= half and -half <= aside <= half {
      return true
    }
  }

  false
}

test "a shift matches a plain model" (samples: List<Sample>, people: [Person; 3], pace: Small) {
  world = small_setup(people)
  drops = drops_for(samples)
  plan = plan_for(people, setup.Tenths.units(pace * pace * 7))
  ended = run(world, drops, plan)
  expect ended.pieces.map(piece => piece.item) == drops.map(drop => drop.item)
  expect ended.pieces.map(piece => piece.place) == plain_shift(world, drops, plan)
}

test "a busy minute matches the plain model" {
  people = [
    Person { at: 3, side: :left, reach: 6, first: 0, second: 2 },
    Person { at: 5, side: :right, reach: 7, first: 1, second: 2 },
  ]
  world = small_setup(people)
  drops = feed.draw(world, each(1, 2))
    .map(drop => Drop { ..drop, clarity: if drop.clarity < 100_000 { 0 } else { 999_999 } })
  plan = plan_for(people, each(3, 12.5, 60))
  expect run(world, drops, plan).pieces.map(piece => piece.place) == plain_shift(world, drops, plan)
}

test "with time for just one grab, a sorter takes the bottle and lets the paper go" {
  people = [Person { at: 5, side: :left, reach: 5, first: 1, second: 2 }]
  paper = Sample {
    gap: 1,
    material: 1,
    lookalike: 0,
    weight: 10,
    across: 2,
    size: 1,
    is_unclear: false,
  }

  drops = drops_for([paper, Sample { ..paper, material: 2, across: 1 }])
  ended = run(small_setup(people), drops, plan_for(people, 60))
  expect ended.pieces.map(piece => piece.place)
    == [:rejects(false), :binned(Pick { sorter: 0, bin: 2, at_ms: 600 })]
}
