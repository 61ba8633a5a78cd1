import ./belt { Item }
import ./feed { Drop }
import ./helpers { small, with_pasted }
import ./shift { Plan }

const organic = 0
const glass = 1
const can = 2

// The near side is the left one, where Zé stands.
const near = 100
const far = 900

fn drop(second: Size, material: Size, grams: Size, across_mm: belt.Millimeters) -> Drop {
  item = Item { material, grams, across_mm, half_side_mm: 40 }
  Drop { at_ms: second * 1000, item, lookalike: material, clarity: 0 }
}

test "a whole shift, worked out by hand" {
  world = setup.parse(small)
  plan = Plan { speed: 6, assignment: assignment.from_roster(world.assignments[0], world) }
  drops = [
    // Zé finishes a clean bale, for 2.00.
    drop(0, glass, 1000, near),
    drop(10, glass, 1000, near),

    // He takes this for glass, which makes three picks in a minute: just his pace.
    Drop { ..drop(20, organic, 500, near), lookalike: glass },

    // Rita's pace is two. Her cans start a bale, worth 6.75.
    drop(30, can, 450, far),
    drop(31, can, 450, far),
    drop(32, can, 450, far),

    // A can worth 1.00 is covered, and a bottle worth 0.70 is out of Zé's reach.
    drop(40, can, 200, far),
    drop(40, organic, 500, far),
    drop(50, glass, 700, far),

    // A quarter of the second bale is foreign, so it earns 0.80.
    drop(80, glass, 1500, near),
    drop(119, can, 450, far),
  ]

  expect details(world, outcome.evaluate(world, drops, plan)) == """
    Station  Sorter  Materials  Picks  Load  Busiest minute
    2        Zé      vidro          4   67%          3 of 3
    3        Rita    lata           3   75%     OVER 3 of 2

    Material  Bales  Over limit  Bales R$  Started kg  Started R$  Started price
    vidro         2           1      2.80      0 of 2        0.00           full
    lata          0           0      0.00      1 of 3        6.75           full

    Items     Fed  Right bin  Wrong bin  Rejects: in view  covered  On belt
    orgânico    2          0          1                 1        0        0
    vidro       4          3          0                 1        0        0
    lata        5          3          0                 0        1        1

    Income: R$ 9.55, of which R$ 2.80 is in finished bales.
    Each sorter's equal share: R$ 4.77.
    Missed in the rejects: R$ 1.70.

    """
}

test "the printed assignment reads back, whatever the file's own are called" (picks: List<u8>) {
  names: List<Text> = ["new", "New ", "new2", "NEW2", "new3", "new 2", "usual"]
  var world = setup.parse(small)
  evening = world.assignments[1]
  for pick in picks {
    name = names[Int(pick) % names.size]
    _ = assignment.find_roster_index(world, name) catch _ {
      world.assignments.push(setup.Roster { ..world.assignments[0], name })
    }
  }

  advised = assignment.from_roster(evening, world)
  printed = roster_json(world, advised)
  pasted = with_pasted(world, printed)
  expect assignment.from_roster(pasted.assignments[0], pasted) == advised
}

// Returns the bale table's line for cans, after Rita has picked each of these.
fn can_line(picked: [Drop]) -> Text {
  world = setup.parse(small)
  plan = Plan { speed: 6, assignment: assignment.from_roster(world.assignments[0], world) }
  bale_table(world, outcome.evaluate(world, picked, plan)).lines()[2]
}

test "a started bale that's over its limit says so" {
  line = can_line([drop(0, can, 500, far), Drop { ..drop(5, organic, 500, far), lookalike: can }])
  expect line.contains("3.00") and line.contains("lower")
}

test "a material earns less than its full price exactly when its line shows why" (
  items: List<(u8, Bool)>,
) {
  // Rita has time for 20 of these. In tens of grams, nothing is lost to rounding.
  picked = List.filled_by(min(items.size, 20), index => {
    (tens, is_foreign) = items[index]
    material = if is_foreign { organic } else { can }
    Drop { ..drop(index * 2, material, (Int(tens) + 1) * 10, far), lookalike: can }
  })

  cells = can_line(picked).words().map(word => "{word}")
  earned = [3, 7].sum(column => Reais.read(cells[column]) else panic("it's an amount"))
  full_price = Reais.units(picked.sum(each => each.item.grams) / 2)
  expect (earned < full_price) == (cells[2] != "0" or cells.has("lower"))
}

test "the printed assignment keeps its rhythms" {
  var world = setup.parse(small)
  world.sorters[0].accepts_rhythm = true
  world.assignments[0].posts[0].rhythm = 1
  expect roster_json(world, assignment.from_roster(world.assignments[0], world)).lines()[1..3] == [
    `  {"station":2,"sorter":"Zé","picks":["vidro"]},`,
    `  {"station":3,"sorter":"Rita","picks":["lata"],"rhythm":1}`,
  ]
}

// An item that's taken for a can, or else for glass. Few weights make exact quarters likely.
data Binned { is_can: Bool, is_foreign: Bool, quarter_kilos: Int where 1 <= it <= 4 }

test "under the bales, there's a warning for just the materials with over a quarter of something else" (
  items: List<Binned>,
) {
  // There's time to pick 20 of these.
  picked = List.filled_by(min(items.size, 20), index => {
    item = items[index]
    (bin, across_mm) = if item.is_can { (can, far) } else { (glass, near) }
    material = if item.is_foreign { organic } else { bin }
    Drop { ..drop(index * 2, material, item.quarter_kilos * 250, across_mm), lookalike: bin }
  })

  var expected = List<Text>()
  for (bin, name) in [(glass, "vidro"), (can, "lata")] {
    inside = picked.filter(one => one.lookalike == bin)
    grams = inside.sum(one => one.item.grams)
    foreign = inside.filter(one => one.item.material != bin).sum(one => one.item.grams)
    if foreign > grams / 4 {
      expected.push(
        "{100 * foreign / grams}% of the weight in the {name} bins is something else. A buyer may refuse it."
      )
    }
  }

  expect lines_under_bales(picked) == expected
}

test "exactly a quarter gets no warning, and a gram more gets one that's rounded down" {
  (grams, percents) = each((250, ""), (251, "25%"), (1499, "66%"))
  picked = [drop(0, can, 750, far), Drop { ..drop(5, organic, grams, far), lookalike: can }]
  expect lines_under_bales(picked).map(line => "{line.cut(' ').0}").join(" ") == percents
}

fn lines_under_bales(picked: [Drop]) -> List<Text> {
  world = setup.parse(small)
  plan = Plan { speed: 6, assignment: assignment.from_roster(world.assignments[0], world) }
  report = details(world, outcome.evaluate(world, picked, plan))
  report.split_text("\n\n").list()[1].lines()[3..].map(line => "{line}")
}
