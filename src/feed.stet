// Draws the items of one shift from a seed. They depend on no speed or assignment, so that every
// plan can be tried on the same ones.
import random
import ./belt { Item }
import ./setup { Material, Percent, Setup, Speed }

// A Percent's hundredths times a Speed's tenths: 100% at 10 meters a minute.
const full_clarity = 1_000_000

pub data Drop {
  at_ms: Size,
  item: Item,
  lookalike: Size,  // the material that a hurried sorter takes it for
  clarity: Int,     // the lower it is, the sooner that happens
}

// Returns the material that sorters see. Their mistakes grow in proportion to the belt's speed.
pub fn Drop.seen_as(self, mistake_percent: Percent, speed: Speed) -> Size {
  if @clarity < mistake_percent.units * speed.units { @lookalike } else { @item.material }
}

// The items land in the order of the list, and all before the shift ends.
pub spec fn fits_shift(drops: [Drop], setup: Setup) -> Bool {
  (every drop in drops { drop.at_ms < setup.shift_minutes * 60_000 })
    and every i in 0..drops.size, j in i..drops.size { drops[i].at_ms <= drops[j].at_ms }
}

pub spec fn is_drawn(drops: [Drop], setup: Setup, seed: Int) -> Bool {
  draw(setup, seed) returns _ and drops == draw(setup, seed)
}

// Returns the items in the order that they land. They come at random moments, and so in clumps.
pub fn draw(setup: Setup, seed: Int) -> List<Drop> {
  claim fits_shift(result, setup)

  rates = setup.materials.map(material => setup.items_per_minute(material))
  mean_gap_ms = 60_000.0 / rates.sum()
  shift_ms = setup.shift_minutes * 60_000
  var rng = random.new(seed), drops = List<Drop>(), clock_ms = 0.0, at_ms: Size = 0
  loop {
    invariant every drop in drops { drop.at_ms <= at_ms }

    clock_ms -= mean_gap_ms * (1.0 - rng.float()).ln()
    if clock_ms >= F64(shift_ms) { return drops }

    // The prover can't follow a logarithm, so the order is checked here.
    at_ms = clock_ms.floor().to_int(low: at_ms, high: shift_ms - 1)
      else panic("the clock only goes forward, and is within the shift")
    material = rng.weighted(rates) else panic("the mix adds up to 100%")
    item = draw_item(edit rng, setup, material)
    lookalike = rng.weighted(likenesses(setup.materials, rates, material)) else material
    drops.push(Drop { at_ms, item, lookalike, clarity: rng.below(full_clarity) })
  }
}

// An item weighs from half to one and a half times the usual, and lands anywhere that it fits.
fn draw_item(edit rng: random.Rng, setup: Setup, material: Size) -> Item {
  usual = setup.materials[material]
  grams = usual.item_grams + rng.between(-usual.item_grams / 2, usual.item_grams / 2)
  width_mm = setup.belt.width_cm * 10
  half_side_mm = usual.item_cm * 5
  margin_mm = min(half_side_mm, width_mm / 2)
  Item { material, grams, across_mm: rng.between(margin_mm, width_mm - margin_mm), half_side_mm }
}

// An item is most often taken for another material that's common and weighs about the same.
fn likenesses(materials: [Material], rates: [F64], actual: Size) -> List<F64> {
  List.filled_by(materials.size, other => {
    (a, b) = (materials[actual].item_grams, materials[other].item_grams)
    if other == actual { 0.0 } else { rates[other] * (F64(min(a, b)) / F64(max(a, b))).powi(2) }
  })
}
