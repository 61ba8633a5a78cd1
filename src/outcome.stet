// What a plan comes to: where the items went, what the bales earn, and how the work fell.
part proofs/outcome

import ./bales { Pressing, Stock }
import ./belt { Piece }
import ./feed { Drop }
import ./setup { Minutes, Reais, Setup, Sorter, Terms }
import ./shift { Plan }
import ./workload { Workload }

// Where one material's items ended.
pub data Flow {
  right_bin: Int = 0,
  wrong_bin: Int = 0,
  rejected_in_view: Int = 0,
  rejected_covered: Int = 0,
  on_belt: Int = 0,
}

pub fn Flow.fed(self) -> Int {
  claim result == counted(self)

  @right_bin + @wrong_bin + @rejected_in_view + @rejected_covered + @on_belt
}

// The items that a sorter left to keep their rhythm, and how many of them ended in the rejects.
pub data Passes { let_pass: Size, lost: Size }

pub data Outcome {
  plan: Plan,
  flows: List<Flow>,          // by material
  stocks: List<Stock?>,       // by material, and none for one that isn't sold
  workloads: List<Workload>,  // by sorter
  passes: List<Passes>,       // by sorter
  takings: Takings,
  missed: Reais,  // what the rejects would have earned at full price
  load_gap: Int,  // between the busiest sorter and the least busy, in percentage points
}

pub type Earned = Reais where it >= 0
pub data Takings { bales: Int, over_limit: Int, finished: Earned, started: Earned }

pub fn Outcome.income(self) -> Reais {
  claim result.units == @takings.finished.units + @takings.started.units

  @takings.finished + @takings.started
}

// Returns how many picks too many there were in the sorters' busiest minutes, all told.
pub fn Outcome.excess(self) -> Size {
  claim (result == 0) == every work in @workloads { work.peak <= work.pace }

  @workloads.sum(work => work.excess())
}

pub fn evaluate(setup: Setup, drops: [Drop], plan: Plan) -> Outcome {
  proved require feed.fits_shift(drops, setup)
  claim result.plan == plan
  claim is_true_to_shift(result, setup, drops)

  // No item that was drawn is lost, counted twice or counted as another material.
  claim result.flows.sum(flow => counted(flow)) == drops.size
  claim every material, flow in result.flows {
    counted(flow) == drops.count(drop => drop.item.material == material)
  }

  ended = shift.run(setup, drops, plan)
  assess(setup, plan, ended.belt.pieces, ended.held_back)
}

// The workloads are within the pace exactly when the picks on the belt are.
pub proof fn pace_is_true(outcome: Outcome, setup: Setup, drops: [Drop]) {
  require is_true_to_shift(outcome, setup, drops)
  claim (every work in outcome.workloads { work.peak <= work.pace })
    == keeps_chosen_pace(shift.run(setup, drops, outcome.plan).belt.pieces, setup)
}

// Someone with a rhythm of N never makes more than N picks in any 60 seconds, whatever is fed.
pub proof fn rhythms_are_kept(setup: Setup, drops: [Drop], plan: Plan) {
  require feed.fits_shift(drops, setup) and shift.run(setup, drops, plan) returns _
  claim every sorter in 0..plan.assignment.posts.size, start_ms: Int {
    if plan.assignment.posts[sorter].rhythm is some(rhythm) {
      picks_in_minute(shift.run(setup, drops, plan).belt.pieces, sorter, start_ms) <= rhythm
    }
  } by {
    minute_fits_rhythm(shift.run(setup, drops, plan).belt.pieces, plan, sorter, start_ms)
  }
}

// If everyone has a rhythm, nobody exceeds their pace, whatever is fed.
pub proof fn steady_keeps_pace(setup: Setup, drops: [Drop], plan: Plan) {
  require feed.fits_shift(drops, setup) and shift.run(setup, drops, plan) returns _
  require plan.assignment.is_agreed(setup) and plan.assignment.is_steady()
  claim keeps_chosen_pace(shift.run(setup, drops, plan).belt.pieces, setup)

  rhythms_are_kept(setup, drops, plan)
}

// The outcome's figures are those of running its plan for a whole shift, on these drops.
pub spec fn is_true_to_shift(outcome: Outcome, setup: Setup, drops: [Drop]) -> Bool {
  opaque
  feed.fits_shift(drops, setup)
    and shift.run(setup, drops, outcome.plan) returns _
    and is_account_of(outcome, setup, shift.run(setup, drops, outcome.plan).belt.pieces)
}

// The outcome's figures are the true ones for a belt that ended with these pieces.
spec fn is_account_of(outcome: Outcome, setup: Setup, pieces: [Piece]) -> Bool {
  opaque
  outcome.flows.size == setup.materials.size
    and (every material, flow in outcome.flows { is_flow_of(flow, material, pieces) })
    and are_baled(outcome.stocks, setup, pieces)
    and is_total_of(outcome.takings, outcome.stocks.filter_map(stock => stock))
    and outcome.missed.units == rejects_value(setup, pieces, setup.materials.size)
    and are_measured(outcome.workloads, setup, pieces)
    and is_gap_of(outcome.load_gap, outcome.workloads, setup.shift_minutes)
}

fn assess(setup: Setup, plan: Plan, pieces: [Piece], held_back: [Set<Size>]) -> Outcome {
  claim result.plan == plan and is_account_of(result, setup, pieces)
  claim result.flows.sum(flow => counted(flow)) == pieces.size

  stocks = press_bales(setup, pieces)
  workloads = measure_work(setup, pieces)
  Outcome {
    plan,
    flows: count_flows(setup.materials.size, pieces),
    stocks,
    workloads,
    passes: List.filled_by(
      held_back.size,
      sorter => count_passes(sorter, held_back[sorter], pieces),
    ),
    takings: add_up(stocks.filter_map(stock => stock)),
    missed: missed_value(setup, pieces),
    load_gap: load_gap(workloads, setup.shift_minutes),
  }
}

spec fn is_flow_of(flow: Flow, material: Int, pieces: [Piece]) -> Bool {
  own = pieces.filter(piece => piece.item.material == material)
  flow.right_bin == own.count(piece => piece.place is :binned(pick) and pick.bin == material)
    and flow.wrong_bin == own.count(piece => piece.place is :binned(pick) and pick.bin != material)
    and flow.rejected_in_view == own.count(piece => piece.place is :rejects(false))
    and flow.rejected_covered == own.count(piece => piece.place is :rejects(true))
    and flow.on_belt == own.count(piece => piece.place is :on_belt)
    and counted(flow) == own.size
}

fn count_flows(material_count: Size, pieces: [Piece]) -> List<Flow> {
  // Every item is counted once.
  claim result.sum(flow => counted(flow)) == pieces.size

  // It's counted under its own material, and by where it ended.
  claim result.size == material_count
  claim every material, flow in result { is_flow_of(flow, material, pieces) }

  var flows = List.filled(material_count, Flow {})
  for done, piece in pieces {
    invariant every material, flow in flows { is_flow_of(flow, material, pieces[..done]) }

    edit flow = flows[piece.item.material]
    match piece.place {
      :binned(pick) if pick.bin == piece.item.material => flow.right_bin += 1
      :binned(_) => flow.wrong_bin += 1
      :rejects(false) => flow.rejected_in_view += 1
      :rejects(true) => flow.rejected_covered += 1
      :on_belt => flow.on_belt += 1
    }
  }

  flows
}

spec fn counted(flow: Flow) -> Int {
  flow.right_bin + flow.wrong_bin + flow.rejected_in_view + flow.rejected_covered + flow.on_belt
}

// Each material that's sold has a stock on its own terms, which holds what went into its bins.
spec fn are_baled(stocks: [Stock?], setup: Setup, pieces: [Piece]) -> Bool {
  stocks.size == setup.materials.size and every bin in 0..stocks.size {
    match stocks[bin] {
      some(stock) => setup.materials[bin].bale == stock.terms and is_stock_of(stock, bin, pieces)
      none => setup.materials[bin].bale is none
        and every piece in pieces { not is_in_bin(piece, bin) }
    }
  }
}

spec fn is_stock_of(stock: Stock, bin: Int, pieces: [Piece]) -> Bool {
  stock.pressing() == pressed(pieces, bin, stock.terms)
    and stock.total_grams()
      == pieces.sum(piece => if is_in_bin(piece, bin) { piece.item.grams } else { 0 })
    and stock.total_foreign()
      == pieces.sum(piece => if is_in_bin(piece, bin) and piece.item.material != bin {
        piece.item.grams
      } else {
        0
      })
}

spec fn is_in_bin(piece: Piece, bin: Int) -> Bool {
  piece.place is :binned(pick) and pick.bin == bin
}

spec fn pressed(pieces: [Piece], bin: Int, terms: Terms) -> Pressing {
  last = pieces.last() else return Pressing {}
  before = pressed(pieces[..pieces.size - 1], bin, terms)
  if is_in_bin(last, bin) {
    before.plus(last.item.grams, last.item.material != bin, terms)
  } else {
    before
  }
}

// Items go into bales in the order that they were fed.
fn press_bales(setup: Setup, pieces: [Piece]) -> List<Stock?> {
  claim are_baled(result, setup, pieces)
  claim every piece in pieces {
    if piece.place is :binned(pick) { pick.bin < result.size }
  }

  var stocks = setup.materials.map(material => material.bale.map(terms => Stock(terms)))
  for done, piece in pieces {
    invariant are_baled(stocks, setup, pieces[..done])

    :binned(pick) = piece.place else continue
    edit stock = stocks[pick.bin] else panic("only what's sold has a bin")
    stock.add(piece.item.grams, is_foreign: piece.item.material != pick.bin)
  }

  stocks
}

spec fn is_total_of(takings: Takings, stocks: [Stock]) -> Bool {
  takings.bales == stocks.sum(stock => stock.finished.size)
    and takings.over_limit
      == stocks.sum(stock => stock.finished.count(bale => bale.is_marked_down(stock.terms)))
    and takings.finished.units
      == stocks.sum(stock => stock.finished.sum(bale => bale.paid(stock.terms)))
    and takings.started.units == stocks.sum(stock => stock.started.paid(stock.terms))
}

fn add_up(stocks: [Stock]) -> Takings {
  claim is_total_of(result, stocks)

  Takings {
    bales: stocks.sum(stock => stock.finished.size),
    over_limit: stocks.sum(stock => stock.over_limit_count()),
    finished: stocks.sum(stock => stock.finished_value()),
    started: stocks.sum(stock => stock.started_value()),
  }
}

spec fn picks_in_minute(pieces: [Piece], sorter: Int, start_ms: Int) -> Int {
  pieces.count(piece => {
    piece.place is :binned(pick)
      and pick.sorter == sorter
      and start_ms <= pick.at_ms < start_ms + 60_000
  })
}

spec fn picks_in_all(pieces: [Piece], sorter: Int) -> Int {
  pieces.count(piece => piece.place is :binned(pick) and pick.sorter == sorter)
}

spec fn chosen_pace(setup: Setup, sorter: Sorter) -> Int {
  if sorter.picks_per_minute is some(own) { own } else { setup.picks_per_minute }
}

// Nobody makes more picks than they chose to, in any 60 seconds.
pub spec fn keeps_chosen_pace(pieces: [Piece], setup: Setup) -> Bool {
  every sorter in 0..setup.sorters.size, start_ms: Int {
    picks_in_minute(pieces, sorter, start_ms) <= chosen_pace(setup, setup.sorters[sorter])
  }
}

// Each sorter's figures come from their own picks on the belt, and from the pace that they chose.
spec fn are_measured(workloads: [Workload], setup: Setup, pieces: [Piece]) -> Bool {
  workloads.size == setup.sorters.size and every sorter, work in workloads {
    work.pace == chosen_pace(setup, setup.sorters[sorter])
      and work.picks == picks_in_all(pieces, sorter)
      and (every start_ms: Int { picks_in_minute(pieces, sorter, start_ms) <= work.peak })
      and any start_ms: Int { picks_in_minute(pieces, sorter, start_ms) >= work.peak }
  }
}

fn measure_work(setup: Setup, pieces: [Piece]) -> List<Workload> {
  claim are_measured(result, setup, pieces)

  var times_ms = List.filled(setup.sorters.size, List<Size>())
  for done, piece in pieces {
    invariant every sorter, times in times_ms { times.size == picks_in_all(pieces[..done], sorter) }
    invariant every sorter in 0..times_ms.size, start_ms: Int {
      workload.count_in_minute(times_ms[sorter], start_ms)
        == picks_in_minute(pieces[..done], sorter, start_ms)
    }

    if piece.place is :binned(pick) { times_ms[pick.sorter].push(pick.at_ms) }
  }

  List.filled_by(setup.sorters.size, sorter => Workload(times_ms[sorter], setup.pace_of(sorter)))
}

fn count_passes(sorter: Size, held_back: Set<Size>, pieces: [Piece]) -> Passes {
  picked_later =
    held_back.count(index => pieces[index].place is :binned(pick) and pick.sorter == sorter)
  Passes {
    let_pass: held_back.size - picked_later,
    lost: held_back.count(index => pieces[index].place is :rejects(_)),
  }
}

spec fn is_gap_of(gap: Int, workloads: [Workload], minutes: Minutes) -> Bool {
  (every a in workloads, b in workloads { a.load(minutes) - b.load(minutes) <= gap })
    and any a in workloads, b in workloads { a.load(minutes) - b.load(minutes) == gap }
}

fn load_gap(workloads: [Workload], minutes: Minutes) -> Int {
  claim is_gap_of(result, workloads, minutes)

  loads = workloads.map(work => work.load_percent(minutes)).sorted()
  loads[loads.size - 1] - loads[0]
}

spec fn rejected_grams(pieces: [Piece], material: Int) -> Int {
  pieces.sum(piece => if piece.place is :rejects(_) and piece.item.material == material {
    piece.item.grams
  } else {
    0
  })
}

// In centavos, at full price, for the first `count` materials.
spec fn rejects_value(setup: Setup, pieces: [Piece], count: Int) -> Int {
  range_list(0, count).sum(material => {
    if setup.materials.get(material)?.bale is some(terms) {
      terms.price.units * rejected_grams(pieces, material) / 1000
    } else {
      0
    }
  })
}

fn missed_value(setup: Setup, pieces: [Piece]) -> Reais {
  claim result.units == rejects_value(setup, pieces, setup.materials.size)

  var grams = List.filled(setup.materials.size, 0), total: Reais = 0
  for done, piece in pieces {
    invariant every material, weight in grams { weight == rejected_grams(pieces[..done], material) }

    if piece.place is :rejects(_) { grams[piece.item.material] += piece.item.grams }
  }

  for index, material in setup.materials {
    invariant total.units == rejects_value(setup, pieces, index)

    if material.bale is some(terms) { total += bales.value_of(grams[index], terms.price) }
  }

  total
}
