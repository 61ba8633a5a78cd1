// What a plan comes to: where the items went, what the bales earn, and how the work fell.
import ./bales { Stock }
import ./belt { Piece }
import ./feed { Drop }
import ./setup { Reais, Setup }
import ./shift { Plan }
import ./workload { Workload }

// Where one material's items ended.
pub data Flow {
  right_bin: Int = 0,
  wrong_bin: Int = 0,
  rejected_in_view: Int = 0,
  rejected_covered: Int = 0,
  on_belt: Int = 0,
}

pub fn Flow.fed(self) -> Int {
  @right_bin + @wrong_bin + @rejected_in_view + @rejected_covered + @on_belt
}

pub data Outcome {
  plan: Plan,
  flows: List<Flow>,          // by material
  stocks: List<Stock?>,       // by material, and none for one that isn't sold
  workloads: List<Workload>,  // by sorter
  takings: Takings,
  missed: Reais,  // what the rejects would have earned at full price
  load_gap: Int,  // between the busiest sorter and the least busy, in percentage points
}

pub type Earned = Reais where it >= 0
pub data Takings { bales: Int, over_limit: Int, finished: Earned, started: Earned }

pub fn Outcome.income(self) -> Reais { @takings.finished + @takings.started }

pub fn Outcome.is_within_pace(self) -> Bool { @workloads.all(work => work.excess() == 0) }

pub fn evaluate(setup: Setup, drops: [Drop], plan: Plan) -> Outcome {
  proved require feed.fits_shift(drops, setup)

  ended = shift.run(setup, drops, plan)
  assess(setup, plan, ended.pieces)
}

fn assess(setup: Setup, plan: Plan, pieces: [Piece]) -> Outcome {
  stocks = press_bales(setup, pieces)
  workloads = measure_work(setup, pieces)
  loads = workloads.map(work => work.load_percent(setup.shift_minutes)).sorted()
  Outcome {
    plan,
    flows: count_flows(setup.materials.size, pieces),
    stocks,
    workloads,
    takings: add_up(stocks.filter_map(stock => stock)),
    missed: missed_value(setup, pieces),
    load_gap: loads[loads.size - 1] - loads[0],
  }
}

fn count_flows(material_count: Size, pieces: [Piece]) -> List<Flow> {
  // Every item is counted once.
  claim result.sum(flow => counted(flow)) == pieces.size

  var flows = List.filled(material_count, Flow {})
  for piece in pieces {
    edit flow = flows[piece.item.material]
    match piece.place {
      :binned(pick) if pick.bin == piece.item.material => flow.right_bin += 1
      :binned(_) => flow.wrong_bin += 1
      :rejects(false) => flow.rejected_in_view += 1
      :rejects(true) => flow.rejected_covered += 1
      :on_belt => flow.on_belt += 1
    }
  }

  flows
}

spec fn counted(flow: Flow) -> Int {
  flow.right_bin + flow.wrong_bin + flow.rejected_in_view + flow.rejected_covered + flow.on_belt
}

// Items go into bales in the order that they were fed.
fn press_bales(setup: Setup, pieces: [Piece]) -> List<Stock?> {
  var stocks = setup.materials.map(material => material.bale.map(terms => Stock(terms)))
  for piece in pieces {
    :binned(pick) = piece.place else continue
    edit stock = stocks[pick.bin] else panic("only what's sold has a bin")
    stock.add(piece.item.grams, is_foreign: piece.item.material != pick.bin)
  }

  stocks
}

fn add_up(stocks: [Stock]) -> Takings {
  Takings {
    bales: stocks.sum(stock => stock.finished.size),
    over_limit: stocks.sum(stock => stock.over_limit_count()),
    finished: stocks.sum(stock => stock.finished_value()),
    started: stocks.sum(stock => stock.started_value()),
  }
}

fn measure_work(setup: Setup, pieces: [Piece]) -> List<Workload> {
  var times_ms = List.filled(setup.sorters.size, List<Size>())
  for piece in pieces {
    if piece.place is :binned(pick) { times_ms[pick.sorter].push(pick.at_ms) }
  }

  List.filled_by(setup.sorters.size, sorter => Workload(times_ms[sorter], setup.pace_of(sorter)))
}

fn missed_value(setup: Setup, pieces: [Piece]) -> Reais {
  var grams = List.filled(setup.materials.size, 0), total: Reais = 0
  for piece in pieces {
    if piece.place is :rejects(_) { grams[piece.item.material] += piece.item.grams }
  }

  for index, material in setup.materials {
    if material.bale is some(terms) { total += bales.value_of(grams[index], terms.price) }
  }

  total
}
