// Tells whoever is waiting how far a comparison has got.

const line_interval = 5s

pub table Stage | title: LogLine {
  scouting      | "Searching, round 1 of 2"
  refining      | "Searching, round 2 of 2"
  simple_plans  | "Trying every simple plan"
  rows          | "Filling in the table"
}

// Every core reports here.
pub port Progress {
  begin(stage: Stage, plans: Size)
  count_plan()
}

// Writes a line to standard error as each stage begins, and every few seconds after that.
pub locked type Meter {
  is_shown: Bool,
  stage: Stage = :scouting,
  plans: Size = 0,
  done: Size = 0,
  last_line: MonotonicTime,
}

pub fn Meter.new(is_shown: Bool) -> Meter { Meter { is_shown, last_line: Clock.monotonic() } }

pub Meter is Progress {
  fn begin(edit self, stage: Stage, plans: Size) {
    @stage = stage
    @plans = plans
    @done = 0
    if @is_shown { @write_line() }
  }

  fn count_plan(edit self) {
    @done += 1
    if @is_shown and Clock.monotonic() - @last_line >= line_interval { @write_line() }
  }
}

fn Meter.write_line(edit self) {
  Log.line("{@stage.title}: {@done} of {@plans} plans")
  @last_line = Clock.monotonic()
}
