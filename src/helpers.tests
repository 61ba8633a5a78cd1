// Setups and small helpers that several modules' tests share.
import json
import ./setup { Setup }
import ./trial { Days }

// One sorter, whose assignment exceeds her pace on some days.
pub const alone: Str = embed "../test/alone.json"

// Two sorters, whose assignments exceed their pace on some days.
pub const pair: Str = embed "../test/pair.json"

// The same two with a brisker pace, so that income and evenness decide among their assignments.
pub const brisk: Str = embed "../test/brisk.json"

// Three sorters with 162 simple plans, and a pace at which the search finds nothing.
pub const trio: Str = embed "../test/trio.json"

// This cooperative shares no figure with the example, so none can be taken for granted.
pub const small: Str = embed "../test/small.json"

// The example when nobody accepts a rhythm.
pub fn without_rhythms() -> Setup {
  var world = setup.parse(setup.example)
  for edit sorter in world.sorters { sorter.accepts_rhythm = false }
  world
}

// Has the test run both with the example's rhythms and without them.
pub fn either_example() -> Setup {
  if each(true, false) { setup.parse(setup.example) } else { without_rhythms() }
}

pub fn one_day(seed: Int) -> Days { Days { seed, count: 1 } }

// Pastes a printed assignment's text at the top of the file's own, and reads the file again.
pub fn with_pasted(world: Setup, printed: Str) -> Setup {
  setup.parse(json.encode(world).replace(`"assignments":[`, "\"assignments\":[{printed},"))
}
