// Setups and small helpers that several modules' tests share.
import json
import ./setup { Setup }
import ./trial { Days }

// One sorter, whose assignment exceeds her pace on some days.
pub const alone: Str = embed "../test/alone.json"

// Two sorters, whose assignments exceed their pace on some days.
pub const pair: Str = embed "../test/pair.json"

// The same two with a brisker pace, so that income and evenness decide among their assignments.
pub const brisk: Str = embed "../test/brisk.json"

// Three sorters with 162 simple plans, and a pace at which the search finds nothing.
pub const trio: Str = embed "../test/trio.json"

// This cooperative shares no figure with the example, so none can be taken for granted.
pub const small: Str = embed "../test/small.json"

// README.md cites this one, on which more tries find a poorer plan.
pub const more_tries: Str = embed "../test/more-tries.json"

// The example when nobody accepts a rhythm.
pub fn without_rhythms() -> Setup {
  var world = setup.parse(setup.example)
  for edit sorter in world.sorters { sorter.accepts_rhythm = false }
  world
}

// Has the test run both with the example's rhythms and without them.
pub fn either_example() -> Setup {
  if each(true, false) { setup.parse(setup.example) } else { without_rhythms() }
}

// The example with no rhythms, a short shift, and bales small enough to be finished in it.
pub fn short_example() -> Setup {
  var world = Setup { ..without_rhythms(), shift_minutes: 5 }
  for edit material in world.materials {
    if edit material.bale is some(terms) and terms.kg == 80 { terms.kg = 1 }
  }

  world
}

// The pair, with another feed, when those who are named accept a rhythm.
pub fn willing_pair(feed_kg_per_hour: setup.Weight, names: [Str]) -> Setup {
  var world = setup.parse(pair)
  world.belt.feed_kg_per_hour = feed_kg_per_hour
  for edit sorter in world.sorters { sorter.accepts_rhythm = names.has(sorter.name) }
  world
}

pub fn one_day(seed: Int) -> Days { Days { seed, count: 1 } }

// Pastes a printed assignment's text at the top of the file's own, and reads the file again.
pub fn with_pasted(world: Setup, printed: Str) -> Setup {
  setup.parse(json.encode(world).replace(`"assignments":[`, "\"assignments\":[{printed},"))
}
