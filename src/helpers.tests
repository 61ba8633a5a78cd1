import ./setup

// The example when nobody accepts a rhythm. Its finds are those from before there were any.
pub fn without_rhythms() -> Text { setup.example.replace(`, "accepts_rhythm": true`, "") }

// Has the test run both with the example's rhythms and without them.
pub fn either_example() -> setup.Setup {
  if each(true, false) { setup.parse(setup.example) } else { setup.parse(without_rhythms()) }
}
