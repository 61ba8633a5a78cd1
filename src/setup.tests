// Returns the complaint about the example, with one piece of its text replaced.
fn complaint(before: Str, after: Str) -> Text {
  _ = parse(example.replace(before, after)) catch e { return e.message }
  "accepted"
}

test "the example is read" {
  setup = parse(example)
  expect setup.pace_of(0) == 32 and setup.pace_of(2) == 26
  expect setup.materials[2].bale == Terms { kg: 80, price: 3.2, limit_percent: 4, lower_price: 1.6 }

  // 16% of 10 kg a minute is 40 bottles of 40 g.
  expect setup.items_per_minute(setup.materials[2]).to_fixed(3) == "40.000"
}

test "a bad value is reported with its line" {
  expect complaint(`"reach_cm": 60`, `"reach_cm": 0`)
    == `line 37: "sorters[0].reach_cm": must be 1 to 500`
  expect complaint(`1.60`, `3.21`).ends_with("lower_price can't be above price")
  expect complaint(`"Ana"`, each(`" "`, `"A\u001b"`, `"A\nB"`)).ends_with("control characters")
  expect complaint(`"picks_per_minute": 26`, `"pace": 26`)
    == `"sorters[2]": line 39: the name at column 39 isn't allowed here`
}

test "values that don't fit together are refused" {
  expect complaint(`"percent": 30`, `"percent": 29.5`)
    == "the materials add up to 99.50%, and not to 100%"
  expect complaint(`"PEAD"`, `"pet"`) == "two materials are named pet"
  expect complaint(`"Edna"`, `"JOÃO"`) == "two sorters are named João"
  expect complaint(`[6, 10, 14, 18, 24]`, `[]`) == "the belt needs at least one speed"
  expect complaint(`[6, 10,`, `[6, 6.0,`) == "the speed 6.0 is listed twice"
  expect complaint(`650`, `801`) == "station 6 is past the end of the belt"
  expect complaint(`650`, `800`) == "accepted"
  expect complaint(`: 26`, `: 33`) == "Cida's pace is above the agreed 32"
  expect complaint(`: 600`, `: 600000`).starts_with("that's over 5000 items a minute")
  expect complaint(`{ "at_cm": 150, "side": "left", "bins": 3 },`, "")
    == "there are more sorters than stations"
}

test "a cooperative needs sorters, and something to sell" {
  var setup = parse(example)
  setup.sorters.clear()
  for edit material in setup.materials { material.bale = none }
  expect setup.check_sorters() fails Invalid { message: "there are no sorters" }
  expect setup.check_materials() fails Invalid {
    message: "no material in the mix has a bale, so there's nothing to sell",
  }
}

test "what's listed at 0% isn't something to sell" {
  var setup = parse(example)
  for edit material in setup.materials { material.percent = 0 }
  setup.materials[6].percent = 100
  expect setup.check_materials() fails Invalid {
    message: "no material in the mix has a bale, so there's nothing to sell",
  }
}

test "a damaged file is read or refused, and never crashes the reader" (position: u16, byte: u8?) {
  var source = copy example.bytes
  index = Int(position) % source.size
  if byte is some(changed) { source[index] = changed } else { source.truncate(index) }
  _ = parse(source.utf8_lossy()) catch e { expect not e.message.is_empty() }
}

test "what the file leaves out has the default that README.md gives" {
  var source: Text = example.replace(`, "bins": 3`, "")
  for line in [
    `"seconds_per_pick": 1,`,
    `"mistake_percent": 2,`,
    `"income_for_evenness_percent": 2,`,
  ] {
    expect source.contains(line)
    source = source.replace(line, "")
  }

  expect parse(source) == parse(example)
}

test "the limits are the file's own, and hold to the last unit" {
  expect complaint(`"length_cm": 800`, `"length_cm": 650`) == "accepted"
  expect complaint(`"length_cm": 800`, `"length_cm": 649`)
    == "station 6 is past the end of the belt"
  expect complaint(`: 32`, `: 26`) == "accepted"
  expect complaint(`: 32`, `: 25`) == "Cida's pace is above the agreed 25"
  expect complaint(`"percent": 30`, `"percent": 30.01`)
    == "the materials add up to 100.01%, and not to 100%"
  expect complaint(`: 240`, `: 1440`) == "accepted"
  expect complaint(`: 240`, `: 1441`).ends_with("must be 1 to 1440")

  // The example's mix has 15.73 items in a kilogram.
  expect complaint(`: 600`, `: 19073`) == "accepted"
  expect complaint(`: 600`, `: 19075`).starts_with("that's over 5000 items a minute")
}

test "two assignments can't share a name" {
  expect complaint(`"assignments": [`, `"assignments": [{ "name": "Usual", "posts": [] },`)
    == "two assignments are named usual"
}

test "in the example, everyone but João accepts a rhythm, and the usual assignment has none" {
  setup = parse(example)
  expect setup.sorters.filter(sorter => not sorter.accepts_rhythm).map(sorter => sorter.name)
    == ["João"]
  expect setup.assignments[0].posts.all(post => post.rhythm is none)
}

test "the share for habit is from 0 to 100 with up to two decimals, and 5 by default" {
  expect parse(example).income_for_habit_percent == 5

  field = `"income_for_habit_percent"`
  for share in [Percent(0), 8.48, 100] {
    source = example.replace(`"belt"`, "{field}: {share}, \"belt\"")
    expect parse(source).income_for_habit_percent == share
  }

  for share in ["-0.01", "100.01", "101", "8.485"] {
    expect complaint(`"belt"`, "{field}: {share}, \"belt\"").contains(field)
  }
}
