import ./setup { example, parse }

// Reads the example's assignment, with Ana's line replaced.
fn read_with(line: Str) -> Assignment {
  changed = parse(example.replace(`{ "station": 1, "sorter": "Ana", "picks": ["papelão"] },`, line))
  from_roster(changed.assignments[0], changed)
}

fn complaint(station: Int, sorter: Str, picks: Str) -> Text {
  _ = read_with(
    "\{ \"station\": {station}, \"sorter\": \"{sorter}\", \"picks\": [{picks}] },"
  ) catch e {
    return e.message.trim_prefix("assignment usual: ")
  }

  "accepted"
}

test "names are found whatever their case" {
  assignment = read_with(`{ "station": 1, "sorter": "ana", "picks": ["pet", "PAPELÃO"] },`)
  expect assignment.posts[0] == Post { station: 0, materials: [0, 2] }
  expect assignment.posts[5] == Post { station: 5, materials: [5] }
}

test "an assignment that can't be worked is refused" {
  expect read_with("") fails Invalid { message: "assignment usual: Ana has no station" }
  expect complaint(0, "Ana", `"PET"`) == "there's no station 0"
  expect complaint(7, "Ana", `"PET"`) == "there's no station 7"
  expect complaint(2, "Ana", `"PET"`) == "Ana shares a station"
  expect complaint(1, "Zé", `"PET"`) == "there's no sorter named Zé"
  expect complaint(1, "Davi", `"PET"`) == "Davi has two stations"
  expect complaint(1, "Ana", `"vidro"`) == "there's no material named vidro"
  expect complaint(1, "Ana", "") == "Ana picks nothing"
  expect complaint(1, "Ana", `"PET", "PET"`) == "Ana picks the same material twice"
  expect complaint(1, "Ana", `"rejeito"`) == "Ana picks a material that has no bale"
  expect complaint(1, "Ana", `"PET", "PEAD", "filme"`) == "accepted"
  expect complaint(1, "Ana", `"PET", "PEAD", "filme", "papel"`)
    == "Ana picks more materials than the station has bins"
}

// Reads the example's assignment with a rhythm for one sorter, when only Ana and Cida accept one.
fn read_rhythm(sorter: Size, rhythm: Int) -> Assignment {
  var world = parse(example)
  for index, edit member in world.sorters { member.accepts_rhythm = index is 0 | 2 }
  world.assignments[0].posts[sorter].rhythm = rhythm
  from_roster(world.assignments[0], world)
}

test "a rhythm can be from 1 to the sorter's own pace" {
  (sorter, rhythm) = each((0, 1), (0, 32), (2, 26))
  posts = read_rhythm(sorter, rhythm).posts
  expect posts[sorter].rhythm == rhythm and posts.count(post => post.rhythm is none) == 5
}

test "any other rhythm is refused, by the sorter's name" {
  expect read_rhythm(2, each(Int.min_value(), -1, 0, 27, 32, 1001, Int.max_value())) fails Invalid {
    message: "assignment usual: Cida's rhythm must be from 1 to their pace of 26",
  }

  expect read_rhythm(1, each(0, 10, 33)) fails Invalid {
    message: "assignment usual: Bruno has a rhythm, but their accepts_rhythm isn't true",
  }
}
