import ./setup { example, parse }

// Reads the example's assignment, with Ana's line replaced.
fn read_with(line: Str) -> Assignment {
  changed = parse(example.replace(`{ "station": 1, "sorter": "Ana", "picks": ["papelão"] },`, line))
  from_roster(changed.assignments[0], changed)
}

fn complaint(station: Int, sorter: Str, picks: Str) -> Text {
  _ = read_with(
    "\{ \"station\": {station}, \"sorter\": \"{sorter}\", \"picks\": [{picks}] },"
  ) catch e {
    return e.message.trim_prefix("assignment usual: ")
  }

  "accepted"
}

test "names are found whatever their case" {
  assignment = read_with(`{ "station": 1, "sorter": "ana", "picks": ["pet", "PAPELÃO"] },`)
  expect assignment.posts[0] == Post { station: 0, materials: [0, 2] }
  expect assignment.posts[5] == Post { station: 5, materials: [5] }
}

test "an assignment that can't be worked is refused" {
  expect read_with("") fails Invalid { message: "assignment usual: Ana has no station" }
  expect complaint(0, "Ana", `"PET"`) == "there's no station 0"
  expect complaint(7, "Ana", `"PET"`) == "there's no station 7"
  expect complaint(2, "Ana", `"PET"`) == "Ana shares a station"
  expect complaint(1, "Zé", `"PET"`) == "there's no sorter named Zé"
  expect complaint(1, "Davi", `"PET"`) == "Davi has two stations"
  expect complaint(1, "Ana", `"vidro"`) == "there's no material named vidro"
  expect complaint(1, "Ana", "") == "Ana picks nothing"
  expect complaint(1, "Ana", `"PET", "PET"`) == "Ana picks the same material twice"
  expect complaint(1, "Ana", `"rejeito"`) == "Ana picks a material that has no bale"
  expect complaint(1, "Ana", `"PET", "PEAD", "filme"`) == "accepted"
  expect complaint(1, "Ana", `"PET", "PEAD", "filme", "papel"`)
    == "Ana picks more materials than the station has bins"
}
