// Sorters who accept a steady rhythm.
import server/scenarios { CommandResult }
import ../helpers { alone, willing_pair }
import ../main { expected, refusal, run_on, with_tool }
import ../setup { Roster, RosterLine, Setup }

test "what one sorter lets pass goes on to the next, who needn't accept a rhythm" with scenarios {
  with_tool(() => {
    var world = willing_pair(240, ["Rita"])
    world.assignments = [
      Roster {
        name: "shared",
        posts: [
          RosterLine { station: 1, sorter: "Rita", picks: ["PET", "lata"], rhythm: 13 },
          RosterLine { station: 2, sorter: "Zé", picks: ["PET"] },
        ],
      },
    ]
    expect run_on(world, "show", "--assignment shared --speed 6")
      == CommandResult { stdout: expected("rhythm-shared") }

    world.assignments[0].posts[1].rhythm = 10
    expect run_on(world, "compare", "--tries 0")
      == refusal("assignment shared: Zé has a rhythm, but their accepts_rhythm isn't true")
  })
}

test "rhythms are shown by station, and can't be above one's own pace" with scenarios {
  with_tool(() => {
    var world = Setup {
      ..willing_pair(240, ["Rita", "Zé"]),
      picks_per_minute: 40,
      seconds_per_pick: 1.8,
    }

    world.belt.stations[1].at_cm = 100
    world.assignments = [
      Roster {
        name: "facing",
        posts: [
          RosterLine { station: 2, sorter: "Rita", picks: ["PET", "papel"], rhythm: 40 },
          RosterLine { station: 1, sorter: "Zé", picks: ["PET", "papel", "lata"], rhythm: 17 },
        ],
      },
    ]
    expect run_on(world, "show", "--assignment facing --speed 12 --seed 4")
      == CommandResult { stdout: expected("rhythm-facing") }

    world.assignments[0].posts[1].rhythm = 18
    expect run_on(world, "show", "--assignment facing --speed 12")
      == refusal("assignment facing: Zé's rhythm must be from 1 to their pace of 17")
  })
}

test "each assignment is tried again with rhythms, which keep the pace on any day" with scenarios {
  with_tool(() => {
    expect run_on(willing_pair(200, ["Rita", "Zé"]), "compare", "--tries 0 --seed 2")
      == CommandResult { stdout: expected("rhythm-everyone") }
  })
}

test "a row with rhythms is left out if an earlier one has the same plan" with scenarios {
  with_tool(() => {
    var world = willing_pair(120, ["Zé"])
    world.belt.speeds = [6]
    for index, (name, rhythm) in [("gentle", 12), ("steady", 17)] {
      var roster = Roster { ..world.assignments[index], name }
      roster.posts[1].rhythm = rhythm
      world.assignments.push(roster)
    }

    expect run_on(world, "compare", "--tries 0 --seed 2")
      == CommandResult { stdout: expected("rhythm-repeated") }
  })
}

test "the first guess has rhythms" with scenarios {
  with_tool(() => {
    var world = Setup { ..setup.parse(alone), assignments: [] }
    world.sorters[0].accepts_rhythm = true
    expect run_on(world, "compare", "--tries 0 --days 30")
      == CommandResult { stdout: expected("rhythm-alone") }
  })
}

test "someone who doesn't accept a rhythm can still rule out every plan" with scenarios {
  with_tool(() => {
    var world = willing_pair(240, ["Zé"])
    world.belt.speeds = [6]
    expect run_on(world, "compare", "--tries 0 --days 3")
      == CommandResult { exit_code: 1, stdout: expected("rhythm-over") }
  })
}
