// One plan's details, as show prints them.
import server/scenarios { CommandResult }
import ../helpers { brisk, short_example }
import ../main { expected, run_on, with_tool }
import ../setup { Roster, Setup }
import ./printed

test "show describes a plan" with scenarios {
  with_tool(() => {
    expect run_on(short_example(), "show", "--assignment usual --speed 12.5")
      == CommandResult { stdout: expected("show") }
    expect run_on(short_example(), "show", "--assignment usual --speed 12.5 --seed 2").stdout
      != expected("show")
  })
}

test "show takes any speed and seed, skips an empty station, and marks who's over" with scenarios {
  with_tool(() => {
    var world = setup.parse(brisk)
    world.belt.stations.insert(0, setup.Station { at_cm: 50, side: :right })
    world.sorters[1].picks_per_minute = 12
    world.assignments.retain(roster => roster.name == "all")
    for edit post in world.assignments[0].posts { post.station += 1 }
    expect run_on(world, "show", "--assignment ALL --speed 7.5 --seed -3")
      == CommandResult { stdout: expected("empty-station") }
  })
}

test "a material can be listed at 0%, and an item can be wider than the belt" with scenarios {
  with_tool(() => {
    var world = setup.parse(brisk)
    world.materials[1].item_cm = 90
    world.materials.insert(1, setup.Material {
      name: "vidro",
      percent: 0,
      item_grams: 300,
      item_cm: 10,
      bale: setup.Terms { kg: 5, price: 0.3, limit_percent: 5, lower_price: 0.1 },
    })

    world.assignments[1].posts[0].picks = ["PET", "vidro", "lata"]
    expect run_on(world, "show", "--assignment all --speed 12")
      == CommandResult { stdout: expected("odd-materials") }
  })
}

test "the income is shared among the sorters, and an empty station gets none" with scenarios {
  with_tool(() => {
    var world = short_example()
    world.belt.stations.insert(0, setup.Station { at_cm: 50, side: :left })
    world.assignments[0].posts[0].station = 7
    plan = run_on(world, "show", "--assignment usual --speed 12.5").stdout
    share = printed.centavos(printed.income(plan)) / 6
    expect share > 100
    expect plan.contains("equal share: R$ {share / 100}.{(share % 100).zero_pad(2)}.\n")
    expect plan.contains("\n7        Ana ") and not plan.contains("\n1 ")
  })
}

test "income from bales that are mostly rubbish comes with a warning" with scenarios {
  with_tool(() => {
    var world = Setup { ..setup.parse(brisk), shift_minutes: 60 }
    world.materials = [
      setup.Material { ..world.materials[2], percent: 1 },
      setup.Material { ..world.materials[3], percent: 99 },
    ]
    world.assignments = [Roster { ..world.assignments[0], name: "cans" }]
    for edit post in world.assignments[0].posts { post.picks = ["lata"] }
    expect run_on(world, "show", "--assignment cans --speed 12")
      == CommandResult { stdout: expected("rubbish") }
    expect run_on(world, "compare", "--tries 0").stdout
      .contains(expected("rubbish").trim_prefix("\"cans\" at 12 m/min"))
  })
}

test "each material that a buyer may refuse has its own warning" with scenarios {
  with_tool(() => {
    var world = Setup { ..setup.parse(brisk), mistake_percent: 30 }
    world.belt.speeds = [12]
    expect run_on(world, "compare", "--tries 0 --days 2")
      == CommandResult { stdout: expected("three-warnings") }
  })
}
