// The proof would say nothing if no real run met a Run's conditions, so this makes one that does.

fn World.join(edit self, a: Str, b: Str, cost: Cost) {
  @nodes.get_or_insert(a, Map()).put(b, Passage { to: b, back: a, cost })
  @nodes.get_or_insert(b, Map()).put(a, Passage { to: a, back: b, cost })
}

fn World.exits(self, node: Str) -> List<Exit> {
  @nodes[node].map((name, passage) => Exit { name, cost: passage.cost })
}

fn house() -> World {
  var world = World { nodes: Map() }
  world.join("dock", "hall", 2)
  world.join("dock", "shed", 3)
  world.join("hall", "shed", 0)
  world.join("hall", "roof", 4)
  world
}

test "a run that meets the proof's conditions maps its whole world" {
  world = house()
  gives_charge = each(true, false)
  var run = Run.new(world)
  run.join("ada", 12, "dock", world.exits("dock"))
  run.join("bo", 6, "shed", world.exits("shed"))
  while not run.is_finished() {
    for name in ["ada", "bo"] {
      if run.ahead_of(name) is some(passage) {
        run.walk(name, world.exits(passage.to).reversed(), gives_charge)
      } else if run.bodies[name].order is :recharge {
        run.recharge(name)
      } else {
        run.ask(name)
      }
    }
  }

  expect not run.has_had_mishap
  run.retry("dock", "hall")
  run.leave("bo")
  expect run.explorer.is_complete() and run.explorer.map().nodes.size == 4
  expect run.bodies.values()
    == [Body { home: "dock", range: 12, node: "dock", charge: 12, order: :wait }]
}

test "a run with a shut door and an overlooked exit meets the proof's conditions" {
  world = house()
  var run = Run.new(world)
  run.join("ada", 4, "dock", world.exits("dock"))
  run.walk("ada", world.exits("hall")[..1], false)
  run.jam("ada", each(true, false))
  run.look("ada", [])
  run.retry("hall", "dock")
  expect run.bodies["ada"].order == :stranded and run.is_finished()
  run.look("ada", world.exits("hall")[..1])
  expect run.bodies["ada"].order == :go("dock")
}

test "a run in which a door is marked meets the proof's conditions" {
  world = house()
  var run = Run.new(world)
  run.join("ada", 4, "dock", world.exits("dock"))
  run.walk("ada", world.exits("hall")[..1], false)
  run.jam("ada", false)
  run.mark("dock", "hall")
  run.retry("hall", "dock")
  run.ask("ada")
  expect run.bodies["ada"].order == :go("dock")
}

test "a run that goes home by way of a charger meets the proof's conditions" {
  world = World { ..house(), chargers: Set.of(["hall"]) }
  gives_charge = each(true, false)
  var run = Run.new(world)
  run.join("ada", 8, "dock", world.exits("dock"))
  while not run.is_finished() {
    if run.ahead_of("ada") is some(passage) {
      run.walk("ada", world.exits(passage.to), gives_charge, world.chargers.has(passage.to))
    } else {
      run.recharge("ada")
    }
  }

  expect run.explorer.is_complete() and run.explorer.map().chargers == ["hall"]
}

test "a run whose walker has to spend a margin that was raised meets the proof's conditions" {
  world = house()
  var run = Run.new(world)
  run.join("ada", 12, "dock", world.exits("dock"), margin: 1)
  run.set_margin("ada", 11)
  run.walk("ada", world.exits("hall"), each(true, false))
  expect run.bodies["ada"].order == :go("dock")
}

test "the proof doesn't cover a dearer way back, and counts an exit that's left out as a mishap" {
  var world = house()
  expect not world.has_just("dock", world.exits("dock")[1..])
  world.nodes["roof"]["hall"].cost = 5
  expect not world.is_two_way()
}
