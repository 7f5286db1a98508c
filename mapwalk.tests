fn exit(name: Str, cost: Cost) -> Exit { Exit { name, cost } }

const dock: List<Exit> = [exit("north", 2), exit("east", 3)]
const hall: List<Exit> = [exit("south", 2)]
const shed: List<Exit> = [exit("west", 3)]

test "a walker tries each exit, and recharges whenever it's home" {
  var explorer = Explorer.new()
  expect explorer.add_walker("ada", 6, "dock", dock) == :go("north")
  expect explorer.next("ada") == :go("north")
  expect explorer.arrive("ada", "hall", hall, back: "south") == :go("south")
  expect explorer.arrive("ada", "dock", dock, back: "north") == :recharge
  expect explorer.next("ada") == :recharge
  expect explorer.recharged("ada") == :go("east") and not explorer.is_complete()
  expect explorer.arrive("ada", "shed", shed, back: "west") == :go("west")
  expect explorer.is_complete() and not explorer.is_finished()
  expect explorer.arrive("ada", "dock", dock, back: "east") == :recharge
  expect explorer.recharged("ada") == :wait and explorer.is_finished()
}

test "an exit that can be reached but not returned from is left alone" {
  var explorer = Explorer.new()
  expect explorer.add_walker("ada", 3, "dock", dock) == :wait
  expect explorer.is_finished() and not explorer.is_complete()
}

test "each walker gets a different exit, and a spare one waits until there's more" {
  var explorer = Explorer.new()
  expect explorer.add_walker("ada", 20, "dock", dock) == :go("north")
  expect explorer.add_walker("bo", 20, "dock", dock) == :go("east")
  expect explorer.add_walker("cy", 20, "dock", dock) == :wait
  fork = hall + [exit("left", 1), exit("right", 1)]
  expect explorer.arrive("ada", "hall", fork, back: "south") == :go("left")
  expect explorer.next("cy") == :go("north")
  expect explorer.arrive("cy", "hall", fork, back: "south") == :go("right")
}

test "a home with no exits is complete at once" {
  var explorer = Explorer.new()
  expect not explorer.is_complete()
  expect explorer.add_walker("ada", 0, "cell", []) == :wait and explorer.is_complete()
}

test "a refused call changes nothing" {
  var explorer = Explorer.new()
  explorer.add_walker("ada", 6, "dock", dock)
  explorer.add_walker("bo", 0, "dock", dock)
  before = copy explorer
  expect explorer.add_walker("ada", 9, "shed", shed) fails :duplicate_walker("ada")
  expect explorer.add_walker("cy", 9, "shed", shed + shed) fails :duplicate_exit("west")
  expect explorer.arrive("cy", "hall", hall, "south") fails :unknown_walker("cy")
  expect explorer.arrive("bo", "hall", hall, "south") fails :not_moving("bo")
  expect explorer.arrive("ada", "hall", hall + hall, "south") fails :duplicate_exit("south")
  expect explorer.arrive("ada", "hall", hall, "down") fails :unknown_exit("down")
  expect explorer.recharged("ada") fails :still_moving("ada")
  expect explorer.recharged("cy") fails :unknown_walker("cy")
  expect explorer.next("cy") fails :unknown_walker("cy")
  expect explorer.blocked("bo") fails :not_moving("bo")
  expect explorer.blocked("cy") fails :unknown_walker("cy")
  expect explorer.retry("dock", "down") fails :unknown_exit("down")
  expect explorer.remove_walker("cy") fails :unknown_walker("cy")
  expect explorer.arrive("ada", "hall", hall, "south", charge: 7) fails :charge_over_range
  expect explorer.blocked("ada", charge: 7) fails :charge_over_range
  expect explorer == before
}

fn Explorer.state_of(self, node: Str, name: Str) -> ExitState? {
  @map().exits.first_where(exit => exit.node == node and exit.name == name)?.state
}

test "the map says where each exit leads, or why it's unexplored" {
  var explorer = Explorer.new()
  explorer.add_walker("ada", 10, "dock", dock)
  explorer.arrive("ada", "hall", hall + [exit("far", 4), exit("near", 3)], back: "south")
  expect explorer.map() == Survey {
    nodes: ["dock", "hall"],
    exits: [
      MappedExit { node: "dock", name: "north", cost: 2, state: :leads_to("hall") },
      MappedExit { node: "dock", name: "east", cost: 3, state: :unexplored(:queued) },
      MappedExit { node: "hall", name: "south", cost: 2, state: :leads_to("dock") },
      MappedExit { node: "hall", name: "far", cost: 4, state: :unexplored(:out_of_range(12)) },
      MappedExit { node: "hall", name: "near", cost: 3, state: :unexplored(:assigned("ada")) },
    ],
  }
}

test "a walker with the range that the map asks for is sent to the exit" {
  var explorer = Explorer.new()
  explorer.add_walker("ada", 3, "dock", dock)
  expect explorer.state_of("dock", "north") == :unexplored(:out_of_range(4))
  expect explorer.add_walker("bo", 4, "dock", dock) == :go("north")
}

test "a walker takes over an exit from one that's farther from it" {
  var explorer = Explorer.new()
  fork = [exit("back", 1), exit("left", 1), exit("right", 1)]
  explorer.add_walker("ada", 99, "dock", [exit("out", 1)])
  explorer.arrive("ada", "hall", [exit("in", 1), exit("on", 1)], back: "in")
  explorer.arrive("ada", "fork", fork, back: "back")
  expect explorer.add_walker("bo", 99, "dock", [exit("out", 1)]) == :go("out")
  expect explorer.state_of("fork", "right") == :unexplored(:assigned("bo"))

  // From the closet, ada is no nearer than bo, and turns for home. That takes it past the exit.
  expect explorer.arrive("ada", "closet", [exit("door", 1)], back: "door") == :go("door")
  expect explorer.state_of("fork", "right") == :unexplored(:assigned("bo"))
  expect explorer.arrive("ada", "fork", fork, back: "left") == :go("right")
  expect explorer.state_of("fork", "right") == :unexplored(:assigned("ada"))
  expect explorer.arrive("bo", "hall", [exit("in", 1), exit("on", 1)], back: "in") == :go("in")
}

test "a blocked exit counts as tried, until it's retried" {
  var explorer = Explorer.new()
  explorer.add_walker("ada", 10, "dock", dock)
  expect explorer.blocked("ada") == :go("east")
  expect explorer.blocked("ada") == :wait
  expect explorer.is_complete() and explorer.state_of("dock", "north") == :blocked
  explorer.retry("dock", "north")
  expect not explorer.is_complete() and not explorer.is_finished()
  expect explorer.next("ada") == :go("north")
}

test "a walker whose way home is shut is stranded until it opens" {
  var explorer = Explorer.new()
  explorer.add_walker("ada", 4, "dock", dock)
  explorer.arrive("ada", "hall", hall, back: "south")
  expect explorer.blocked("ada") == :stranded and explorer.is_finished()
  expect explorer.state_of("dock", "east") == :unexplored(:no_walker)
  explorer.retry("hall", "south")
  expect explorer.next("ada") == :go("south")
}

test "a door that only opens from one side stays blocked from the other" {
  var explorer = Explorer.new()
  explorer.add_walker("ada", 10, "hall", hall)
  explorer.blocked("ada")
  explorer.add_walker("bo", 10, "dock", dock)
  expect explorer.arrive("bo", "hall", hall, back: "south") == :stranded
  expect explorer.state_of("hall", "south") == :blocked
  explorer.retry("hall", "south")
  expect explorer.state_of("hall", "south") == :leads_to("dock")
}

test "once a way home has been retried, walkers go on past it" {
  var explorer = Explorer.new()
  start = [exit("north", 2)]
  explorer.add_walker("ada", 4, "dock", start)
  explorer.arrive("ada", "hall", hall + [exit("on", 3)], back: "south")
  expect explorer.blocked("ada") == :stranded
  explorer.remove_walker("ada")
  explorer.retry("hall", "south")
  expect explorer.add_walker("bo", 10, "dock", start) == :go("north")
}

test "a walker that can't afford the long way round goes home once the short one is retried" {
  var explorer = Explorer.new()
  doors = [exit("short", 2), exit("long", 9)]
  inside = doors[..] + [exit("on", 1)]
  explorer.add_walker("ada", 99, "dock", doors)
  explorer.arrive("ada", "hall", inside, back: "short")
  explorer.arrive("ada", "dock", doors, back: "long")
  explorer.add_walker("bo", 6, "dock", doors)
  explorer.arrive("bo", "hall", inside, back: "short")
  explorer.arrive("bo", "closet", [exit("out", 1)], back: "out")
  expect explorer.arrive("bo", "hall", inside, back: "on") == :go("short")
  expect explorer.blocked("bo") == :stranded
  explorer.retry("hall", "short")
  expect explorer.next("bo") == :go("short")
}

test "past a one-way edge, a walker looks for another way home" {
  var explorer = Explorer.new()
  explorer.add_walker("ada", 10, "top", [exit("slide", 1)])
  expect explorer.arrive("ada", "pit", [exit("ladder", 8)], back: none) == :go("ladder")
  expect explorer.arrive("ada", "top", [exit("slide", 1)], back: none) == :recharge
  expect explorer.is_complete()
}

test "nobody follows a walker down an edge that has no known way back" {
  var explorer = Explorer.new()
  explorer.add_walker("ada", 10, "top", [exit("slide", 1)])
  expect explorer.arrive("ada", "pit", [exit("ladder", 10)], back: none) == :stranded
  expect explorer.add_walker("bo", 99, "top", [exit("slide", 1)]) == :wait
  expect explorer.state_of("pit", "ladder") == :unexplored(:no_route)
  expect explorer.recharged("ada") == :go("ladder")
}

test "what's kept of a stranded walker's search doesn't make two explorers differ" {
  var explorer = Explorer.new()
  explorer.add_walker("ada", 10, "top", [exit("slide", 1)])
  explorer.arrive("ada", "pit", [exit("ladder", 12)], back: none)
  explorer.add_walker("bo", 0, "pit", [exit("ladder", 12), exit("rope", 11)])
  before = copy explorer
  expect explorer.next("ada") == :stranded and explorer == before
}

test "a removed walker's exit goes to another" {
  var explorer = Explorer.new()
  explorer.add_walker("ada", 10, "hall", hall)
  expect explorer.add_walker("bo", 10, "hall", hall) == :wait
  explorer.remove_walker("ada")
  expect explorer.next("bo") == :go("south")
  explorer.remove_walker("bo")
  expect explorer.state_of("hall", "south") == :unexplored(:no_walker)
  expect explorer.is_finished() and not explorer.is_complete()
}

test "a move that costs more than was listed turns a walker back, and counts until it's retried" {
  var explorer = Explorer.new()
  start = [exit("north", 2)]
  explorer.add_walker("ada", 10, "dock", start)
  expect explorer.arrive("ada", "hall", hall + [exit("on", 3)], "south", charge: 7) == :go("south")
  expect explorer.arrive("ada", "dock", start, "north", charge: 5) == :recharge
  expect explorer.recharged("ada") == :wait
  expect explorer.state_of("hall", "on") == :unexplored(:out_of_range(11))
  explorer.retry("dock", "north")
  expect explorer.next("ada") == :go("north")
}

test "an exit gets cheaper when it's listed so, though a walker reported its charge there" {
  var explorer = Explorer.new()
  start = [exit("north", 4)]
  explorer.add_walker("ada", 10, "dock", start)
  explorer.arrive("ada", "hall", [exit("south", 4), exit("on", 3)], "south", charge: 6)
  explorer.arrive("ada", "dock", start, "north", charge: 2)
  expect explorer.recharged("ada") == :wait

  explorer.add_walker("bo", 0, "dock", [exit("north", 1)])
  explorer.add_walker("cy", 0, "hall", [exit("south", 1), exit("on", 3)])
  expect explorer.next("ada") == :go("north")
}

test "a walker that can't afford its way home stays put until it's rescued" {
  var explorer = Explorer.new()
  explorer.add_walker("ada", 4, "dock", dock)
  expect explorer.arrive("ada", "hall", hall, "south", charge: 1) == :stranded
  expect explorer.recharged("ada") == :go("south")
}

test "what a blocked attempt spent is counted" {
  var explorer = Explorer.new()
  explorer.add_walker("ada", 10, "dock", dock)
  expect explorer.blocked("ada", charge: 8) == :recharge
}

test "an untried exit that a report leaves out isn't taken, and keeps the map incomplete" {
  var explorer = Explorer.new()
  explorer.add_walker("ada", 10, "dock", dock)
  explorer.arrive("ada", "hall", hall, back: "south")
  explorer.arrive("ada", "dock", [exit("north", 2)], back: "north")
  expect explorer.recharged("ada") == :wait and not explorer.is_complete()
  expect explorer.state_of("dock", "east") == :unexplored(:missing)
  expect explorer.add_walker("bo", 10, "dock", [exit("east", 3)]) == :go("east")
  expect explorer.state_of("dock", "north") == :gone
}

// From the hall, "far" needs a charge of 6 and "near" needs 4.
const hall_with_doors: List<Exit> = hall + [exit("far", 2), exit("near", 1)]

test "a blocked walker that doesn't report its charge has what it set out with" {
  var explorer = Explorer.new()
  explorer.add_walker("ada", 6, "dock", dock)
  expect explorer.arrive("ada", "hall", [exit("shut", 1)] + hall_with_doors, "south") == :go("shut")
  expect explorer.blocked("ada") == :go("near")
}

test "a move costs what it was ordered at, though its exit is repriced meanwhile" {
  var explorer = Explorer.new()
  explorer.add_walker("ada", 6, "dock", [exit("north", 2)])
  explorer.add_walker("bo", 0, "dock", [exit("north", each(0, 3, 7))])
  expect explorer.arrive("ada", "hall", hall_with_doors, "south") == :go("near")
}

test "the range that an exit needs is from the best home, whichever walker joined first" {
  var explorer = Explorer.new()
  homes = [
    ("dock", [exit("north", 2), exit("east", 30)]),
    ("hall", [exit("south", 2), exit("up", 30)]),
  ]
  for (home, exits) in homes { explorer.add_walker(home, 4, home, exits) }
  explorer.arrive("dock", "hall", homes[1].1, "south")
  expect explorer.state_of("dock", "east") == :unexplored(:out_of_range(60))
  expect explorer.state_of("hall", "up") == :unexplored(:out_of_range(60))
}

test "an exit that's exactly in range is queued" {
  var explorer = Explorer.new()
  explorer.add_walker("ada", 5, "dock", [exit("west", 3)] + dock)
  expect explorer.state_of("dock", "east") == :unexplored(:out_of_range(6))
  expect explorer.add_walker("bo", 6, "dock", [exit("west", 3)] + dock) == :go("west")
  expect explorer.state_of("dock", "east") == :unexplored(:queued)
}

test "a way back that costs more than the way out strands a walker that can't afford it" {
  var explorer = Explorer.new()
  cost = each(9, 10)
  expect explorer.add_walker("ada", 10, "top", [exit("down", 1)]) == :go("down")
  order = explorer.arrive("ada", "valley", [exit("up", cost)], back: "up")
  expect order == if cost == 9 { :go("up") } else { :stranded }
  expect explorer.add_walker("bo", 10, "top", [exit("down", 1)]) == :wait
}

test "a walker doesn't follow its route through an exit that's been left out since" {
  var explorer = Explorer.new()
  (start, middle) = ([exit("out", 1)], [exit("in", 1), exit("on", 1)])
  explorer.add_walker("ada", 99, "dock", start)
  explorer.arrive("ada", "hall", middle, "in")
  explorer.arrive("ada", "fork", [exit("back", 1), exit("left", 1), exit("right", 1)], "back")
  expect explorer.add_walker("bo", 99, "dock", start) == :go("out")

  // "on" is the next leg of bo's route.
  expect explorer.arrive("bo", "hall", [exit("in", 1)], "in") == :go("in")
}

test "an exit that's left out during a move stays so until it's listed, however the move ends" {
  var explorer = Explorer.new()
  start = [exit("north", 2)]
  explorer.add_walker("ada", 4, "dock", start)
  explorer.add_walker("bo", 10, "dock", [])
  gets_through = each(true, false)
  if gets_through {
    explorer.arrive("ada", "hall", hall + [exit("on", 1)], "south")
  } else {
    explorer.blocked("ada")
  }

  expect explorer.state_of("dock", "north") == :gone and explorer.next("bo") == :wait
  explorer.add_walker("cy", 0, "dock", start)
  expect explorer.state_of("dock", "north")
    == if gets_through { :leads_to("hall") } else { :blocked }
}

test "of two exits that are as near, a walker takes the one at the newer node" {
  var explorer = Explorer.new()
  (start, room) = ([exit("left", 1), exit("right", 1)], [exit("back", 1), exit("on", 5)])
  explorer.add_walker("ada", 2, "dock", start)
  for side in ["left", "right"] {
    explorer.arrive("ada", "{side} room", room, "back")
    explorer.arrive("ada", "dock", start, side)
    explorer.recharged("ada")
  }

  expect explorer.add_walker("bo", 99, "dock", start) == :go("right")
}

test "a walker turns back when another has come in by the exit that it was heading for" {
  var explorer = Explorer.new()
  (start, middle) = ([exit("out", 1)], [exit("in", 1), exit("on", 1)])
  fork = [exit("back", 1), exit("left", 1), exit("right", 1)]
  explorer.add_walker("ada", 99, "dock", start)
  explorer.arrive("ada", "hall", middle, "in")
  explorer.arrive("ada", "fork", fork, "back")
  expect explorer.add_walker("bo", 99, "dock", start) == :go("out")
  explorer.add_walker("cy", 99, "yard", [exit("gate", 1)])
  explorer.arrive("cy", "fork", fork, back: "right")
  expect explorer.arrive("bo", "hall", middle, "in") == :go("in")
}

test "it isn't finished once another has found a stranded walker's way home" {
  var explorer = Explorer.new()
  explorer.add_walker("ada", 10, "top", [exit("slide", 1)])
  explorer.add_walker("bo", 10, "pit", [exit("ladder", 1)])
  expect explorer.arrive("ada", "pit", [exit("ladder", 1)], back: none) == :stranded
  explorer.arrive("bo", "top", [exit("slide", 1)], back: none)
  explorer.remove_walker("bo")
  expect not explorer.is_finished() and explorer.next("ada") == :go("ladder")
}

test "a homebound walker isn't turned aside by passing an exit that's too dear or is held" {
  var explorer = Explorer.new()
  middle = [exit("in", 1), exit("side", 1), exit("on", 1), exit("cliff", each(1, 99))]
  explorer.add_walker("ada", 20, "dock", [exit("out", 1)])
  explorer.arrive("ada", "hall", middle, "in")
  explorer.arrive("ada", "room", [exit("back", 1), exit("locked", 1)], "back")
  explorer.blocked("ada")
  expect explorer.arrive("ada", "hall", middle, "side") == :go("on")
  explorer.add_walker("bo", 2, "hall", middle)
  expect explorer.arrive("ada", "attic", [exit("down", 1)], "down") == :go("down")

  // A search from the hall would now find work in the room.
  explorer.retry("room", "locked")
  expect explorer.arrive("ada", "hall", middle, "on") == :go("in")
}
