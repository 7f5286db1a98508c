// How walkers use the chargers that they find.

import mapwalk { Exit }
import ./house { House }
import ./outing { Outing, Rover }
import ./site { Site }

test "the map lists each charger once, in the order that their nodes were discovered" {
  var house = House.new()
  for name in ["dock", "hall", "bay", "lab"] {
    house.room(name, [])
    house.join(name, 0, home: name, has_charger: name == "lab")
  }

  for name in ["bay", "dock", "bay"] { house.explorer.look(name, [], has_charger: true) }
  house.explorer.look("lab", [])
  house.explorer.remove_walker("bay")
  expect house.chargers() == ["dock", "bay", "lab"]
}

test "a charger can't be taken back, so a walker at a broken one has to be removed" {
  var house = House.new()
  house.room("dock", [("hall", 2)])
  house.room("hall", [("dock", 2)])
  expect house.join("ada", 10) == :go("hall")
  expect house.arrive("ada", "hall", has_charger: true) == :recharge
  expect house.explorer.look("ada", house.rooms["hall"], has_charger: false) == :recharge
  expect house.chargers() == ["hall"] and not house.explorer.real.is_finished()
  house.explorer.remove_walker("ada")
  expect house.chargers() == ["hall"] and house.explorer.real.is_finished()
}

test "walkers recharge together at a charger, and hold no exit meanwhile" {
  var house = House.new()
  house.room("dock", [("bay", 2)])
  house.room("bay", [("dock", 2), ("lab", 1)])
  house.join("ada", 10)
  expect house.arrive("ada", "bay", has_charger: true) == :recharge
  expect house.join("bob", 10) == :go("bay")
  expect house.state("bay", "lab") == :unexplored(:assigned("bob"))
  expect house.arrive("bob", "bay") == :recharge
  expect house.state("bay", "lab") == :unexplored(:queued) and not house.explorer.real.is_finished()
  expect house.recharge("bob") == :go("lab") and house.recharge("ada") == :go("dock")
}

test "a walker that's full neither recharges nor waits at a charger" {
  var house = House.new()
  house.room("dock", [("bay", 0)])
  house.room("bay", [("dock", 0)])
  house.join("ada", 10)
  expect house.arrive("ada", "bay", has_charger: true) == :go("dock")
  expect house.arrive("ada", "dock") == :wait
}

test "a charger takes a walker farther, and lowers the range that an exit needs" {
  var house = House.new()
  house.room("dock", [("hall", 3)])
  house.room("hall", [("dock", 3), ("bay", 2)])
  house.room("bay", [("hall", 2), ("lab", 4)])
  house.room("lab", [("bay", 4), ("loft", 2)])
  house.join("ada", 10)
  house.arrive("ada", "hall")
  house.arrive("ada", "bay", has_charger: true)
  house.recharge("ada")
  house.arrive("ada", "lab")
  house.arrive("ada", "bay")
  house.recharge("ada")
  house.arrive("ada", "hall")
  house.arrive("ada", "dock")
  expect house.recharge("ada") == :wait and house.chargers() == ["bay"]
  expect house.state("lab", "loft") == :unexplored(:out_of_range(12))
}

// Ada is at the hall with 1 left, having been to the lab.
fn house_after_lab() -> House {
  var house = House.new()
  house.room("dock", [("hall", 2)])
  house.room("hall", [("dock", 2), ("bay", 1), ("lab", 4)])
  house.room("bay", [("hall", 1)])
  house.room("lab", [("hall", 4)])
  house.join("ada", 10)
  house.arrive("ada", "hall")
  house.arrive("ada", "bay", has_charger: true)
  house.recharge("ada")
  house.arrive("ada", "hall")
  house.arrive("ada", "lab")
  expect house.arrive("ada", "hall") == :go("bay")
  house
}

test "a walker only keeps enough to reach a charger, and goes home by way of it" {
  var house = house_after_lab()
  house.arrive("ada", "bay")
  expect house.recharge("ada") == :go("hall")
  expect house.arrive("ada", "hall") == :go("dock")
}

test "a walker whose way to its charger is shut is stranded until it opens" {
  var house = house_after_lab()
  expect house.blocked("ada") == :stranded
  house.explorer.retry("hall", "bay")
  expect house.explorer.next("ada") == :go("bay")
}

test "a walker that has enough to get home makes no detour to a charger" {
  var house = House.new()
  house.room("dock", [("hall", 2)])
  house.room("hall", [("dock", 2), ("bay", 1), ("lab", 3)])
  house.room("bay", [("hall", 1)])
  house.room("lab", [("hall", 3)])
  range = each(8, 9)
  house.join("ada", range)
  house.arrive("ada", "hall")
  house.arrive("ada", "bay", has_charger: true)
  house.recharge("ada")
  house.arrive("ada", "hall")
  house.arrive("ada", "lab")
  expect house.arrive("ada", "hall") == if range == 9 { :go("dock") } else { :go("bay") }
}

test "a charger that another walker reports frees one that's stranded" {
  var house = House.new()
  house.room("dock", [("hall", 2)])
  house.room("hall", [("dock", 2)])
  house.join("ada", 4)
  expect house.explorer.arrive("ada", "hall", house.rooms["hall"], "dock", charge: 1) == :stranded
  house.join("bob", 0, home: "hall", has_charger: true)
  expect not house.explorer.real.is_finished() and house.recharge("ada") == :go("dock")
}

// Ada has found the bay's charger, and been removed.
fn house_with_far_bay() -> House {
  var house = House.new()
  house.room("dock", [("bay", 10)])
  house.room("bay", [("dock", 10), ("lab", 3)])
  house.join("ada", 20)
  expect house.arrive("ada", "bay", has_charger: true) == :recharge
  house.explorer.remove_walker("ada")
  house
}

test "a walker that has the range heads for a charger, and holds no exit meanwhile" {
  var house = house_with_far_bay()
  expect house.join("cy", 9) == :wait
    and house.state("bay", "lab") == :unexplored(:out_of_range(10))
  expect house.join("bob", 10) == :go("bay") and house.state("bay", "lab") == :unexplored(:queued)
  house.arrive("bob", "bay")
  expect house.recharge("bob") == :go("lab")
}

test "an exit needs enough range to get home from its charger, by a usable way" {
  var house = house_with_far_bay()
  house.join("cy", 9)
  house.rooms["bay"][0].cost = 11
  house.glance("bay")
  expect house.state("bay", "lab") == :unexplored(:out_of_range(11))
  house.overlook("bay", "dock")
  expect house.state("bay", "lab") == :unexplored(:no_route)
}

test "a walker heads for a stop that has work, though home is nearer" {
  var house = House.new()
  house.room("dock", [("hall", 2)])
  house.room("hall", [("dock", 2), ("bay", 3), ("shed", 1)])
  house.room("bay", [("hall", 3), ("lab", 4)])
  house.room("shed", [("hall", 1)])
  house.join("bob", 20)
  house.arrive("bob", "hall")
  expect house.arrive("bob", "bay", has_charger: true) == :recharge
  house.explorer.remove_walker("bob")
  house.join("ada", 10)
  for node in ["hall", "shed", "hall", "bay"] { house.arrive("ada", node) }
  expect house.recharge("ada") == :go("lab")
}

test "a charger that has no way home is used, but doesn't count" {
  var house = House.new()
  house.room("dock", [("hall", 4)])
  house.room("hall", [("dock", 4), ("pit", 1), ("lab", 2)])
  house.join("ada", 20)
  expect house.arrive("ada", "hall") == :go("pit")
  expect house.explorer.arrive("ada", "pit", [], back: none, has_charger: true) == :recharge
  expect house.recharge("ada") == :stranded
  expect house.join("bob", 10) == :wait
  expect house.state("hall", "lab") == :unexplored(:out_of_range(12))
}

test "another's home is only a charger once a report that's accepted says so" {
  var house = House.new()
  house.room("hall", [("dock", 2), ("lab", 4)])
  house.room("dock", [("hall", 2)])
  expect house.join("bob", 0, home: "hall") == :wait
  house.join("ada", 10)
  expect house.arrive("ada", "hall") == :go("dock")

  twice = [Exit { name: "dock", cost: 2 }, Exit { name: "dock", cost: 3 }]
  expect house.explorer.look("bob", twice, has_charger: true) fails :duplicate_exit("dock")
  expect house.chargers() == []
  expect house.explorer.look("bob", house.rooms["hall"], has_charger: true) == :wait
  house.arrive("ada", "dock")
  house.recharge("ada")
  house.arrive("ada", "hall")
  expect house.recharge("ada") == :go("lab")
}

test "a walker heads for the nearest stop with work, and on a tie for the one discovered last" {
  to_west = each(5, 6, 7)
  var house = House.scouted([("dock", "west", to_west), ("dock", "east", 6)], ["west", "east"])
  for room in ["east", "west"] { house.add_exit(room, "lab", 4) }
  expect house.join("ada", 10) == if to_west == 5 { :go("west") } else { :go("east") }
}

test "the nearest stop goes by the whole cost of a way that the walker can afford" {
  passages = [
    ("dock", "hall", 8),
    ("hall", "bay", 2),
    ("hall", "west", 4),
    ("dock", "yard", 7),
    ("yard", "east", 7),
  ]
  var house = House.scouted(passages, ["bay", "west", "yard", "east"])
  for room in ["east", "west"] { house.add_exit(room, "lab", 5) }

  // With a range of 11, the way west is by the bay, and costs 16 and not 12.
  range = each(11, 12)
  expect house.join("ada", range) == if range == 12 { :go("hall") } else { :go("yard") }
}

test "a walker doesn't head for a stop to take an exit over, however far off its holder is" {
  var house =
    House.scouted([("dock", "bay", 6), ("dock", "hall", 1), ("hall", "yard", 50)], ["bay"])
  house.add_exit("bay", "lab", 4)
  expect house.join("bob", 999, home: "yard") == :go("hall")
  expect house.join("ada", 10) == :wait
  house.explorer.remove_walker("bob")
  expect house.explorer.next("ada") == :go("bay")
}

// Otherwise she'd go home, and could do the same to him while he recharged, and so on forever.
test "a walker that has recharged takes its exit back from one that has yet to recharge there" {
  var house = House.scouted([("dock", "hall", 2), ("hall", "bay", 0)], ["bay"])
  house.add_exit("bay", "lab", 1)
  house.join("ada", 10)
  house.arrive("ada", "hall")
  expect house.arrive("ada", "bay") == :recharge and house.join("bob", 10) == :go("hall")
  if each(true, false) { house.arrive("bob", "hall") }
  expect house.state("bay", "lab") == :unexplored(:assigned("bob"))
  expect house.recharge("ada") == :go("lab")
}

test "a walker that has recharged leaves its exit to one that's nearer, or as near and needn't stop" {
  passages = [
    ("dock", "bay", 2),
    ("bay", "hall", 1),
    ("yard", "hall", 1),
    ("shed", "hall", 0),
    ("loft", "shed", 1),
  ]
  var house = House.scouted(passages + [("cellar", "yard", 1)], ["bay", "shed"])
  house.add_exit("hall", "lab", 1)
  house.join("ada", 10)
  expect house.arrive("ada", "bay") == :recharge
  house.join("bob", 10, home: each("cellar", "loft"))
  expect house.recharge("ada") == :go("dock")
}

// Ada is on her way from the dock to the hall, heading for the bay by way of the yard. The way by
// the shed costs 1 more.
fn house_with_errand() -> House {
  passages = [
    ("dock", "hall", 2),
    ("hall", "yard", 2),
    ("yard", "bay", 2),
    ("hall", "shed", 2),
    ("shed", "bay", 3),
  ]
  var house = House.scouted(passages, ["bay"])
  house.add_exit("bay", "lab", 4)
  expect house.join("ada", 10) == :go("hall")
  house
}

test "a walker that's heading for a stop takes an exit that it passes, but looks for no other" {
  var house = house_with_errand()
  room = each("hall", "shed")
  house.add_exit(room, "closet", 1)
  expect house.arrive("ada", "hall") == if room == "hall" { :go("closet") } else { :go("yard") }
}

test "a walker that's heading for a stop changes its way as soon as another is the cheapest" {
  var house = house_with_errand()
  if each(true, false) {
    house.overlook("yard", "bay")
  } else {
    house.rooms["shed"] = [Exit { name: "hall", cost: 2 }, Exit { name: "bay", cost: 1 }]
    house.glance("shed")
  }

  expect house.arrive("ada", "hall") == :go("shed")
}

test "a walker that can no longer get to its stop, or home from there, chooses afresh" {
  var house = house_with_errand()
  is_way_there = each(true, false)
  for room in ["yard", "shed"] {
    if is_way_there { house.overlook(room, "bay") } else { house.overlook("bay", room) }
  }

  expect house.arrive("ada", "hall") == :go("dock")
}

test "a walker carries on to its stop though another has taken the exit there" {
  var house = house_with_errand()
  expect house.join("bob", 8, home: "bay") == :go("lab")
  for node in ["hall", "yard", "bay"] { house.arrive("ada", node) }
  expect house.recharge("ada") == :go("yard")
}

test "a walker that's cut off heads for a charger that has work, and then for the shut door" {
  var house = House.scouted([("dock", "hall", 2), ("hall", "bay", 6)], ["bay"])
  house.add_exit("bay", "lab", 4)
  house.room("lab", [("bay", 4)])
  house.join("ada", 10)
  house.overlook("hall", "dock")
  expect house.drop_into("ada", "hall") == :go("bay")
  for node in ["bay", "lab", "bay"] {
    if house.arrive("ada", node) == :recharge { house.recharge("ada") }
  }

  expect house.arrive("ada", "hall") == :stranded
}

test "a walker that couldn't get home doesn't head for a charger, but recharges at one it reaches" {
  var house = House.new()
  house.room("dock", [("pit", 1)])
  house.room("pit", [("bay", 3)])
  house.room("bay", [("pit", 3), ("lab", 8)])
  house.room("lab", [("bay", 1), ("loft", 3)])
  house.join("ada", 10)
  expect house.drop_into("ada", "pit") == :go("bay")
  house.arrive("ada", "bay", has_charger: true)
  expect house.recharge("ada") == :go("lab")
  expect house.arrive("ada", "lab") == :stranded
}

test "a walker that's blocked on its last step to a charger chooses afresh" {
  var house = House.scouted(
    [("dock", "hall", 3), ("hall", "bay", 1), ("hall", "yard", 1), ("yard", "bay", 1)],
    ["bay"],
  )
  house.add_exit("bay", "lab", 4)
  house.join("ada", 9)
  expect house.arrive("ada", "hall") == :go("bay")
  house.overlook("bay", "lab")
  expect house.blocked("ada") == :go("dock")
}

// test/large.stet checks how long this takes.
test "four walkers map a floor that's far beyond their range" {
  set_time_limit(120s)
  site = Site.floor_with_chargers(100, [:west, :east, :north, :south], cost: 10)
  outing = Outing { site, rovers: [Rover { range: 300 }; 4], asking: :on_every_turn }
  map = outing.explore("the floor").map
  expect map.nodes.size == 10_000 and map.chargers.size == 100
}
