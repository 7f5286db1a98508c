// How one walker gets home when an exit is overlooked, a door is shut or a move overruns.

import ./house { House }

test "a way home that was overlooked is taken once it's seen again" {
  var house = House.with_ada(14, [("hall", 2)])
  house.arrive_to_find("ada", "hall", [("lab", 1), ("shed", 1), ("loft", 7), ("dock", 2)])
  house.arrive_to_find("ada", "lab", [("hall", 1)])
  house.arrive_to_find("ada", "hall", [("lab", 1), ("shed", 1), ("loft", 7)])
  house.arrive_to_find("ada", "shed", [("hall", 1)])
  expect house.arrive_to_find("ada", "hall", [("lab", 1), ("shed", 1), ("loft", 7), ("dock", 2)])
    == :go("dock")
  expect house.state("hall", "dock") == :leads_to("dock")
  expect house.state("hall", "loft") == :unexplored(:out_of_range(18))
}

test "a blocked exit is still blocked when it's seen again, unless it was retried meanwhile" {
  var house = House.new()
  house.room("dock", [("hall", 2)])
  expect house.join("ada", 10) == :go("hall") and house.blocked("ada") == :wait
  expect house.look("ada", []) == :wait and house.state("dock", "hall") == :gone
  expect house.look("ada", [("hall", 2)]) == :wait and house.state("dock", "hall") == :blocked
  expect house.look("ada", []) == :wait
  house.explorer.retry("dock", "hall")
  expect house.state("dock", "hall") == :unexplored(:missing)
  expect house.explorer.next("ada") == :wait and not house.explorer.real.is_complete()
  expect house.look("ada", [("hall", 2)]) == :go("hall")
}

test "looking again neither spends charge nor restores it" {
  var house = House.with_ada(10, [("hall", 2)])
  expect house.arrive_to_find("ada", "hall", [("dock", 9)]) == :stranded
  expect house.look("ada", [("dock", 9)]) == :stranded
  expect house.look("ada", [("dock", 8)]) == :go("dock")
  expect house.arrive_to_find("ada", "dock", [("hall", 2)]) == :recharge
  expect house.look("ada", [("hall", 2), ("shed", 0)]) == :recharge
}

test "looking again is refused for a moving or unknown walker, or two exits of one name" {
  var house = House.with_ada(10, [("hall", 2)])
  moving = copy house.explorer
  expect house.look("ada", []) fails :still_moving("ada")
  expect house.explorer.look("bob", []) fails :unknown_walker("bob")
  expect house.explorer == moving and house.explorer.next("ada") == :go("hall")

  expect house.blocked("ada") == :wait
  waiting = copy house.explorer
  expect house.look("ada", [("hall", 2), ("hall", 3)]) fails :duplicate_exit("hall")
  expect house.explorer == waiting and house.explorer.next("ada") == :wait
}

test "a walker that finds the door home shut keeps enough to go through it later" {
  var house = House.with_ada(10, [("hall", 2)])
  expect house.arrive_to_find("ada", "hall", [("dock", 2), ("loft", 7)]) == :go("dock")
  expect house.blocked("ada") == :stranded
  house.explorer.retry("hall", "dock")
  expect house.explorer.next("ada") == :go("dock")
}

test "a walker that overlooks its way home goes back to where it was" {
  var house = House.with_ada(20, [("hall", 2)])
  house.arrive_to_find("ada", "hall", [("lab", 1), ("shed", 1), ("dock", 2)])
  house.arrive_to_find("ada", "lab", [("hall", 1)])
  house.arrive_to_find("ada", "hall", [("lab", 1), ("shed", 1)])
  house.arrive_to_find("ada", "shed", [("hall", 1)])
  expect house.arrive_to_find("ada", "hall", [("lab", 1), ("shed", 1)]) == :stranded
  expect house.state("hall", "dock") == :gone
  expect house.look("ada", [("lab", 1), ("shed", 1), ("dock", 2)]) == :go("dock")
}

test "a walker that has never known a way home keeps nothing in reserve" {
  var house = House.new()
  house.room("dock", [("pit", 2)])
  expect house.join("ada", 10) == :go("pit")
  house.room("pit", [("loft", 7)])
  expect house.drop_into("ada", "pit") == :go("loft")
}

test "a walker that's cut off tries an exit just if it could still use the shut door afterward" {
  range = each(9, 10)
  var house = House.with_ada(range, [("hall", 2)])
  house.arrive_to_find("ada", "hall", [("dock", 2)])
  expect house.blocked("ada") == :stranded
  expect house.look("ada", [("dock", 2), ("yard", 3)])
    == if range == 10 { :go("yard") } else { :stranded }
}

test "a walker counts on a shut door only if it can't afford the long way round" {
  long_way = each(7, 8)
  var house = House.with_ada(20, [("hall", 2)])
  house.arrive_to_find("ada", "hall", [("yard", 1), ("dock", 2)])
  house.arrive_to_find("ada", "yard", [("dock", 5), ("hall", 1)])
  house.arrive_to_find("ada", "dock", [("hall", 2), ("yard", 5)])
  house.explorer.remove_walker("ada")
  house.room("hall", [("yard", 1), ("dock", 2), ("lab", 1)])
  house.room("yard", [("dock", long_way), ("hall", 1)])
  for room in ["hall", "yard"] { house.glance(room) }

  // She gets to the hall with 8, and doesn't see the dock. The lab would cost her 2 of that.
  expect house.join("ada", 10) == :go("hall")
  house.room("hall", [("yard", 1), ("lab", 1)])
  expect house.drop_into("ada", "hall") == if long_way == 7 { :go("yard") } else { :go("lab") }
}

test "a walker that couldn't get home even through the shut door keeps nothing in reserve" {
  var house = House.with_ada(10, [("hall", 2)])
  expect house.arrive_to_find("ada", "hall", [("dock", 2), ("loft", 7)]) == :go("dock")
  expect house.blocked("ada", charge: 1) == :stranded
  expect house.look("ada", [("dock", 2), ("loft", 1)]) == :go("loft")
}

test "a homebound walker looks for an exit again when it's cut off" {
  var house = House.with_ada(20, [("hall", 1)])
  house.arrive_to_find("ada", "hall", [("lab", 1), ("dock", 1)])
  house.arrive_to_find("ada", "lab", [("shed", 1), ("hall", 1)])
  house.arrive_to_find("ada", "shed", [("lab", 1)])

  // The door home goes, and the shed turns out to have another exit.
  house.overlook("hall", "dock")
  house.add_exit("shed", "yard", 1)
  expect house.arrive_to_find("ada", "lab", [("shed", 1), ("hall", 1)]) == :go("shed")
}

// She has paid 4 to get to the hall, which was listed at 2.
fn after_overrun() -> House {
  var house = House.with_ada(12, [("hall", 2)])
  expect house.arrive_to_find("ada", "hall", [("dock", 2), ("lab", 3)], charge: 8) == :go("dock")
  expect house.cost("dock", "hall") == 4 and house.cost("hall", "dock") == 4
  house
}

test "a move's overrun is expected on its way back too" {
  var house = after_overrun()
  expect house.arrive_to_find("ada", "dock", [("hall", 2)], charge: 4) == :recharge
    and house.recharge("ada") == :wait
  expect house.state("hall", "lab") == :unexplored(:out_of_range(14))
}

test "a way back that's been measured goes by its own cost" {
  var house = after_overrun()
  expect house.arrive_to_find("ada", "dock", [("hall", 2)], charge: 6) == :recharge
  expect house.cost("dock", "hall") == 4 and house.cost("hall", "dock") == 2
  expect house.recharge("ada") == :go("hall")
  expect house.arrive_to_find("ada", "hall", [("dock", 2), ("lab", 3)], charge: 8) == :go("lab")
  expect house.cost("hall", "dock") == 2
}

test "an overrun lasts on the way back until that's retried, and counts again after a retry" {
  var house = after_overrun()
  house.explorer.retry("dock", "hall")
  expect house.cost("dock", "hall") == 2 and house.cost("hall", "dock") == 4
  house.explorer.retry("hall", "dock")
  expect house.cost("hall", "dock") == 2

  house.arrive_to_find("ada", "dock", [("hall", 2)], charge: 6)
  house.explorer.retry("hall", "dock")
  expect house.recharge("ada") == :go("hall")
  house.arrive_to_find("ada", "hall", [("dock", 2), ("lab", 3)], charge: 7)
  expect house.cost("hall", "dock") == 5
}

test "only a later overrun replaces the one that a way back was taken to share" {
  var house = House.with_ada(20, [("hall", 2)])
  house.arrive_to_find("ada", "hall", [("dock", 2), ("lab", 4)], charge: 12)
  house.arrive_to_find("ada", "dock", [("hall", 2)])
  house.explorer.retry("dock", "hall")
  expect house.recharge("ada") == :go("hall")
  (spent, listed, cost) = each((2, 2, 8), (3, 2, 3), (9, 2, 9), (3, 5, 5))
  house.arrive_to_find("ada", "hall", [("dock", listed), ("lab", 4)], charge: 20 - spent)
  expect house.cost("hall", "dock") == cost
}

test "a way back that's listed higher than an overrun isn't held to it" {
  var house = House.with_ada(6, [("hall", 2)])
  listed = each(4, 5)
  expect house.arrive_to_find("ada", "hall", [("dock", listed)], charge: 2) == :stranded
  expect house.cost("hall", "dock") == listed
  expect house.look("ada", [("dock", 1)]) == if listed == 5 { :go("dock") } else { :stranded }
}

test "a charge that's only given now and then blames the last move" {
  var house = House.with_ada(99, [("hall", 10)])
  house.arrive_to_find("ada", "hall", [("dock", 10), ("lab", 10)])
  house.arrive_to_find("ada", "lab", [("hall", 10)], charge: 99 - 11 - 11)
  expect house.explorer.real.map().exits.map(exit => exit.cost) == [10, 10, 12, 12]
}

test "a stranded walker that keeps asking sets out once another lists a cost that it can afford" {
  var house = House.new()
  house.room("dock", [("pit", 1)])
  house.room("pit", [("stairs", 10)])
  expect house.join("ada", 10) == :go("pit")
  expect house.drop_into("ada", "pit") == :stranded
  for _ in 0..2 { expect house.explorer.next("ada") == :stranded }

  house.room("pit", [("stairs", 9)])
  expect house.join("bob", 0, home: "pit") == :wait
  expect house.explorer.next("ada") == :go("stairs")
}
