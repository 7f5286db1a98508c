// How the caller keeps walkers from counting on a door that it knows to be locked.

import ./house { House }

// Zed has mapped all but the loft, and Ada has been told to go from the hall to the lab.
fn at_lab_door() -> House {
  var house = House.new()
  house.room("dock", [("hall", 1), ("lab", 6)])
  house.room("hall", [("dock", 1), ("lab", 1)])
  house.room("lab", [("dock", 6), ("hall", 1), ("loft", 1)])
  house.room("loft", [("lab", 1)])
  house.join("zed", 100)
  for node in ["hall", "lab", "dock"] { house.arrive("zed", node) }
  house.explorer.remove_walker("zed")
  house.join("ada", 11)
  expect house.arrive("ada", "hall") == :go("lab")
  house
}

test "case 5: a walker isn't sent round behind a door that's locked on both sides" {
  var house = at_lab_door()
  house.explorer.blocked("ada", none)
  house.arrive("ada", "dock")
  expect house.recharge("ada") == :wait and house.explorer.real.is_finished()
  expect house.state("hall", "lab") == :blocked and house.state("lab", "hall") == :blocked
  expect house.state("lab", "loft") == :unexplored(:out_of_range(14))

  house.explorer.retry("hall", "lab")
  for node in ["hall", "lab", "loft"] { house.arrive("ada", node) }
  expect house.arrive("ada", "lab", charge: 7) == :go("dock")
}
