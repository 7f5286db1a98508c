// How the caller keeps walkers from counting on a door that it knows to be locked.

import mapwalk { Problem }
import ./house { House }

// Zed has mapped all but the loft, and Ada has been told to go from the hall to the lab.
fn at_lab_door() -> House {
  var house = House.new()
  house.room("dock", [("hall", 1), ("lab", 6)])
  house.room("hall", [("dock", 1), ("lab", 1)])
  house.room("lab", [("dock", 6), ("hall", 1), ("loft", 1)])
  house.room("loft", [("lab", 1)])
  house.join("zed", 100)
  for node in ["hall", "lab", "dock"] { house.arrive("zed", node) }
  house.explorer.remove_walker("zed")
  house.join("ada", 11)
  expect house.arrive("ada", "hall") == :go("lab")
  house
}

test "a walker isn't sent round behind a door that's locked on both sides" {
  var house = at_lab_door()
  house.explorer.mark_blocked("lab", "hall")
  house.blocked("ada")
  house.arrive("ada", "dock")
  expect house.recharge("ada") == :wait and house.explorer.real.is_finished()
  expect house.state("hall", "lab") == :blocked and house.state("lab", "hall") == :blocked
  expect house.state("lab", "loft") == :unexplored(:out_of_range(14))

  house.explorer.retry("hall", "lab")
  for node in ["hall", "lab", "loft"] { house.arrive("ada", node) }
  expect house.arrive("ada", "lab", charge: 7) == :go("dock")
}

test "the far side of a blocked door is counted on unless it's marked" {
  var house = at_lab_door()
  house.blocked("ada")
  house.arrive("ada", "dock")
  expect house.recharge("ada") == :go("lab") and house.state("lab", "hall") == :leads_to("hall")
}

test "marking is refused unless the exit is known to lead somewhere" {
  var house = at_lab_door()
  before = copy house.explorer.real
  expect house.explorer.mark_blocked("lab", "loft") fails :unknown_destination("loft")
  expect house.explorer.mark_blocked("hall", "attic") fails :unknown_exit("attic")
  expect house.explorer.mark_blocked("attic", "hall") fails :unknown_exit("hall")
  expect house.explorer.real == before
}

test "marking again changes nothing, and a move that's under way stands" {
  var house = at_lab_door()
  house.explorer.mark_blocked("hall", "lab")
  marked = copy house.explorer.real
  for _ in 0..20 { house.explorer.mark_blocked("hall", "lab") }
  expect house.explorer.real == marked and house.state("hall", "lab") == :blocked
  expect house.explorer.next("ada") == :go("lab")

  // As after another walker's report, getting through shows that it's open.
  house.arrive("ada", "lab")
  expect house.state("hall", "lab") == :leads_to("lab")
}

test "an exit that was blocked before anyone got through can't be marked" {
  var house = at_lab_door()
  house.arrive("ada", "lab")
  house.blocked("ada")
  expect house.explorer.mark_blocked("lab", "loft") fails :unknown_destination("loft")
}

test "an exit that's marked while it's left out is blocked once it's listed" {
  var house = at_lab_door()
  house.overlook("lab", "hall")
  house.explorer.mark_blocked("lab", "hall")
  expect house.state("lab", "hall") == :gone
  house.add_exit("lab", "hall", 1)
  expect house.state("lab", "hall") == :blocked
  house.explorer.retry("lab", "hall")
  expect house.state("lab", "hall") == :leads_to("hall")
}

test "a walker is stranded at a marked way home, and the run is finished until that's retried" {
  var house = House.new()
  house.room("dock", [("hall", 2)])
  house.room("hall", [("dock", 2), ("lab", 1)])
  house.room("lab", [("hall", 1)])
  expect house.join("ada", 10) == :go("hall")
  expect house.arrive("ada", "hall") == :go("lab")
  expect house.explorer.mark_blocked("hall", "lab") fails :unknown_destination("lab")
  expect "{Problem.unknown_destination("lab")}" == "the exit named lab isn't known to lead anywhere"

  house.explorer.mark_blocked("hall", "dock")
  expect house.arrive("ada", "lab") == :go("hall")
  expect house.arrive("ada", "hall") == :stranded
  expect house.explorer.real.is_finished() and house.explorer.real.is_complete()

  house.explorer.retry("hall", "dock")
  expect not house.explorer.real.is_finished() and house.explorer.next("ada") == :go("dock")
}
