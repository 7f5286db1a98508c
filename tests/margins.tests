// How walkers keep their safety margins.

import ./house { House }

fn small_house() -> House {
  var house = House.new()
  house.room("dock", [("hall", 2)])
  house.room("hall", [("dock", 2), ("lab", 3), ("bay", 2)])
  house.room("bay", [("hall", 2)])
  house
}

fn after_case_1() -> House {
  var house = small_house()
  house.join("ada", 10, margin: 2)
  for node in ["hall", "bay", "hall", "dock"] { house.arrive("ada", node) }
  expect house.recharge("ada") == :wait
  house
}

test "case 1: a walker leaves an exit that would take its margin" {
  house = after_case_1()
  expect house.explorer.real.is_finished()
  expect house.state("hall", "lab") == :unexplored(:out_of_range(12))
}

test "case 3: each walker needs its own margin, and the map gives the least range" {
  var house = after_case_1()
  expect house.join("bob", 10, margin: 1) == :wait
  expect house.state("hall", "lab") == :unexplored(:out_of_range(11))
  expect house.join("cy", 11, margin: 1) == :go("hall")
  expect house.state("hall", "lab") == :unexplored(:assigned("cy"))
}

test "a walker may join with all of its range as its margin, but no more" {
  var house = small_house()
  before = copy house.explorer.real
  expect house.join("bob", 5, has_charger: true, margin: 6) fails :margin_over_range
  expect house.explorer.real == before
  expect house.join("bob", 5, margin: 5) == :wait
}

// Ada is on her way back from the lab to the hall, having recharged at the bay.
fn leaving_lab() -> House {
  var house = House.new()
  house.room("dock", [("hall", 2)])
  house.room("hall", [("dock", 2), ("bay", 1), ("lab", 4)])
  house.room("bay", [("hall", 1)])
  house.room("lab", [("hall", 4)])
  house.join("ada", 12, margin: 2)
  house.arrive("ada", "hall")
  house.arrive("ada", "bay", has_charger: true)
  house.recharge("ada")
  for node in ["hall", "lab"] { house.arrive("ada", node) }
  house
}

test "case 6: a walker goes home by way of a charger, to keep its margin" {
  var house = leaving_lab()
  for node in ["hall", "bay"] { house.arrive("ada", node) }
  house.recharge("ada")
  expect house.arrive("ada", "hall") == :go("dock")
}

test "a charger only counts if a walker could get home from there with its margin" {
  var house = House.scouted([("dock", "bay", 8)], ["bay"])
  house.add_exit("bay", "lab", 1)
  expect house.join("ada", 10, margin: 3) == :wait
  expect house.state("bay", "lab") == :unexplored(:out_of_range(11))
  expect house.join("bob", 10, margin: 2) == :go("bay")
}

test "a walker's ways are kept when another that went by the same ones leaves" {
  var house = House.scouted([("dock", "bay", 8)], ["bay"])
  house.join("ada", 10, margin: 2)
  house.join("bob", each(8, 10))
  house.explorer.remove_walker("bob")
  house.add_exit("bay", "lab", 1)
  expect house.explorer.next("ada") == :go("bay")
}

test "a walker that knows no way home only takes an exit that leaves it its margin" {
  var house = House.new()
  house.room("dock", [("pit", 1)])
  house.room("pit", [("lab", 8), ("bay", 7)])
  house.join("ada", 10, margin: 2)
  expect house.explorer.arrive("ada", "pit", house.rooms["pit"], back: none) == :go("bay")
}
