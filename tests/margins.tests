// How walkers keep their safety margins.

import mapwalk { Exit }
import ./house { House }
import ./outing { Outing, Overrun, Rover }
import ./site { Site }

fn small_house() -> House {
  var house = House.new()
  house.room("dock", [("hall", 2)])
  house.room("hall", [("dock", 2), ("lab", 3), ("bay", 2)])
  house.room("bay", [("hall", 2)])
  house
}

fn with_lab_out_of_range() -> House {
  var house = small_house()
  house.join("ada", 10, margin: 2)
  for node in ["hall", "bay", "hall", "dock"] { house.arrive("ada", node) }
  expect house.recharge("ada") == :wait
  house
}

test "a walker leaves an exit that would take its margin" {
  house = with_lab_out_of_range()
  expect house.explorer.real.is_finished()
  expect house.state("hall", "lab") == :unexplored(:out_of_range(12))
}

test "a margin can be changed, but not to more than the range" {
  var house = with_lab_out_of_range()
  before = copy house.explorer.real
  expect house.explorer.set_margin("ada", 11) fails :margin_over_range
  expect house.explorer.set_margin("zed", 1) fails :unknown_walker("zed")
  expect house.join("bob", 5, margin: 6) fails :margin_over_range
  expect house.explorer.real == before
  expect house.state("hall", "lab") == :unexplored(:out_of_range(12))
  expect house.explorer.set_margin("ada", 10) == :wait
  expect house.state("hall", "lab") == :unexplored(:out_of_range(20))
  expect house.explorer.set_margin("ada", 0) == :go("hall")
  expect house.arrive("ada", "hall") == :go("lab")
}

test "each walker needs its own margin, and the map gives the least range" {
  var house = with_lab_out_of_range()
  expect house.join("bob", 10, margin: 1) == :wait
  expect house.state("hall", "lab") == :unexplored(:out_of_range(11))
  expect house.join("cy", 11, margin: 1) == :go("hall")
  expect house.state("hall", "lab") == :unexplored(:assigned("cy"))
}

test "a move that's under way stands, and the next goes by the new margin" {
  var house = small_house()
  expect house.join("ada", 10, margin: 2) == :go("hall")
  margin = each(0, 10)
  expect house.explorer.set_margin("ada", margin) == :go("hall")
  expect house.arrive("ada", "hall") == if margin == 0 { :go("lab") } else { :go("dock") }
}

test "a walker may join with all of its range as its margin, but no more" {
  var house = small_house()
  before = copy house.explorer.real
  expect house.join("bob", 5, has_charger: true, margin: 6) fails :margin_over_range
  expect house.explorer.real == before
  expect house.join("bob", 5, margin: 5) == :wait
}

// Ada is on her way back from the lab to the hall, having recharged at the bay.
fn leaving_lab() -> House {
  var house = House.new()
  house.room("dock", [("hall", 2)])
  house.room("hall", [("dock", 2), ("bay", 1), ("lab", 4)])
  house.room("bay", [("hall", 1)])
  house.room("lab", [("hall", 4)])
  house.join("ada", 12, margin: 2)
  house.arrive("ada", "hall")
  house.arrive("ada", "bay", has_charger: true)
  house.recharge("ada")
  for node in ["hall", "lab"] { house.arrive("ada", node) }
  house
}

test "a walker goes home by way of a charger, to keep its margin" {
  var house = leaving_lab()
  for node in ["hall", "bay"] { house.arrive("ada", node) }
  house.recharge("ada")
  expect house.arrive("ada", "hall") == :go("dock")
}

test "a charger only counts if a walker could get home from there with its margin" {
  var house = House.scouted([("dock", "bay", 8)], ["bay"])
  house.add_exit("bay", "lab", 1)
  expect house.join("ada", 10, margin: 3) == :wait
  expect house.state("bay", "lab") == :unexplored(:out_of_range(11))
  expect house.join("bob", 10, margin: 2) == :go("bay")
}

test "a walker's ways are kept when another that went by the same ones leaves" {
  var house = House.scouted([("dock", "bay", 8)], ["bay"])
  house.join("ada", 10, margin: 2)
  house.join("bob", each(8, 10))
  house.explorer.remove_walker("bob")
  house.add_exit("bay", "lab", 1)
  expect house.explorer.next("ada") == :go("bay")
}

test "a walker that knows no way home only takes an exit that leaves it its margin" {
  var house = House.new()
  house.room("dock", [("pit", 1)])
  house.room("pit", [("lab", 8), ("bay", 7)])
  house.join("ada", 10, margin: 2)
  expect house.drop_into("ada", "pit") == :go("bay")
}

test "a walker that an overrun leaves short takes no exit, and spends its margin" {
  var house = House.new()
  house.room("dock", [("hall", 4)])
  house.room("hall", [("dock", 4), ("bay", 0)])
  house.join("ada", 10, margin: 2)
  expect house.arrive("ada", "hall", charge: 5) == :go("dock")
  expect house.state("hall", "bay") == :unexplored(:out_of_range(12))
  house.arrive("ada", "dock", charge: 0)
  expect house.recharge("ada") == :wait
  expect house.state("hall", "bay") == :unexplored(:out_of_range(12))
}

test "a walker that's short spends its margin on the nearest stop, though it could just get home" {
  var house = leaving_lab()
  house.arrive("ada", "hall", charge: 2)
  house.arrive("ada", "bay", charge: 1)
  house.recharge("ada")
  expect house.arrive("ada", "hall") == :go("dock")
}

test "a walker that overruns by more than its margin is stranded" {
  var house = leaving_lab()
  expect house.arrive("ada", "hall", charge: 0) == :stranded and house.explorer.real.is_finished()
}

// Ada holds the hall's exit to the lab, and is on her way to the hall.
fn bound_for_lab(passages: [(Str, Str, Int)], chargers: [Str] = []) -> House {
  var house = House.scouted(passages, chargers)
  house.add_exit("hall", "lab", 1)
  house.join("ada", 20, margin: 5)
  expect house.state("hall", "lab") == :unexplored(:assigned("ada"))
  house
}

test "a walker that's short gives up its exit, and a tie goes to the stop discovered last" {
  to_west = each(2, 3)
  passages = [("dock", "hall", 3), ("hall", "west", to_west), ("hall", "east", 3)]
  var house = bound_for_lab(passages + [("west", "dock", 9), ("east", "dock", 9)], ["west", "east"])
  expect house.arrive("ada", "hall", charge: 6)
    == if to_west == 2 { :go("west") } else { :go("east") }
  expect house.state("hall", "lab") is not some(:unexplored(:assigned(_)))
}

const round_the_yard: [(Str, Str, Int)] = [
  ("dock", "hall", 1),
  ("hall", "yard", 2),
  ("yard", "dock", 2),
]

test "a retreat goes on to its stop, though the walker could keep its margin again" {
  var house = bound_for_lab(round_the_yard)
  house.add_exit("yard", "closet", 0)
  expect house.arrive("ada", "hall", charge: 8) == :go("yard")
  expect house.arrive("ada", "yard", charge: 8) == :go("dock")
  house.arrive("ada", "dock")
  expect house.recharge("ada") == :go("yard")
}

test "a retreat turns to a nearer charger as soon as that's reported" {
  var house = bound_for_lab(round_the_yard + [("yard", "bay", 1)])
  house.arrive("ada", "hall", charge: 8)
  house.glance("bay", has_charger: true)
  expect house.arrive("ada", "yard") == :go("bay")
}

test "a walker spends its margin to get round a shut door" {
  var house = House.scouted([("dock", "hall", 1), ("hall", "yard", 3), ("yard", "dock", 3)], [])
  house.add_exit("hall", "lab", 1)
  house.join("ada", 8, margin: 3)
  house.overlook("hall", "dock")
  expect house.drop_into("ada", "hall") == :go("yard")
}

test "a walker that's short and cut off takes no exit, and keeps enough for the shut door" {
  var house = bound_for_lab([("dock", "yard", 1), ("yard", "hall", 2)])
  house.arrive("ada", "yard")
  house.overlook("yard", "dock")
  house.arrive("ada", "hall")
  house.room("lab", [("hall", 1), ("loft", 0)])
  house.arrive("ada", "lab", charge: 10)
  for node in ["hall", "yard"] { house.arrive("ada", node) }
  expect house.explorer.next("ada") == :stranded
  expect house.explorer.look("ada", [Exit { name: "dock", cost: 1 }]) == :go("dock")
}

test "a walker holds its exit until its move ends, and then leaves it if it's now too dear" {
  var house = bound_for_lab([("dock", "yard", 1), ("yard", "hall", 2)])
  expect house.explorer.set_margin("ada", 13) == :go("yard")
  expect house.state("hall", "lab") == :unexplored(:assigned("ada"))
  expect house.arrive("ada", "yard") == :go("dock")
}

test "a walker that's retreating looks for an exit again once its margin is lowered" {
  var house = bound_for_lab(round_the_yard)
  house.add_exit("yard", "closet", 1)
  house.arrive("ada", "hall", charge: 8)
  margin = each(5, 2)
  expect house.explorer.set_margin("ada", margin) == :go("yard")
  expect house.arrive("ada", "yard") == if margin == 2 { :go("closet") } else { :go("dock") }
}

test "a walker whose chargers no longer count for its margin still gets home by them" {
  var house = House.scouted([("dock", "bay", 9), ("bay", "yard", 9)], ["bay", "yard"])
  house.add_exit("yard", "lab", 1)
  house.join("ada", 10, margin: 1)
  house.arrive("ada", "bay")
  house.recharge("ada")
  house.arrive("ada", "yard")
  expect house.explorer.set_margin("ada", 2) == :recharge
  for node in ["bay", "dock"] {
    house.recharge("ada")
    house.arrive("ada", node)
  }

  expect house.recharge("ada") == :wait
  expect house.state("yard", "lab") == :unexplored(:out_of_range(11))
}

test "four walkers with margins map a floor on which some moves overrun" {
  set_time_limit(120s)
  outing = Outing {
    site: Site.floor_with_chargers(60, [:west, :east, :north, :south], cost: 10),
    rovers: [Rover { range: 300, margin: 40 }; 4],
    mishap: :overruns(Overrun { period: 100, extra: 5 }),
    asking: :on_every_turn,
  }

  map = outing.explore("the floor").map
  expect map.nodes.size == 3_600 and map.chargers.size == 36
}
