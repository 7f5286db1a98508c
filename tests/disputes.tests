// How a run ends when reports keep disagreeing.

import mapwalk { Cost, Exit }
import ./crew { Crew, Quirks, Robot }

type Habit = ada_is_heavy | slips_every_eighth_move | each_overlooks_a_door | pays_to_turn_round

Habit is Quirks {
  fn listed(self, robot: Robot, exit: Exit) -> Cost? {
    blind_spot = if robot.name == "ada" { "hall" } else { "dock" }
    match self {
      :each_overlooks_a_door if robot.node == blind_spot and exit.name == "lab" => none
      :pays_to_turn_round if robot.came_from == exit.name => exit.cost + 1
      else => exit.cost
    }
  }

  fn spent(self, robot: Robot, exit: Exit) -> Cost? {
    match self {
      :ada_is_heavy if robot.name == "ada" => exit.cost + 1
      :slips_every_eighth_move if robot.moves % 8 == 2 => exit.cost + 1
      else => exit.cost
    }
  }
}

test "case 1: it ends though one robot is heavier than the other" {
  var crew = Crew.of([
    ("dock", [("hall", 2)]),
    ("hall", [("dock", 2), ("lab", 3), ("bay", 2)]),
    ("lab", [("hall", 3), ("loft", 1)]),
    ("bay", [("hall", 2)]),
    ("loft", [("lab", 1)]),
  ])

  (habit, margin) = (Habit.ada_is_heavy, each(4, 0))
  crew.join(habit, "ada", 8 + margin, margin)
  crew.join(habit, "bob", 12 + margin, margin)
  expect crew.finishes(habit, rounds: 1_000) and crew.at_home() == ["ada", "bob"]
}

test "case 2: it ends though every eighth move overruns" {
  var crew = Crew.of([
    ("dock", [("hall", 3)]),
    ("hall", [("dock", 3), ("bay", 1), ("lab", 2)]),
    ("bay", [("hall", 1)]),
    ("lab", [("hall", 2), ("loft", 1)]),
    ("loft", [("lab", 1)]),
  ])

  crew.chargers.add("bay")
  habit = Habit.slips_every_eighth_move
  crew.join(habit, "ada", 10, margin: 2)
  expect crew.finishes(habit, rounds: 1_000) and crew.at_home() == ["ada"]
}

test "case 3: it ends though each robot always overlooks a door" {
  var crew = Crew.of([
    ("dock", [("hall", 1), ("lab", 1)]),
    ("hall", [("dock", 1), ("bay", 1), ("lab", 1)]),
    ("bay", [("hall", 1)]),
    ("lab", [("dock", 1), ("hall", 1)]),
  ])

  habit = Habit.each_overlooks_a_door
  crew.join(habit, "ada", 100)
  crew.join(habit, "bob", 100, home: "hall")
  expect crew.finishes(habit, rounds: 1_000) and crew.at_home() == ["ada", "bob"]

  to_lab = crew.explorer.model.doors.filter(door => door.name == "lab")
  expect crew.explorer.real.is_complete() == to_lab.all(door => door.beyond is not none)
}

test "case 4: it ends though a robot lists a cost for turning round" {
  var crew = Crew.of([
    ("dock", [("hall", 3)]),
    ("hall", [("lab", 1), ("bay", 1), ("dock", 3)]),
    ("lab", [("loft", 2), ("hall", 1), ("bay", 3)]),
    ("bay", [("hall", 1), ("lab", 3)]),
    ("loft", [("lab", 2)]),
  ])

  habit = Habit.pays_to_turn_round
  crew.join(habit, "ada", 16)
  expect crew.finishes(habit, rounds: 1_000) and crew.at_home() == ["ada"]
}
