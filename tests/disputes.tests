// How a run ends when reports keep disagreeing.

import mapwalk { Cost, Exit, ExitState }
import random
import ./crew { Crew, Quirks, Robot }
import ./house { House }

type Habit = ada_is_heavy | slips_every_eighth_move | each_overlooks_a_door | pays_to_turn_round

Habit is Quirks {
  fn listed(self, robot: Robot, exit: Exit) -> Cost? {
    blind_spot = if robot.name == "ada" { "hall" } else { "dock" }
    match self {
      :each_overlooks_a_door if robot.node == blind_spot and exit.name == "lab" => none
      :pays_to_turn_round if robot.came_from == exit.name => exit.cost + 1
      else => exit.cost
    }
  }

  fn spent(self, robot: Robot, exit: Exit) -> Cost? {
    match self {
      :ada_is_heavy if robot.name == "ada" => exit.cost + 1
      :slips_every_eighth_move if robot.moves % 8 == 2 => exit.cost + 1
      else => exit.cost
    }
  }
}

test "a run ends though one robot is heavier than the other" {
  var crew = Crew.of([
    ("dock", [("hall", 2)]),
    ("hall", [("dock", 2), ("lab", 3), ("bay", 2)]),
    ("lab", [("hall", 3), ("loft", 1)]),
    ("bay", [("hall", 2)]),
    ("loft", [("lab", 1)]),
  ])

  (habit, margin) = (Habit.ada_is_heavy, each(4, 0))
  crew.join(habit, "ada", 8 + margin, margin)
  crew.join(habit, "bob", 12 + margin, margin)
  expect crew.finishes(habit, rounds: 1_000) and crew.at_home() == ["ada", "bob"]
}

test "a run ends though every eighth move overruns" {
  var crew = Crew.of([
    ("dock", [("hall", 3)]),
    ("hall", [("dock", 3), ("bay", 1), ("lab", 2)]),
    ("bay", [("hall", 1)]),
    ("lab", [("hall", 2), ("loft", 1)]),
    ("loft", [("lab", 1)]),
  ])

  crew.chargers.add("bay")
  habit = Habit.slips_every_eighth_move
  crew.join(habit, "ada", 10, margin: 2)
  expect crew.finishes(habit, rounds: 1_000) and crew.at_home() == ["ada"]
}

test "a run ends though each robot always overlooks a door" {
  var crew = Crew.of([
    ("dock", [("hall", 1), ("lab", 1)]),
    ("hall", [("dock", 1), ("bay", 1), ("lab", 1)]),
    ("bay", [("hall", 1)]),
    ("lab", [("dock", 1), ("hall", 1)]),
  ])

  habit = Habit.each_overlooks_a_door
  crew.join(habit, "ada", 100)
  crew.join(habit, "bob", 100, home: "hall")
  expect crew.finishes(habit, rounds: 1_000) and crew.at_home() == ["ada", "bob"]

  to_lab = crew.explorer.model.doors.filter(door => door.name == "lab")
  expect crew.explorer.real.is_complete() == to_lab.all(door => door.beyond is not none)
}

test "a run ends though a robot lists a cost for turning round" {
  var crew = Crew.of([
    ("dock", [("hall", 3)]),
    ("hall", [("lab", 1), ("bay", 1), ("dock", 3)]),
    ("lab", [("loft", 2), ("hall", 1), ("bay", 3)]),
    ("bay", [("hall", 1), ("lab", 3)]),
    ("loft", [("lab", 2)]),
  ])

  habit = Habit.pays_to_turn_round
  crew.join(habit, "ada", 16)
  expect crew.finishes(habit, rounds: 1_000) and crew.at_home() == ["ada"]
}

// The dock's exit to the hall is listed at 5, and then at 2 again, this many times.
fn House.haggle(edit self, times: Int) {
  for _ in 0..times {
    for cost in [5, 2] {
      @rooms["dock"][0].cost = cost
      @glance("dock")
    }
  }
}

test "ten rises in an exit's cost are forgiven, and the next sticks until it's retried" {
  var house = House.scouted([("dock", "hall", 2)], [])
  house.add_exit("hall", "lab", 1)
  house.haggle(10)
  expect house.mapped("dock", "hall") is some(exit) and exit.cost == 2 and not exit.is_disputed
  house.haggle(1)
  expect house.mapped("dock", "hall") is some(exit) and exit.cost == 5 and exit.is_disputed
  expect house.join("ada", 8) == :wait
  expect house.state("hall", "lab") == :unexplored(:out_of_range(9))

  house.explorer.retry("dock", "hall")
  house.haggle(10)
  expect house.mapped("dock", "hall") is some(exit) and exit.cost == 2 and not exit.is_disputed
  expect house.explorer.next("ada") == :go("hall")
}

test "any number are forgiven while untried exits are being tried" {
  var house = House.scouted([("dock", "hall", 2)], [])
  for door in 0..5 { house.add_exit("dock", "{door}", 1) }
  house.join("ada", 9)
  for _ in 0..5 {
    house.haggle(10)
    house.blocked("ada")
  }

  expect house.mapped("dock", "hall") is some(exit) and exit.cost == 2 and not exit.is_disputed
}

// A passer-by overlooks the exit, and another sees it, this many times.
fn House.blink(edit self, room: Str, name: Str, times: Int) {
  all = copy @rooms[room]
  for _ in 0..times {
    @overlook(room, name)
    @rooms[room] = all
    @glance(room)
  }
}

test "an untried exit that's left out an eleventh time is set aside until it's retried" {
  var house = House.new()
  house.room("dock", [("hall", 2)])
  house.glance("dock")
  house.blink("dock", "hall", 10)
  expect house.state("dock", "hall") == :unexplored(:no_walker)
  house.blink("dock", "hall", 1)
  expect house.join("ada", 9) == :wait and not house.explorer.real.is_complete()
  expect house.state("dock", "hall") == :unexplored(:set_aside)
  expect house.mapped("dock", "hall")?.is_disputed == true

  house.explorer.retry("dock", "hall")
  expect house.explorer.next("ada") == :go("hall")
}

test "a known exit that's set aside is no route, until it's retried" {
  var house = House.scouted([("dock", "hall", 2)], [])
  house.add_exit("hall", "lab", 1)
  house.blink("dock", "hall", 11)
  expect house.join("ada", 9) == :wait and house.state("dock", "hall") == :set_aside
  expect house.state("hall", "lab") == :unexplored(:no_route)

  house.explorer.retry("dock", "hall")
  expect house.explorer.next("ada") == :go("hall")
}

test "a walker takes an exit that's set aside if it's listed, and it has no other way home" {
  var house = House.scouted([("dock", "hall", 1), ("hall", "yard", 3), ("yard", "dock", 3)], [])
  house.add_exit("hall", "lab", 1)
  range = each(6, 7)
  house.join("ada", range)
  house.blink("hall", "dock", 11)
  house.rooms["hall"].retain(exit => exit.name != "lab")
  expect house.arrive("ada", "hall") == if range == 7 { :go("yard") } else { :go("dock") }
}

test "a walker with no other way home doesn't take an exit that's set aside while it's left out" {
  var house = House.scouted([("dock", "hall", 1)], [])
  house.add_exit("hall", "lab", 1)
  house.join("ada", 9)
  house.blink("hall", "dock", 11)
  expect house.explorer.arrive("ada", "hall", [], back: none) == :stranded
  expect house.explorer.look("ada", house.rooms["hall"][..1]) == :go("dock")
}

test "a run doesn't wait for a walker that's stranded at a set-aside exit that another has listed" {
  var house = House.scouted([("dock", "hall", 1)], [])
  house.add_exit("hall", "lab", 1)
  house.join("ada", 9)
  house.blink("hall", "dock", 11)
  house.explorer.arrive("ada", "hall", [], back: none)
  house.overlook("hall", "lab")
  expect house.explorer.real.is_finished() and house.explorer.next("ada") == :go("dock")
}

test "a door that keeps stopping one walker and letting another through is set aside" {
  var house = House.scouted([("dock", "hall", 1)], [])
  for door in ["lab", "bay"] { house.add_exit("hall", door, 1) }
  for _ in 0..11 {
    expect house.state("dock", "hall") == :leads_to("hall")
    for name in ["ada", "bob"] { house.join(name, 9) }
    house.blocked("ada")
    house.arrive("bob", "hall")
    for name in ["ada", "bob"] { house.explorer.remove_walker(name) }
  }

  expect house.state("dock", "hall") == :set_aside
}

// Ada has been to the hall and back, and is waiting at the dock.
fn after_visiting_hall() -> House {
  var house = House.new()
  house.room("dock", [("hall", 2)])
  house.room("hall", [("dock", 2)])
  house.join("ada", 4)
  for node in ["hall", "dock"] { house.arrive("ada", node) }
  expect house.recharge("ada") == :wait
  house
}

fn House.expect_hall_door(self, state: ExitState, is_disputed: Bool) {
  expect @mapped("dock", "hall") is some(exit)
    and exit.state == state
    and exit.is_disputed == is_disputed
}

// Ada overlooks the dock's one exit, and then sees it, this many times.
fn House.look_twice(edit self, times: Int) {
  for _ in 0..times {
    @look("ada", [])
    @look("ada", [("hall", 2)])
  }
}

test "an exit that's retried after each mark is never disputed" {
  var house = after_visiting_hall()
  for _ in 0..20 {
    house.explorer.mark_blocked("dock", "hall")
    house.explorer.retry("dock", "hall")
  }

  house.expect_hall_door(:leads_to("hall"), is_disputed: false)
}

test "an exit that's set aside is shown as gone or blocked while it is, and stays disputed" {
  var house = after_visiting_hall()
  house.look_twice(11)
  house.expect_hall_door(:set_aside, is_disputed: true)
  house.look("ada", [])
  house.expect_hall_door(:gone, is_disputed: true)
  house.look("ada", [("hall", 2)])
  house.explorer.mark_blocked("dock", "hall")
  house.expect_hall_door(:blocked, is_disputed: true)
  house.explorer.retry("dock", "hall")
  house.expect_hall_door(:leads_to("hall"), is_disputed: false)
}

test "an untried exit is held to its eleventh rise in cost, but not to its tenth" {
  var house = House.new()
  house.room("dock", [("hall", 2)])
  expect house.join("ada", 3) == :wait
  for cost in 3..=12 { house.look("ada", [("hall", cost)]) }
  expect (copy house).look("ada", [("hall", 1)]) == :go("hall")

  house.look("ada", [("hall", 13)])
  expect house.look("ada", [("hall", 1)]) == :wait and house.cost("dock", "hall") == 13
  house.expect_hall_door(:unexplored(:out_of_range(26)), is_disputed: true)
  house.explorer.retry("dock", "hall")
  expect house.explorer.next("ada") == :go("hall")
}

test "a run can finish with an untried exit set aside, and the map says why" {
  var house = House.new()
  house.room("dock", [("hall", 2)])
  expect house.join("ada", 3) == :wait
  house.look_twice(11)
  expect house.explorer.real.is_finished() and not house.explorer.real.is_complete()
  expect house.state("dock", "hall") is some(:unexplored(reason))
    and "{reason}" == "set aside, since reports of it keep disagreeing"
}

test "walkers share one cost for each exit, so a heavy one can keep a light one at home" {
  var house = House.new()
  house.room("dock", [("hall", 3)])
  house.room("hall", [("dock", 3), ("lab", 3)])
  house.room("lab", [("hall", 3), ("loft", 2)])
  expect house.join("ada", 13) == :go("hall")

  // Bob lists the true cost, which is 1 less than Ada lists and spends.
  expect house.explorer.add_walker("bob", 13, "dock", [Exit { name: "hall", cost: 2 }]) == :wait
  for (node, charge) in [("hall", 10), ("lab", 7), ("hall", 4), ("dock", 1)] {
    house.arrive("ada", node, charge: charge)
    expect house.explorer.next("bob") == :wait
  }

  expect house.recharge("ada") == :wait and house.explorer.real.is_finished()
  expect house.state("lab", "loft") == :unexplored(:out_of_range(16))
}

type Fault = overruns | lists_dearer | overlooks | is_blocked
type Cause = who | from_where | which_move

// Each robot has these faults at some exits, and which those are depends on these causes.
data Fickle { seed: Int, faults: List<Fault>, causes: List<Cause>, period: Int }

fn Fickle.has(self, fault: Fault, robot: Robot, exit: Exit) -> Bool {
  if not @faults.has(fault) { return false }
  facts = @causes.map(cause => match cause {
    :who => robot.name
    :from_where => robot.came_from else ""
    :which_move => "{robot.moves % @period}"
  })

  var key = @seed
  for byte in "{fault} {robot.node} {exit.name} {facts}".bytes { key = key *% 31 +% Int(byte) }
  var rng = random.new(key)
  rng.chance(if fault is :is_blocked { 0.1 } else { 0.35 })
}

Fickle is Quirks {
  fn listed(self, robot: Robot, exit: Exit) -> Cost? {
    if @has(:overlooks, robot, exit) { return none }
    if @has(:lists_dearer, robot, exit) { exit.cost + 1 } else { exit.cost }
  }

  fn spent(self, robot: Robot, exit: Exit) -> Cost? {
    if @has(:is_blocked, robot, exit) { return none }
    if @has(:overruns, robot, exit) { exit.cost + 1 } else { exit.cost }
  }
}

fn fickle_crew(edit rng: random.Rng, fickle: Fickle) -> Crew {
  size = rng.between(4, 7)
  var crew = Crew { rooms: Map.of(List.filled_by(size, room => room), room => ("{room}", [])) }
  for i in 1..size + rng.below(4) {
    (a, b) = if i < size { (i, rng.below(i)) } else { (rng.below(size), rng.below(size)) }
    if a == b or crew.rooms["{a}"].any(exit => exit.name == "{b}") { continue }
    cost = rng.below(4)
    crew.rooms["{a}"].push(Exit { name: "{b}", cost })
    crew.rooms["{b}"].push(Exit { name: "{a}", cost })
  }

  for _ in 0..rng.below(3) { crew.chargers.add("{rng.below(size)}") }
  crew.keeps_looking = rng.chance(0.3)
  for i in 0..rng.between(1, 4) {
    margin = rng.below(5)
    crew.join(fickle, "{i}", margin + rng.between(6, 16), margin, home: "{rng.below(2)}")
  }

  crew
}

// Only a few of these worlds in a thousand can send robots round in circles, so it takes many.
test "exploration ends, whatever charges and lists depend on" {
  set_time_limit(120s)
  (fault, seed) = (each(Fault.all), each(0..1_500))
  var rng = random.new(seed)
  fickle = Fickle {
    seed,
    faults: [fault] + Fault.all.filter(_ => rng.chance(0.2)),
    causes: rng.sample(Cause.all, rng.between(1, 3)),
    period: rng.between(2, 9),
  }

  var crew = fickle_crew(edit rng, fickle)
  expect crew.finishes(fickle, rounds: 1_000)
}
