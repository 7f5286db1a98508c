// The rules in NOTES.md, checked from outside on generated worlds with two-way edges.

import random
import ./world { Passage, Profile, World, passage_of }

// The true cost from the nearest of some nodes to each one that they're connected to.
fn distances(passages: [Passage], starts: [Int]) -> Map<Int, Int> {
  var costs = Map.of(starts, start => (start, 0)), has_changed = true
  while has_changed {
    has_changed = false
    for passage in passages {
      for (from, to) in [(passage.a, passage.b), (passage.b, passage.a)] {
        cost = passage.cost + passage.extra + (costs.get(from) else continue)
        if costs.get(to) is some(known) and known <= cost { continue }
        costs[to] = cost
        has_changed = true
      }
    }
  }

  costs
}

// The true cost from each node to the nearest stop that a robot could get home from by these links.
fn to_stops(world: World, profile: Profile, links: [Passage]) -> Map<Int, Int> {
  var stops: List<Int> = [profile.home]
  for _ in world.chargers {
    for node, cost in distances(links, stops) {
      if world.chargers.has(node) and cost <= profile.range { stops.push_unique(node) }
    }
  }

  distances(world.passages, stops)
}

fn true_reserves(world: World) -> List<Map<Int, Int>> {
  world.bodies.map(body => to_stops(world, body.profile, world.passages))
}

fn check_everyone_can_return(world: World, reserves: [Map<Int, Int>]) {
  for i, body in world.bodies {
    expect reserves[i][body.node] <= body.charge and body.order != :stranded
  }
}

fn check_no_exit_is_shared(world: World) {
  var being_tried = Set<Text>()
  for body in world.bodies {
    if body.order is :go(exit) and not world.walked.has(passage_of(exit)) {
      expect being_tried.add(exit)
    }
  }
}

fn check_completeness(world: World) {
  is_all_tried = world.seen.all(node => {
    world.exits(node).all(exit => world.walked.has(passage_of(exit.name)))
  })

  expect world.explorer.real.is_complete() == (is_all_tried and not world.seen.is_empty())
}

// Everyone is home and charged, and a passage was walked just if someone could go to its far end
// and come back, from home or a charger that it knows a way to, or it had been walked before.
fn check_ending(world: World, walked_before: Set<Int>) {
  var in_range = Set<Int>()
  for body in world.bodies {
    profile = Profile { home: body.profile.home, range: body.profile.range - body.profile.margin }
    from_stops = to_stops(world, profile, world.walked.map(number => world.passages[number]))
    expect body.node == body.profile.home and body.charge == body.profile.range
    for number, passage in world.passages {
      distance = from_stops.get(passage.a) else continue
      nearer_end = min(distance, from_stops[passage.b])
      if 2 * (nearer_end + passage.cost) <= profile.range { in_range.add(number) }
    }
  }

  expect world.walked == in_range.union(walked_before)
}

// The map has every exit that was seen, where it really leads, and a reason if it's unexplored.
fn check_map(world: World) {
  from_stops =
    distances(world.passages, world.bodies.map(body => body.profile.home) + world.chargers.keys())
  map = world.explorer.real.map()
  expect map.nodes == world.seen.map(node => "{node}")
  expect map.chargers
    == world.seen.keys().filter(node => world.chargers.has(node)).map(node => "{node}")

  // An exit that was overlooked at first is mapped late. The audit checks their order.
  expect map.exits.map(exit => (exit.node, exit.name, exit.cost)).sorted()
    == world.seen.keys()
      .flat_map(node => {
        world.exits(node).map(exit => ("{node}", exit.name, exit.cost))
      })
      .sorted()

  for exit in map.exits {
    passage = world.passages[passage_of(exit.name)]
    (from, to) = if exit.name.ends_with("a") {
      (passage.a, passage.b)
    } else {
      (passage.b, passage.a)
    }

    if world.walked.has(passage_of(exit.name)) {
      expect exit.state == :leads_to("{to}")
    } else {
      // An unexplored shortcut may make the true range less than the known one, but never more.
      expect exit.state is :unexplored(:out_of_range(needed))
        and needed >= 2 * (from_stops[from] + passage.cost)
    }
  }
}

fn explore(passages: [Passage], profiles: [Profile], seed: Int) {
  finish(World.of(passages, profiles), seed)
}

fn finish(take world: World, seed: Int) {
  reserves = true_reserves(world)
  walked_before = world.walked
  world.run(seed, now => {
    check_everyone_can_return(now, reserves)
    check_no_exit_is_shared(now)
    check_completeness(now)
  })

  check_ending(world, walked_before)
  check_map(world)
}

type Few = Int where 0 <= it < 6
type Range = Int where 0 <= it <= 30

test "the rules hold in small worlds" (ends: [(Few, Few, Few)], starts: [(Few, Range)], seed: Int) {
  passages = ends.map(((a, b, cost)) => Passage { a, b, cost })
  explore(passages, starts.map(((home, range)) => Profile { home, range }), seed)
}

test "the rules hold in small worlds with chargers" (
  ends: [(Few, Few, Few)],
  starts: [(Few, Few, Few)],
  chargers: (Few, Few, Few),
  seed: Int,
) {
  set_time_limit(120s)
  passages = ends.map(((a, b, cost)) => Passage { a, b, cost })
  profiles = starts.first_items(4).map(((home, a, b)) => Profile { home, range: a + b })
  finish(World.of(passages, profiles, [chargers.0, chargers.1, chargers.2]), seed)
}

// Random turns would soon break any cycle of walkers that take an exit from each other.
test "exploration ends when robots take turns in step, however long they take to recharge" (
  seed: Int,
) {
  set_time_limit(120s)
  var rng = random.new(seed)
  passages = List.filled_by(5, i => Passage { a: i + 1, b: rng.below(i + 1), cost: rng.below(3) })
  profiles = List.filled_by(2 + rng.below(4), _ => Profile { home: 0, range: 12 })
  var world = World.of(passages, profiles, List.filled_by(3, _ => rng.below(6)))
  var waited = List.filled(profiles.size, 0)
  delay = rng.below(4)
  for _ in 0..200 {
    if world.explorer.real.is_finished() { break }
    for i in 0..profiles.size {
      waited[i] = if world.bodies[i].order is :recharge and waited[i] < delay {
        waited[i] + 1
      } else {
        0
      }

      if waited[i] == 0 { world.take_turn(i) }
    }
  }

  expect world.explorer.real.is_finished()
  check_ending(world, Set())
}

test "doors that were shut leave no trace once they're retried" (
  ends: [(Few, Few, Few)],
  ranges: (Range, Range),
  seed: Int,
) {
  profiles = [Profile { home: 0, range: ranges.0 }, Profile { home: 1, range: ranges.1 }]
  var world = World.of(ends.map(((a, b, cost)) => Passage { a, b, cost }), profiles)
  var rng = random.new(seed)
  for _ in 0..rng.below(30) {
    if rng.chance(0.3) { world.jam(rng.below(2)) } else { world.take_turn(rng.below(2)) }
  }

  for exit in world.explorer.real.map().exits {
    if exit.state is :blocked { world.explorer.retry(exit.node, exit.name) }
  }

  // A shut door may have stranded a robot, so each starts again from home.
  world.start(profiles)
  finish(world, seed)
}

// With chargers, the ranges are shorter, so that they matter.
fn winding_world(edit rng: random.Rng, has_chargers: Bool = false) -> World {
  var passages = List.filled_by(40, i => {
    Passage { a: i + 1, b: rng.between(max(0, i - 3), i), cost: rng.below(5) }
  })

  for _ in 0..rng.below(15) {
    passages.push(Passage { a: rng.below(41), b: rng.below(41), cost: rng.below(9) })
  }

  profiles = List.filled_by(1 + rng.below(4), _ => {
    Profile { home: 20 * rng.below(3), range: rng.below(if has_chargers { 25 } else { 80 }) }
  })

  chargers = List.filled_by(if has_chargers { 1 + rng.below(10) } else { 0 }, _ => rng.below(41))
  World.of(passages, profiles, chargers)
}

test "the rules hold in long, winding worlds" {
  seed = each(0..100)
  var rng = random.new(seed)
  finish(winding_world(edit rng), seed)
}

test "the rules hold in long, winding worlds with chargers" {
  set_time_limit(120s)
  seed = each(0..100)
  var rng = random.new(seed)
  finish(winding_world(edit rng, has_chargers: true), seed)
}

fn add_margins(edit world: World, edit rng: random.Rng) {
  world.start(world.bodies.map(body => {
    margin = rng.below(6)
    Profile { ..body.profile, range: body.profile.range + margin, margin }
  }))
}

test "a robot with a margin does just what one with that much less range does" (seed: Int) {
  set_time_limit(120s)
  var rng = random.new(seed)
  var twin = winding_world(edit rng, has_chargers: rng.chance(0.7))
  var world = copy twin
  add_margins(edit world, edit rng)
  while not twin.explorer.real.is_finished() {
    i = rng.below(world.bodies.size)
    twin.take_turn(i)
    world.take_turn(i)
    expect world.bodies[i].order == twin.bodies[i].order
    expect world.bodies[i].charge >= world.bodies[i].profile.margin
  }

  expect world.explorer.real.is_finished()
}

// Gives a robot its turn, in which it may meet a shut door or overlook some exits. The caller
// may mark a door first.
fn take_unlucky_turn(edit world: World, edit rng: random.Rng) {
  i = rng.below(world.bodies.size)
  overlooked = List.filled_by(rng.below(8), _ => rng.below(world.passages.size))
  if rng.chance(0.03) and rng.choice(world.walked.keys()) is some(number) { world.mark(number) }
  match rng.below(10) {
    0 => world.jam(i)
    1 => world.look(i, overlooked)
    else => world.take_turn(i, overlooked)
  }
}

// Retries every door, and has a passer-by list every exit.
fn open_everything(edit world: World) {
  for exit in world.explorer.real.map().exits {
    if exit.state is :blocked | :gone or exit.is_disputed {
      world.explorer.retry(exit.node, exit.name)
    }
  }

  for node in copy world.seen { world.explorer.glance("{node}", world.exits(node)) }
}

test "whatever was shut or overlooked, everyone gets home once it's all open again" (seed: Int) {
  set_time_limit(120s)
  recover_from_mishaps(seed, has_chargers: false)
}

test "everyone gets home once it's all open again, recharging on the way" (seed: Int) {
  set_time_limit(120s)
  recover_from_mishaps(seed, has_chargers: true)
}

test "everyone gets home once it's all open again, however their margins were changed" (
  seed: Int,
  has_chargers: Bool,
) {
  set_time_limit(120s)
  recover_from_mishaps(seed, has_chargers, has_margins: true)
}

fn change_a_margin(edit world: World, edit rng: random.Rng) {
  i = rng.below(world.bodies.size)
  world.set_margin(i, rng.between(0, world.bodies[i].profile.range / rng.between(1, 5)))
}

test "no change of margin strands a robot, or keeps it from the exits then in its range" (
  seed: Int,
) {
  set_time_limit(120s)
  var rng = random.new(seed)
  var world = winding_world(edit rng, has_chargers: rng.chance(0.7))
  reserves = true_reserves(world)
  for _ in 0..rng.below(150) {
    if rng.chance(0.1) { change_a_margin(edit world, edit rng) }
    world.take_turn(rng.below(world.bodies.size))
    check_everyone_can_return(world, reserves)
  }

  // A move that's under way may be one that the new margin wouldn't allow.
  for i in 0..world.bodies.size { world.take_turn(i) }
  finish(world, seed)
}

fn recover_from_mishaps(seed: Int, has_chargers: Bool, has_margins: Bool = false) {
  var rng = random.new(seed)
  var world = winding_world(edit rng, has_chargers)
  reserves = true_reserves(world)
  for _ in 0..rng.below(150) {
    if has_margins and rng.chance(0.1) { change_a_margin(edit world, edit rng) }
    take_unlucky_turn(edit world, edit rng)
    for i, body in world.bodies { expect reserves[i][body.node] <= body.charge }
  }

  // It ends though nothing opens, and then everyone carries on from where they were left.
  world.run(seed, _ => {})
  open_everything(edit world)
  for i in 0..world.bodies.size { world.look(i) }
  finish(world, seed)
}

test "locked or overlooked exits that nobody has been through don't keep anyone from the rest" (
  seed: Int,
) {
  set_time_limit(120s)
  var rng = random.new(seed)
  var world = winding_world(edit rng, has_chargers: rng.chance(0.8))
  (locked, overlooked) =
    (List.filled_by(6, _ => rng.below(40)), List.filled_by(3, _ => rng.below(40)))
  for i in 0..world.bodies.size { world.look(i, overlooked) }
  for _ in 0..10_000 {
    if world.explorer.real.is_finished() { break }

    i = rng.below(world.bodies.size)
    if world.bodies[i].order is :go(exit) and (locked + overlooked).has(passage_of(exit)) {
      world.jam(i)
    } else {
      world.take_turn(i, overlooked)
    }
  }

  expect world.explorer.real.is_finished()
  links = world.walked.map(number => world.passages[number])
  for body in world.bodies {
    expect body.node == body.profile.home
    from_stops = to_stops(World { ..world, passages: links }, body.profile, links)
    for exit in world.explorer.real.map().exits {
      distance = from_stops.get(exit.node.to_int() else panic("not a node")) else continue
      if 2 * (distance + exit.cost) <= body.profile.range {
        expect exit.state is not :unexplored(_) or exit.state is :unexplored(:missing)
      }
    }
  }
}

// A door is locked in mid-run. Whoever finds that out may be behind it already, so each robot then
// starts again from home.
test "once a door is known to be locked, nobody is sent to either side of it, or stranded" (
  seed: Int,
) {
  set_time_limit(120s)
  var rng = random.new(seed)
  var world = winding_world(edit rng, has_chargers: rng.chance(0.5))
  for _ in 0..rng.below(150) { world.take_turn(rng.below(world.bodies.size)) }
  :go(exit) = world.bodies[0].order else return
  locked = passage_of(exit)
  if not world.walked.has(locked) { return }

  world.jam(0)
  world.mark(locked)
  world.start(world.bodies.map(body => body.profile))
  world.run(seed, now => {
    for body in now.bodies {
      expect body.order != :stranded
        and body.order != :go("{locked}a")
        and body.order != :go("{locked}b")
    }
  })
}

// Nothing warns of what an untried passage will overrun by, so a robot can fall short by that much
// each way. Any other move has to leave it enough.
test "a robot that reports its charge only falls short by trying a passage" (seed: Int) {
  set_time_limit(120s)
  var rng = random.new(seed)
  var world = World { ..winding_world(edit rng), gives_charge: true }
  for edit passage in world.passages { passage.extra = rng.below(min(passage.cost, 2) + 1) }
  reserves = true_reserves(world)
  var shortfalls = List.filled(world.bodies.size, 0)
  var is_trying = world.bodies.map(body => body.order is :go(_))
  for _ in 0..10_000 {
    if world.explorer.real.is_finished() { break }

    i = rng.below(world.bodies.size)
    if is_trying[i] and world.bodies[i].order is :go(exit) {
      shortfalls[i] = 2 * world.passages[passage_of(exit)].extra
    } else if world.bodies[i].order is :go(_) {
      shortfalls[i] = 0
    }

    world.take_turn(i)
    body = world.bodies[i]
    expect reserves[i][body.node] <= body.charge + shortfalls[i]
    is_trying[i] = body.order is :go(exit) and not world.walked.has(passage_of(exit))
  }

  expect world.explorer.real.is_finished()
  for exit in world.explorer.real.map().exits {
    passage = world.passages[passage_of(exit.name)]
    if exit.state is :leads_to(_) { expect exit.cost == passage.cost + passage.extra }
  }
}

test "the largest costs and ranges are exact" {
  most = 0xffff_ffff
  passages = [Passage { a: 0, b: 1, cost: most / 2 }, Passage { a: 1, b: 2, cost: most }]
  explore(passages, [Profile { home: 0, range: each(most, most - 2) }], 0)
}
