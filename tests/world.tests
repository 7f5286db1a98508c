// A world with walkers in it, which obey an Explorer and take their turns in a random order. It
// keeps its own account of where they've been and what they've spent.

import mapwalk { Cost, Exit, Order }
import random
import ./audit { Audited }

// The exits of passage 7 are named "7a" at node a and "7b" at node b. Either way, it really
// costs `extra` more than is listed.
pub data Passage { a: Int, b: Int, cost: Cost, extra: Cost = 0 }

// What a robot joins with.
pub data Profile { home: Int, range: Cost, margin: Cost = 0 }

// A robot is named for its position in the list.
pub data Body { profile: Profile, node: Int, charge: Int, order: Order }

pub data World {
  passages: List<Passage>,
  // A robot only mentions a charger if it's the first to stand there.
  chargers: Set<Int> = Set(),
  explorer: Audited = Audited {},
  bodies: List<Body> = [],
  seen: Set<Int> = Set(),
  walked: Set<Int> = Set(),
  gives_charge: Bool = false,
}

pub fn World.of(passages: [Passage], profiles: [Profile], chargers: [Int] = []) -> World {
  var world = World { passages, chargers: Set.of(chargers) }
  world.start(profiles)
  world
}

// Puts robots with these profiles at their homes, in place of any that were out.
pub fn World.start(edit self, profiles: [Profile]) {
  for i in 0..@bodies.size { @explorer.remove_walker("{i}") }
  @bodies.clear()
  for i, profile in profiles {
    has_charger = @seen.add(profile.home) and @chargers.has(profile.home)
    order = @explorer.add_walker(
      "{i}",
      profile.range,
      "{profile.home}",
      @exits(profile.home),
      has_charger,
      profile.margin,
    )
    @bodies.push(Body { profile, node: profile.home, charge: profile.range, order })
  }
}

pub fn World.exits(self, node: Int) -> List<Exit> {
  var exits = List<Exit>()
  for i, passage in @passages {
    if passage.a == node { exits.push(Exit { name: "{i}a", cost: passage.cost }) }
    if passage.b == node { exits.push(Exit { name: "{i}b", cost: passage.cost }) }
  }

  exits
}

pub fn passage_of(exit: Str) -> Int { exit[..exit.size - 1].to_int() else panic("not an exit") }

// Gives robots turns until the explorer is finished, and calls `check` before each and at the end.
pub fn World.run<E>(edit self, seed: Int, check: fn(World) fails E) {
  var rng = random.new(seed), turns = 0
  loop {
    check(self)
    if @explorer.real.is_finished() { return }
    turns += 1
    expect turns < 200_000
    @take_turn(rng.below(@bodies.size))
  }
}

// Gives each robot a turn in every round, and returns how many rounds it took to finish.
pub fn World.run_in_rounds(edit self) -> Int {
  var rounds = 0
  while not @explorer.real.is_finished() {
    for i in 0..@bodies.size { @take_turn(i) }
    rounds += 1
  }

  rounds
}

// The robot finds the door that it was told to take shut, if it was told to take one.
pub fn World.jam(edit self, i: Int) {
  if @bodies[i].order is :go(_) { @bodies[i].order = @explorer.blocked("{i}", none) }
}

// The caller marks both ends of a passage that has been walked.
pub fn World.mark(edit self, number: Int) {
  @explorer.mark_blocked("{@passages[number].a}", "{number}a")
  @explorer.mark_blocked("{@passages[number].b}", "{number}b")
}

pub fn World.set_margin(edit self, i: Int, margin: Cost) {
  @bodies[i].profile.margin = margin
  @bodies[i].order = @explorer.set_margin("{i}", margin)
}

// The robot looks again if it's standing still, and doesn't see the exits of these passages.
pub fn World.look(edit self, i: Int, overlooked: [Int] = []) {
  if @bodies[i].order is :go(_) { return }
  seen = @exits(@bodies[i].node).filter(exit => not overlooked.has(passage_of(exit.name)))
  @bodies[i].order = @explorer.look("{i}", seen)
}

// If the robot moves, it doesn't see the exits of these passages, unless it came in by one.
pub fn World.take_turn(edit self, i: Int, overlooked: [Int] = []) {
  @bodies[i].order = match copy @bodies[i].order {
    :go(exit) => @walk(i, exit, overlooked)
    :recharge => {
      expect @bodies[i].node == @bodies[i].profile.home or @chargers.has(@bodies[i].node)
      @bodies[i].charge = @bodies[i].profile.range
      @explorer.recharged("{i}")
    }
    :wait | :stranded => @explorer.next("{i}")
  }
}

fn World.walk(edit self, i: Int, exit: Str, overlooked: [Int]) -> Order {
  number = passage_of(exit)
  passage = @passages[number]
  (from, to, back) = if exit.ends_with("a") {
    (passage.a, passage.b, "{number}b")
  } else {
    (passage.b, passage.a, "{number}a")
  }

  expect @bodies[i].node == from
  @bodies[i].node = to
  @bodies[i].charge -= passage.cost + passage.extra
  has_charger = @seen.add(to) and @chargers.has(to)
  @walked.add(number)
  seen =
    @exits(to).filter(other => other.name == back or not overlooked.has(passage_of(other.name)))
  charge: Cost? = if @gives_charge { @bodies[i].charge } else { none }
  @explorer.arrive("{i}", "{to}", seen, back, charge, has_charger)
}
