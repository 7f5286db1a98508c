// Proves SPEC.md's three rules for whole runs on two-way edges with truthful costs, in terms of
// what really happens to the walkers. Callers don't import this file.
//
// A Run is any such world, with walkers that obey a real Explorer and tell it the truth. Its claims
// hold after any sequence of its methods, so they cover runs of any length, in any order of turns.

part proofs/in_step

import ./mapwalk { Cost, Exit, Explorer, Order, is_valid_report }
import ./src/atlas { Atlas, Edge, EdgeId, NodeId, has_only_improved, is_route }
import ./src/chart { Chart, route_is_found, way_is_real }
import ./src/walker { Walker }

// Where an exit really leads, and the name of the exit there that leads back.
pub data Passage { to: Text, back: Text, cost: Cost }

// Each node's exits, by name.
pub data World { nodes: Map<Text, Map<Text, Passage>> }

fn World.passage(self, node: Str, exit: Str) -> read Passage? { (try @nodes.get(node)).get(exit) }

// Every exit has a way back, which costs the same.
pub fn World.is_two_way(self) -> Bool {
  every node, exits in @nodes {
    every _, out in exits {
      @passage(out.to, out.back) is some(back) and back.to == node and back.cost == out.cost
    }
  }
}

// These are all of the node's exits, in any order, at their true costs.
pub fn World.has_just(self, node: Str, exits: [Exit]) -> Bool {
  real = @nodes.get(node) else return false
  exits.all(exit => real.get(exit.name)?.cost == exit.cost)
    and real.all((name, _) => exits.any(exit => exit.name == name))
}

pub spec data Walk { exits: List<Text> }

// Whether taking these exits really leads from one node to another, within a charge.
pub spec fn World.leads(self, exits: [Text], from: Str, to: Str, charge: Int) -> Bool {
  first = exits.first() else return from == to and charge >= 0
  here = @nodes.get(from) else return false
  here.get(first) is some(next) and @leads(exits[1..], next.to, to, charge - next.cost)
}

// Where a walker really is and what it really has left, which the Explorer has no say in.
pub data Body { home: Text, range: Cost, node: Text, charge: Int, order: Order }

pub type Run {
  world: World,
  explorer: Explorer,
  bodies: Map<Text, Body> = Map(),
  // The nodes that a walker has stood at, and the exits that one has left or come in by.
  seen: Set<Text> = Set(),
  walked: Set<(Text, Text)> = Set(),
}
  // No walker runs out of charge, or is told that it's stranded.
  claim every _, body in @bodies { body.charge >= 0 and body.order is not :stranded }
  claim @world.is_two_way() and is_true_map(@explorer.chart.atlas, @world)
  claim is_in_step(@explorer, @bodies)
  claim has_all_exits(@explorer.chart.atlas, @world, @seen)
  claim has_tried_only(@explorer.chart.atlas, @walked)

// At every point in a run, each walker can really get home on what it has left.
pub proof fn can_return(run: Run, name: Str) {
  require run.bodies.has(name)

  spec body = run.bodies[name]
  claim any walk: Walk {
    run.world.leads(walk.exits, body.node, body.home, body.charge)
  }

  chart = run.explorer.chart
  walker = run.explorer.team.walkers[name]
  route = chart.route_home(walker.home, walker.node, :open)
  way_is_real(chart, walker.home, walker.node, walker.charge, :open)
  route_is_real(chart.atlas, run.world, route, walker.node, walker.home, walker.charge)
}

// Two walkers are only told to take the same exit if it has been walked already.
pub proof fn never_share(run: Run, a: Str, b: Str, exit: Text) {
  require a != b, run.bodies.has(a), run.bodies.has(b), run.bodies[a].node == run.bodies[b].node
  require run.bodies[a].order == :go(exit), run.bodies[b].order == :go(exit)
  claim run.walked.has((run.bodies[a].node, exit))
}

// It's only called complete once each real exit of each node that was seen has been walked.
pub proof fn misses_nothing(run: Run, node: Text, exit: Text) {
  require run.seen.has(node), run.world.passage(node, exit) is not none
  claim if run.explorer.is_complete() { run.walked.has((node, exit)) }
}

pub fn Run.is_finished(self) -> Bool {
  // It's only called finished once every walker is really home and charged.
  claim if result {
    every _, body in @bodies { body.node == body.home and body.charge == body.range }
  }

  @explorer.is_finished()
}

pub fn Run.new(take world: World) -> Run {
  require world.is_two_way()

  Run { world, explorer: Explorer.new() }
}

pub fn Run.join(edit self, name: Str, range: Cost, home: Str, exits: [Exit]) {
  require @world.has_just(home, exits)
  claim succeeds == (not (old @bodies).has(name) and is_valid_report(exits, none))

  spec before = @explorer
  order = @explorer.add_walker(name, range, home, exits)
  proof {
    (was, now) = (before.chart.atlas, @explorer.chart.atlas)
    node = @explorer.team.walkers[name].node
    true_report(was, now, @world, node, exits)
    keeps_exits(was, now, @world, @seen, node, exits)
    route_is_found(@explorer.chart, node, node, range, :open, [])
    others_stay_in_step(before, @explorer, @bodies, name)
  }

  @seen.add(home)
  @bodies[name] = Body { home, range, node: home, charge: range, order }
}

// The walker takes the exit that it was told to, and reports. It may or may not give its charge.
pub fn Run.walk(edit self, name: Str, exits: [Exit], gives_charge: Bool) {
  require @ahead_of(name) is some(ahead) and @world.has_just(ahead.to, exits)
  claim succeeds == is_valid_report(exits, none)

  passage = @ahead_of(name) else never
  charge = @bodies[name].charge - passage.cost
  reported: Cost? = if gives_charge { charge } else { none }

  spec before = @explorer
  order = @explorer.arrive(name, passage.to, exits, copy passage.back, reported)
  proof if before.team.walkers[name].move is some(move) {
    (was, now) = (before.chart.atlas, @explorer.chart.atlas)
    node = @explorer.team.walkers[name].node
    spent: Int? = if gives_charge { passage.cost } else { none }
    true_move(was, now, @world, move.edge, node, exits, passage, spent)
    keeps_exits(was, now, @world, @seen, node, exits)
    arrives_in_reach(before.chart, @explorer.chart, before.team.walkers[name], node)
    others_stay_in_step(before, @explorer, @bodies, name)
  }

  :go(exit) = @bodies[name].order else never
  @walked.add((@bodies[name].node, exit))
  @walked.add((passage.to, passage.back))
  @seen.add(passage.to)
  @bodies[name] = Body { ..@bodies[name], node: passage.to, charge, order }
}

// The passage that a walker has been told to take.
pub fn Run.ahead_of(self, name: Str) -> Passage? {
  // An order only names an exit that's really there, and that the walker can afford.
  claim if result is some(passage) { passage.cost <= @bodies[name].charge }
  claim (result is not none) == (@bodies.get(name) is some(body) and body.order is :go(_))

  body = try @bodies.get(name)
  :go(exit) = body.order else return none
  @world.passage(body.node, exit)
}

pub fn Run.recharge(edit self, name: Str) {
  claim if (old @bodies).get(name)?.order == :recharge {
    succeeds and @bodies[name].order != :recharge
  }

  spec before = @explorer
  order = @explorer.recharged(name)
  proof others_stay_in_step(before, @explorer, @bodies, name)
  @bodies[name] = Body { ..@bodies[name], charge: @bodies[name].range, order }
}

pub fn Run.ask(edit self, name: Str) {
  spec before = @explorer
  order = @explorer.next(name)
  proof others_stay_in_step(before, @explorer, @bodies, name)
  @bodies[name].order = order
}

pub fn Run.leave(edit self, name: Str) {
  spec before = @explorer
  @explorer.remove_walker(name)
  proof others_stay_in_step(before, @explorer, @bodies, name)
  _ = @bodies.swap_remove(name)
}

pub fn Run.retry(edit self, node: Str, exit: Str) {
  spec before = @explorer
  @explorer.retry(node, exit)
  prove every name, body in @bodies {
    tracks(@explorer.chart, @explorer.team.walkers[name], body)
  } by {
    stays_in_step(before.chart, @explorer.chart, before.team.walkers[name], body)
  }
}
