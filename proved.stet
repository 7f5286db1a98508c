// Proves SPEC.md's three rules for whole runs on two-way edges with truthful costs, in terms of
// what really happens to the walkers. Callers don't import this file.
//
// A Run is any such world, with walkers that obey a real Explorer and tell it the truth, though
// they may find a door shut or overlook an exit or a charger, doors may be marked, and margins may
// change. Its claims hold after any sequence of its methods, so they cover runs of any length, in
// any order of turns.

part proofs/in_step

import ./mapwalk { Cost, Exit, Explorer, Order, is_valid_report }
import ./src/atlas { Atlas, Edge, EdgeId, NodeId }
import ./src/chart { Chart, compare_ways, route_is_found, step_back, way_is_real }
import ./src/journeys { Base }
import ./src/routes { has_only_improved, is_every_way_usable, is_route }
import ./src/walker { Walker }

// Where an exit really leads, and the name of the exit there that leads back.
pub data Passage { to: Text, back: Text, cost: Cost }

// Each node's exits, by name, and the nodes that have chargers.
pub data World { nodes: Map<Text, Map<Text, Passage>>, chargers: Set<Text> = Set() }

fn World.passage(self, node: Str, exit: Str) -> read Passage? { (try @nodes.get(node)).get(exit) }

// Every exit has a way back, which costs the same.
pub fn World.is_two_way(self) -> Bool {
  every node, exits in @nodes {
    every _, out in exits {
      @passage(out.to, out.back) is some(back) and back.to == node and back.cost == out.cost
    }
  }
}

// These are some of the node's exits, in any order, at their true costs.
pub fn World.has_each(self, node: Str, exits: [Exit]) -> Bool {
  real = @nodes.get(node) else return false
  exits.all(exit => real.get(exit.name)?.cost == exit.cost)
}

// They're all of them.
pub fn World.has_just(self, node: Str, exits: [Exit]) -> Bool {
  @has_each(node, exits) and @nodes[node].all((name, _) => exits.any(exit => exit.name == name))
}

pub spec data Walk { exits: List<Text> }

// Whether taking these exits really leads from one node to another, and a walker that starts with
// this charge, and recharges at each charger, never runs out.
pub spec fn World.leads(self, exits: [Text], from: Str, to: Str, charge: Int, range: Int) -> Bool {
  if charge < 0 { return false }
  first = exits.first() else return from == to
  here = @nodes.get(from) else return false
  full = if @chargers.has(from) { range } else { charge }
  here.get(first) is some(next) and @leads(exits[1..], next.to, to, full - next.cost, range)
}

// Where a walker really is and what it really has left, which the Explorer has no say in.
pub data Body { home: Text, range: Cost, node: Text, charge: Int, order: Order }

pub type Run {
  world: World,
  explorer: Explorer,
  bodies: Map<Text, Body> = Map(),
  // The nodes that a walker has stood at, and the exits that one has left or come in by.
  seen: Set<Text> = Set(),
  walked: Set<(Text, Text)> = Set(),
  // Whether a walker has ever found a door shut or overlooked an exit, or one has been marked.
  has_had_mishap: Bool = false,
}
  // No walker runs out of charge, and it takes a mishap for one to be told that it's stranded.
  claim every _, body in @bodies {
    body.charge >= 0 and (@has_had_mishap or body.order is not :stranded)
  }
  claim @world.is_two_way() and is_true_map(@explorer.chart.atlas, @world)
  claim has_true_chargers(@explorer.chart, @world)
  claim is_in_step(@explorer, @bodies)
  claim @has_had_mishap
    or (is_clear(@explorer.chart.atlas) and has_all_exits(@explorer.chart.atlas, @world, @seen))
  claim has_tried_only(@explorer.chart.atlas, @walked)

// At every point in a run, each walker can really get home on what it has left, recharging on
// the way, once doors are open.
pub proof fn can_return(run: Run, name: Str) {
  require run.bodies.has(name)

  spec body = run.bodies[name]
  claim any walk: Walk {
    run.world.leads(walk.exits, body.node, body.home, body.charge, body.range)
  }

  chart = run.explorer.chart
  walker = run.explorer.team.walkers[name]
  route = chart.route_home(walker.base(), walker.node, walker.charge, :known)
  way_is_real(chart, walker.base(), walker.node, walker.charge, :known)
  route_is_real(chart, run.world, walker.base(), route, walker.node, walker.charge, walker.charge)
}

// A walker is only told to recharge where it really can.
pub proof fn recharges_at_stops(run: Run, name: Str) {
  require run.bodies.has(name), run.bodies[name].order is :recharge

  spec body = run.bodies[name]
  claim body.node == body.home or run.world.chargers.has(body.node)
}

// Two walkers are only told to take the same exit if it has been walked already.
pub proof fn never_share(run: Run, a: Str, b: Str, exit: Text) {
  require a != b, run.bodies.has(a), run.bodies.has(b), run.bodies[a].node == run.bodies[b].node
  require run.bodies[a].order == :go(exit), run.bodies[b].order == :go(exit)
  claim run.walked.has((run.bodies[a].node, exit))
}

// Without mishaps, it's only called complete once each real exit of each node that was seen has
// been walked.
pub proof fn misses_nothing(run: Run, node: Text, exit: Text) {
  require not run.has_had_mishap, run.seen.has(node), run.world.passage(node, exit) is not none
  claim if run.explorer.is_complete() { run.walked.has((node, exit)) }
}

pub fn Run.is_finished(self) -> Bool {
  // Unless something is still shut or set aside, it's only called finished once every walker is
  // really home and charged.
  claim if result and (not @has_had_mishap or is_every_way_usable(@explorer.chart.atlas.edges)) {
    every _, body in @bodies { body.node == body.home and body.charge == body.range }
  }

  @explorer.is_finished()
}

pub fn Run.new(take world: World) -> Run {
  require world.is_two_way()

  Run { world, explorer: Explorer.new() }
}

pub fn Run.join(
  edit self,
  name: Str,
  range: Cost,
  home: Str,
  exits: [Exit],
  has_charger: Bool = false,
  margin: Cost = 0,
) {
  require @world.has_each(home, exits), not has_charger or @world.chargers.has(home)
  claim succeeds
    == (not (old @bodies).has(name) and is_valid_report(exits, none) and margin <= range)

  spec before = @explorer
  order = @explorer.add_walker(name, range, home, exits, has_charger, margin)
  proof {
    (was, now) = (before.chart.atlas, @explorer.chart.atlas)
    node = @explorer.team.walkers[name].node
    true_report(was, now, @world, node, exits)
    keeps_exits(was, now, @world, @seen, node, exits)
    route_is_found(@explorer.chart, Base { home: node, range }, node, range, :known, [])
    sets_out_safely(@explorer, @world, name)
    others_stay_in_step(before, @explorer, @bodies, name)
  }

  if not @world.has_just(home, exits) { @has_had_mishap = true }
  @seen.add(home)
  @bodies[name] = Body { home, range, node: home, charge: range, order }
}

// The walker takes the exit that it was told to, and reports. It may or may not give its charge,
// and may overlook any exit but the one that it came in by.
pub fn Run.walk(
  edit self,
  name: Str,
  exits: [Exit],
  gives_charge: Bool,
  has_charger: Bool = false,
) {
  require @ahead_of(name) is some(ahead)
    and @world.has_each(ahead.to, exits)
    and exits.any(exit => exit.name == ahead.back)
    and (not has_charger or @world.chargers.has(ahead.to))
  claim succeeds == is_valid_report(exits, none)

  passage = @ahead_of(name) else never
  charge = @bodies[name].charge - passage.cost
  reported: Cost? = if gives_charge { charge } else { none }

  spec before = @explorer
  order = @explorer.arrive(name, passage.to, exits, copy passage.back, reported, has_charger)
  proof if before.team.walkers[name].move is some(move) {
    (was, now) = (before.chart.atlas, @explorer.chart.atlas)
    node = @explorer.team.walkers[name].node
    spent: Int? = if gives_charge { passage.cost } else { none }
    true_move(was, now, @world, move.edge, node, exits, passage, spent)
    keeps_exits(was, now, @world, @seen, node, exits)
    true_chargers(before.chart, @explorer.chart, @world, node, has_charger)
    arrives_in_reach(before.chart, @explorer.chart, before.team.walkers[name], node)
    sets_out_safely(@explorer, @world, name)
    others_stay_in_step(before, @explorer, @bodies, name)
  }

  if not @world.has_just(passage.to, exits) { @has_had_mishap = true }
  :go(exit) = @bodies[name].order else never
  @walked.add((@bodies[name].node, exit))
  @walked.add((passage.to, passage.back))
  @seen.add(passage.to)
  @bodies[name] = Body { ..@bodies[name], node: passage.to, charge, order }
}

// The walker finds the door shut, which costs it nothing.
pub fn Run.jam(edit self, name: Str, gives_charge: Bool) {
  require @ahead_of(name) is not none
  claim succeeds

  reported: Cost? = if gives_charge { @bodies[name].charge } else { none }

  spec before = @explorer
  order = @explorer.blocked(name, reported)
  proof {
    walker = before.team.walkers[name]
    prove is_true_map(@explorer.chart.atlas, @world)
    prove has_only_grown(before.chart.atlas, @explorer.chart.atlas)
    stays_in_reach(before.chart, @explorer.chart, walker.base(), walker.node, walker.charge)
    sets_out_safely(@explorer, @world, name)
    others_stay_in_step(before, @explorer, @bodies, name)
  }

  @has_had_mishap = true
  @bodies[name].order = order
}

pub fn Run.look(edit self, name: Str, exits: [Exit], has_charger: Bool = false) {
  require @bodies.get(name) is some(body)
    and @world.has_each(body.node, exits)
    and (not has_charger or @world.chargers.has(body.node))
  claim succeeds == ((old @bodies)[name].order is not :go(_) and is_valid_report(exits, none))

  spec before = @explorer
  order = @explorer.look(name, exits, has_charger)
  proof {
    (was, now) = (before.chart.atlas, @explorer.chart.atlas)
    walker = before.team.walkers[name]
    true_report(was, now, @world, walker.node, exits)
    keeps_exits(was, now, @world, @seen, walker.node, exits)
    stays_in_reach(before.chart, @explorer.chart, walker.base(), walker.node, walker.charge)
    sets_out_safely(@explorer, @world, name)
    others_stay_in_step(before, @explorer, @bodies, name)
  }

  if not @world.has_just(@bodies[name].node, exits) { @has_had_mishap = true }
  @bodies[name].order = order
}

// The passage that a walker has been told to take.
pub fn Run.ahead_of(self, name: Str) -> Passage? {
  // An order only names an exit that's really there, and that the walker can afford.
  claim if result is some(passage) { passage.cost <= @bodies[name].charge }
  claim (result is not none) == (@bodies.get(name) is some(body) and body.order is :go(_))

  body = try @bodies.get(name)
  :go(exit) = body.order else return none
  @world.passage(body.node, exit)
}

pub fn Run.recharge(edit self, name: Str) {
  claim if (old @bodies).get(name)?.order == :recharge {
    succeeds and @bodies[name].order != :recharge
  }

  spec before = @explorer
  order = @explorer.recharged(name)
  proof sets_out_safely(@explorer, @world, name)
  proof others_stay_in_step(before, @explorer, @bodies, name)
  @bodies[name] = Body { ..@bodies[name], charge: @bodies[name].range, order }
}

pub fn Run.ask(edit self, name: Str) {
  // Once everything that was shut is open again, no walker stays stranded.
  claim if succeeds and has_no_shut_way(@explorer.chart.atlas.edges) {
    @bodies[name].order is not :stranded
  }

  spec before = @explorer
  order = @explorer.next(name)
  proof sets_out_safely(@explorer, @world, name)
  proof others_stay_in_step(before, @explorer, @bodies, name)
  @bodies[name].order = order
}

pub fn Run.set_margin(edit self, name: Str, margin: Cost) {
  claim succeeds == ((old @bodies).get(name) is some(body) and margin <= body.range)

  spec before = @explorer
  order = @explorer.set_margin(name, margin)
  proof {
    walker = before.team.walkers[name]
    stays_in_step(before.chart, @explorer.chart, walker, @bodies[name])
    sets_out_safely(@explorer, @world, name)
    others_stay_in_step(before, @explorer, @bodies, name)
  }

  @bodies[name].order = order
}

pub fn Run.leave(edit self, name: Str) {
  spec before = @explorer
  @explorer.remove_walker(name)
  proof others_stay_in_step(before, @explorer, @bodies, name)
  _ = @bodies.swap_remove(name)
}

// The caller may mark any door, whether or not it's really shut.
pub fn Run.mark(edit self, node: Str, exit: Str) {
  spec before = @explorer
  @explorer.mark_blocked(node, exit)
  prove has_only_grown(before.chart.atlas, @explorer.chart.atlas)
  prove every name, body in @bodies {
    tracks(@explorer.chart, @explorer.team.walkers[name], body)
  } by {
    stays_in_step(before.chart, @explorer.chart, before.team.walkers[name], body)
  }

  @has_had_mishap = true
}

pub fn Run.retry(edit self, node: Str, exit: Str) {
  spec before = @explorer
  @explorer.retry(node, exit)
  prove every name, body in @bodies {
    tracks(@explorer.chart, @explorer.team.walkers[name], body)
  } by {
    stays_in_step(before.chart, @explorer.chart, before.team.walkers[name], body)
  }
}
