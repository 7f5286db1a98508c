// Why a Run keeps its claims: the map stays true, so no way home ever gets worse if every known
// exit counts, and each walker's record stays in step with its body.

part of proved

// Each edge is a real passage at its true cost, and any place that it's known to lead is true.
spec fn is_true_map(atlas: Atlas, world: World) -> Bool {
  every edge in atlas.edges { is_true_edge(atlas, world, edge) }
}

spec fn is_true_edge(atlas: Atlas, world: World, edge: Edge) -> Bool {
  from = atlas.nodes.get(edge.from) else return false
  passage = world.passage(from.name, edge.name) else return false
  edge.listed == passage.cost
    and edge.learned <= passage.cost
    and edge.floor <= passage.cost
    and if edge.beyond(:known) is some(to) { is_named(atlas, to, passage.to) }
}

spec fn has_true_chargers(chart: Chart, world: World) -> Bool {
  every node in chart.chargers {
    node < chart.atlas.nodes.size and world.chargers.has(chart.atlas.nodes[node].name)
  }
}

spec fn is_named(atlas: Atlas, node: NodeId, name: Str) -> Bool {
  node < atlas.nodes.size and atlas.nodes[node].name == name
}

// Some may still be set aside, but a walker that has no other way home goes through those.
spec fn has_no_shut_way(edges: [Edge]) -> Bool {
  every edge in edges { edge.beyond(:known) is none or edge.is_open() }
}

spec fn is_clear(atlas: Atlas) -> Bool {
  every edge in atlas.edges { edge.is_usable() }
}

spec fn has_all_exits(atlas: Atlas, world: World, seen: Set<Text>) -> Bool {
  every node in seen { has_exits_of(atlas, world, node) }
}

spec fn has_exits_of(atlas: Atlas, world: World, node: Str) -> Bool {
  id = atlas.node_named(node) else return false
  exits = world.nodes.get(node) else return false
  every exit, _ in exits { atlas.nodes[id].exits.has(exit) }
}

spec fn has_tried_only(atlas: Atlas, walked: Set<(Text, Text)>) -> Bool {
  every edge in atlas.edges {
    edge.beyond(:known) is none or walked.has((atlas.nodes[edge.from].name, edge.name))
  }
}

spec fn is_in_step(explorer: Explorer, bodies: Map<Text, Body>) -> Bool {
  every name: Text { is_tracked(explorer, bodies, name) }
}

spec fn is_tracked(explorer: Explorer, bodies: Map<Text, Body>, name: Str) -> Bool {
  walker = explorer.team.walkers.get(name) else return not bodies.has(name)
  bodies.get(name) is some(body) and tracks(explorer.chart, walker, body)
}

// The record is right, and the map has a way home for the walker, both now and after its move.
spec fn tracks(chart: Chart, walker: Walker, body: Body) -> Bool {
  is_named(chart.atlas, walker.home, body.home)
    and is_named(chart.atlas, walker.node, body.node)
    and walker.range == body.range
    and walker.charge == body.charge
    and chart.can_get_home(walker.base(), walker.node, walker.charge, :known)
    and if walker.move is some(move) {
      can_finish_move(chart, walker)
        and (chart.atlas.edges[move.edge].beyond(:known) is not none
          or walker.task == :trying(move.edge))
        and body.order is :go(exit)
        and exit == chart.atlas.edges[move.edge].name
    } else {
      body.order is not :go(_)
        and (body.order is not :recharge or chart.is_stop(walker.base(), walker.node))
    }
}

// The walker can afford to come straight back, or else knows that it can get home from the far end.
// Either stays true if another walker finds out where the exit leads first.
spec fn can_finish_move(chart: Chart, walker: Walker) -> Bool {
  move = walker.move else return false
  edge = chart.atlas.edges.get(move.edge) else return false
  left = walker.charge - move.cost
  move.cost == edge.listed
    and (chart.can_get_home(walker.base(), walker.node, left - move.cost, :known)
      or (edge.beyond(:known) is some(to) and chart.can_get_home(walker.base(), to, left, :known)))
}

// No known edge is worse, and each edge is the same exit at the same listed cost.
spec fn has_only_grown(before: Atlas, after: Atlas) -> Bool {
  has_only_improved(before.edges, after.edges, :known)
    and every id, node in before.nodes { is_named(after, id, node.name) }
    and every id, edge in before.edges {
      now = after.edges[id]
      now.from == edge.from and now.name == edge.name and now.listed == edge.listed
    }
}

proof fn true_report(before: Atlas, after: Atlas, world: World, node: NodeId, exits: [Exit]) {
  require is_true_map(before, world), after.follows_report(before, node, exits)
  require world.has_each(after.nodes[node].name, exits)
  claim is_true_map(after, world) and has_only_grown(before, after)
  claim if world.has_just(after.nodes[node].name, exits) and is_clear(before) { is_clear(after) }
}

proof fn true_move(
  before: Atlas,
  after: Atlas,
  world: World,
  taken: EdgeId,
  node: NodeId,
  exits: [Exit],
  passage: Passage,
  spent: Int?,
) {
  require world.is_two_way(), world.has_each(passage.to, exits), is_true_map(before, world)
  require any exit in exits { exit.name == passage.back }
  require taken < before.edges.size

  spec out = before.edges[taken]

  require world.passage(before.nodes[out.from].name, out.name) == passage
  require spent is none or spent == passage.cost
  require is_named(after, node, passage.to), after.lists(node, exits)
  require after.follows_move(before, taken, node, exits, passage.back, spent)

  claim is_true_map(after, world) and has_only_grown(before, after)
  claim if world.has_just(passage.to, exits) and is_clear(before) { is_clear(after) }
  claim after.edges[taken].beyond(:known) == node
  claim any back in after.edges { is_step(back, node, out.from, passage.cost) }

  prove after.has_exit(node, passage.back)
  prove is_true_map(after, world)
  prove is_step(after.edges[after.nodes[node].exits[passage.back]], node, out.from, passage.cost)
}

proof fn true_chargers(before: Chart, after: Chart, world: World, node: NodeId, has_charger: Bool) {
  require has_true_chargers(before, world), has_only_grown(before.atlas, after.atlas)
  require after.has_chargers_of(before, node, has_charger), node < after.atlas.nodes.size
  require not has_charger or world.chargers.has(after.atlas.nodes[node].name)
  claim has_true_chargers(after, world) and keeps_chargers(before.chargers, after.chargers)
}

proof fn keeps_exits(
  before: Atlas,
  after: Atlas,
  world: World,
  seen: Set<Text>,
  node: NodeId,
  exits: [Exit],
) {
  require has_only_grown(before, after), node < after.nodes.size, after.lists(node, exits)
  claim every name in seen {
    if has_exits_of(before, world, name) { has_exits_of(after, world, name) }
  }

  claim if world.has_just(after.nodes[node].name, exits) {
    has_exits_of(after, world, after.nodes[node].name)
  }
}

spec fn is_step(edge: Edge, from: NodeId, to: NodeId, cost: Int) -> Bool {
  edge.from == from and edge.beyond(:known) == to and edge.cost() == cost
}

proof fn arrives_in_reach(before: Chart, after: Chart, was: Walker, here: NodeId) {
  require has_only_improved(before.atlas.edges, after.atlas.edges, :known),
    after.has_base(was.base())
  require keeps_chargers(before.chargers, after.chargers), was.charge <= was.range
  require can_finish_move(before, was)

  spec move = was.move else never

  require after.atlas.edges[move.edge].beyond(:known) == here
  require any back in after.atlas.edges { is_step(back, here, was.node, move.cost) }

  claim after.can_get_home(was.base(), here, was.charge - move.cost, :known)

  stays_in_reach(before, after, was.base(), here, was.charge - move.cost)

  // If the exit was untried, the walker's way home is back through it.
  stays_in_reach(before, after, was.base(), was.node, was.charge - move.cost - move.cost)
  if after.atlas.edges.first_where(edge => is_step(edge, here, was.node, move.cost)) is some(back) {
    step_back(after, was.base(), back, was.charge - move.cost, :known)
  }
}

// A walker with a way home keeps one through its new move, whichever doors it counted on.
proof fn sets_out_safely(explorer: Explorer, world: World, name: Str) {
  require explorer.team.walkers.has(name), is_true_map(explorer.chart.atlas, world)

  spec chart = explorer.chart
  spec walker = explorer.team.walkers[name]

  require chart.can_get_home(walker.base(), walker.node, walker.charge, :known)

  claim if walker.move is some(move) and walker.may_start(chart, move) {
    can_finish_move(chart, walker)
  }

  claim if has_no_shut_way(chart.atlas.edges) { not walker.is_held_up(chart) }
  claim if is_every_way_usable(chart.atlas.edges) {
    chart.can_get_home(walker.base(), walker.node, walker.charge, :usable)
  }

  compare_ways(chart, walker.base(), walker.node, walker.charge)
  if walker.move is some(move) {
    left = walker.charge - move.cost
    compare_ways(chart, walker.base(), walker.node, left - move.cost)
    if chart.atlas.edges[move.edge].end is :leads_to(to) {
      compare_ways(chart, walker.base(), to, left)
    }
  }
}

proof fn others_stay_in_step(
  before: Explorer,
  after: Explorer,
  bodies: Map<Text, Body>,
  name: Str,
) {
  require is_in_step(before, bodies), has_only_grown(before.chart.atlas, after.chart.atlas)
  require after.team.keeps_others(before.team, name)
  require keeps_chargers(before.chart.chargers, after.chart.chargers)
  claim every other: Text {
    if other != name { is_tracked(after, bodies, other) }
  } by {
    if before.team.walkers.get(other) is some(walker) {
      stays_in_step(before.chart, after.chart, walker, bodies[other])
    }
  }
}

proof fn stays_in_step(before: Chart, after: Chart, walker: Walker, body: Body) {
  require has_only_grown(before.atlas, after.atlas), after.has_base(walker.base())
  require keeps_chargers(before.chargers, after.chargers), walker.charge <= walker.range
  require tracks(before, walker, body)
  claim tracks(after, walker, body)

  stays_in_reach(before, after, walker.base(), walker.node, walker.charge)

  // Whichever way home its move was counting on is still there.
  if walker.move is some(move) {
    left = walker.charge - move.cost
    stays_in_reach(before, after, walker.base(), walker.node, left - move.cost)
    if before.atlas.edges[move.edge].beyond(:known) is some(to) {
      stays_in_reach(before, after, walker.base(), to, left)
    }
  }
}

spec fn keeps_chargers(before: Set<NodeId>, after: Set<NodeId>) -> Bool {
  every node in before { after.has(node) }
}

// The old way is a real route, which is still on the map, so the new ways find one too.
proof fn stays_in_reach(before: Chart, after: Chart, base: Base, node: NodeId, charge: Int) {
  require has_only_improved(before.atlas.edges, after.atlas.edges, :known)
  require keeps_chargers(before.chargers, after.chargers),
    after.has_base(base),
    charge <= base.range
  claim if before.can_get_home(base, node, charge, :known) {
    after.can_get_home(base, node, charge, :known)
  }

  if before.can_get_home(base, node, charge, :known) {
    route = before.route_home(base, node, charge, :known)
    way_is_real(before, base, node, charge, :known)
    route_survives(before, after, base, route, node, charge, charge)
    route_is_found(after, base, node, charge, :known, route)
  }
}

proof fn route_survives(
  before: Chart,
  after: Chart,
  base: Base,
  route: [EdgeId],
  from: NodeId,
  less: Int,
  more: Int,
) {
  spec was = before.terms(base, :known)
  spec now = after.terms(base, :known)

  require has_only_improved(before.atlas.edges, after.atlas.edges, :known)
  require keeps_chargers(before.chargers, after.chargers), less <= more <= base.range
  require is_route(before.atlas.edges, was, route, from, base.home, less)

  claim is_route(after.atlas.edges, now, route, from, base.home, more)

  decreases route.size

  if route.first() is some(id) and before.atlas.edges[id].beyond(:known) is some(next) {
    had = was.charge_at(from, less) - before.atlas.edges[id].cost()
    has = now.charge_at(from, more) - after.atlas.edges[id].cost()
    route_survives(before, after, base, route[1..], next, had, has)
  }
}

spec fn exit_names(edges: [Edge], route: [EdgeId]) -> [Text] {
  id = route.first() else return []
  edge = edges.get(id) else return []
  [edge.name] + exit_names(edges, route[1..])
}

// A route on a true map can be walked in the world, where any other charger only helps.
proof fn route_is_real(
  chart: Chart,
  world: World,
  base: Base,
  route: [EdgeId],
  from: NodeId,
  charge: Int,
  real_charge: Int,
) {
  spec atlas = chart.atlas
  spec terms = chart.terms(base, :known)

  require is_true_map(atlas, world), has_true_chargers(chart, world)
  require max(from, base.home) < atlas.nodes.size, charge <= real_charge <= base.range
  require is_route(atlas.edges, terms, route, from, base.home, charge)

  claim world.leads(
    exit_names(atlas.edges, route),
    atlas.nodes[from].name,
    atlas.nodes[base.home].name,
    real_charge,
    base.range,
  )

  decreases route.size

  if route.first() is some(id) and atlas.edges[id].beyond(:known) is some(next) {
    cost = atlas.edges[id].cost()
    full = if world.chargers.has(atlas.nodes[from].name) { base.range } else { real_charge }
    route_is_real(
      chart,
      world,
      base,
      route[1..],
      next,
      terms.charge_at(from, charge) - cost,
      full - cost,
    )
  }
}
