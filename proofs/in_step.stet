// Why a Run keeps its claims: the map stays true, so no way home ever gets worse if shut exits
// count, and each walker's record stays in step with its body.

part of proved

// Each edge is a real passage at its true cost, and any place that it's known to lead is true.
spec fn is_true_map(atlas: Atlas, world: World) -> Bool {
  every edge in atlas.edges { is_true_edge(atlas, world, edge) }
}

spec fn is_true_edge(atlas: Atlas, world: World, edge: Edge) -> Bool {
  from = atlas.nodes.get(edge.from) else return false
  passage = world.passage(from.name, edge.name) else return false
  edge.listed == passage.cost
    and edge.learned <= passage.cost
    and if edge.beyond(:open_or_shut) is some(to) { is_named(atlas, to, passage.to) }
}

spec fn is_named(atlas: Atlas, node: NodeId, name: Str) -> Bool {
  node < atlas.nodes.size and atlas.nodes[node].name == name
}

spec fn is_clear(atlas: Atlas) -> Bool {
  every edge in atlas.edges { edge.is_open() }
}

spec fn has_all_exits(atlas: Atlas, world: World, seen: Set<Text>) -> Bool {
  every node in seen { has_exits_of(atlas, world, node) }
}

spec fn has_exits_of(atlas: Atlas, world: World, node: Str) -> Bool {
  id = atlas.node_named(node) else return false
  exits = world.nodes.get(node) else return false
  every exit, _ in exits { atlas.nodes[id].exits.has(exit) }
}

spec fn has_tried_only(atlas: Atlas, walked: Set<(Text, Text)>) -> Bool {
  every edge in atlas.edges {
    edge.beyond(:open_or_shut) is none or walked.has((atlas.nodes[edge.from].name, edge.name))
  }
}

spec fn is_in_step(explorer: Explorer, bodies: Map<Text, Body>) -> Bool {
  every name: Text { is_tracked(explorer, bodies, name) }
}

spec fn is_tracked(explorer: Explorer, bodies: Map<Text, Body>, name: Str) -> Bool {
  walker = explorer.team.walkers.get(name) else return not bodies.has(name)
  bodies.get(name) is some(body) and tracks(explorer.chart, walker, body)
}

// The record is right, and the map has a way home for the walker, both now and after its move.
spec fn tracks(chart: Chart, walker: Walker, body: Body) -> Bool {
  is_named(chart.atlas, walker.home, body.home)
    and is_named(chart.atlas, walker.node, body.node)
    and walker.range == body.range
    and walker.charge == body.charge
    and chart.can_get_home(walker.base(), walker.node, walker.charge, :open_or_shut)
    and if walker.move is some(move) {
      can_finish_move(chart, walker)
        and (chart.atlas.edges[move.edge].beyond(:open_or_shut) is not none
          or walker.task == :trying(move.edge))
        and body.order is :go(exit)
        and exit == chart.atlas.edges[move.edge].name
    } else {
      body.order is not :go(_)
    }
}

// The walker can afford to come straight back, or else knows that it can get home from the far end.
// Either stays true if another walker finds out where the exit leads first.
spec fn can_finish_move(chart: Chart, walker: Walker) -> Bool {
  move = walker.move else return false
  edge = chart.atlas.edges.get(move.edge) else return false
  left = walker.charge - move.cost
  move.cost == edge.listed
    and (chart.can_get_home(walker.base(), walker.node, left - move.cost, :open_or_shut)
      or (edge.beyond(:open_or_shut) is some(to)
        and chart.can_get_home(walker.base(), to, left, :open_or_shut)))
}

// No known edge is worse, and each edge is the same exit at the same listed cost.
spec fn has_only_grown(before: Atlas, after: Atlas) -> Bool {
  has_only_improved(before.edges, after.edges, :open_or_shut)
    and every id, node in before.nodes { is_named(after, id, node.name) }
    and every id, edge in before.edges {
      now = after.edges[id]
      now.from == edge.from and now.name == edge.name and now.listed == edge.listed
    }
}

proof fn true_report(before: Atlas, after: Atlas, world: World, node: NodeId, exits: [Exit]) {
  require is_true_map(before, world), after.follows_report(before, node, exits)
  require world.has_each(after.nodes[node].name, exits)
  claim is_true_map(after, world) and has_only_grown(before, after)
  claim if world.has_just(after.nodes[node].name, exits) and is_clear(before) { is_clear(after) }
}

proof fn true_move(
  before: Atlas,
  after: Atlas,
  world: World,
  taken: EdgeId,
  node: NodeId,
  exits: [Exit],
  passage: Passage,
  spent: Int?,
) {
  require world.is_two_way(), world.has_each(passage.to, exits), is_true_map(before, world)
  require any exit in exits { exit.name == passage.back }
  require taken < before.edges.size

  spec out = before.edges[taken]

  require world.passage(before.nodes[out.from].name, out.name) == passage
  require spent is none or spent == passage.cost
  require is_named(after, node, passage.to), after.lists(node, exits)
  require after.follows_move(before, taken, node, exits, passage.back, spent)

  claim is_true_map(after, world) and has_only_grown(before, after)
  claim if world.has_just(passage.to, exits) and is_clear(before) { is_clear(after) }
  claim after.edges[taken].beyond(:open_or_shut) == node
  claim any back in after.edges { is_step(back, node, out.from, passage.cost) }

  prove after.has_exit(node, passage.back)
  prove is_true_map(after, world)
  prove is_step(after.edges[after.nodes[node].exits[passage.back]], node, out.from, passage.cost)
}

proof fn keeps_exits(
  before: Atlas,
  after: Atlas,
  world: World,
  seen: Set<Text>,
  node: NodeId,
  exits: [Exit],
) {
  require has_only_grown(before, after), node < after.nodes.size, after.lists(node, exits)
  claim every name in seen {
    if has_exits_of(before, world, name) { has_exits_of(after, world, name) }
  }

  claim if world.has_just(after.nodes[node].name, exits) {
    has_exits_of(after, world, after.nodes[node].name)
  }
}

spec fn is_step(edge: Edge, from: NodeId, to: NodeId, cost: Int) -> Bool {
  edge.from == from and edge.beyond(:open_or_shut) == to and edge.cost() == cost
}

proof fn arrives_in_reach(before: Chart, after: Chart, was: Walker, here: NodeId) {
  require has_only_improved(before.atlas.edges, after.atlas.edges, :open_or_shut),
    after.has_base(was.base())
  require can_finish_move(before, was)

  spec move = was.move else never

  require after.atlas.edges[move.edge].beyond(:open_or_shut) == here
  require any back in after.atlas.edges { is_step(back, here, was.node, move.cost) }

  claim after.can_get_home(was.base(), here, was.charge - move.cost, :open_or_shut)

  stays_in_reach(before, after, was.base(), here, was.charge - move.cost)

  // If the exit was untried, the walker's way home is back through it.
  stays_in_reach(before, after, was.base(), was.node, was.charge - move.cost - move.cost)
}

// A walker with a way home keeps one through its new move, whichever doors it counted on.
proof fn sets_out_safely(explorer: Explorer, world: World, name: Str) {
  require explorer.team.walkers.has(name), is_true_map(explorer.chart.atlas, world)

  spec chart = explorer.chart
  spec walker = explorer.team.walkers[name]

  require chart.can_get_home(walker.base(), walker.node, walker.charge, :open_or_shut)

  claim if walker.move is some(move) and walker.may_start(chart, move) {
    can_finish_move(chart, walker)
  }

  claim if is_all_open(chart.atlas.edges) {
    chart.can_get_home(walker.base(), walker.node, walker.charge, :open)
  }

  compare_ways(chart, walker.base(), walker.node, walker.charge)
  if walker.move is some(move) {
    left = walker.charge - move.cost
    compare_ways(chart, walker.base(), walker.node, left - move.cost)
    if chart.atlas.edges[move.edge].end is :leads_to(to) {
      compare_ways(chart, walker.base(), to, left)
    }
  }
}

proof fn others_stay_in_step(
  before: Explorer,
  after: Explorer,
  bodies: Map<Text, Body>,
  name: Str,
) {
  require is_in_step(before, bodies), has_only_grown(before.chart.atlas, after.chart.atlas)
  require after.team.keeps_others(before.team, name)
  claim every other: Text {
    if other != name { is_tracked(after, bodies, other) }
  } by {
    if before.team.walkers.get(other) is some(walker) {
      stays_in_step(before.chart, after.chart, walker, bodies[other])
    }
  }
}

proof fn stays_in_step(before: Chart, after: Chart, walker: Walker, body: Body) {
  require has_only_grown(before.atlas, after.atlas), after.has_base(walker.base())
  require tracks(before, walker, body)
  claim tracks(after, walker, body)

  stays_in_reach(before, after, walker.base(), walker.node, walker.charge)

  // Whichever way home its move was counting on is still there.
  if walker.move is some(move) {
    left = walker.charge - move.cost
    stays_in_reach(before, after, walker.base(), walker.node, left - move.cost)
    if before.atlas.edges[move.edge].beyond(:open_or_shut) is some(to) {
      stays_in_reach(before, after, walker.base(), to, left)
    }
  }
}

// The old way is a real route, which is still on the map, so the new ways find one as cheap.
proof fn stays_in_reach(before: Chart, after: Chart, base: Base, node: NodeId, charge: Int) {
  require has_only_improved(before.atlas.edges, after.atlas.edges, :open_or_shut),
    after.has_base(base)
  claim if before.can_get_home(base, node, charge, :open_or_shut) {
    after.can_get_home(base, node, charge, :open_or_shut)
  }

  if before.can_get_home(base, node, charge, :open_or_shut) {
    route = before.route_home(base, node, :open_or_shut)
    way_is_real(before, base, node, charge, :open_or_shut)
    route_survives(before.atlas.edges, after.atlas.edges, route, node, base.home, charge)
    route_is_found(after, base, node, charge, :open_or_shut, route)
  }
}

proof fn route_survives(
  before: [Edge],
  after: [Edge],
  route: [EdgeId],
  from: Int,
  to: Int,
  charge: Int,
) {
  require has_only_improved(before, after, :open_or_shut),
    is_route(before, :open_or_shut, route, from, to, charge)
  claim is_route(after, :open_or_shut, route, from, to, charge)
  decreases route.size

  if route.first() is some(id) and before[id].beyond(:open_or_shut) is some(next) {
    route_survives(before, after, route[1..], next, to, charge - before[id].cost())
    more_charge(after, route[1..], next, to, charge - before[id].cost(), charge - after[id].cost())
  }
}

proof fn more_charge(edges: [Edge], route: [EdgeId], from: Int, to: Int, less: Int, more: Int) {
  require less <= more, is_route(edges, :open_or_shut, route, from, to, less)
  claim is_route(edges, :open_or_shut, route, from, to, more)
  decreases route.size

  if route.first() is some(id) and edges[id].beyond(:open_or_shut) is some(next) {
    more_charge(edges, route[1..], next, to, less - edges[id].cost(), more - edges[id].cost())
  }
}

spec fn exit_names(edges: [Edge], route: [EdgeId]) -> [Text] {
  id = route.first() else return []
  edge = edges.get(id) else return []
  [edge.name] + exit_names(edges, route[1..])
}

// A route on a true map can be walked in the world.
proof fn route_is_real(
  atlas: Atlas,
  world: World,
  route: [EdgeId],
  from: NodeId,
  to: NodeId,
  charge: Int,
) {
  require is_true_map(atlas, world), max(from, to) < atlas.nodes.size
  require is_route(atlas.edges, :open_or_shut, route, from, to, charge)
  claim world.leads(
    exit_names(atlas.edges, route),
    atlas.nodes[from].name,
    atlas.nodes[to].name,
    charge,
  )
  decreases route.size

  if route.first() is some(id) and atlas.edges[id].beyond(:open_or_shut) is some(next) {
    route_is_real(atlas, world, route[1..], next, to, charge - atlas.edges[id].cost())
  }
}
