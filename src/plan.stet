// Finds the nearest untried exit that a walker can afford, and the route to it.

import ./atlas { EdgeId, NodeId }
import ./chart { Chart, can_visit_on_the_way }
import ./journeys { Base }
import ./start { Start }
import ./ways { Total }

// `distance` is the cost from the start of this leg to the end of the route.
pub data Leg { edge: EdgeId, distance: Int }

// The route ends at the target's node. Its next leg is the last in the list.
pub data Plan { target: EdgeId, route: List<Leg> }

pub fn Plan.next_edge(self) -> EdgeId { @route.last()?.edge else @target }

// What's left to travel to the target's node.
pub fn Plan.distance(self) -> Int { @route.last()?.distance else 0 }

// Whether what's left of the route is at a stop before it gets any nearer to the target.
pub fn Plan.begins_at_stop(self, chart: Chart, base: Base) -> Bool {
  for leg in reverse @route {
    if leg.distance < @distance() { return false }
    if chart.is_stop(base, chart.atlas.edges[leg.edge].from) { return true }
  }

  @distance() == 0 and chart.is_stop(base, chart.atlas.edges[@target].from)
}

// Whether the target is still there to be tried, and the next leg is still known to lead somewhere.
pub fn Plan.is_still_good(self, chart: Chart) -> Bool {
  if @route.last() is some(leg) and chart.atlas.edges[leg.edge].end is not :leads_to(_) {
    return false
  }

  chart.atlas.edges[@target].is_on_offer()
}

// A walker can take the plan's first step, so it won't be left standing with a plan.
pub spec fn Plan.can_begin(self, chart: Chart, start: Start) -> Bool {
  chart.atlas.edges.get(@target) is some(target)
    and target.end is :untried
    and target.is_usable()
    and start.can_take(chart, @next_edge())
    and (@route.is_empty() or chart.atlas.edges[@next_edge()].end is :leads_to(_))
}

// The exits that other walkers hold, and how far each holder still has to go.
pub type Rivals = Map<EdgeId, Int>

// A walker only takes over an exit if it's strictly nearer, so two can't pass one back and forth.
pub fn can_win(rivals: Rivals, id: EdgeId, distance: Int) -> Bool {
  if rivals.get(id) is some(theirs) { distance < theirs } else { true }
}

// What a search found, and how many edges it had to look at.
pub data Finding { plan: Plan?, edges_seen: Int }

// The plain way to find a plan, which keeps nothing from one call to the next.
pub fn find_plan(chart: Chart, start: Start, rivals: Rivals) -> Finding {
  require start.charge <= start.base.range
  claim if result.plan is some(plan) {
    rivals.get(plan.target) != 0 and plan.can_begin(chart, start)
  }

  if start.node != start.base.home { return search(chart, start, rivals, _ => true) }
  exits = chart.atlas.untried
  Finding { plan: look_up(chart, start, rivals, exits), edges_seen: exits.size }
}

pub data Reached { distance: Total, edge: EdgeId? }
pub data Queued { distance: Total, node: NodeId }

// The node is the start, or was reached by a known edge, which the walker can take if it's the
// first.
spec fn Reached.is_sound(self, chart: Chart, start: Start, node: NodeId) -> Bool {
  id = @edge else return node == start.node
  may_use(chart, start, id)
}

spec fn may_use(chart: Chart, start: Start, id: EdgeId) -> Bool {
  edge = chart.atlas.edges.get(id) else return false
  edge.end is :leads_to(_) and (edge.from != start.node or start.can_take(chart, id))
}

// Ties go to the node that was discovered last, which keeps a walker in the area it was exploring.
pub fn is_nearer(a: Queued, b: Queued) -> Bool { (a.distance, b.node) < (b.distance, a.node) }

// Dijkstra's algorithm, over just the edges that the walker could afford when it got to them, and
// the nodes that it `may_enter`.
pub fn search(
  chart: Chart,
  start: Start,
  rivals: Rivals,
  may_enter: fn(NodeId) -> Bool,
) -> Finding {
  proved require start.node != start.base.home
  claim if result.plan is some(plan) {
    rivals.get(plan.target) != 0 and plan.can_begin(chart, start)
  }

  var reached = Map.of_pairs([(start.node, Reached { distance: 0, edge: none })])
  var queue = Heap.of([Queued { distance: 0, node: start.node }], is_nearer)
  var edges_seen = 0
  while queue.pop(is_nearer) is some(next) {
    invariant every node, how in reached { how.is_sound(chart, start, node) }
    invariant reached.get(start.node)?.distance == 0

    if next.distance > reached[next.node].distance { continue }

    // Once nearer walkers hold every exit, there's nothing to find farther out.
    if not chart.atlas.untried.any(id => can_win(rivals, id, next.distance)) { break }

    for _, id in chart.atlas.nodes[next.node].exits {
      invariant every node, how in reached { how.is_sound(chart, start, node) }
      invariant reached.get(start.node)?.distance == 0

      edge = chart.atlas.edges[id]
      if edge.is_set_aside or not chart.allows(start.base, id, start.charge - next.distance) {
        continue
      }

      if edge.end is :leads_to(node) {
        if not may_enter(node) { continue }
        edges_seen += 1
        distance = next.distance + edge.cost()
        if reached.get(node) is some(known) and known.distance <= distance { continue }
        reached[node] = Reached { distance, edge: id }
        queue.push(Queued { distance, node }, is_nearer)
      } else if can_win(rivals, id, next.distance) {
        route = route_to(chart, start, next.node, node => reached[node])
        return Finding { plan: Plan { target: id, route }, edges_seen }
      }
    }
  }

  Finding { plan: none, edges_seen }
}

// The chart already has the routes from home, so this only has to look at each of these exits.
// That keeps it cheap for a waiting walker to ask again and again.
pub fn look_up(chart: Chart, start: Start, rivals: Rivals, exits: Set<EdgeId>) -> Plan? {
  proved require start.node == start.base.home and start.charge <= start.base.range
  claim if result is some(plan) {
    rivals.get(plan.target) != 0 and plan.can_begin(chart, start)
  }

  ways_out = chart.ways_out(start.base.home)
  var best: (Queued, EdgeId)? = none
  for id in exits {
    invariant if best is some((goal, target)) {
      chart.can_afford(start.base, target, start.charge)
        and chart.atlas.edges[target].end is :untried
        and chart.atlas.edges[target].from == goal.node
        and chart.can_visit(start.base, goal.node, start.charge)
    }

    edge = chart.atlas.edges[id]
    if not edge.is_on_offer() { continue }
    way = ways_out.get(edge.from) else continue
    left = start.charge - way.cost - 2 * edge.cost()
    if not chart.is_enough(start.base, edge.from, left) { continue }

    found = Queued { distance: way.cost, node: edge.from }
    if not can_win(rivals, id, found.distance) { continue }
    if best is some((other, other_id))
        and (is_nearer(other, found) or (other == found and other_id < id)) {
      continue
    }

    best = (found, id)
  }

  (goal, target) = try best
  proof can_visit_on_the_way(chart, start.base, start.charge)
  Plan {
    target,
    route: route_to(
      chart,
      start,
      goal.node,
      node => reached_from_home(chart, start.base.home, node),
    ),
  }
}

fn reached_from_home(chart: Chart, home: NodeId, node: NodeId) -> Reached {
  way = chart.ways_out(home).get(node) else panic("the node is on a known route from home")
  Reached { distance: way.cost, edge: way.edge }
}

// The ways from home also go to nodes that are out of range, which a search never reaches.
spec fn may_pass(chart: Chart, start: Start, node: NodeId) -> Bool {
  start.node != start.base.home or chart.can_visit(start.base, node, start.charge)
}

// Follows a route backward from its goal, given how each node along it was reached. Only the claims
// use `start`.
fn route_to(chart: Chart, start: Start, goal: NodeId, reached: fn(NodeId) -> Reached) -> List<Leg> {
  proved require may_pass(chart, start, goal)
  proved require every node: NodeId {
    if may_pass(chart, start, node) and reached(node) returns how {
      how.is_sound(chart, start, node)
        and if how.edge is some(id) { may_pass(chart, start, chart.atlas.edges[id].from) }
    }
  }

  claim if result.last() is some(leg) {
    start.can_take(chart, leg.edge) and chart.atlas.edges[leg.edge].end is :leads_to(_)
  } else {
    goal == start.node
  }

  var route = List<Leg>(), node = goal
  while reached(node).edge is some(edge) {
    invariant may_pass(chart, start, node)
    invariant if route.last() is some(leg) {
      may_use(chart, start, leg.edge) and chart.atlas.edges[leg.edge].from == node
    } else {
      node == goal
    }

    node = chart.atlas.edges[edge].from
    route.push(Leg { edge, distance: reached(goal).distance - reached(node).distance })
  }

  route
}
