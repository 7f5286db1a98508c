// Finds the nearest untried exit that a walker can afford, and the route to it.

import ./atlas { EdgeId, NodeId }
import ./chart { Chart }
import ./ways { Total }

// `distance` is the cost from the start of this leg to the end of the route.
pub data Leg { edge: EdgeId, distance: Int }

// The route ends at the target's node. Its next leg is the last in the list.
pub data Plan { target: EdgeId, route: List<Leg> }

pub fn Plan.next_edge(self) -> EdgeId { @route.last()?.edge else @target }

// What's left to travel to the target's node.
pub fn Plan.distance(self) -> Int { @route.last()?.distance else 0 }

// Whether the target is still untried, and the next leg is still known to lead somewhere.
pub fn Plan.is_open(self, chart: Chart) -> Bool {
  if @route.last() is some(leg) and chart.atlas.edges[leg.edge].end is not :leads_to(_) {
    return false
  }

  chart.atlas.edges[@target].end is :untried
}

pub data Start { node: NodeId, charge: Int, home: NodeId }

// The exits that other walkers hold, and how far each holder still has to go.
pub type Rivals = Map<EdgeId, Int>

// A walker only takes over an exit if it's strictly nearer, so two can't pass one back and forth.
pub fn can_win(rivals: Rivals, id: EdgeId, distance: Int) -> Bool {
  if rivals.get(id) is some(theirs) { distance < theirs } else { true }
}

pub fn find_plan(chart: Chart, start: Start, rivals: Rivals) -> Plan? {
  claim if result is some(plan) { rivals.get(plan.target) != 0 }

  if start.node == start.home {
    look_up(chart, start, rivals)
  } else {
    search(chart, start, rivals)
  }
}

type Reached { distance: Int, edge: EdgeId? }
type Queued { distance: Total, node: NodeId }

// Ties go to the node that was discovered last, which keeps a walker in the area it was exploring.
fn is_nearer(a: Queued, b: Queued) -> Bool { (a.distance, b.node) < (b.distance, a.node) }

// Dijkstra's algorithm, over just the edges that the walker could afford when it got to them.
fn search(chart: Chart, start: Start, rivals: Rivals) -> Plan? {
  var reached = Map.of_pairs([(start.node, Reached { distance: 0, edge: none })])
  var queue = Heap.of([Queued { distance: 0, node: start.node }], is_nearer)
  while queue.pop(is_nearer) is some(next) {
    if next.distance > reached[next.node].distance { continue }

    for _, id in chart.atlas.nodes[next.node].exits {
      if not chart.allows(start.home, id, start.charge - next.distance) { continue }

      edge = chart.atlas.edges[id]
      if edge.end is :leads_to(node) {
        distance = next.distance + edge.cost()
        if reached.get(node) is some(known) and known.distance <= distance { continue }
        reached[node] = Reached { distance, edge: id }
        queue.push(Queued { distance, node }, is_nearer)
      } else if can_win(rivals, id, next.distance) {
        return Plan { target: id, route: route_to(chart, next.node, node => reached[node]) }
      }
    }
  }

  none
}

// The chart already has the routes from home, so this only has to look at each untried exit. That
// keeps it cheap for a waiting walker to ask again and again.
fn look_up(chart: Chart, start: Start, rivals: Rivals) -> Plan? {
  var best: (Queued, EdgeId)? = none
  for id in chart.atlas.untried {
    if chart.atlas.edges[id].end is :missing { continue }
    needed = chart.range_needed(start.home, id) else continue
    if needed > start.charge { continue }

    node = chart.atlas.edges[id].from
    found = Queued { distance: reached_from_home(chart, start.home, node).distance, node }
    if not can_win(rivals, id, found.distance) { continue }
    if best is some((other, other_id))
        and (is_nearer(other, found) or (other == found and other_id < id)) {
      continue
    }

    best = (found, id)
  }

  (goal, target) = try best
  Plan {
    target,
    route: route_to(chart, goal.node, node => reached_from_home(chart, start.home, node)),
  }
}

fn reached_from_home(chart: Chart, home: NodeId, node: NodeId) -> Reached {
  way = chart.way_out(home, node) else panic("the node is on a known route from home")
  Reached { distance: way.cost, edge: way.edge }
}

// Follows a route backward from its goal, given how each node along it was reached.
fn route_to(chart: Chart, goal: NodeId, reached: fn(NodeId) -> Reached) -> List<Leg> {
  var route = List<Leg>(), node = goal
  while reached(node).edge is some(edge) {
    node = chart.atlas.edges[edge].from
    route.push(Leg { edge, distance: reached(goal).distance - reached(node).distance })
  }

  route
}
