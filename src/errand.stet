// Finds the nearest stop from which a walker could take an exit, or that it can retreat to, and the
// way there.

import ./atlas { Doors, EdgeId, NodeId }
import ./chart { Chart }
import ./journeys { Base }
import ./plan { Rivals, find_plan }
import ./start { Start }

pub data Errand {
  stop: NodeId,
  // Its next edge is the last in the list.
  route: List<EdgeId>,
  // The doors that the walker counted on to get home, and the chart that the route was found on.
  doors: Doors,
  revision: Int,
}

// A walker can take the errand's first step, so it won't be left standing with one.
pub spec fn Errand.can_begin(self, chart: Chart, start: Start) -> Bool {
  @doors == chart.counted_on(start.base, start.node, start.charge)
    and @route.last() is some(id)
    and can_begin_with(chart, start, id)
}

spec fn can_begin_with(chart: Chart, start: Start, id: EdgeId) -> Bool {
  chart.atlas.edges.get(id)?.end is some(:leads_to(_)) and start.can_take(chart, id)
}

// The errand's next edge, or none if the walker can't carry on.
pub fn Errand.next_edge(self, chart: Chart, start: Start) -> EdgeId? {
  claim result == if @can_begin(chart, start) { @route.last() } else { none }

  if @doors != start.doors(chart) { return none }
  id = try @route.last()
  if chart.atlas.edges[id].end is :leads_to(_) and start.allows(chart, id) { id } else { none }
}

// The nearest stop that counts where, once full, the walker could afford an exit that nobody holds.
pub fn find_errand(chart: Chart, start: Start, rivals: Rivals) -> Errand? {
  claim if result is some(errand) { errand.can_begin(chart, start) }

  if chart.chargers.is_empty() or not may_find_work(chart, start, rivals) { return none }

  // Nobody can be nearer than 0, so none of these is taken over.
  held: Rivals = Map.of(rivals.keys(), id => (id, 0))
  search(chart, start, stop => {
    find_plan(chart, Start { ..start, node: stop, charge: start.base.range }, held).plan is not none
  })
}

// The cheapest usable way to a stop that the walker can afford, if that stop counts.
pub fn route_to_stop(chart: Chart, start: Start, stop: NodeId) -> Errand? {
  claim if result is some(errand) { errand.can_begin(chart, start) }

  search(chart, start, node => node == stop)
}

// The nearest stop that counts for `base`, by a way that may take all of the walker's range. If
// that is home, or it's cut off from them all, it should follow its way home and not the errand's
// route.
pub fn find_refuge(chart: Chart, start: Start, base: Base) -> Errand {
  claim result.stop == start.base.home or result.can_begin(chart, start)

  doors = start.doors(chart)
  home = Errand { stop: start.base.home, route: [], doors, revision: chart.revision() }
  if chart.chargers.is_empty() { return home }
  search(chart, start, stop => chart.is_enough(base, stop, base.range, doors)) else home
}

// Rules most hopeless searches out, which keeps it cheap for a waiting walker to ask again and
// again.
fn may_find_work(chart: Chart, start: Start, rivals: Rivals) -> Bool {
  // A walker that could have come here from home with as much can get no farther than from there.
  is_tethered = chart.is_enough(start.base, start.node, start.charge)
    and chart.least_spent(start.base, start.node) is some(spent)
    and start.charge <= start.base.range - spent
  chart.atlas.untried.any(id => {
    chart.atlas.edges[id].is_on_offer()
      and not rivals.has(id)
      and (not is_tethered or chart.is_in_range(start.base, id))
  })
}

// The edge that a visit came by, and the position of the visit that it set out from.
data Step { edge: EdgeId, from: Size }

// A walker can get to the node at this cost, and leave it with this charge.
data Visit { node: NodeId, cost: Int, charge: Int, step: Step? }

// A visit is the start unless it has a step, and the walker can take any edge that sets out from
// that.
spec fn Visit.follows(self, visits: [Visit], chart: Chart, start: Start) -> Bool {
  step = @step else return @node == start.node and @charge == start.charge
  step.from < visits.size
    and (visits[step.from].step is not none or can_begin_with(chart, start, step.edge))
}

fn is_nearer(a: Visit, b: Visit) -> Bool { (a.cost, b.charge) < (b.cost, a.charge) }

// Dijkstra's algorithm, but a node is visited again if a dearer way leaves more charge. It only
// takes edges that leave a way home, so each stop that it comes to counts.
fn search(chart: Chart, start: Start, is_goal: fn(NodeId) -> Bool) -> Errand? {
  claim if result is some(errand) { errand.can_begin(chart, start) }

  doors = chart.doors_for(start.base, start.node, start.charge)
  if not chart.is_enough(start.base, start.node, start.charge, doors) { return none }

  var visits = List<Visit>(), most = Map<NodeId, Int>(), goal: Visit? = none
  var queue =
    Heap.of([Visit { node: start.node, cost: 0, charge: start.charge, step: none }], is_nearer)
  while queue.pop(is_nearer) is some(next) {
    invariant every visit in visits { visit.follows(visits, chart, start) }
    invariant every visit in queue.items() { visit.follows(visits, chart, start) }
    invariant if goal is some(visit) {
      visit.step is not none and visit.follows(visits, chart, start)
    }

    if goal is some(found) and found.cost < next.cost { break }
    if most.get(next.node) is some(known) and known >= next.charge { continue }
    most[next.node] = next.charge
    visits.push(next)

    // Ties go to the stop that was discovered last.
    is_better = next.step is not none and (goal?.node else 0) <= next.node
    if is_better and chart.is_stop(start.base, next.node) and is_goal(next.node) { goal = next }

    for _, edge in chart.atlas.nodes[next.node].exits {
      invariant every visit in queue.items() { visit.follows(visits, chart, start) }

      node = chart.atlas.edges[edge].beyond(:usable) else continue
      cost = chart.atlas.edges[edge].cost()
      charge = if chart.is_stop(start.base, node) { start.base.range } else { next.charge - cost }
      if most.get(node) is some(known) and known >= charge { continue }
      if not chart.allows(start.base, edge, next.charge) { continue }
      step = Step { edge, from: visits.size - 1 }
      queue.push(Visit { node, cost: next.cost + cost, charge, step }, is_nearer)
    }
  }

  last = try goal
  Errand {
    stop: last.node,
    route: route_to(chart, start, visits, last),
    doors,
    revision: chart.revision(),
  }
}

// Follows the steps backward from a visit. Only the claims use `chart` and `start`.
fn route_to(chart: Chart, start: Start, visits: [Visit], last: Visit) -> List<EdgeId> {
  proved require last.step is not none and last.follows(visits, chart, start)
  proved require every visit in visits { visit.follows(visits, chart, start) }
  claim result.last() is some(id) and can_begin_with(chart, start, id)

  var route = List<EdgeId>(), visit = last
  while visit.step is some(step) {
    invariant visit.follows(visits, chart, start)

    route.push(step.edge)
    visit = visits[step.from]
  }

  route
}
