// Keeps the searches from nodes that walkers keep coming back to, such as a main menu, so that each
// carries on from where the last stopped. They only narrow a plain search, which makes the plan.
// kept_searches.stet says how this fits with the lookouts and the journal.

import ./atlas { EdgeId, NodeId }
import ./chart { Chart }
import ./journal { Bookmark }
import ./plan { Plan, Queued, Reached, Rivals, can_win, find_plan, is_nearer, look_up, search }
import ./start { Start }

// These only trade one cost in time or memory against another.
const most_kept = 16
const edges_worth_keeping = 500
const most_passed_over = 16

// The one that was used last is last.
pub type Vantages { kept: List<Vantage> = [] }

pub fn Vantages.new() -> Vantages { Vantages {} }

// Gives just the plan that `find_plan` does. If that took a long search, the node gets a vantage.
pub fn Vantages.plan_for(edit self, chart: Chart, start: Start, rivals: Rivals) -> Plan? {
  require start.charge <= start.base.range
  claim if result is some(plan) {
    rivals.get(plan.target) != 0 and plan.can_begin(chart, start)
  }

  if @bring_up(chart, start.node) {
    return @kept[@kept.size - 1].guide_search(chart, start, rivals)
  }

  found = find_plan(chart, start, rivals)
  if found.plan is not none and found.edges_seen >= edges_worth_keeping {
    if @kept.size == most_kept { _ = @kept.remove(0) }
    @kept.push(Vantage.new(chart, start.node))
  }

  found.plan
}

// Returns whether the search from this node is kept. If so, it's now up to date, and last.
fn Vantages.bring_up(edit self, chart: Chart, origin: NodeId) -> Bool {
  at = @kept.find_where(vantage => vantage.origin == origin) else return false
  var vantage = @kept.remove(at)
  if not vantage.catch_up(chart) { return false }
  @kept.push(vantage)
  true
}

// Dijkstra's algorithm over all the usable edges, for any walker, which only goes as far as it's
// asked.
type Vantage {
  origin: NodeId,
  bookmark: Bookmark,
  reached: Map<NodeId, Reached>,
  // The nodes whose exits haven't been looked at since they were reached, or since those changed.
  unsettled: Heap<Queued>,
  // The nodes that had an untried exit when they were looked at.
  frontier: Heap<Queued> = Heap(),
}

fn Vantage.new(chart: Chart, origin: NodeId) -> Vantage {
  Vantage {
    origin,
    bookmark: chart.journal().end(),
    reached: Map.of_pairs([(origin, Reached { distance: 0, edge: none })]),
    unsettled: Heap.of([Queued { distance: 0, node: origin }], is_nearer),
  }
}

// Returns false if it can't, and is of no more use.
fn Vantage.catch_up(edit self, chart: Chart) -> Bool {
  for node in chart.journal().since(@bookmark) else return false {
    distance = @reached.get(node)?.distance else continue
    @unsettled.push(Queued { distance, node }, is_nearer)
  }

  @bookmark = chart.journal().end()
  true
}

// Works out where the nearest exit is, so that the plain search only has to go there.
fn Vantage.guide_search(edit self, chart: Chart, start: Start, rivals: Rivals) -> Plan? {
  proved require start.charge <= start.base.range
  claim if result is some(plan) {
    rivals.get(plan.target) != 0 and plan.can_begin(chart, start)
  }

  near = @work_in_front(chart, start, rivals)
  if start.node == start.base.home {
    goal = near else return look_up(chart, start, rivals, chart.atlas.untried)
    return look_up(chart, start, rivals, Set.of(chart.atlas.nodes[goal].exits.values()))
  }

  way = @way_to(chart, try (near else @work_anywhere(chart, start, rivals)))
  search(chart, start, rivals, node => way?.has(node) else true).plan
}

// The nearest node that has an exit which the walker could take, if it's among the first few.
fn Vantage.work_in_front(edit self, chart: Chart, start: Start, rivals: Rivals) -> NodeId? {
  var seen = List<Queued>(), goal: NodeId? = none
  while goal is none and seen.size < most_passed_over + rivals.size {
    next = @pop_frontier(chart, start.charge) else break
    if seen.last() == next { continue }
    seen.push(next)
    if has_work(chart, start, rivals, next) { goal = next.node }
  }

  for place in seen { @frontier.push(place, is_nearer) }
  goal
}

// The same, wherever it is. It's quicker to look at the whole frontier than to take it out in
// order.
fn Vantage.work_anywhere(edit self, chart: Chart, start: Start, rivals: Rivals) -> NodeId? {
  while @unsettled.peek() is some(next) and next.distance <= start.charge { @settle_next(chart) }

  var best: Queued? = none
  for place in @frontier.unordered() {
    if best is some(other) and not is_nearer(place, other) { continue }
    if has_work(chart, start, rivals, place) { best = place }
  }

  best?.node
}

fn has_work(chart: Chart, start: Start, rivals: Rivals, place: Queued) -> Bool {
  // A walker that has a way home doesn't go where it would have none.
  (doors, left) = (start.doors(chart), start.charge - place.distance)
  if chart.is_enough(start.base, start.node, start.charge, doors)
      and not chart.is_enough(start.base, place.node, left, doors) {
    return false
  }

  chart.atlas.nodes[place.node].exits.any((_, id) => {
    chart.atlas.edges[id].is_on_offer()
      and chart.allows(start.base, id, left)
      and can_win(rivals, id, place.distance)
  })
}

// Takes out the nearest node that has an untried exit, if it's within this distance.
fn Vantage.pop_frontier(edit self, chart: Chart, limit: Int) -> Queued? {
  loop {
    while @unsettled.peek() is some(next)
        and next.distance <= min(limit, @frontier.peek()?.distance else limit) {
      @settle_next(chart)
    }

    if (try @frontier.peek()).distance > limit { return none }
    place = try @frontier.pop(is_nearer)
    if @is_latest(place)
        and chart.atlas.nodes[place.node].exits.any(
          (_, id) => chart.atlas.edges[id].is_on_offer()
        ) {
      return place
    }
  }
}

fn Vantage.is_latest(self, place: Queued) -> Bool {
  @reached[place.node].distance == place.distance
}

fn Vantage.settle_next(edit self, chart: Chart) {
  place = @unsettled.pop(is_nearer) else panic("it isn't empty")
  if not @is_latest(place) { return }
  exits = chart.atlas.nodes[place.node].exits
  if exits.any((_, id) => chart.atlas.edges[id].is_on_offer()) { @frontier.push(place, is_nearer) }
  for _, id in exits {
    node = chart.atlas.edges[id].beyond(:usable) else continue
    distance = place.distance + chart.atlas.edges[id].cost()
    if edit @reached.get(node) is some(known) and known.distance <= distance {
      if known.distance == distance
          and known.edge is some(other)
          and is_met_first(chart, id, other) {
        known.edge = id
      }

      continue
    }

    @reached[node] = Reached { distance, edge: id }
    @unsettled.push(Queued { distance, node }, is_nearer)
  }
}

// Of two edges that end equally cheap ways to a node, a plain search takes the one that it meets
// first. That's from the nearer node, or else from the one that was discovered last.
fn is_met_first(chart: Chart, a: EdgeId, b: EdgeId) -> Bool {
  (one, other) = (chart.atlas.edges[a], chart.atlas.edges[b])
  (one.cost(), one.from) > (other.cost(), other.from)
}

// The nodes on the way that a plain search would take. That can't be told if a step costs nothing,
// since a search doesn't then come to equally near nodes in the order that they were discovered.
fn Vantage.way_to(self, chart: Chart, goal: NodeId) -> Set<NodeId>? {
  var way = Set<NodeId>(), node = goal
  while @reached[node].edge is some(id) {
    if chart.atlas.edges[id].cost() == 0 { return none }
    way.add(node)
    node = chart.atlas.edges[id].from
  }

  way
}
