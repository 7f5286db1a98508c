// What's always true of some Journeys, and why that makes them the cheapest routes.

part of journeys

pub spec fn Journeys.is_for(self, base: Base, direction: Direction, doors: Doors) -> Bool {
  @base == base and @direction == direction and @doors == doors
}

pub spec fn Journeys.at(self, node: NodeId) -> [Journey] {
  if node < @best.size { @best[node] } else { [] }
}

pub spec fn Journeys.cheapest_at(self, node: NodeId, charge: Int) -> Journey? {
  claim every journey in @at(node) {
    journey.stretch > charge or (result is some(found) and found.cost <= journey.cost)
  }

  claim if result is some(found) { found.stretch <= charge and @at(node).has(found) }

  @at(node)
    .filter(journey => journey.stretch <= charge)
    .min_by(journey => (journey.cost, journey.steps))
}

pub spec fn Journeys.is_sound(self, edges: [Edge], chargers: Set<NodeId>) -> Bool {
  every node: NodeId {
    every journey in @at(node) { @is_real(edges, chargers, node, journey) }
  }
}

// It begins with a known edge, which joins its node to one that has a journey for the rest.
pub spec fn Journeys.is_real(
  self,
  edges: [Edge],
  chargers: Set<NodeId>,
  node: NodeId,
  journey: Journey,
) -> Bool {
  if journey.stretch > @base.range { return false }
  id = journey.edge else return node == @base.home
  edge = edges.get(id) else return false
  (near, far) = @ends(edge) else return false
  limit = if chargers.has(node) { @base.range } else { journey.stretch }
  far == node and any rest in @at(near) { rest.completes(journey, edge, limit) }
}

// It makes up the rest of a journey after an edge, with a first stretch that's within a limit.
pub spec fn Journey.completes(self, whole: Journey, edge: Edge, limit: Int) -> Bool {
  @stretch + edge.cost() <= limit
    and (@cost + edge.cost() < whole.cost
      or (@cost + edge.cost() == whole.cost and @steps < whole.steps))
}

// No known edge would give a node a journey that's cheaper for some charge than any that it has.
pub spec fn Journeys.is_cheapest(self, edges: [Edge], chargers: Set<NodeId>) -> Bool {
  @starts_at_home() and every edge in edges { @is_settled(edge, chargers, []) }
}

pub spec fn Journeys.is_cheapest_but_for(
  self,
  edges: [Edge],
  chargers: Set<NodeId>,
  shortcuts: [EdgeId],
) -> Bool {
  @starts_at_home()
    and every id, edge in edges { @is_settled(edge, chargers, []) or shortcuts.has(id) }
}

spec fn Journeys.starts_at_home(self) -> Bool {
  any journey in @at(@base.home) { journey.stretch == 0 and journey.cost == 0 }
}

// The edge extends each journey of its near end, or else the queue will bring the search to that.
pub spec fn Journeys.is_settled(self, edge: Edge, chargers: Set<NodeId>, queue: [Queued]) -> Bool {
  @is_settled_but_for(edge, chargers, queue, none)
}

spec fn Journeys.is_settled_but_for(
  self,
  edge: Edge,
  chargers: Set<NodeId>,
  queue: [Queued],
  current: Queued?,
) -> Bool {
  (near, _) = @ends(edge) else return true
  every journey in @at(near) {
    item = Queued { journey, node: near }
    @extends(journey, edge, chargers) or queue.has(item) or current == item
  }
}

// The edge's far end has a journey that's no worse than this one and the edge, if that's in range.
spec fn Journeys.extends(self, rest: Journey, edge: Edge, chargers: Set<NodeId>) -> Bool {
  (_, far) = @ends(edge) else return true
  stretch = rest.stretch + edge.cost()
  stretch > @base.range or any journey in @at(far) {
    journey.stretch <= (if chargers.has(far) { 0 } else { stretch })
      and journey.cost <= rest.cost + edge.cost()
  }
}

spec fn Journeys.has_as_good(self, node: NodeId, journey: Journey) -> Bool {
  any known in @at(node) { known.is_as_good_as(journey) }
}

// No journey is lost but to one that's as good, and each that's new is queued.
spec fn Journeys.improves_on(
  self,
  before: Journeys,
  queue: [Queued],
  was_queued: [Queued],
) -> Bool {
  (every item in was_queued { queue.has(item) })
    and (every node: NodeId {
      every journey in before.at(node) { @has_as_good(node, journey) }
    })
    and every node: NodeId {
      every journey in @at(node) {
        before.at(node).has(journey) or queue.has(Queued { journey, node })
      }
    }
}

proof fn stays_settled(
  before: Journeys,
  after: Journeys,
  edge: Edge,
  chargers: Set<NodeId>,
  was_queued: [Queued],
  queue: [Queued],
  current: Queued?,
) {
  require after.is_for(before.base, before.direction, before.doors),
    after.improves_on(before, queue, was_queued)
  claim if before.is_settled_but_for(edge, chargers, was_queued, current) {
    after.is_settled_but_for(edge, chargers, queue, current)
  }
}

// Short of a setback, each journey is still real, and only the shortcuts can improve on any.
pub proof fn journeys_survive(
  journeys: Journeys,
  before: [Edge],
  after: [Edge],
  chargers: Set<NodeId>,
  news: News,
) {
  require not news.has_setback, news.describes(before, after)
  require journeys.is_sound(before, chargers), journeys.is_cheapest_but_for(before, chargers, [])
  claim journeys.is_sound(after, chargers)
  claim journeys.is_cheapest_but_for(after, chargers, news.shortcuts)
}

// A new charger breaks no journey, and only its own edges can improve on any.
pub proof fn journeys_gain_charger(
  journeys: Journeys,
  edges: [Edge],
  before: Set<NodeId>,
  after: Set<NodeId>,
  node: NodeId,
  shortcuts: [EdgeId],
) {
  require every other: NodeId { after.has(other) == (before.has(other) or other == node) }
  require every id, edge in edges {
    (edge.from != node and edge.beyond(:known) != node) or shortcuts.has(id)
  }

  require journeys.is_sound(edges, before), journeys.is_cheapest_but_for(edges, before, [])
  claim journeys.is_sound(edges, after) and journeys.is_cheapest_but_for(edges, after, shortcuts)
}

// The journey that follows this one's first edge.
spec fn Journeys.rest_of(
  self,
  edges: [Edge],
  chargers: Set<NodeId>,
  journey: Journey,
) -> (NodeId, Journey)? {
  edge = try edges.get(try journey.edge)
  next = try edge.beyond(@doors)
  limit = if chargers.has(edge.from) { @base.range } else { journey.stretch }
  (next, try @at(next).first_where(rest => rest.completes(journey, edge, limit)))
}

// The edges that a walker takes by following a journey home.
pub spec fn Journeys.route(
  self,
  edges: [Edge],
  chargers: Set<NodeId>,
  journey: Journey,
) -> [EdgeId] {
  decreases (journey.cost, journey.steps)

  id = journey.edge else return []
  (_, rest) = @rest_of(edges, chargers, journey) else return [id]
  [id] + @route(edges, chargers, rest)
}

pub spec fn Journeys.goes_home_on(self, terms: Terms) -> Bool {
  @direction is :to_home and @doors == terms.doors and @base.range == terms.range
}

// A sound journey home is a real route on the map, which takes no more charge and costs no more
// than the journey says.
pub proof fn journey_is_real(
  journeys: Journeys,
  edges: [Edge],
  terms: Terms,
  node: NodeId,
  journey: Journey,
  charge: Int,
) {
  require journeys.goes_home_on(terms), journeys.is_sound(edges, terms.chargers)
  require journeys.at(node).has(journey), journey.stretch <= charge

  spec route = journeys.route(edges, terms.chargers, journey)

  claim is_route(edges, terms, route, node, journeys.base.home, charge)
  claim route_cost(edges, route) <= journey.cost and route.first() == journey.edge

  decreases (journey.cost, journey.steps)

  if journey.edge is some(id)
      and journeys.rest_of(edges, terms.chargers, journey) is some((next, rest)) {
    journey_is_real(
      journeys,
      edges,
      terms,
      next,
      rest,
      terms.charge_at(node, charge) - edges[id].cost(),
    )
  }
}

// If a walker can afford any route home, there's a journey that it can afford and that costs no
// more.
pub proof fn journey_is_found(
  journeys: Journeys,
  edges: [Edge],
  terms: Terms,
  route: [EdgeId],
  node: NodeId,
  charge: Int,
) {
  require journeys.goes_home_on(terms), journeys.is_cheapest(edges, terms.chargers)
  require is_route(edges, terms, route, node, journeys.base.home, charge), charge <= terms.range
  claim any journey in journeys.at(node) {
    journey.stretch <= charge and journey.cost <= route_cost(edges, route)
  }

  decreases route.size

  if route.first() is some(id) and edges[id].beyond(terms.doors) is some(next) {
    journey_is_found(
      journeys,
      edges,
      terms,
      route[1..],
      next,
      terms.charge_at(node, charge) - edges[id].cost(),
    )
  }
}

pub spec fn Journeys.is_of(self, half: Half) -> Bool {
  @base.home == half.home
    and @base.range == half.terms.range
    and @direction == half.direction
    and @doors == half.terms.doors
}

// A sound journey in either direction is a link, whose first stretch is no longer than it says.
pub proof fn journey_is_link(
  journeys: Journeys,
  edges: [Edge],
  half: Half,
  node: NodeId,
  journey: Journey,
) {
  require journeys.is_of(half),
    journeys.is_sound(edges, half.terms.chargers),
    journeys.at(node).has(journey)
  claim half.has_link(edges, node, journey.stretch)
  decreases (journey.cost, journey.steps)

  limit = half.terms.charge_at(node, journey.stretch)
  if journey.edge is some(id)
      and half.ends(edges[id]) is some((near, _))
      and journeys.at(near).first_where(rest => rest.completes(journey, edges[id], limit))
        is some(rest) {
    journey_is_link(journeys, edges, half, near, rest)
    extend_link(half, edges, id, near, node, rest.stretch, journey.stretch)
  } else {
    link_at_home(half, edges, journey.stretch)
  }
}

// For any link, there's a journey whose first stretch is no longer.
pub proof fn link_has_journey(
  journeys: Journeys,
  edges: [Edge],
  half: Half,
  route: [EdgeId],
  node: NodeId,
  stretch: Int,
) {
  require journeys.is_of(half), journeys.is_cheapest(edges, half.terms.chargers)
  require half.is_link(edges, route, node, stretch), stretch <= half.terms.range
  claim any journey in journeys.at(node) { journey.stretch <= stretch }
  decreases route.size

  if route.first() is some(id) and half.ends(edges[id]) is some((near, _)) {
    link_has_journey(
      journeys,
      edges,
      half,
      route[1..],
      near,
      half.terms.charge_at(node, stretch) - edges[id].cost(),
    )
  }
}
