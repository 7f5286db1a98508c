// The ways between one home and every other node for walkers of one range, which recharge at each
// charger that they pass. A dearer way may take less charge to reach a stop, so unlike Ways, this
// keeps each one that's the cheapest for some charge.

part journey_rules

import ./atlas { Atlas, Cost, Doors, Edge, EdgeId, News, NodeId }
import ./routes { Terms, has_only_improved, is_route, route_cost }
import ./trips { Half, extend_link, link_at_home }
import ./ways { Direction, Total }

// All that decides which ways a walker can afford, apart from its present charge.
pub data Base { home: NodeId, range: Cost }

// A way whose every stretch, from one stop to the next, is within the range.
pub data Journey {
  // The cost between its node and the first stop along it. That's 0 if the node is a stop.
  stretch: Total,
  cost: Total,
  // These break ties, as a Way's do.
  steps: Total,
  // The edge at the end that's away from home. Home's own journey has none.
  edge: EdgeId?,
}

fn Journey.is_as_good_as(self, other: Journey) -> Bool {
  @stretch <= other.stretch and (@cost, @steps) <= (other.cost, other.steps)
}

pub type Journeys {
  pub readonly base: Base,
  pub readonly direction: Direction,
  pub readonly doors: Doors,
  best: List<List<Journey>>,
}

pub type Queued { journey: Journey, node: NodeId }

fn is_nearer(a: Queued, b: Queued) -> Bool {
  (a.journey.cost, a.journey.steps) < (b.journey.cost, b.journey.steps)
}

pub fn Journeys.new(
  atlas: Atlas,
  chargers: Set<NodeId>,
  base: Base,
  direction: Direction,
  doors: Doors,
) -> Journeys {
  claim result.is_for(base, direction, doors)
  claim result.is_sound(atlas.edges, chargers) and result.is_cheapest(atlas.edges, chargers)

  var journeys = Journeys { base, direction, doors, best: List.filled(atlas.nodes.size, []) }
  journey = Journey { stretch: 0, cost: 0, steps: 0, edge: none }
  journeys.best[base.home].push(journey)
  var queue = Heap.of([Queued { journey, node: base.home }], is_nearer)
  journeys.spread(atlas, chargers, edit queue)
  journeys
}

// The least that any of a node's journeys takes between it and a stop, or none if it has none.
pub fn Journeys.least_stretch(self, node: NodeId) -> Int? {
  claim every journey in @at(node) { result is some(least) and least <= journey.stretch }
  claim result is none or any journey in @at(node) { result == journey.stretch }

  @best[node].min_by(journey => journey.stretch)?.stretch
}

// The cheapest of a node's journeys whose first stretch is within a charge.
pub fn Journeys.cheapest(self, node: NodeId, charge: Int) -> Journey? {
  claim result == @cheapest_at(node, charge)

  @best[node]
    .filter(journey => journey.stretch <= charge)
    .min_by(journey => (journey.cost, journey.steps))
}

// Catches up with the changes that the news describes. A new charger's edges count as shortcuts.
pub fn Journeys.update(edit self, atlas: Atlas, chargers: Set<NodeId>, news: News) {
  proved require news.has_setback or @is_sound(atlas.edges, chargers)
  proved require news.has_setback or @is_cheapest_but_for(atlas.edges, chargers, news.shortcuts)
  claim @is_for(old @base, old @direction, old @doors) and @is_sound(atlas.edges, chargers)
  claim @is_cheapest(atlas.edges, chargers)

  if news.has_setback {
    self = Journeys.new(atlas, chargers, @base, @direction, @doors)
    return
  }

  @best.grow_to(atlas.nodes.size, [])
  var queue = Heap<Queued>()
  for at, id in news.shortcuts {
    invariant every other, edge in atlas.edges {
      @is_settled(edge, chargers, queue.items()) or news.shortcuts[at..].has(other)
    }

    @relax_all(atlas, chargers, id, edit queue)
  }

  @spread(atlas, chargers, edit queue)
}

// The end of an edge that's toward home and the other, or none if journeys can't use it.
fn Journeys.ends(self, edge: Edge) -> (NodeId, NodeId)? {
  to = try edge.beyond(@doors)
  if @direction is :to_home { (to, edge.from) } else { (edge.from, to) }
}

// The edges that may have this node as their near end.
fn Journeys.onward_edges(self, atlas: Atlas, node: NodeId) -> List<EdgeId> {
  claim every id, edge in atlas.edges { @ends(edge)?.0 != node or result.has(id) }
  claim every id in result {
    if atlas.edges.get(id) is some(edge) and @ends(edge) is some((near, _)) { near == node }
  }

  if @direction is :to_home {
    atlas.nodes[node].entrances
  } else {
    atlas.nodes[node].exits.values()
  }
}

// Dijkstra's algorithm, from the journeys that have just been added.
fn Journeys.spread(edit self, atlas: Atlas, chargers: Set<NodeId>, edit queue: Heap<Queued>) {
  proved require @is_sound(atlas.edges, chargers) and @starts_at_home()
  proved require every edge in atlas.edges { @is_settled(edge, chargers, queue.items()) }
  claim @is_for(old @base, old @direction, old @doors) and @is_sound(atlas.edges, chargers)
  claim @is_cheapest(atlas.edges, chargers)

  while queue.pop(is_nearer) is some(next) {
    invariant @is_sound(atlas.edges, chargers) and @starts_at_home()
    invariant every edge in atlas.edges { @is_settled(edge, chargers, queue.items()) }

    if not @best[next.node].has(next.journey) { continue }

    ids = @onward_edges(atlas, next.node)
    prove every edge in atlas.edges { @is_settled_but_for(edge, chargers, queue.items(), next) }
    for at, id in ids {
      invariant @is_sound(atlas.edges, chargers) and @starts_at_home()
      invariant @has_as_good(next.node, next.journey)
      invariant every other, edge in atlas.edges {
        @is_settled_but_for(
          edge,
          chargers,
          queue.items(),
          if ids[at..].has(other) { next } else { none },
        )
      }

      spec before = self
      spec was_queued = queue.items()
      @relax(atlas, chargers, id, next.journey, edit queue)
      prove every other, edge in atlas.edges {
        @is_settled_but_for(
          edge,
          chargers,
          queue.items(),
          if ids[at..].has(other) { next } else { none },
        )
      } by {
        stays_settled(
          before,
          self,
          edge,
          chargers,
          was_queued,
          queue.items(),
          if ids[at..].has(other) { next } else { none },
        )
      }
    }
  }
}

// Extends each journey of an edge's near end.
fn Journeys.relax_all(
  edit self,
  atlas: Atlas,
  chargers: Set<NodeId>,
  id: EdgeId,
  edit queue: Heap<Queued>,
) {
  proved require @is_sound(atlas.edges, chargers)
  claim @is_for(old @base, old @direction, old @doors) and @is_sound(atlas.edges, chargers)
  claim @improves_on(old self, queue.items(), (old queue).items())
  claim @is_settled(atlas.edges[id], chargers, queue.items())

  (near, _) = @ends(atlas.edges[id]) else return
  rests = copy @best[near]
  for at, rest in rests {
    invariant @improves_on(old self, queue.items(), (old queue).items())
    invariant every done in rests[..at] { @extends(done, atlas.edges[id], chargers) }

    @relax(atlas, chargers, id, rest, edit queue)
  }
}

// Extends a journey of an edge's near end to its far end, unless that has one as good.
fn Journeys.relax(
  edit self,
  atlas: Atlas,
  chargers: Set<NodeId>,
  id: EdgeId,
  rest: Journey,
  edit queue: Heap<Queued>,
) {
  proved require @is_sound(atlas.edges, chargers)
  proved require if atlas.edges.get(id) is some(edge) and @ends(edge) is some((near, _)) {
    @has_as_good(near, rest)
  }

  claim @is_for(old @base, old @direction, old @doors) and @is_sound(atlas.edges, chargers)
  claim @improves_on(old self, queue.items(), (old queue).items())
  claim @extends(rest, atlas.edges[id], chargers)

  edge = atlas.edges[id]
  (_, far) = @ends(edge) else return
  stretch = rest.stretch + edge.cost()
  if stretch > @base.range { return }

  journey = Journey {
    stretch: if chargers.has(far) { 0 } else { stretch },
    cost: rest.cost + edge.cost(),
    steps: rest.steps + 1,
    edge: id,
  }

  if @best[far].any(known => known.is_as_good_as(journey)) { return }
  @best[far].retain(known => not journey.is_as_good_as(known))
  @best[far].push(journey)
  queue.push(Queued { journey, node: far }, is_nearer)
}
