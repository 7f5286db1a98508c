// The ways between one home and every other node for walkers of one range, which recharge at each
// charger that they pass. A dearer way may take less charge to reach a stop, so unlike Ways, this
// keeps each one that's the cheapest for some charge.

import ./atlas { Atlas, Cost, Doors, Edge, EdgeId, News, NodeId }
import ./ways { Direction, Total }

// All that decides which ways a walker can afford, apart from its present charge.
pub data Base { home: NodeId, range: Cost }

// A way whose every stretch, from one stop to the next, is within the range.
pub data Journey {
  // The cost between its node and the first stop along it. That's 0 if the node is a stop.
  stretch: Total,
  cost: Total,
  // These break ties, as a Way's do.
  steps: Total,
  // The edge at the end that's away from home. Home's own journey has none.
  edge: EdgeId?,
}

fn Journey.is_as_good_as(self, other: Journey) -> Bool {
  @stretch <= other.stretch and (@cost, @steps) <= (other.cost, other.steps)
}

pub type Journeys {
  pub readonly base: Base,
  pub readonly direction: Direction,
  pub readonly doors: Doors,
  best: List<List<Journey>>,
}

type Queued { journey: Journey, node: NodeId }

fn is_nearer(a: Queued, b: Queued) -> Bool {
  (a.journey.cost, a.journey.steps) < (b.journey.cost, b.journey.steps)
}

pub fn Journeys.new(
  atlas: Atlas,
  chargers: Set<NodeId>,
  base: Base,
  direction: Direction,
  doors: Doors,
) -> Journeys {
  var journeys = Journeys { base, direction, doors, best: List.filled(atlas.nodes.size, []) }
  journey = Journey { stretch: 0, cost: 0, steps: 0, edge: none }
  journeys.best[base.home].push(journey)
  var queue = Heap.of([Queued { journey, node: base.home }], is_nearer)
  journeys.spread(atlas, chargers, edit queue)
  journeys
}

// The least that any of a node's journeys takes between it and a stop, or none if it has none.
pub fn Journeys.least_stretch(self, node: NodeId) -> Int? {
  @best[node].min_by(journey => journey.stretch)?.stretch
}

// The cheapest of a node's journeys whose first stretch is within a charge.
pub fn Journeys.cheapest(self, node: NodeId, charge: Int) -> Journey? {
  @best[node]
    .filter(journey => journey.stretch <= charge)
    .min_by(journey => (journey.cost, journey.steps))
}

// Catches up with the changes that the news describes. A new charger's edges count as shortcuts.
pub fn Journeys.update(edit self, atlas: Atlas, chargers: Set<NodeId>, news: News) {
  if news.has_setback {
    self = Journeys.new(atlas, chargers, @base, @direction, @doors)
    return
  }

  @best.grow_to(atlas.nodes.size, [])
  var queue = Heap<Queued>()
  for id in news.shortcuts {
    (near, _) = @ends(atlas.edges[id]) else continue
    for rest in copy @best[near] { @relax(atlas, chargers, id, rest, edit queue) }
  }

  @spread(atlas, chargers, edit queue)
}

// The end of an edge that's toward home and the other, or none if journeys can't use it.
fn Journeys.ends(self, edge: Edge) -> (NodeId, NodeId)? {
  to = try edge.beyond(@doors)
  if @direction is :to_home { (to, edge.from) } else { (edge.from, to) }
}

// Dijkstra's algorithm, from the journeys that have just been added.
fn Journeys.spread(edit self, atlas: Atlas, chargers: Set<NodeId>, edit queue: Heap<Queued>) {
  while queue.pop(is_nearer) is some(next) {
    if not @best[next.node].has(next.journey) { continue }

    node = atlas.nodes[next.node]
    match @direction {
      :to_home => for id in node.entrances { @relax(atlas, chargers, id, next.journey, edit queue) }
      :from_home => for _, id in node.exits {
        @relax(atlas, chargers, id, next.journey, edit queue)
      }
    }
  }
}

// Extends a journey of an edge's near end to its far end, unless that has one as good.
fn Journeys.relax(
  edit self,
  atlas: Atlas,
  chargers: Set<NodeId>,
  id: EdgeId,
  rest: Journey,
  edit queue: Heap<Queued>,
) {
  edge = atlas.edges[id]
  (_, far) = @ends(edge) else return
  stretch = rest.stretch + edge.cost()
  if stretch > @base.range { return }

  journey = Journey {
    stretch: if chargers.has(far) { 0 } else { stretch },
    cost: rest.cost + edge.cost(),
    steps: rest.steps + 1,
    edge: id,
  }

  if @best[far].any(known => known.is_as_good_as(journey)) { return }
  @best[far].retain(known => not journey.is_as_good_as(known))
  @best[far].push(journey)
  queue.push(Queued { journey, node: far }, is_nearer)
}

// A node's journeys, as claims see them.
pub spec fn Journeys.at(self, node: NodeId) -> [Journey] {
  if node < @best.size { @best[node] } else { [] }
}
