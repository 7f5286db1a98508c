// The cheapest known ways between one home and every other node, kept up to date as the atlas
// grows. A new edge only revisits the nodes that it brings nearer.

import ./atlas { Atlas, Doors, Edge, EdgeId, News, NodeId }
import ./routes { Terms, is_route }
import ./trips { Half, extend_link, link_at_home }

pub type Direction = to_home | from_home

pub type Total = Int where it >= 0

// Of two ways that cost the same, the one with fewer steps is better. So a way's steps fall at each
// node along it, and edges that cost nothing can't make it go in a circle.
pub data Way {
  cost: Total,
  steps: Total,
  // The edge at the end that's away from home. Home's own way has none.
  edge: EdgeId?,
}

pub type Ways {
  pub readonly home: NodeId,
  pub readonly direction: Direction,
  pub readonly doors: Doors,
  pub readonly best: List<Way?>,
}

pub spec fn Ways.is_for(self, home: NodeId, direction: Direction, doors: Doors) -> Bool {
  @home == home and @direction == direction and @doors == doors
}

// Each way begins with a known edge, which joins its node to one whose own way makes up the rest.
pub spec fn Ways.is_sound(self, edges: [Edge]) -> Bool {
  every node, best in @best {
    if best is some(way) {
      if way.edge is some(id) {
        id < edges.size and @is_first_step(edges[id], node, way)
      } else {
        node == @home
      }
    }
  }
}

pub spec fn Ways.is_first_step(self, edge: Edge, node: Int, way: Way) -> Bool {
  to = edge.beyond(@doors) else return false
  (near, far) = if @direction is :to_home { (to, edge.from) } else { (edge.from, to) }
  far == node
    and near < @best.size
    and @best[near] is some(rest)
    and (rest.cost + edge.cost() < way.cost
      or (rest.cost + edge.cost() == way.cost and rest.steps < way.steps))
}

// No known edge would give a node a cheaper way than it has, or a way where it has none.
pub spec fn Ways.is_cheapest(self, edges: [Edge]) -> Bool {
  @starts_at_home() and every edge in edges { @is_settled(edge) }
}

pub spec fn Ways.is_cheapest_but_for(self, edges: [Edge], shortcuts: [EdgeId]) -> Bool {
  @starts_at_home() and every id, edge in edges { @is_settled(edge) or shortcuts.has(id) }
}

pub spec fn Ways.starts_at_home(self) -> Bool { @way_at(@home) is some(way) and way.cost == 0 }

pub spec fn Ways.is_settled(self, edge: Edge) -> Bool {
  to = edge.beyond(@doors) else return true
  (near, far) = if @direction is :to_home { (to, edge.from) } else { (edge.from, to) }
  rest = @way_at(near) else return true
  @way_at(far) is some(way) and way.cost <= rest.cost + edge.cost()
}

type Queued { cost: Int, steps: Int, node: NodeId }

// The edge can't improve any way, or else the queue will bring the search to it.
spec fn Ways.is_settled_or_queued(self, edge: Edge, queue: [Queued]) -> Bool {
  to = edge.beyond(@doors) else return true
  near = if @direction is :to_home { to } else { edge.from }
  @is_settled(edge) or @is_queued(near, queue)
}

spec fn Ways.is_queued(self, node: NodeId, queue: [Queued]) -> Bool {
  @way_at(node) is some(way) and queue.has(Queued { cost: way.cost, steps: way.steps, node })
}

fn is_nearer(a: Queued, b: Queued) -> Bool { (a.cost, a.steps) < (b.cost, b.steps) }

pub fn Ways.new(atlas: Atlas, home: NodeId, direction: Direction, doors: Doors) -> Ways {
  claim result.is_for(home, direction, doors)
  claim result.is_sound(atlas.edges) and result.is_cheapest(atlas.edges)

  var ways = Ways { home, direction, doors, best: List.filled(atlas.nodes.size, none) }
  ways.best[home] = Way { cost: 0, steps: 0, edge: none }
  var queue = Heap.of([Queued { cost: 0, steps: 0, node: home }], is_nearer)
  ways.spread(atlas, edit queue)
  ways
}

// Returns none if no way is known.
pub fn Ways.get(self, node: NodeId) -> Way? { @best[node] }

// Catches up with the changes that the news describes.
pub fn Ways.update(edit self, atlas: Atlas, news: News) {
  proved require news.has_setback or @is_sound(atlas.edges)
  proved require news.has_setback or @is_cheapest_but_for(atlas.edges, news.shortcuts)
  claim @is_for(old @home, old @direction, old @doors) and @is_sound(atlas.edges)
  claim @is_cheapest(atlas.edges)

  if news.has_setback {
    self = Ways.new(atlas, @home, @direction, @doors)
    return
  }

  @best.grow_to(atlas.nodes.size, none)
  var queue = Heap<Queued>()
  for at, id in news.shortcuts {
    invariant every other, edge in atlas.edges {
      @is_settled_or_queued(edge, queue.items()) or news.shortcuts[at..].has(other)
    }

    @relax(atlas, id, edit queue)
  }

  @spread(atlas, edit queue)
}

// Dijkstra's algorithm, from the nodes whose ways have just improved.
fn Ways.spread(edit self, atlas: Atlas, edit queue: Heap<Queued>) {
  proved require @is_sound(atlas.edges)
  proved require @starts_at_home()
  proved require every edge in atlas.edges { @is_settled_or_queued(edge, queue.items()) }
  claim @is_for(old @home, old @direction, old @doors) and @is_sound(atlas.edges)
  claim @is_cheapest(atlas.edges)

  while queue.pop(is_nearer) is some(next) {
    invariant @starts_at_home()
    invariant every edge in atlas.edges { @is_settled_or_queued(edge, queue.items()) }

    is_latest = @best[next.node] is some(way) and (way.cost, way.steps) == (next.cost, next.steps)
    if not is_latest { continue }

    node = atlas.nodes[next.node]
    match @direction {
      :to_home => for at, id in node.entrances {
        invariant every other, edge in atlas.edges {
          @is_settled_or_queued(edge, queue.items()) or node.entrances[at..].has(other)
        }

        @relax(atlas, id, edit queue)
      }
      :from_home => for _, id in node.exits {
        invariant every other, edge in atlas.edges {
          @is_settled_or_queued(edge, queue.items()) or _rest.get(edge.name) == other
        }

        @relax(atlas, id, edit queue)
      }
    }
  }
}

// Uses an edge for the node at its far end, if that improves the node's way.
fn Ways.relax(edit self, atlas: Atlas, id: EdgeId, edit queue: Heap<Queued>) {
  proved require @is_sound(atlas.edges)
  claim @is_for(old @home, old @direction, old @doors) and @is_sound(atlas.edges)
  claim if (old self).starts_at_home() { @starts_at_home() }
  claim @is_settled(atlas.edges[id])
  claim every edge in atlas.edges {
    if (old self).is_settled_or_queued(edge, (old queue).items()) {
      @is_settled_or_queued(edge, queue.items())
    }
  }

  edge = atlas.edges[id]
  to = edge.beyond(@doors) else return
  (near, far) = if @direction is :to_home { (to, edge.from) } else { (edge.from, to) }
  rest = @best[near] else return
  way = Way { cost: rest.cost + edge.cost(), steps: rest.steps + 1, edge: id }
  if @best[far] is some(known) and (known.cost, known.steps) <= (way.cost, way.steps) { return }

  @best[far] = way
  queue.push(Queued { cost: way.cost, steps: way.steps, node: far }, is_nearer)
}

// The edges that a walker takes by following the ways from a node.
pub spec fn Ways.route(self, edges: [Edge], node: NodeId) -> [EdgeId] {
  decreases (@rank(node).0, @rank(node).1)

  way = @way_at(node) else return []
  id = way.edge else return []
  if id < edges.size and edges[id].beyond(@doors) is some(next) and @rank(next) < @rank(node) {
    [id] + @route(edges, next)
  } else {
    []
  }
}

pub spec fn Ways.way_at(self, node: NodeId) -> Way? {
  if node < @best.size { @best[node] } else { none }
}

spec fn Ways.rank(self, node: NodeId) -> (Int, Int) {
  if @way_at(node) is some(way) { (way.cost, way.steps) } else { (0, 0) }
}

// A sound way home is a real route on the map, which costs no more than the way says.
pub proof fn leads_home(ways: Ways, edges: [Edge], terms: Terms, node: NodeId, charge: Int) {
  require terms.doors == ways.doors, terms.chargers.is_empty()
  require ways.direction is :to_home, ways.is_sound(edges)
  require ways.way_at(node) is some(way) and way.cost <= charge
  claim is_route(edges, terms, ways.route(edges, node), node, ways.home, charge)
  decreases (ways.rank(node).0, ways.rank(node).1)

  if ways.way_at(node)?.edge is some(id) and edges[id].beyond(ways.doors) is some(next) {
    leads_home(ways, edges, terms, next, charge - edges[id].cost())
  }
}

// If the map has any route home, the ways have one too. Without chargers, it's within the charge.
pub proof fn finds_route(
  ways: Ways,
  edges: [Edge],
  terms: Terms,
  route: [EdgeId],
  node: NodeId,
  charge: Int,
) {
  require terms.doors == ways.doors, ways.direction is :to_home, ways.is_cheapest(edges)
  require is_route(edges, terms, route, node, ways.home, charge)
  claim ways.way_at(node) is some(way) and (way.cost <= charge or not terms.chargers.is_empty())
  decreases route.size

  if route.first() is some(id) and edges[id].beyond(ways.doors) is some(next) {
    finds_route(
      ways,
      edges,
      terms,
      route[1..],
      next,
      terms.charge_at(node, charge) - edges[id].cost(),
    )
  }
}

// Without chargers, a sound way in either direction is a link that costs no more than it says.
pub proof fn way_is_link(ways: Ways, edges: [Edge], half: Half, node: NodeId, stretch: Int) {
  require ways.is_for(half.home, half.direction, half.terms.doors), ways.is_sound(edges)
  require half.terms.chargers.is_empty(), ways.way_at(node) is some(way) and way.cost <= stretch
  claim half.has_link(edges, node, stretch)
  decreases (ways.rank(node).0, ways.rank(node).1)

  if ways.way_at(node)?.edge is some(id) and half.ends(edges[id]) is some((near, _)) {
    way_is_link(ways, edges, half, near, stretch - edges[id].cost())
    extend_link(half, edges, id, near, node, stretch - edges[id].cost(), stretch)
  } else {
    link_at_home(half, edges, stretch)
  }
}

// A node that has any link has a way. Without chargers, that costs no more.
pub proof fn link_has_way(
  ways: Ways,
  edges: [Edge],
  half: Half,
  route: [EdgeId],
  node: NodeId,
  stretch: Int,
) {
  require ways.is_for(half.home, half.direction, half.terms.doors), ways.is_cheapest(edges)
  require half.is_link(edges, route, node, stretch)
  claim ways.way_at(node) is some(way)
    and (way.cost <= stretch or not half.terms.chargers.is_empty())
  decreases route.size

  if route.first() is some(id) and half.ends(edges[id]) is some((near, _)) {
    link_has_way(
      ways,
      edges,
      half,
      route[1..],
      near,
      half.terms.charge_at(node, stretch) - edges[id].cost(),
    )
  }
}
