// The cheapest known ways between one home and every other node, kept up to date as the atlas
// grows. A new edge only revisits the nodes that it brings nearer.

import ./atlas { Atlas, EdgeId, News, NodeId }

pub type Direction = to_home | from_home

// Of two ways that cost the same, the one with fewer steps is better. So a way's steps fall at each
// node along it, and edges that cost nothing can't make it go in a circle.
pub data Way {
  cost: Int,
  steps: Int,
  // The edge at the end that's away from home. Home's own way has none.
  edge: EdgeId?,
}

pub type Ways { home: NodeId, direction: Direction, best: List<Way?> }

type Queued { cost: Int, steps: Int, node: NodeId }

fn is_nearer(a: Queued, b: Queued) -> Bool { (a.cost, a.steps) < (b.cost, b.steps) }

pub fn Ways.new(atlas: Atlas, home: NodeId, direction: Direction) -> Ways {
  var ways = Ways { home, direction, best: List.filled(atlas.nodes.size, none) }
  ways.best[home] = Way { cost: 0, steps: 0, edge: none }
  var queue = Heap.of([Queued { cost: 0, steps: 0, node: home }], is_nearer)
  ways.spread(atlas, edit queue)
  ways
}

// Returns none if no way is known.
pub fn Ways.get(self, node: NodeId) -> Way? { @best[node] }

// Catches up with the changes that the news describes.
pub fn Ways.update(edit self, atlas: Atlas, news: News) {
  if news.has_setback {
    self = Ways.new(atlas, @home, @direction)
    return
  }

  @best.grow_to(atlas.nodes.size, none)
  var queue = Heap<Queued>()
  for id in news.shortcuts { @relax(atlas, id, edit queue) }
  @spread(atlas, edit queue)
}

// Dijkstra's algorithm, from the nodes whose ways have just improved.
fn Ways.spread(edit self, atlas: Atlas, edit queue: Heap<Queued>) {
  while queue.pop(is_nearer) is some(next) {
    is_latest = @best[next.node] is some(way) and (way.cost, way.steps) == (next.cost, next.steps)
    if not is_latest { continue }

    node = atlas.nodes[next.node]
    match @direction {
      :to_home => for id in node.entrances { @relax(atlas, id, edit queue) }
      :from_home => for _, id in node.exits { @relax(atlas, id, edit queue) }
    }
  }
}

// Uses an edge for the node at its far end, if that improves the node's way.
fn Ways.relax(edit self, atlas: Atlas, id: EdgeId, edit queue: Heap<Queued>) {
  edge = atlas.edges[id]
  :leads_to(to) = edge.end else return
  (near, far) = if @direction is :to_home { (to, edge.from) } else { (edge.from, to) }
  rest = @best[near] else return
  way = Way { cost: rest.cost + edge.cost(), steps: rest.steps + 1, edge: id }
  if @best[far] is some(known) and (known.cost, known.steps) <= (way.cost, way.steps) { return }

  @best[far] = way
  queue.push(Queued { cost: way.cost, steps: way.steps, node: far }, is_nearer)
}
