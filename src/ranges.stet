// The least range that each exit needs, from one home, when walkers can recharge on the way.

part range_rules

import ./atlas { Edge, EdgeId, NodeId }
import ./chart { Chart }
import ./trips { Half, Trip, extend_link, join_links, link_at_home, split_trip, widen_link }
import ./ways { Direction, Total }

// A way between home and a node. `range` is its longest stretch, and `stretch` is the one between
// the node and the first stop along it.
data Span { range: Total, stretch: Total }

fn Span.is_as_good_as(self, other: Span) -> Bool {
  @range <= other.range and @stretch <= other.stretch
}

// For each node, its spans that no other beats in both respects.
pub type Ranges { outward: List<List<Span>>, inward: List<List<Span>> }

pub fn Ranges.new(chart: Chart, home: NodeId) -> Ranges {
  claim result.is_right(chart, home)

  Ranges { outward: find_spans(chart, home, :from_home), inward: find_spans(chart, home, :to_home) }
}

// The least range with which a walker could leave home, try an exit and return, by usable ways.
pub fn Ranges.needed(self, chart: Chart, id: EdgeId) -> Int? {
  claim @is_least(chart, id, result)

  edge = chart.atlas.edges[id]
  (outward, inward) = (@outward[edge.from], @inward[edge.from])
  var least: Int? = none
  for there in outward {
    invariant least is none or any a in outward {
      any b in inward { least == joined(a, edge.cost(), b) }
    }

    for done, back in inward {
      invariant every b in inward[..done] {
        least is some(low) and low <= joined(there, edge.cost(), b)
      }

      needed = max(max(there.range, back.range), there.stretch + 2 * edge.cost() + back.stretch)
      least = min(needed, least else needed)
    }
  }

  least
}

type Queued { span: Span, node: NodeId }

fn is_shorter(a: Queued, b: Queued) -> Bool {
  (a.span.range, a.span.stretch) < (b.span.range, b.span.stretch)
}

// Dijkstra's algorithm, in order of range. So if any of a node's spans beats a later one, its last
// does.
fn find_spans(chart: Chart, home: NodeId, direction: Direction) -> List<List<Span>> {
  spec search = Search { chart, home, direction }

  claim search.is_sound(result) and search.is_settled(result, [])

  var spans = List.filled(chart.atlas.nodes.size, List<Span>())
  var queue = Heap.of([Queued { span: Span { range: 0, stretch: 0 }, node: home }], is_shorter)
  proof link_at_home(search.half(0), chart.atlas.edges, 0)
  while queue.pop(is_shorter) is some(next) {
    invariant search.is_sound(spans) and search.is_settled(spans, queue.items())
    invariant every item in queue.items() { search.is_real(item.node, item.span) }

    if spans[next.node].last() is some(known) and known.is_as_good_as(next.span) { continue }
    spans[next.node].push(next.span)
    queue_onward(chart, home, direction, next, edit queue)
  }

  spans
}

// Extends a span by each edge that leads on from its node. Only the claims use `home`.
fn queue_onward(
  chart: Chart,
  home: NodeId,
  direction: Direction,
  near: Queued,
  edit queue: Heap<Queued>,
) {
  spec search = Search { chart, home, direction }

  proved require search.is_real(near.node, near.span)
  claim every item in (old queue).items() { queue.items().has(item) }
  claim every item in queue.items() {
    (old queue).items().has(item) or search.is_real(item.node, item.span)
  }

  claim every edge in chart.atlas.edges {
    search.extends(near.node, near.span, edge, [], queue.items())
  }

  node = chart.atlas.nodes[near.node]
  ids = if direction is :to_home { node.entrances } else { node.exits.values() }
  for at, id in ids {
    invariant every item in (old queue).items() { queue.items().has(item) }
    invariant every item in queue.items() {
      (old queue).items().has(item) or search.is_real(item.node, item.span)
    }

    invariant every other, edge in chart.atlas.edges {
      search.extends(near.node, near.span, edge, [], queue.items()) or ids[at..].has(other)
    }

    edge = chart.atlas.edges[id]
    to = edge.beyond(:usable) else continue
    far = if direction is :to_home { edge.from } else { to }
    stretch = near.span.stretch + edge.cost()
    span = Span {
      range: max(near.span.range, stretch),
      stretch: if chart.chargers.has(far) { 0 } else { stretch },
    }

    proof {
      widen_link(
        search.half(near.span.range),
        chart.atlas.edges,
        near.node,
        near.span.stretch,
        span.range,
        near.span.stretch,
      )
      extend_link(
        search.half(span.range),
        chart.atlas.edges,
        id,
        near.node,
        far,
        near.span.stretch,
        span.stretch,
      )
    }

    queue.push(Queued { span, node: far }, is_shorter)
  }
}
