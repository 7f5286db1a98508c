// The least range that each exit needs, from one home, when walkers can recharge on the way.

import ./atlas { EdgeId, NodeId }
import ./chart { Chart }
import ./ways { Direction }

// A way between home and a node. `range` is its longest stretch, and `stretch` is the one between
// the node and the first stop along it.
data Span { range: Int, stretch: Int }

// For each node, its spans that no other beats in both respects.
pub type Ranges { outward: List<List<Span>>, inward: List<List<Span>> }

pub fn Ranges.new(chart: Chart, home: NodeId) -> Ranges {
  Ranges { outward: find_spans(chart, home, :from_home), inward: find_spans(chart, home, :to_home) }
}

// The least range with which a walker could leave home, try an exit and return, by known open ways.
pub fn Ranges.needed(self, chart: Chart, id: EdgeId) -> Int? {
  edge = chart.atlas.edges[id]
  var least: Int? = none
  for there in @outward[edge.from] {
    for back in @inward[edge.from] {
      needed = max(max(there.range, back.range), there.stretch + 2 * edge.cost() + back.stretch)
      least = min(needed, least else needed)
    }
  }

  least
}

type Queued { span: Span, node: NodeId }

fn is_shorter(a: Queued, b: Queued) -> Bool {
  (a.span.range, a.span.stretch) < (b.span.range, b.span.stretch)
}

// Dijkstra's algorithm, in order of range. So a later span only matters if its stretch is shorter.
fn find_spans(chart: Chart, home: NodeId, direction: Direction) -> List<List<Span>> {
  var spans = List.filled(chart.atlas.nodes.size, List<Span>())
  var queue = Heap.of([Queued { span: Span { range: 0, stretch: 0 }, node: home }], is_shorter)
  while queue.pop(is_shorter) is some(next) {
    if spans[next.node].last() is some(known) and known.stretch <= next.span.stretch { continue }
    spans[next.node].push(next.span)

    node = chart.atlas.nodes[next.node]
    ids = if direction is :to_home { node.entrances } else { node.exits.values() }
    for id in ids {
      edge = chart.atlas.edges[id]
      to = edge.beyond(:open) else continue
      far = if direction is :to_home { edge.from } else { to }
      stretch = next.span.stretch + edge.cost()
      span = Span {
        range: max(next.span.range, stretch),
        stretch: if chart.chargers.has(far) { 0 } else { stretch },
      }

      queue.push(Queued { span, node: far }, is_shorter)
    }
  }

  spans
}
