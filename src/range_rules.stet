// What's always true of some Ranges, and why that makes each figure the least range that would do.

part of ranges

pub spec fn Ranges.is_right(self, chart: Chart, home: NodeId) -> Bool {
  opaque

  out = Search { chart, home, direction: :from_home }
  back = Search { chart, home, direction: :to_home }
  out.is_sound(@outward)
    and out.is_settled(@outward, [])
    and back.is_sound(@inward)
    and back.is_settled(@inward, [])
}

spec data Search { chart: Chart, home: NodeId, direction: Direction }

spec fn Search.half(self, range: Int) -> Half {
  Half { terms: @chart.usable_terms(range), direction: @direction, home: @home }
}

spec fn Search.is_real(self, node: NodeId, span: Span) -> Bool {
  @half(span.range).has_link(@chart.atlas.edges, node, span.stretch)
}

spec fn spans_at(spans: [List<Span>], node: NodeId) -> [Span] {
  if node < spans.size { spans[node] } else { [] }
}

spec fn Search.is_sound(self, spans: [List<Span>]) -> Bool {
  every node: NodeId {
    every span in spans_at(spans, node) { @is_real(node, span) }
  }
}

// The node has a span that's within these limits, or the queue will bring it one.
spec fn is_covered(
  spans: [List<Span>],
  queue: [Queued],
  node: NodeId,
  range: Int,
  stretch: Int,
) -> Bool {
  (any span in spans_at(spans, node) { span.range <= range and span.stretch <= stretch })
    or any item in queue {
      item.node == node and item.span.range <= range and item.span.stretch <= stretch
    }
}

// If the edge leads on from this node, it would give its far end nothing better.
spec fn Search.extends(
  self,
  node: NodeId,
  span: Span,
  edge: Edge,
  spans: [List<Span>],
  queue: [Queued],
) -> Bool {
  (near, far) = @half(0).ends(edge) else return true
  stretch = span.stretch + edge.cost()
  near != node
    or is_covered(
      spans,
      queue,
      far,
      max(span.range, stretch),
      if @chart.chargers.has(far) { 0 } else { stretch },
    )
}

spec fn Search.is_settled(self, spans: [List<Span>], queue: [Queued]) -> Bool {
  is_covered(spans, queue, @home, 0, 0) and every node: NodeId {
    every span in spans_at(spans, node) {
      every edge in @chart.atlas.edges { @extends(node, span, edge, spans, queue) }
    }
  }
}

// For any link, there's a span that takes no more range, and whose first stretch is no longer.
proof fn link_has_span(
  search: Search,
  spans: [List<Span>],
  range: Int,
  route: [EdgeId],
  node: NodeId,
  stretch: Int,
) {
  spec edges = search.chart.atlas.edges
  spec half = search.half(range)

  require search.is_settled(spans, []), half.is_link(edges, route, node, stretch), stretch <= range

  claim is_covered(spans, [], node, range, stretch)

  decreases route.size

  if route.first() is some(id) and half.ends(edges[id]) is some((near, _)) {
    link_has_span(
      search,
      spans,
      range,
      route[1..],
      near,
      half.terms.charge_at(node, stretch) - edges[id].cost(),
    )
  }
}

// The range that it takes to come by one span, go through an exit and back, and leave by another.
spec fn joined(there: Span, cost: Int, back: Span) -> Int {
  max(max(there.range, back.range), there.stretch + cost + cost + back.stretch)
}

// It's the least that any two spans of the exit's node take.
pub spec fn Ranges.is_least(self, chart: Chart, id: EdgeId, needed: Int?) -> Bool {
  exit = chart.atlas.edges.get(id) else return false
  (outward, inward) = (spans_at(@outward, exit.from), spans_at(@inward, exit.from))
  (needed is none or any there in outward {
    any back in inward { needed == joined(there, exit.cost(), back) }
  })
    and every there in outward {
      every back in inward {
        needed is some(least) and least <= joined(there, exit.cost(), back)
      }
    }
}

// The map has a trip for that range, and none for any less.
pub proof fn spans_give_least_range(
  ranges: Ranges,
  chart: Chart,
  home: NodeId,
  id: EdgeId,
  needed: Int?,
) {
  require ranges.is_right(chart, home), ranges.is_least(chart, id, needed)
  claim chart.is_least_range(home, id, needed)

  (edges, exit) = (chart.atlas.edges, chart.atlas.edges[id])
  out = Search { chart, home, direction: :from_home }
  back = Search { chart, home, direction: :to_home }
  prove every there in spans_at(ranges.outward, exit.from) {
    every onward in spans_at(ranges.inward, exit.from) {
      chart.has_trip(home, joined(there, exit.cost(), onward), id)
    }
  } by {
    range = joined(there, exit.cost(), onward)
    widen_link(out.half(there.range), edges, exit.from, there.stretch, range, there.stretch)
    widen_link(back.half(onward.range), edges, exit.from, onward.stretch, range, onward.stretch)
    join_links(edges, chart.usable_terms(range), home, exit, there.stretch, onward.stretch)
  }

  prove every range: Int {
    every trip: Trip {
      if trip.tries(edges, chart.usable_terms(range), home, exit) {
        needed is some(least) and least <= range
      }
    }
  } by {
    spent = trip.spent(edges, chart.usable_terms(range), home, exit)
    split_trip(trip, edges, chart.usable_terms(range), home, exit)
    link_has_span(out, ranges.outward, range, trip.there, exit.from, spent)
    link_has_span(
      back,
      ranges.inward,
      range,
      trip.back,
      exit.from,
      range - spent - exit.cost() - exit.cost(),
    )
  }
}
