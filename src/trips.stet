// What it means for a range to be enough for an exit, in terms of the map alone. Only claims use
// this.

import ./atlas { Edge, EdgeId, NodeId }
import ./routes { Terms, is_route }
import ./ways { Direction }

// The edges of a way between a node and home, listed from the node's end.
pub spec data Route { edges: List<EdgeId> }

// What a walker that set out from home full leaves a node with, having come by this route. It's
// none if the route doesn't lead there, or the walker runs out.
pub spec fn charge_after(
  edges: [Edge],
  terms: Terms,
  route: [EdgeId],
  home: NodeId,
  node: NodeId,
) -> Int? {
  claim if result is some(charge) { charge <= terms.range }

  id = route.first() else return if node == home { terms.range } else { none }
  edge = try edges.get(id)
  if edge.beyond(terms.doors) != node { return none }
  left = (try charge_after(edges, terms, route[1..], home, edge.from)) - edge.cost()
  if left < 0 { none } else { terms.charge_at(node, left) }
}

pub spec data Trip { there: List<EdgeId>, back: List<EdgeId> }

// A walker can come from home to the exit, go through it and back, and get home.
pub spec fn Trip.tries(self, edges: [Edge], terms: Terms, home: NodeId, exit: Edge) -> Bool {
  charge_after(edges, terms, @there, home, exit.from) is some(charge)
    and is_route(edges, terms, @back, exit.from, home, charge - exit.cost() - exit.cost())
}

pub spec fn has_trip(edges: [Edge], terms: Terms, home: NodeId, exit: Edge) -> Bool {
  opaque

  any trip: Trip { trip.tries(edges, terms, home, exit) }
}

// The two halves of a trip are alike, so the searches' proofs treat either as a link between a node
// and home.
pub spec data Half { terms: Terms, direction: Direction, home: NodeId }

// The end of an edge that's toward home, and the other.
pub spec fn Half.ends(self, edge: Edge) -> (NodeId, NodeId)? {
  to = try edge.beyond(@terms.doors)
  if @direction is :to_home { (to, edge.from) } else { (edge.from, to) }
}

// The route takes at most `stretch` between the node and the first stop along it, and at most the
// range between any two stops.
pub spec fn Half.is_link(self, edges: [Edge], route: [EdgeId], node: NodeId, stretch: Int) -> Bool {
  if stretch < 0 { return false }
  id = route.first() else return node == @home
  edges.get(id) is some(edge)
    and @ends(edge) is some((near, far))
    and far == node
    and @is_link(edges, route[1..], near, @terms.charge_at(node, stretch) - edge.cost())
}

pub spec fn Half.has_link(self, edges: [Edge], node: NodeId, stretch: Int) -> Bool {
  opaque

  any route: Route { @is_link(edges, route.edges, node, stretch) }
}

pub spec fn Half.with_range(self, range: Int) -> Half {
  Half { ..self, terms: Terms { ..@terms, range } }
}

pub spec fn way_there(terms: Terms, home: NodeId) -> Half {
  Half { terms, direction: :from_home, home }
}

pub spec fn way_back(terms: Terms, home: NodeId) -> Half {
  Half { terms, direction: :to_home, home }
}

proof fn link_back(
  edges: [Edge],
  terms: Terms,
  route: [EdgeId],
  home: NodeId,
  node: NodeId,
  stretch: Int,
) {
  claim way_back(terms, home).is_link(edges, route, node, stretch)
    == is_route(edges, terms, route, node, home, stretch)
  decreases route.size

  if route.first() is some(id)
      and edges.get(id) is some(edge)
      and edge.beyond(terms.doors) is some(next) {
    link_back(edges, terms, route[1..], home, next, terms.charge_at(node, stretch) - edge.cost())
  }
}

proof fn link_there(
  edges: [Edge],
  terms: Terms,
  route: [EdgeId],
  home: NodeId,
  node: NodeId,
  stretch: Int,
) {
  require stretch <= terms.range
  claim way_there(terms, home).is_link(edges, route, node, stretch)
    == (charge_after(edges, terms, route, home, node) is some(charge)
      and terms.range - charge <= stretch)
  decreases route.size

  if route.first() is some(id) and edges.get(id) is some(edge) {
    link_there(
      edges,
      terms,
      route[1..],
      home,
      edge.from,
      terms.charge_at(node, stretch) - edge.cost(),
    )
  }
}

// More range and a longer first stretch never break a link.
proof fn link_allows_more(
  half: Half,
  edges: [Edge],
  route: [EdgeId],
  node: NodeId,
  less: Int,
  range: Int,
  more: Int,
) {
  spec wider = half.with_range(range)

  require half.is_link(edges, route, node, less), half.terms.range <= range, less <= more

  claim wider.is_link(edges, route, node, more)

  decreases route.size

  if route.first() is some(id) and half.ends(edges[id]) is some((near, _)) {
    had = half.terms.charge_at(node, less) - edges[id].cost()
    has = wider.terms.charge_at(node, more) - edges[id].cost()
    link_allows_more(half, edges, route[1..], near, had, range, has)
  }
}

proof fn is_a_link(half: Half, edges: [Edge], route: Route, node: NodeId, stretch: Int) {
  require half.is_link(edges, route.edges, node, stretch)
  claim half.has_link(edges, node, stretch)
}

pub proof fn link_at_home(half: Half, edges: [Edge], stretch: Int) {
  require stretch >= 0
  claim half.has_link(edges, half.home, stretch)

  is_a_link(half, edges, Route { edges: [] }, half.home, stretch)
}

pub proof fn widen_link(half: Half, edges: [Edge], node: NodeId, less: Int, range: Int, more: Int) {
  require half.has_link(edges, node, less), half.terms.range <= range, less <= more
  claim half.with_range(range).has_link(edges, node, more)

  prove every route: Route {
    if half.is_link(edges, route.edges, node, less) {
      half.with_range(range).has_link(edges, node, more)
    }
  } by {
    link_allows_more(half, edges, route.edges, node, less, range, more)
  }
}

// A link to an edge's near end, and then the edge, make a link to its far end.
pub proof fn extend_link(
  half: Half,
  edges: [Edge],
  id: EdgeId,
  near: NodeId,
  far: NodeId,
  rest: Int,
  stretch: Int,
) {
  require id < edges.size, half.ends(edges[id]) == (near, far), half.has_link(edges, near, rest)

  spec left = half.terms.charge_at(far, stretch) - edges[id].cost()

  require stretch >= 0, rest <= left

  claim half.has_link(edges, far, stretch)

  prove every route: Route {
    if half.is_link(edges, route.edges, near, rest) { half.has_link(edges, far, stretch) }
  } by {
    link_allows_more(half, edges, route.edges, near, rest, half.terms.range, left)
    is_a_link(half, edges, Route { edges: [id] + route.edges }, far, stretch)
  }
}

// Two links make a trip, if the range covers the exit and the stretches on both sides of it.
pub proof fn join_links(
  edges: [Edge],
  terms: Terms,
  home: NodeId,
  exit: Edge,
  before: Int,
  after: Int,
) {
  spec (out, back) = (way_there(terms, home), way_back(terms, home))

  require out.has_link(edges, exit.from, before), back.has_link(edges, exit.from, after)
  require after >= 0, before + exit.cost() + exit.cost() + after <= terms.range

  claim has_trip(edges, terms, home, exit)

  prove every there: Route {
    every onward: Route {
      if out.is_link(edges, there.edges, exit.from, before)
          and back.is_link(edges, onward.edges, exit.from, after) {
        has_trip(edges, terms, home, exit)
      }
    }
  } by {
    link_there(edges, terms, there.edges, home, exit.from, before)
    left = (charge_after(edges, terms, there.edges, home, exit.from) else never)
      - exit.cost()
      - exit.cost()
    link_allows_more(back, edges, onward.edges, exit.from, after, terms.range, left)
    link_back(edges, terms, onward.edges, home, exit.from, left)
    prove Trip { there: there.edges, back: onward.edges }.tries(edges, terms, home, exit)
  }
}

// What a trip has taken since its last stop, when it gets to the exit.
pub spec fn Trip.spent(self, edges: [Edge], terms: Terms, home: NodeId, exit: Edge) -> Int {
  terms.range - (charge_after(edges, terms, @there, home, exit.from) else 0)
}

// Any trip is two such links.
pub proof fn split_trip(trip: Trip, edges: [Edge], terms: Terms, home: NodeId, exit: Edge) {
  spec spent = trip.spent(edges, terms, home, exit)
  spec left = terms.range - spent - exit.cost() - exit.cost()

  require trip.tries(edges, terms, home, exit)

  claim spent >= 0 and way_there(terms, home).is_link(edges, trip.there, exit.from, spent)
  claim left >= 0 and way_back(terms, home).is_link(edges, trip.back, exit.from, left)

  link_there(edges, terms, trip.there, home, exit.from, spent)
  link_back(edges, terms, trip.back, home, exit.from, left)
}
