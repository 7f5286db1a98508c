// What it means for a map to have a route that a walker can afford, in the terms that claims use.

import ./atlas { Cost, Doors, Edge, EdgeId, NodeId }

// The edges that a route may use, where it recharges, and what that gives it.
pub spec data Terms { doors: Doors, chargers: Set<NodeId>, range: Int }

// What a walker leaves a node with, if it gets there with this charge.
pub spec fn Terms.charge_at(self, node: NodeId, charge: Int) -> Int {
  if @chargers.has(node) { @range } else { charge }
}

// Whether these edges, taken in order, are known to lead from one node to another, and a walker
// that starts with this charge never runs out.
pub spec fn is_route(
  edges: [Edge],
  terms: Terms,
  route: [EdgeId],
  from: NodeId,
  to: NodeId,
  charge: Int,
) -> Bool {
  if charge < 0 { return false }
  first = route.first() else return from == to
  first < edges.size
    and edges[first].from == from
    and edges[first].beyond(terms.doors) is some(next)
    and is_route(
      edges,
      terms,
      route[1..],
      next,
      to,
      terms.charge_at(from, charge) - edges[first].cost(),
    )
}

pub spec fn route_cost(edges: [Edge], route: [EdgeId]) -> Int {
  first = route.first() else return 0
  edge = edges.get(first) else return 0
  edge.cost() + route_cost(edges, route[1..])
}

pub spec fn is_every_way_usable(edges: [Edge]) -> Bool {
  every edge in edges { not edge.is_unusable_way() }
}

// Letting a route use every known door never breaks it, and makes no difference while all are
// usable.
pub proof fn same_route(
  edges: [Edge],
  terms: Terms,
  doors: Doors,
  route: [EdgeId],
  from: NodeId,
  to: NodeId,
  charge: Int,
) {
  require terms.doors is :usable or doors is :known or is_every_way_usable(edges)
  require is_route(edges, terms, route, from, to, charge)
  claim is_route(edges, Terms { ..terms, doors }, route, from, to, charge)
  decreases route.size

  if route.first() is some(id) and edges[id].beyond(terms.doors) is some(next) {
    same_route(
      edges,
      terms,
      doors,
      route[1..],
      next,
      to,
      terms.charge_at(from, charge) - edges[id].cost(),
    )
  }
}

// More range and more charge never break a route.
pub proof fn route_allows_more(
  edges: [Edge],
  terms: Terms,
  range: Cost,
  route: [EdgeId],
  from: NodeId,
  to: NodeId,
  less: Int,
  more: Int,
) {
  spec wider = Terms { ..terms, range }

  require is_route(edges, terms, route, from, to, less), terms.range <= range, less <= more

  claim is_route(edges, wider, route, from, to, more)

  decreases route.size

  if route.first() is some(id) and edges[id].beyond(terms.doors) is some(next) {
    had = terms.charge_at(from, less) - edges[id].cost()
    has = wider.charge_at(from, more) - edges[id].cost()
    route_allows_more(edges, terms, range, route[1..], next, to, had, has)
  }
}

// Every edge that led somewhere still does, and costs no more.
pub spec fn has_only_improved(before: [Edge], after: [Edge], doors: Doors) -> Bool {
  before.size <= after.size and every id, edge in before {
    if edge.beyond(doors) is some(node) {
      now = after[id]
      now.from == edge.from and now.beyond(doors) == node and now.cost() <= edge.cost()
    }
  }
}
