// Why a chart's ways and journeys are just the routes that its atlas has.

part of chart

proof fn reaches_survive(chart: Chart, after: Atlas, news: News) {
  require news.describes(chart.atlas.edges, after.edges)
  claim reaches_can_catch_up(chart.caches.reaches, after, chart.chargers, news)

  prove every base, kept in chart.caches.reaches {
    if kept is some(reach) { reach.can_catch_up(base, after.edges, chart.chargers, news) }
  } by {
    if kept is some(reach) {
      reach_survives(reach, base, chart.atlas, after, chart.chargers, news)
    }
  }
}

proof fn reaches_gain_charger(chart: Chart, after: Set<NodeId>, node: NodeId, news: News) {
  require every other: NodeId {
    after.has(other) == (chart.chargers.has(other) or other == node)
  }

  require every id, edge in chart.atlas.edges {
    (edge.from != node and edge.beyond(:known) != node) or news.shortcuts.has(id)
  }

  claim reaches_can_catch_up(chart.caches.reaches, chart.atlas, after, news)

  prove every base, kept in chart.caches.reaches {
    if kept is some(reach) { reach.can_catch_up(base, chart.atlas.edges, after, news) }
  } by {
    if kept is some(reach) {
      reach_gains_charger(reach, base, chart.atlas, chart.chargers, after, node, news)
    }
  }
}

// No route home is overlooked, and none is cheaper than the way that's found.
pub proof fn route_is_found(
  chart: Chart,
  base: Base,
  node: NodeId,
  charge: Int,
  doors: Doors,
  route: [EdgeId],
) {
  spec edges = chart.atlas.edges
  spec terms = chart.terms(base, doors)

  require is_route(edges, terms, route, node, base.home, charge)
  require if chart.chargers.is_empty() {
    chart.has_home(base.home)
  } else {
    chart.has_reach(base) and charge <= base.range
  }

  claim chart.can_get_home(base, node, charge, doors)

  // With chargers, what a way costs isn't the charge that it takes, so that needs saying too.
  claim chart.chargers.is_empty()
    or route_cost(edges, chart.route_home(base, node, charge, doors)) <= route_cost(edges, route)

  // No edge of the route improves on the ways, so the whole route doesn't.
  if chart.chargers.is_empty() {
    ways = chart.caches.homes[base.home].ways_home(doors)
    same_route(edges, terms, ways.doors, route, node, base.home, charge)
    finds_route(ways, edges, chart.terms(base, ways.doors), route, node, charge)
  } else if chart.journeys_home(base, doors) is some(journeys) {
    kept = chart.terms(base, journeys.doors)
    same_route(edges, terms, journeys.doors, route, node, base.home, charge)
    journey_is_found(journeys, edges, kept, route, node, charge)
    if journeys.cheapest_at(node, charge) is some(journey) {
      journey_is_real(journeys, edges, kept, node, journey, charge)
    }
  }
}

// No way home is made up, or takes more charge than it says, and its first step is the one taken.
pub proof fn way_is_real(chart: Chart, base: Base, node: NodeId, charge: Int, doors: Doors) {
  spec edges = chart.atlas.edges
  spec route = chart.route_home(base, node, charge, doors)

  require chart.can_get_home(base, node, charge, doors)

  claim chart.has_route_home(base, node, charge, doors)
  claim chart.step_home(base, node, charge, doors) == route.first()

  if chart.chargers.is_empty() {
    ways = chart.caches.homes[base.home].ways_home(doors)
    leads_home(ways, edges, chart.terms(base, ways.doors), node, charge)
    same_route(edges, chart.terms(base, ways.doors), doors, route, node, base.home, charge)
  } else if chart.journeys_home(base, doors) is some(journeys)
      and journeys.cheapest_at(node, charge) is some(journey) {
    journey_is_real(journeys, edges, chart.terms(base, journeys.doors), node, journey, charge)
    same_route(edges, chart.terms(base, journeys.doors), doors, route, node, base.home, charge)
  }
}

// The first step of a way home leaves enough for the rest, once the walker has recharged if it can.
pub proof fn step_leaves_enough(chart: Chart, base: Base, node: NodeId, charge: Int, doors: Doors) {
  spec full = chart.terms(base, doors).charge_at(node, charge)

  require charge <= base.range

  claim if chart.can_get_home(base, node, charge, doors) and node != base.home {
    chart.step_home(base, node, charge, doors) is not none
  }

  claim if chart.step_home(base, node, charge, doors) is some(id) {
    chart.atlas.edges.get(id) is some(edge)
      and edge.from == node
      and edge.cost() <= full
      and edge.beyond(doors) is some(next)
      and chart.can_get_home(base, next, full - edge.cost(), doors)
  }

  if not chart.can_get_home(base, node, charge, doors) { return }
  route = chart.route_home(base, node, charge, doors)
  way_is_real(chart, base, node, charge, doors)
  if route.first() is some(id) and chart.atlas.edges[id].beyond(doors) is some(next) {
    route_is_found(chart, base, next, full - chart.atlas.edges[id].cost(), doors, route[1..])
  }
}

// A walker that can get home from where an edge leads can do so from its start, with that much
// more.
pub proof fn step_back(chart: Chart, base: Base, edge: Edge, charge: Int, doors: Doors) {
  require chart.atlas.edges.has(edge), charge <= base.range
  claim if edge.beyond(doors) is some(next)
      and chart.can_get_home(base, next, charge - edge.cost(), doors) {
    chart.can_get_home(base, edge.from, charge, doors)
  }

  if not chart.chargers.is_empty() and chart.caches.reaches.get(base) is some(some(reach)) {
    prove reach.is_right(base, chart.atlas, chart.chargers)
    prove reach.journeys_home(doors).is_settled(edge, chart.chargers, [])
  }
}

// A walker that has more range, and that much more charge, can get home wherever another can.
pub proof fn more_range_helps(
  chart: Chart,
  base: Base,
  wider: Base,
  node: NodeId,
  charge: Int,
  doors: Doors,
) {
  spec more = charge + wider.range - base.range

  require wider.home == base.home, charge <= base.range <= wider.range, chart.has_base(wider)

  claim if chart.can_get_home(base, node, charge, doors) {
    chart.can_get_home(wider, node, more, doors)
  }

  if not chart.can_get_home(base, node, charge, doors) { return }
  route = chart.route_home(base, node, charge, doors)
  way_is_real(chart, base, node, charge, doors)
  route_allows_more(
    chart.atlas.edges,
    chart.terms(base, doors),
    wider.range,
    route,
    node,
    base.home,
    charge,
    more,
  )
  route_is_found(chart, wider, node, more, doors, route)
}

// A journey home is also a way home, though that may be too dear without chargers.
pub proof fn way_is_known(chart: Chart, base: Base, node: NodeId, charge: Int, doors: Doors) {
  require chart.has_home(base.home)
  claim if chart.can_get_home(base, node, charge, doors) {
    chart.cost_home(base.home, node, doors) is not none
  }

  if not chart.can_get_home(base, node, charge, doors) { return }
  (edges, ways) = (chart.atlas.edges, chart.caches.homes[base.home].ways_home(doors))
  route = chart.route_home(base, node, charge, doors)
  way_is_real(chart, base, node, charge, doors)
  same_route(edges, chart.terms(base, doors), ways.doors, route, node, base.home, charge)
  finds_route(ways, edges, chart.terms(base, ways.doors), route, node, charge)
}

// A walker that can visit a node can also visit each node on its way there.
pub proof fn can_visit_on_the_way(chart: Chart, base: Base, charge: Int) {
  require charge <= base.range
  claim every edge in chart.atlas.edges {
    if edge.beyond(:usable) is some(next)
        and chart.cost_from_home(base.home, edge.from) is some(cost)
        and chart.can_get_home(base, next, charge - cost - edge.cost(), :usable) {
      chart.can_visit(base, edge.from, charge)
    }
  } by {
    if chart.cost_from_home(base.home, edge.from) is some(cost) {
      step_back(chart, base, edge, charge - cost, :usable)
    }
  }
}

// A usable way is still a way if every known exit counts, and while all are usable, so is each way.
pub proof fn compare_ways(chart: Chart, base: Base, node: NodeId, charge: Int) {
  spec has_usable = chart.can_get_home(base, node, charge, :usable)
  spec has_any = chart.can_get_home(base, node, charge, :known)

  claim if has_usable { has_any }
  claim if has_any and is_every_way_usable(chart.atlas.edges) { has_usable }

  if has_usable {
    convert_way(chart, base, node, charge, :usable, :known)
  } else if has_any and is_every_way_usable(chart.atlas.edges) {
    convert_way(chart, base, node, charge, :known, :usable)
  }
}

proof fn convert_way(chart: Chart, base: Base, node: NodeId, charge: Int, from: Doors, to: Doors) {
  require chart.can_get_home(base, node, charge, from),
    from is :usable or is_every_way_usable(chart.atlas.edges)
  claim chart.can_get_home(base, node, charge, to)

  // No journey takes more than the range.
  enough = if chart.chargers.is_empty() { charge } else { min(charge, base.range) }
  route = chart.route_home(base, node, enough, from)
  way_is_real(chart, base, node, enough, from)
  same_route(chart.atlas.edges, chart.terms(base, from), to, route, node, base.home, enough)
  route_is_found(chart, base, node, enough, to, route)
}

pub proof fn affordable_is_safe(chart: Chart, base: Base, id: EdgeId, charge: Int) {
  claim if chart.can_afford(base, id, charge) { chart.keeps_way_home(base, id, charge) }

  // The way that it counts on is real, whether that's from the far end or from this one.
  if chart.can_afford(base, id, charge) {
    edge = chart.atlas.edges[id]
    doors = chart.counted_on(base, edge.from, charge)
    if not chart.knows_way_home(base, edge.from, doors) { return }
    if edge.end is :leads_to(node) {
      way_is_real(chart, base, node, charge - edge.cost(), doors)
    } else {
      way_is_real(chart, base, edge.from, charge - edge.cost() - edge.cost(), doors)
    }
  }
}

// Any trip has a cheapest way there and a cheapest way back. Without chargers, a range is enough
// just if it covers those and the exit.
proof fn round_trip_is_least(chart: Chart, home: NodeId, range: Int, id: EdgeId) {
  require chart.has_home(home), id < chart.atlas.edges.size

  spec exit = chart.atlas.edges[id]
  spec there = chart.cost_from_home(home, exit.from)
  spec back = chart.cost_home(home, exit.from, :usable)

  claim if chart.has_trip(home, range, id) { there is not none and back is not none }
  claim if chart.chargers.is_empty() and there is some(before) and back is some(after) {
    chart.has_trip(home, range, id) == (before + exit.cost() + exit.cost() + after <= range)
  }

  (edges, terms, kept) = (chart.atlas.edges, chart.usable_terms(range), chart.caches.homes[home])
  prove every trip: Trip {
    if trip.tries(edges, terms, home, exit) {
      there is some(before)
        and back is some(after)
        and (before + exit.cost() + exit.cost() + after <= range or not chart.chargers.is_empty())
    }
  } by {
    spent = trip.spent(edges, terms, home, exit)
    split_trip(trip, edges, terms, home, exit)
    link_has_way(kept.outward, edges, way_there(terms, home), trip.there, exit.from, spent)
    link_has_way(
      kept.inward,
      edges,
      way_back(terms, home),
      trip.back,
      exit.from,
      range - spent - exit.cost() - exit.cost(),
    )
  }

  if chart.chargers.is_empty()
      and there is some(before)
      and back is some(after)
      and before + exit.cost() + exit.cost() + after <= range {
    // The two ways make the trip.
    way_is_link(kept.outward, edges, way_there(terms, home), exit.from, before)
    way_is_link(kept.inward, edges, way_back(terms, home), exit.from, after)
    join_links(edges, terms, home, exit, before, after)
  }
}

// An exit is called in range just if the map has a trip to it.
pub proof fn tries_are_trips(chart: Chart, base: Base, id: EdgeId) {
  require chart.has_base(base), id < chart.atlas.edges.size
  claim chart.can_try(base, id) == chart.has_trip(base.home, base.range, id)

  round_trip_is_least(chart, base.home, base.range, id)
  if chart.chargers.is_empty() { return }

  reach = chart.caches.reaches[base] else never
  (edges, terms, exit) = (chart.atlas.edges, chart.usable_terms(base.range), chart.atlas.edges[id])
  (out, back) = (way_there(terms, base.home), way_back(terms, base.home))
  prove reach.is_right(base, chart.atlas, chart.chargers)
  prove every trip: Trip {
    if trip.tries(edges, terms, base.home, exit) { chart.can_try(base, id) }
  } by {
    spent = trip.spent(edges, terms, base.home, exit)
    split_trip(trip, edges, terms, base.home, exit)
    link_has_journey(reach.outward, edges, out, trip.there, exit.from, spent)
    link_has_journey(
      reach.inward,
      edges,
      back,
      trip.back,
      exit.from,
      base.range - spent - exit.cost() - exit.cost(),
    )
  }

  prove every there in reach.outward.at(exit.from) {
    every onward in reach.inward.at(exit.from) {
      if there.stretch + exit.cost() + exit.cost() + onward.stretch <= base.range {
        chart.has_trip(base.home, base.range, id)
      }
    }
  } by {
    journey_is_link(reach.outward, edges, out, exit.from, there)
    journey_is_link(reach.inward, edges, back, exit.from, onward)
    join_links(edges, terms, base.home, exit, there.stretch, onward.stretch)
  }
}
