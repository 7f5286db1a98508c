// What a chart's changes and answers mean, in the terms that claims use.

part of chart

pub spec fn Chart.has_base(self, base: Base) -> Bool { @has_home(base.home) and @has_reach(base) }

pub spec fn Chart.has_home(self, home: NodeId) -> Bool { @caches.homes.has(home) }

pub spec fn Chart.has_reach(self, base: Base) -> Bool { @caches.reaches.has(base) }

pub spec fn Chart.keeps_bases(self, before: Chart) -> Bool {
  every base: Base {
    if before.has_base(base) { @has_base(base) }
  }
}

// The chargers are those that there were, and this node too if it's reported to have one.
pub spec fn Chart.has_chargers_of(self, before: Chart, node: NodeId, has_charger: Bool) -> Bool {
  every other: NodeId {
    @chargers.has(other) == (before.chargers.has(other) or (has_charger and other == node))
  }
}

pub spec fn Chart.cost_home(self, home: NodeId, node: NodeId, doors: Doors) -> Int? {
  found = @caches.homes.get(home) else return none
  found.ways_home(doors).way_at(node)?.cost
}

pub spec fn Chart.cost_from_home(self, home: NodeId, node: NodeId) -> Int? {
  found = @caches.homes.get(home) else return none
  found.outward.way_at(node)?.cost
}

pub spec fn Chart.terms(self, base: Base, doors: Doors) -> Terms {
  Terms { doors, chargers: @chargers, range: base.range }
}

// These are none until there's a charger.
spec fn Chart.journeys_home(self, base: Base, doors: Doors) -> Journeys? {
  reach = try try @caches.reaches.get(base)
  reach.journeys_home(doors)
}

// `route_is_found` and `way_is_real` show that this is true just if the map has a route that the
// walker can afford.
pub spec fn Chart.can_get_home(self, base: Base, node: NodeId, charge: Int, doors: Doors) -> Bool {
  if @chargers.is_empty() {
    return @cost_home(base.home, node, doors) is some(cost) and cost <= charge
  }

  @journeys_home(base, doors) is some(journeys)
    and any journey in journeys.at(node) { journey.stretch <= charge }
}

// It knows a way, though that may be too dear.
pub spec fn Chart.knows_way_home(self, base: Base, node: NodeId, doors: Doors) -> Bool {
  @cost_home(base.home, node, doors) is not none or @can_get_home(base, node, base.range, doors)
}

// The edge that the cheapest way home that a walker can afford begins with.
pub spec fn Chart.step_home(self, base: Base, node: NodeId, charge: Int, doors: Doors) -> EdgeId? {
  if @chargers.is_empty() {
    way = try (try @caches.homes.get(base.home)).ways_home(doors).way_at(node)
    return if way.cost <= charge { way.edge } else { none }
  }

  (try @journeys_home(base, doors)).cheapest_at(node, charge)?.edge
}

// Whether the map has any usable routes by which a walker of this range could leave home, go
// through an exit and back, and get home, recharging on the way.
pub spec fn Chart.has_trip(self, home: NodeId, range: Int, id: EdgeId) -> Bool {
  @atlas.edges.get(id) is some(exit) and has_trip(@atlas.edges, @usable_terms(range), home, exit)
}

// There's a trip for this range and none for any less, or if it's none, there's no trip at all.
pub spec fn Chart.is_least_range(self, home: NodeId, id: EdgeId, needed: Int?) -> Bool {
  (if needed is some(least) { @has_trip(home, least, id) }) and every range: Int {
    if @has_trip(home, range, id) { needed is some(least) and least <= range }
  }
}

pub spec fn Chart.usable_terms(self, range: Int) -> Terms {
  Terms { doors: :usable, chargers: @chargers, range }
}

// What `has_trip` says, but by the ways that are kept. `tries_are_trips` shows that the two agree.
pub spec fn Chart.can_try(self, base: Base, id: EdgeId) -> Bool {
  edge = @atlas.edges.get(id) else return false
  left = base.range - edge.cost() - edge.cost()
  if @chargers.is_empty() { return @can_visit(base, edge.from, left) }
  @caches.reaches.get(base) is some(some(reach)) and any journey in reach.outward.at(edge.from) {
    @can_get_home(base, edge.from, left - journey.stretch, :usable)
  }
}

pub spec fn Chart.counted_on(self, base: Base, node: NodeId, charge: Int) -> Doors {
  is_cut_off =
    @can_get_home(base, node, charge, :known) and not @can_get_home(base, node, charge, :usable)
  if is_cut_off { :known } else { :usable }
}

// Whether a walker that leaves home with this charge can go to a node and come back.
pub spec fn Chart.can_visit(self, base: Base, node: NodeId, charge: Int) -> Bool {
  @cost_from_home(base.home, node) is some(cost)
    and @can_get_home(base, node, charge - cost, :usable)
}

// Whether the map has a route from a node to a home that this charge is enough for. It only takes
// a suggestion from the ways, and checks each edge of it.
pub spec fn Chart.has_route_home(
  self,
  base: Base,
  node: NodeId,
  charge: Int,
  doors: Doors,
) -> Bool {
  route = @route_home(base, node, charge, doors)
  is_route(@atlas.edges, @terms(base, doors), route, node, base.home, charge)
}

pub spec fn Chart.route_home(
  self,
  base: Base,
  node: NodeId,
  charge: Int,
  doors: Doors,
) -> [EdgeId] {
  if @chargers.is_empty() {
    found = @caches.homes.get(base.home) else return []
    return found.ways_home(doors).route(@atlas.edges, node)
  }

  journeys = @journeys_home(base, doors) else return []
  journey = journeys.cheapest_at(node, charge) else return []
  journeys.route(@atlas.edges, @chargers, journey)
}

// Whether a walker that takes an edge with this charge can then get home: onward from where it
// leads, or if that's unknown, back through it at the same cost.
pub spec fn Chart.is_safe(self, base: Base, id: EdgeId, charge: Int, doors: Doors) -> Bool {
  edge = @atlas.edges.get(id) else return false
  edge.is_open() and match edge.end {
    :leads_to(node) => @has_route_home(base, node, charge - edge.cost(), doors)
    :untried => @has_route_home(base, edge.from, charge - edge.cost() - edge.cost(), doors)
    :blocked(_) => false
  }
}

// If a walker knows a way home by the doors that it counts on, the edge leaves it enough for one.
pub spec fn Chart.keeps_way_home(self, base: Base, id: EdgeId, charge: Int) -> Bool {
  edge = @atlas.edges.get(id) else return false
  doors = @counted_on(base, edge.from, charge)
  not @knows_way_home(base, edge.from, doors) or @is_safe(base, id, charge, doors)
}

// The rule that `allows` follows.
pub spec fn Chart.can_afford(self, base: Base, id: EdgeId, charge: Int) -> Bool {
  edge = @atlas.edges.get(id) else return false
  doors = @counted_on(base, edge.from, charge)
  if not edge.is_open() { return false }
  if edge.is_set_aside and (doors is :usable or edge.end is :untried) { return false }
  if not @knows_way_home(base, edge.from, doors) { return edge.cost() <= charge }
  if edge.end is :leads_to(node) {
    return @can_get_home(base, node, charge - edge.cost(), doors)
  }

  @can_get_home(base, edge.from, charge - edge.cost() - edge.cost(), doors)
}
