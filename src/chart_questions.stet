// What a walker asks of a chart: how to get home, and which edges it can afford.

part of chart

fn Chart.reach(self, base: Base) -> read Reach {
  @caches.reaches[base] else panic("there's a charger")
}

pub fn Chart.is_stop(self, base: Base, node: NodeId) -> Bool {
  node == base.home or @chargers.has(node)
}

// The cheapest way home, whether or not a walker could afford it.
pub fn Chart.way_home(self, home: NodeId, node: NodeId, doors: Doors = :usable) -> Way? {
  claim result?.cost == @cost_home(home, node, doors)

  @caches.homes[home].ways_home(doors).get(node)
}

pub fn Chart.ways_out(self, home: NodeId) -> read Ways { @caches.homes[home].outward }

// The charge that a walker needs at a node to get home, which is what it takes to reach a stop that
// counts. It's none or more than the range if no charge would do.
pub inline fn Chart.reserve(self, base: Base, node: NodeId, doors: Doors = :usable) -> Int? {
  if @chargers.is_empty() { return @way_home(base.home, node, doors)?.cost }
  @reach(base).journeys_home(doors).least_stretch(node)
}

pub inline fn Chart.is_enough(
  self,
  base: Base,
  node: NodeId,
  charge: Int,
  doors: Doors = :usable,
) -> Bool {
  claim result == @can_get_home(base, node, charge, doors)

  @reserve(base, node, doors) is some(needed) and needed <= charge
}

// The first edge of the cheapest way home that a walker can afford.
pub fn Chart.first_step(self, base: Base, node: NodeId, charge: Int, doors: Doors) -> EdgeId? {
  claim result == @step_home(base, node, charge, doors)

  if @chargers.is_empty() {
    way = try @way_home(base.home, node, doors)
    return if way.cost <= charge { way.edge } else { none }
  }

  @reach(base).journeys_home(doors).cheapest(node, charge)?.edge
}

// The doors that a walker counts on to get home from a node. It only counts on unusable ones if
// it's cut off, which means that it can afford no usable way, but could afford one through those.
pub fn Chart.doors_for(self, base: Base, node: NodeId, charge: Int) -> Doors {
  claim result == @counted_on(base, node, charge)

  // A search asks this at every edge, so it's worth a short cut.
  proof compare_ways(self, base, node, charge)
  if not @atlas.has_had_unusable_way { return :usable }

  if @is_enough(base, node, charge) { return :usable }
  if @is_enough(base, node, charge, :known) { :known } else { :usable }
}

// The least charge with which a walker that counts on these doors may take an edge, or none if it
// mustn't take it at all.
fn Chart.charge_needed(self, base: Base, id: EdgeId, doors: Doors) -> Int? {
  edge = @atlas.edges[id]
  if not edge.may_be_taken(doors) { return none }

  // A walker that knows no way home has nothing to save its charge for, and can only look for one.
  from_here = @reserve(base, edge.from, doors)
  if from_here is none and @way_home(base.home, edge.from, doors) is none { return edge.cost() }
  if edge.end is :leads_to(node) {
    edge.cost() + try @reserve(base, node, doors)
  } else {
    // An untried exit may be a dead end, so the walker has to be able to come back through it.
    2 * edge.cost() + try from_here
  }
}

// Whether a walker may take an edge with this charge.
pub fn Chart.allows(self, base: Base, id: EdgeId, charge: Int) -> Bool {
  claim result == @can_afford(base, id, charge)
  claim if result { @keeps_way_home(base, id, charge) }

  proof affordable_is_safe(self, base, id, charge)
  doors = @doors_for(base, @atlas.edges[id].from, charge)
  needed = @charge_needed(base, id, doors) else return false
  needed <= charge
}

// The least that a walker from home can have spent since its last stop when it gets to a node. It's
// none or more than the range if it can't get there.
pub fn Chart.least_spent(self, base: Base, node: NodeId) -> Int? {
  if @chargers.is_empty() { return @ways_out(base.home).get(node)?.cost }
  @reach(base).outward.least_stretch(node)
}

// Whether a walker could leave home, try an exit and return, by usable ways and chargers.
pub fn Chart.is_in_range(self, base: Base, id: EdgeId) -> Bool {
  claim result == @can_try(base, id)

  edge = @atlas.edges[id]
  spent = @least_spent(base, edge.from) else return false
  @is_enough(base, edge.from, base.range - spent - 2 * edge.cost())
}

// The least range with which it could do so without recharging.
pub fn Chart.round_trip(self, home: NodeId, id: EdgeId) -> Int? {
  claim every range: Int {
    if @has_trip(home, range, id) {
      result is some(least) and (least <= range or not @chargers.is_empty())
    }
  } by {
    round_trip_is_least(self, home, range, id)
  }

  claim if result is some(least) and @chargers.is_empty() { @has_trip(home, least, id) } by {
    round_trip_is_least(self, home, result else never, id)
  }

  edge = @atlas.edges[id]
  outward = try @ways_out(home).get(edge.from)
  inward = try @way_home(home, edge.from)
  outward.cost + 2 * edge.cost() + inward.cost
}
