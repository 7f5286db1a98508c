// An atlas together with the ways to and from each walker's home. Every change goes through here,
// so the ways are never out of date.

part chart_lemmas

import ./atlas {
  Atlas, Cost, Doors, Edge, EdgeId, Exit, News, NodeId, Terms, has_distinct_names,
  is_every_way_usable, is_route, route_allows_more, route_cost, same_route,
}
import ./journal { Journal }
import ./journeys {
  Base, Journeys, journey_is_found, journey_is_link, journey_is_real, link_has_journey,
}
import ./reach { Reach, reach_gains_charger, reach_survives }
import ./trips { Trip, has_trip, join_links, split_trip, way_back, way_there }
import ./ways { Way, Ways, finds_route, leads_home, link_has_way, way_is_link }

// `last_resort` has the ways home through unusable exits too. Until there's one of those, they'd
// be the same as `inward`, so they aren't kept.
type Home { inward: Ways, outward: Ways, last_resort: Ways? = none }

pub type Chart {
  pub readonly atlas: Atlas,
  pub readonly chargers: Set<NodeId> = Set(),
  // Goes up with each change that could break a way to a stop, or give a cheaper one.
  pub readonly revision: Int = 0,
  pub readonly journal: Journal = Journal.new(),
  homes: Map<NodeId, Home>,
  // Until there's a charger, a walker's range makes no difference to its ways, so these are none.
  reaches: Map<Base, Reach?> = Map(),
}
  claim every node, home in @homes { home.is_for(node) and home.is_sound(@atlas.edges) }
  claim every _, home in @homes { home.is_cheapest(@atlas.edges) and home.has_all_ways(@atlas) }
  claim are_right(@reaches, @atlas, @chargers)

spec fn are_right(reaches: Map<Base, Reach?>, atlas: Atlas, chargers: Set<NodeId>) -> Bool {
  every base, kept in reaches {
    if kept is some(reach) {
      not chargers.is_empty() and reach.is_right(base, atlas, chargers)
    } else {
      chargers.is_empty()
    }
  }
}

spec fn Home.is_for(self, node: NodeId) -> Bool {
  @inward.is_for(node, :to_home, :usable)
    and @outward.is_for(node, :from_home, :usable)
    and if @last_resort is some(ways) { ways.is_for(node, :to_home, :known) }
}

spec fn Home.is_sound(self, edges: [Edge]) -> Bool {
  @inward.is_sound(edges)
    and @outward.is_sound(edges)
    and if @last_resort is some(ways) { ways.is_sound(edges) }
}

spec fn Home.is_cheapest(self, edges: [Edge]) -> Bool {
  @inward.is_cheapest(edges)
    and @outward.is_cheapest(edges)
    and if @last_resort is some(ways) { ways.is_cheapest(edges) }
}

spec fn Home.is_cheapest_but_for(self, edges: [Edge], shortcuts: [EdgeId]) -> Bool {
  @inward.is_cheapest_but_for(edges, shortcuts)
    and @outward.is_cheapest_but_for(edges, shortcuts)
    and if @last_resort is some(ways) { ways.is_cheapest_but_for(edges, shortcuts) }
}

spec fn Home.has_all_ways(self, atlas: Atlas) -> Bool {
  @last_resort is not none or not atlas.has_had_unusable_way
}

fn Home.update(edit self, atlas: Atlas, news: News) {
  spec node = old @inward.home

  proved require @is_for(@inward.home)
  proved require news.has_setback
    or (@is_sound(atlas.edges) and @is_cheapest_but_for(atlas.edges, news.shortcuts))
  claim @is_for(node) and @is_sound(atlas.edges) and @is_cheapest(atlas.edges)
  claim @has_all_ways(atlas)

  @inward.update(atlas, news)
  @outward.update(atlas, news)
  if edit @last_resort is some(ways) { ways.update(atlas, news) }
  @add_last_resort(atlas)
}

fn Home.add_last_resort(edit self, atlas: Atlas) {
  if atlas.has_had_unusable_way and @last_resort is none {
    @last_resort = Ways.new(atlas, @inward.home, :to_home, :known)
  }
}

fn Home.ways_home(self, doors: Doors) -> read Ways {
  if doors is :known and @last_resort is some(ways) { return ways }
  @inward
}

pub fn Chart.new() -> Chart { Chart { atlas: Atlas.new(), homes: Map() } }

// Records a node with all of its exits.
pub fn Chart.record(edit self, name: Str, exits: [Exit]) -> ignorable NodeId {
  proved require has_distinct_names(exits)
  claim @atlas.nodes[result].name == name and @atlas.lists(result, exits)
  claim @atlas.leaves_out_others(result, exits)
  claim @atlas.follows_report(old @atlas, result, exits) and @atlas.keeps_score(old @atlas, none)
  claim @keeps_bases(old self)

  var news = News {}
  node = @atlas.record(name, exits, edit news)
  update_homes(edit @homes, @atlas, news)
  proof reaches_survive(old self, @atlas, news)
  update_reaches(edit @reaches, @atlas, @chargers, news)
  @journal.record(@atlas, news)
  if news.changes_routes() { @revision += 1 }
  node
}

// Records a node where a walker of this range starts.
pub fn Chart.add_home(edit self, name: Str, exits: [Exit], range: Cost) -> NodeId {
  proved require has_distinct_names(exits)
  claim @atlas.nodes[result].name == name and @atlas.lists(result, exits)
  claim @atlas.leaves_out_others(result, exits)
  claim @atlas.follows_report(old @atlas, result, exits) and @atlas.keeps_score(old @atlas, none)
  claim @has_base(Base { home: result, range }) and @keeps_bases(old self)

  home = @record(name, exits)
  if not @homes.has(home) {
    var added = Home {
      inward: Ways.new(@atlas, home, :to_home, :usable),
      outward: Ways.new(@atlas, home, :from_home, :usable),
    }

    added.add_last_resort(@atlas)
    @homes[home] = added
  }

  @add_base(Base { home, range })
  home
}

// Keeps the ways for another range, from a home that's been added.
pub fn Chart.add_base(edit self, base: Base) {
  proved require @has_home(base.home)
  claim @has_base(base) and @keeps_bases(old self)

  if not @reaches.has(base) {
    @reaches[base] = if @chargers.is_empty() { none } else { Reach.new(@atlas, @chargers, base) }
  }
}

pub fn Chart.remove_base(edit self, base: Base) {
  claim every other: Base {
    if other != base and (old self).has_base(other) { @has_base(other) }
  }

  _ = @reaches.swap_remove(base)
  if not @reaches.any((other, _) => other.home == base.home) { _ = @homes.swap_remove(base.home) }
}

// Records that a node has a charger. Nothing ever takes that back.
pub fn Chart.add_charger(edit self, node: NodeId) {
  claim @has_chargers_of(old self, node, true) and identical(@atlas, old @atlas)
  claim @keeps_bases(old self)

  if not @chargers.add(node) { return }

  // Any way that comes to the node may now go farther.
  news = News { shortcuts: @atlas.nodes[node].exits.values() + @atlas.nodes[node].entrances }
  proof reaches_gain_charger(old self, @chargers, node, news)
  update_reaches(edit @reaches, @atlas, @chargers, news)
  @journal.record(@atlas, news)
  @revision += 1
}

// Records that an edge led to a node. `back` names the one of its exits that leads back, and
// `spent` is what the move really cost, if that was measured.
pub fn Chart.record_move(
  edit self,
  id: EdgeId,
  name: Str,
  exits: [Exit],
  back: Str?,
  spent: Cost? = none,
) -> NodeId {
  proved require back is none or any exit in exits { back == exit.name }
  proved require has_distinct_names(exits)
  claim @atlas.nodes[result].name == name and @atlas.lists(result, exits)
  claim @atlas.leaves_out_others(result, exits)
  claim @atlas.follows_move(old @atlas, id, result, exits, back, spent)
  claim @atlas.keeps_score(old @atlas, id)
  claim @keeps_bases(old self)

  // The only exits that this marks as tried are the one that was taken and the way back.
  claim every other, edge in @atlas.edges {
    not edge.end.is_tried()
      or other == id
      or (edge.from == result and back == edge.name)
      or (other < (old @atlas.edges).size and (old @atlas.edges)[other].end.is_tried())
  }

  var news = News {}
  node = @atlas.record_move(id, name, exits, back, spent, edit news)
  update_homes(edit @homes, @atlas, news)
  proof reaches_survive(old self, @atlas, news)
  update_reaches(edit @reaches, @atlas, @chargers, news)
  @journal.record(@atlas, news)
  if news.changes_routes() { @revision += 1 }
  node
}

// Records that walkers can't get through an edge.
pub fn Chart.block(edit self, id: EdgeId) {
  claim @atlas.blocks_only(old @atlas, id)
  claim @keeps_bases(old self)

  var news = News {}
  @atlas.block(id, edit news)
  update_homes(edit @homes, @atlas, news)
  proof reaches_survive(old self, @atlas, news)
  update_reaches(edit @reaches, @atlas, @chargers, news)
  @journal.record(@atlas, news)
  if news.changes_routes() { @revision += 1 }
}

// Forgets that an edge was blocked or disputed, or cost more than was listed.
pub fn Chart.retry(edit self, id: EdgeId) {
  claim @atlas.changes_only(old @atlas, id, (old @atlas.edges)[id].retried())
  claim @keeps_bases(old self)

  var news = News {}
  @atlas.retry(id, edit news)
  update_homes(edit @homes, @atlas, news)
  proof reaches_survive(old self, @atlas, news)
  update_reaches(edit @reaches, @atlas, @chargers, news)
  @journal.record(@atlas, news)
  if news.changes_routes() { @revision += 1 }
}

fn update_homes(edit homes: Map<NodeId, Home>, atlas: Atlas, news: News) {
  proved require every node, home in homes {
    home.is_for(node) and (news.has_setback or home.is_sound(atlas.edges))
  }

  proved require news.has_setback
    or every _, home in homes { home.is_cheapest_but_for(atlas.edges, news.shortcuts) }

  claim every node, home in homes { home.is_for(node) and home.is_sound(atlas.edges) }
  claim every _, home in homes { home.is_cheapest(atlas.edges) and home.has_all_ways(atlas) }
  claim every node: NodeId { homes.has(node) == (old homes).has(node) }

  for _, edit home in homes { home.update(atlas, news) }
}

fn update_reaches(
  edit reaches: Map<Base, Reach?>,
  atlas: Atlas,
  chargers: Set<NodeId>,
  news: News,
) {
  proved require can_catch_up(reaches, atlas, chargers, news)
  claim are_right(reaches, atlas, chargers)
  claim every base: Base { reaches.has(base) == (old reaches).has(base) }

  if chargers.is_empty() { return }
  for base, edit kept in reaches { update_reach(edit kept, base, atlas, chargers, news) }
}

fn update_reach(edit kept: Reach?, base: Base, atlas: Atlas, chargers: Set<NodeId>, news: News) {
  proved require if kept is some(reach) { reach.can_catch_up(base, atlas.edges, chargers, news) }
  claim kept is some(reach) and reach.is_right(base, atlas, chargers)

  if edit kept is some(reach) {
    reach.update(atlas, chargers, news)
  } else {
    kept = Reach.new(atlas, chargers, base)
  }
}

spec fn can_catch_up(
  reaches: Map<Base, Reach?>,
  atlas: Atlas,
  chargers: Set<NodeId>,
  news: News,
) -> Bool {
  every base, kept in reaches {
    if kept is some(reach) {
      not chargers.is_empty() and reach.can_catch_up(base, atlas.edges, chargers, news)
    }
  }
}

fn Chart.reach(self, base: Base) -> read Reach { @reaches[base] else panic("there's a charger") }

pub fn Chart.is_stop(self, base: Base, node: NodeId) -> Bool {
  node == base.home or @chargers.has(node)
}

// The cheapest way home, whether or not a walker could afford it.
pub fn Chart.way_home(self, home: NodeId, node: NodeId, doors: Doors = :usable) -> Way? {
  claim result?.cost == @cost_home(home, node, doors)

  @homes[home].ways_home(doors).get(node)
}

pub fn Chart.ways_out(self, home: NodeId) -> read Ways { @homes[home].outward }

// The charge that a walker needs at a node to get home, which is what it takes to reach a stop that
// counts. It's none or more than the range if no charge would do.
pub inline fn Chart.reserve(self, base: Base, node: NodeId, doors: Doors = :usable) -> Int? {
  if @chargers.is_empty() { return @way_home(base.home, node, doors)?.cost }
  @reach(base).journeys_home(doors).least_stretch(node)
}

pub inline fn Chart.is_enough(
  self,
  base: Base,
  node: NodeId,
  charge: Int,
  doors: Doors = :usable,
) -> Bool {
  claim result == @can_get_home(base, node, charge, doors)

  @reserve(base, node, doors) is some(needed) and needed <= charge
}

// The first edge of the cheapest way home that a walker can afford.
pub fn Chart.first_step(self, base: Base, node: NodeId, charge: Int, doors: Doors) -> EdgeId? {
  claim result == @step_home(base, node, charge, doors)

  if @chargers.is_empty() {
    way = try @way_home(base.home, node, doors)
    return if way.cost <= charge { way.edge } else { none }
  }

  @reach(base).journeys_home(doors).cheapest(node, charge)?.edge
}

// The doors that a walker counts on to get home from a node. It only counts on unusable ones if
// it's cut off, which means that it can afford no usable way, but could afford one through those.
pub fn Chart.doors_for(self, base: Base, node: NodeId, charge: Int) -> Doors {
  claim result == @counted_on(base, node, charge)

  // A search asks this at every edge, so it's worth a short cut.
  proof compare_ways(self, base, node, charge)
  if not @atlas.has_had_unusable_way { return :usable }

  if @is_enough(base, node, charge) { return :usable }
  if @is_enough(base, node, charge, :known) { :known } else { :usable }
}

// The least charge with which a walker that counts on these doors may take an edge, or none if it
// mustn't take it at all.
fn Chart.charge_needed(self, base: Base, id: EdgeId, doors: Doors) -> Int? {
  edge = @atlas.edges[id]
  if not edge.may_be_taken(doors) { return none }

  // A walker that knows no way home has nothing to save its charge for, and can only look for one.
  from_here = @reserve(base, edge.from, doors)
  if from_here is none and @way_home(base.home, edge.from, doors) is none { return edge.cost() }
  if edge.end is :leads_to(node) {
    edge.cost() + try @reserve(base, node, doors)
  } else {
    // An untried exit may be a dead end, so the walker has to be able to come back through it.
    2 * edge.cost() + try from_here
  }
}

// Whether a walker may take an edge with this charge.
pub fn Chart.allows(self, base: Base, id: EdgeId, charge: Int) -> Bool {
  claim result == @can_afford(base, id, charge)
  claim if result { @keeps_way_home(base, id, charge) }

  proof affordable_is_safe(self, base, id, charge)
  doors = @doors_for(base, @atlas.edges[id].from, charge)
  needed = @charge_needed(base, id, doors) else return false
  needed <= charge
}

// The least that a walker from home can have spent since its last stop when it gets to a node. It's
// none or more than the range if it can't get there.
pub fn Chart.least_spent(self, base: Base, node: NodeId) -> Int? {
  if @chargers.is_empty() { return @ways_out(base.home).get(node)?.cost }
  @reach(base).outward.least_stretch(node)
}

// Whether a walker could leave home, try an exit and return, by usable ways and chargers.
pub fn Chart.is_in_range(self, base: Base, id: EdgeId) -> Bool {
  claim result == @can_try(base, id)

  edge = @atlas.edges[id]
  spent = @least_spent(base, edge.from) else return false
  @is_enough(base, edge.from, base.range - spent - 2 * edge.cost())
}

// The least range with which it could do so without recharging.
pub fn Chart.round_trip(self, home: NodeId, id: EdgeId) -> Int? {
  claim every range: Int {
    if @has_trip(home, range, id) {
      result is some(least) and (least <= range or not @chargers.is_empty())
    }
  } by {
    round_trip_is_least(self, home, range, id)
  }

  claim if result is some(least) and @chargers.is_empty() { @has_trip(home, least, id) } by {
    round_trip_is_least(self, home, result else never, id)
  }

  edge = @atlas.edges[id]
  outward = try @ways_out(home).get(edge.from)
  inward = try @way_home(home, edge.from)
  outward.cost + 2 * edge.cost() + inward.cost
}

pub spec fn Chart.has_base(self, base: Base) -> Bool { @has_home(base.home) and @has_reach(base) }

pub spec fn Chart.has_home(self, home: NodeId) -> Bool { @homes.has(home) }

pub spec fn Chart.has_reach(self, base: Base) -> Bool { @reaches.has(base) }

pub spec fn Chart.keeps_bases(self, before: Chart) -> Bool {
  every base: Base {
    if before.has_base(base) { @has_base(base) }
  }
}

// The chargers are those that there were, and this node too if it's reported to have one.
pub spec fn Chart.has_chargers_of(self, before: Chart, node: NodeId, has_charger: Bool) -> Bool {
  every other: NodeId {
    @chargers.has(other) == (before.chargers.has(other) or (has_charger and other == node))
  }
}

pub spec fn Chart.cost_home(self, home: NodeId, node: NodeId, doors: Doors) -> Int? {
  found = @homes.get(home) else return none
  found.ways_home(doors).way_at(node)?.cost
}

pub spec fn Chart.cost_from_home(self, home: NodeId, node: NodeId) -> Int? {
  found = @homes.get(home) else return none
  found.outward.way_at(node)?.cost
}

pub spec fn Chart.terms(self, base: Base, doors: Doors) -> Terms {
  Terms { doors, chargers: @chargers, range: base.range }
}

// These are none until there's a charger.
spec fn Chart.journeys_home(self, base: Base, doors: Doors) -> Journeys? {
  reach = try try @reaches.get(base)
  reach.journeys_home(doors)
}

// `route_is_found` and `way_is_real` show that this is true just if the map has a route that the
// walker can afford.
pub spec fn Chart.can_get_home(self, base: Base, node: NodeId, charge: Int, doors: Doors) -> Bool {
  if @chargers.is_empty() {
    return @cost_home(base.home, node, doors) is some(cost) and cost <= charge
  }

  @journeys_home(base, doors) is some(journeys)
    and any journey in journeys.at(node) { journey.stretch <= charge }
}

// It knows a way, though that may be too dear.
pub spec fn Chart.knows_way_home(self, base: Base, node: NodeId, doors: Doors) -> Bool {
  @cost_home(base.home, node, doors) is not none or @can_get_home(base, node, base.range, doors)
}

// The edge that the cheapest way home that a walker can afford begins with.
pub spec fn Chart.step_home(self, base: Base, node: NodeId, charge: Int, doors: Doors) -> EdgeId? {
  if @chargers.is_empty() {
    way = try (try @homes.get(base.home)).ways_home(doors).way_at(node)
    return if way.cost <= charge { way.edge } else { none }
  }

  (try @journeys_home(base, doors)).cheapest_at(node, charge)?.edge
}

// Whether the map has any usable routes by which a walker of this range could leave home, go
// through an exit and back, and get home, recharging on the way.
pub spec fn Chart.has_trip(self, home: NodeId, range: Int, id: EdgeId) -> Bool {
  @atlas.edges.get(id) is some(exit) and has_trip(@atlas.edges, @usable_terms(range), home, exit)
}

// There's a trip for this range and none for any less, or if it's none, there's no trip at all.
pub spec fn Chart.is_least_range(self, home: NodeId, id: EdgeId, needed: Int?) -> Bool {
  (if needed is some(least) { @has_trip(home, least, id) }) and every range: Int {
    if @has_trip(home, range, id) { needed is some(least) and least <= range }
  }
}

pub spec fn Chart.usable_terms(self, range: Int) -> Terms {
  Terms { doors: :usable, chargers: @chargers, range }
}

// What `has_trip` says, but by the ways that are kept. `tries_are_trips` shows that the two agree.
pub spec fn Chart.can_try(self, base: Base, id: EdgeId) -> Bool {
  edge = @atlas.edges.get(id) else return false
  left = base.range - edge.cost() - edge.cost()
  if @chargers.is_empty() { return @can_visit(base, edge.from, left) }
  @reaches.get(base) is some(some(reach)) and any journey in reach.outward.at(edge.from) {
    @can_get_home(base, edge.from, left - journey.stretch, :usable)
  }
}

pub spec fn Chart.counted_on(self, base: Base, node: NodeId, charge: Int) -> Doors {
  is_cut_off =
    @can_get_home(base, node, charge, :known) and not @can_get_home(base, node, charge, :usable)
  if is_cut_off { :known } else { :usable }
}

// Whether a walker that leaves home with this charge can go to a node and come back.
pub spec fn Chart.can_visit(self, base: Base, node: NodeId, charge: Int) -> Bool {
  @cost_from_home(base.home, node) is some(cost)
    and @can_get_home(base, node, charge - cost, :usable)
}

// Whether the map has a route from a node to a home that this charge is enough for. It only takes
// a suggestion from the ways, and checks each edge of it.
pub spec fn Chart.has_route_home(
  self,
  base: Base,
  node: NodeId,
  charge: Int,
  doors: Doors,
) -> Bool {
  route = @route_home(base, node, charge, doors)
  is_route(@atlas.edges, @terms(base, doors), route, node, base.home, charge)
}

pub spec fn Chart.route_home(
  self,
  base: Base,
  node: NodeId,
  charge: Int,
  doors: Doors,
) -> [EdgeId] {
  if @chargers.is_empty() {
    found = @homes.get(base.home) else return []
    return found.ways_home(doors).route(@atlas.edges, node)
  }

  journeys = @journeys_home(base, doors) else return []
  journey = journeys.cheapest_at(node, charge) else return []
  journeys.route(@atlas.edges, @chargers, journey)
}

// Whether a walker that takes an edge with this charge can then get home: onward from where it
// leads, or if that's unknown, back through it at the same cost.
pub spec fn Chart.is_safe(self, base: Base, id: EdgeId, charge: Int, doors: Doors) -> Bool {
  edge = @atlas.edges.get(id) else return false
  edge.is_open() and match edge.end {
    :leads_to(node) => @has_route_home(base, node, charge - edge.cost(), doors)
    :untried => @has_route_home(base, edge.from, charge - edge.cost() - edge.cost(), doors)
    :blocked(_) => false
  }
}

// If a walker knows a way home by the doors that it counts on, the edge leaves it enough for one.
pub spec fn Chart.keeps_way_home(self, base: Base, id: EdgeId, charge: Int) -> Bool {
  edge = @atlas.edges.get(id) else return false
  doors = @counted_on(base, edge.from, charge)
  not @knows_way_home(base, edge.from, doors) or @is_safe(base, id, charge, doors)
}

// The rule that `allows` follows.
pub spec fn Chart.can_afford(self, base: Base, id: EdgeId, charge: Int) -> Bool {
  edge = @atlas.edges.get(id) else return false
  doors = @counted_on(base, edge.from, charge)
  if not edge.is_open() { return false }
  if edge.is_set_aside and (doors is :usable or edge.end is :untried) { return false }
  if not @knows_way_home(base, edge.from, doors) { return edge.cost() <= charge }
  if edge.end is :leads_to(node) {
    return @can_get_home(base, node, charge - edge.cost(), doors)
  }

  @can_get_home(base, edge.from, charge - edge.cost() - edge.cost(), doors)
}
