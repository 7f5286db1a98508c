// An atlas together with the ways to and from each walker's home. Every change goes through here,
// so the ways are never out of date.

part chart_caches, chart_questions, chart_rules, chart_lemmas

import ./atlas { Atlas, Cost, Doors, Edge, EdgeId, Exit, News, NodeId, has_distinct_names }
import ./home { Home }
import ./journal { Journal }
import ./journeys {
  Base, Journeys, journey_is_found, journey_is_link, journey_is_real, link_has_journey,
}
import ./reach { Reach, reach_gains_charger, reach_survives }
import ./routes { Terms, is_every_way_usable, is_route, route_allows_more, route_cost, same_route }
import ./trips { Trip, has_trip, join_links, split_trip, way_back, way_there }
import ./ways { Way, Ways, finds_route, leads_home, link_has_way, way_is_link }

pub type Chart {
  pub readonly atlas: Atlas = Atlas.new(),
  pub readonly chargers: Set<NodeId> = Set(),
  caches: Caches = Caches {},
}
  claim @caches.has_right_homes(@atlas) and @caches.has_right_reaches(@atlas, @chargers)

pub fn Chart.new() -> Chart { Chart {} }

// Goes up with each change that could break a way to a stop, or give a cheaper one.
pub fn Chart.revision(self) -> Int { @caches.revision }

pub fn Chart.journal(self) -> read Journal { @caches.journal }

// Records a node with all of its exits.
pub fn Chart.record(edit self, name: Str, exits: [Exit]) -> ignorable NodeId {
  proved require has_distinct_names(exits)
  claim @atlas.nodes[result].name == name and @atlas.lists(result, exits)
  claim @atlas.leaves_out_others(result, exits)
  claim @atlas.follows_report(old @atlas, result, exits) and @atlas.keeps_score(old @atlas, none)
  claim @keeps_bases(old self)

  var news = News {}
  node = @atlas.record(name, exits, edit news)
  proof reaches_survive(old self, @atlas, news)
  @caches.catch_up(@atlas, @chargers, news)
  node
}

// Records a node where a walker of this range starts.
pub fn Chart.add_home(edit self, name: Str, exits: [Exit], range: Cost) -> NodeId {
  proved require has_distinct_names(exits)
  claim @atlas.nodes[result].name == name and @atlas.lists(result, exits)
  claim @atlas.leaves_out_others(result, exits)
  claim @atlas.follows_report(old @atlas, result, exits) and @atlas.keeps_score(old @atlas, none)
  claim @has_base(Base { home: result, range }) and @keeps_bases(old self)

  home = @record(name, exits)
  if not @caches.homes.has(home) { @caches.homes[home] = Home.new(@atlas, home) }
  @add_base(Base { home, range })
  home
}

// Keeps the ways for another range, from a home that's been added.
pub fn Chart.add_base(edit self, base: Base) {
  proved require @has_home(base.home)
  claim @has_base(base) and @keeps_bases(old self)

  if not @caches.reaches.has(base) {
    @caches.reaches[base] = if @chargers.is_empty() {
      none
    } else {
      Reach.new(@atlas, @chargers, base)
    }
  }
}

pub fn Chart.remove_base(edit self, base: Base) {
  claim every other: Base {
    if other != base and (old self).has_base(other) { @has_base(other) }
  }

  _ = @caches.reaches.swap_remove(base)
  if not @caches.reaches.any((other, _) => other.home == base.home) {
    _ = @caches.homes.swap_remove(base.home)
  }
}

// Records that a node has a charger. Nothing ever takes that back.
pub fn Chart.add_charger(edit self, node: NodeId) {
  claim @has_chargers_of(old self, node, true) and identical(@atlas, old @atlas)
  claim @keeps_bases(old self)

  if not @chargers.add(node) { return }

  // Any way that comes to the node may now go farther.
  shortcuts = @atlas.nodes[node].exits.values() + @atlas.nodes[node].entrances
  news = News { shortcuts, is_just_a_charger: true }
  proof reaches_gain_charger(old self, @chargers, node, news)
  @caches.catch_up(@atlas, @chargers, news)
}

// Records that an edge led to a node. `back` names the one of its exits that leads back, and
// `spent` is what the move really cost, if that was measured.
pub fn Chart.record_move(
  edit self,
  id: EdgeId,
  name: Str,
  exits: [Exit],
  back: Str?,
  spent: Cost? = none,
) -> NodeId {
  proved require back is none or any exit in exits { back == exit.name }
  proved require has_distinct_names(exits)
  claim @atlas.nodes[result].name == name and @atlas.lists(result, exits)
  claim @atlas.leaves_out_others(result, exits)
  claim @atlas.follows_move(old @atlas, id, result, exits, back, spent)
  claim @atlas.keeps_score(old @atlas, id)
  claim @keeps_bases(old self)

  // The only exits that this marks as tried are the one that was taken and the way back.
  claim every other, edge in @atlas.edges {
    not edge.end.is_tried()
      or other == id
      or (edge.from == result and back == edge.name)
      or (other < (old @atlas.edges).size and (old @atlas.edges)[other].end.is_tried())
  }

  var news = News {}
  node = @atlas.record_move(id, name, exits, back, spent, edit news)
  proof reaches_survive(old self, @atlas, news)
  @caches.catch_up(@atlas, @chargers, news)
  node
}

// Records that walkers can't get through an edge.
pub fn Chart.block(edit self, id: EdgeId) {
  claim @atlas.blocks_only(old @atlas, id)
  claim @keeps_bases(old self)

  var news = News {}
  @atlas.block(id, edit news)
  proof reaches_survive(old self, @atlas, news)
  @caches.catch_up(@atlas, @chargers, news)
}

// Forgets that an edge was blocked or disputed, or cost more than was listed.
pub fn Chart.retry(edit self, id: EdgeId) {
  claim @atlas.changes_only(old @atlas, id, (old @atlas.edges)[id].retried())
  claim @keeps_bases(old self)

  var news = News {}
  @atlas.retry(id, edit news)
  proof reaches_survive(old self, @atlas, news)
  @caches.catch_up(@atlas, @chargers, news)
}
