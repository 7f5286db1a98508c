// An atlas together with the ways to and from each walker's home. Every change goes through here,
// so the ways are never out of date.

part chart_questions, chart_rules, chart_lemmas

import ./atlas {
  Atlas, Cost, Doors, Edge, EdgeId, Exit, News, NodeId, Terms, has_distinct_names,
  is_every_way_usable, is_route, route_allows_more, route_cost, same_route,
}
import ./home { Home }
import ./journal { Journal }
import ./journeys {
  Base, Journeys, journey_is_found, journey_is_link, journey_is_real, link_has_journey,
}
import ./reach { Reach, reach_gains_charger, reach_survives }
import ./trips { Trip, has_trip, join_links, split_trip, way_back, way_there }
import ./ways { Way, Ways, finds_route, leads_home, link_has_way, way_is_link }

pub type Chart {
  pub readonly atlas: Atlas,
  pub readonly chargers: Set<NodeId> = Set(),
  // Goes up with each change that could break a way to a stop, or give a cheaper one.
  pub readonly revision: Int = 0,
  pub readonly journal: Journal = Journal.new(),
  homes: Map<NodeId, Home>,
  // Until there's a charger, a walker's range makes no difference to its ways, so these are none.
  reaches: Map<Base, Reach?> = Map(),
}
  claim every node, home in @homes { home.is_for(node) and home.is_sound(@atlas.edges) }
  claim every _, home in @homes { home.is_cheapest(@atlas.edges) and home.has_all_ways(@atlas) }
  claim are_right(@reaches, @atlas, @chargers)

spec fn are_right(reaches: Map<Base, Reach?>, atlas: Atlas, chargers: Set<NodeId>) -> Bool {
  every base, kept in reaches {
    if kept is some(reach) {
      not chargers.is_empty() and reach.is_right(base, atlas, chargers)
    } else {
      chargers.is_empty()
    }
  }
}

pub fn Chart.new() -> Chart { Chart { atlas: Atlas.new(), homes: Map() } }

// Records a node with all of its exits.
pub fn Chart.record(edit self, name: Str, exits: [Exit]) -> ignorable NodeId {
  proved require has_distinct_names(exits)
  claim @atlas.nodes[result].name == name and @atlas.lists(result, exits)
  claim @atlas.leaves_out_others(result, exits)
  claim @atlas.follows_report(old @atlas, result, exits) and @atlas.keeps_score(old @atlas, none)
  claim @keeps_bases(old self)

  var news = News {}
  node = @atlas.record(name, exits, edit news)
  update_homes(edit @homes, @atlas, news)
  proof reaches_survive(old self, @atlas, news)
  update_reaches(edit @reaches, @atlas, @chargers, news)
  @journal.record(@atlas, news)
  if news.changes_routes() { @revision += 1 }
  node
}

// Records a node where a walker of this range starts.
pub fn Chart.add_home(edit self, name: Str, exits: [Exit], range: Cost) -> NodeId {
  proved require has_distinct_names(exits)
  claim @atlas.nodes[result].name == name and @atlas.lists(result, exits)
  claim @atlas.leaves_out_others(result, exits)
  claim @atlas.follows_report(old @atlas, result, exits) and @atlas.keeps_score(old @atlas, none)
  claim @has_base(Base { home: result, range }) and @keeps_bases(old self)

  home = @record(name, exits)
  if not @homes.has(home) { @homes[home] = Home.new(@atlas, home) }
  @add_base(Base { home, range })
  home
}

// Keeps the ways for another range, from a home that's been added.
pub fn Chart.add_base(edit self, base: Base) {
  proved require @has_home(base.home)
  claim @has_base(base) and @keeps_bases(old self)

  if not @reaches.has(base) {
    @reaches[base] = if @chargers.is_empty() { none } else { Reach.new(@atlas, @chargers, base) }
  }
}

pub fn Chart.remove_base(edit self, base: Base) {
  claim every other: Base {
    if other != base and (old self).has_base(other) { @has_base(other) }
  }

  _ = @reaches.swap_remove(base)
  if not @reaches.any((other, _) => other.home == base.home) { _ = @homes.swap_remove(base.home) }
}

// Records that a node has a charger. Nothing ever takes that back.
pub fn Chart.add_charger(edit self, node: NodeId) {
  claim @has_chargers_of(old self, node, true) and identical(@atlas, old @atlas)
  claim @keeps_bases(old self)

  if not @chargers.add(node) { return }

  // Any way that comes to the node may now go farther.
  news = News { shortcuts: @atlas.nodes[node].exits.values() + @atlas.nodes[node].entrances }
  proof reaches_gain_charger(old self, @chargers, node, news)
  update_reaches(edit @reaches, @atlas, @chargers, news)
  @journal.record(@atlas, news)
  @revision += 1
}

// Records that an edge led to a node. `back` names the one of its exits that leads back, and
// `spent` is what the move really cost, if that was measured.
pub fn Chart.record_move(
  edit self,
  id: EdgeId,
  name: Str,
  exits: [Exit],
  back: Str?,
  spent: Cost? = none,
) -> NodeId {
  proved require back is none or any exit in exits { back == exit.name }
  proved require has_distinct_names(exits)
  claim @atlas.nodes[result].name == name and @atlas.lists(result, exits)
  claim @atlas.leaves_out_others(result, exits)
  claim @atlas.follows_move(old @atlas, id, result, exits, back, spent)
  claim @atlas.keeps_score(old @atlas, id)
  claim @keeps_bases(old self)

  // The only exits that this marks as tried are the one that was taken and the way back.
  claim every other, edge in @atlas.edges {
    not edge.end.is_tried()
      or other == id
      or (edge.from == result and back == edge.name)
      or (other < (old @atlas.edges).size and (old @atlas.edges)[other].end.is_tried())
  }

  var news = News {}
  node = @atlas.record_move(id, name, exits, back, spent, edit news)
  update_homes(edit @homes, @atlas, news)
  proof reaches_survive(old self, @atlas, news)
  update_reaches(edit @reaches, @atlas, @chargers, news)
  @journal.record(@atlas, news)
  if news.changes_routes() { @revision += 1 }
  node
}

// Records that walkers can't get through an edge.
pub fn Chart.block(edit self, id: EdgeId) {
  claim @atlas.blocks_only(old @atlas, id)
  claim @keeps_bases(old self)

  var news = News {}
  @atlas.block(id, edit news)
  update_homes(edit @homes, @atlas, news)
  proof reaches_survive(old self, @atlas, news)
  update_reaches(edit @reaches, @atlas, @chargers, news)
  @journal.record(@atlas, news)
  if news.changes_routes() { @revision += 1 }
}

// Forgets that an edge was blocked or disputed, or cost more than was listed.
pub fn Chart.retry(edit self, id: EdgeId) {
  claim @atlas.changes_only(old @atlas, id, (old @atlas.edges)[id].retried())
  claim @keeps_bases(old self)

  var news = News {}
  @atlas.retry(id, edit news)
  update_homes(edit @homes, @atlas, news)
  proof reaches_survive(old self, @atlas, news)
  update_reaches(edit @reaches, @atlas, @chargers, news)
  @journal.record(@atlas, news)
  if news.changes_routes() { @revision += 1 }
}

fn update_homes(edit homes: Map<NodeId, Home>, atlas: Atlas, news: News) {
  proved require every node, home in homes {
    home.is_for(node) and (news.has_setback or home.is_sound(atlas.edges))
  }

  proved require news.has_setback
    or every _, home in homes { home.is_cheapest_but_for(atlas.edges, news.shortcuts) }

  claim every node, home in homes { home.is_for(node) and home.is_sound(atlas.edges) }
  claim every _, home in homes { home.is_cheapest(atlas.edges) and home.has_all_ways(atlas) }
  claim every node: NodeId { homes.has(node) == (old homes).has(node) }

  for _, edit home in homes { home.update(atlas, news) }
}

fn update_reaches(
  edit reaches: Map<Base, Reach?>,
  atlas: Atlas,
  chargers: Set<NodeId>,
  news: News,
) {
  proved require can_catch_up(reaches, atlas, chargers, news)
  claim are_right(reaches, atlas, chargers)
  claim every base: Base { reaches.has(base) == (old reaches).has(base) }

  if chargers.is_empty() { return }
  for base, edit kept in reaches { update_reach(edit kept, base, atlas, chargers, news) }
}

fn update_reach(edit kept: Reach?, base: Base, atlas: Atlas, chargers: Set<NodeId>, news: News) {
  proved require if kept is some(reach) { reach.can_catch_up(base, atlas.edges, chargers, news) }
  claim kept is some(reach) and reach.is_right(base, atlas, chargers)

  if edit kept is some(reach) {
    reach.update(atlas, chargers, news)
  } else {
    kept = Reach.new(atlas, chargers, base)
  }
}

spec fn can_catch_up(
  reaches: Map<Base, Reach?>,
  atlas: Atlas,
  chargers: Set<NodeId>,
  news: News,
) -> Bool {
  every base, kept in reaches {
    if kept is some(reach) {
      not chargers.is_empty() and reach.can_catch_up(base, atlas.edges, chargers, news)
    }
  }
}
