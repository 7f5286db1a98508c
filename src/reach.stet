// The journeys that the walkers of one home and one range go by, once there's a charger.

import ./atlas { Atlas, Doors, Edge, EdgeId, News, NodeId }
import ./journeys { Base, Journeys, journeys_gain_charger, journeys_survive }

// As with a home's ways, `last_resort` isn't kept until a known edge has been unusable.
pub data Reach { inward: Journeys, outward: Journeys, last_resort: Journeys? = none }

// It has the cheapest journeys for this base, on this atlas and with these chargers.
pub spec fn Reach.is_right(self, base: Base, atlas: Atlas, chargers: Set<NodeId>) -> Bool {
  opaque

  @is_for(base)
    and @is_sound(atlas.edges, chargers)
    and @is_cheapest_but_for(atlas.edges, chargers, [])
    and (@last_resort is not none or not atlas.has_had_unusable_way)
}

pub spec fn Reach.is_for(self, base: Base) -> Bool {
  @inward.is_for(base, :to_home, :usable)
    and @outward.is_for(base, :from_home, :usable)
    and if @last_resort is some(journeys) { journeys.is_for(base, :to_home, :known) }
}

pub spec fn Reach.is_sound(self, edges: [Edge], chargers: Set<NodeId>) -> Bool {
  @inward.is_sound(edges, chargers)
    and @outward.is_sound(edges, chargers)
    and if @last_resort is some(journeys) { journeys.is_sound(edges, chargers) }
}

pub spec fn Reach.is_cheapest_but_for(
  self,
  edges: [Edge],
  chargers: Set<NodeId>,
  shortcuts: [EdgeId],
) -> Bool {
  @inward.is_cheapest_but_for(edges, chargers, shortcuts)
    and @outward.is_cheapest_but_for(edges, chargers, shortcuts)
    and if @last_resort is some(journeys) {
      journeys.is_cheapest_but_for(edges, chargers, shortcuts)
    }
}

// It was right before the changes that the news describes.
pub spec fn Reach.can_catch_up(
  self,
  base: Base,
  edges: [Edge],
  chargers: Set<NodeId>,
  news: News,
) -> Bool {
  @is_for(base)
    and (news.has_setback
      or (@is_sound(edges, chargers) and @is_cheapest_but_for(edges, chargers, news.shortcuts)))
}

pub fn Reach.new(atlas: Atlas, chargers: Set<NodeId>, base: Base) -> Reach {
  claim result.is_right(base, atlas, chargers)

  var reach = Reach {
    inward: Journeys.new(atlas, chargers, base, :to_home, :usable),
    outward: Journeys.new(atlas, chargers, base, :from_home, :usable),
  }

  reach.add_last_resort(atlas, chargers)
  reach
}

pub fn Reach.update(edit self, atlas: Atlas, chargers: Set<NodeId>, news: News) {
  proved require @can_catch_up(@inward.base, atlas.edges, chargers, news)
  claim @is_right(old @inward.base, atlas, chargers)

  @inward.update(atlas, chargers, news)
  @outward.update(atlas, chargers, news)
  if edit @last_resort is some(journeys) { journeys.update(atlas, chargers, news) }
  @add_last_resort(atlas, chargers)
}

fn Reach.add_last_resort(edit self, atlas: Atlas, chargers: Set<NodeId>) {
  if atlas.has_had_unusable_way and @last_resort is none {
    @last_resort = Journeys.new(atlas, chargers, @inward.base, :to_home, :known)
  }
}

pub fn Reach.journeys_home(self, doors: Doors) -> read Journeys {
  if doors is :known and @last_resort is some(journeys) { return journeys }
  @inward
}

pub proof fn reach_survives(
  reach: Reach,
  base: Base,
  before: Atlas,
  after: Atlas,
  chargers: Set<NodeId>,
  news: News,
) {
  require reach.is_right(base, before, chargers), news.describes(before.edges, after.edges)
  claim reach.can_catch_up(base, after.edges, chargers, news)

  if news.has_setback { return }
  journeys_survive(reach.inward, before.edges, after.edges, chargers, news)
  journeys_survive(reach.outward, before.edges, after.edges, chargers, news)
  if reach.last_resort is some(journeys) {
    journeys_survive(journeys, before.edges, after.edges, chargers, news)
  }
}

pub proof fn reach_gains_charger(
  reach: Reach,
  base: Base,
  atlas: Atlas,
  before: Set<NodeId>,
  after: Set<NodeId>,
  node: NodeId,
  news: News,
) {
  require every other: NodeId { after.has(other) == (before.has(other) or other == node) }
  require every id, edge in atlas.edges {
    (edge.from != node and edge.beyond(:known) != node) or news.shortcuts.has(id)
  }

  require reach.is_right(base, atlas, before)
  claim reach.can_catch_up(base, atlas.edges, after, news)

  journeys_gain_charger(reach.inward, atlas.edges, before, after, node, news.shortcuts)
  journeys_gain_charger(reach.outward, atlas.edges, before, after, node, news.shortcuts)
  if reach.last_resort is some(journeys) {
    journeys_gain_charger(journeys, atlas.edges, before, after, node, news.shortcuts)
  }
}
