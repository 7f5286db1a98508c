// The journeys that the walkers of one home and one range go by, once there's a charger.

import ./atlas { Atlas, Doors, News, NodeId }
import ./journeys { Base, Journeys }

// As with a home's ways, `if_opened` isn't kept until something has been shut.
pub data Reach { inward: Journeys, outward: Journeys, if_opened: Journeys? = none }

pub fn Reach.new(atlas: Atlas, chargers: Set<NodeId>, base: Base) -> Reach {
  var reach = Reach {
    inward: Journeys.new(atlas, chargers, base, :to_home, :open),
    outward: Journeys.new(atlas, chargers, base, :from_home, :open),
  }

  reach.add_if_opened(atlas, chargers)
  reach
}

pub fn Reach.update(edit self, atlas: Atlas, chargers: Set<NodeId>, news: News) {
  @inward.update(atlas, chargers, news)
  @outward.update(atlas, chargers, news)
  if edit @if_opened is some(journeys) { journeys.update(atlas, chargers, news) }
  @add_if_opened(atlas, chargers)
}

fn Reach.add_if_opened(edit self, atlas: Atlas, chargers: Set<NodeId>) {
  if atlas.has_had_shut_way and @if_opened is none {
    @if_opened = Journeys.new(atlas, chargers, @inward.base, :to_home, :open_or_shut)
  }
}

pub fn Reach.journeys_home(self, doors: Doors) -> read Journeys {
  if doors is :open_or_shut and @if_opened is some(journeys) { return journeys }
  @inward
}
