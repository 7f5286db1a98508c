// All that a chart works out from its atlas and its chargers. To keep something more, add it to
// Caches and to `catch_up`, which every change calls.

part of chart

// The chart has the claim that these are right, since they aren't while they're catching up.
type Caches {
  homes: Map<NodeId, Home> = Map(),
  // Until there's a charger, a walker's range makes no difference to its ways, so these are none.
  reaches: Map<Base, Reach?> = Map(),
  journal: Journal = Journal.new(),
  revision: Int = 0,
}

spec fn Caches.has_right_homes(self, atlas: Atlas) -> Bool {
  every node, home in @homes {
    home.is_for(node)
      and home.is_sound(atlas.edges)
      and home.is_cheapest(atlas.edges)
      and home.has_all_ways(atlas)
  }
}

spec fn Caches.has_right_reaches(self, atlas: Atlas, chargers: Set<NodeId>) -> Bool {
  every base, kept in @reaches {
    if kept is some(reach) {
      not chargers.is_empty() and reach.is_right(base, atlas, chargers)
    } else {
      chargers.is_empty()
    }
  }
}

fn Caches.catch_up(edit self, atlas: Atlas, chargers: Set<NodeId>, news: News) {
  proved require if news.is_just_a_charger {
    @has_right_homes(atlas)
  } else {
    homes_can_catch_up(@homes, atlas, news)
  }

  proved require reaches_can_catch_up(@reaches, atlas, chargers, news)
  claim @has_right_homes(atlas) and @has_right_reaches(atlas, chargers)
  claim every node: NodeId { @homes.has(node) == (old @homes).has(node) }
  claim every base: Base { @reaches.has(base) == (old @reaches).has(base) }

  // A home's ways take no account of chargers.
  if not news.is_just_a_charger {
    for _, edit home in @homes { home.update(atlas, news) }
  }

  if not chargers.is_empty() {
    for base, edit kept in @reaches { update_reach(edit kept, base, atlas, chargers, news) }
  }

  @journal.record(atlas, news)
  if news.changes_routes() { @revision += 1 }
}

fn update_reach(edit kept: Reach?, base: Base, atlas: Atlas, chargers: Set<NodeId>, news: News) {
  proved require if kept is some(reach) { reach.can_catch_up(base, atlas.edges, chargers, news) }
  claim kept is some(reach) and reach.is_right(base, atlas, chargers)

  if edit kept is some(reach) {
    reach.update(atlas, chargers, news)
  } else {
    kept = Reach.new(atlas, chargers, base)
  }
}

// They were right before the changes that the news describes.
spec fn homes_can_catch_up(homes: Map<NodeId, Home>, atlas: Atlas, news: News) -> Bool {
  every node, home in homes {
    home.is_for(node)
      and (news.has_setback
        or (home.is_sound(atlas.edges) and home.is_cheapest_but_for(atlas.edges, news.shortcuts)))
  }
}

spec fn reaches_can_catch_up(
  reaches: Map<Base, Reach?>,
  atlas: Atlas,
  chargers: Set<NodeId>,
  news: News,
) -> Bool {
  every base, kept in reaches {
    if kept is some(reach) {
      not chargers.is_empty() and reach.can_catch_up(base, atlas.edges, chargers, news)
    }
  }
}
