// The cheapest ways to and from one home, which all of its walkers share.

import ./atlas { Atlas, Doors, Edge, EdgeId, News, NodeId }
import ./ways { Ways }

// `last_resort` has the ways home through unusable exits too. Until there's one of those, they'd
// be the same as `inward`, so they aren't kept.
pub data Home { inward: Ways, outward: Ways, last_resort: Ways? = none }

pub spec fn Home.is_for(self, node: NodeId) -> Bool {
  @inward.is_for(node, :to_home, :usable)
    and @outward.is_for(node, :from_home, :usable)
    and if @last_resort is some(ways) { ways.is_for(node, :to_home, :known) }
}

pub spec fn Home.is_sound(self, edges: [Edge]) -> Bool {
  @inward.is_sound(edges)
    and @outward.is_sound(edges)
    and if @last_resort is some(ways) { ways.is_sound(edges) }
}

pub spec fn Home.is_cheapest(self, edges: [Edge]) -> Bool {
  @inward.is_cheapest(edges)
    and @outward.is_cheapest(edges)
    and if @last_resort is some(ways) { ways.is_cheapest(edges) }
}

pub spec fn Home.is_cheapest_but_for(self, edges: [Edge], shortcuts: [EdgeId]) -> Bool {
  @inward.is_cheapest_but_for(edges, shortcuts)
    and @outward.is_cheapest_but_for(edges, shortcuts)
    and if @last_resort is some(ways) { ways.is_cheapest_but_for(edges, shortcuts) }
}

pub spec fn Home.has_all_ways(self, atlas: Atlas) -> Bool {
  @last_resort is not none or not atlas.has_had_unusable_way
}

pub fn Home.new(atlas: Atlas, node: NodeId) -> Home {
  var home = Home {
    inward: Ways.new(atlas, node, :to_home, :usable),
    outward: Ways.new(atlas, node, :from_home, :usable),
  }

  home.add_last_resort(atlas)
  home
}

pub fn Home.update(edit self, atlas: Atlas, news: News) {
  spec node = old @inward.home

  proved require @is_for(@inward.home)
  proved require news.has_setback
    or (@is_sound(atlas.edges) and @is_cheapest_but_for(atlas.edges, news.shortcuts))
  claim @is_for(node) and @is_sound(atlas.edges) and @is_cheapest(atlas.edges)
  claim @has_all_ways(atlas)

  @inward.update(atlas, news)
  @outward.update(atlas, news)
  if edit @last_resort is some(ways) { ways.update(atlas, news) }
  @add_last_resort(atlas)
}

fn Home.add_last_resort(edit self, atlas: Atlas) {
  if atlas.has_had_unusable_way and @last_resort is none {
    @last_resort = Ways.new(atlas, @inward.home, :to_home, :known)
  }
}

pub fn Home.ways_home(self, doors: Doors) -> read Ways {
  if doors is :known and @last_resort is some(ways) { return ways }
  @inward
}
