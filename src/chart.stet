// An atlas together with the ways to and from each walker's home. Every change goes through here,
// so the ways are never out of date.

import ./atlas { Atlas, Cost, EdgeId, End, Exit, News, NodeId }
import ./ways { Way, Ways }

type Home { inward: Ways, outward: Ways }

pub type Chart { pub readonly atlas: Atlas, homes: Map<NodeId, Home> }

pub fn Chart.new() -> Chart { Chart { atlas: Atlas.new(), homes: Map() } }

// Records a node where a walker starts.
pub fn Chart.add_home(edit self, name: Str, exits: [Exit]) -> NodeId {
  var news = News {}
  home = @atlas.record(name, exits, edit news)
  update_homes(edit @homes, @atlas, news)
  if not @homes.has(home) {
    @homes[home] = Home {
      inward: Ways.new(@atlas, home, :to_home),
      outward: Ways.new(@atlas, home, :from_home),
    }
  }

  home
}

pub fn Chart.remove_home(edit self, home: NodeId) { _ = @homes.swap_remove(home) }

// Records that an edge led to a node. `back` names the one of its exits that leads back, and
// `spent` is what the move really cost, if that was measured.
pub fn Chart.record_move(
  edit self,
  id: EdgeId,
  name: Str,
  exits: [Exit],
  back: Str?,
  spent: Cost? = none,
) -> NodeId {
  var news = News {}
  node = @atlas.record(name, exits, edit news)
  if spent is some(cost) { @atlas.set_measured(id, cost, edit news) }
  @atlas.set_end(id, :leads_to(node), edit news)
  if back is some(exit) {
    reverse = @atlas.nodes[node].exits.get(exit) else panic("the way back is one of the exits")

    // A door that someone couldn't open from this side stays shut, though it opens from the other.
    if @atlas.edges[reverse].end is not :blocked {
      @atlas.set_end(reverse, :leads_to(@atlas.edges[id].from), edit news)
    }
  }

  update_homes(edit @homes, @atlas, news)
  node
}

// Records that a walker couldn't get through an edge.
pub fn Chart.block(edit self, id: EdgeId) { @set_end(id, :blocked) }

pub fn Chart.unblock(edit self, id: EdgeId) {
  if @atlas.edges[id].end is :blocked { @set_end(id, :untried) }
}

fn Chart.set_end(edit self, id: EdgeId, end: End) {
  var news = News {}
  @atlas.set_end(id, end, edit news)
  update_homes(edit @homes, @atlas, news)
}

fn update_homes(edit homes: Map<NodeId, Home>, atlas: Atlas, news: News) {
  for _, edit home in homes {
    home.inward.update(atlas, news)
    home.outward.update(atlas, news)
  }
}

pub fn Chart.way_home(self, home: NodeId, node: NodeId) -> Way? { @homes[home].inward.get(node) }

pub fn Chart.way_out(self, home: NodeId, node: NodeId) -> Way? { @homes[home].outward.get(node) }

// The least charge with which a walker may take an edge, or none if it mustn't take it at all.
pub fn Chart.charge_needed(self, home: NodeId, id: EdgeId) -> Int? {
  edge = @atlas.edges[id]
  if edge.end is :blocked | :gone { return none }

  // A walker that knows no way home has nothing to save its charge for, and can only look for one.
  way = @way_home(home, edge.from) else return edge.cost()
  if edge.end is :leads_to(node) {
    edge.cost() + (try @way_home(home, node)).cost
  } else {
    // An untried exit may be a dead end, so the walker has to be able to come back through it.
    2 * edge.cost() + way.cost
  }
}

// The least range with which a walker could leave home, try an exit and return, by known routes.
pub fn Chart.range_needed(self, home: NodeId, id: EdgeId) -> Int? {
  edge = @atlas.edges[id]
  outward = try @way_out(home, edge.from)
  inward = try @way_home(home, edge.from)
  outward.cost + 2 * edge.cost() + inward.cost
}
