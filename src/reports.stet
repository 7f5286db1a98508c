// What a report does to an atlas, in the terms that claims use.

part of atlas

// The node has each of these exits, at a cost that they list for it.
pub spec fn Atlas.lists(self, node: NodeId, exits: [Exit]) -> Bool {
  every exit in exits {
    @has_exit(node, exit.name) and @has_cost_from(exits, node, exit.name)
  }
}

// Each of the node's exits that isn't among these is left out.
pub spec fn Atlas.leaves_out_others(self, node: NodeId, exits: [Exit]) -> Bool {
  every edge in @edges {
    edge.from != node or edge.is_left_out or any exit in exits { exit.name == edge.name }
  }
}

pub spec fn has_distinct_names(exits: [Exit]) -> Bool {
  every i, exit in exits {
    every earlier in 0..i { exits[earlier].name != exit.name }
  }
}

pub spec fn Atlas.has_cost_from(self, exits: [Exit], node: NodeId, name: Str) -> Bool {
  node < @nodes.size
    and @nodes[node].exits.get(name) is some(id)
    and @edges[id].is_listed(node, exits)
}

// Every node keeps its name, and none but this one is new.
pub spec fn Atlas.adds_only(self, before: Atlas, node: NodeId) -> Bool {
  node <= before.nodes.size
    and @nodes.size == max(before.nodes.size, node + 1)
    and every id, was in before.nodes { @nodes[id].name == was.name }
}

pub spec fn Edge.is_listed(self, node: NodeId, exits: [Exit]) -> Bool {
  @from == node and any exit in exits { exit.name == @name and exit.cost == @listed }
}

// It's the same exit as it was, and is only new, repriced, left out or put back if the report
// lists it so.
pub spec fn Edge.listing_follows(self, was: Edge?, node: NodeId, exits: [Exit]) -> Bool {
  before = was else return @is_listed(node, exits) and not @is_left_out
  is_named = any exit in exits { exit.name == @name }
  @from == before.from
    and @name == before.name
    and (@listed == before.listed or @is_listed(node, exits))
    and (@is_left_out == before.is_left_out or (@from == node and @is_left_out != is_named))
}

// No list of exits changes where one leads, or whether it's blocked or tried.
pub spec fn Edge.end_follows(self, was: Edge?) -> Bool { @end == (was?.end else :untried) }

pub spec fn Edge.learning_follows(self, was: Edge?) -> Bool {
  @learned == (was?.learned else 0) and @is_measured == (was?.is_measured else false)
}

// It's only held to a cost that this report lists or spent, and only set aside if that leaves it
// out.
pub spec fn Edge.dispute_follows(
  self,
  was: Edge?,
  node: NodeId,
  exits: [Exit],
  spent: Int?,
) -> Bool {
  is_listed_so = Edge { ..self, listed: @floor }.is_listed(node, exits)
  is_omitted = @from == node and every exit in exits { exit.name != @name }
  (@floor == (was?.floor else 0) or is_listed_so or spent == @floor)
    and (@is_set_aside == (was?.is_set_aside else false) or is_omitted)
}

// Nothing has changed that a report of this node doesn't account for.
pub spec fn Atlas.follows_report(self, before: Atlas, node: NodeId, exits: [Exit]) -> Bool {
  @adds_only(before, node) and before.edges.size <= @edges.size and every id, edge in @edges {
    was = before.edges.get(id)
    edge.listing_follows(was, node, exits)
      and edge.end_follows(was)
      and edge.learning_follows(was)
      and edge.dispute_follows(was, node, exits, none)
  }
}

// The same, but the edge that was taken now leads to the node, and the way back leads back. If the
// move overran, a way back that hasn't been measured costs as much, unless it's listed higher.
pub spec fn Atlas.follows_move(
  self,
  before: Atlas,
  taken: EdgeId,
  node: NodeId,
  exits: [Exit],
  back: Str?,
  spent: Int?,
) -> Bool {
  out = @edges.get(taken) else return false
  @adds_only(before, node) and before.edges.size <= @edges.size and every id, edge in @edges {
    was = before.edges.get(id)
    is_back = edge.from == node and back == edge.name
    was_measured = was?.is_measured else false
    has_right_cost = if id == taken and spent is some(cost) {
      edge.is_measured and edge.learned == if cost > edge.listed { cost } else { 0 }
    } else if is_back and not was_measured and spent is some(cost) and cost > out.listed {
      not edge.is_measured and edge.learned == if edge.listed > cost { 0 } else { cost }
    } else {
      edge.learning_follows(was)
    }

    has_right_end = if is_back {
      is_shut = id != taken and was is some(known) and known.end is :blocked(_)
      edge.end == if is_shut { :blocked(out.from) } else { :leads_to(out.from) }
    } else if id == taken {
      edge.end == :leads_to(node)
    } else {
      edge.end_follows(was)
    }

    blamed = if id == taken or is_back { spent } else { none }
    edge.listing_follows(was, node, exits)
      and has_right_end
      and has_right_cost
      and edge.dispute_follows(was, node, exits, blamed)
  }
}

// This edge has been replaced, and the other edges and the nodes' names and exits are as they were.
pub spec fn Atlas.changes_only(self, before: Atlas, id: EdgeId, edge: Edge) -> Bool {
  id < before.edges.size
    and @edges == before.edges.with_item_at(id, edge)
    and @nodes.size == before.nodes.size
    and every at, node in @nodes {
      node.name == before.nodes[at].name and identical(node.exits, before.nodes[at].exits)
    }
}

// The edge is blocked, which may have set it aside, and the rest of the map is as it was.
pub spec fn Atlas.blocks_only(self, before: Atlas, id: EdgeId) -> Bool {
  was = before.edges.get(id) else return false
  now = @edges.get(id) else return false
  @changes_only(before, id, Edge { ..was.as_blocked(), is_set_aside: now.is_set_aside })
    and @keeps_score(before, id)
}

spec fn Edge.as_blocked(self) -> Edge {
  if @end is :blocked(_) { return self }
  Edge { ..self, end: if @end is :leads_to(node) { :blocked(node) } else { :blocked(none) } }
}

pub spec fn Edge.retried(self) -> Edge {
  end: End = match @end {
    :blocked(some(node)) => :leads_to(node)
    :blocked(none) => :untried
    else => @end
  }

  Edge { ..self, learned: 0, is_measured: false, end, floor: 0, is_set_aside: false }
}

// Each edge that got worse has used up a strike or is held to it, and nothing else has stuck or
// come unstuck. So until the counts start again, an edge can only get worse and recover so many
// times.
pub spec fn Atlas.keeps_score(self, before: Atlas, attempted: EdgeId?) -> Bool {
  is_progress = attempted is some(id) and before.edges.get(id)?.end == :untried
  before.edges.size <= @edges.size and every id, was in before.edges {
    earlier = if is_progress { 0 } else { before.strikes.count(id) }
    @edges[id].keeps_score(was, earlier, @strikes.count(id))
  }
}

spec fn Edge.keeps_score(self, was: Edge, earlier: Int, strikes: Int) -> Bool {
  is_forgiven = strikes > earlier
  earlier <= strikes
    and (@cost() <= was.cost() or is_forgiven or @floor == @cost())
    and (@is_open() or not was.is_open() or is_forgiven or @is_set_aside)
    and (@floor == was.floor or (strikes == 10 and @floor > was.floor))
    and (@is_set_aside == was.is_set_aside or (strikes == 10 and @is_set_aside))
}

// Unless there's a setback, no known edge is worse, and each that's new or better is a shortcut.
pub spec fn News.describes(self, before: [Edge], after: [Edge]) -> Bool {
  @has_setback or (@covers(before, after, :usable) and @covers(before, after, :known))
}

spec fn News.covers(self, before: [Edge], after: [Edge], doors: Doors) -> Bool {
  has_only_improved(before, after, doors) and every id, edge in after {
    if edge.beyond(doors) is some(node) and not @shortcuts.has(id) {
      id < before.size and before[id].beyond(doors) == node and before[id].cost() == edge.cost()
    }
  }
}

pub spec fn News.adds_to(self, earlier: News) -> Bool {
  @has_setback or (not earlier.has_setback and every id in earlier.shortcuts { @shortcuts.has(id) })
}

// No edge has become one that counts as tried.
spec fn has_tried_nothing(before: [Edge], after: [Edge]) -> Bool {
  every id, edge in after {
    if edge.end.is_tried() { id < before.size and before[id].end.is_tried() }
  }
}

pub spec fn Atlas.node_named(self, name: Str) -> NodeId? { @ids.get(name) }

pub spec fn Atlas.has_exit(self, node: NodeId, name: Str) -> Bool {
  node < @nodes.size and @nodes[node].exits.get(name) is some(id) and not @edges[id].is_left_out
}
