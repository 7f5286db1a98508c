// The graph as far as the walkers have reported it. Where two reports differ, the later one wins,
// unless they keep disagreeing.
//
// These words have one meaning each, in all of the package:
// - An edge is *shut* if it's blocked or left out, and otherwise *open*. That's what the reports
//   say of it, and nobody is ever sent through one that's shut.
// - An edge is *usable* if it's open and isn't set aside. That's what plans may count on, so it's
//   the test for choosing an exit or a route. A route is usable if each of its edges is.
// - An edge is *known* if it's known to lead somewhere, whether or not it's open or usable.

part reports

import ./routes { has_only_improved, is_every_way_usable }
import ./strikes { Strikes }

// What a move costs or a walker can spend, in any unit. The limit keeps a route's total exact.
pub type Cost = Int where 0 <= it <= 0xffff_ffff

// An exit as a walker sees it. Its name only has to be unique at its own node.
pub data Exit { name: Text, cost: Cost }

// Positions in Atlas.nodes and Atlas.edges, which only grow.
pub type NodeId = Size
pub type EdgeId = Size

// A blocked exit keeps where it leads, if that's known, for when it's retried.
pub type End = untried | leads_to(NodeId) | blocked(NodeId?)

pub fn End.is_tried(self) -> Bool { self is :leads_to(_) | :blocked(_) }

// Where the exit is known to lead, even if it's blocked.
fn End.node(self) -> NodeId? {
  match self {
    :leads_to(node) => node
    :blocked(beyond) => beyond
    :untried => none
  }
}

pub fn End.as_blocked(self) -> End {
  claim result is :blocked(_)

  // Blocking an exit and unblocking it loses nothing.
  claim result.unblocked() == @unblocked()

  match self {
    :leads_to(node) => :blocked(node)
    :blocked(_) => self
    :untried => :blocked(none)
  }
}

pub fn End.unblocked(self) -> End {
  claim result is not :blocked(_) and (self is :blocked(_) or result == self)

  :blocked(beyond) = self else return self
  if beyond is some(node) { :leads_to(node) } else { :untried }
}

// All that's known of one exit. A two-way passage is two edges. Searches mostly wait for these to
// load, so two of the costs are u32s, which keeps one to 64 bytes.
pub data Edge {
  from: NodeId,
  name: Text,
  listed: Cost,
  // What a move spent that overran its listed cost, or else 0. That's its own last measured move if
  // it `is_measured`, and otherwise the last overrun that named it as the way back.
  learned: u32 = 0,
  is_measured: Bool = false,
  end: End,
  // The latest list of its node's exits doesn't have it. A sensor may just have overlooked it, so
  // the rest is kept, but nobody may take it.
  is_left_out: Bool = false,
  // The cost that it rose to in its last strike that stuck, or else 0.
  floor: u32 = 0,
  // It was shut in a strike that stuck. Even while it's open, it's only taken as a last way home.
  is_set_aside: Bool = false,
}

// Whether a strike against it has stuck, so that later reports may be overridden.
pub fn Edge.is_disputed(self) -> Bool { @floor > 0 or @is_set_aside }

pub fn Edge.is_open(self) -> Bool { not @is_left_out and @end is not :blocked(_) }

pub fn Edge.is_usable(self) -> Bool { @is_open() and not @is_set_aside }

// Whether it's an untried exit that a walker may be given.
pub fn Edge.is_on_offer(self) -> Bool { @end is :untried and @is_usable() }

// Which edges a route may go through: just the known ones that are usable, or every known one. The
// second is the last resort of a walker that has no other way home.
pub type Doors = usable | known

// A walker that counts on every known door may go through one that's set aside, while that's open.
pub fn Edge.may_be_taken(self, doors: Doors) -> Bool {
  @is_usable() or (@is_open() and @beyond(doors) is not none)
}

// The node that a route through these doors can reach by it.
pub fn Edge.beyond(self, doors: Doors) -> NodeId? {
  // No usable route goes through an exit that's shut or set aside, and no other kind forgets one.
  claim match @end {
    :leads_to(node) if doors is :known or not (@is_left_out or @is_set_aside) => result == node
    :blocked(node) if doors is :known => result == node
    else => result is none
  }

  if doors is :known or @is_usable() { @end.node() } else { none }
}

// Whether it's known but not usable, so that the two kinds of Doors differ on it.
pub fn Edge.is_unusable_way(self) -> Bool { @end.node() is not none and not @is_usable() }

// Plans go by the worse of what was listed and what was learned. Otherwise a walker could set out
// for the same exit, fall short and turn back, forever.
pub fn Edge.cost(self) -> Cost { max(max(@listed, @learned), @floor) }

pub data Node { name: Text, exits: Map<Text, EdgeId> = Map(), entrances: List<EdgeId> = [] }

// What some changes to an atlas mean for the routes across it.
pub data News {
  // The edges that may give a cheaper route than before.
  shortcuts: List<EdgeId> = [],
  // Whether a route that was good may now be broken, or cost more.
  has_setback: Bool = false,
  // The untried exits that can be taken again. They make no difference to any route.
  back_on_offer: List<EdgeId> = [],
  // No edge has changed, and the shortcuts are those at a node that has gained a charger.
  is_just_a_charger: Bool = false,
}

pub fn News.changes_routes(self) -> Bool {
  @has_setback or @is_just_a_charger or not @shortcuts.is_empty()
}

pub type Atlas {
  pub readonly nodes: List<Node> = [],
  pub readonly edges: List<Edge> = [],
  pub readonly untried: Set<EdgeId> = Set(),
  // Whether a known edge has ever been unusable. Until one has, Doors make no difference.
  pub readonly has_had_unusable_way: Bool = false,
  ids: Map<Text, NodeId> = Map(),
  strikes: Strikes = Strikes.new(),
}
  claim every node_id, node in @nodes {
    every name, id in node.exits {
      id < @edges.size and @edges[id].from == node_id and @edges[id].name == name
    }
  }
  claim every name, id in @ids { id < @nodes.size and @nodes[id].name == name }
  claim every id, node in @nodes { @ids.get(node.name) == id }
  claim every id, edge in @edges {
    edge.from < @nodes.size and @nodes[edge.from].exits.get(edge.name) == id
  }
  claim every id, edge in @edges {
    if edge.end.node() is some(node) { node < @nodes.size and @nodes[node].entrances.has(id) }
  }
  claim every node_id, node in @nodes {
    every id in node.entrances { id < @edges.size and @edges[id].end.node() == node_id }
  }
  claim @has_had_unusable_way or is_every_way_usable(@edges)
  claim every id in @untried { id < @edges.size }
  claim every id, edge in @edges { @untried.has(id) == not edge.end.is_tried() }

pub fn Atlas.new() -> Atlas { Atlas {} }

pub fn Atlas.find_edge(self, node: Str, exit: Str) -> EdgeId? {
  @nodes[try @ids.get(node)].exits.get(exit)
}

// Whether something has been discovered, and all of its exits have been tried.
pub fn Atlas.is_complete(self) -> Bool {
  claim result == (@nodes.size > 0 and every edge in @edges { edge.end.is_tried() })

  prove if @untried.size > 0 { not @edges[@untried.key_at(0)].end.is_tried() }
  not @nodes.is_empty() and @untried.is_empty()
}

// Records a node with all of its exits, whose names have to differ.
pub fn Atlas.record(edit self, name: Str, exits: [Exit], edit news: News) -> NodeId {
  proved require has_distinct_names(exits)

  // Every reported exit is on the map, and none counts as tried just for being reported.
  claim @nodes[result].name == name and every exit in exits { @has_exit(result, exit.name) }
  claim @lists(result, exits) and @follows_report(old self, result, exits)
  claim @leaves_out_others(result, exits)
  claim has_tried_nothing(old @edges, @edges)
  claim @keeps_score(old self, none)
  claim news.adds_to(old news) and news.describes(old @edges, @edges)

  node = @ids.get(name) else { @add_node(name) }
  for at, exit in exits {
    invariant every done in exits[..at] {
      @has_exit(node, done.name) and @has_cost_from(exits, node, done.name)
    }

    @record_exit(node, exit, edit news)
  }

  // If the node has no more exits than were listed, it has no others.
  proof pigeonhole(exits, exit => exit.name, @nodes[node].exits.keys())
  if @nodes[node].exits.size > exits.size { @leave_out_others(node, exits, edit news) }
  node
}

// Records a node, and that an edge led to it.
pub fn Atlas.record_move(
  edit self,
  id: EdgeId,
  name: Str,
  exits: [Exit],
  back: Str?,
  spent: Cost?,
  edit news: News,
) -> NodeId {
  proved require back is none or any exit in exits { back == exit.name }
  proved require has_distinct_names(exits)
  claim @nodes[result].name == name and @lists(result, exits) and @leaves_out_others(result, exits)
  claim @follows_move(old self, id, result, exits, back, spent)
  claim @keeps_score(old self, id)
  claim news.adds_to(old news) and news.describes(old @edges, @edges)

  @note_attempt(id)
  node = @record(name, exits, edit news)

  // A move that bears the listed cost out mustn't outweigh a lower one that's listed later.
  overrun: Cost? = if spent is some(cost) and cost > @edges[id].listed { cost } else { none }
  if spent is not none {
    @set_learned(id, overrun else 0, is_measured: true, edit news)
  }

  @set_end(id, :leads_to(node), edit news)
  prove news.describes(old @edges, @edges)
  if back is some(exit) {
    reverse = @nodes[node].exits.get(exit) else panic("the way back is one of the exits")

    // Until the way back is measured, it's taken to be as dear.
    if overrun is some(cost) and not @edges[reverse].is_measured {
      learned = if @edges[reverse].listed > cost { 0 } else { cost }
      @set_learned(reverse, learned, is_measured: false, edit news)
    }

    prove news.describes(old @edges, @edges)

    // A door that someone couldn't open from this side stays shut, though it opens from the other.
    end = End.leads_to(@edges[id].from)
    @set_end(
      reverse,
      if @edges[reverse].end is :blocked(_) { end.as_blocked() } else { end },
      edit news,
    )
  }

  node
}

// Records that walkers can't get through an edge.
pub fn Atlas.block(edit self, id: EdgeId, edit news: News) {
  claim @blocks_only(old self, id)
  claim news.adds_to(old news) and news.describes(old @edges, @edges)

  @note_attempt(id)
  was_open = @edges[id].is_open()
  @set_end(id, @edges[id].end.as_blocked(), edit news)
  if was_open and not @strikes.forgive(id) { @edges[id].is_set_aside = true }
}

// Forgets that an edge was blocked, overran or had strikes against it.
pub fn Atlas.retry(edit self, id: EdgeId, edit news: News) {
  claim @changes_only(old self, id, (old @edges)[id].retried())
  claim news.adds_to(old news) and news.describes(old @edges, @edges)

  @strikes.forget(id)
  if @edges[id].is_disputed() {
    (@edges[id].floor, @edges[id].is_set_aside) = (0, false)
    news.shortcuts.push(id)
  }

  @set_end(id, @edges[id].end.unblocked(), edit news)
  @set_learned(id, 0, is_measured: false, edit news)
}

// While untried exits are being tried, nobody is going round in circles.
fn Atlas.note_attempt(edit self, id: EdgeId) {
  if @edges[id].end is :untried { @strikes = Strikes.new() }
}

fn Atlas.leave_out_others(edit self, node: NodeId, exits: [Exit], edit news: News) {
  claim @follows_report(old self, node, exits) and @leaves_out_others(node, exits)
  claim if (old self).lists(node, exits) { @lists(node, exits) }
  claim @nodes.size == old @nodes.size and @nodes[node].name == (old @nodes)[node].name
  claim every exit in exits {
    if (old self).has_exit(node, exit.name) { @has_exit(node, exit.name) }
  }

  claim has_tried_nothing(old @edges, @edges)
  claim @keeps_score(old self, none)
  claim news.adds_to(old news) and news.describes(old @edges, @edges)

  seen = Set.of(exits.map(exit => exit.name))
  ids = @nodes[node].exits.values()
  for at, id in ids {
    invariant every other, edge in @edges {
      edge.from != node or edge.is_left_out or seen.has(edge.name) or ids[at..].has(other)
    }

    if not seen.has(@edges[id].name) { @set_left_out(id, true, edit news) }
  }
}

fn Atlas.add_node(edit self, name: Str) -> NodeId {
  proved require not @ids.has(name)

  node = @nodes.size
  @nodes.push(Node { name })
  @ids[name] = node
  node
}

fn Atlas.record_exit(edit self, node: NodeId, exit: Exit, edit news: News) {
  claim @lists(node, [exit]) and @follows_report(old self, node, [exit])
  claim @nodes.size == old @nodes.size and @nodes[node].name == (old @nodes)[node].name
  claim every name: Text {
    if name == exit.name or (old self).has_exit(node, name) { @has_exit(node, name) }
  }

  claim has_tried_nothing(old @edges, @edges)
  claim @keeps_score(old self, none)
  claim news.adds_to(old news) and news.describes(old @edges, @edges)

  if @nodes[node].exits.get(exit.name) is some(id) {
    @set_left_out(id, false, edit news)
    @set_costs(id, exit.cost, @edges[id].learned, edit news)
  } else {
    id = @edges.size
    @edges.push(Edge { from: node, name: exit.name, listed: exit.cost, end: :untried })
    @nodes[node].exits[exit.name] = id
    @untried.add(id)
  }
}

fn Atlas.set_learned(edit self, id: EdgeId, learned: Cost, is_measured: Bool, edit news: News) {
  claim @changes_only(old self, id, Edge {
    ..(old @edges)[id],
    learned: u32(learned),
    is_measured,
    floor: @edges[id].floor,
  })

  claim @keeps_score(old self, none)
  claim news.adds_to(old news) and news.describes(old @edges, @edges)

  @edges[id].is_measured = is_measured
  @set_costs(id, @edges[id].listed, learned, edit news)
}

fn Atlas.set_costs(edit self, id: EdgeId, listed: Cost, learned: Cost, edit news: News) {
  edit edge = @edges[id]
  before = edge.cost()
  (edge.listed, edge.learned) = (listed, u32(learned))
  if edge.cost() > before and not @strikes.forgive(id) { edge.floor = u32(edge.cost()) }
  if edge.end.node() is not none {
    if edge.cost() > before { news.has_setback = true }
    if edge.cost() < before { news.shortcuts.push(id) }
  }
}

fn Atlas.set_left_out(edit self, id: EdgeId, is_left_out: Bool, edit news: News) {
  claim @changes_only(old self, id, Edge {
    ..(old @edges)[id],
    is_left_out,
    is_set_aside: @edges[id].is_set_aside,
  })

  claim @keeps_score(old self, none)
  claim news.adds_to(old news) and news.describes(old @edges, @edges)

  edit edge = @edges[id]
  if edge.is_left_out == is_left_out { return }
  if edge.is_open() and not @strikes.forgive(id) { edge.is_set_aside = true }
  edge.is_left_out = is_left_out
  if edge.is_unusable_way() { @has_had_unusable_way = true }
  if edge.end is :leads_to(_) {
    if is_left_out { news.has_setback = true } else { news.shortcuts.push(id) }
  }

  if edge.end is :untried and not is_left_out { news.back_on_offer.push(id) }
}

pub fn Atlas.set_end(edit self, id: EdgeId, end: End, edit news: News) {
  claim @changes_only(old self, id, Edge { ..(old @edges)[id], end })
  claim identical(@strikes, old @strikes)
  claim news.adds_to(old news) and news.describes(old @edges, @edges)

  if @edges[id].end == end { return }
  if @edges[id].end.node() is some(node) {
    @nodes[node].entrances.retain(entrance => entrance != id)

    // Only opening it is sure to break no route.
    if end != :leads_to(node) { news.has_setback = true }
  }

  if end.node() is some(node) {
    @nodes[node].entrances.push(id)
    news.shortcuts.push(id)
  }

  if end.is_tried() { @untried.swap_remove(id) } else { @untried.add(id) }
  if end is :untried { news.back_on_offer.push(id) }
  @edges[id].end = end
  if @edges[id].is_unusable_way() { @has_had_unusable_way = true }
}
