// The map so far, in the caller's own names, with the reason that each exit is unexplored.

import ./atlas { Cost, EdgeId, NodeId }
import ./chart { Chart, tries_are_trips }
import ./ranges { Ranges, spans_give_least_range }
import ./team { Team }
import ./walker { Walker }

// The nodes, the exits and the nodes that have chargers are in the order that they were discovered.
pub data Survey { nodes: List<Text>, exits: List<MappedExit>, chargers: List<Text> = [] }

// The cost is the last that was listed, unless a walker's charge showed that to be too low. But if
// the exit `is_disputed`, its reports kept disagreeing, and the worst of them stands until a retry.
pub data MappedExit {
  node: Text,
  name: Text,
  cost: Cost,
  state: ExitState,
  is_disputed: Bool = false,
}

// An exit is gone if it was tried, and the latest report of its node left it out. It's set aside
// if it was tried and is open, but has been shut so often that no route counts on it.
pub type ExitState = leads_to(Text) | blocked | gone | set_aside | unexplored(Reason)

// Walkers that can't afford a usable way home, even by spending their margins, don't count toward
// any of these but the first.
pub type Reason =
  // This walker is on its way to the exit, or going through it.
  | assigned(Text)
  // It's within a walker's range, counting chargers and its margin, and its turn hasn't come yet.
  | queued
  // It's within no walker's range. This is the least range that would do for any of them, from its
  // home and with its margin.
  | out_of_range(Int)
  // No route is known from a walker's home to the exit and back, but by exits that are shut or set
  // aside.
  | no_route
  // No walker is left that can get home.
  | no_walker
  // The latest report of its node left it out.
  | missing
  // It's listed, but has been left out so often that nobody is sent to it until it's retried.
  | set_aside

Reason is Shown {
  fn text(self) -> Text {
    match self {
      :assigned(walker) => "assigned to {walker}"
      :queued => "waiting for a walker"
      :out_of_range(needed) => "needs a range of {needed}"
      :no_route => "no known route there and back"
      :no_walker => "no walker is left that can get home"
      :missing => "not seen on the last visit"
      :set_aside => "set aside, since reports of it keep disagreeing"
    }
  }
}

pub fn survey(chart: Chart, team: Team) -> Survey {
  proved require every _, walker in team.walkers { walker.is_on(chart) }
  claim result.nodes == chart.atlas.nodes.map(node => node.name)
  claim result.chargers == chart.chargers.keys().sorted().map(id => result.nodes[id])
  claim result.exits.size == chart.atlas.edges.size
  claim every id, exit in result.exits { shows(exit, chart, team, id) }

  nodes = chart.atlas.nodes.map(node => node.name)
  var exits = List<MappedExit>(), ranges = Map<NodeId, Ranges>()
  for id, edge in chart.atlas.edges {
    invariant exits.size == id and every done, exit in exits { shows(exit, chart, team, done) }

    state: ExitState = match edge.end {
      :untried if edge.is_left_out => :unexplored(:missing)
      _ if edge.is_left_out => :gone
      :untried if edge.is_set_aside => :unexplored(:set_aside)
      :leads_to(_) if edge.is_set_aside => :set_aside
      :untried => :unexplored(reason(chart, team, id, edit ranges))
      :leads_to(node) => :leads_to(nodes[node])
      :blocked(_) => :blocked
    }

    exits.push(MappedExit {
      node: nodes[edge.from],
      name: edge.name,
      cost: edge.cost(),
      state,
      is_disputed: edge.is_disputed(),
    })
  }

  chargers = chart.chargers.keys().sorted().map(id => nodes[id])
  Survey { nodes, exits, chargers }
}

fn reason(chart: Chart, team: Team, id: EdgeId, edit ranges: Map<NodeId, Ranges>) -> Reason {
  proved require id < chart.atlas.edges.size
    and every _, walker in team.walkers { walker.is_on(chart) }
  proved require are_right(ranges, chart)
  claim is_true_reason(result, chart, team, id) and are_right(ranges, chart)

  for name, walker in team.walkers {
    if walker.target() == id { return :assigned(name) }
  }

  var has_walker = false, least: Int? = none
  for _, walker in team.walkers {
    invariant has_walker
      == any name, done in team.walkers { not _rest.has(name) and is_available(done, chart) }
    invariant every name, done in team.walkers {
      _rest.has(name) or not is_in_range(done, chart, id)
    }

    invariant every name, done in team.walkers {
      _rest.has(name) or needs_at_least(done, chart, id, least)
    }

    invariant if least is some(lowest) {
      any _, done in team.walkers { could_try(done, chart, id, lowest) }
    }

    invariant are_right(ranges, chart)

    if not walker.can_get_home(chart) { continue }
    has_walker = true
    proof tries_are_trips(chart, walker.planning_base(), id)
    if chart.is_in_range(walker.planning_base(), id) { return :queued }
    needed = walker.margin + (range_needed(chart, walker.home, id, edit ranges) else continue)
    least = min(needed, least else needed)
  }

  if least is some(needed) { return :out_of_range(needed) }
  if has_walker { :no_route } else { :no_walker }
}

// A home's ranges take a pass over the whole map, so they're kept for its other exits.
fn range_needed(chart: Chart, home: NodeId, id: EdgeId, edit ranges: Map<NodeId, Ranges>) -> Int? {
  proved require are_right(ranges, chart)
  claim chart.is_least_range(home, id, result) and are_right(ranges, chart)

  round_trip = try chart.round_trip(home, id)
  if chart.chargers.is_empty() { return round_trip }
  kept = ranges.get_or_insert_by(home, () => Ranges.new(chart, home))
  needed = kept.needed(chart, id)
  proof spans_give_least_range(kept, chart, home, id, needed)
  needed
}

spec fn are_right(ranges: Map<NodeId, Ranges>, chart: Chart) -> Bool {
  every home, kept in ranges { kept.is_right(chart, home) }
}

pub spec fn shows(exit: MappedExit, chart: Chart, team: Team, id: EdgeId) -> Bool {
  edge = chart.atlas.edges.get(id) else return false
  has_right_state = match edge.end {
    :untried if edge.is_left_out => exit.state is :unexplored(:missing)
    _ if edge.is_left_out => exit.state is :gone
    :untried if edge.is_set_aside => exit.state is :unexplored(:set_aside)
    :leads_to(_) if edge.is_set_aside => exit.state is :set_aside
    :untried => exit.state is :unexplored(why) and is_true_reason(why, chart, team, id)
    :leads_to(node) => exit.state is :leads_to(name) and name == chart.atlas.nodes[node].name
    :blocked(_) => exit.state is :blocked
  }

  exit.node == chart.atlas.nodes[edge.from].name
    and exit.name == edge.name
    and exit.cost == edge.cost()
    and exit.is_disputed == edge.is_disputed()
    and has_right_state
}

pub spec fn is_true_reason(why: Reason, chart: Chart, team: Team, id: EdgeId) -> Bool {
  is_free = every _, walker in team.walkers { walker.target() != id }
  is_beyond_all = every _, walker in team.walkers { not is_in_range(walker, chart, id) }
  match why {
    :assigned(name) => team.walkers.get(name)?.target() == id
    :queued => is_free and not is_beyond_all
    :out_of_range(least) => {
      is_enough = any _, walker in team.walkers { could_try(walker, chart, id, least) }
      is_least = every _, walker in team.walkers { needs_at_least(walker, chart, id, least) }
      is_free and is_beyond_all and is_enough and is_least
    }
    :no_route => {
      has_walker = any _, walker in team.walkers { is_available(walker, chart) }
      is_free
        and has_walker
        and every _, walker in team.walkers { needs_at_least(walker, chart, id, none) }
    }
    :no_walker => is_free and every _, walker in team.walkers { not is_available(walker, chart) }
    :missing | :set_aside => false
  }
}

pub spec fn is_available(walker: Walker, chart: Chart) -> Bool {
  chart.can_get_home(walker.base(), walker.node, walker.charge, :usable)
}

// It can get home, and if it had this range, it could try the exit from there and keep its margin.
pub spec fn could_try(walker: Walker, chart: Chart, id: EdgeId, range: Int) -> Bool {
  is_available(walker, chart) and chart.has_trip(walker.home, range - walker.margin, id)
}

pub spec fn is_in_range(walker: Walker, chart: Chart, id: EdgeId) -> Bool {
  could_try(walker, chart, id, walker.range)
}

// No smaller range would let it try the exit. If `least` is none, no range would.
pub spec fn needs_at_least(walker: Walker, chart: Chart, id: EdgeId, least: Int?) -> Bool {
  not is_available(walker, chart) or every range: Int {
    if chart.has_trip(walker.home, range, id) {
      least is some(lowest) and lowest <= range + walker.margin
    }
  }
}
