// The map so far, in the caller's own names, with the reason that each exit is unexplored.

import ./atlas { Cost, EdgeId }
import ./chart { Chart }
import ./team { Team }

// The nodes and the exits are in the order that they were discovered.
pub data Survey { nodes: List<Text>, exits: List<MappedExit> }

// The cost is the one that was listed, or the last that was measured if that's more.
pub data MappedExit { node: Text, name: Text, cost: Cost, state: ExitState }

// An exit is gone if it was tried, and the latest report of its node left it out.
pub type ExitState = leads_to(Text) | blocked | gone | unexplored(Reason)

// Stranded walkers don't count toward any of these but the first.
pub type Reason =
  // This walker is on its way to the exit, or going through it.
  | assigned(Text)
  // It's within a walker's range, and its turn hasn't come yet.
  | queued
  // It's within no walker's range. This is the least range that would do, from any of their homes.
  | out_of_range(Int)
  // No route is known from a walker's home to the exit and back.
  | no_route
  // No walker is left that can get home.
  | no_walker
  // The latest report of its node left it out.
  | missing

Reason is Shown {
  fn text(self) -> Text {
    match self {
      :assigned(walker) => "assigned to {walker}"
      :queued => "waiting for a walker"
      :out_of_range(needed) => "needs a range of {needed}"
      :no_route => "no known route there and back"
      :no_walker => "no walker is left that can get home"
      :missing => "not seen on the last visit"
    }
  }
}

pub fn survey(chart: Chart, team: Team) -> Survey {
  nodes = chart.atlas.nodes.map(node => node.name)
  var exits = List<MappedExit>()
  for id, edge in chart.atlas.edges {
    state: ExitState = match edge.end {
      :untried => :unexplored(reason(chart, team, id))
      :missing => :unexplored(:missing)
      :leads_to(node) => :leads_to(nodes[node])
      :blocked => :blocked
      :gone => :gone
    }

    exits.push(MappedExit { node: nodes[edge.from], name: edge.name, cost: edge.cost(), state })
  }

  Survey { nodes, exits }
}

fn reason(chart: Chart, team: Team, id: EdgeId) -> Reason {
  for name, walker in team.walkers {
    if walker.target() == id { return :assigned(name) }
  }

  var has_walker = false, least: Int? = none
  for _, walker in team.walkers {
    if not walker.can_get_home(chart) { continue }
    has_walker = true
    needed = chart.range_needed(walker.home, id) else continue
    if needed <= walker.range { return :queued }
    least = min(needed, least else needed)
  }

  if least is some(needed) { return :out_of_range(needed) }
  if has_walker { :no_route } else { :no_walker }
}
