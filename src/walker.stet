// One walker: where it is, what it's doing, and which edge it takes next.

import ./atlas { Cost, EdgeId, NodeId }
import ./chart { Chart }
import ./plan { Plan }

// A walker is `trying` an exit from when it's told to take it until it reports.
pub type Task = idle | approaching(Plan) | trying(EdgeId) | returning

// The cost is the one that the move was ordered at, since the map may change while it's under way.
pub data Move { edge: EdgeId, cost: Cost }

// During a move, `node` and `charge` are still those that the walker set out with.
pub data Walker {
  home: NodeId,
  range: Cost,
  node: NodeId,
  charge: Cost,
  task: Task = :idle,
  move: Move? = none,
}

// All but the task, which is the only part of a walker that another's turn can change.
pub spec fn Walker.without_task(self) -> Walker { Walker { ..self, task: :idle } }

pub spec fn Walker.at_rest(self) -> Walker { Walker { ..self, task: :idle, move: none } }

// It's the same walker as it was, but at this node and with this charge.
pub spec fn Walker.has_stopped(self, was: Walker, node: NodeId, charge: Int) -> Bool {
  @home == was.home and @range == was.range and @node == node and @charge == charge
}

// The chart has the walker's home and its node, and its move starts there and is within its charge.
pub spec fn Walker.is_on(self, chart: Chart) -> Bool {
  chart.has_home(@home)
    and max(@home, @node) < chart.atlas.nodes.size
    and @charge <= @range
    and if @move is some(move) {
      chart.atlas.edges.get(move.edge)?.from == @node and move.cost <= @charge
    }
}

// The move is at its exit's cost and leaves enough to get home, and if the exit is untried, it's
// this walker's.
pub spec fn Walker.may_start(self, chart: Chart, move: Move) -> Bool {
  edge = chart.atlas.edges.get(move.edge) else return false
  move.cost == edge.cost()
    and chart.can_afford(@home, move.edge, @charge)
    and (edge.end is not :untried or @task == :trying(move.edge))
}

// The exit that's assigned to this walker.
pub fn Walker.target(self) -> EdgeId? {
  match @task {
    :approaching(plan) => plan.target
    :trying(id) => id
    :idle | :returning => none
  }
}

pub fn Walker.needs_recharge(self) -> Bool { @node == @home and @charge < @range }

pub fn Walker.can_get_home(self, chart: Chart) -> Bool {
  chart.way_home(@home, @node) is some(way) and way.cost <= @charge
}

pub fn Walker.can_take(self, chart: Chart, id: EdgeId) -> Bool {
  chart.atlas.edges[id].from == @node and chart.allows(@home, id, @charge)
}

// The edge that the walker's task calls for next, or none if it can't carry on. Each step is tested
// as it comes, because the map and the charge may not be what a plan was made for.
pub fn Walker.next_edge(self, chart: Chart) -> EdgeId? {
  // A walker that can get home can always take the next step there.
  claim if @task is :returning
      and @node != @home
      and chart.can_get_home(@home, @node, @charge, :open) {
    result is not none
  }

  id = match @task {
    :approaching(plan) if plan.is_open(chart) => plan.next_edge()
    :returning => try chart.way_home(@home, @node)?.edge
    :approaching(_) | :idle | :trying(_) => return none
  }

  if @can_take(chart, id) { id } else { none }
}

// Starts the walker's next move, if it has one.
pub fn Walker.set_out(edit self, chart: Chart) {
  edge = @next_edge(chart) else return
  @move = Move { edge, cost: chart.atlas.edges[edge].cost() }
  if edit @task is :approaching(plan) and plan.route.pop() is none { @task = :trying(edge) }
}

// Ends the move that's under way.
pub fn Walker.stop_at(edit self, node: NodeId, charge: Cost) {
  @node = node
  @charge = charge
  @move = none
  if @task is :trying(_) { @task = :idle }
}
