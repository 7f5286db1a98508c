// One walker: where it is, what it's doing, and which edge it takes next.

import ./atlas { Cost, EdgeId, NodeId }
import ./chart { Chart }
import ./plan { Plan }

// A walker is `trying` an exit from when it's told to take it until it reports.
pub type Task = idle | approaching(Plan) | trying(EdgeId) | returning

// The cost is the one that the move was ordered at, since the map may change while it's under way.
pub data Move { edge: EdgeId, cost: Cost }

// During a move, `node` and `charge` are still those that the walker set out with.
pub data Walker {
  home: NodeId,
  range: Cost,
  node: NodeId,
  charge: Cost,
  task: Task = :idle,
  move: Move? = none,
}

// The exit that's assigned to this walker.
pub fn Walker.target(self) -> EdgeId? {
  match @task {
    :approaching(plan) => plan.target
    :trying(id) => id
    :idle | :returning => none
  }
}

pub fn Walker.needs_recharge(self) -> Bool { @node == @home and @charge < @range }

pub fn Walker.can_get_home(self, chart: Chart) -> Bool {
  chart.way_home(@home, @node) is some(way) and way.cost <= @charge
}

pub fn Walker.can_take(self, chart: Chart, id: EdgeId) -> Bool {
  chart.atlas.edges[id].from == @node
    and chart.charge_needed(@home, id) is some(needed)
    and needed <= @charge
}

// Whether the walker should carry on with its task. A plan is tested again before each step,
// because the map and the charge may not be what it was made for.
pub fn Walker.is_on_course(self, chart: Chart) -> Bool {
  match @task {
    :approaching(plan) => plan.is_open(chart) and @can_take(chart, plan.next_edge())
    :returning => @node != @home and @can_get_home(chart)
    :idle | :trying(_) => false
  }
}

// Starts the next move of a walker that's on course.
pub fn Walker.set_out(edit self, chart: Chart) {
  edge = if @task is :approaching(plan) {
    plan.next_edge()
  } else {
    chart.way_home(@home, @node)?.edge else panic("a returning walker has a way home")
  }

  @move = Move { edge, cost: chart.atlas.edges[edge].cost() }
  if edit @task is :approaching(plan) and plan.route.pop() is none { @task = :trying(edge) }
}

// Ends the move that's under way.
pub fn Walker.stop_at(edit self, node: NodeId, charge: Cost) {
  @node = node
  @charge = charge
  @move = none
  if @task is :trying(_) { @task = :idle }
}
