// Shares the untried exits out among the walkers. Only this module can change a walker's task.

import ./atlas { Cost, EdgeId, NodeId }
import ./chart { Chart }
import ./plan { Start, find_plan }
import ./walker { Task, Walker }

pub type Team { pub readonly walkers: Map<Text, Walker> }

pub fn Team.new() -> Team { Team { walkers: Map() } }

pub fn Team.add(edit self, name: Str, range: Cost, home: NodeId) {
  @walkers[name] = Walker { home, range, node: home, charge: range }
}

pub fn Team.stop_at(edit self, name: Str, node: NodeId, charge: Cost) {
  @walkers[name].stop_at(node, charge)
}

// Starts a walker's next move, unless it's already moving, has to recharge or has nothing to do.
pub fn Team.direct(edit self, chart: Chart, name: Str) {
  edit walker = @walkers[name]
  if walker.move is not none { return }

  // Recharging may take long, so the walker leaves its exit to the others.
  if walker.needs_recharge() {
    walker.task = :idle
    return
  }

  if not walker.is_on_course(chart) {
    walker.task = :idle
    @assign(name, @choose_task(chart, @walkers[name]))
  }

  if @walkers[name].is_on_course(chart) { @walkers[name].set_out(chart) }
}

fn Team.assign(edit self, name: Str, take task: Task) { @walkers[name].task = task }

fn Team.choose_task(self, chart: Chart, walker: Walker) -> Task {
  taken = Set<EdgeId>.of(@walkers.filter_map((_, other) => other.target()))
  start = Start { node: walker.node, charge: walker.charge, home: walker.home }
  if find_plan(chart, start, taken) is some(plan) { return :approaching(plan) }
  if walker.node != walker.home and walker.can_get_home(chart) { :returning } else { :idle }
}

pub fn Team.is_finished(self, chart: Chart) -> Bool {
  @walkers.all((_, walker) => walker.move is none and not walker.needs_recharge())
    and @walkers.all((_, walker) => @choose_task(chart, walker) is :idle)
}
