// One walker: where it is, what it's doing, and which edge it takes next.

import ./atlas { Cost, Doors, EdgeId, NodeId }
import ./chart { Chart, affordable_is_safe, more_range_helps, way_is_known }
import ./errand { Errand, find_refuge, route_to_stop }
import ./journeys { Base }
import ./plan { Plan }
import ./start { Start }

// A walker is `trying` an exit from when it's told to take it until it reports.
// One that's `returning` follows the cheapest way home that it can afford, by the doors that it
// counts on.
// One that's `heading` for a charger holds no exit, but could afford one from there.
// One that's `retreating` to a stop takes no exit, and is the only kind that may spend its margin.
pub type Task =
  | idle
  | approaching(Plan)
  | trying(EdgeId)
  | heading(Errand)
  | returning(Doors)
  | retreating(Errand)

// The cost and the margin are those that the move was ordered at, since either may change while
// it's under way.
pub data Move { edge: EdgeId, cost: Cost, margin: Cost }

// During a move, `node` and `charge` are still those that the walker set out with.
pub data Walker {
  home: NodeId,
  range: Cost,
  // What it plans to have left at each stop.
  margin: Cost,
  node: NodeId,
  charge: Cost,
  task: Task = :idle,
  move: Move? = none,
} where margin <= range

pub fn Walker.base(self) -> Base { Base { home: @home, range: @range } }

// A walker plans as if its range and its charge were both less by its margin.
pub fn Walker.planning_base(self) -> Base { Base { home: @home, range: @range - @margin } }

pub fn Walker.start(self) -> Start {
  Start { node: @node, charge: @charge - @margin, base: @planning_base() }
}

pub fn Walker.real_start(self) -> Start { Start { node: @node, charge: @charge, base: @base() } }

pub fn Walker.uses(self, base: Base) -> Bool { base == @base() or base == @planning_base() }

// All but the task, which is the only part of a walker that another's turn can change.
pub spec fn Walker.without_task(self) -> Walker { Walker { ..self, task: :idle } }

pub spec fn Walker.at_rest(self) -> Walker { Walker { ..self, task: :idle, move: none } }

// It's the same walker as it was, but at this node and with this charge.
pub spec fn Walker.has_stopped(self, was: Walker, node: NodeId, charge: Int) -> Bool {
  @home == was.home
    and @range == was.range
    and @margin == was.margin
    and @node == node
    and @charge == charge
}

// The chart has the walker's home and its node, and its move starts there and is within its charge.
pub spec fn Walker.is_on(self, chart: Chart) -> Bool {
  chart.has_base(@base())
    and chart.has_base(@planning_base())
    and max(@home, @node) < chart.atlas.nodes.size
    and @charge <= @range
    and if @move is some(move) {
      chart.atlas.edges.get(move.edge)?.from == @node and move.cost <= @charge
    }
}

// It can't really afford a usable way home. If it can afford any other, it stands at a shut exit of
// the cheapest that keeps its margin, or of the cheapest of all if none does.
pub spec fn Walker.is_held_up(self, chart: Chart) -> Bool {
  start = if @needs_margin(chart) { @real_start() } else { @start() }
  not @real_start().can_get_home(chart, :usable) and start.is_held_up(chart)
}

// It can't really afford a usable way home, and stands at a known exit that's set aside.
pub spec fn Walker.is_at_set_aside_way(self, chart: Chart) -> Bool {
  not @real_start().can_get_home(chart, :usable) and any edge in chart.atlas.edges {
    edge.from == @node and edge.is_set_aside and edge.end is :leads_to(_)
  }
}

// It can only get home, by the doors that it really counts on, if it spends some of its margin.
pub spec fn Walker.needs_margin(self, chart: Chart) -> Bool {
  doors = @real_start().counted_on(chart)
  @real_start().can_get_home(chart, doors) and not @start().can_get_home(chart, doors)
}

// It could take the edge if its range and its charge were both less by its margin. So it has its
// margin left at the far end, and at each stop of some route home, if it knows any.
pub spec fn Walker.keeps_margin(self, chart: Chart, id: EdgeId) -> Bool {
  not @needs_margin(chart)
    and @start().can_take(chart, id)
    and chart.atlas.edges[id].cost() + @margin <= @charge
    and chart.keeps_way_home(@planning_base(), id, @charge - @margin)
}

pub spec fn Walker.can_retreat(self, chart: Chart, errand: Errand) -> Bool {
  start = @real_start()
  if errand.stop == @home { start.can_step_home(chart) } else { errand.can_begin(chart, start) }
}

// The exit is neither blocked nor left out, and only set aside if it's known and the walker is cut
// off. The move is at its cost and leaves enough to get home with the margin unless it's a retreat.
// If the exit is untried, it's this walker's.
pub spec fn Walker.may_start(self, chart: Chart, move: Move) -> Bool {
  edge = chart.atlas.edges.get(move.edge) else return false
  not edge.is_left_out
    and edge.end is not :blocked(_)
    and move.cost == edge.cost()
    and chart.can_afford(@base(), move.edge, @charge)
    and (@task is :retreating(_) or @keeps_margin(chart, move.edge))
    and (edge.end is not :untried or @task == :trying(move.edge))
}

// The exit that's assigned to this walker.
pub fn Walker.target(self) -> EdgeId? {
  match @task {
    :approaching(plan) => plan.target
    :trying(id) => id
    :idle | :heading(_) | :returning(_) | :retreating(_) => none
  }
}

pub fn Walker.needs_recharge(self, chart: Chart) -> Bool {
  chart.is_stop(@base(), @node) and @charge < @range
}

// Whether it will have to recharge, and so give its exit up, before it gets any nearer to that than
// its move takes it.
pub fn Walker.will_give_up(self, chart: Chart) -> Bool {
  @task is :approaching(plan)
    and @move is some(move)
    and @charge - move.cost < @range
    and plan.begins_at_stop(chart, @base())
}

pub fn Walker.can_get_home(self, chart: Chart) -> Bool { chart.is_enough(@base(), @node, @charge) }

pub fn Walker.is_short(self, chart: Chart) -> Bool {
  claim result == @needs_margin(chart)

  if @margin == 0 { return false }
  doors = @real_start().doors(chart)
  chart.is_enough(@base(), @node, @charge, doors)
    and not chart.is_enough(@planning_base(), @node, @charge - @margin, doors)
}

// The retreat that a walker should make from here, or :idle if it can't take a step of one.
pub fn Walker.retreat(self, chart: Chart) -> Task {
  claim match result {
    :retreating(errand) => @can_retreat(chart, errand)
    :idle => @node == @home or @needs_recharge(chart) or @real_start().is_held_up(chart)
    else => false
  }

  start = @real_start()
  errand = find_refuge(chart, start, @planning_base())
  if errand.stop == @home and start.step_home(chart) is none { :idle } else { :retreating(errand) }
}

// A walker that's no longer short still carries on to its stop, but not to a shut door.
fn Walker.step_of_retreat(self, chart: Chart, errand: Errand) -> EdgeId? {
  claim if result is some(id) {
    @real_start().can_take(chart, id) and chart.atlas.edges[id].end is :leads_to(_)
  }

  claim if @needs_margin(chart) and @can_retreat(chart, errand) { result is not none }

  has_no_stop = errand.stop == @home and errand.doors is :known
  if (has_no_stop or chart.is_stop(@base(), @node)) and not @is_short(chart) { return none }
  start = @real_start()
  if errand.stop == @home { start.step_home(chart) } else { errand.next_edge(chart, start) }
}

// The edge that the walker's task calls for next, or none if it can't carry on. Each step is tested
// as it comes, because the map and the charge may not be what a plan was made for.
pub fn Walker.next_edge(self, chart: Chart) -> EdgeId? {
  claim if result is some(id) {
    if @task is :retreating(_) {
      @real_start().can_take(chart, id)
    } else {
      not @needs_margin(chart) and @start().can_take(chart, id)
    }
  }

  claim if result is some(id) and chart.atlas.edges[id].end is :untried {
    @task is :approaching(plan) and plan.route.is_empty() and plan.target == id
  }

  start = @start()
  match @task {
    :retreating(errand) => @step_of_retreat(chart, errand)
    _ if @is_short(chart) => none
    :approaching(plan) if plan.is_still_good(chart) and start.allows(chart, plan.next_edge()) =>
      plan.next_edge()
    // Being cut off, or no longer so, changes which exits it can afford, so it has to choose again.
    :returning(doors) if doors == start.doors(chart) => start.step_home(chart)
    :heading(errand) => errand.next_edge(chart, start)
    :approaching(_) | :returning(_) | :idle | :trying(_) => none
  }
}

// Keeps a walker that's heading for a stop on the cheapest way there, as the map changes, and one
// that's retreating on the way to the nearest.
pub fn Walker.reroute(edit self, chart: Chart) {
  claim @without_task() == (old self).without_task()
  claim @task == old @task
    or (old @task is :heading(_) and @task is :heading(_) | :idle)
    or (old @task is :retreating(_) and @task is :retreating(_) | :idle)

  if @task is :retreating(errand)
      and (errand.revision != chart.revision() or errand.doors != @real_start().doors(chart)) {
    @task = @retreat(chart)
  }

  :heading(errand) = @task else return
  if errand.revision == chart.revision()
      or errand.route.is_empty()
      or errand.doors != @start().doors(chart) {
    return
  }

  @task = if route_to_stop(chart, @start(), errand.stop) is some(found) {
    :heading(found)
  } else {
    :idle
  }
}

// Starts the walker's next move, if it has one.
pub fn Walker.set_out(edit self, chart: Chart) {
  proved require @is_on(chart) and @move is none
  claim if @move is some(move) {
    @may_start(chart, move)
      and chart.atlas.edges[move.edge].from == @node
      and chart.keeps_way_home(@base(), move.edge, @charge)
  }

  edge = @next_edge(chart) else return
  proof step_is_safe(chart, self, edge)
  @move = Move { edge, cost: chart.atlas.edges[edge].cost(), margin: @margin }
  if edit @task is :approaching(plan) and plan.route.pop() is none { @task = :trying(edge) }
  if edit @task is :heading(errand) | :retreating(errand) { _ = errand.route.pop() }
}

// Ends the move that's under way.
pub fn Walker.stop_at(edit self, node: NodeId, charge: Cost) {
  @node = node
  @charge = charge

  // A task that was chosen for another margin may be out of reach, or no longer the best.
  if @task is :trying(_) or (@move is some(move) and move.margin != @margin) { @task = :idle }
  @move = none
}

// Unless it needs its margin to get home, a walker counts on the same doors on either terms.
proof fn margin_only_adds(chart: Chart, walker: Walker) {
  spec real = walker.real_start()

  require walker.is_on(chart), not walker.needs_margin(chart)

  claim walker.start().counted_on(chart) == real.counted_on(chart)
  claim walker.start().can_get_home(chart, :usable) == real.can_get_home(chart, :usable)

  start = walker.start()
  more_range_helps(chart, start.base, real.base, start.node, start.charge, :usable)
  more_range_helps(chart, start.base, real.base, start.node, start.charge, :known)
}

// A step that's safe on a walker's planning terms is safe on its real range and charge too.
proof fn step_is_safe(chart: Chart, walker: Walker, id: EdgeId) {
  spec start = walker.start()

  require walker.is_on(chart)

  claim if not walker.needs_margin(chart) and start.can_take(chart, id) {
    walker.keeps_margin(chart, id) and walker.real_start().can_take(chart, id)
  }

  claim if walker.real_start().can_take(chart, id) {
    chart.keeps_way_home(walker.base(), id, walker.charge)
  }

  affordable_is_safe(chart, walker.base(), id, walker.charge)
  if walker.needs_margin(chart) or not start.can_take(chart, id) { return }
  margin_only_adds(chart, walker)

  (edge, doors) = (chart.atlas.edges[id], start.counted_on(chart))
  way_is_known(chart, walker.base(), walker.node, walker.range, doors)
  left = start.charge - edge.cost()
  if edge.end is :leads_to(node) {
    more_range_helps(chart, start.base, walker.base(), node, left, doors)
  } else {
    more_range_helps(chart, start.base, walker.base(), edge.from, left - edge.cost(), doors)
  }
}
