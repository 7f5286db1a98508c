// Shares the untried exits out among the walkers. Only this module can change a walker's task.

import ./atlas { Cost, NodeId }
import ./chart { Chart }
import ./choice { choose_task, is_good_choice }
import ./kept_searches { KeptSearches }
import ./plan { Rivals, can_win, find_plan }
import ./walker { Task, Walker }

pub type Team {
  pub readonly walkers: Map<Text, Walker>,
  searches: KeptSearches = KeptSearches.new(),
}
  // Two walkers are never assigned the same exit.
  claim every name, walker in @walkers {
    every other_name, other in @walkers {
      name == other_name or walker.target() is none or walker.target() != other.target()
    }
  }

// Every walker but this one is as it was. It may have lost its task, but not an exit that it's
// going through.
pub spec fn Team.keeps_others(self, before: Team, name: Str) -> Bool {
  every other: Text {
    (was, now) = (before.walkers.get(other), @walkers.get(other))
    is_trying = was is some(walker) and walker.move is not none and walker.task is :trying(_)
    other == name or if is_trying { now == was } else { now?.without_task() == was?.without_task() }
  }
}

pub fn Team.new() -> Team { Team { walkers: Map() } }

pub fn Team.add(edit self, name: Str, range: Cost, margin: Cost, home: NodeId) {
  @walkers[name] = Walker { home, range, margin, node: home, charge: range }
}

pub fn Team.remove(edit self, name: Str) {
  @walkers.retain((other, _) => other != name)
  @searches.forget_walker(name)
}

pub fn Team.set_margin(edit self, name: Str, margin: Cost) { @walkers[name].margin = margin }

pub fn Team.stop_at(edit self, name: Str, node: NodeId, charge: Cost) {
  @walkers[name].stop_at(node, charge)
}

// Starts a walker's next move, unless it's already moving, has to recharge or has nothing to do.
pub fn Team.direct(edit self, chart: Chart, name: Str) {
  spec was = (old @walkers)[name]

  proved require @walkers.get(name) is some(walker) and walker.is_on(chart)

  // A walker that knows a usable way home, or is cut off, is only sent where it will still have a
  // way of that kind that it can afford.
  claim if was.move is none and @walkers[name].move is some(move) {
    chart.atlas.edges[move.edge].from == was.node
      and chart.keeps_way_home(was.base(), move.edge, was.charge)
  }

  // A walker is only sent through an untried exit that's assigned to it.
  claim if was.move is none and @walkers[name].move is some(move) {
    chart.atlas.edges[move.edge].end is not :untried or @walkers[name].task == :trying(move.edge)
  }

  // Nobody takes an exit from a walker that's going through it.
  claim every other_name, other in old @walkers {
    if other.move is not none and other.task is :trying(_) { @walkers.get(other_name) == other }
  }

  // A move is ordered at its exit's present cost, which the walker can afford.
  claim if was.move is none and @walkers[name].move is some(move) {
    chart.can_afford(was.base(), move.edge, was.charge)
      and move.cost == chart.atlas.edges[move.edge].cost()
      and not was.needs_recharge(chart)
  }

  // A walker only spends its margin in a retreat, which only begins if it can't keep that.
  claim if was.move is none and @walkers[name].move is some(move) {
    if @walkers[name].task is :retreating(_) {
      was.needs_margin(chart) or was.task is :retreating(_)
    } else {
      was.keeps_margin(chart, move.edge)
    }
  }

  // A walker is never left standing away from home while it can go on along a way there.
  claim @walkers[name].move is not none
    or was.node == was.home
    or was.needs_recharge(chart)
    or was.is_held_up(chart)

  // Apart from tasks, all that changes is that this walker may start a move.
  claim @walkers[name].at_rest() == was.at_rest() and @keeps_others(old self, name)
  claim if was.move is not none { identical(self, old self) }

  if @walkers[name].move is not none { return }

  // Recharging may take long, so the walker leaves its exit to the others.
  if @walkers[name].needs_recharge(chart) {
    @walkers[name].task = :idle
    return
  }

  @walkers[name].reroute(chart)
  walker = @walkers[name]
  if walker.next_edge(chart) is none or @is_passing_work(chart, walker) {
    @walkers[name].task = :idle
    task = @searches.task_for(chart, name, @walkers[name], @rivals(chart, @walkers[name]))
    if task is :idle { return }
    @assign(name, task)
  }

  @walkers[name].set_out(chart)
}

// On its way to a stop or home, a walker only looks at the exits that it passes, since a search at
// every step would cost far more and seldom find anything.
fn Team.is_passing_work(self, chart: Chart, walker: Walker) -> Bool {
  walker.task is :heading(_) | :returning(_)
    and chart.atlas.nodes[walker.node].exits.any((_, id) => {
      chart.atlas.edges[id].is_on_offer()
        and walker.start().allows(chart, id)
        and can_win(@rivals(chart, walker), id, 0)
    })
}

// A walker that loses its exit here chooses a new task when it next reports.
fn Team.assign(edit self, name: Str, take task: Task) {
  proved require task is not :trying(_)
  proved require if task is :approaching(plan) {
    every _, other in @walkers { other.task != :trying(plan.target) }
  }

  claim @walkers[name] == Walker { ..(old @walkers)[name], task } and @keeps_others(old self, name)
  claim every other_name, other in old @walkers {
    other_name == name
      or (task is :approaching(plan) and other.target() == plan.target)
      or @walkers.get(other_name) == other
  }

  if task is :approaching(plan) {
    for _, edit other in @walkers {
      if other.target() == plan.target { other.task = :idle }
    }
  }

  @walkers[name].task = task
}

// Nobody can be nearer than 0, so a walker that's going through an exit keeps it.
fn Team.rivals(self, chart: Chart, chooser: Walker) -> Rivals {
  claim every _, walker in @walkers {
    if walker.task is :trying(id) { result.get(id) == 0 }
  }

  // A full walker wins a tie with one that's about to recharge. Otherwise walkers could take turns
  // to reach a charger, lose the exit to the next while they recharged, and go home, forever.
  wins_ties = chooser.charge == chooser.range and not chart.chargers.is_empty()
  var rivals = Rivals()
  for _, walker in @walkers {
    match walker.task {
      :approaching(plan) => {
        handicap = if wins_ties and walker.will_give_up(chart) { 1 } else { 0 }
        rivals[plan.target] = plan.distance() + handicap
      }
      :trying(id) => rivals[id] = 0
      :idle | :heading(_) | :returning(_) | :retreating(_) => {}
    }
  }

  rivals
}

pub fn Team.is_finished(self, chart: Chart) -> Bool {
  proved require every _, walker in @walkers { walker.is_on(chart) }

  @walkers.all((_, walker) => walker.move is none and not walker.needs_recharge(chart))
    and @walkers.all((_, walker) => @has_nothing_to_do(chart, walker))
}

// An exit that's set aside may be listed by others and never by the walker that's stranded at it,
// so the run doesn't wait for that.
fn Team.has_nothing_to_do(self, chart: Chart, walker: Walker) -> Bool {
  proved require walker.is_on(chart)

  rivals = @rivals(chart, walker)
  task = choose_task(chart, walker, rivals, start => find_plan(chart, start, rivals).plan)

  // So a walker that would be idle is at home, or can't go on along its way there.
  prove is_good_choice(task, chart, walker, rivals)
  task is :idle
    or (Walker { ..walker, task }.next_edge(chart) is some(id)
      and chart.atlas.edges[id].is_set_aside)
}
