// Chooses the next task for a walker that has none.

import ./chart { Chart }
import ./errand { find_errand }
import ./plan { Plan, Rivals }
import ./start { Start }
import ./walker { Task, Walker }

// `plan_for` finds the nearest exit that the walker can take, by a plain search or a kept one. A
// claim here couldn't speak of a closure that edits, so it's for callers to claim `is_good_choice`.
pub fn choose_task(
  chart: Chart,
  walker: Walker,
  rivals: Rivals,
  plan_for: fn(Start) -> Plan?,
) -> Task {
  if walker.is_short(chart) { return walker.retreat(chart) }

  start = walker.start()
  if plan_for(start) is some(plan) { return :approaching(plan) }

  // If that stop is home, the way to it is the way home.
  if find_errand(chart, start, rivals) is some(errand) and errand.stop != walker.home {
    return :heading(errand)
  }

  if walker.node == walker.home or start.step_home(chart) is none { return :idle }
  :returning(start.doors(chart))
}

// The walker can take the task's first step, or else has a reason to stand still. One that needs
// its margin to get home only retreats.
pub spec fn is_good_choice(task: Task, chart: Chart, walker: Walker, rivals: Rivals) -> Bool {
  (task is :idle | :retreating(_) or not walker.needs_margin(chart)) and match task {
    :approaching(plan) => plan.can_begin(chart, walker.start()) and rivals.get(plan.target) != 0
    :heading(errand) => errand.can_begin(chart, walker.start())
    :returning(doors) =>
      doors == walker.start().counted_on(chart) and walker.start().can_step_home(chart)
    :idle => walker.node == walker.home or walker.needs_recharge(chart) or walker.is_held_up(chart)
    :retreating(errand) => walker.needs_margin(chart) and walker.can_retreat(chart, errand)
    :trying(_) => false
  }
}
