import random
import ./errand { find_errand }
import ./growth { change, small_chart, some_rivals }
import ./plan { find_plan }

// By searching from nothing.
fn has_anything_to_do(chart: Chart, walker: Walker, rivals: Rivals) -> Bool {
  if walker.is_short(chart) { return walker.retreat(chart) is not :idle }
  find_plan(chart, walker.start(), rivals).plan is not none
    or find_errand(chart, walker.start(), rivals) is not none
    or walker.start().step_home(chart) is not none
}

test "a lookout misses nothing that a search would find, and raises no false alarm" {
  set_time_limit(120s)
  var rng = random.new(each(0..4_000))
  (range, margin) = (rng.between(4, 14), rng.below(4))
  var chart = small_chart(edit rng, range)
  node = rng.below(chart.atlas.nodes.size)
  walker = Walker { home: 0, range, margin, node, charge: range - rng.below(3) }
  chart.add_base(walker.planning_base())
  if node == 0 { return }

  // With this, it's often cut off.
  for id in copy chart.atlas.nodes[0].entrances { chart.block(id) }

  var lookout = Lookout.new(chart, walker)
  for _ in 0..30 {
    change(edit chart, edit rng)
    if walker.needs_recharge(chart) { return }
    rivals = Map.of(chart.atlas.untried.keys(), id => (id, 0)).filter((_, _) => rng.chance(0.9))
    has_work = has_anything_to_do(chart, walker, rivals)
    expect Lookout.new(chart, walker).sees_nothing(chart, walker, rivals) == not has_work

    // One that's kept may also give up, and may take a held exit to be nearer than it is.
    farther = some_rivals(chart, edit rng)
    expect not (copy lookout).sees_nothing(chart, walker, farther)
      or not has_anything_to_do(chart, walker, farther)
    if lookout.sees_nothing(chart, walker, rivals) {
      expect not has_work
    } else {
      lookout = Lookout.new(chart, walker)
    }
  }
}
