import random
import ./growth { change, small_chart, some_rivals }
import ./journeys { Base }
import ./plan { find_plan }

test "a kept search gives just the plan that a plain one does" {
  set_time_limit(120s)
  var rng = random.new(each(0..4_000))
  base = Base { home: 0, range: rng.between(6, 30) }
  var chart = small_chart(edit rng, base.range)
  node = rng.below(chart.atlas.nodes.size)
  var vantage = Vantage.new(chart, node)
  for _ in 0..30 {
    for _ in 0..rng.below(4) { change(edit chart, edit rng) }
    if not vantage.catch_up(chart) { vantage = Vantage.new(chart, node) }
    (start, rivals) =
      (Start { node, charge: rng.between(0, base.range), base }, some_rivals(chart, edit rng))
    plain = find_plan(chart, start, rivals).plan
    expect vantage.guide_search(chart, start, rivals) == plain

    // A chart this small has all of its frontier in front, so the other way to look is tried too.
    expect (copy vantage).work_anywhere(chart, start, rivals)
      == vantage.work_in_front(chart, start, rivals)
  }
}
