import random
import ./growth { change, small_chart, some_rivals }
import ./journeys { Base }
import ./plan { find_plan }

test "a kept search gives just the plan that a plain one does" {
  set_time_limit(120s)
  var rng = random.new(each(0..4_000))
  base = Base { home: 0, range: rng.between(6, 30) }
  var chart = small_chart(edit rng, base.range)
  node = rng.below(chart.atlas.nodes.size)
  var vantage = Vantage.new(chart, node)
  for _ in 0..30 {
    for _ in 0..rng.below(4) { change(edit chart, edit rng) }
    if not vantage.catch_up(chart) { vantage = Vantage.new(chart, node) }
    (start, rivals) =
      (Start { node, charge: rng.between(0, base.range), base }, some_rivals(chart, edit rng))
    (kept, plain) = (vantage.find_plan(chart, start, rivals), find_plan(chart, start, rivals))

    // In a chart this small, it only gives up if some step costs nothing.
    may_give_up = node != 0 and chart.atlas.edges.any(edge => edge.cost() == 0)
    expect kept == plain or (kept is none and may_give_up)
  }
}
