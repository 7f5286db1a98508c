import ./atlas { End, Exit }

type Few = Int where 0 <= it < 4
type Change = link(Few, Few) | block(Few, Few, Few?) | overlook(Few, Few) | reprice(Few, Few, Few)

// Four nodes, each with an exit for each node. So the edge from a to b has the id 4 * a + b.
fn record_costs(
  edit atlas: Atlas,
  node: Int,
  costs: [Int],
  edit news: News,
  overlooked: Few? = none,
) {
  var exits = List.filled_by(4, to => Exit { name: "{to}", cost: costs[4 * node + to] })
  if overlooked is some(to) { _ = exits.remove(to) }
  _ = atlas.record("{node}", exits, edit news)
}

// Bellman and Ford's algorithm, from nothing.
fn plain_costs(atlas: Atlas, direction: Direction, doors: Doors) -> List<Total?> {
  var costs: List<Total?> = [0, none, none, none]
  for _ in 0..4 {
    for edge in atlas.edges {
      if doors is :usable and (edge.is_left_out or edge.is_set_aside or edge.end is :blocked(_)) {
        continue
      }

      :leads_to(to) = edge.end.unblocked() else continue
      (a, b) = if direction is :from_home { (edge.from, to) } else { (to, edge.from) }
      known = costs[a] else continue
      costs[b] = min(known + edge.cost(), costs[b] else Int.max_value())
    }
  }

  costs
}

test "the ways stay the cheapest through any changes" (
  direction: Direction,
  doors: Doors,
  changes: [Change],
) {
  var atlas = Atlas.new(), costs = List.filled_by(16, id => id % 3), first_news = News {}
  for node in 0..4 { record_costs(edit atlas, node, costs, edit first_news) }
  var ways = Ways.new(atlas, 0, direction, doors)
  for change in changes {
    var news = News {}
    match change {
      :link(from, to) => atlas.set_end(4 * from + to, End.leads_to(to), edit news)
      :block(from, to, beyond) => atlas.set_end(4 * from + to, :blocked(beyond), edit news)
      :overlook(from, to) => record_costs(edit atlas, from, costs, edit news, overlooked: to)
      :reprice(from, to, cost) => {
        costs[4 * from + to] = cost
        record_costs(edit atlas, from, costs, edit news)
      }
    }

    ways.update(atlas, news)
    expect ways.best.map(way => way?.cost) == plain_costs(atlas, direction, doors)
  }
}

test "a way home over edges that cost nothing takes the fewest steps" {
  var atlas = Atlas.new(), news = News {}
  for node in 0..4 { record_costs(edit atlas, node, [0; 16], edit news) }
  for (from, to) in [(1, 0), (2, 1), (3, 2), (2, 3), (3, 0)] {
    atlas.set_end(4 * from + to, End.leads_to(to), edit news)
  }

  expect Ways.new(atlas, 0, :to_home, :usable).get(3) == Way { cost: 0, steps: 1, edge: 12 }
}
