import ./atlas { End, Exit }

const size = 5

type Node = Int where 0 <= it < size
type Range = Int where 0 <= it <= 6
type Change = link(Node, Node) | block(Node, Node) | charger(Node)

// Each node has an exit for each node, so the edge from a to b has the id size * a + b.
fn untried_atlas(costs: [Int]) -> Atlas {
  var atlas = Atlas.new(), news = News {}
  for node in 0..size {
    exits = List.filled_by(size, to => Exit { name: "{to}", cost: costs[size * node + to] })
    _ = atlas.record("{node}", exits, edit news)
  }

  atlas
}

// Tries every way of up to this many steps.
fn plain_cost(
  edges: [Edge],
  chargers: Set<NodeId>,
  journeys: Journeys,
  node: NodeId,
  charge: Int,
  steps: Int,
  edit known: Map<(Int, Int, Int), Int?>,
) -> Int? {
  if charge < 0 or steps < 0 { return none }
  if node == 0 { return 0 }
  if known.get((node, charge, steps)) is some(cost) { return cost }

  var least: Int? = none
  for edge in edges {
    to = edge.beyond(journeys.doors) else continue
    (here, next) = if journeys.direction is :to_home { (edge.from, to) } else { (to, edge.from) }
    if here != node { continue }
    left = (if chargers.has(node) { journeys.base.range } else { charge }) - edge.cost()
    rest = plain_cost(edges, chargers, journeys, next, left, steps - 1, edit known) else continue
    least = min(edge.cost() + rest, least else Int.max_value())
  }

  known[(node, charge, steps)] = least
  least
}

test "the journeys stay the cheapest for each charge through any changes" (
  direction: Direction,
  doors: Doors,
  range: Range,
  changes: [Change],
) {
  var atlas = untried_atlas(List.filled_by(size * size, id => id % 4)), chargers = Set<NodeId>()
  var journeys = Journeys.new(atlas, chargers, Base { home: 0, range }, direction, doors)
  for change in changes {
    var news = News {}
    match change {
      :link(from, to) => atlas.set_end(size * from + to, End.leads_to(to), edit news)
      :block(from, to) => atlas.set_end(size * from + to, :blocked(to), edit news)
      :charger(node) => {
        chargers.add(node)
        news.shortcuts = atlas.nodes[node].exits.values() + atlas.nodes[node].entrances
      }
    }

    journeys.update(atlas, chargers, news)
  }

  var known = Map<(Int, Int, Int), Int?>()
  for node in 0..size {
    for charge in 0..=range {
      cost = plain_cost(atlas.edges, chargers, journeys, node, charge, size * size, edit known)
      expect journeys.cheapest(node, charge)?.cost == cost
      expect (journeys.least_stretch(node) is some(least) and least <= charge) == (cost is not none)
    }
  }
}

test "a detour to a charger is only taken by a walker that needs it" {
  var costs = List.filled(size * size, 1), news = News {}
  costs[size] = 3
  var atlas = untried_atlas(costs)
  for (from, to) in [(1, 0), (1, 2), (2, 1)] {
    atlas.set_end(size * from + to, End.leads_to(to), edit news)
  }

  journeys = Journeys.new(atlas, Set.of([NodeId(2)]), Base { home: 0, range: 4 }, :to_home, :usable)
  expect journeys.cheapest(1, 3) == Journey { stretch: 3, cost: 3, steps: 1, edge: size }
  expect journeys.cheapest(1, 2) == Journey { stretch: 1, cost: 5, steps: 3, edge: size + 2 }
  expect journeys.cheapest(1, 0) is none
}
