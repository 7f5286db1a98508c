// Charts that change at random, mostly for the better, for testing the searches that are kept.

import random
import ./atlas { EdgeId, Exit, NodeId }
import ./chart { Chart }
import ./plan { Rivals }

// Each node is named for its id, and each exit for its position.
fn exits_of(chart: Chart, node: NodeId) -> List<Exit> {
  chart.atlas.nodes[node].exits.map((name, id) => Exit { name, cost: chart.atlas.edges[id].listed })
}

fn some_cost(edit rng: random.Rng) -> Int {
  if rng.chance(0.1) { 0 } else { rng.between(1, 3) }
}

// Its home is node 0.
pub fn small_chart(edit rng: random.Rng, range: Int) -> Chart {
  var chart = Chart.new()
  _ = chart.add_home("0", [Exit { name: "0", cost: 1 }], range)
  for _ in 0..rng.between(5, 40) { change(edit chart, edit rng) }
  chart
}

pub fn change(edit chart: Chart, edit rng: random.Rng) {
  id = rng.below(chart.atlas.edges.size)
  edge = copy chart.atlas.edges[id]
  var exits = exits_of(chart, edge.from)
  match rng.below(24) {
    0 | 1 => chart.block(id)
    2 => chart.retry(id)
    3 => chart.add_charger(edge.from)
    4 => chart.record("{edge.from}", exits.filter(exit => exit.name != edge.name))
    5..=7 => {
      for edit exit in exits { exit.cost = min(exit.cost, some_cost(edit rng)) }
      chart.record("{edge.from}", exits)
    }
    8..=10 => {
      exits.push(Exit { name: "{exits.size}", cost: some_cost(edit rng) })
      chart.record("{edge.from}", exits)
    }
    else => if rng.choice(chart.atlas.untried.keys()) is some(untried) {
      walk(edit chart, untried, edit rng)
    }
  }
}

// The exit leads to an old node or a new one, and may have a way back.
fn walk(edit chart: Chart, id: EdgeId, edit rng: random.Rng) {
  size = chart.atlas.nodes.size
  node = if rng.chance(0.5) { size } else { rng.below(size) }
  var exits = if node < size { exits_of(chart, node) } else { [] }
  for _ in 0..rng.below(3) {
    exits.push(Exit { name: "{exits.size}", cost: some_cost(edit rng) })
  }

  back: Text? = if rng.chance(0.7) { "{exits.size}" } else { none }
  if back is some(name) {
    exits.push(Exit { name, cost: chart.atlas.edges[id].listed })
  }

  _ = chart.record_move(id, "{node}", exits, back)
}

pub fn some_rivals(chart: Chart, edit rng: random.Rng) -> Rivals {
  Map.of(chart.atlas.untried.keys().filter(_ => rng.chance(0.5)), id => (id, rng.below(4)))
}
