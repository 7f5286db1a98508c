import ./atlas { Exit }

const base = Base { home: 0, range: 1_000_000 }

fn exit(name: Str, cost: Int) -> Exit { Exit { name, cost } }

// A corridor of three nodes, with the walker at the far end and its home at the other.
//
//     dock --2-- hall --3-- attic
//      | 1        | 4
//   edge 1     edge 4
fn corridor() -> Chart {
  var chart = Chart.new()
  _ = chart.add_home("dock", [exit("up", 2), exit("hatch", 1)], base.range)
  _ = chart.record_move(0, "hall", [exit("down", 2), exit("up", 3), exit("door", 4)], "down")
  _ = chart.record_move(3, "attic", [exit("down", 3)], "down")
  chart
}

fn from_attic(charge: Int, rivals: [(EdgeId, Int)] = []) -> Plan? {
  find_plan(corridor(), Start { node: 2, charge, base }, Map.of_pairs(rivals)).plan
}

test "the nearest exit is chosen if the charge just covers it and the way home" {
  expect from_attic(13) == Plan { target: 4, route: [Leg { edge: 5, distance: 3 }] }
}

test "an exit that costs too much, or whose holder is as near, is passed over" {
  route = [Leg { edge: 2, distance: 2 }, Leg { edge: 5, distance: 5 }]
  expect from_attic(12) == Plan { target: 1, route }
  expect from_attic(13, rivals: [(4, 3)]) == Plan { target: 1, route }
}

test "there's no plan if the charge covers no exit" {
  expect from_attic(7) is not none and from_attic(6) is none
}

test "an exit is taken over from a holder that's farther away" {
  expect from_attic(13, rivals: [(4, 4)]) == from_attic(13)
}

test "from home, looking a plan up agrees with searching for it" {
  start = Start { node: 0, charge: each(0..14), base }
  rivals = Map.of_pairs([(EdgeId(1), each(0, 1)), (EdgeId(4), each(2, 3))])
  chart = corridor()
  expect look_up(chart, start, rivals, chart.atlas.untried)
    == search(chart, start, rivals, _ => true).plan
}

// A spare walker searches each time that it loses an exit, which may be on every other move.
test "a search for exits that can't be won doesn't cover the map" {
  set_time_limit(30s)
  var chart = Chart.new()
  _ = chart.add_home("0", [exit("on", 1)], base.range)
  for node in 1..=30_000 {
    _ = chart.record_move(
      chart.atlas.edges.size - 1,
      "{node}",
      [exit("back", 1), exit("on", 1)],
      "back",
    )
  }

  rivals = Map.of_pairs([(EdgeId(chart.atlas.edges.size - 1), 5)])
  for node in 1..29_990 {
    expect find_plan(chart, Start { node, charge: 1_000_000, base }, rivals).plan is none
  }
}
