const dock = Base { home: 0, range: 20 }

// From the dock, edge 0 leads up to the hall, and edge 1 is the hall's way down. The hall's east
// exit, edge 2, is untried.
fn dock_and_hall(back: Str?) -> Chart {
  var chart = Chart.new()
  _ = chart.add_home("dock", [Exit { name: "up", cost: 3 }], dock.range)
  exits = [Exit { name: "down", cost: 3 }, Exit { name: "east", cost: 5 }]
  _ = chart.record_move(0, "hall", exits, back)
  chart
}

test "an edge needs enough charge to get home afterward" {
  chart = dock_and_hall("down")
  expect chart.charge_needed(dock, 0, :usable) == 6 and chart.charge_needed(dock, 1, :usable) == 3
  expect chart.charge_needed(dock, 2, :usable) == 13 and chart.round_trip(0, 2) == 16
}

test "a known edge with no way back can't be taken, but a walker beyond it may go on" {
  chart = dock_and_hall(none)
  expect chart.charge_needed(dock, 0, :usable) is none
  expect chart.charge_needed(dock, 2, :usable) == 5 and chart.round_trip(0, 2) is none
}

test "each home has its own ways" {
  var chart = dock_and_hall("down")
  shed = chart.add_home("shed", [Exit { name: "west", cost: 5 }], 20)
  expect chart.way_home(shed, 0) is none
  _ = chart.record_move(2, "shed", [Exit { name: "west", cost: 5 }], "west")
  expect chart.way_home(shed, 0)?.cost == 8 and chart.way_home(shed, 1)?.cost == 5
}

test "a way home through a shut exit is known, but only kept once there's such an exit" {
  var chart = dock_and_hall("down")
  chart.block(2)
  expect chart.way_home(0, 1, :known)?.cost == 3 and chart.caches.homes[0].last_resort is none
  if each(true, false) { chart.block(1) } else { chart.record("hall", []) }
  expect chart.way_home(0, 1) is none and chart.way_home(0, 1, :known)?.cost == 3

  chart.remove_base(dock)
  _ = chart.add_home("dock", [Exit { name: "up", cost: 3 }], dock.range)
  expect chart.way_home(0, 1, :known)?.cost == 3
}

test "each range has its own journeys, but they're only kept once there's a charger" {
  var chart = dock_and_hall("down")
  short = Base { home: 0, range: 2 }
  _ = chart.add_home("dock", [Exit { name: "up", cost: 3 }], short.range)
  expect chart.reserve(dock, 1) == 3 and chart.caches.reaches.all((_, reach) => reach is none)
  chart.add_charger(1)
  expect chart.reserve(dock, 1) == 0 and chart.reserve(short, 1) is none

  chart.remove_base(dock)
  expect chart.reserve(short, 0) == 0 and chart.way_home(0, 1)?.cost == 3
  chart.remove_base(short)
  expect chart.caches.homes.is_empty() and chart.caches.reaches.is_empty()
}
