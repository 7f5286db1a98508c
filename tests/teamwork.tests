// How well walkers share the work, counted in rounds in which each makes one move.

import ./world { Passage, Profile, World }

fn rounds(passages: [Passage], walkers: Int) -> Int {
  var world = World.of(passages, List.filled(walkers, Profile { home: 0, range: 1_000_000 }))
  count = world.run_in_rounds()
  expect world.explorer.real.is_complete()
  count
}

test "extra walkers don't hold up the first in a corridor of small rooms" {
  var passages = List<Passage>()
  for i in 0..50 {
    passages.push(Passage { a: i, b: 100 + i, cost: 1 })
    passages.push(Passage { a: i, b: i + 1, cost: 1 })
  }

  expect rounds(passages, each(2, 3, 8)) <= rounds(passages, 1)
}

test "four walkers explore an open floor in less than half the time of one" {
  var passages = List<Passage>()
  for node in 0..144 {
    if node % 12 < 11 { passages.push(Passage { a: node, b: node + 1, cost: 1 }) }
    if node < 132 { passages.push(Passage { a: node, b: node + 12, cost: 1 }) }
  }

  expect 2 * rounds(passages, 4) < rounds(passages, 1)
}
