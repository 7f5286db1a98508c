// Large worlds, for the tests here and the scripts in test/. outing.stet sends walkers into them.

import mapwalk { Cost, Exit }

// Each exit is named for the node that it leads to. It's one-way unless that node has one that
// leads back.
pub data Site {
  neighbors: List<List<Int>> = [],
  home: Int = 0,
  // What every exit is listed at.
  cost: Cost = 1,
  chargers: Set<Int> = Set(),
  // The exits that nobody can get through, by their two ends.
  locked: Set<(Int, Int)> = Set(),
  // These nodes also list a cliff, which nobody can afford.
  cliffs: Set<Int> = Set(),
}

pub fn Site.exits(self, node: Int) -> List<Exit> {
  var exits = @neighbors[node].map(neighbor => Exit { name: "{neighbor}", cost: @cost })
  if @cliffs.has(node) { exits.push(Exit { name: "cliff", cost: 2_000_000 }) }
  exits
}

pub table Heading | dx: Int | dy: Int {
  north           | 0       | -1
  east            | 1       | 0
  south           | 0       | 1
  west            | -1      | 0
}

// The squares are numbered row by row, and this returns the first. Each lists its exits in the
// order given, which decides ties, and so makes for quite a different run.
pub fn Site.add_floor(edit self, width: Int, depth: Int, order: [Heading]) -> ignorable Int {
  corner = @neighbors.size
  for square in 0..width * depth {
    @neighbors.push(order.filter_map(heading => {
      (x, y) = (square % width + heading.dx, square / width + heading.dy)
      if 0 <= x < width and 0 <= y < depth { corner + width * y + x } else { none }
    }))
  }

  corner
}

pub fn Site.floor(side: Int, order: [Heading], cost: Cost = 1) -> Site {
  var site = Site { cost }
  site.add_floor(side, side, order)
  site
}

// It has a charger on each square whose two coordinates both end in 5.
pub fn Site.floor_with_chargers(side: Int, order: [Heading], cost: Cost = 1) -> Site {
  var site = Site.floor(side, order, cost)
  for square in 0..side * side {
    if square % side % 10 == 5 and square / side % 10 == 5 { site.chargers.add(square) }
  }

  site
}
