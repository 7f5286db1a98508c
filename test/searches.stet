// Explores worlds in which a walker would search the same ground again and again, through the built
// package. Each has to be mapped within 10 seconds.

import mapwalk { Exit, Explorer, Order }

// Each exit is named for the node that it leads to, and costs 1. It's one-way unless that node has
// one that leads back.
data World {
  neighbors: List<List<Int>> = [],
  // The exits that nobody can get through, by their two ends.
  locked: Set<(Int, Int)> = Set(),
}

fn World.exits(self, node: Int) -> List<Exit> {
  @neighbors[node].map(neighbor => Exit { name: "{neighbor}", cost: 1 })
}

// Returns its square 0,0.
fn World.add_floor(edit self, side: Int) -> ignorable Int {
  corner = @neighbors.size
  for square in 0..side * side {
    (x, y) = (square % side, square / side)
    beside = [(x + 1, y), (x, y + 1), (x - 1, y), (x, y - 1)].filter(
      ((a, b)) => 0 <= a < side and 0 <= b < side
    )
    @neighbors.push(beside.map(((a, b)) => corner + side * b + a))
  }

  corner
}

// The floor's first exit goes down to the cellar, by a drop or by a door that's locked from below.
fn floor_and_cellar(has_door: Bool) -> World {
  var world = World {}
  world.add_floor(300)
  cellar = world.add_floor(100)
  world.neighbors[0].insert(0, cellar)
  if has_door {
    world.neighbors[cellar].push(0)
    world.locked.add((cellar, 0))
  }

  world
}

data Walker { range: Int = 1_000_000 }

// Every walker's home is node 0. All of them have to end there, but the first few are `stranded`.
fn explore(title: Str, world: World, walkers: [Walker], stranded: Int = 0) {
  started = Clock.monotonic()
  var explorer = Explorer.new(), places = List.filled(walkers.size, 0), orders = List<Order>()
  for i, walker in walkers {
    orders.push(explorer.add_walker("{i}", walker.range, "0", world.exits(0)))
  }

  while not explorer.is_finished() {
    if Clock.monotonic() - started >= 10s { panic("{title}: that has to take under 10 seconds") }
    for i, edit order in orders {
      order = match copy order {
        :go(exit) => walk(edit explorer, world, "{i}", edit places[i], exit)
        :recharge => explorer.recharged("{i}")
        :wait | :stranded => explorer.next("{i}")
      }
    }
  }

  if not explorer.is_complete() or explorer.map().nodes.size != world.neighbors.size {
    panic("{title}: not all found")
  }

  for i, order in orders {
    if order != if i < stranded { :stranded } else { :wait } {
      panic("{title}: {i} ended with {order}")
    }
  }

  Console.print("{title}: {(Clock.monotonic() - started).ms()} ms")
}

fn walk(edit explorer: Explorer, world: World, name: Str, edit place: Int, exit: Str) -> Order {
  to = exit.to_int() else panic("not an exit")
  if world.locked.has((place, to)) { return explorer.blocked(name) }
  from = replace(edit place, to)
  back: Text? = if world.neighbors[to].has(from) { "{from}" } else { none }
  explorer.arrive(name, exit, world.exits(to), back)
}

fn main() {
  two = [Walker {}, Walker {}]
  explore("case 7, with a drop", floor_and_cellar(has_door: false), two, stranded: 1)
  explore("case 7, with a door", floor_and_cellar(has_door: true), two, stranded: 1)
}
