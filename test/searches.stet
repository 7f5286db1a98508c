// Explores worlds in which a walker would search the same ground again and again, through the built
// package. Each has to be mapped within 10 seconds.

import mapwalk { Exit, Explorer, Order }

// Each exit is named for the node that it leads to, and costs 1. It's one-way unless that node has
// one that leads back.
data World {
  neighbors: List<List<Int>> = [],
  home: Int = 0,
  // The exits that nobody can get through, by their two ends.
  locked: Set<(Int, Int)> = Set(),
  // These nodes also list a cliff, which nobody can afford.
  cliffs: Set<Int> = Set(),
  chargers: Set<Int> = Set(),
}

fn World.exits(self, node: Int) -> List<Exit> {
  var exits = @neighbors[node].map(neighbor => Exit { name: "{neighbor}", cost: 1 })
  if @cliffs.has(node) { exits.push(Exit { name: "cliff", cost: 2_000_000 }) }
  exits
}

// Returns its square 0,0.
fn World.add_floor(edit self, width: Int, depth: Int) -> ignorable Int {
  corner = @neighbors.size
  for square in 0..width * depth {
    (x, y) = (square % width, square / width)
    beside = [(x + 1, y), (x, y + 1), (x - 1, y), (x, y - 1)].filter(
      ((a, b)) => 0 <= a < width and 0 <= b < depth
    )
    @neighbors.push(beside.map(((a, b)) => corner + width * b + a))
  }

  corner
}

// The floor's first exit goes down to the cellar, by a drop or by a door that's locked from below.
fn floor_and_cellar(width: Int, depth: Int, has_door: Bool) -> World {
  var world = World {}
  world.add_floor(width, depth)
  cellar = world.add_floor(100, 100)
  world.neighbors[0].insert(0, cellar)
  if has_door {
    world.neighbors[cellar].push(0)
    world.locked.add((cellar, 0))
  }

  world
}

// The first two exits drop into one tunnel. Whoever is second can never catch the first.
fn corridor_and_tunnel() -> World {
  var world = World {}
  world.add_floor(25_000, 2)
  tunnel = world.add_floor(50_000, 1)
  world.neighbors.push([tunnel])
  for drop in [world.neighbors.size - 1, tunnel] { world.neighbors[0].insert(0, drop) }
  world
}

// Screen n lists its parent, its submenus, and then any one-way link that it has. Screen 0's parent
// is the login screen, which is the last node.
fn menus(link_from: fn(Int) -> Int?) -> World {
  login = 100_000
  var world = World { home: login }
  for screen in 0..login {
    submenus = List.filled_by(10, i => 10 * screen + 1 + i).filter(other => other < login)
    world.neighbors.push([if screen == 0 { login } else { (screen - 1) / 10 }] + submenus)
    if link_from(screen) is some(other) { world.neighbors[screen].push_unique(other) }
  }

  world.neighbors.push([0])
  world
}

fn section_of(screen: Int) -> Int {
  var section = screen
  while section > 10 { section = (section - 1) / 10 }
  section
}

// Once it's stranded, its margin is set to `late_margin`.
data Walker { range: Int = 1_000_000, late_margin: Int? = none }

// All the walkers have to end at home, but the first few are `stranded`.
// They have to try every exit but the cliffs, unless the map `is_partial`.
fn explore(
  title: Str,
  world: World,
  walkers: [Walker],
  stranded: Int = 0,
  is_partial: Bool = false,
) {
  started = Clock.monotonic()
  var explorer = Explorer.new()
  var places = List.filled(walkers.size, world.home)
  var orders = List<Order>()
  for i, walker in walkers {
    orders.push(explorer.add_walker("{i}", walker.range, "{world.home}", world.exits(world.home)))
  }

  while not explorer.is_finished() {
    if Clock.monotonic() - started >= 10s { panic("{title}: that has to take under 10 seconds") }
    for i, edit order in orders {
      order = match copy order {
        :go(exit) => walk(edit explorer, world, "{i}", edit places[i], exit)
        :recharge => explorer.recharged("{i}")
        :stranded if walkers[i].late_margin is some(margin) => explorer.set_margin("{i}", margin)
        :wait | :stranded => explorer.next("{i}")
      }
    }
  }

  map = explorer.map()
  is_all_found = map.nodes.size == world.neighbors.size
    and map.exits.count(exit => exit.state is :unexplored(_)) == world.cliffs.size
  if not is_all_found and not is_partial { panic("{title}: not all found") }

  for i, order in orders {
    if order != if i < stranded { :stranded } else { :wait } {
      panic("{title}: {i} ended with {order}")
    }
  }

  Console.print("{title}: {(Clock.monotonic() - started).ms()} ms")
}

fn walk(edit explorer: Explorer, world: World, name: Str, edit place: Int, exit: Str) -> Order {
  to = exit.to_int() else panic("not an exit")
  if world.locked.has((place, to)) { return explorer.blocked(name) }
  from = replace(edit place, to)
  back: Text? = if world.neighbors[to].has(from) { "{from}" } else { none }
  explorer.arrive(name, exit, world.exits(to), back, has_charger: world.chargers.has(to))
}

fn explore_with_stranded_walkers() {
  two = [Walker {}, Walker {}]
  explore("case 7, with a drop", floor_and_cellar(300, 300, has_door: false), two, stranded: 1)
  explore("case 7, with a door", floor_and_cellar(300, 300, has_door: true), two, stranded: 1)

  // A narrow floor takes next to no time to map.
  (drop, door) =
    (floor_and_cellar(45_000, 2, has_door: false), floor_and_cellar(45_000, 2, has_door: true))
  in_cellar = Set.of(List.filled_by(20, i => 90_000 + 505 * i))
  explore(
    "a cellar with exits that are too dear",
    World { ..drop, cliffs: in_cellar },
    two,
    stranded: 1,
  )
  charged = World { ..door, chargers: Set.of([1]) }
  explore("a charger above the cellar", charged, two, stranded: 1)
  short = [Walker { late_margin: 999_999 }, Walker {}]
  explore("a walker in the cellar that's short of its margin", charged, short, stranded: 1)
  explore(
    "chargers that only reach part of the cellar",
    World { ..door, chargers: in_cellar },
    [Walker { range: 40 }, Walker {}],
    stranded: 1,
    is_partial: true,
  )
  explore(
    "another walker in the same tunnel",
    corridor_and_tunnel(),
    two + [Walker {}],
    stranded: 2,
  )
}

fn explore_menus() {
  linked = menus(screen => if screen > 10 { 0 } else { none })
  explore("case 8", linked, [Walker {}])
  explore("a home at the main menu", World { ..linked, home: 0 }, [Walker {}])
  explore("four crawlers that recharge", linked, List.filled(4, Walker { range: 200 }))
  explore(
    "no way back to the login",
    World { ..linked, locked: Set.of([(0, linked.home)]) },
    [Walker {}],
    stranded: 1,
  )
  explore(
    "links to each section's menu",
    menus(screen => if screen > 10 { section_of(screen) } else { none }),
    [Walker {}],
  )
  explore(
    "links on every other screen",
    menus(screen => if screen > 10 and screen % 2 == 0 { 0 } else { none }),
    [Walker {}],
  )
}

fn main() {
  explore_menus()
  explore_with_stranded_walkers()
}
