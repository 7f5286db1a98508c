// Explores worlds of up to 100,000 nodes through the built package, and prints how long each took.

import mapwalk { Cost, Exit, Explorer, Order }
import random

// Each node's neighbors. An exit is named for the neighbor that it leads to, and costs 1.
type World = List<List<Int>>

fn join(edit world: World, a: Int, b: Int) {
  world[a].push(b)
  world[b].push(a)
}

fn floor(side: Int) -> World {
  var world = List.filled(side * side, List<Int>())
  for node in 0..world.size {
    if node % side > 0 { join(edit world, node, node - 1) }
    if node >= side { join(edit world, node, node - side) }
  }

  world
}

// The squares of a floor whose two coordinates both end in 5.
fn floor_chargers(side: Int) -> Set<Int> {
  Set.of(
    List
      .filled_by(side * side, node => node)
      .filter(node => node % side % 10 == 5 and node / side % 10 == 5)
  )
}

fn every_nth(size: Int, gap: Int) -> Set<Int> { Set.of(List.filled_by(size / gap, i => i * gap)) }

fn tree(size: Int, parent_of: fn(Int) -> Int) -> World {
  var world = List.filled(size, List<Int>())
  for node in 1..size { join(edit world, node, parent_of(node)) }
  world
}

fn exits(world: World, node: Int) -> List<Exit> {
  world[node].map(neighbor => Exit { name: "{neighbor}", cost: 1 })
}

fn overlook_home(edit explorer: Explorer, world: World, node: Int) {
  explorer.add_walker("passer-by", 0, "{node}", exits(world, node).filter(exit => exit.name != "0"))
  explorer.remove_walker("passer-by")
}

// A walker that's cut off has its way home overlooked as soon as it has left. With overruns, every
// move costs 2, and the charge is reported. In a cold snap, once the map is complete, each walker's
// margin goes up to its whole range.
type Mishap = cut_off | overruns | cold_snap

fn explore(
  title: Str,
  world: World,
  ranges: [Int],
  mishap: Mishap? = none,
  chargers: Set<Int> = Set(),
  margin: Cost = 0,
) {
  started = Clock.monotonic()
  var explorer = Explorer.new(), places = List.filled(ranges.size, 0), orders = List<Order>()
  var charges = copy ranges, moves = 0
  for i, range in ranges {
    orders.push(explorer.add_walker("{i}", range, "0", exits(world, 0), chargers.has(0), margin))
  }

  while not explorer.is_finished() {
    for i, edit order in orders {
      if mishap == :cold_snap and explorer.is_complete() {
        order = explorer.set_margin("{i}", ranges[i])
      }

      order = match copy order {
        :go(exit) => {
          from = replace(edit places[i], exit.to_int() else panic("not an exit"))
          charges[i] -= if mishap == :overruns { 2 } else { 1 }
          moves += 1
          if charges[i] < 0 { panic("a walker ran out of charge") }
          if mishap == :cut_off and moves == 2 { overlook_home(edit explorer, world, from) }
          charge: Cost? = if mishap == :overruns { charges[i] } else { none }
          explorer.arrive(
            "{i}",
            exit,
            exits(world, places[i]),
            back: "{from}",
            charge,
            chargers.has(places[i]),
          )
        }
        :recharge => {
          if places[i] != 0 and not chargers.has(places[i]) { panic("there's no charger here") }
          charges[i] = ranges[i]
          explorer.recharged("{i}")
        }
        :wait => explorer.next("{i}")
        :stranded => panic("a walker is stranded")
      }
    }
  }

  if not explorer.is_complete() or explorer.map().nodes.size != world.size {
    panic("not all found")
  }

  Console.print("{title}: {moves.with_commas()} moves in {(Clock.monotonic() - started).ms()} ms")
}

fn main() {
  plenty = 1_000_000_000
  var rng = random.new(1)
  menus = tree(100_000, node => rng.below(node))
  explore("floor, 1 walker", floor(316), [plenty])
  explore("floor, 8 walkers that recharge", floor(316), List.filled(8, 5_000))
  explore("floor, 1 walker and 1 of short range", floor(316), [plenty, 100])
  explore("menus, 30 walkers", menus, List.filled(30, plenty))
  explore("menus, 4 walkers that recharge", menus, List.filled(4, 200))
  explore("menus, 1 walker and 1 of short range", menus, [plenty, 14])
  explore("corridor, 2 walkers", tree(100_000, node => node - 1), [plenty, plenty])
  explore("corridor, 1 walker that's cut off", tree(100_000, node => node - 1), [plenty], :cut_off)
  explore("menus, 4 walkers that overrun", menus, List.filled(4, plenty), :overruns)
  explore_with_chargers()
  explore_with_margins()
}

fn explore_with_chargers() {
  // Steps cost 1 here, so this is a floor whose steps cost 10, for walkers of range 300.
  started = Clock.monotonic()
  four = List.filled(4, 30)
  explore("small floor with chargers, 4 walkers", floor(100), four, chargers: floor_chargers(100))
  if Clock.monotonic() - started >= 10s { panic("that has to take under 10 seconds") }

  explore(
    "small floor with chargers, 1 walker and 1 that can't reach them",
    floor(100),
    [30, 8],
    chargers: floor_chargers(100),
  )
  explore(
    "floor with chargers, 4 walkers of long range",
    floor(316),
    List.filled(4, 5_000),
    chargers: floor_chargers(316),
  )
  explore("floor of chargers, 4 walkers", floor(316), four, chargers: every_nth(316 * 316, 1))
  (corridor, chargers) = (tree(100_000, node => node - 1), every_nth(100_000, 10))
  explore("corridor with chargers, 1 walker", corridor, [30], chargers: chargers)
  explore("corridor with chargers, 1 walker that overruns", corridor, [60], :overruns, chargers)
}

fn explore_with_margins() {
  (four, chargers) = (List.filled(4, 34), floor_chargers(100))
  explore("small floor with chargers, 4 walkers with margins", floor(100), four, none, chargers, 4)
  explore(
    "small floor with chargers, 4 walkers in a cold snap",
    floor(100),
    four,
    :cold_snap,
    chargers,
  )
  corridor = tree(100_000, node => node - 1)
  explore("corridor, 1 walker in a cold snap", corridor, [300_000], :cold_snap)
  explore(
    "corridor with chargers, 1 walker in a cold snap",
    corridor,
    [30_000],
    :cold_snap,
    every_nth(100_000, 10_000),
    4,
  )
}
