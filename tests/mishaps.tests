// What still holds when edges are one-way or locked, costs are wrong, or reports make no sense.

import mapwalk { Exit, Explorer, Order }
import random
import ./audit { Audited }

type Few = Int where 0 <= it < 4
type Range = Int where 0 <= it <= 20

// What a caller can see of its walkers and the map has to agree, whatever it has reported.
fn check_map(explorer: Explorer) {
  map = explorer.map()
  var holders = Set<Text>()
  for exit in map.exits {
    if exit.state is :unexplored(:assigned(walker)) { expect holders.add(walker) }
    if exit.state is :leads_to(node) { expect map.nodes.has(node) }
    if explorer.is_finished() { expect exit.state is not :unexplored(:assigned(_) | :queued) }
  }

  has_unexplored = map.exits.any(exit => exit.state is :unexplored(_))
  expect explorer.is_complete() == (not has_unexplored and not map.nodes.is_empty())
}

// A node has an exit for each cost that isn't none, named for its position.
type Costs = [Few?; 3]

fn exits_of(costs: Costs) -> List<Exit> {
  var exits = List<Exit>()
  for i, cost in costs { exits.push(Exit { name: "{i}", cost: cost else continue }) }
  exits
}

data Call { walker: Bool, action: Action, has_charger: Bool }

type Action =
  | add(Range, Few, Costs)
  | arrive(Few, Costs, Few?, Range?)
  | blocked(Range?)
  | look(Costs)
  | mark_blocked(Few, Few)
  | retry(Few, Few)
  | set_margin(Range)
  | recharged
  | next
  | remove

fn make(edit explorer: Audited, name: Str, action: Action, has_charger: Bool) -> Order? {
  match action {
    :add(range, home, costs) =>
      explorer.add_walker(name, range, "{home}", exits_of(costs), has_charger)
    :arrive(node, costs, back, charge) => {
      explorer.arrive(
        name,
        "{node}",
        exits_of(costs),
        back.map(exit => "{exit}"),
        charge,
        has_charger,
      )
    }
    :blocked(charge) => explorer.blocked(name, charge)
    :look(costs) => explorer.look(name, exits_of(costs), has_charger)
    :set_margin(margin) => explorer.set_margin(name, margin)
    :recharged => explorer.recharged(name)
    :next => explorer.next(name)
    :mark_blocked(node, exit) => {
      explorer.mark_blocked("{node}", "{exit}")
      none
    }
    :retry(node, exit) => {
      explorer.retry("{node}", "{exit}")
      none
    }
    :remove => {
      explorer.remove_walker(name)
      none
    }
  }
}

test "any calls at all leave a map that makes sense" (calls: [Call], may_have_chargers: Bool) {
  var explorer = Audited {}
  for name in ["true", "false"] { explorer.add_walker(name, 20, "0", exits_of([1, 1, 1])) }
  for call in calls {
    before = copy explorer.real
    has_charger = may_have_chargers and call.has_charger
    order = make(edit explorer, "{call.walker}", call.action, has_charger) catch _ {
      expect explorer.real.map() == before.map()
      continue
    }

    if order is some(given) { expect explorer.next("{call.walker}") == given }
    check_map(explorer.real)
  }
}

// An exit that leads nowhere is locked. Taking one really costs `extra` more than it says.
data Arc { to: Int?, cost: Int, extra: Int, back: Int? = none }

fn rough_world(edit rng: random.Rng) -> List<List<Arc>> {
  var nodes = List.filled(15, List<Arc>())
  for _ in 0..30 {
    a = rng.below(15)
    b = (a + 1 + rng.below(3)) % 15
    arc = Arc { to: b, cost: rng.below(4), extra: if rng.chance(0.2) { rng.below(4) } else { 0 } }
    (at_a, at_b) = (nodes[a].size, nodes[b].size)
    if rng.chance(0.2) {
      nodes[a].push(arc)
    } else {
      nodes[a].push(Arc { ..arc, back: at_b })
      nodes[b].push(Arc { ..arc, to: if rng.chance(0.1) { none } else { a }, back: at_a })
    }
  }

  nodes
}

fn listed(arcs: [Arc]) -> List<Exit> {
  List.filled_by(arcs.size, i => Exit { name: "{i}", cost: arcs[i].cost })
}

// A passer-by overlooks a known exit and then sees it, or finds it cheaper, or the caller retries
// it.
fn disturb(edit explorer: Audited, edit nodes: List<List<Arc>>, edit rng: random.Rng) {
  exit = copy rng.choice(explorer.real.map().exits) else return
  node = exit.node.to_int() else panic("not a node")
  match rng.below(3) {
    0 => explorer.retry(exit.node, exit.name)
    1 => {
      // It only gets cheaper, so that a walker can still afford a move that's under way.
      edit arc = nodes[node][exit.name.to_int() else panic("not an exit")]
      arc.cost /= 2
    }
    else => explorer.glance(exit.node, listed(nodes[node]).filter(e => e.name != exit.name))
  }

  explorer.glance(exit.node, listed(nodes[node]))
}

test "exploration ends in a world of one-way edges, locked doors and understated costs" {
  explore_rough_world(each(0..300), unsettled_turns: 0)
}

test "exploration ends once a world stops changing under the walkers' plans" (seed: Int) {
  explore_rough_world(seed, unsettled_turns: 100)
}

test "exploration ends in rough or changing worlds that have chargers" (
  seed: Int,
  is_unsettled: Bool,
) {
  set_time_limit(120s)
  explore_rough_world(seed, if is_unsettled { 100 } else { 0 }, chargers: [1, 4, 5, 7, 11])
}

test "exploration ends in rough or changing worlds when walkers have margins" (
  seed: Int,
  is_unsettled: Bool,
  has_chargers: Bool,
) {
  set_time_limit(120s)
  chargers: List<Int> = if has_chargers { [1, 4, 5, 7, 11] } else { [] }
  explore_rough_world(seed, if is_unsettled { 100 } else { 0 }, chargers, has_margins: true)
}

fn explore_rough_world(
  seed: Int,
  unsettled_turns: Int,
  chargers: [Int] = [],
  has_margins: Bool = false,
) {
  var rng = random.new(seed), explorer = Audited {}
  var nodes = rough_world(edit rng)
  range = rng.below(if chargers.is_empty() { 40 } else { 16 })
  var places: List<Int> = [0, 0, 7], charges = List.filled(3, range), alive: List<Int> = [0, 1, 2]
  for i, home in places {
    margin = if has_margins { rng.between(0, range / 3) } else { 0 }
    explorer.add_walker("{i}", range, "{home}", listed(nodes[home]), margin: margin)
  }

  for turn in 0..10_000 {
    if turn < unsettled_turns and rng.chance(0.5) { disturb(edit explorer, edit nodes, edit rng) }
    check_map(explorer.real)
    if explorer.real.is_finished() { break }

    i = rng.choice(alive) else panic("an explorer with no walkers is finished")
    if has_margins and turn < unsettled_turns and rng.chance(0.1) {
      explorer.set_margin("{i}", rng.between(0, range))
    }

    order = explorer.next("{i}")
    if order is :recharge {
      charges[i] = range
      explorer.recharged("{i}")
    }

    :go(exit) = order else continue
    arc = nodes[places[i]][exit.to_int() else panic("not an exit")]
    expect arc.cost <= charges[i]
    charges[i] -= arc.cost + arc.extra
    if charges[i] < 0 {
      explorer.remove_walker("{i}")
      alive.retain(other => other != i)
    } else if arc.to is some(to) {
      places[i] = to
      back = arc.back.map(number => "{number}")
      explorer.arrive("{i}", "{to}", listed(nodes[to]), back, charges[i], chargers.has(to))
    } else {
      explorer.blocked("{i}", charges[i])
    }
  }

  expect explorer.real.is_finished()
}

test "while no move costs more than is listed, an exit costs what it was last listed at" (
  seed: Int,
) {
  set_time_limit(120s)
  var rng = random.new(seed), explorer = Audited {}, place = 0
  var nodes = rough_world(edit rng), charge = 1_000
  explorer.add_walker("ada", charge, "0", listed(nodes[0]))
  for _ in 0..30 {
    order = explorer.next("ada")
    if order is :recharge {
      charge = 1_000
      explorer.recharged("ada")
    }

    :go(exit) = order else continue
    arc = nodes[place][exit.to_int() else panic("not an exit")]
    place = arc.to else break
    charge -= rng.between(0, arc.cost)
    explorer.arrive("ada", "{place}", listed(nodes[place]), arc.back.map(back => "{back}"), charge)

    // Some node's exits are seen to go up or down in price.
    node = rng.below(nodes.size)
    for edit repriced in nodes[node] { repriced.cost = rng.below(4) }
    explorer.glance("{node}", listed(nodes[node]))

    map = explorer.real.map()
    arcs = map.nodes.flat_map(name => nodes[name.to_int() else panic("not a node")])
    expect map.exits.map(known => known.cost) == arcs.map(real => real.cost)
  }
}

test "exits that were overlooked leave no trace once they're listed again" (seed: Int) {
  set_time_limit(120s)
  var rng = random.new(seed), explorer = Audited {}, place = 0
  nodes = rough_world(edit rng)
  explorer.add_walker("ada", 1_000, "0", listed(nodes[0]))
  for _ in 0..20 {
    order = explorer.next("ada")
    if order is :recharge { explorer.recharged("ada") }
    :go(exit) = order else continue
    arc = nodes[place][exit.to_int() else panic("not an exit")]
    if arc.to is some(to) and rng.chance(0.8) {
      place = to
      explorer.arrive("ada", "{to}", listed(nodes[to]), arc.back.map(back => "{back}"))
    } else {
      explorer.blocked("ada", none)
    }
  }

  // Only one of the twins overlooks anything. A passer-by can't afford an exit, so it takes none.
  explorer.remove_walker("ada")
  for node in explorer.real.map().nodes {
    all = listed(nodes[node.to_int() else panic("not a node")])
      .map(exit => { Exit { ..exit, cost: rng.between(1, 4) } })

    var twin = copy explorer
    for _ in 0..2 {
      explorer.glance(node, all.filter(_ => rng.chance(0.5)))
      retried = copy rng.choice(all) else continue
      if rng.chance(0.5) { continue }
      explorer.retry(node, retried.name)
      twin.retry(node, retried.name)
    }

    explorer.glance(node, all)
    twin.glance(node, all)
    expect explorer.real.map() == twin.real.map()
  }
}
