// A few named rooms, for examples that are walked one step at a time.

import mapwalk { Cost, Exit, ExitState, MappedExit, Order }
import ./audit { Audited }

// Each exit is named for the node that it leads to, and a node lists the exits that its room has
// now.
pub data House {
  rooms: Map<Text, List<Exit>>,
  explorer: Audited = Audited {},
  places: Map<Text, Text> = Map(),
}

pub fn House.new() -> House { House { rooms: Map() } }

// Ada has just joined at the dock, which has these exits.
pub fn House.with_ada(range: Cost, dock: [(Str, Cost)]) -> House {
  var house = House.new()
  house.room("dock", dock)
  house.join("ada", range)
  house
}

pub fn House.room(edit self, name: Str, exits: [(Str, Cost)]) {
  @rooms[name] = exits.map(((to, cost)) => Exit { name: to, cost })
}

pub fn House.join(
  edit self,
  name: Str,
  range: Cost,
  home: Str = "dock",
  has_charger: Bool = false,
  margin: Cost = 0,
) -> ignorable Order {
  @places[name] = home
  @explorer.add_walker(name, range, home, @rooms[home], has_charger, margin)
}

// The walker has to have been sent to this node. Its way back is the exit to where it came from.
pub fn House.arrive(
  edit self,
  name: Str,
  node: Str,
  has_charger: Bool = false,
  charge: Cost? = none,
) -> ignorable Order {
  expect @explorer.next(name) == :go(node)
  back = replace(edit @places[name], node)
  @explorer.arrive(name, node, @rooms[node], back, charge, has_charger)
}

// The same, for a walker that's already under way, and finds that the room has just these exits.
pub fn House.arrive_to_find(
  edit self,
  name: Str,
  node: Str,
  exits: [(Str, Cost)],
  charge: Cost? = none,
) -> ignorable Order {
  expect @explorer.model.team[name].trip is not none
  @room(node, exits)
  @arrive(name, node, charge: charge)
}

// The walker has to have been sent to this node, and names no way back.
pub fn House.drop_into(
  edit self,
  name: Str,
  node: Str,
  has_charger: Bool = false,
) -> ignorable Order {
  expect @explorer.next(name) == :go(node)
  @places[name] = node
  @explorer.arrive(name, node, @rooms[node], back: none, has_charger: has_charger)
}

pub fn House.blocked(edit self, name: Str, charge: Cost? = none) -> ignorable Order {
  @explorer.blocked(name, charge)
}

// The walker looks again, and finds that its room now has just these exits.
pub fn House.look(edit self, name: Str, exits: [(Str, Cost)]) -> ignorable Order {
  @room(@places[name], exits)
  @explorer.look(name, @rooms[@places[name]])
}

// The walker has to have been told to recharge.
pub fn House.recharge(edit self, name: Str) -> ignorable Order {
  expect @explorer.next(name) == :recharge
  @explorer.recharged(name)
}

pub fn House.mapped(self, node: Str, name: Str) -> MappedExit? {
  @explorer.real.map().exits.first_where(exit => exit.node == node and exit.name == name)
}

pub fn House.cost(self, node: Str, name: Str) -> Cost? { @mapped(node, name)?.cost }

pub fn House.state(self, node: Str, name: Str) -> ExitState? { @mapped(node, name)?.state }

pub fn House.chargers(self) -> List<Text> { @explorer.real.map().chargers }

// Each pair of rooms is joined both ways. A scout walks all of those passages, and is removed.
pub fn House.scouted(passages: [(Str, Str, Int)], chargers: [Str]) -> House {
  var house = House.new()
  for (a, b, cost) in passages {
    house.rooms.get_or_insert(a, []).push(Exit { name: b, cost })
    house.rooms.get_or_insert(b, []).push(Exit { name: a, cost })
  }

  house.join("scout", 1_000)
  while not house.explorer.real.is_finished() {
    if house.explorer.next("scout") is :go(node) {
      house.arrive("scout", node, chargers.has(node))
    } else {
      house.recharge("scout")
    }
  }

  house.explorer.remove_walker("scout")
  house
}

// A passer-by reports the room's exits as they now are.
pub fn House.glance(edit self, room: Str, has_charger: Bool = false) {
  @explorer.glance(room, @rooms[room], has_charger)
}

pub fn House.add_exit(edit self, room: Str, name: Str, cost: Cost) {
  @rooms[room].push(Exit { name, cost })
  @glance(room)
}

pub fn House.overlook(edit self, room: Str, name: Str) {
  @rooms[room].retain(exit => exit.name != name)
  @glance(room)
}
