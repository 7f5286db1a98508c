// An Explorer with a plain model beside it. After each call, the order and the whole map have to be
// right by the model's account.

import mapwalk { Cost, Exit, ExitState, Explorer, Order }
import ./model { Door, Member, Model, Trip }

pub data Audited { real: Explorer = Explorer.new(), model: Model = Model {} }

pub fn Audited.add_walker(
  edit self,
  name: Str,
  range: Cost,
  home: Str,
  exits: [Exit],
  has_charger: Bool = false,
  margin: Cost = 0,
) -> ignorable Order {
  order = @real.add_walker(name, range, home, exits, has_charger, margin)
  @model.add_walker(name, range, margin, home, exits)
  @obey(name, order, has_charger)
}

pub fn Audited.arrive(
  edit self,
  name: Str,
  node: Str,
  exits: [Exit],
  back: Text?,
  charge: Cost? = none,
  has_charger: Bool = false,
) -> ignorable Order {
  order = @real.arrive(name, node, exits, back, charge, has_charger)
  @model.arrive(name, node, exits, back, charge)
  @obey(name, order, has_charger)
}

pub fn Audited.blocked(edit self, name: Str, charge: Cost?) -> ignorable Order {
  order = @real.blocked(name, charge)
  @model.blocked(name, charge)
  @obey(name, order)
}

pub fn Audited.look(
  edit self,
  name: Str,
  exits: [Exit],
  has_charger: Bool = false,
) -> ignorable Order {
  order = @real.look(name, exits, has_charger)
  @model.look(name, exits)
  @obey(name, order, has_charger)
}

pub fn Audited.recharged(edit self, name: Str) -> ignorable Order {
  order = @real.recharged(name)
  @model.team[name].charge = @model.team[name].range
  @obey(name, order)
}

pub fn Audited.set_margin(edit self, name: Str, margin: Cost) -> ignorable Order {
  order = @real.set_margin(name, margin)
  @model.team[name].margin = margin
  @obey(name, order)
}

pub fn Audited.next(edit self, name: Str) -> Order {
  order = @real.next(name)
  @obey(name, order)
}

pub fn Audited.mark_blocked(edit self, node: Str, exit: Str) {
  @real.mark_blocked(node, exit)
  @model.mark_blocked(node, exit)
  _ = @check_map()
}

pub fn Audited.retry(edit self, node: Str, exit: Str) {
  @real.retry(node, exit)
  @model.retry(node, exit)
  _ = @check_map()
}

pub fn Audited.remove_walker(edit self, name: Str) {
  @real.remove_walker(name)
  _ = @model.team.swap_remove(name)
  _ = @check_map()
}

// A passer-by joins at a node just to list these exits there, and leaves.
pub fn Audited.glance(edit self, node: Str, exits: [Exit], has_charger: Bool = false) {
  @add_walker("passer-by", 0, node, exits, has_charger)
  @remove_walker("passer-by")
}

// Notes any charger that the walker reported, checks its order, and notes the move that it starts.
fn Audited.obey(edit self, name: Str, order: Order, has_charger: Bool = false) -> Order {
  if has_charger { @model.chargers.add(@model.team[name].node) }
  if @model.team[name].trip is none {
    @model.team[name].is_retreating = @model.must_retreat(@model.team[name])
  }

  member = if @model.team[name].is_retreating {
    @model.team[name]
  } else {
    @model.team[name].less_margin()
  }

  if member.trip is some(trip) {
    expect order == :go(@model.doors[trip.door].name)
  } else {
    expect (order == :recharge)
      == (@model.is_stop(member, member.node) and member.charge < member.range)
    if order is :go(exit) {
      @model.team[name].trip = check_trip(@model, member, exit, @model.team[name].margin)
    }
  }

  held = @check_map()
  if member.is_retreating {
    expect not held.has(name)
    if member.trip is none { check_retreat(@model, @model.team[name], order) }
    @model.team[name].goals = []

    // One that can't go on, or has to recharge, chooses afresh.
    @model.team[name].is_retreating = order is :go(_)
    return order
  }

  if order is :wait { check_waiting(@model, member, held) }
  if member.trip is none {
    @model.team[name].goals = if held.has(name) {
      []
    } else {
      check_heading(@model, name, order, held)
    }

    @model.team[name].was_cut_off = @model.is_cut_off(member)
  }

  if order is :stranded { check_stranded(@model, member, held) }
  order
}

fn check_trip(model: Model, member: Member, exit: Str, margin: Int) -> Trip {
  id = model.door(member.node, exit) else panic("the walker is at a node with that exit")
  door = model.doors[id]
  left = member.charge - door.cost()
  expect left >= 0 and (door.state() is :untried or is_way_on(model, member, door))

  reserves = model.counted_on(member).reserves(member)
  if reserves[member.node] is some(from_here) {
    if door.beyond is some(node) {
      expect reserves[node] is some(from_there) and from_there <= left
    } else {
      expect door.cost() + from_here <= left
    }
  }

  Trip { door: id, cost: door.cost(), margin, was_untried: door.state() is :untried }
}

// It's open and known to lead somewhere. If it's set aside, the walker has no other way home.
fn is_way_on(model: Model, member: Member, door: Door) -> Bool {
  door.beyond is not none
    and not door.is_shut()
    and (not door.is_set_aside or model.is_cut_off(member))
}

fn is_held(held: Map<Text, Int>, door: Int) -> Bool { held.any((_, id) => id == door) }

// A walker that isn't making for an exit passes none that it could take. It's on one of the
// cheapest ways that it can afford, to the nearest stop with work or else home. Returns which that
// could be.
fn check_heading(model: Model, name: Str, order: Order, held: Map<Text, Int>) -> List<Int> {
  if order is not :go(_) { return [] }
  member = model.team[name].less_margin()
  door = model.doors[member.trip?.door else panic("the walker was just sent off")]
  terms = model.counted_on(member)
  reserves = terms.reserves(member)
  free = model.affordable(member, reserves).filter(id => not is_held(held, id))
  expect free.all(id => model.doors[id].node != member.node)

  // It keeps to its goal until it gets there, or becomes cut off or stops being so, or can't go on.
  var goals = member.goals.filter(goal => {
    goal != member.node
      and (goal == member.home or goal != member.missed)
      and model.is_cut_off(member) == member.was_cut_off
      and reserves[goal] == 0
      and (goal == member.home or model.ways_to_stops(member).has(goal))
  })

  may_choose = member.goals.is_empty() or goals != member.goals or is_at_shut_door(model, member)
  if may_choose and free.is_empty() {
    goals.push_unique(model.stop_with_work(member, held.values()) else member.home)
  }

  goals.retain(goal => if goal == member.home {
    terms.is_on_way(member, door, goal)
  } else {
    model.is_on_way(member, door, goal)
  })

  expect not goals.is_empty()
  goals
}

// A walker that's retreating is on one of the cheapest usable ways to the nearest stop that counts.
// If it's cut off from them all, it follows its way home as far as that's open.
fn check_retreat(model: Model, member: Member, order: Order) {
  if order is :recharge { return }
  trip = member.trip else {
    expect order == :stranded and model.refuge(member) is none and is_at_shut_door(model, member)
    return
  }

  door = model.doors[trip.door]
  expect is_way_on(model, member, door)
  if model.refuge(member) is some(stop) {
    expect model.is_on_way(member, door, stop)
  } else {
    expect model.opened().is_on_way(member, door, member.home)
  }
}

// It's cut off, and one of the cheapest ways home that it can afford begins with a shut door.
fn is_at_shut_door(model: Model, member: Member) -> Bool {
  model.is_cut_off(member) and model.doors.any(door => {
    door.node == member.node
      and door.state() is :blocked | :gone
      and model.opened().is_on_way(member, door, member.home)
  })
}

// A walker only waits at home, and only if others hold all the exits in its range.
fn check_waiting(model: Model, member: Member, held: Map<Text, Int>) {
  expect member.node == member.home
  expect model.round_trips(member.home).all((id, cost) => cost > member.range or is_held(held, id))
}

// A walker that's cut off is only stranded at a shut door on one of its cheapest ways. Neither it
// nor one that knows no usable way home at all is stranded while it can afford a free exit.
fn check_stranded(model: Model, member: Member, held: Map<Text, Int>) {
  expect not model.can_get_home(member)
  is_cut_off = model.is_cut_off(member)
  reserves = model.counted_on(member).reserves(member)
  if is_cut_off {
    expect is_at_shut_door(model, member) and model.stop_with_work(member, held.values()) is none
  } else if reserves[member.node] is not none {
    return
  }

  costs = model.costs(:away, member.node)
  for id, door in model.doors {
    if door.state() is :untried and costs[door.node] is some(cost) {
      reserve = if is_cut_off { door.cost() + (reserves[door.node] else continue) } else { 0 }
      expect cost + door.cost() + reserve > member.charge or is_held(held, id)
    }
  }
}

// Returns the door that each walker holds. The model doesn't say who should have which.
fn Audited.check_map(self) -> Map<Text, Int> {
  map = @real.map()
  reasons = @model.reasons()
  expect map.nodes == @model.nodes and map.exits.size == @model.doors.size
  expect map.chargers == map.nodes.filter(node => @model.chargers.any(id => map.nodes[id] == node))

  var holdings = Map<Text, Int>()
  for id, door in @model.doors {
    exit = map.exits[id]
    expect exit.node == @model.nodes[door.node] and exit.name == door.name
    expect exit.cost == door.cost() and exit.is_disputed == door.is_disputed()
    if exit.state is :unexplored(:assigned(name)) {
      expect door.state() is :untried and @model.team[name].trip is not none
      expect not holdings.has(name)
      holdings[name] = id
      continue
    }

    state: ExitState = match door.state() {
      :untried => :unexplored(reasons[id])
      :missing => :unexplored(:missing)
      :leads_to(node) => :leads_to(@model.nodes[node])
      :blocked => :blocked
      :gone => :gone
      :set_aside => if door.beyond is none { :unexplored(:set_aside) } else { :set_aside }
    }

    expect exit.state == state
  }

  // A walker holds the exit that it was sent to try, so no two are trying the same one.
  for name, member in @model.team {
    if member.trip is some(trip) and trip.was_untried and reasons.has(trip.door) {
      expect holdings.get(name) == trip.door
    }
  }

  holdings
}
