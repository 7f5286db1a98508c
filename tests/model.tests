// A slow, plain account of what has been reported, written from README.md and NOTES.md. It shares
// no code with the package, and works every route out from nothing.

import mapwalk { Exit, Reason }

pub type State = untried | missing | leads_to(Int) | blocked | gone | set_aside

// Nodes and doors are known by their positions in the model's lists.
pub data Door {
  node: Int,
  name: Text,
  listed: Int,
  // What its own last measured move spent, or 0 if that was no more than was listed.
  measured: Int? = none,
  // What the last overrun that named it as the way back spent, or 0 if it was listed higher.
  assumed: Int = 0,
  // Where it was last reported to lead.
  beyond: Int? = none,
  is_blocked: Bool = false,
  is_seen: Bool = true,
  // How often it has been made worse since an untried door was last tried, and the most that it has
  // been made to cost after the tenth time.
  strikes: Int = 0,
  stuck_cost: Int? = none,
  // It has been shut after the tenth time.
  is_set_aside: Bool = false,
}

pub fn Door.state(self) -> State {
  if not @is_seen {
    return if @is_blocked or @beyond is not none { :gone } else { :missing }
  }

  if @is_blocked { return :blocked }
  if @is_set_aside { return :set_aside }
  if @beyond is some(node) { :leads_to(node) } else { :untried }
}

pub fn Door.cost(self) -> Int {
  max(max(@listed, @measured else @assumed), @stuck_cost else 0)
}

pub fn Door.is_disputed(self) -> Bool { @stuck_cost is not none or @is_set_aside }

pub fn Door.is_shut(self) -> Bool { @is_blocked or not @is_seen }

// The door as a report leaves it, which may be a strike.
fn Door.change_to(edit self, take now: Door) {
  (is_dearer, is_shut) = (now.cost() > @cost(), now.is_shut() and not @is_shut())
  if is_dearer or is_shut { now.strikes += 1 }
  if is_dearer and now.strikes > 10 { now.stuck_cost = now.cost() }
  if is_shut and now.strikes > 10 { now.is_set_aside = true }

  self = now
}

pub data Trip { door: Int, cost: Int, margin: Int, was_untried: Bool }

pub data Member {
  home: Int,
  range: Int,
  margin: Int,
  node: Int,
  charge: Int,
  trip: Trip? = none,
  // If it's on its way to a stop or home, the ones that its orders so far could be for.
  goals: List<Int> = [],
  was_cut_off: Bool = false,
  // Where its last move would have led, if that was blocked.
  missed: Int? = none,
  is_retreating: Bool = false,
}

// A member that has no margin, but whose range and charge are both that much less.
pub fn Member.less_margin(self) -> Member {
  Member { ..self, range: @range - @margin, margin: 0, charge: @charge - @margin }
}

pub data Model {
  nodes: List<Text> = [],
  doors: List<Door> = [],
  team: Map<Text, Member> = Map(),
  chargers: Set<Int> = Set(),
}

pub fn Model.door(self, node: Int, name: Str) -> Int? {
  @doors.find_where(door => door.node == node and door.name == name)
}

fn Model.see(edit self, name: Str, exits: [Exit]) -> Int {
  if not @nodes.has(name) { @nodes.push(name) }
  node = @nodes.find(name) else panic("it was just added")
  for edit door in @doors {
    if door.node != node { continue }
    listed = exits.first_where(exit => exit.name == door.name)?.cost
    door.change_to(Door { ..door, is_seen: listed is not none, listed: listed else door.listed })
  }

  for exit in exits {
    if @door(node, exit.name) is none {
      @doors.push(Door { node, name: exit.name, listed: exit.cost })
    }
  }

  node
}

pub fn Model.add_walker(edit self, name: Str, range: Int, margin: Int, home: Str, exits: [Exit]) {
  node = @see(home, exits)
  @team[name] = Member { home: node, range, margin, node, charge: range }
}

pub fn Model.arrive(edit self, name: Str, place: Str, exits: [Exit], back: Text?, charge: Int?) {
  was = @team[name]
  trip = was.trip else panic("the walker was moving")
  @attempt(trip)
  node = @see(place, exits)
  @doors[trip.door].is_blocked = false
  @doors[trip.door].beyond = node
  spent = was.charge - (charge else was.charge)
  is_overrun = spent > @doors[trip.door].listed
  if charge is not none {
    measured = if is_overrun { spent } else { 0 }
    @doors[trip.door].change_to(Door { ..@doors[trip.door], measured })
  }

  if back is some(exit) and @door(node, exit) is some(id) {
    @doors[id].beyond = was.node
    if is_overrun {
      assumed = if @doors[id].listed > spent { 0 } else { spent }
      @doors[id].change_to(Door { ..@doors[id], assumed })
    }
  }

  @team[name] = Member { ..was, node, charge: charge else (was.charge - trip.cost), missed: none }
  @team[name].end_trip()
}

fn Model.attempt(edit self, trip: Trip) {
  if @doors[trip.door].is_blocked or @doors[trip.door].beyond is not none { return }
  for edit door in @doors { door.strikes = 0 }
}

// It chooses afresh if its margin has changed on the way.
fn Member.end_trip(edit self) {
  if @trip.take()?.margin == @margin { return }
  @goals = []
  @is_retreating = false
}

pub fn Model.look(edit self, name: Str, exits: [Exit]) { _ = @see(@nodes[@team[name].node], exits) }

pub fn Model.is_stop(self, member: Member, node: Int) -> Bool {
  node == member.home or @chargers.has(node)
}

pub fn Model.blocked(edit self, name: Str, charge: Int?) {
  trip = @team[name].trip else panic("the walker was moving")
  @team[name].end_trip()
  @attempt(trip)
  @doors[trip.door].change_to(Door { ..@doors[trip.door], is_blocked: true })
  @team[name].missed = @doors[trip.door].beyond
  if charge is some(left) { @team[name].charge = left }
}

pub fn Model.mark_blocked(edit self, node: Str, exit: Str) {
  edit door = @doors.first_where(door => @nodes[door.node] == node and door.name == exit)
    else panic("it's on the map")
  expect door.beyond is not none
  door.change_to(Door { ..door, is_blocked: true })
}

pub fn Model.retry(edit self, node: Str, exit: Str) {
  for edit door in @doors {
    if @nodes[door.node] != node or door.name != exit { continue }
    (door.measured, door.assumed) = (none, 0)
    (door.strikes, door.stuck_cost, door.is_set_aside) = (0, none, false)
    door.is_blocked = false
  }
}

pub type Heading = away | toward

// The same map, as it would be if every door were open, and none were set aside.
pub fn Model.opened(self) -> Model {
  Model {
    ..self,
    doors: @doors.map(door => Door {
      ..door,
      is_blocked: false,
      is_seen: true,
      is_set_aside: false,
    }),
  }
}

// The cheapest known cost between one node and each of the others.
pub fn Model.costs(self, heading: Heading, node: Int) -> List<Int?> {
  var costs: List<Int?> = List.filled(@nodes.size, none), has_changed = true
  costs[node] = 0
  while has_changed {
    has_changed = false
    for door in @doors {
      :leads_to(to) = door.state() else continue
      (near, far) = if heading is :away { (door.node, to) } else { (to, door.node) }
      cost = (costs[near] else continue) + door.cost()
      if costs[far] is some(known) and known <= cost { continue }
      costs[far] = cost
      has_changed = true
    }
  }

  costs
}

// For each stop that's joined to a home, the least range that would get a walker between the two,
// and what it costs between that stop and each node.
fn Model.hops(self, heading: Heading, home: Int) -> List<(Int, List<Int?>)> {
  costs = Map.of(@chargers.keys() + [home], stop => (stop, @costs(heading, stop)))
  var ranges = Map.of_pairs([(home, 0)]), changed: List<Int> = [home]
  while changed.pop() is some(stop) {
    for charger in @chargers {
      range = max(ranges[stop], costs[stop][charger] else continue)
      if is_within(ranges.get(charger), range) { continue }
      ranges[charger] = range
      changed.push(charger)
    }
  }

  ranges.map((stop, range) => (range, costs[stop]))
}

// For each untried door that a walker could go to from this home and return, the range it needs.
pub fn Model.round_trips(self, home: Int) -> Map<Int, Int> {
  var trips = Map<Int, Int>()
  hops_back = @hops(:toward, home)
  for (range_there, away) in @hops(:away, home) {
    for (range_back, toward) in hops_back {
      for id, door in @doors {
        if door.state() is :untried
            and away[door.node] is some(there)
            and toward[door.node] is some(back) {
          needed = max(max(range_there, range_back), there + 2 * door.cost() + back)
          trips[id] = min(needed, trips.get(id) else needed)
        }
      }
    }
  }

  trips
}

// The least of the costs between any of these nodes and each of the others.
fn Model.least_costs(self, heading: Heading, nodes: [Int]) -> List<Int?> {
  all = nodes.map(node => @costs(heading, node))
  List.filled_by(@nodes.size, node => all.filter_map(costs => costs[node]).min())
}

// Home, and the chargers that this member could get home from.
pub fn Model.counted_stops(self, member: Member) -> List<Int> {
  var stops: List<Int> = [member.home]
  while @chargers.any(charger => not stops.has(charger)) {
    costs = @least_costs(:toward, stops)
    more = @chargers.filter(node => not stops.has(node) and is_within(costs[node], member.range))
    if more.is_empty() { break }
    for charger in more { stops.push(charger) }
  }

  stops
}

pub fn is_within(cost: Int?, charge: Int) -> Bool { cost is some(known) and known <= charge }

// What it costs to get from each node to a stop that counts.
pub fn Model.reserves(self, member: Member) -> List<Int?> {
  @least_costs(:toward, @counted_stops(member))
}

pub fn Model.can_get_home(self, member: Member) -> Bool {
  is_within(@reserves(member)[member.node], member.charge)
}

pub fn Model.is_cut_off(self, member: Member) -> Bool {
  not @can_get_home(member) and @opened().can_get_home(member)
}

// The map with the doors that this member counts on to get home.
pub fn Model.counted_on(self, member: Member) -> Model {
  if @is_cut_off(member) { @opened() } else { self }
}

// The whole cost of the cheapest way that a member can afford to each stop that it can get to.
pub fn Model.ways_to_stops(self, member: Member) -> Map<Int, Int> {
  var totals = Map<Int, Int>(), starts: List<(Int, Int, Int)> = [(member.node, member.charge, 0)]
  while starts.pop() is some((start, charge, so_far)) {
    for node, stretch in @costs(:away, start) {
      if not @is_stop(member, node) or not is_within(stretch, charge) { continue }
      total = so_far + (stretch else continue)
      if is_within(totals.get(node), total) { continue }
      totals[node] = total
      starts.push((node, member.range, total))
    }
  }

  totals
}

// Whether a door begins one of the cheapest ways to a stop that a member can afford.
pub fn Model.is_on_way(self, member: Member, door: Door, stop: Int) -> Bool {
  node = door.beyond else return false
  after = Member { ..member, node, charge: member.charge - door.cost() }
  door.node == member.node
    and @ways_to_stops(after).get(stop) is some(rest)
    and @ways_to_stops(member).get(stop) == door.cost() + rest
}

// The untried doors that a member's present charge covers: getting there, going through and back,
// and reaching a stop that counts, given what that costs from each node.
pub fn Model.affordable(self, member: Member, reserves: [Int?]) -> List<Int> {
  var ids = List<Int>()
  costs = @costs(:away, member.node)
  for id, door in @doors {
    if door.state() is :untried
        and costs[door.node] is some(there)
        and is_within(reserves[door.node], member.charge - there - 2 * door.cost()) {
      ids.push(id)
    }
  }

  ids
}

// The nearest stop that counts where, once full, a member could afford a door that isn't held.
pub fn Model.stop_with_work(self, member: Member, held: [Int]) -> Int? {
  reserves = @counted_on(member).reserves(member)
  stops = @ways_to_stops(member).map((node, cost) => (node, cost)).filter(((node, _)) => {
    full = Member { ..member, node, charge: member.range }
    reserves[node] == 0 and @affordable(full, reserves).any(id => not held.has(id))
  })

  stops.min_by(((node, cost)) => (cost, -node))?.0
}

pub fn Model.is_short(self, member: Member) -> Bool {
  terms = @counted_on(member)
  terms.can_get_home(member) and not terms.can_get_home(member.less_margin())
}

// The nearest stop that counts, of those that a member can get to by spending its margin.
pub fn Model.refuge(self, member: Member) -> Int? {
  counted = @counted_on(member).counted_stops(member.less_margin())
  stops = @ways_to_stops(member).map((node, cost) => (node, cost))
  stops.filter(((node, _)) => counted.has(node)).min_by(((node, cost)) => (cost, -node))?.0
}

pub fn Model.must_retreat(self, member: Member) -> Bool {
  if member.margin == 0 { return false }
  @is_short(member)
    or (member.is_retreating and not @is_stop(member, member.node) and @refuge(member) is not none)
}

// Why each untried door is unexplored, supposing that nobody holds it.
pub fn Model.reasons(self) -> Map<Int, Reason> {
  able = @team.values().filter(member => @can_get_home(member))
  reaches = able.map(member => {
    (
      member.range,
      Map.of_pairs(@round_trips(member.home).map((id, range) => (id, range + member.margin))),
    )
  })

  var reasons = Map<Int, Reason>()
  for id, door in @doors {
    if door.state() is not :untried { continue }
    reasons[id] = if able.is_empty() {
      :no_walker
    } else if reaches.any(((range, trips)) => trips.get(id) is some(cost) and cost <= range) {
      :queued
    } else if reaches.filter_map(((_, trips)) => trips.get(id)).min() is some(least) {
      :out_of_range(least)
    } else {
      :no_route
    }
  }

  reasons
}
