// Directs one or more walkers through an unknown graph, and brings each one home before its range
// runs out.
//
// Add each walker to an Explorer, and do what its Order says. Every report returns the walker's
// next Order.

pub module

import ./src/atlas { Edge, has_distinct_names }
import ./src/chart { Chart }
import ./src/journeys { Base }
import ./src/survey
import ./src/team { Team }
import ./src/walker { Walker }

pub type Cost = atlas.Cost
pub type Exit = atlas.Exit
pub type Survey = survey.Survey
pub type MappedExit = survey.MappedExit
pub type ExitState = survey.ExitState
pub type Reason = survey.Reason

pub type Order =
  // Take the exit with this name, and then call `arrive` or `blocked`.
  | go(Text)
  // Recharge here, at home or at a charger, and then call `recharged`.
  | recharge
  // Stay home. Others may yet find something for this walker, so ask again with `next`.
  | wait
  // Stay put, since the walker can't afford any usable way home. Ask again with `next` or `look`.
  | stranded

// Why a call was refused. A refused call changes nothing.
pub type Problem =
  | unknown_walker(Text)
  | duplicate_walker(Text)
  | duplicate_exit(Text)
  | unknown_exit(Text)
  | unknown_destination(Text)
  | not_moving(Text)
  | still_moving(Text)
  | charge_over_range
  | margin_over_range

Problem is Shown {
  fn text(self) -> Text {
    match self {
      :unknown_walker(name) => "there's no walker named {name}"
      :duplicate_walker(name) => "there's already a walker named {name}"
      :duplicate_exit(name) => "the node has two exits named {name}"
      :unknown_exit(name) => "the node has no exit named {name}"
      :unknown_destination(name) => "the exit named {name} isn't known to lead anywhere"
      :not_moving(name) => "{name} wasn't told to go anywhere"
      :still_moving(name) => "{name} hasn't reported how its move ended"
      :charge_over_range => "the charge is more than the walker's range"
      :margin_over_range => "the margin is more than the walker's range"
    }
  }
}

pub type Explorer { internal readonly chart: Chart, internal readonly team: Team }
  claim every pub method {
    if fails { identical(self, old self) }
  }
  claim every _, walker in @team.walkers { walker.is_on(@chart) }

pub fn Explorer.new() -> Explorer { Explorer { chart: Chart.new(), team: Team.new() } }

// Adds a walker that's standing at its home, fully charged. `range` is what it can spend between
// charges, and `exits` are all of its home's exits. Other walkers can only recharge there if it
// `has_charger`. It plans to reach every stop with at least its `margin` left.
pub fn Explorer.add_walker(
  edit self,
  name: Str,
  range: Cost,
  home: Str,
  exits: [Exit],
  has_charger: Bool = false,
  margin: Cost = 0,
) -> ignorable Order fails Problem {
  claim succeeds
    == (not (old @team.walkers).has(name) and is_valid_report(exits, none) and margin <= range)
  claim if succeeds {
    @is_right_order(name, result) and @team.keeps_others(old @team, name)
  }

  // The walker starts at its home with a full charge, and the map gains just what was reported.
  claim if succeeds {
    node = @team.walkers[name].node
    @team.walkers[name].at_rest() == Walker { home: node, range, margin, node, charge: range }
      and @chart.atlas.nodes[node].name == home
      and @chart.atlas.lists(node, exits)
      and @chart.atlas.leaves_out_others(node, exits)
      and @chart.atlas.follows_report(old @chart.atlas, node, exits)
      and @chart.atlas.keeps_score(old @chart.atlas, none)
      and @chart.has_chargers_of(old @chart, node, has_charger)
  }

  if @team.walkers.has(name) { fail :duplicate_walker(name) }
  check_exits(exits, none)
  if margin > range { fail :margin_over_range }

  id = @chart.add_home(home, exits, range)
  @chart.add_base(Base { home: id, range: range - margin })
  if has_charger { @chart.add_charger(id) }
  @team.add(name, range, margin, id)
  @direct(name)
}

// Reports that a walker took the exit that it was told to, and is now at `node`, which has these
// exits. `back` names the one that leads back the way it came, or is none if the edge is one-way.
// `charge` is what the walker has left, if it can tell. Otherwise the exit's cost is believed. If
// the move cost more than was listed, the way back is taken to cost as much until it's measured.
// Once any report says that a node `has_charger`, every walker may recharge there.
pub fn Explorer.arrive(
  edit self,
  name: Str,
  node: Str,
  exits: [Exit],
  back: Text?,
  charge: Cost? = none,
  has_charger: Bool = false,
) -> ignorable Order fails Problem {
  spec was = (old @team.walkers)[name]

  claim succeeds == ((old self).can_end_move(name, charge) and is_valid_report(exits, back))
  claim if succeeds {
    @is_right_order(name, result) and @team.keeps_others(old @team, name)
  }

  // The walker is at the node, and has paid for its move. The map gains just what was reported.
  claim if succeeds and was.move is some(ended) {
    here = @team.walkers[name].node
    measured: Int? = if charge is some(left) { max(was.charge - left, 0) } else { none }
    @team.walkers[name].has_stopped(was, here, charge else (was.charge - ended.cost))
      and @chart.atlas.nodes[here].name == node
      and @chart.atlas.lists(here, exits)
      and @chart.atlas.leaves_out_others(here, exits)
      and @chart.atlas.follows_move(old @chart.atlas, ended.edge, here, exits, back, measured)
      and @chart.atlas.keeps_score(old @chart.atlas, ended.edge)
      and @chart.has_chargers_of(old @chart, here, has_charger)
  }

  walker = @team.walkers.get(name) else fail :unknown_walker(name)
  move = walker.move else fail :not_moving(name)
  check_exits(exits, back)
  check_charge(charge, walker.range)

  // A walker may gain charge on the way, as by going downhill, but no plan counts on that.
  spent: Cost? = if charge is some(left) { max(walker.charge - left, 0) } else { none }
  charge_left = charge else (walker.charge - move.cost)
  id = @chart.record_move(move.edge, node, exits, back, spent)
  if has_charger { @chart.add_charger(id) }
  @team.stop_at(name, id, charge_left)
  @direct(name)
}

// Reports that a walker couldn't get through the exit that it was told to take, and is back where
// it set out from. The exit counts as tried, and nobody is sent through it until `retry`.
// Pass the `charge` that it has left, unless the attempt cost nothing.
pub fn Explorer.blocked(edit self, name: Str, charge: Cost? = none) -> ignorable Order
    fails Problem {
  spec was = (old @team.walkers)[name]

  claim succeeds == (old self).can_end_move(name, charge)
  claim if succeeds {
    @is_right_order(name, result) and @team.keeps_others(old @team, name)
  }

  // The walker has what it says, or else what it set out with. No other exit is marked as blocked.
  claim if succeeds and was.move is some(ended) {
    @team.walkers[name].has_stopped(was, was.node, charge else was.charge)
      and @chart.atlas.blocks_only(old @chart.atlas, ended.edge)
  }

  claim identical(@chart.chargers, old @chart.chargers)

  walker = @team.walkers.get(name) else fail :unknown_walker(name)
  move = walker.move else fail :not_moving(name)
  check_charge(charge, walker.range)

  @chart.block(move.edge)
  @team.stop_at(name, walker.node, charge else walker.charge)
  @direct(name)
}

// Marks an exit as blocked with no walker there, as for the far side of a door that's locked both
// ways. It has to be known to lead somewhere. From then on it's as if a walker had reported it
// `blocked`, and a move that's under way stands.
pub fn Explorer.mark_blocked(edit self, node: Str, exit: Str) fails Problem {
  spec before = old @chart.atlas

  claim identical(@team, old @team) and identical(@chart.chargers, old @chart.chargers)
  claim if before.find_edge(node, exit) is some(id)
      and before.edges[id].beyond(:known) is not none {
    succeeds and @chart.atlas.blocks_only(before, id)
  } else {
    fails
  }

  id = @chart.atlas.find_edge(node, exit) else fail :unknown_exit(exit)
  if @chart.atlas.edges[id].beyond(:known) is none { fail :unknown_destination(exit) }
  @chart.block(id)
}

// Reports all the exits where a walker that isn't moving stands, as when it looks again for one
// that it overlooked. They count as an arrival's do, and so does `has_charger`.
pub fn Explorer.look(
  edit self,
  name: Str,
  exits: [Exit],
  has_charger: Bool = false,
) -> ignorable Order fails Problem {
  spec was = (old @team.walkers)[name]

  claim succeeds
    == ((old @team.walkers).has(name) and was.move is none and is_valid_report(exits, none))
  claim if succeeds {
    @is_right_order(name, result) and @team.keeps_others(old @team, name)
  }

  // The walker keeps its place and its charge. The map gains just what was reported.
  claim if succeeds {
    @team.walkers[name].has_stopped(was, was.node, was.charge)
      and @chart.atlas.lists(was.node, exits)
      and @chart.atlas.leaves_out_others(was.node, exits)
      and @chart.atlas.follows_report(old @chart.atlas, was.node, exits)
      and @chart.atlas.keeps_score(old @chart.atlas, none)
      and @chart.has_chargers_of(old @chart, was.node, has_charger)
  }

  walker = @team.walkers.get(name) else fail :unknown_walker(name)
  if walker.move is not none { fail :still_moving(name) }
  check_exits(exits, none)

  @chart.record(@chart.atlas.nodes[walker.node].name, exits)
  if has_charger { @chart.add_charger(walker.node) }
  @direct(name)
}

// Forgets that an exit was blocked or disputed, or cost more than was listed, so that walkers will
// use it again. If it's known where the exit leads, they count on it at once, even to get home. One
// that's left out has to be listed again first.
pub fn Explorer.retry(edit self, node: Str, exit: Str) fails Problem {
  spec before = old @chart.atlas

  claim identical(@team, old @team) and identical(@chart.chargers, old @chart.chargers)
  claim if before.find_edge(node, exit) is some(id) {
    succeeds and @chart.atlas.changes_only(before, id, before.edges[id].retried())
  } else {
    fails
  }

  @chart.retry(@chart.atlas.find_edge(node, exit) else fail :unknown_exit(exit))
}

// Takes a walker off the team, wherever it is, and leaves its exit to the others.
pub fn Explorer.remove_walker(edit self, name: Str) fails Problem {
  claim succeeds == (old @team.walkers).has(name)
  claim not @team.walkers.has(name) and @team.keeps_others(old @team, name)
  claim identical(@chart.atlas, old @chart.atlas)
    and identical(@chart.chargers, old @chart.chargers)

  walker = @team.walkers.get(name) else fail :unknown_walker(name)
  (base, planning_base) = (walker.base(), walker.planning_base())
  @team.remove(name)
  @release(base)
  @release(planning_base)
}

// Reports that a walker has its full range again. That may be anywhere, as after a rescue.
pub fn Explorer.recharged(edit self, name: Str) -> ignorable Order fails Problem {
  spec was = (old @team.walkers)[name]

  claim succeeds == ((old @team.walkers).has(name) and was.move is none)
  claim if succeeds {
    @is_right_order(name, result) and @team.keeps_others(old @team, name)
  }

  claim if succeeds { @team.walkers[name].has_stopped(was, was.node, was.range) }
  claim identical(@chart, old @chart)

  walker = @team.walkers.get(name) else fail :unknown_walker(name)
  if walker.move is not none { fail :still_moving(name) }

  @team.stop_at(name, walker.node, walker.range)
  @direct(name)
}

// Changes what a walker plans to have left at each stop, and returns its order as `next` does. A
// move that's under way stands, and the walker chooses afresh once that ends.
pub fn Explorer.set_margin(edit self, name: Str, margin: Cost) -> ignorable Order fails Problem {
  spec was = (old @team.walkers)[name]

  claim succeeds == ((old @team.walkers).has(name) and margin <= was.range)
  claim if succeeds { @team.keeps_others(old @team, name) }
  claim if succeeds and was.move is some(move) {
    @team.walkers[name] == Walker { ..was, margin }
      and result is :go(exit)
      and exit == @chart.atlas.edges[move.edge].name
  }

  claim if succeeds and was.move is none {
    @is_right_order(name, result)
      and @team.walkers[name].has_stopped(Walker { ..was, margin }, was.node, was.charge)
  }

  claim identical(@chart.atlas, old @chart.atlas)
    and identical(@chart.chargers, old @chart.chargers)

  walker = @team.walkers.get(name) else fail :unknown_walker(name)
  if margin > walker.range { fail :margin_over_range }

  before = walker.planning_base()
  @chart.add_base(Base { home: walker.home, range: walker.range - margin })
  @team.set_margin(name, margin)
  @release(before)
  @direct(name)
}

// Says what a walker should do now. After `go` or `recharge`, it repeats that order until the
// walker reports.
pub fn Explorer.next(edit self, name: Str) -> Order fails Problem {
  claim succeeds == (old @team.walkers).has(name)
  claim if succeeds { @has_directed(old self, name, result) }

  if not @team.walkers.has(name) { fail :unknown_walker(name) }
  @direct(name)
}

// Whether every exit of every discovered node has been tried. Walkers may still be on their way
// home, so loop until `is_finished`.
pub fn Explorer.is_complete(self) -> Bool {
  claim result
    == (@chart.atlas.nodes.size > 0
      and every edge in @chart.atlas.edges { edge.end is not :untried })

  @chart.atlas.is_complete()
}

// Whether no walker has anything left to do, because each is resting at home or stranded.
pub fn Explorer.is_finished(self) -> Bool {
  claim if result {
    every name, walker in @team.walkers {
      @is_right_order(name, :wait)
        or @is_right_order(name, :stranded)
        or (walker.move is none and walker.is_at_set_aside_way(@chart))
    }
  }

  @team.is_finished(@chart)
}

// The map so far, with the reason that each remaining exit is unexplored.
pub fn Explorer.map(self) -> Survey {
  claim result.nodes == @chart.atlas.nodes.map(node => node.name)
  claim result.chargers == @chart.chargers.keys().sorted().map(id => result.nodes[id])
  claim result.exits.size == @chart.atlas.edges.size
  claim every id, exit in result.exits { survey.shows(exit, @chart, @team, id) }

  survey.survey(@chart, @team)
}

// No two exits share a name, and the way back is one of them.
internal spec fn is_valid_report(exits: [Exit], back: Str?) -> Bool {
  (back is none or any exit in exits { back == exit.name }) and has_distinct_names(exits)
}

fn check_exits(exits: [Exit], back: Str?) fails Problem {
  claim succeeds == is_valid_report(exits, back)

  var names = Set<Text>()
  for at, exit in exits {
    invariant every name: Text {
      names.has(name) == any i in 0..at { exits[i].name == name }
    }

    invariant every i in 0..at {
      every earlier in 0..i { exits[earlier].name != exits[i].name }
    }

    if not names.add(exit.name) { fail :duplicate_exit(exit.name) }
  }

  if back is some(name) and not names.has(name) { fail :unknown_exit(name) }
}

fn check_charge(charge: Cost?, range: Cost) fails Problem {
  if charge is some(left) and left > range { fail :charge_over_range }
}

// Stops keeping a base's ways up to date, unless a walker still goes by them.
fn Explorer.release(edit self, base: Base) {
  if not @team.walkers.any((_, walker) => walker.uses(base)) { @chart.remove_base(base) }
}

// Starts a walker's next move, if it has one to make, and returns its order.
fn Explorer.direct(edit self, name: Str) -> Order {
  proved require @team.walkers.has(name)

  // The order names the very exit that the team's claims are about.
  claim if result is :go(exit) {
    @team.walkers[name].move is some(move) and exit == @chart.atlas.edges[move.edge].name
  }

  claim @has_directed(old self, name, result)

  @team.direct(@chart, name)
  walker = @team.walkers[name]
  if walker.move is some(move) { return :go(@chart.atlas.edges[move.edge].name) }
  if walker.needs_recharge(@chart) { return :recharge }
  if walker.node == walker.home { :wait } else { :stranded }
}

// What each new order promises about its walker.
spec fn Explorer.is_right_order(self, name: Str, order: Order) -> Bool {
  walker = @team.walkers.get(name) else return false
  is_home = walker.node == walker.home
  is_due = (is_home or @chart.chargers.has(walker.node)) and walker.charge < walker.range
  match order {
    :go(exit) => {
      walker.move is some(move)
        and exit == @chart.atlas.edges[move.edge].name
        and walker.may_start(@chart, move)
        and not is_due
    }
    :recharge => walker.move is none and is_due and walker.target() is none
    :wait => walker.move is none and is_home and walker.charge == walker.range
    :stranded => walker.move is none and not is_home and not is_due and walker.is_held_up(@chart)
  }
}

// A walker that's moving has its order repeated. Any other gets a new one, from where it stands.
spec fn Explorer.has_directed(self, before: Explorer, name: Str, order: Order) -> Bool {
  was = before.team.walkers.get(name) else return false
  if was.move is some(move) {
    return identical(self, before)
      and order is :go(exit)
      and exit == @chart.atlas.edges[move.edge].name
  }

  identical(@chart, before.chart)
    and @is_right_order(name, order)
    and @team.walkers[name].has_stopped(was, was.node, was.charge)
    and @team.keeps_others(before.team, name)
}

spec fn Explorer.can_end_move(self, name: Str, charge: Cost?) -> Bool {
  @team.walkers.get(name) is some(walker)
    and walker.move is not none
    and (charge else 0) <= walker.range
}
