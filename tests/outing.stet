// Sends walkers round a large site, taking turns in step. It's too large for the model that audits
// the other tests, so this panics if a walker comes to harm or the run doesn't end as it should.

import mapwalk { Cost, Explorer, Order, Survey }
import ./site { Site }

// Once it's stranded, its margin is set to any `late_margin`.
pub data Rover { range: Cost = 1_000_000, margin: Cost = 0, late_margin: Cost? = none }

// One move in every `period` that a walker makes costs `extra` more than is listed.
pub data Overrun { period: Int, extra: Cost }

pub type Mishap =
  // The way home is overlooked as soon as the first walker has left.
  | cut_off
  // Each arrival then gives the walker's charge.
  | overruns(Overrun)
  // Once the map is complete, each walker's margin goes up to its whole range.
  | cold_snap

// When a walker is asked for its order with `next`.
pub type Asking =
  // On each turn that it's waiting or stranded, as in README.md's loop.
  | while_standing
  // Only on those that it's waiting.
  | unless_stranded
  // Before each turn too, whatever it was last told.
  | on_every_turn

pub data Outing {
  site: Site,
  rovers: List<Rover>,
  mishap: Mishap? = none,
  asking: Asking = :while_standing,
  time_limit: Duration? = none,
  // The first this many have to end stranded. The others never may be, and have to end at home.
  stranded: Int = 0,
  // Unless it is, they have to find every node, and try every exit but the cliffs.
  is_partial: Bool = false,
}

pub data Outcome { map: Survey, moves: Int, time: Duration }

// Where a rover really is, and what it really has left.
data Body { name: Text, rover: Rover, node: Int, charge: Int, order: Order, moves: Int = 0 }

// The title is for the message if it panics.
pub fn Outing.explore(self, title: Str) -> Outcome {
  started = Clock.monotonic()
  var explorer = Explorer.new(), bodies = List<Body>()
  for i, rover in @rovers { bodies.push(@join(edit explorer, "{i}", rover)) }
  while not explorer.is_finished() {
    if @time_limit is some(limit) and Clock.monotonic() - started >= limit {
      panic("{title}: that has to take under {limit}")
    }

    for i, edit body in bodies {
      @take_turn(edit explorer, edit body)
      if body.charge < 0 { panic("{title}: {i} ran out of charge") }
      if body.order is :stranded and i >= @stranded { panic("{title}: {i} is stranded") }
    }
  }

  for i, body in bodies {
    is_home = body.order is :wait and body.node == @site.home
    is_right = if i < @stranded { body.order is :stranded } else { is_home }
    if not is_right { panic("{title}: {i} ended at {body.node} with {body.order}") }
  }

  map = explorer.map()
  is_all_found = map.nodes.size == @site.neighbors.size
    and map.exits.count(exit => exit.state is :unexplored(_)) == @site.cliffs.size
    and explorer.is_complete() == @site.cliffs.is_empty()
  if not is_all_found and not @is_partial { panic("{title}: not all found") }
  Outcome { map, moves: bodies.sum(body => body.moves), time: Clock.monotonic() - started }
}

// Explores, and prints how long that took.
pub fn Outing.time(self, title: Str) -> ignorable Duration {
  outcome = @explore(title)
  Console.print("{title}: {outcome.moves.with_commas()} moves in {outcome.time.ms()} ms")
  outcome.time
}

fn Outing.join(self, edit explorer: Explorer, name: Str, rover: Rover) -> Body {
  home = @site.home
  (exits, has_charger) = (@site.exits(home), @site.chargers.has(home))
  order = explorer.add_walker(name, rover.range, "{home}", exits, has_charger, rover.margin)
  Body { name, rover, node: home, charge: rover.range, order }
}

fn Outing.take_turn(self, edit explorer: Explorer, edit body: Body) {
  if @asking is :on_every_turn { body.order = explorer.next(body.name) }
  if @mishap == :cold_snap and explorer.is_complete() {
    body.order = explorer.set_margin(body.name, body.rover.range)
  }

  body.order = match copy body.order {
    :go(exit) => @walk(edit explorer, edit body, exit)
    :recharge => {
      if body.node != @site.home and not @site.chargers.has(body.node) { panic("no charger here") }
      body.charge = body.rover.range
      explorer.recharged(body.name)
    }
    :stranded if @asking is :unless_stranded => :stranded
    :stranded if body.rover.late_margin is some(margin) => explorer.set_margin(body.name, margin)
    :wait | :stranded => explorer.next(body.name)
  }
}

fn Outing.walk(self, edit explorer: Explorer, edit body: Body, exit: Str) -> Order {
  to = exit.to_int() else panic("not an exit")
  if @site.locked.has((body.node, to)) { return explorer.blocked(body.name) }

  from = replace(edit body.node, to)
  body.moves += 1
  body.charge -= @site.cost
  if @mishap == :cut_off and body.moves == 2 { @overlook_home(edit explorer, from) }

  var charge: Cost? = none
  if @mishap is some(:overruns(overrun)) {
    if body.moves % overrun.period == 0 { body.charge -= overrun.extra }
    charge = Cost.of(body.charge)
  }

  back: Text? = if @site.neighbors[to].has(from) { "{from}" } else { none }
  explorer.arrive(body.name, exit, @site.exits(to), back, charge, @site.chargers.has(to))
}

// It's `Audited.glance`, for an explorer that has no model beside it.
fn Outing.overlook_home(self, edit explorer: Explorer, node: Int) {
  exits = @site.exits(node).filter(exit => exit.name != "{@site.home}")
  explorer.add_walker("passer-by", 0, "{node}", exits)
  explorer.remove_walker("passer-by")
}
