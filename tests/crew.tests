// Robots that take turns in step, in a world that never changes, but whose reports may disagree.

import mapwalk { Cost, Exit, Order }
import ./audit { Audited }

pub data Robot {
  name: Text,
  home: Text,
  range: Cost,
  node: Text,
  charge: Int,
  came_from: Text? = none,
  moves: Int = 0,
  // What it last listed, and was last told.
  exits: List<Exit> = [],
  order: Order = :wait,
}

// How a robot's senses and battery depart from the truth.
pub trait Quirks {
  // What it lists an exit of its node at, or none if it overlooks it.
  listed(self, robot: Robot, exit: Exit) -> Cost?

  // What its next move spends, through an exit as it last listed it, or none if it can't get
  // through.
  spent(self, robot: Robot, exit: Exit) -> Cost?
}

// Each exit is named for the node that it leads to.
pub data Crew {
  rooms: Map<Text, List<Exit>>,
  chargers: Set<Text> = Set(),
  explorer: Audited = Audited {},
  robots: List<Robot> = [],
  // Whether a robot that has nothing to do asks with `look`, and not with `next`.
  keeps_looking: Bool = false,
}

pub fn Crew.of(rooms: [(Str, [(Str, Int)])]) -> Crew {
  Crew {
    rooms: Map.of(rooms, ((room, exits)) => {
      (Text(room), exits.map(((name, cost)) => Exit { name, cost }))
    }),
  }
}

pub fn Crew.join<Q: Quirks>(
  edit self,
  quirks: Q,
  name: Str,
  range: Cost,
  margin: Cost = 0,
  home: Str = "dock",
) {
  var robot = Robot { name, home, range, node: home, charge: range }
  robot.exits = @list(quirks, robot)
  robot.order = @explorer.add_walker(name, range, home, robot.exits, @chargers.has(home), margin)
  @robots.push(robot)
}

fn Crew.list<Q: Quirks>(self, quirks: Q, robot: Robot) -> List<Exit> {
  @rooms[robot.node].filter_map(exit => Exit { ..exit, cost: try quirks.listed(robot, exit) })
}

// Returns whether it's finished within this many rounds. A robot that runs out is removed.
pub fn Crew.finishes<Q: Quirks>(edit self, quirks: Q, rounds: Int) -> Bool {
  for _ in 0..rounds {
    if @explorer.real.is_finished() { break }
    for i in 0..@robots.size { @robots[i] = @take_turn(quirks, @robots[i]) }
    @robots.retain(robot => robot.charge >= 0)
  }

  @explorer.real.is_finished()
}

pub fn Crew.at_home(self) -> List<Text> {
  @robots.filter(robot => robot.node == robot.home).map(robot => robot.name)
}

fn Crew.take_turn<Q: Quirks>(edit self, quirks: Q, take robot: Robot) -> Robot {
  robot.order = match copy robot.order {
    :go(exit) => @walk(quirks, edit robot, exit)
    :recharge => {
      robot.charge = robot.range
      @explorer.recharged(robot.name)
    }
    :wait | :stranded if @keeps_looking => {
      robot.exits = @list(quirks, robot)
      @explorer.look(robot.name, robot.exits)
    }
    :wait | :stranded => @explorer.next(robot.name)
  }

  robot
}

fn Crew.walk<Q: Quirks>(edit self, quirks: Q, edit robot: Robot, to: Str) -> Order {
  // It may be sent through an exit that only another has seen.
  exit = (robot.exits + @rooms[robot.node]).first_where(exit => exit.name == to)
    else panic("not an exit")
  spent = quirks.spent(robot, exit)
  robot.moves += 1
  robot.charge -= spent else return @explorer.blocked(robot.name, robot.charge)
  if robot.charge < 0 {
    @explorer.remove_walker(robot.name)
    return :stranded
  }

  from = replace(edit robot.node, to)
  robot.came_from = from
  robot.exits = @list(quirks, robot)
  back = robot.exits.first_where(other => other.name == from)?.name
  @explorer.arrive(robot.name, to, robot.exits, back, robot.charge, @chargers.has(to))
}
