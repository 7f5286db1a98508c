// Two robots map a floor one square at a time, on batteries that are too small for all of it. They
// start at the H, and find a charger at the C, which takes them farther.

import mapwalk { Exit, Explorer, Order, Survey }

const floor: List<Text> = [
  "#######################",
  "#H....#.....#.........#",
  "#.###.#.###.#.#######.#",
  "#...#...#~~..C..#.....#",
  "###.#####~#####.#.#####",
  "#.......~~....#.#.....#",
  "#######################",
]

const range = 36

table Heading | dx: Int | dy: Int | opposite: Str {
  north       | 0       | -1      | "south"
  east        | 1       | 0       | "west"
  south       | 0       | 1       | "north"
  west        | -1      | 0       | "east"
}

data Square { x: Int, y: Int }

fn Square.name(self) -> Text { "{@x},{@y}" }
fn Square.ground(self) -> u8 { floor[@y][@x] }

fn Square.toward(self, heading: Heading) -> Square {
  Square { x: @x + heading.dx, y: @y + heading.dy }
}

// All that a robot can see from a square. A step into or out of mud costs 3, and any other costs 1.
fn Square.exits(self) -> List<Exit> {
  Heading.all.filter(heading => @toward(heading).ground() != '#').map(heading => {
    is_muddy = @ground() == '~' or @toward(heading).ground() == '~'
    Exit { name: heading.name, cost: if is_muddy { 3 } else { 1 } }
  })
}

data Robot { name: Text, square: Square, order: Order }

// Carries out a robot's order, and reports back for its next one.
fn Robot.obey(edit self, edit explorer: Explorer) {
  @order = match @order {
    :go(exit) => {
      heading = Heading.from_name(exit) else panic("every exit is named for a heading")
      @square = @square.toward(heading)
      has_charger = @square.ground() == 'C'
      explorer.arrive(
        @name,
        @square.name(),
        @square.exits(),
        back: heading.opposite,
        has_charger: has_charger,
      )
    }
    :recharge => {
      if @square.ground() == 'C' { Console.print("{@name} recharges at {@square.name()}") }
      explorer.recharged(@name)
    }
    :wait | :stranded => explorer.next(@name)
  }
}

// Draws the floor with a ? on each square that nobody reached, and says why each exit was left.
fn print_map(map: Survey) {
  for y, row in floor {
    var line = ""
    for x, ground in row.bytes {
      is_known = ground == '#' or map.nodes.has(Square { x, y }.name())
      line.push_char(if is_known { Char(ground) } else { '?' })
    }

    Console.print(line)
  }

  for exit in map.exits {
    if exit.state is :unexplored(reason) { Console.print("{exit.name} of {exit.node}: {reason}") }
  }
}

fn main() {
  home = Square { x: 1, y: 1 }
  var explorer = Explorer.new(), robots = List<Robot>(), rounds = 0
  for name in ["ada", "bo"] {
    order = explorer.add_walker(name, range, home.name(), home.exits())
    robots.push(Robot { name, square: home, order })
  }

  while not explorer.is_finished() {
    for edit robot in robots { robot.obey(edit explorer) }
    rounds += 1
  }

  print_map(explorer.map())
  outcome = if explorer.is_complete() { "complete" } else { "incomplete" }
  Console.print("Everyone is home after {rounds} rounds, and the map is {outcome}.")
}
