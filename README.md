# mapwalk
Directs one or more walkers, such as robots or menu crawlers, through a graph that they can only see one node of at a time. You report each arrival, and it says where that walker goes next. It builds the map, gives each walker a different unexplored exit, and brings it home to recharge before its range runs out.

Add it to a Stet project with `stet add PATH/TO/THIS/FOLDER robots/mapwalk`, and then:

```stet
import robots/mapwalk { Exit, Explorer }

// This stands in for a robot's sensors. Each exit here is named for the room that it leads to.
fn look_around(room: Str) -> List<Exit> {
  match room {
    "dock" => [Exit { name: "hall", cost: 2 }]
    "hall" => [Exit { name: "dock", cost: 2 }, Exit { name: "roof", cost: 9 }]
    else => [Exit { name: "hall", cost: 9 }]
  }
}

fn main() {
  var explorer = Explorer.new(), room = "dock"
  var order = explorer.add_walker("ada", range: 10, home: room, exits: look_around(room))
  while not explorer.is_finished() {
    order = match order {
      :go(exit) => {
        came_from = replace(edit room, exit)
        explorer.arrive("ada", room, look_around(room), back: came_from)
      }
      :recharge => explorer.recharged("ada")
      :wait | :stranded => explorer.next("ada")
    }
  }

  for exit in explorer.map().exits {
    if exit.state is :unexplored(reason) { Console.print("{exit.node} to {exit.name}: {reason}") }
  }
}
```

That prints `hall to roof: needs a range of 22`. demo/main.stet has two robots map a floor, and `stet run demo/main.stet` runs it.

| Call | What it does |
|-|-|
| `add_walker(name, range, home, exits)` | Adds a walker that's at its home, fully charged. Homes and ranges may differ, and walkers may join at any time. |
| `arrive(name, node, exits, back, charge)` | Reports where a move led. `back` is the exit that leads back, or none if the edge is one-way. `charge` is optional, and is what the walker has left. |
| `blocked(name, charge)` | Reports that the walker couldn't get through, and is back where it was. `charge` is optional. |
| `recharged(name)` | Reports that the walker has its full range again. |
| `next(name)` | Repeats a walker's order, or looks for work for one that's waiting. |
| `remove_walker(name)` | Drops a walker, and frees its exit. |
| `retry(node, exit)` | Forgets that an exit was blocked, or cost more than was listed. |
| `is_finished()` | Says whether every walker is resting at home, or stranded. Loop until it's true. |
| `is_complete()` | Says whether every exit of every discovered node has been tried. |
| `map()` | Lists the nodes and exits, with where each exit leads or why it's unexplored. |

The first five return the walker's order: `:go(exit)`, `:recharge`, `:wait` or `:stranded`. Walkers may report in any order. An unexplored exit's reason is `:assigned(walker)`, `:queued`, `:out_of_range(range_needed)`, `:no_route`, `:no_walker` or `:missing`, which src/survey.stet explains.

Nodes and exits are named by any text, compared exactly. An exit's name only has to be unique at its node, but should always lead to the same place, so don't report a browser's Back button as one. Costs and ranges are whole numbers from 0 to 4,294,967,295. A plan may use a walker's last unit of charge, so if your costs are estimates, round them up.

**An edge is only two-way if it costs the same in both directions.** The way back can't be seen until a walker has gone through, so it's taken to cost what the way out does. A walker of range 10 that takes an exit of cost 1, whose way back costs 10, is stranded. If your two directions differ, as on a slope, list the greater cost at both ends.

## What's proved
- A walker that knows a way home is only sent through an exit if its recorded charge covers that exit and then a route home on the map. For an untried exit, that includes coming back through it at the same cost.
- No two walkers hold the same exit at once. A walker is only sent through an untried exit that it holds, and directing another walker never takes that from it while it's going through.
- The map is called complete just when it has a node, and none of its exits is untried. Recording a node puts each of its reported exits on the map, and recording a move marks none as tried but the one that was taken and the way back.
- A call that's refused changes nothing.

## What's only tested
Examples, and generated worlds in which walkers take turns in a random order, test the rest:
- On two-way edges with truthful costs, a walker can always really get home, and is never stranded. The proof is about one order at a time, so keeping count of the charge, finding the ways home and choosing the routes rest on these tests.
- Exploration ends there with everyone home, and with exactly the exits in someone's range tried. It also ends among one-way edges, locked doors and understated costs, though a walker may be lost.
- `map()` shows what was reported, and its reasons are right.

Indexes and sums are checked as it runs. test/large.stet explores worlds of 100,000 nodes with up to 30 walkers, each in under 3 seconds on our machine. One call may search the whole map, and one that reports a known edge as dearer or shut works out all the routes again.
