# mapwalk
Directs one or more walkers, such as robots or menu crawlers, through a graph that they can only see one node of at a time. You report each arrival, and it says where that walker goes next. It builds the map, gives each walker a different unexplored exit, and brings it home to recharge before its range runs out.

Add it to a Stet project with `stet add PATH/TO/THIS/FOLDER robots/mapwalk`, and then:

```stet
import robots/mapwalk { Exit, Explorer }

// This stands in for a robot's sensors. Each exit here is named for the room that it leads to.
fn look_around(room: Str) -> List<Exit> {
  match room {
    "dock" => [Exit { name: "hall", cost: 2 }]
    "hall" => [Exit { name: "dock", cost: 2 }, Exit { name: "roof", cost: 9 }]
    else => [Exit { name: "hall", cost: 9 }]
  }
}

fn main() {
  var explorer = Explorer.new(), room = "dock"
  var order = explorer.add_walker("ada", range: 10, home: room, exits: look_around(room))
  while not explorer.is_finished() {
    order = match order {
      :go(exit) => {
        came_from = replace(edit room, exit)
        explorer.arrive("ada", room, look_around(room), back: came_from)
      }
      :recharge => explorer.recharged("ada")
      :wait | :stranded => explorer.next("ada")
    }
  }

  for exit in explorer.map().exits {
    if exit.state is :unexplored(reason) { Console.print("{exit.node} to {exit.name}: {reason}") }
  }
}
```

That prints `hall to roof: needs a range of 22`. demo/main.stet has two robots map a floor, and `stet run demo/main.stet` runs it.

| Call | What it does |
|-|-|
| `add_walker(name, range, home, exits)` | Adds a walker that's at its home, fully charged. Homes and ranges may differ, and walkers may join at any time. |
| `arrive(name, node, exits, back, charge)` | Reports where a move led. `back` is the exit that leads back, or none if the edge is one-way. `charge` is optional, and is what the walker has left. |
| `blocked(name, charge)` | Reports that the walker couldn't get through, and is back where it was. `charge` is optional. |
| `look(name, exits)` | Reports all the exits where a walker that isn't moving stands, as when it may have overlooked one. Its place and charge don't change. |
| `recharged(name)` | Reports that the walker has its full range again. |
| `next(name)` | Repeats a walker's order, or looks for work for one that's waiting. |
| `remove_walker(name)` | Drops a walker, and frees its exit. |
| `retry(node, exit)` | Forgets that an exit was blocked, or cost more than was listed. If it's known where the exit leads, walkers count on it at once, even to get home, so wait until it's really open. |
| `is_finished()` | Says whether every walker is resting at home, or stranded. Loop until it's true. |
| `is_complete()` | Says whether every exit of every discovered node has been tried. |
| `map()` | Lists the nodes and exits, with where each exit leads or why it's unexplored. |

The first six return the walker's order: `:go(exit)`, `:recharge`, `:wait` or `:stranded`. Walkers may report in any order. An unexplored exit's reason is `:assigned(walker)`, `:queued`, `:out_of_range(range_needed)`, `:no_route`, `:no_walker` or `:missing`, which src/survey.stet explains.

Nodes and exits are named by any text, compared exactly. An exit's name only has to be unique at its node, but should always lead to the same place, so don't report a browser's Back button as one. Costs and ranges are whole numbers from 0 to 4,294,967,295. A plan may use a walker's last unit of charge, so if your costs are estimates, round them up.

**An edge is only two-way if it costs the same in both directions.** The way back can't be seen until a walker has gone through, so it's taken to cost what the way out does. A walker of range 10 that takes an exit of cost 1, whose way back costs 10, is stranded. If your two directions differ, as on a slope, list the greater cost at both ends.

## What's proved
**For whole runs** (proved.stet). These hold in any unchanging world whose edges are all two-way, at the same cost in both directions, if the walkers obey and report truthfully. They may join, leave and take turns in any order.
- No walker runs out of charge or is called stranded, and each can always really get home on what it has left.
- Two walkers are never under orders to take the same exit at once, unless it has been walked already.
- It's only called complete once every exit of every visited node has been walked, in one direction or the other. It's only called finished once every walker is home and charged.

**For each call,** whatever has been reported (the claims in mapwalk.stet):
- If the map has any route to a walker's home, it's found, at its least cost. That walker is only sent through an exit if its charge covers the exit and then a route home on the map. For an untried exit, that includes coming back through it at the same cost. A walker is only called stranded if the map has no route home that it can afford.
- A walker's charge is what it last reported or recharged to, less each later move at the cost that it was ordered at. No call changes another walker's place, charge or move.
- No two walkers hold the same exit at once. A walker is only sent through an untried exit that it holds, and keeps it while it's going through.
- `add_walker` and `arrive` put each reported exit on the map at its listed cost, unless its last measured move spent more than was listed. An arrival marks none as tried but the one that was taken and the way back.
- An exit that's blocked and then retried leads where it did before.
- The map is called complete just when it has a node, and none of its exits is unexplored.
- `map()` lists what's on the map, and each reason is true of the known routes and the walkers.
- A call is refused only for the mistakes that `Problem` lists, and then changes nothing.

The proofs are about calls that return. They don't show that a call ends or never panics, and indexes and sums are checked as it runs. Nor do they show progress: an explorer that kept everyone at home would meet them.

## What's only tested
Examples and generated worlds test the rest. In those worlds, each order and the whole map are compared with a plain model after every call (tests/audit.tests).
- On two-way edges with truthful costs, exploration ends, with exactly the exits in someone's range tried. It also ends among one-way edges, locked doors and understated costs, and once a changing world settles, though a walker may be lost.
- Once every shut door has been retried, walkers that start from home explore all that's in their range.
- A walker only waits if others hold all the exits in its range.
- A known exit that a report leaves out is noticed, and marked as gone or missing.
- A walker takes the nearest exit, and takes one over from a walker that's farther away. Only examples test these.

## Speed
test/large.stet explores worlds of 100,000 nodes with up to 30 walkers, each in a few seconds. But one call may go over the whole map, so some runs take time that grows with the square of its size:
- **Moves that often cost more than is listed.** Each report of a known edge as dearer or shut works out all the routes again. A tree of 10,000 nodes took 20 s, and not 0.03 s, when half the moves did. Rounding your costs up avoids that.
- **Spare walkers in a long, narrow world.** They keep setting out for exits that the leader gets to first. Four walkers took 16 s on a ladder of 40,000 nodes, and one alone took 0.2 s.
- **Many short trips.** A walker at home looks at every untried exit. Four walkers of range 50 took 9 s on a random graph of 40,000 nodes, and 1 s with no need to recharge.
