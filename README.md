# mapwalk
This package directs robots or menu crawlers as they map a place that they can only see one part of at a time. You tell it what each one sees, and it says where that one should go next. It builds the map, sends each of them to a different unexplored exit, and brings each back to recharge before it runs out. At the end, the map says why any exit was left unexplored.

## A first run
A *node* is a place, such as a room or a screen. Its *exits* are the ways out of it, and each has a *cost*, in any unit that you like. A *walker* is one robot or crawler. It starts at its *home* with a full battery. Its *range* is what a full battery holds, and its *charge* is what it has left.

Add the package to a Stet project with `stet add PATH/TO/THIS/FOLDER robots/mapwalk`. Then put this in src/main.stet, and run it with `stet run src/main.stet`.

```stet
import robots/mapwalk { Exit, Explorer }

// This stands in for a robot's sensors. Each exit here is named for the room that it leads to.
fn look_around(room: Str) -> List<Exit> {
  match room {
    "dock" => [Exit { name: "hall", cost: 2 }]
    "hall" => [Exit { name: "dock", cost: 2 }, Exit { name: "roof", cost: 9 }]
    else => [Exit { name: "hall", cost: 9 }]
  }
}

fn main() {
  var explorer = Explorer.new(), room = "dock"
  var order = explorer.add_walker("ada", range: 10, home: room, exits: look_around(room))
  while not explorer.is_finished() {
    order = match order {
      :go(exit) => {
        came_from = room
        room = exit
        explorer.arrive("ada", room, look_around(room), back: came_from)
      }
      :recharge => explorer.recharged("ada")
      :wait | :stranded => explorer.next("ada")
    }
  }

  for exit in explorer.map().exits {
    if exit.state is :unexplored(reason) { Console.print("{exit.node} to {exit.name}: {reason}") }
  }
}
```

It prints `hall to roof: needs a range of 22`, because Ada can't get to the roof and back on a range of 10. For a larger example, run `stet run demo/main.stet` in this folder, where two robots map a floor.

Each report returns the walker's next *order*, which is one of four.

| Order | What you do |
|-|-|
| `:go(exit)` | Take that exit, and call `arrive` with the node that you reach and all of its exits. Name the exit that leads back as `back`, or pass none if the passage is one-way. If you can't get through, call `blocked`. |
| `:recharge` | Recharge where you are, and call `recharged`. |
| `:wait` | Stay at home, and ask again with `next`, since others may find more to explore. |
| `:stranded` | Stay where you are, because there's no way home that the walker can take now. Ask again with `next`. |

To use several walkers, add each under its own name. They may have different homes and ranges, join at any time and report in any order.

Nodes and exits are named by any text, which is compared exactly. An exit's name only has to be unique at its node, but it should always lead to the same place, so don't report a browser's Back button as one. Costs and ranges are whole numbers from 0 to 4,294,967,295.

**A passage is only *two-way* if it costs the same in both directions,** and the promise to bring walkers home depends on that. If your two directions differ, as on a slope, list the greater cost at both ends.

## Chargers and margins
A walker can always recharge at its own home. If a node has a *charger*, pass `has_charger: true` when you report that node. From then on, any number of walkers may use it. One walker's home isn't a charger for the others unless you report it so.

A walker's *stops* are its home and the chargers, and it recharges at any stop where it isn't full. It only keeps enough charge to reach a stop from which it could get home. It takes the nearest unexplored exit that it can afford. If there's none, it heads for the nearest stop from which it could afford one, and otherwise it goes home.

A plan may use a walker's last unit of charge, so **if your costs are estimates, give the walker a *margin*,** as in `margin: 40`. It then plans to reach every stop with at least that much left. The margin is 0 unless you give one, and can't be more than the range. If a walker finds that it can only get home by spending some of its margin, it *retreats*, which means that it gives up its exit and makes for the nearest stop that it could get home from.

## When things go wrong
**A move costs more than was listed.** That's an *overrun*, and it's only noticed if you pass the walker's real `charge` to `arrive`. The exit is then taken to cost what it did, and so is its way back, unless that's listed higher or has been measured itself. A walker may overrun both ways through an unexplored exit, so make its margin twice the overrun that you expect.

**A door is locked, or an exit is overlooked.** An exit is *blocked* once you report it so, until you `retry` it. It's *left out* while the latest list of its node doesn't have it. Either way it's *shut*, and nobody is sent through it. Any other exit is *open*.

Some doors open from one side, so `blocked` only shuts the side that was tried. If a door is locked both ways, call `mark_blocked` for its far side before you report `blocked`. Otherwise a walker may be sent round behind it, with only enough charge to come back through it. Retry both sides once it's open.

**Reports keep disagreeing.** The later report usually wins, but that alone could send walkers round in circles. So a report that makes an exit dearer or shuts it is a *strike* against that exit. Ten are forgiven, but any more stick, and the exit is then *disputed* until you retry it. The counts start again whenever a walker tries an unexplored exit. If a higher cost sticks, the exit is taken to cost at least that. If being shut sticks, the exit is *set aside*, and plans avoid it even while it's open. An exit is *usable* if it's open and isn't set aside, and a route is usable if all of its exits are.

**The way home is shut.** A walker is *cut off* if it can't afford a usable route home, but could afford one through exits that are shut or set aside. It keeps enough for that route, and explores with the rest. Then it follows the route as far as that's open, even through an exit that's set aside, and is stranded there. Have it `look` again, or retry the door and ask with `next`. A stranded walker counts as finished, so do that before you stop.

## The calls
| Call | What it does |
|-|-|
| `add_walker(name, range, home, exits, has_charger, margin)` | Adds a walker that's at its home, fully charged. The last two arguments are optional. |
| `arrive(name, node, exits, back, charge, has_charger)` | Reports where a move led. The last two arguments are optional. |
| `blocked(name, charge)` | Reports that the walker couldn't get through, and is back where it was. Pass the `charge` if the attempt cost anything. |
| `look(name, exits, has_charger)` | Reports all the exits where a walker is standing, as when it may have overlooked one. |
| `recharged(name)` | Reports that the walker is full again. That may be anywhere, as after a rescue. |
| `set_margin(name, margin)` | Changes a walker's margin. A move that's under way stands. |
| `next(name)` | Repeats a walker's order, or looks for work for one that has none. |
| `remove_walker(name)` | Drops a walker, and leaves its exit to the others. |
| `mark_blocked(node, exit)` | Blocks an exit just as if a walker had reported it. The exit has to be known to lead somewhere. |
| `retry(node, exit)` | Forgets that an exit was blocked, was disputed or overran. Walkers count on it at once unless it's left out, even to get home, so wait until it's really open. |
| `is_finished()` | Says whether every walker is resting at home or stranded. Loop until it's true. |
| `is_complete()` | Says whether every exit of every discovered node has been tried. A blocked exit counts as tried. |
| `map()` | Lists the nodes, the exits and the chargers. |

The first seven return the walker's order. A mistaken call fails with a `Problem`, and changes nothing.

On the map, each exit has a cost, a flag `is_disputed` and a state. One that has been tried is `:leads_to(node)`, `:blocked`, `:set_aside`, or `:gone` while it's left out. Any other is `:unexplored(reason)`.

| Reason | What it means |
|-|-|
| `:assigned(walker)` | That walker *holds* the exit, and is on its way there or going through. |
| `:queued` | The exit is in a walker's range, and its turn hasn't come yet. |
| `:out_of_range(needed)` | No walker has the range. This is the least that would do, counting chargers and the walker's margin. |
| `:no_route` | No usable route is known from a walker's home to the exit and back. |
| `:no_walker` | No walker is left that can get home. |
| `:missing` | The exit is left out. |
| `:set_aside` | The exit is set aside. |

## Limits
**A walker can be stranded when a move isn't what it seemed.**
- An unexplored exit is taken to have a way back at the same cost. So a walker of range 10 that goes out for 1 is stranded if the way back costs 10.
- A walker will try an exit that turns out to be one-way. If it then knows no way home, it explores until it can afford no more, and doesn't head for a charger. The same happens if it overlooks the exit that it came in by at a new node.
- Nothing warns that an unexplored exit will overrun, or allows for a blocked attempt that costs charge. Either can strand a walker whose margin doesn't cover it.
- A single overrun is expected on the way back too, so it can strand a walker that could really get home. Retrying the way back frees it.

**The map goes by what it's told.**
- A charger can't be taken back, so a walker at a broken one keeps being told to recharge. The run won't finish until you remove that walker.
- All walkers share one cost for each exit, so those that list their own costs overwrite each other's.
- If you only give the `charge` now and then, the last move is blamed for all the overrun since the reading before, so exits can look dearer than they are.
- A dispute goes by the worst report, for every walker. So it may leave exits unexplored that one of them could have tried, or strand a walker that a lower cost would have got home.
- `is_finished()` doesn't wait for a walker that's stranded at an exit that's set aside, even if another has since listed that exit.

**Some runs may never end.**
- A margin that keeps changing can keep a run from ending, as when it's raised whenever the walker comes to a certain room.
- So can reports that disagree on where an exit leads, such as a wrong `back`.

## Speed
Most worlds of 100,000 nodes take a few seconds, with up to 30 walkers. That includes walkers that are stranded and keep asking, and menus whose screens link back to the main one. But one call may go over the whole map, so these kinds of run are slow, and some take time that grows with the square of the map's size.
- **Hundreds of walkers are slow.** From one corner of a floor of 150 by 150 squares, 100 walkers took 3 s and 300 took 80 s.
- **Frequent mishaps are slow,** since all the routes are worked out again whenever a walked passage gets dearer or is shut. A tree of 10,000 nodes took 3 s, and not 0.03 s, when half the moves overran. With chargers, margins and one overrun in 100 moves, four walkers took 3 s on a floor of 10,000 squares and 100 s on 40,000. Rounding your costs up avoids overruns.
- **Spare walkers slow down a long, narrow world,** since they keep setting out for exits that the leader gets to first. Four took 16 s on a ladder of 40,000 nodes, and one alone took 0.2 s.
- **Many short trips are slow,** since a walker that can afford none of the nearest exits looks at all the rest, whether it's ending a trip, waiting or stranded. Four walkers of range 50 took 9 s on a random graph of 40,000 nodes, and one took 8 s on 100,000 screens that link to the main menu.
- **Far trips between chargers are slow,** since a walker searches again at each charger and whenever the map changes. Four walkers of range 30, with a charger every ten squares, took half a second on a floor of 10,000 squares and 30 s on 100,000. One of range 10 took two minutes there, chasing one that never had to stop.
- **Long retreats among chargers are slow** for the same reason. Four walkers took 20 s to cross a floor of 100,000 squares, with margins so high that they could plan on no charger.
- **Many different ranges are slow once there's a charger,** since routes are kept for each. Ten took 3 s on a floor of 10,000 squares. A walker with a margin counts as two ranges, and a change of margin took 60 ms at 40,000 squares.
- **Different homes are slow on a large floor.** Four walkers took 157 s on 100,000 squares with uneven costs.
- **Exits that cost 0 can be slow.** A list of 200,000 nodes took 159 s, and links to a main menu are slow if the ways on from there cost 0.
- **Links to more than 16 different menus are slow.** With 111 menus, 100,000 screens took 29 s.

## What's proved
The proofs are about calls that return. They don't show that a call ends or never panics, and indexes and sums are checked as the program runs. Nor do they show progress, since an explorer that kept everyone at home would meet them.

**Some promises hold for whole runs,** in any unchanging world whose passages are all two-way, if the walkers obey and report truthfully (proved.stet). Walkers may join, leave and take turns in any order, and you may change margins and mark exits at any time. A walker may also find any door shut, at no cost, and overlook any charger, or any exit but the one that it came in by.
- No walker runs out of charge, and each can always get home, recharging on the way, once the doors are open.
- A walker is only told to recharge at its home, or where there really is a charger.
- Two walkers are never under orders to take the same exit at once, unless it has been walked already.
- While no exit that's known to lead somewhere is shut, `next` calls no walker stranded. If none is set aside either, the run is only called finished once every walker is home and charged.
- If no exit has ever been blocked or overlooked, no walker is called stranded, and the map is only called complete once every exit of every visited node has been walked, in one direction or the other.

**Other promises hold for each call,** whatever has been reported (mapwalk.stet and src/). They go by the map, and take an unexplored exit to have a way back at the same cost, so the limits above still apply.
- If the map has a usable route home that a walker can afford, the cheapest is found. The walker is only sent where it can still afford one, and unless it's retreating, where it can keep its margin too. One that's cut off keeps enough for a route that may be shut.
- A walker is only called stranded if it can afford no usable route home, even by spending its margin. It only waits at home, and one that isn't moving is told to recharge just when it's at a stop and not full.
- No two walkers hold the same exit at once, and a walker is only sent through an unexplored exit that it holds.
- No new order is for an exit that's shut, and only a walker that's cut off is sent through one that's set aside.
- Each exit that you list goes on the map at its listed cost, unless an overrun or a dispute has raised that. An arrival only marks the exit that was taken and the way back as tried, and a node has a charger just if you've said so.
- No strike sticks until an exit's count is ten, and only `retry` lifts one that has.
- The map is called complete just when it has a node and every reported exit has been tried. Each reason on it is true of the known routes and the walkers, and the number in `:out_of_range` is exact.
- A call is refused only for the mistakes that `Problem` lists, and then changes nothing.

## What's only tested
Examples and generated worlds test the rest. In the generated worlds, each order and the whole map are compared with a plain model after every call (tests/audit.tests).
- **Exploration ends.** With two-way passages and truthful costs, exactly the exits in someone's range have then been tried. It also ends among one-way passages, locked doors, overlooked exits, overruns and reports that keep disagreeing, and once a changing world or margin settles, though a walker may be lost.
- **Walkers recover.** Once every exit is usable again, they get home from where they were left, and explore all that's in their range. Shut exits that nobody has been through keep no walker from home, or from the other exits.
- **Walkers choose well.** One only waits if others hold all the exits in its range. One that has no exit to take, or is retreating, goes to the right stop by a cheapest way. Only examples test that a walker takes the nearest exit, and takes one over from a walker that's farther away.
- **Margins work as a shorter range.** With truthful costs and nothing shut, a walker with a margin gets just the orders of one with that much less range.
- **Overruns are learned.** Without chargers, if both directions overrun alike and every charge is given, a walker only falls short by the overrun of an exit that it has just tried.
- **The bookkeeping is right.** Each strike counts just once, and the searches that are kept to save time give the same answers as plain ones.

## Working on the package
`stet prove` proves the claims, and `stet test --scripts` runs the tests and times the large worlds in test/. NOTES.md has the rules that must always hold, and the finer ones, such as how ties are broken. To read the code, start at mapwalk.stet. It keeps the map and its routes in src/chart.stet, and the walkers in src/team.stet.
