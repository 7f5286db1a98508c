# mapwalk
Directs one or more walkers, such as robots or menu crawlers, through a graph that they can only see one node of at a time. You report each arrival, and it says where that walker goes next. It builds the map, gives each walker a different unexplored exit, and has it recharge, at home or at a charger that's been found, before its range runs out.

Add it to a Stet project with `stet add PATH/TO/THIS/FOLDER robots/mapwalk`, and then:

```stet
import robots/mapwalk { Exit, Explorer }

// This stands in for a robot's sensors. Each exit here is named for the room that it leads to.
fn look_around(room: Str) -> List<Exit> {
  match room {
    "dock" => [Exit { name: "hall", cost: 2 }]
    "hall" => [Exit { name: "dock", cost: 2 }, Exit { name: "roof", cost: 9 }]
    else => [Exit { name: "hall", cost: 9 }]
  }
}

fn main() {
  var explorer = Explorer.new(), room = "dock"
  var order = explorer.add_walker("ada", range: 10, home: room, exits: look_around(room))
  while not explorer.is_finished() {
    order = match order {
      :go(exit) => {
        came_from = replace(edit room, exit)
        explorer.arrive("ada", room, look_around(room), back: came_from)
      }
      :recharge => explorer.recharged("ada")
      :wait | :stranded => explorer.next("ada")
    }
  }

  for exit in explorer.map().exits {
    if exit.state is :unexplored(reason) { Console.print("{exit.node} to {exit.name}: {reason}") }
  }
}
```

That prints `hall to roof: needs a range of 22`. demo/main.stet has two robots map a floor with a charger, and `stet run demo/main.stet` runs it.

| Call | What it does |
|-|-|
| `add_walker(name, range, home, exits, has_charger, margin)` | Adds a walker that's at its home, fully charged. Homes, ranges and margins may differ, and walkers may join at any time. |
| `arrive(name, node, exits, back, charge, has_charger)` | Reports where a move led. `back` is the exit that leads back, or none if the edge is one-way. `charge` is optional, and is what the walker has left. |
| `blocked(name, charge)` | Reports that the walker couldn't get through, and is back where it was. `charge` is optional. |
| `look(name, exits, has_charger)` | Reports all the exits where a walker that isn't moving stands, as when it may have overlooked one. Its place and charge don't change. |
| `recharged(name)` | Reports that the walker has its full range again. |
| `set_margin(name, margin)` | Changes what a walker plans to have left at each stop. A move that's under way stands. |
| `next(name)` | Repeats a walker's order, or looks for work for one that's waiting. |
| `remove_walker(name)` | Drops a walker, and frees its exit. |
| `mark_blocked(node, exit)` | Marks an exit as blocked with no walker there, just as if one had reported it. It has to be known to lead somewhere. A move that's under way stands. |
| `retry(node, exit)` | Forgets that an exit was blocked or disputed, and what it was measured or taken to cost. If it's known where the exit leads, walkers count on it at once unless it's left out, even to get home, so wait until it's really open. |
| `is_finished()` | Says whether every walker is resting at home, or stranded. Loop until it's true. |
| `is_complete()` | Says whether every exit of every discovered node has been tried. |
| `map()` | Lists the nodes and exits, with where each exit leads or why it's unexplored, whether it's disputed, and the nodes that have chargers. |

The first seven return the walker's order: `:go(exit)`, `:recharge`, `:wait` or `:stranded`. Walkers may report in any order. An unexplored exit's reason is `:assigned(walker)`, `:queued`, `:out_of_range(range_needed)`, `:no_route`, `:no_walker`, `:missing` or `:set_aside`, which src/survey.stet explains.

Nodes and exits are named by any text, compared exactly. An exit's name only has to be unique at its node, but should always lead to the same place, so don't report a browser's Back button as one. Costs, ranges and margins are whole numbers from 0 to 4,294,967,295. Without a margin, a plan may use a walker's last unit of charge, so if your costs are estimates, give it one.

**An edge is only two-way if it costs the same in both directions.** The way back can't be seen until a walker has gone through, so it's taken to cost what the way out does. A walker of range 10 that takes an exit of cost 1, whose way back costs 10, is stranded. If your two directions differ, as on a slope, list the greater cost at both ends.

## Chargers
Pass `has_charger: true` when a walker joins, arrives or looks at a node that has one. It counts at once for every walker, and needn't be mentioned again. One walker's home isn't a charger for the others unless it's reported so.

A walker's *stops* are its home and the chargers. At any stop, one that isn't full is told to `:recharge`, and gives up its exit meanwhile. It can *afford* a way if its charge covers the stretch to the first stop, and its range covers each stretch after that. So it only keeps enough to reach a stop, but a charger only *counts* if it could get home from there. It does the first of these that it can:
1. Take the nearest exit that its present charge covers: getting there, going through and back, and reaching a stop that counts.
2. Head for the nearest stop that counts where, once full, it could afford an exit that nobody holds.
3. Go home by the cheapest way that it can afford, which may be a detour to a charger. It only waits at home.

The range that an exit needs is the least with which a walker could leave its home, try the exit and get home, by known open ways and chargers, plus that walker's margin. The map gives the least for any walker that can get home.

## Margins
A walker plans to reach every stop with at least its *margin* left. That's 0 unless you pass one, as in `margin: 40`, and one above the range is refused. The walker chooses exits, stops and ways as it would if its range and its charge were both that much less, and a charger counts on those terms. It still recharges to its full range, and you report its real `charge`. After `set_margin`, it chooses afresh as soon as it isn't moving.

A walker is *short* if it can only get home by spending some of its margin, as after an overrun, a higher margin or a shut door. Then it *retreats*: it gives up its exit, takes no other, and goes by the cheapest open way to the nearest stop that counts, where it chooses afresh. If it has to, it recharges on the way at chargers that don't count. It spends its margin sooner than count on a shut door.

An overrun is only noticed if you give the `charge`. An untried exit that overruns is taken to do so on the way back too, so allow twice the overrun that you expect.

## When things go wrong
**An exit is overlooked.** While the latest list of its node leaves it out, nobody is sent through it. Once it's listed again, it's as it was before, unless that keeps happening.

**A door is locked.** Some doors open from one side, so `blocked` only shuts the side that was tried. **The far side is counted on unless you mark it,** and a walker may be sent round behind the door with only enough to come back through it. If it's locked both ways, call `mark_blocked` for the far side before you report `blocked`, since that gives the walker's next order. `retry` each side once it's open.

**The way home is shut.** A walker is *cut off* if it can't afford any open way home, but could afford one through exits that are blocked, left out or set aside. It keeps enough for that way, and tries what exits it can with the rest, or from the chargers that it can reach. Then it goes as far along the way as is open, and is `:stranded` there. Have it `look` again, or `retry` the door once that's open and ask with `next`. A stranded walker counts as finished, so do that before you stop on `is_finished()`.

**A move costs more than was listed.** If you give the `charge`, that exit is taken to cost what it did. So is its way back, unless that's listed higher or has been measured itself. Nothing warns that an untried exit will overrun, so that can still strand a walker whose margin doesn't cover it. If you only give the `charge` now and then, the last move is blamed for all the overrun since the reading before, so exits can look dearer than they are.

**Reports keep disagreeing.** The later report usually wins, but that alone could send walkers round in circles. So each time that a report makes an exit dearer, leaves it out or blocks it is a *strike* against that exit. **Ten strikes are forgiven, and any more stick until you `retry` the exit.** Every count starts again when any walker tries an untried exit, so only a run that's getting nowhere reaches the limit.
- If a higher cost sticks, the exit is taken to cost at least that, whatever is reported later.
- If being shut sticks, the exit is *set aside*. Even once it's listed and open, the map shows it as `:set_aside`, or `:unexplored(:set_aside)` if it's untried, and plans treat it as shut. The one exception is a walker that's cut off, which goes through on its way home if the exit is then open. `is_finished()` doesn't wait for one that's stranded there.

Either way, `map()` marks the exit `is_disputed`. The rule goes by the worst report, for every walker, so it may leave exits unexplored that one of them could have tried, or strand a walker that a lower cost would have got home. It doesn't cover reports that disagree on where an exit leads, such as a wrong `back`, which can still keep a run from ending.

## What's proved
**For whole runs** (proved.stet). These hold in any unchanging world whose edges are all two-way, at the same cost in both directions, if the walkers obey and report truthfully. They may join, leave and take turns in any order, and their margins may change and exits be marked at any time. They may also find any door shut, at no cost, and overlook any charger, or any exit but the one that they've just come in by.
- No walker runs out of charge, and each can always really get home, recharging on the way, once the doors are open.
- A walker is only told to recharge at its home, or where there really is a charger.
- Two walkers are never under orders to take the same exit at once, unless it has been walked already.
- While no exit that's known to lead somewhere is blocked or left out, `next` calls no walker stranded. If none is set aside either, it's only called finished once every walker is home and charged.
- If no exit has ever been shut, marked or overlooked, no walker is called stranded, and it's only called complete once every exit of every visited node has been walked, in one direction or the other.

**For each call,** whatever has been reported (mapwalk.stet and src/). These go by the map, where a route is only *open* if none of its exits is blocked, left out or set aside. They take an untried exit to have a way back at the same cost. So a one-way edge, a dearer way back, an overrun or a blocked attempt that costs charge can still strand a walker.
- If the map has any route home that a walker can afford, the cheapest such route is found, both by open exits alone and by shut ones too.
- A walker that can afford an open route home is only sent through an exit if it can still afford one afterward. One that's cut off has to keep enough for a route that may be shut. For an untried exit, that includes coming back through it.
- A walker only gets a new order to go through an untried exit if it would keep its margin: through the exit and back, and at each stop of a route home. But one that knows no open way home, and can't afford a shut one, only has to have its margin left at the far end.
- A new order for a known exit leaves a walker its margin in the same way, unless it's retreating. A walker that's short is only given a new move as part of a retreat, and holds no exit then. Where a retreat goes, and that it ends, are only tested.
- A walker is only called stranded if it can afford no open route home, even by spending its margin. If it's cut off, it's then at a shut exit of the cheapest route home that keeps its margin. If none does, it's at one on the cheapest that it can afford.
- A walker that isn't moving is told to recharge just when it's at a stop and not full, and it then holds no exit. It only waits at home.
- A node has a charger just if a report that was accepted has said so.
- No new order is for an exit that's blocked or left out. One is only for an exit that's set aside if that's known to lead somewhere and the walker is cut off.
- A walker's charge is what it last reported or recharged to, less each later move at the cost that it was ordered at. No call changes another walker's place, charge, margin or move, and a change of margin leaves the walker's own move as it is.
- No two walkers hold the same exit at once. A walker is only sent through an untried exit that it holds, and keeps it while it's going through.
- `add_walker`, `arrive` and `look` put each reported exit on the map at its listed cost, unless an overrun or a dispute has raised that, and mark the node's other exits as left out. No list changes where an exit leads, or whether it's blocked. An arrival marks none as tried but the one that was taken and the way back.
- An exit that overran is taken to cost what it did, or more if it's disputed. So is its way back, unless that's listed higher or has been measured since it was last retried. Only a later measurement, overrun or retry undoes that.
- A report or a mark that leaves an exit dearer or shut either adds to its count of strikes or sticks. Nothing sticks until that count is ten, and only `retry` lifts what has. That the count goes up by just one for each strike, and that the rule ends a run, are only tested.
- `mark_blocked` changes the map just as `blocked` does, and changes no walker. An exit that's blocked and then retried leads where it did before.
- The map is called complete just when it has a node, and none of its exits is unexplored. A blocked exit counts as tried, and one that nobody has reported isn't counted.
- `map()` lists what's on the map, and each reason is true of the known routes and the walkers. With or without chargers, the number in `:out_of_range` is exact: with that range, some walker that can get home could try the exit from its home and keep its margin, and with any less, none could.
- A call is refused only for the mistakes that `Problem` lists, and then changes nothing.

The proofs are about calls that return. They don't show that a call ends or never panics, and indexes and sums are checked as it runs. Nor do they show progress: an explorer that kept everyone at home would meet them.

## What's only tested
Examples and generated worlds test the rest. In those worlds, each order and the whole map are compared with a plain model after every call (tests/audit.tests).
- On two-way edges with truthful costs, exploration ends, with exactly the exits in someone's range tried, counting chargers. That includes walkers that take turns in step and are slow to recharge. It also ends among one-way edges, locked doors, left-out exits and understated costs, and once a changing world settles, though a walker may be lost.
- Exploration ends when overruns, listed costs, overlooked exits and blocked doors depend on the walker, on where it came from or on which move it's making.
- Once every shut or disputed exit has been retried and every overlooked exit listed, walkers get home from where they were left, and explore all that's in their range.
- Locked or overlooked exits that nobody has been through keep no walker from home, or from the other exits in its range.
- A walker only waits if others hold all the exits in its range.
- A walker that's cut off is only stranded if others hold all the exits that it can afford, here or from a stop that counts.
- A walker that has no exit to take heads for the right stop or else home, by a cheapest way that it can afford, and passes no free exit that it could take.
- With truthful costs and nothing shut, a walker with a margin gets just the orders of one with that much less range, and never spends its margin. Once margins stop changing, exploration ends, with or without mishaps.
- A retreat goes by a cheapest open way to the nearest stop that counts, and ends there.
- Without chargers, if both directions overrun alike and every charge is given, a walker only falls short by the overrun of an exit that it has just tried.
- A walker takes the nearest exit, and takes one over from a walker that's farther away. Only examples test these.
- The searches that are kept to save time give the same answers as plain ones.

## Speed
test/large.stet explores worlds of 100,000 nodes with up to 30 walkers, each in a few seconds. So does test/searches.stet, with walkers that are stranded and keep asking, and with menus whose screens link back to the main one. Four walkers of range 30 map a floor of 10,000 squares with 100 chargers in about half a second. But one call may go over the whole map, so some runs take time that grows with the square of its size:
- **Frequent mishaps.** Each report of a known edge as dearer, blocked or left out works out all the routes again. A tree of 10,000 nodes took 3 s, and not 0.03 s, when half the moves overran. With chargers, four walkers with margins and one overrun in 100 moves took 0.5 s on a floor of 3,600 squares, 3 s on 10,000 and 100 s on 40,000. Rounding your costs up avoids that.
- **Spare walkers in a long, narrow world.** They keep setting out for exits that the leader gets to first. Four walkers took 16 s on a ladder of 40,000 nodes, and one alone took 0.2 s.
- **Many short trips.** A walker that can afford none of the nearest exits looks at all the rest, as it does at the end of each trip and whenever it's waiting or stranded. Four walkers of range 50 took 9 s on a random graph of 40,000 nodes, and 1 s with no need to recharge. One of range 50 took 8 s on 100,000 screens that link to the main menu.
- **Far trips between chargers.** A walker with nothing near searches for a stop at each charger that it passes, and for its way there whenever the map changes. That floor took 30 s at 100,000 squares, and two minutes with one walker of range 10 chasing one that never had to stop.
- **Many ranges.** Once there's a charger, routes are kept for each range as well as each home. Ten walkers of different ranges took 3 s on a floor of 10,000 squares. A walker with a margin counts as two ranges, and a change of margin may work out the routes for a new one, which took 60 ms at 40,000 squares.
- **Long retreats.** Once there's a charger, a walker that's retreating searches again at each charger, and whenever the map changes. Four walkers took 20 s to cross a floor of 100,000 squares, with margins so high that no charger counted.

Three more are slow. Four walkers with different homes took 157 s on a floor of 100,000 squares with uneven costs. A list of 200,000 nodes took 159 s when its exits cost 0, and a link to the main menu is still slow if the ways on from there cost 0. And searches are only kept from 16 nodes at a time, so 100,000 screens that link to 111 different menus took 29 s.
