# Notes

## Rules that must always hold
1. On two-way edges with truthful costs, no walker is sent farther than it can return from.
2. Two walkers are never assigned the same unexplored exit.
3. Exploration is called complete only when every exit of every discovered node has been tried.
4. If the world stays the same and the caller neither retries nor changes anything, exploration ends, even if charges and lists differ from walker to walker or from visit to visit. On two-way edges with truthful costs, unless an exit that's known to lead somewhere is shut or set aside, everyone is then home, and every listed exit in anyone's range, counting chargers and margins, has been tried or set aside.
5. The map shows only what was reported, with a true reason for each exit that's unexplored.
6. A report that's refused changes nothing.
7. On two-way edges with truthful costs, where each arrival names its way back and a blocked attempt costs nothing, no walker runs out between stops, and each can always get home, recharging on the way, once all shut exits are open again.
8. Nobody is ordered through an exit while it's shut, which means blocked or left out.
9. No walker gets a new order to go through an untried exit unless it expects to keep its margin.

## Other rules
- Two-way means the same cost in both directions. Each arrival names the exit that the walker came in by, or none for a one-way edge.
- Walking a two-way edge tries both of its ends, so nobody is sent through the way back just to confirm it.
- A walker tries an exit though it may be one-way. If it then knows no way home, it keeps trying the exits that it can reach.
- A nearer walker takes an exit over, unless its holder has been told to go through it. So rule 2 means "never at the same time".
- A holder's distance is from where its move will end, and it keeps its exit in a tie. But once there's a charger, a full walker wins a tie with a holder that will have to recharge before it gets any nearer. Without that, rule 4 fails: walkers can take turns to lose an exit while they recharge, forever.
- A blocked exit counts as tried, so a map can be complete and have blocked exits.
- An exit that's marked as blocked is in every way one that was reported so. It's a strike, a left-out exit can be marked, and a move that was already under way opens it again by getting through. Marking is refused for one that was blocked before anyone got through, since that isn't known to lead anywhere.
- A retry means that the door is open. One that was known to lead somewhere is a route again at once, and any other is untried.
- An order isn't taken back once it's given. `next` repeats it until the walker reports, even if another has since found its exit blocked or left it out.
- A walker takes the nearest exit that it can afford, by the cost of getting to its node. Ties go to the node that was discovered last, and then to the exit that was listed first. But away from home, a walker doesn't cross an edge of cost 0 just to win a tie.
- A charger counts from when it's reported, for every walker, and a later report that doesn't mention it changes nothing. Any number may use it together. One walker's home isn't a charger for others unless it's reported so.
- A walker's stops are its home and the chargers. At any stop, one that isn't full recharges, gives up its exit meanwhile, and then chooses afresh. It only waits at home.
- A walker can afford a way if its charge covers the stretch to the first stop, and its range covers each stretch from one stop to the next. A charger only counts for a walker that could get home from there, and none counts on finding a new one.
- A walker does the first of these that it can:
  1. It takes an exit, if its present charge covers getting there, going through and back, and then reaching a stop that counts.
  2. It heads for the nearest stop that counts where, once full, it could afford an exit that nobody holds. It goes by the cheapest open way that it can afford, and nearest means by that way's whole cost. Ties go to the stop that was discovered last.
  3. It goes home by the cheapest way that it can afford, which may be a detour to a charger.
- On its way to a stop or home, a walker holds no exit. It carries on until it has to recharge or gets there, unless it passes an exit that it can take. It doesn't turn round because others have taken the exits there. If the map changes, it takes whichever way there is then the cheapest, and it chooses afresh if it can afford none, the stop no longer counts, or it's blocked on its last step to a charger.
- A walker is cut off if it can't afford any open way home, but could afford one if every blocked, left-out or set-aside exit that's known to lead somewhere were open. It keeps enough for such a way, and on those terms takes untried exits and heads for stops by the usual rules. So a charger counts if it could get home from there with everything open. With nothing else to do, it follows the cheapest such way as far as that's open, and is stranded there. A walker that can afford an open way never counts on a shut one.
- A walker that's on its way to a stop or home looks for an exit again when it becomes cut off, or stops being so.
- A walker that couldn't get home even with everything open is stranded where it is, if it knows an open way that's too dear. If it knows none, it keeps nothing in reserve. It recharges at any charger that it reaches, but never heads for one. `recharged` is accepted anywhere, for a rescue.
- A walker's margin is 0 unless it's given, and is never above its range. A walker chooses exits, stops and ways as it would if its range and its charge were both that much less, and a charger counts on those terms. It still recharges to its full range, and reports give its real charge.
- A change of margin leaves a move that's under way as it is, and the walker holds its exit until that ends. Then it chooses afresh.
- A walker is short if it can only get home by spending some of its margin, whether that's from an overrun, a higher margin, a dearer listing or a shut door.
- A walker spends its margin to get round a shut door, and doesn't count on that door, since otherwise a margin would strand a walker that could get home. So whether it's cut off goes by its real charge and range.
- A walker that's short retreats. It gives up its exit, and takes the cheapest open way that it can really afford to the nearest stop that counts, with ties to the one discovered last. If the map changes, it makes for whichever is then the nearest. It takes no exit until it's at a stop, even if it could keep its margin again, unless its margin is changed or it can no longer get to one.
- A retreat may go by chargers that only get the walker home on its full range. Otherwise a higher margin could strand it at one, against rule 4. One that's cut off, and can reach no stop that counts, follows its way home as far as that's open.
- A walker that keeps nothing in reserve for a way home still keeps its margin: it only takes an exit that leaves it that much at the far end.
- A known edge that has no known way back is never taken by a walker that can get home, or is cut off.
- Where reports differ on an exit's cost or where it leads, the later one wins, unless a strike has stuck. But a blocked exit isn't opened by being named as the way back.
- A strike is a rise in what an exit is taken to cost, or an open exit's being shut. An arrival's list and its charge can each give one. A move through an untried exit starts every count again before its own report counts, whether or not it gets through, but it lifts nothing that has stuck. A retry starts its own exit's count again.
- An exit that's set aside counts as shut for every route, range and reason, so a walker goes a long way round or spends its margin before it uses one. While it's also left out or blocked, the map shows that instead.
- If a report leaves out an exit, it's `gone` if it's tried, and otherwise `missing`, which keeps the map incomplete. Once it's listed again, unless it's set aside, it leads where it did, or is blocked or untried as it was, at its newly listed cost.
- Only a list that has it brings a left-out exit back. A retry meanwhile counts, and so does the end of a move that was already under way, but it stays `gone` or `missing`. One that was blocked before anyone got through it goes from `gone` to `missing` when it's retried.
- If an arrival's `charge` shows that a move cost more than was listed, plans use that cost, in that direction, until it's measured again or retried. Any other `charge` leaves the exit at whatever is last listed.
- The exit that such an arrival names as its way back is taken to cost that much too, unless it's listed higher, or has been measured itself since any retry. That lasts until the way back is measured or retried, or a later overrun replaces it. A later one that's below the way back's listed cost puts it back to that.
- An untried exit is never expected to overrun, though others have. So a walker with just enough for one, there and back, is stranded if it does.
- A walker that overlooks the exit that it came in by, at a new node, can't name its way back. So the edge looks one-way, and it keeps no reserve. Looking again lists the exit as untried.
- A `charge` that's only given now and then blames the last move for all the overrun since the one before.
- The range that an exit needs is the least with which a walker could leave its home, try the exit and get home, by known open ways and chargers, plus that walker's margin. That decides whether it's in the walker's range, and the map gives the least for any walker that can get home, even by spending its margin.
- The slow cases under Speed in README.md are acceptable.
- An explorer that has no nodes isn't complete, and one that has no walkers is finished.
