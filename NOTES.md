# Notes
README.md explains the terms that are used here.

## Rules that must always hold
1. On two-way passages with truthful costs, no walker is sent farther than it can return from. So if each arrival names its way back and a blocked attempt costs nothing, no walker runs out between stops, and each can always get home, recharging on the way, once all shut exits are open again.
2. Two walkers are never assigned the same unexplored exit at the same time.
3. Exploration is called complete only when every exit of every discovered node has been tried.
4. If the world stays the same and the caller neither retries nor changes anything, exploration ends, even if charges and lists differ from walker to walker or from visit to visit. On two-way passages with truthful costs, unless an exit that's known to lead somewhere is shut or set aside, everyone is then home, and every listed exit in anyone's range, counting chargers and margins, has been tried or set aside.
5. The map shows only what was reported, with a true reason for each exit that's unexplored.
6. A report that's refused changes nothing.
7. Nobody is ordered through an exit while it's shut.
8. No walker gets a new order to go through an unexplored exit unless it expects to keep its margin.

## Other rules
### Choosing where to go
- A walker can afford a way if its charge covers the stretch to the first stop, and its range covers each stretch after that. It can afford an exit if its present charge covers getting there, going through and back, and reaching a stop that counts. A stop only *counts* if the walker could get home from there, and no walker counts on finding a new one.
- The nearest exit goes by the cost of getting to its node. Ties go to the node that was discovered last, and then to the exit that was listed first. But away from home, a walker doesn't cross a passage of cost 0 just to win a tie.
- A nearer walker takes an exit over, unless its holder has been told to go through it. The holder's distance is from where its move will end, and it wins a tie. But once there's a charger, a full walker wins a tie with a holder that will have to recharge before it gets any nearer. Otherwise walkers could take turns to lose an exit forever, against rule 4.
- A walker only heads for a stop that counts, and only for an exit that nobody holds. It goes there or home by the cheapest usable way that it can afford, which may be a detour to a charger. The nearest stop goes by that way's whole cost, and ties go to the one that was discovered last.
- A walker holds no exit while it recharges, or on its way to a stop or home. On that way it takes any exit that it passes and can afford, and otherwise carries on, even if others have taken the exits there. If the map changes, it takes whichever way is then the cheapest. It chooses afresh when it has recharged or got there, can afford no way there, finds that the stop no longer counts, is blocked on its last step to a charger, or becomes cut off or stops being so.
- A walker that can get home, or is cut off, never takes a known passage that has no known way back.
- An order isn't taken back, even if its exit is then shut, and a walker that gets through unblocks the exit. Unless the arrival gives the `charge`, the move is taken to cost what it did when it was ordered.

### Margins and retreats
- A walker chooses as it would if its range and its charge were both less by its margin, and a stop counts on those terms. It still recharges to its full range. After a change of margin, it holds its exit until its move ends, and then chooses afresh.
- Whether a walker is cut off goes by its real charge and range. So it spends its margin to get round an exit that isn't usable, sooner than count on that exit.
- A retreat takes the cheapest usable way that the walker can really afford, to whichever stop that counts is then the nearest, with ties to the one discovered last. It may recharge on the way at chargers that don't count, since a higher margin could otherwise strand it at one. A walker that's cut off, and can reach no stop that counts, follows its way home as far as that's open.
- A walker that's retreating takes no exit until it's at a stop, even if it could keep its margin again, unless its margin is changed or it can no longer get to one.

### Walkers that can't get home
- A walker that's cut off takes exits and heads for stops by the usual rules, but a stop counts if it could get home from there with every known exit usable. The route home that it follows is the cheapest on those terms.
- A walker that couldn't get home even then is stranded where it is, if it knows a usable way that's too dear. If it knows none, it takes any exit that leaves it its margin at the far end, and recharges at any charger that it happens to reach.

### Reports and the map
- Walking a two-way passage tries both of its ends. But being named as the way back doesn't unblock an exit, and a way back that was overlooked on arrival is unexplored when it's listed.
- An exit that's left out keeps the map incomplete if it's unexplored. Only a list that has it brings it back, at its newly listed cost and otherwise as it was. A retry, a mark or the end of a move meanwhile still counts. A retry makes an exit unexplored again if it was blocked before anyone got through, so one that's left out goes from `:gone` to `:missing`.
- An exit that's set aside is shown as left out or blocked while it's that too.
- An overrun's cost lasts until the exit is measured again or retried, and any other `charge` leaves the exit at whatever is last listed. On the way back it also lasts until a later overrun replaces it, and one that's below the way back's listed cost puts it back to that.
- An arrival's list and its charge can each give a strike. A move through an unexplored exit starts every count again before its own report counts, whether or not it gets through, but it lifts nothing that has stuck. A retry starts its own exit's count again.
- The range that an exit needs is the least with which a walker could leave its home, try the exit and get home, by usable ways and chargers, plus that walker's margin. That decides whether it's in the walker's range, and the map gives the least for any walker that can get home, even by spending its margin.
- An explorer that has no nodes isn't complete, and one that has no walkers is finished.
