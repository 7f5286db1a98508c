# Notes

## Open questions
- **How does a walker know the way back?** SPEC.md's report has only a node and its exits, and nothing in those says which exit leads back. So each arrival also names the exit that the walker came in by, or none for a one-way edge.
- **Must a two-way edge cost the same in both directions?** We say yes, and "two-way" means that everywhere here. A walker can't see what the way back costs until it has gone through, so otherwise rule 1 could only be kept by trying no exit at all. If the way back is dearer, a walker may be stranded.
- **Does walking a two-way edge try both of its ends?** We say yes. The exit that an arrival names as the way back counts as tried, and nobody is sent through it just to confirm that.
- **May an assignment move to another walker?** We read "never the same exit" as "never at the same time". A nearer walker takes an exit over, unless its holder has been told to go through it. Otherwise a team can be slower than one walker.
- **Is a blocked exit tried?** We say yes, so a map can be complete and have blocked exits, which it lists.
- **Does `retry` mean that a door is open, or only that it might be?** We say that it's open. One that was known to lead somewhere is a route again at once, and any other is untried. If it had to be tried first, nobody could reach a door that's the only way back from where it stands. But if it's still shut, a walker that counts on it may be stranded.
- **Should a walker try an exit that may be one-way?** It can't be told from a two-way one beforehand, so we say yes. A walker that then knows no way home keeps trying the exits it can reach, since that's its only chance.
- **Which move is to blame if `charge` is only given now and then?** We say the last, so one exit gets the overrun of all the moves since the previous reading, and the map shows it as dearer than it is. The alternative is to learn no cost from such a reading.
- **Are the slow cases under Speed in README.md acceptable?** We say yes, since a call still averages about a millisecond or less, which is little beside a real move. Curing them takes routes that are repaired in place, and spare walkers that wait longer before they set out.

## Rules that must always hold
1. On two-way edges with truthful costs, no walker is sent farther than it can return from.
2. Two walkers are never assigned the same unexplored exit.
3. Exploration is called complete only when every exit of every discovered node has been tried.
4. If the world stays the same, exploration ends. On two-way edges with truthful costs, every walker is then home, and every exit within some walker's range has been tried.
5. The map shows only what was reported, with a true reason for each exit that's unexplored.
6. A report that's refused changes nothing.

## Other rules
- A walker takes the nearest exit that it can afford, by the cost of getting to its node. Ties go to the node that was discovered last, and then to the exit that was listed first. But away from home, a walker doesn't cross an edge of cost 0 just to win a tie.
- A walker only recharges at its own home, and does so whenever it's there and not full. It gives up its exit meanwhile.
- A walker with nothing that it can do goes all the way home, unless it passes an exit that it can take.
- A walker is cut off if it can't afford any open way home, but could afford one if every blocked or left-out exit that's known to lead somewhere were open. It keeps enough for such a way, and on those terms takes untried exits by the usual rules. With none to take, it follows the cheapest such way as far as that's open, and is stranded there. A walker that can afford an open way never counts on a shut one.
- A walker that's on its way home looks for an exit again when it becomes cut off, or stops being so.
- A walker that couldn't get home even with everything open is stranded where it is, if it knows an open way that's too dear. If it knows none, it keeps nothing in reserve. `recharged` is accepted anywhere, for a rescue.
- A known edge that has no known way back is never taken by a walker that can get home, or is cut off.
- Where reports differ on an exit's cost or where it leads, the later one wins. But a blocked exit isn't opened by being named as the way back.
- If a report leaves out an exit, it's `gone` if it's tried, and otherwise `missing`, which keeps the map incomplete. Once it's listed again it leads where it did, or is blocked or untried as it was, at its newly listed cost.
- Only a list that has it brings a left-out exit back. A retry meanwhile counts, and so does the end of a move that was already under way, but it stays `gone` or `missing`.
- If an arrival's `charge` shows that a move cost more than was listed, plans use that cost, in that direction, until it's measured again or retried. Any other `charge` leaves the exit at whatever is last listed.
- The exit that such an arrival names as its way back is taken to cost that much too, unless it's listed higher, or has been measured itself since any retry. That lasts until the way back is measured or retried, or a later overrun replaces it. A later one that's below the way back's listed cost puts it back to that.
- An explorer that has no nodes isn't complete, and one that has no walkers is finished.
