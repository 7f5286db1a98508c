# Notes

## Open questions
- **How does a walker know the way back?** SPEC.md's report has only a node and its exits, and nothing in those says which exit leads back. So each arrival also names the exit that the walker came in by, or none for a one-way edge. An edge counts as two-way if that exit is named and costs the same.
- **Does walking a two-way edge try both of its ends?** We say yes. The exit that an arrival names as the way back counts as tried, and nobody is sent through it just to confirm that.
- **May an assignment move to another walker?** We read "never the same exit" as "never at the same time". A nearer walker takes an exit over, unless its holder has been told to go through it. Otherwise a team can be slower than one walker.
- **Is a blocked exit tried?** We say yes, so a map can be complete and have blocked exits, which it lists.

## Rules that must always hold
1. On two-way edges with truthful costs, no walker is sent farther than it can return from.
2. Two walkers are never assigned the same unexplored exit.
3. Exploration is called complete only when every exit of every discovered node has been tried.
4. If the world stays the same, exploration ends. On two-way edges with truthful costs, every walker is then home, and every exit within some walker's range has been tried.
5. The map shows only what was reported, with a true reason for each exit that's unexplored.
6. A report that's refused changes nothing.
