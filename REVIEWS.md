# Reviews

## 2027-01-08, at 676522d
I read the code, and ran callers of my own through about 18 million generated worlds of up to 21 nodes. They had one to four walkers, in step or in random turns, with chargers, changing margins, slow recharges, free edges, one-way edges, slopes, locked doors, overruns, charges given now and then, and doors and costs that changed. I also tried odd names, the largest costs, the gaps below, and floors of 100,000 squares with uneven costs and several homes. Nothing panicked. With truthful two-way costs, nobody ran out or was stranded, and with nothing shut, nobody spent a fixed margin. Every run ended if each arrival's way back was true and each edge always cost everyone the same.

Below, each exit is named for the node that it leads to and followed by its cost, and each arrival names its way back. Walkers take turns in a fixed order. On its turn, one moves and reports, or recharges, or else asks with `next`, as in README.md's loop.

### Bugs
**1. Exploration can go on forever if an edge only overruns for some walkers, or on some moves.**
- Input: the dock has (hall 2), the hall (dock 2, lab 3, bay 2), the lab (hall 3, loft 1), the bay (hall 2) and the loft (lab 1). Ada joins at the dock with range 12 and margin 4, and then Bob with range 16 and margin 4. Each of Ada's moves really costs 1 more than is listed, as for a heavier robot, and Bob's cost what's listed. Every arrival gives the true charge.
- Right answer: it finishes, since nothing in this world changes (rule 4 in NOTES.md). Bob alone maps all five nodes in 12 rounds.
- What it did: `is_finished()` was still false after 1,000,000 rounds, with the bay and the loft "waiting for a walker". Ada goes to the hall and back, and Bob to the lab and back, again and again. The same happens with no margins, and ranges of 8 and 12.
- One walker is enough, with overruns like those of the ticket's case 8. The dock has (hall 3), the hall (dock 3, bay 1, lab 2), the bay (hall 1) and a charger, the lab (hall 2, loft 1) and the loft (lab 1). Ada has range 10 and margin 2, and gives every charge. Every eighth move, starting with her third, costs 1 more. She went hall, bay, hall, lab, hall, bay, hall, dock for 1,000,000 rounds, and the loft was neither tried nor called out of range.

**2. One stranded walker makes the rest of a run take minutes.**
- Input: a floor of 300 by 300 squares, whose steps cost 1. The first exit of its corner square is a one-way drop, of cost 1, to the corner of a cellar of 100 by 100. Two walkers of range 1,000,000 have their home at that square. The first takes the drop, maps the cellar and is stranded, and the other maps the floor.
- Right answer: seconds, as when a walker waits at home. README.md's loop calls `next` for a stranded walker, and this isn't among the slow cases that it lists.
- What it did: it took 387 s. If the stranded walker is never asked, the same number of moves takes 0.3 s. It's as slow if the drop is a two-way door that's blocked from below: I stopped that after 280 s, with three quarters mapped.

**3. Walkers with different homes take minutes on a floor that takes a second from one home.**
- Input: a floor of 316 by 316 squares, with a charger on each square whose coordinates both end in 5. Each passage has a random cost from 8 to 12, the same both ways and truthful. Four walkers of range 50,000 have their homes at the four corners. Nothing goes wrong.
- Right answer: seconds. README.md says that homes may differ, and this isn't among its slow cases.
- What it did: it took 157 s for 211,000 moves, against 0.7 s for 210,000 when all four share a corner. With every step at 10 it took 30 s against 0.3 s, and 16 s without the chargers.

### Gaps for the owner to decide
README.md or NOTES.md names each of these, so they aren't counted as bugs. I saw each one.
- **A charger can't be taken back.** After one is reported, `look(has_charger: false)` and `next` still say `:recharge`. So a walker at a broken charger is stuck, and the run never finishes unless the walker is removed.
- **A one-off overrun can strand a walker that could get home.** Range 10 and margin 2, and the dock has (hall 4). Arriving with 4 gives `:stranded`, though the way back may really cost 4. `retry` on the way back frees it.
- **A blocked attempt that costs anything isn't allowed for.** Range 10, and the dock has (hall 3) and the hall (dock 3, lab 2). `blocked(charge: 2)` at the lab's door gives `:stranded`.
- **A dearer way back strands a walker, on truthful costs.** Range 10, out for 1 and back for 10.
- **A walker that knows no way home is stranded within reach of a charger.** Range 10, and a one-way drop to a pit that has (bay 1, lab 4, stairs 2), where the bay has a charger. It's stranded at the lab with 5, which would get it to the charger, and from there to the stairs.
- **Overlooking the way in at a new node can lose a walker.** Range 10, and the dock has (hall 2). The hall is reported with only (lab 8): go lab, where it's stranded with nothing left.
- **A charge given now and then blames the wrong exit.** After an unreported overrun of 1 on the move before, a passage of 7 is shown at 8 in both directions.
- **A wrong way back can keep a run from ending, with no warning.** In generated worlds where an arrival's `back` could name an exit that really led elsewhere, as a browser's Back button may, about 40 runs in 150,000 hadn't ended after 20,000 rounds. All ended once `back` was true.

## 2027-01-08, second review, at aeb4925
I read the code, and tried what the review above didn't, from a project that imports the package. The code is the same, so that review's bugs stand. These found nothing:
- README.md's example prints what it says.
- In 500,000 truthful two-way worlds, moves and recharges took real time, and walkers had different speeds, and joined and left in mid-run. There were loops and parallel passages too. Nobody spent a margin, and each run ended with everyone home and every exit in range tried, by a plain model of my own.
- In 5 million worlds with fixed overruns, the charge came only on every second to fourth move, only at stops, or only from some walkers. Each run ended, or I stopped it when an overrun emptied a battery.
- 25 million random calls of every kind, with false reports and the largest costs, gave no panic. After each, `is_finished()` agreed with the walkers' orders and the map.
- One-way streets, floors with gaps, rings and random graphs of 100,000 nodes each took under 10 s.

Exits are written, and turns taken, as in the review above.

### Bugs
**4. Exploration can go on forever if a node's list depends on who looks, or from where.** Unlike bug 1, nothing overruns.
- Input: the dock has (hall 1, lab 1), the hall (dock 1, bay 1, lab 1), the bay (hall 1) and the lab (dock 1, hall 1). Ada joins at the dock and then Bob at the hall, each with range 100. Ada always overlooks the hall's exit to the lab, and Bob the dock's.
- Right answer: it finishes, since nothing in this world changes (rule 4 in NOTES.md). README.md says that it ends among left-out exits. Ada alone maps all four rooms in 9 rounds, and Bob alone in 10, at ranges of 7 and 4.
- What it did: `is_finished()` was still false after 1,000,000 rounds, and nobody had been to the lab. Ada goes to the hall and back, and Bob to the dock and back, again and again. Ranges of 7 and 10 do the same.
- Costs can do it too, with one walker. The dock has (hall 3), the hall (lab 1, bay 1, dock 3), the lab (loft 2, hall 1, bay 3), the bay (hall 1, lab 3) and the loft (lab 2). Ada has range 16, and has to turn round to leave by the exit that she last came in by, so she lists that one at 1 more. Each move costs just what she listed, and she gives every charge. She went hall, lab, hall, dock, hall, bay, hall, dock for 1,000,000 rounds, and never tried the passage between the lab and the bay.

**5. A menu crawler takes minutes if screens have a link to the main menu.**
- Input: 100,000 screens, numbered from 0, where screen n has the submenus 10n + 1 to 10n + 10. Each lists its parent, and then its submenus. Each above 10 also lists a one-way link to screen 0, the main menu. One walker of range 1,000,000 has its home at a login screen, which is the parent of screen 0. Every exit costs 1, and nothing goes wrong.
- Right answer: seconds. SPEC.md names menu crawlers, and this isn't among README.md's slow cases. The walker only gets home and recharges once, at the end.
- What it did: it took 301 s for 588,000 moves, against 0.3 s for 200,000 without the links. It took 10 s at 20,000 screens, and 78 s at 50,000.

**6. Exits that cost 0 can make a run take minutes.**
- Input: a list of 20,000 pages, so 200,000 nodes. Each page lists the page before, the next page and then nine items, and each item only leads back to its page. Every exit costs 0, as for a crawler that has no battery. One walker has its home at the first page.
- Right answer: under a second, as when every exit costs 1. README.md allows a cost of 0, and this isn't among its slow cases.
- What it did: it took 159 s, against 0.4 s for as many moves at a cost of 1. Half as many pages took 43 s.

### Gaps for the owner to decide
The first three follow from rules in README.md or NOTES.md, so they aren't counted as bugs. I saw each one.
- **A door that's found shut from one side is still counted on from the other.** The dock has (hall 1, lab 6), the hall (dock 1, lab 1) and the lab (dock 6, hall 1, loft 1), and all but the loft is mapped. The door between the hall and the lab is then locked. Ada, of range 11, reports it blocked from the hall. She's sent the long way to the lab and the loft, with only enough to come back by that same door, and is stranded at it with 3. No call says that a door is shut both ways.
- **Walkers that list their own costs overwrite each other's.** The dock has (hall 2), the hall (dock 2, lab 2) and the lab (hall 2, loft 1). Ada is heavier, and lists and spends 1 more for each exit. She and Bob have range 13. It finishes with the loft needing "a range of 16", though Bob could try it with 10.
- **A margin that goes by where a walker is can keep a run from ending.** Range 10, and the dock has (hall 1), the hall (dock 1, freezer 2) and the freezer (hall 2, shelf 1). The margin is set to 3 just before each arrival at the freezer, and to 0 before any other. Ada was still going to the freezer and back after 1,000,000 rounds.
- **A thousand walkers are slow.** README.md only speaks of 30. From one corner of a floor of 100,000 squares, 100 walkers took 2 s and 300 took 15 s. I stopped 1,000 after 400 s, with just over half of it mapped.
