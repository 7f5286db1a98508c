# mapwalk
Directs one or more walkers through an unknown graph, and brings each one home before its range runs out.
