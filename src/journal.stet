// Says where the map has improved, so that a search that's kept can catch up and not start again.
// kept_searches.stet says how the vantages and the lookouts read it.

import ./atlas { Atlas, News, NodeId }

// A place in a journal.
pub type Bookmark = Size

// The nodes at which an exit has appeared, opened or become a shortcut, oldest first.
pub type Journal { first: Bookmark = 0, nodes: List<NodeId> = [], edge_count: Size = 0 }

pub fn Journal.new() -> Journal { Journal {} }

pub fn Journal.end(self) -> Bookmark { @first + @nodes.size }

// Returns none if the reader has to start again, as it does after any setback.
pub fn Journal.since(self, bookmark: Bookmark) -> [NodeId]? {
  if bookmark < @first { none } else { @nodes[bookmark - @first..] }
}

pub fn Journal.record(edit self, atlas: Atlas, news: News) {
  first_new = replace(edit @edge_count, atlas.edges.size)

  // Once it's this long, starting again costs a reader no more than reading it would.
  if news.has_setback or @nodes.size > 2 * atlas.edges.size {
    @first = @end() + 1
    @nodes.clear()
    return
  }

  // A reader looks at all of a node's exits, so one entry does for any number of them.
  earlier = @nodes.size
  for id in first_new..atlas.edges.size { @add(atlas.edges[id].from, earlier) }
  for id in news.back_on_offer { @add(atlas.edges[id].from, earlier) }
  for id in news.shortcuts { @add(atlas.edges[id].from, earlier) }
}

fn Journal.add(edit self, node: NodeId, earlier: Size) {
  if @nodes[earlier..].last() != node { @nodes.push(node) }
}
