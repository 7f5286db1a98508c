// Tells an occasional mishap from reports that keep disagreeing.
//
// A report that makes an exit worse is a strike against it. A later report may undo that, but
// walkers could then set out and turn back forever. So only a few strikes are forgiven while
// exploration gets no farther, and any more stick.

import ./atlas { EdgeId }

const most_forgiven = 10

// How many strikes each edge has been forgiven since a walker last tried an untried exit.
pub type Strikes { forgiven: Map<EdgeId, Int> = Map() }
  claim every _, count in @forgiven { 0 <= count <= most_forgiven }

pub fn Strikes.new() -> Strikes { Strikes {} }

pub fn Strikes.count(self, id: EdgeId) -> Int { @forgiven.get(id) else 0 }

// Counts a strike against an edge, unless it has had all that are forgiven.
pub fn Strikes.forgive(edit self, id: EdgeId) -> Bool {
  if @count(id) >= most_forgiven { return false }
  @forgiven[id] = @count(id) + 1
  true
}

pub fn Strikes.forget(edit self, id: EdgeId) { _ = @forgiven.swap_remove(id) }
