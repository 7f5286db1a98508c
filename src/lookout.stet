// Keeps the ground that a stranded walker has searched, so that asking it again only takes a look
// at what has changed there, and at the exits that it couldn't take.
// kept_searches.stet says how this fits with the vantages and the journal.

import ./atlas { Doors, EdgeId, NodeId }
import ./chart { Chart }
import ./journal { Bookmark }
import ./plan { Rivals, can_win }
import ./start { Start }
import ./walker { Walker }

// By the names of their walkers.
pub type Lookouts { kept: Map<Text, Lookout> = Map() }

pub fn Lookouts.new() -> Lookouts { Lookouts {} }

// Posts one for a walker that has just found nothing to do, if it's stranded.
pub fn Lookouts.post(edit self, chart: Chart, name: Str, walker: Walker, rivals: Rivals) {
  if walker.node == walker.home { return }

  // A lookout goes over all that the walker can get to. That isn't worth it while others hold every
  // exit, since a search for one then ends early.
  if walker.is_short(chart) or chart.atlas.untried.any(id => not rivals.has(id)) {
    @kept[name] = Lookout.new(chart, walker)
  }
}

pub fn Lookouts.remove(edit self, name: Str) { _ = @kept.swap_remove(name) }

// If this is false, the walker has to search to find out.
pub fn Lookouts.is_still_stranded(
  edit self,
  chart: Chart,
  name: Str,
  walker: Walker,
  rivals: Rivals,
) -> Bool {
  proved require walker.is_on(chart)
  claim if result {
    walker.node == walker.home or walker.needs_recharge(chart) or walker.is_held_up(chart)
  }

  edit lookout = @kept.get(name) else return false
  if lookout.sees_nothing(chart, walker, rivals) { return true }
  @remove(name)
  false
}

type Lookout {
  start: Start,
  doors: Doors,
  bookmark: Bookmark,
  // The most charge that the walker could leave each node with, for those that it can get to.
  charges: Map<NodeId, Int>,
  // The usable exits of those nodes that are untried, or that it couldn't afford.
  fringe: Set<EdgeId> = Set(),
  // The chargers among them, apart from any that it stands at.
  chargers: Set<NodeId> = Set(),
}

// A walker that's short only looks for a stop to retreat to, and may spend its margin on that.
fn start_of(chart: Chart, walker: Walker) -> Start {
  if walker.is_short(chart) { walker.real_start() } else { walker.start() }
}

fn Lookout.new(chart: Chart, walker: Walker) -> Lookout {
  start = start_of(chart, walker)
  var lookout = Lookout {
    start,
    doors: start.doors(chart),
    bookmark: chart.journal().end(),
    charges: Map.of_pairs([(start.node, start.charge)]),
  }

  lookout.spread(chart, [start.node])
  lookout
}

// Whether the walker is sure to have nothing to do. If it isn't, this lookout is of no more use.
fn Lookout.sees_nothing(edit self, chart: Chart, walker: Walker, rivals: Rivals) -> Bool {
  proved require walker.is_on(chart)
  claim if result {
    walker.node == walker.home or walker.needs_recharge(chart) or walker.is_held_up(chart)
  }

  start = start_of(chart, walker)
  if start != @start or start.doors(chart) != @doors or start.step_home(chart) is not none {
    return false
  }

  changed = chart.journal().since(@bookmark) else return false
  @bookmark = chart.journal().end()
  @spread(chart, changed)

  if not walker.is_short(chart) {
    return not @fringe.any(id => @is_worth_taking(chart, id, rivals))
  }

  base = walker.planning_base()
  not @chargers.any(node => chart.is_enough(base, node, base.range, @doors))
    and not @fringe.any(id => chart.atlas.edges[id].end is :leads_to(_) and @can_afford(chart, id))
}

// This can change though the exit hasn't, since a way home may get cheaper anywhere.
fn Lookout.can_afford(self, chart: Chart, id: EdgeId) -> Bool {
  chart.allows(@start.base, id, @charges[chart.atlas.edges[id].from])
}

fn Lookout.is_worth_taking(self, chart: Chart, id: EdgeId, rivals: Rivals) -> Bool {
  if not @can_afford(chart, id) { return false }

  // The charge that the walker is down by there is no more than its distance.
  can_win(rivals, id, max(@start.charge - @charges[chart.atlas.edges[id].from], 0))
}

data Visit { node: NodeId, charge: Int }

fn has_more(a: Visit, b: Visit) -> Bool { a.charge > b.charge }

// Looks again at the exits of these nodes, and goes on through those that the walker can afford.
fn Lookout.spread(edit self, chart: Chart, nodes: [NodeId]) {
  visits = nodes.filter_map(node => Visit { node, charge: try @charges.get(node) })
  var queue = Heap.of(visits, has_more)
  while queue.pop(has_more) is some(next) {
    if next.charge < @charges[next.node] { continue }

    for _, id in chart.atlas.nodes[next.node].exits {
      edge = chart.atlas.edges[id]
      @fringe.swap_remove(id)
      if not edge.is_usable() { continue }
      if edge.end is :leads_to(node) and chart.allows(@start.base, id, next.charge) {
        @reach(chart, node, next.charge - edge.cost(), edit queue)
      } else {
        @fringe.add(id)
      }
    }
  }
}

fn Lookout.reach(edit self, chart: Chart, node: NodeId, left: Int, edit queue: Heap<Visit>) {
  // Only a walker that's cut off heads for chargers. Any other that's stranded has no way home.
  recharges = @doors is :known and chart.chargers.has(node) and node != @start.node
  if recharges { @chargers.add(node) }
  charge = if recharges { @start.base.range } else { left }
  if @charges.get(node) is some(known) and known >= charge { return }
  @charges[node] = charge
  queue.push(Visit { node, charge }, has_more)
}
