// Where a walker stands and what it may spend, and the steps that those allow it.

import ./atlas { Doors, EdgeId, NodeId }
import ./chart { Chart, step_leaves_enough }
import ./journeys { Base }

pub data Start { node: NodeId, charge: Int, base: Base }

pub spec fn Start.can_take(self, chart: Chart, id: EdgeId) -> Bool {
  chart.can_afford(@base, id, @charge) and chart.atlas.edges[id].from == @node
}

pub spec fn Start.counted_on(self, chart: Chart) -> Doors {
  chart.counted_on(@base, @node, @charge)
}

pub spec fn Start.can_get_home(self, chart: Chart, doors: Doors) -> Bool {
  chart.can_get_home(@base, @node, @charge, doors)
}

pub spec fn Start.can_step_home(self, chart: Chart) -> Bool {
  chart.step_home(@base, @node, @charge, @counted_on(chart)) is some(id) and @can_take(chart, id)
}

pub fn Start.allows(self, chart: Chart, id: EdgeId) -> Bool {
  chart.atlas.edges[id].from == @node and chart.allows(@base, id, @charge)
}

pub fn Start.doors(self, chart: Chart) -> Doors { chart.doors_for(@base, @node, @charge) }

// The first edge of the way home that the walker counts on, or none if it can't take that.
pub fn Start.step_home(self, chart: Chart) -> EdgeId? {
  require @charge <= @base.range
  claim (result is not none) == @can_step_home(chart)
  claim if result is some(id) {
    @can_take(chart, id) and chart.atlas.edges[id].end is :leads_to(_)
  }

  claim result is not none
    or @node == @base.home
    or (chart.chargers.has(@node) and @charge < @base.range)
    or @is_held_up(chart)

  proof step_leaves_enough(chart, @base, @node, @charge, @doors(chart))
  id = try chart.first_step(@base, @node, @charge, @doors(chart))
  if @allows(chart, id) { id } else { none }
}

// It can't afford a usable way home. If it can afford any other, it stands at a shut exit of the
// cheapest.
pub spec fn Start.is_held_up(self, chart: Chart) -> Bool {
  if @can_get_home(chart, :usable) { return false }
  if not @can_get_home(chart, :known) { return true }
  chart.step_home(@base, @node, @charge, :known) is some(id)
    and chart.atlas.edges.get(id) is some(edge)
    and edge.from == @node
    and edge.beyond(:known) is not none
    and not edge.is_open()
}
