// How one walker gets home when an exit is overlooked, a door is shut or a move overruns.

import mapwalk { Cost, Exit, ExitState, MappedExit, Order }
import ./audit { Audited }

// Her home is the dock, and each exit is named for the node that it leads to.
data Ada { explorer: Audited, node: Text, order: Order }

fn exits(listed: [(Str, Cost)]) -> List<Exit> { listed.map(((name, cost)) => Exit { name, cost }) }

fn Ada.new(range: Cost, dock: [(Str, Cost)]) -> Ada {
  var explorer = Audited {}
  order = explorer.add_walker("ada", range, "dock", exits(dock))
  Ada { explorer, node: "dock", order }
}

// She has to have been sent to this node. The way back is the exit to the one that she came from.
fn Ada.arrive(
  edit self,
  node: Str,
  listed: [(Str, Cost)],
  charge: Cost? = none,
) -> ignorable Order {
  expect @order == :go(node)
  back = replace(edit @node, node)
  @order = @explorer.arrive("ada", node, exits(listed), back, charge)
  @order
}

fn Ada.mapped(self, node: Str, name: Str) -> MappedExit {
  map = @explorer.real.map()
  map.exits.first_where(exit => exit.node == node and exit.name == name) else panic("not mapped")
}

test "a way home that was overlooked is taken once it's seen again" {
  var ada = Ada.new(14, [("hall", 2)])
  ada.arrive("hall", [("lab", 1), ("shed", 1), ("loft", 7), ("dock", 2)])
  ada.arrive("lab", [("hall", 1)])
  ada.arrive("hall", [("lab", 1), ("shed", 1), ("loft", 7)])
  ada.arrive("shed", [("hall", 1)])
  expect ada.arrive("hall", [("lab", 1), ("shed", 1), ("loft", 7), ("dock", 2)]) == :go("dock")
  expect ada.mapped("hall", "dock").state == :leads_to("dock")
  expect ada.mapped("hall", "loft").state == :unexplored(:out_of_range(18))
}
