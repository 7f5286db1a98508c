// How one walker gets home when an exit is overlooked, a door is shut or a move overruns.

import mapwalk { Cost, Exit, ExitState, MappedExit, Order }
import ./audit { Audited }
import ./house { House }

// Her home is the dock, and each exit is named for the node that it leads to.
data Ada { explorer: Audited, node: Text, order: Order }

fn exits(listed: [(Str, Cost)]) -> List<Exit> { listed.map(((name, cost)) => Exit { name, cost }) }

fn Ada.new(range: Cost, dock: [(Str, Cost)]) -> Ada {
  var explorer = Audited {}
  order = explorer.add_walker("ada", range, "dock", exits(dock))
  Ada { explorer, node: "dock", order }
}

// She has to have been sent to this node. The way back is the exit to the one that she came from.
fn Ada.arrive(
  edit self,
  node: Str,
  listed: [(Str, Cost)],
  charge: Cost? = none,
) -> ignorable Order {
  expect @order == :go(node)
  back = replace(edit @node, node)
  @order = @explorer.arrive("ada", node, exits(listed), back, charge)
  @order
}

fn Ada.blocked(edit self) -> ignorable Order {
  @order = @explorer.blocked("ada", none)
  @order
}

fn Ada.recharged(edit self) -> Order {
  @order = @explorer.recharged("ada")
  @order
}

fn Ada.look(edit self, listed: [(Str, Cost)]) -> Order {
  @order = @explorer.look("ada", exits(listed))
  @order
}

fn Ada.mapped(self, node: Str, name: Str) -> MappedExit {
  map = @explorer.real.map()
  map.exits.first_where(exit => exit.node == node and exit.name == name) else panic("not mapped")
}

test "a way home that was overlooked is taken once it's seen again" {
  var ada = Ada.new(14, [("hall", 2)])
  ada.arrive("hall", [("lab", 1), ("shed", 1), ("loft", 7), ("dock", 2)])
  ada.arrive("lab", [("hall", 1)])
  ada.arrive("hall", [("lab", 1), ("shed", 1), ("loft", 7)])
  ada.arrive("shed", [("hall", 1)])
  expect ada.arrive("hall", [("lab", 1), ("shed", 1), ("loft", 7), ("dock", 2)]) == :go("dock")
  expect ada.mapped("hall", "dock").state == :leads_to("dock")
  expect ada.mapped("hall", "loft").state == :unexplored(:out_of_range(18))
}

test "a blocked exit is still blocked when it's seen again, unless it was retried meanwhile" {
  var ada = Ada.new(10, [("hall", 2)])
  expect ada.order == :go("hall") and ada.blocked() == :wait
  expect ada.look([]) == :wait and ada.mapped("dock", "hall").state == :gone
  expect ada.look([("hall", 2)]) == :wait and ada.mapped("dock", "hall").state == :blocked
  expect ada.look([]) == :wait
  ada.explorer.retry("dock", "hall")
  expect ada.mapped("dock", "hall").state == :unexplored(:missing)
  expect ada.explorer.next("ada") == :wait and not ada.explorer.real.is_complete()
  expect ada.look([("hall", 2)]) == :go("hall")
}

test "looking again neither spends charge nor restores it" {
  var ada = Ada.new(10, [("hall", 2)])
  expect ada.arrive("hall", [("dock", 9)]) == :stranded
  expect ada.look([("dock", 9)]) == :stranded
  expect ada.look([("dock", 8)]) == :go("dock")
  expect ada.arrive("dock", [("hall", 2)]) == :recharge
  expect ada.look([("hall", 2), ("shed", 0)]) == :recharge
}

test "looking again is refused for a moving or unknown walker, or two exits of one name" {
  var ada = Ada.new(10, [("hall", 2)])
  moving = copy ada
  expect ada.look([]) fails :still_moving("ada")
  expect ada.explorer.look("bob", []) fails :unknown_walker("bob")
  expect ada == moving and ada.explorer.next("ada") == :go("hall")

  expect ada.blocked() == :wait
  waiting = copy ada
  expect ada.look([("hall", 2), ("hall", 3)]) fails :duplicate_exit("hall")
  expect ada == waiting and ada.explorer.next("ada") == :wait
}

test "a walker that finds the door home shut keeps enough to go through it later" {
  var ada = Ada.new(10, [("hall", 2)])
  expect ada.arrive("hall", [("dock", 2), ("loft", 7)]) == :go("dock")
  expect ada.blocked() == :stranded
  ada.explorer.retry("hall", "dock")
  expect ada.explorer.next("ada") == :go("dock")
}

test "a walker that overlooks its way home goes back to where it was" {
  var ada = Ada.new(20, [("hall", 2)])
  ada.arrive("hall", [("lab", 1), ("shed", 1), ("dock", 2)])
  ada.arrive("lab", [("hall", 1)])
  ada.arrive("hall", [("lab", 1), ("shed", 1)])
  ada.arrive("shed", [("hall", 1)])
  expect ada.arrive("hall", [("lab", 1), ("shed", 1)]) == :stranded
  expect ada.mapped("hall", "dock").state == :gone
  expect ada.look([("lab", 1), ("shed", 1), ("dock", 2)]) == :go("dock")
}

test "a walker that has never known a way home keeps nothing in reserve" {
  var ada = Ada.new(10, [("pit", 2)])
  expect ada.order == :go("pit")
  expect ada.explorer.arrive("ada", "pit", exits([("loft", 7)]), back: none) == :go("loft")
}

test "a walker that's cut off tries an exit just if it could still use the shut door afterward" {
  range = each(9, 10)
  var ada = Ada.new(range, [("hall", 2)])
  ada.arrive("hall", [("dock", 2)])
  expect ada.blocked() == :stranded
  expect ada.look([("dock", 2), ("yard", 3)]) == if range == 10 { :go("yard") } else { :stranded }
}

test "a walker counts on a shut door only if it can't afford the long way round" {
  long_way = each(7, 8)
  var ada = Ada.new(20, [("hall", 2)])
  ada.arrive("hall", [("yard", 1), ("dock", 2)])
  ada.arrive("yard", [("dock", 5), ("hall", 1)])
  ada.arrive("dock", [("hall", 2), ("yard", 5)])
  ada.explorer.remove_walker("ada")
  ada.explorer.add_walker("bo", 0, "hall", exits([("yard", 1), ("dock", 2), ("lab", 1)]))
  ada.explorer.add_walker("cy", 0, "yard", exits([("dock", long_way), ("hall", 1)]))

  // She gets to the hall with 8, and doesn't see the dock. The lab would cost her 2 of that.
  expect ada.explorer.add_walker("ada", 10, "dock", exits([("hall", 2), ("yard", 5)]))
    == :go("hall")
  order = ada.explorer.arrive("ada", "hall", exits([("yard", 1), ("lab", 1)]), back: none)
  expect order == if long_way == 7 { :go("yard") } else { :go("lab") }
}

test "a walker that couldn't get home even through the shut door keeps nothing in reserve" {
  var ada = Ada.new(10, [("hall", 2)])
  expect ada.arrive("hall", [("dock", 2), ("loft", 7)]) == :go("dock")
  expect ada.explorer.blocked("ada", 1) == :stranded
  expect ada.look([("dock", 2), ("loft", 1)]) == :go("loft")
}

test "a homebound walker looks for an exit again when it's cut off" {
  var ada = Ada.new(20, [("hall", 1)])
  ada.arrive("hall", [("lab", 1), ("dock", 1)])
  ada.arrive("lab", [("shed", 1), ("hall", 1)])
  ada.arrive("shed", [("lab", 1)])

  // The door home goes, and the shed turns out to have another exit.
  ada.explorer.add_walker("bo", 0, "hall", exits([("lab", 1)]))
  ada.explorer.add_walker("cy", 0, "shed", exits([("lab", 1), ("yard", 1)]))
  expect ada.arrive("lab", [("shed", 1), ("hall", 1)]) == :go("shed")
}

// She has paid 4 to get to the hall, which was listed at 2.
fn ada_after_overrun() -> Ada {
  var ada = Ada.new(12, [("hall", 2)])
  expect ada.arrive("hall", [("dock", 2), ("lab", 3)], charge: 8) == :go("dock")
  expect ada.mapped("dock", "hall").cost == 4 and ada.mapped("hall", "dock").cost == 4
  ada
}

test "a move's overrun is expected on its way back too" {
  var ada = ada_after_overrun()
  expect ada.arrive("dock", [("hall", 2)], charge: 4) == :recharge and ada.recharged() == :wait
  expect ada.mapped("hall", "lab").state == :unexplored(:out_of_range(14))
}

test "a way back that's been measured goes by its own cost" {
  var ada = ada_after_overrun()
  expect ada.arrive("dock", [("hall", 2)], charge: 6) == :recharge
  expect ada.mapped("dock", "hall").cost == 4 and ada.mapped("hall", "dock").cost == 2
  expect ada.recharged() == :go("hall")
  expect ada.arrive("hall", [("dock", 2), ("lab", 3)], charge: 8) == :go("lab")
  expect ada.mapped("hall", "dock").cost == 2
}

test "an overrun lasts on the way back until that's retried, and counts again after a retry" {
  var ada = ada_after_overrun()
  ada.explorer.retry("dock", "hall")
  expect ada.mapped("dock", "hall").cost == 2 and ada.mapped("hall", "dock").cost == 4
  ada.explorer.retry("hall", "dock")
  expect ada.mapped("hall", "dock").cost == 2

  ada.arrive("dock", [("hall", 2)], charge: 6)
  ada.explorer.retry("hall", "dock")
  expect ada.recharged() == :go("hall")
  ada.arrive("hall", [("dock", 2), ("lab", 3)], charge: 7)
  expect ada.mapped("hall", "dock").cost == 5
}

test "only a later overrun replaces the one that a way back was taken to share" {
  var ada = Ada.new(20, [("hall", 2)])
  ada.arrive("hall", [("dock", 2), ("lab", 4)], charge: 12)
  ada.arrive("dock", [("hall", 2)])
  ada.explorer.retry("dock", "hall")
  expect ada.recharged() == :go("hall")
  (spent, listed, cost) = each((2, 2, 8), (3, 2, 3), (9, 2, 9), (3, 5, 5))
  ada.arrive("hall", [("dock", listed), ("lab", 4)], charge: 20 - spent)
  expect ada.mapped("hall", "dock").cost == cost
}

test "a way back that's listed higher than an overrun isn't held to it" {
  var ada = Ada.new(6, [("hall", 2)])
  listed = each(4, 5)
  expect ada.arrive("hall", [("dock", listed)], charge: 2) == :stranded
  expect ada.mapped("hall", "dock").cost == listed
  expect ada.look([("dock", 1)]) == if listed == 5 { :go("dock") } else { :stranded }
}

test "a charge that's only given now and then blames the last move" {
  var ada = Ada.new(99, [("hall", 10)])
  ada.arrive("hall", [("dock", 10), ("lab", 10)])
  ada.arrive("lab", [("hall", 10)], charge: 99 - 11 - 11)
  expect ada.explorer.real.map().exits.map(exit => exit.cost) == [10, 10, 12, 12]
}

test "a stranded walker that keeps asking sets out once another lists a cost that it can afford" {
  var house = House.new()
  house.room("dock", [("pit", 1)])
  house.room("pit", [("stairs", 10)])
  expect house.join("ada", 10) == :go("pit")
  expect house.drop_into("ada", "pit") == :stranded
  for _ in 0..2 { expect house.explorer.next("ada") == :stranded }

  house.room("pit", [("stairs", 9)])
  expect house.join("bob", 0, home: "pit") == :wait
  expect house.explorer.next("ada") == :go("stairs")
}
