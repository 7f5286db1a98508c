// Explores worlds of up to 100,000 nodes through the built package, and prints how long each took.

import random
import /tests/outing { Mishap, Outing, Overrun, Rover }
import /tests/site { Heading, Site }

const order: List<Heading> = [:west, :north, :east, :south]
const plenty = 1_000_000_000

// Every move costs 2, and not the 1 that's listed.
const overruns = Mishap.overruns(Overrun { period: 1, extra: 1 })

fn tree(size: Int, parent_of: fn(Int) -> Int) -> Site {
  var site = Site { neighbors: List.filled(size, []) }
  for node in 1..size {
    parent = parent_of(node)
    site.neighbors[node].push(parent)
    site.neighbors[parent].push(node)
  }

  site
}

fn corridor() -> Site { tree(100_000, node => node - 1) }

// Every so many of its nodes has a charger, starting with the home.
fn with_chargers(site: Site, gap: Int) -> Site {
  Site { ..site, chargers: Set.of(List.filled_by(site.neighbors.size / gap, i => i * gap)) }
}

fn outing(site: Site, ranges: [Int], mishap: Mishap? = none, margin: Int = 0) -> Outing {
  Outing { site, rovers: ranges.map(range => Rover { range, margin }), mishap }
}

fn main() {
  var rng = random.new(1)
  (floor, menus) = (Site.floor(316, order), tree(100_000, node => rng.below(node)))
  outing(floor, [plenty]).time("floor, 1 walker")
  outing(floor, [5_000; 8]).time("floor, 8 walkers that recharge")
  outing(floor, [plenty, 100]).time("floor, 1 walker and 1 of short range")
  outing(menus, [plenty; 30]).time("menus, 30 walkers")
  outing(menus, [200; 4]).time("menus, 4 walkers that recharge")
  outing(menus, [plenty, 14]).time("menus, 1 walker and 1 of short range")
  outing(corridor(), [plenty; 2]).time("corridor, 2 walkers")
  outing(corridor(), [plenty], :cut_off).time("corridor, 1 walker that's cut off")
  outing(menus, [plenty; 4], overruns).time("menus, 4 walkers that overrun")
  explore_with_chargers()
  explore_with_margins()
}

fn explore_with_chargers() {
  // Steps cost 1 here, so this is a floor whose steps cost 10, for walkers of range 300.
  small = Site.floor_with_chargers(100, order)
  Outing { ..outing(small, [30; 4]), time_limit: 10s }.time("small floor with chargers, 4 walkers")
  outing(small, [30, 8]).time("small floor with chargers, 1 walker and 1 that can't reach them")

  large = Site.floor_with_chargers(316, order)
  outing(large, [5_000; 4]).time("floor with chargers, 4 walkers of long range")
  outing(with_chargers(large, gap: 1), [30; 4]).time("floor of chargers, 4 walkers")

  charged = with_chargers(corridor(), gap: 10)
  outing(charged, [30]).time("corridor with chargers, 1 walker")
  outing(charged, [60], overruns).time("corridor with chargers, 1 walker that overruns")
}

fn explore_with_margins() {
  small = Site.floor_with_chargers(100, order)
  outing(small, [34; 4], margin: 4).time("small floor with chargers, 4 walkers with margins")
  outing(small, [34; 4], :cold_snap).time("small floor with chargers, 4 walkers in a cold snap")
  outing(corridor(), [300_000], :cold_snap).time("corridor, 1 walker in a cold snap")

  charged = with_chargers(corridor(), gap: 10_000)
  outing(charged, [30_000], :cold_snap, margin: 4)
    .time("corridor with chargers, 1 walker in a cold snap")
}
