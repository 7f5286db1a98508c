// Explores worlds in which a walker would search the same ground again and again, through the built
// package. Each has to be mapped within 10 seconds, apart from the two wide floors.

import /tests/outing { Outing, Rover }
import /tests/site { Heading, Site }

const order: List<Heading> = [:east, :south, :west, :north]
const time_limit = 10s

// The floor's first exit goes down to the cellar, by a drop or by a door that's locked from below.
fn floor_and_cellar(width: Int, depth: Int, has_door: Bool) -> Site {
  var site = Site {}
  site.add_floor(width, depth, order)
  cellar = site.add_floor(100, 100, order)
  site.neighbors[0].insert(0, cellar)
  if has_door {
    site.neighbors[cellar].push(0)
    site.locked.add((cellar, 0))
  }

  site
}

// The first two exits drop into one tunnel. Whoever is second can never catch the first.
fn corridor_and_tunnel() -> Site {
  var site = Site {}
  site.add_floor(25_000, 2, order)
  tunnel = site.add_floor(50_000, 1, order)
  site.neighbors.push([tunnel])
  for drop in [site.neighbors.size - 1, tunnel] { site.neighbors[0].insert(0, drop) }
  site
}

// Screen n lists its parent, its submenus, and then any one-way link that it has. Screen 0's parent
// is the login screen, which is the last node.
fn menus(link_from: fn(Int) -> Int?) -> Site {
  login = 100_000
  var site = Site { home: login }
  for screen in 0..login {
    submenus = List.filled_by(10, i => 10 * screen + 1 + i).filter(other => other < login)
    site.neighbors.push([if screen == 0 { login } else { (screen - 1) / 10 }] + submenus)
    if link_from(screen) is some(other) { site.neighbors[screen].push_unique(other) }
  }

  site.neighbors.push([0])
  site
}

fn section_of(screen: Int) -> Int {
  var section = screen
  while section > 10 { section = (section - 1) / 10 }
  section
}

fn outing(site: Site, rovers: [Rover], stranded: Int = 0) -> Outing {
  Outing { site, rovers, stranded, time_limit }
}

// A wide floor takes seconds to map, and far longer on a busy machine. So asking the stranded
// walker is judged against the same run without that. Searching its cellar each time would take
// minutes.
fn explore_wide_floor(title: Str, has_door: Bool) {
  usual = outing(floor_and_cellar(300, 300, has_door), [Rover {}; 2], stranded: 1)
  unasked = Outing { ..usual, asking: :unless_stranded, time_limit: 60s }
  mapping = unasked.time("{title}, if the walker there is never asked")
  Outing { ..usual, time_limit: max(time_limit, mapping * 3) }.time(title)
}

fn explore_with_stranded_walkers() {
  explore_wide_floor("a drop into a cellar", has_door: false)
  explore_wide_floor("a cellar door that's locked from below", has_door: true)

  // A narrow floor takes next to no time to map.
  two = [Rover {}; 2]
  drop = floor_and_cellar(45_000, 2, has_door: false)
  door = floor_and_cellar(45_000, 2, has_door: true)
  in_cellar = Set.of(List.filled_by(20, i => 90_000 + 505 * i))
  cliffs = Site { ..drop, cliffs: in_cellar }
  outing(cliffs, two, stranded: 1).time("a cellar with exits that are too dear")

  above = Site { ..door, chargers: Set.of([1]) }
  outing(above, two, stranded: 1).time("a charger above the cellar")
  short = [Rover { late_margin: 999_999 }, Rover {}]
  outing(above, short, stranded: 1).time("a walker in the cellar that's short of its margin")

  below = outing(Site { ..door, chargers: in_cellar }, [Rover { range: 40 }, Rover {}], stranded: 1)
  Outing { ..below, is_partial: true }.time("chargers that only reach part of the cellar")
  outing(corridor_and_tunnel(), [Rover {}; 3], stranded: 2)
    .time("another walker in the same tunnel")
}

fn explore_menus() {
  one = [Rover {}]
  linked = menus(screen => if screen > 10 { 0 } else { none })
  outing(linked, one).time("links to the main menu")
  outing(Site { ..linked, home: 0 }, one).time("a home at the main menu")
  outing(linked, [Rover { range: 200 }; 4]).time("four crawlers that recharge")

  locked_out = Site { ..linked, locked: Set.of([(0, linked.home)]) }
  outing(locked_out, one, stranded: 1).time("no way back to the login")

  by_section = menus(screen => if screen > 10 { section_of(screen) } else { none })
  outing(by_section, one).time("links to each section's menu")

  half_linked = menus(screen => if screen > 10 and screen % 2 == 0 { 0 } else { none })
  outing(half_linked, one).time("links on every other screen")
}

fn main() {
  explore_menus()
  explore_with_stranded_walkers()
}
