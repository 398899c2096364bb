// Drafts a plan: a dug cave with an exit, moths and a route. It's checked before it's played.
import random { Rng }
import ./bat
import ./cave { Cave }
import ./digging { Depth }
import ./geometry { Direction, Point, cells_between }
import ./plans { Plan, energy_per_step }
import ./routes

// Moths are spaced along the way so that one pays for the flight to the next, detour and all.
const longest_detour = 4
const moth_spacing = bat.moth_energy / energy_per_step - 2 * longest_detour

// Spare moths are scattered at random, and grow scarcer with depth.
const cells_per_spare_moth = 200

// Moths keep this far from the start and the exit. One inside the exit couldn't be eaten.
const clearance = 7

// Digs a cave and plans a flight through it. Returns none if there's no room for an exit.
pub fn draft(width: Size, height: Size, depth: Depth, edit rng: Rng) -> Plan? {
  (cave, start) =
    digging.dig(max(width, digging.min_width), max(height, digging.min_height), depth, edit rng)
  came_from = routes.explore(cave, start, _ => false)
  reachable = came_from.keys()
  exit = try reachable.last_where(at => at.square(1).all(near => cave.is_roomy(near)))

  var moths = List<Point>(), route = List<Point>()
  for distance, at in routes.shortest_path(came_from, exit) {
    route.push(at)
    if distance > 0 and distance % moth_spacing == 0 and not at.is_within(clearance, exit) {
      moths.push(take_detour(edit route, cave, at, edit rng))
    }
  }

  perches =
    reachable.filter(at => not at.is_within(clearance, start) and not at.is_within(clearance, exit))
  spare_moths = perches.size / cells_per_spare_moth / depth.isqrt()
  for perch in rng.sample(perches, spare_moths) { moths.push_unique(perch) }

  Plan { cave, start, exit, moths, route }
}

// Adds a short trip out from `from` and back to the route, and returns the cell where it turns.
fn take_detour(edit route: List<Point>, cave: Cave, from: Point, edit rng: Rng) -> Point {
  way = Direction.all[rng.below(Direction.all.size)]
  var at = from
  while at.is_within(longest_detour - 1, from) and cave.is_roomy(at.step(way)) {
    at = at.step(way)
    route.push(at)
  }

  turn = at
  while at != from {
    at = at.step(way.opposite())
    route.push(at)
  }

  turn
}

// A plan that needs no luck: an empty cave of the smallest size, crossed in a straight line.
pub fn bare_hall() -> Plan {
  (width, height) = (digging.min_width, digging.min_height)
  var cave = Cave.solid(width, height)
  for at in cells_between(Point { x: 0, y: 0 }, Point { x: width, y: height }) { cave.dig(at) }
  (start, exit) = (Point { x: 4, y: height / 2 }, Point { x: width - 5, y: height / 2 })
  Plan { cave, start, exit, moths: [], route: cells_between(start, exit) }
}
