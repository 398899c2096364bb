// A cave that's ready to play: with a start, an exit, moths, owls, and a route that shows it can be
// done.
import random { Rng }
import ./bat
import ./cave { Cave, has_air_around }
import ./digging { Depth }
import ./geometry { Direction, Point, cells_between }
import ./plans { Plan, can_be_finished, energy_per_step, is_winnable }
import ./routes

// Moths are spaced along the way so that one pays for the flight to the next, detour and all.
const longest_detour = 4
const moth_spacing = bat.moth_energy / energy_per_step - 2 * longest_detour

// Spare moths are scattered at random, and grow scarcer with depth.
const cells_per_spare_moth = 200

// Moths keep this far from the start and the exit. One inside the exit couldn't be eaten.
const clearance = 7

// Every second cave adds an owl, up to this many.
const max_owls = 4

// Owls begin at least this far from the start and the exit, and one this near to the way out.
const owl_start_gap = 16
const owl_exit_gap = 7
const guard_range = 6

// A cave that can't be finished is thrown away, and another is dug, up to this many in all.
const max_drafts = 10

pub type Level { pub readonly plan: Plan, pub readonly owls: List<Point> = [] }
  claim is_winnable(@plan)
  claim every at in @owls { is_fair_perch(@plan, at) }

// Makes a level of this size in cells, or of the smallest size if that's larger.
pub fn Level.new(width: Size, height: Size, depth: Depth, edit rng: Rng) -> Level {
  level = first_sound_draft(() => draft(width, height, depth, edit rng))
  Level { ..level, owls: perch_owls(level.plan, min(depth / 2, max_owls), rng) }
}

fn perch_owls(plan: Plan, count: Size, cave_rng: Rng) -> List<Point> {
  claim every at in result { is_fair_perch(plan, at) }

  if count == 0 { return [] }
  came_from = routes.explore(plan.cave, plan.start, _ => false)
  way_out = routes.shortest_path(came_from, plan.exit)
  perches = came_from.keys().filter(at => is_owl_perch(plan, at))
  posts = way_out.flat_map(step => step.square(guard_range).filter(at => {
    at.is_within(guard_range, step)
      and came_from.has(at)
      and is_owl_perch(plan, at)
      and plan.cave.has_clear_line(step, at)
  }))

  // Owls draw from a copy of the generator, so they make no difference to the caves that follow.
  var rng = copy cave_rng
  guards = rng.sample(posts, 1)
  guards + rng.sample(perches.filter(at => not guards.has(at)), count - guards.size)
}

fn is_owl_perch(plan: Plan, at: Point) -> Bool {
  claim result == is_fair_perch(plan, at)

  at.squared_distance(plan.start) >= owl_start_gap * owl_start_gap
    and at.squared_distance(plan.exit) >= owl_exit_gap * owl_exit_gap
    and plan.cave.is_roomy(at)
}

spec fn is_fair_perch(plan: Plan, at: Point) -> Bool {
  has_air_around(plan.cave, at)
    and is_at_least(16, at, plan.start)
    and is_at_least(7, at, plan.exit)
}

spec fn is_at_least(distance: Int, a: Point, b: Point) -> Bool {
  (a.x - b.x) * (a.x - b.x) + (a.y - b.y) * (a.y - b.y) >= distance * distance
}

// A bad draft mustn't panic. That would undo the key press, generator and all, so each later press
// would dig the same cave again, and the player could never go on.
fn first_sound_draft(next_draft: fn() -> Plan?) -> Level {
  for _ in 0..max_drafts {
    if next_draft() is some(plan) and Level.of(plan) is some(level) { return level }
  }

  last_resort
}

fn Level.of(take plan: Plan) -> Level? {
  claim (result is not none) == is_winnable(plan)

  if can_be_finished(plan) { Level { plan } } else { none }
}

// This is checked as the program is built.
const last_resort: Level = Level.of(bare_hall()) else panic("a bare hall can be crossed")

fn bare_hall() -> Plan {
  (width, height) = (digging.min_width, digging.min_height)
  var cave = Cave.solid(width, height)
  for at in cells_between(Point { x: 0, y: 0 }, Point { x: width, y: height }) { cave.dig(at) }
  (start, exit) = (Point { x: 4, y: height / 2 }, Point { x: width - 5, y: height / 2 })
  Plan { cave, start, exit, moths: [], route: cells_between(start, exit) }
}

// Digs a cave and plans a flight through it. Returns none if there's no room for an exit.
fn draft(width: Size, height: Size, depth: Depth, edit rng: Rng) -> Plan? {
  (cave, start) =
    digging.dig(max(width, digging.min_width), max(height, digging.min_height), depth, edit rng)
  came_from = routes.explore(cave, start, _ => false)
  reachable = came_from.keys()
  exit = try reachable.last_where(at => at.square(1).all(near => cave.is_roomy(near)))

  var moths = List<Point>(), route = List<Point>()
  for distance, at in routes.shortest_path(came_from, exit) {
    route.push(at)
    if distance > 0 and distance % moth_spacing == 0 and not at.is_within(clearance, exit) {
      moths.push(take_detour(edit route, cave, at, edit rng))
    }
  }

  perches =
    reachable.filter(at => not at.is_within(clearance, start) and not at.is_within(clearance, exit))
  spare_moths = perches.size / cells_per_spare_moth / depth.isqrt()
  for perch in rng.sample(perches, spare_moths) { moths.push_unique(perch) }

  Plan { cave, start, exit, moths, route }
}

// Adds a short trip out from `from` and back to the route, and returns the cell where it turns.
fn take_detour(edit route: List<Point>, cave: Cave, from: Point, edit rng: Rng) -> Point {
  way = Direction.all[rng.below(Direction.all.size)]
  var at = from
  while at.is_within(longest_detour - 1, from) and cave.is_roomy(at.step(way)) {
    at = at.step(way)
    route.push(at)
  }

  turn = at
  while at != from {
    at = at.step(way.opposite())
    route.push(at)
  }

  turn
}
