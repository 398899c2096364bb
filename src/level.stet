// A cave that's ready to play: with a start, an exit, moths, owls, and a route that shows it can be
// done.
import random { Rng }
import ./bat { Energy, is_under_wing }
import ./cave { Cave, has_air_around }
import ./digging { Depth }
import ./geometry { Direction, Point, cells_between }
import ./routes { is_route }

// The route has to work for a bat that dawdles, and uses twice the energy that it needs to.
const energy_per_step = 2 * bat.ticks_per_cell

// Moths are spaced along the way so that one pays for the flight to the next, detour and all.
const longest_detour = 4
const moth_spacing = bat.moth_energy / energy_per_step - 2 * longest_detour

// Spare moths are scattered at random, and grow scarcer with depth.
const cells_per_spare_moth = 200

// Moths keep this far from the start and the exit. One inside the exit couldn't be eaten.
const clearance = 7

// Every second cave adds an owl, up to this many.
const max_owls = 4

// Owls begin at least this far from the start and the exit, and one this near to the way out.
const owl_start_gap = 16
const owl_exit_gap = 7
const guard_range = 6

// A cave that can't be finished is thrown away, and another is dug, up to this many in all.
const max_drafts = 10

// `route` lists each cell of one flight from the start to the exit. The player never sees it.
pub data Plan { cave: Cave, start: Point, exit: Point, moths: List<Point>, route: List<Point> }

pub type Level { pub readonly plan: Plan, pub readonly owls: List<Point> = [] }
  claim is_winnable(@plan)
  claim every at in @owls { is_fair_perch(@plan, at) }

// Makes a level of this size in cells, or of the smallest size if that's larger.
pub fn Level.new(width: Size, height: Size, depth: Depth, edit rng: Rng) -> Level {
  level = first_sound_draft(() => draft(width, height, depth, edit rng))
  Level { ..level, owls: perch_owls(level.plan, min(depth / 2, max_owls), rng) }
}

// The least energy with which a silent bat can fly the route at half speed.
pub fn Level.least_energy(self) -> Energy {
  claim every energy: Energy { is_enough(@plan, energy) == (energy >= result) }

  // A full stomach can waste a meal, but never one that the bat needs, since the level is winnable.
  var uneaten = copy @plan.moths, least = 0
  for step in 1..@plan.route.size {
    invariant uneaten == moths_left(@plan, step - 1)
    invariant every energy: Energy { lasts(@plan, energy, step - 1) == (energy >= least) }

    prove every energy: Energy {
      (energy_left(@plan, energy, step - 1) > energy_per_step)
        == (energy + net_gain(@plan, step - 1) > energy_per_step)
    } by {
      fullness_starves_no_bat(@plan, energy, step - 1)
    }

    meals = @plan.moths.size - uneaten.size
    least = max(least, step * energy_per_step - meals * bat.moth_energy + 1)
    uneaten.retain(moth => not bat.can_catch_from(@plan.route[step], @plan.cave, moth))
  }

  least
}

fn perch_owls(plan: Plan, count: Size, cave_rng: Rng) -> List<Point> {
  claim every at in result { is_fair_perch(plan, at) }

  if count == 0 { return [] }
  came_from = routes.explore(plan.cave, plan.start, _ => false)
  way_out = routes.shortest_path(came_from, plan.exit)
  perches = came_from.keys().filter(at => is_owl_perch(plan, at))
  posts = way_out.flat_map(step => step.square(guard_range).filter(at => {
    at.is_within(guard_range, step)
      and came_from.has(at)
      and is_owl_perch(plan, at)
      and plan.cave.has_clear_line(step, at)
  }))

  // Owls draw from a copy of the generator, so they make no difference to the caves that follow.
  var rng = copy cave_rng
  guards = rng.sample(posts, 1)
  guards + rng.sample(perches.filter(at => not guards.has(at)), count - guards.size)
}

fn is_owl_perch(plan: Plan, at: Point) -> Bool {
  claim result == is_fair_perch(plan, at)

  at.squared_distance(plan.start) >= owl_start_gap * owl_start_gap
    and at.squared_distance(plan.exit) >= owl_exit_gap * owl_exit_gap
    and plan.cave.is_roomy(at)
}

spec fn is_fair_perch(plan: Plan, at: Point) -> Bool {
  has_air_around(plan.cave, at)
    and is_at_least(16, at, plan.start)
    and is_at_least(7, at, plan.exit)
}

spec fn is_at_least(distance: Int, a: Point, b: Point) -> Bool {
  (a.x - b.x) * (a.x - b.x) + (a.y - b.y) * (a.y - b.y) >= distance * distance
}

// A bad draft mustn't panic. That would undo the key press, generator and all, so each later press
// would dig the same cave again, and the player could never go on.
fn first_sound_draft(next_draft: fn() -> Plan?) -> Level {
  for _ in 0..max_drafts {
    if next_draft() is some(plan) and Level.of(plan) is some(level) { return level }
  }

  last_resort
}

fn Level.of(take plan: Plan) -> Level? {
  claim (result is not none) == is_winnable(plan)

  if can_be_finished(plan) { Level { plan } } else { none }
}

// This is checked as the program is built.
const last_resort: Level = Level.of(bare_hall()) else panic("a bare hall can be crossed")

fn bare_hall() -> Plan {
  (width, height) = (digging.min_width, digging.min_height)
  var cave = Cave.solid(width, height)
  for at in cells_between(Point { x: 0, y: 0 }, Point { x: width, y: height }) { cave.dig(at) }
  (start, exit) = (Point { x: 4, y: height / 2 }, Point { x: width - 5, y: height / 2 })
  Plan { cave, start, exit, moths: [], route: cells_between(start, exit) }
}

// Digs a cave and plans a flight through it. Returns none if there's no room for an exit.
fn draft(width: Size, height: Size, depth: Depth, edit rng: Rng) -> Plan? {
  (cave, start) =
    digging.dig(max(width, digging.min_width), max(height, digging.min_height), depth, edit rng)
  came_from = routes.explore(cave, start, _ => false)
  reachable = came_from.keys()
  exit = try reachable.last_where(at => at.square(1).all(near => cave.is_roomy(near)))

  var moths = List<Point>(), route = List<Point>()
  for distance, at in routes.shortest_path(came_from, exit) {
    route.push(at)
    if distance > 0 and distance % moth_spacing == 0 and not at.is_within(clearance, exit) {
      moths.push(take_detour(edit route, cave, at, edit rng))
    }
  }

  perches =
    reachable.filter(at => not at.is_within(clearance, start) and not at.is_within(clearance, exit))
  spare_moths = perches.size / cells_per_spare_moth / depth.isqrt()
  for perch in rng.sample(perches, spare_moths) { moths.push_unique(perch) }

  Plan { cave, start, exit, moths, route }
}

// Adds a short trip out from `from` and back to the route, and returns the cell where it turns.
fn take_detour(edit route: List<Point>, cave: Cave, from: Point, edit rng: Rng) -> Point {
  way = Direction.all[rng.below(Direction.all.size)]
  var at = from
  while at.is_within(longest_detour - 1, from) and cave.is_roomy(at.step(way)) {
    at = at.step(way)
    route.push(at)
  }

  turn = at
  while at != from {
    at = at.step(way.opposite())
    route.push(at)
  }

  turn
}

// Whether the route leads from the start to the exit, a step at a time and never brushing rock, and
// passes near enough moths to keep the bat alive. It takes nothing about the digging on trust.
pub fn can_be_finished(plan: Plan) -> Bool {
  claim result == is_winnable(plan)

  if plan.start == plan.exit { return false }
  if plan.route.first() != some(plan.start) or plan.route.last() != some(plan.exit) { return false }
  if not plan.route.all(at => plan.cave.is_roomy(at)) { return false }
  if not plan.moths.all(at => plan.cave.is_roomy(at)) { return false }
  if plan.moths.any(moth => bat.can_catch_from(plan.start, plan.cave, moth)) { return false }

  // A bat can't save a moth for later. It eats each one as soon as it's in reach, hungry or not.
  var uneaten = copy plan.moths, energy = bat.starting_energy
  for step in 1..plan.route.size {
    invariant uneaten == moths_left(plan, step - 1)
    invariant energy == energy_left(plan, bat.starting_energy, step - 1)
    invariant lasts(plan, bat.starting_energy, step - 1)
    invariant every i in 1..step {
      any way in Direction.all { plan.route[i] == plan.route[i - 1].step(way) }
    }

    at = plan.route[step]
    energy -= energy_per_step
    if energy <= 0 { return false }
    if not Direction.all.any(way => at == plan.route[step - 1].step(way)) { return false }
    count_before = uneaten.size
    uneaten.retain(moth => not bat.can_catch_from(at, plan.cave, moth))
    energy = min(energy + (count_before - uneaten.size) * bat.moth_energy, bat.full_energy)
  }

  true
}

// The route leads to the exit with room to fly, and the energy that a run starts with is enough for
// it. Every moth is where a bat has room too, and none is in reach before the flight begins.
pub spec fn is_winnable(plan: Plan) -> Bool {
  has_air_around(plan.cave, plan.start)
    and plan.start != plan.exit
    and is_route(plan.cave, plan.start, plan.route)
    and plan.route[plan.route.size - 1] == plan.exit
    and (every moth in plan.moths { has_air_around(plan.cave, moth) })
    and (every moth in plan.moths { not is_under_wing(plan.start, plan.cave, moth) })
    and is_enough(plan, bat.starting_energy)
}

// A silent bat that begins with this energy can fly the whole route at half speed.
pub spec fn is_enough(plan: Plan, energy: Int) -> Bool { lasts(plan, energy, plan.route.size - 1) }

// It has more than enough for each of this many steps.
spec fn lasts(plan: Plan, energy: Int, steps: Int) -> Bool {
  every done in 0..steps { energy_left(plan, energy, done) > energy_per_step }
}

// The moths that a silent bat hasn't caught, after this many steps of the route.
pub spec fn moths_left(plan: Plan, steps: Int) -> [Point] {
  if steps <= 0 or steps >= plan.route.size { return plan.moths }
  moths_left(plan, steps - 1).filter(moth => not is_under_wing(plan.route[steps], plan.cave, moth))
}

// Its energy by then, if it began with `energy`, and has flown at half speed.
pub spec fn energy_left(plan: Plan, energy: Int, steps: Int) -> Int {
  if steps <= 0 { return energy }
  meals = moths_left(plan, steps - 1).size - moths_left(plan, steps).size
  unfed = energy_left(plan, energy, steps - 1) - energy_per_step
  min(unfed + meals * bat.moth_energy, bat.full_energy)
}

// What it would have gained or lost by then, if it could hold any amount.
spec fn net_gain(plan: Plan, steps: Int) -> Int {
  (plan.moths.size - moths_left(plan, steps).size) * bat.moth_energy - steps * energy_per_step
}

// A bat has either wasted no food, or has been full, and so is as well off as the bat that the
// level was checked for.
proof fn fullness_starves_no_bat(plan: Plan, energy: Int, steps: Int) {
  require steps >= 0
  claim energy_left(plan, energy, steps) <= energy + net_gain(plan, steps)
  claim energy_left(plan, energy, steps)
    >= min(energy + net_gain(plan, steps), energy_left(plan, bat.starting_energy, steps))

  if steps > 0 { fullness_starves_no_bat(plan, energy, steps - 1) }
}
