// The plan of a cave, and the check that a bat which follows its route gets out.
import ./bat { is_under_wing }
import ./cave { Cave, has_air_around }
import ./geometry { Direction, Point }
import ./routes { is_route }

// The route has to work for a bat that dawdles, and uses twice the energy that it needs to.
pub const energy_per_step = 2 * bat.ticks_per_cell

// `route` lists each cell of one flight from the start to the exit. The player never sees it.
pub data Plan { cave: Cave, start: Point, exit: Point, moths: List<Point>, route: List<Point> }

// Whether the route leads from the start to the exit, a step at a time and never brushing rock, and
// passes near enough moths to keep the bat alive. It takes nothing about the digging on trust.
pub fn can_be_finished(plan: Plan) -> Bool {
  claim result == is_winnable(plan)

  if plan.start == plan.exit { return false }
  if plan.route.first() != some(plan.start) or plan.route.last() != some(plan.exit) { return false }
  if not plan.route.all(at => plan.cave.is_roomy(at)) { return false }
  if not plan.moths.all(at => plan.cave.is_roomy(at)) { return false }
  if plan.moths.any(moth => bat.can_eat_from(plan.start, plan.cave, moth)) { return false }

  // A bat can't save a moth for later. It eats each one as soon as it's in reach, hungry or not.
  var uneaten = copy plan.moths, energy = bat.starting_energy
  for step in 1..plan.route.size {
    invariant uneaten == moths_left(plan, step - 1)
    invariant energy == energy_left(plan, bat.starting_energy, step - 1)
    invariant lasts(plan, bat.starting_energy, step - 1)
    invariant every i in 1..step {
      any way in Direction.all { plan.route[i] == plan.route[i - 1].step(way) }
    }

    at = plan.route[step]
    energy -= energy_per_step
    if energy <= 0 { return false }
    if not Direction.all.any(way => at == plan.route[step - 1].step(way)) { return false }
    count_before = uneaten.size
    uneaten.retain(moth => not bat.can_eat_from(at, plan.cave, moth))
    energy = min(energy + (count_before - uneaten.size) * bat.moth_energy, bat.full_energy)
  }

  true
}

// The route leads to the exit with room to fly, and the energy that a run starts with is enough for
// it. Every moth is where a bat has room too, and none is in reach before the flight begins.
pub spec fn is_winnable(plan: Plan) -> Bool {
  has_air_around(plan.cave, plan.start)
    and plan.start != plan.exit
    and is_route(plan.cave, plan.start, plan.route)
    and plan.route[plan.route.size - 1] == plan.exit
    and (every moth in plan.moths { has_air_around(plan.cave, moth) })
    and (every moth in plan.moths { not is_under_wing(plan.start, plan.cave, moth) })
    and is_enough(plan, bat.starting_energy)
}

// A silent bat that begins with this energy can fly the whole route at half speed.
pub spec fn is_enough(plan: Plan, energy: Int) -> Bool { lasts(plan, energy, plan.route.size - 1) }

// It has more than enough for each of this many steps.
pub spec fn lasts(plan: Plan, energy: Int, steps: Int) -> Bool {
  every done in 0..steps { energy_left(plan, energy, done) > energy_per_step }
}

// The moths that a silent bat hasn't eaten, after this many steps of the route.
pub spec fn moths_left(plan: Plan, steps: Int) -> [Point] {
  if steps <= 0 or steps >= plan.route.size { return plan.moths }
  moths_left(plan, steps - 1).filter(moth => not is_under_wing(plan.route[steps], plan.cave, moth))
}

// Its energy by then, if it began with `energy`, and has flown at half speed.
pub spec fn energy_left(plan: Plan, energy: Int, steps: Int) -> Int {
  if steps <= 0 { return energy }
  meals = moths_left(plan, steps - 1).size - moths_left(plan, steps).size
  unfed = energy_left(plan, energy, steps - 1) - energy_per_step
  min(unfed + meals * bat.moth_energy, bat.full_energy)
}
