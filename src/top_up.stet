// How much energy a bat needs to begin a level with. One that arrives with less is topped up.
import ./bat { Energy }
import ./level { Level }
import ./plans { Plan, energy_left, energy_per_step, is_enough, lasts, moths_left }

// The least energy with which a silent bat can fly the route at half speed.
pub fn least_energy(level: Level) -> Energy {
  claim every energy: Energy { is_enough(level.plan, energy) == (energy >= result) }

  // A full stomach can waste a meal, but never one that the bat needs, since the level is winnable.
  plan = level.plan
  var uneaten = copy plan.moths, least = 0
  for step in 1..plan.route.size {
    invariant uneaten == moths_left(plan, step - 1)
    invariant every energy: Energy { lasts(plan, energy, step - 1) == (energy >= least) }

    prove every energy: Energy {
      (energy_left(plan, energy, step - 1) > energy_per_step)
        == (energy + net_gain(plan, step - 1) > energy_per_step)
    } by {
      fullness_starves_no_bat(plan, energy, step - 1)
    }

    meals = plan.moths.size - uneaten.size
    least = max(least, step * energy_per_step - meals * bat.moth_energy + 1)
    uneaten.retain(moth => not bat.can_eat_from(plan.route[step], plan.cave, moth))
  }

  least
}

// What the bat would have gained or lost after this many steps, if it could hold any amount.
spec fn net_gain(plan: Plan, steps: Int) -> Int {
  (plan.moths.size - moths_left(plan, steps).size) * bat.moth_energy - steps * energy_per_step
}

// A bat has either wasted no food, or has been full, and so is as well off as the bat that the
// level was checked for.
proof fn fullness_starves_no_bat(plan: Plan, energy: Int, steps: Int) {
  require steps >= 0
  claim energy_left(plan, energy, steps) <= energy + net_gain(plan, steps)
  claim energy_left(plan, energy, steps)
    >= min(energy + net_gain(plan, steps), energy_left(plan, bat.starting_energy, steps))

  if steps > 0 { fullness_starves_no_bat(plan, energy, steps - 1) }
}
