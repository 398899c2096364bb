// Chooses where a cave's owls begin.
import random { Rng }
import ./cave { has_air_around }
import ./digging { Depth }
import ./geometry { Point }
import ./plans { Plan }
import ./routes

// Every second cave adds an owl, up to this many.
const max_owls = 4

// Owls begin at least this far from the start and the exit, and one this near to the way out.
const owl_start_gap = 16
const owl_exit_gap = 7
const guard_range = 6

pub fn owls_due(depth: Depth) -> Size { min(depth / 2, max_owls) }

// Returns fewer than `count` only if there's no room.
pub fn perch_owls(plan: Plan, count: Size, cave_rng: Rng) -> List<Point> {
  claim every at in result { is_fair_perch(plan, at) }

  if count == 0 { return [] }
  came_from = routes.explore(plan.cave, plan.start, _ => false)
  way_out = routes.shortest_path(came_from, plan.exit)
  perches = came_from.keys().filter(at => is_owl_perch(plan, at))
  posts = way_out.flat_map(step => step.square(guard_range).filter(at => {
    at.is_within(guard_range, step)
      and came_from.has(at)
      and is_owl_perch(plan, at)
      and plan.cave.has_clear_line(step, at)
  }))

  // Owls draw from a copy of the generator, so they make no difference to the caves that follow.
  var rng = copy cave_rng
  guards = rng.sample(posts, 1)
  guards + rng.sample(perches.filter(at => not guards.has(at)), count - guards.size)
}

fn is_owl_perch(plan: Plan, at: Point) -> Bool {
  claim result == is_fair_perch(plan, at)

  at.squared_distance(plan.start) >= owl_start_gap * owl_start_gap
    and at.squared_distance(plan.exit) >= owl_exit_gap * owl_exit_gap
    and plan.cave.is_roomy(at)
}

// The gaps are repeated on purpose, so that a slip in their constants fails the proof.
pub spec fn is_fair_perch(plan: Plan, at: Point) -> Bool {
  has_air_around(plan.cave, at)
    and is_at_least(16, at, plan.start)
    and is_at_least(7, at, plan.exit)
}

spec fn is_at_least(distance: Int, a: Point, b: Point) -> Bool {
  (a.x - b.x) * (a.x - b.x) + (a.y - b.y) * (a.y - b.y) >= distance * distance
}
