import ./flights { levels_of }
import ./level { Level }
import ./plans { can_be_finished }

type Extent = Int where 0 <= it <= 130

// Expects the first draft to be played, since a later one would hide a fault in the digging.
fn plan_of(width: Size, height: Size, depth: Depth, seed: Int) -> Plan {
  var rng = random.new(seed), same_rng = random.new(seed)
  plan = Level.new(width, height, depth, edit rng).plan
  expect draft(width, height, depth, edit same_rng) == some(plan)
  plan
}

test "a level of any size has a far exit, and moths that can all be reached" (
  width: Extent,
  height: Extent,
  depth: Depth,
  seed: Int,
) {
  plan = plan_of(width, height, depth, seed)
  expect (plan.cave.width, plan.cave.height) == (max(width, 48), max(height, 40))
  expect plan.route.size > 25

  // A run's first 25 seconds are enough for 93 steps at half speed.
  expect not plan.moths.is_empty() or plan.route.size - 1 <= 93
  reachable = routes.explore(plan.cave, plan.start, _ => false)
  expect plan.moths.all(at => reachable.has(at) and not at.is_within(2, plan.exit))
}

test "a cave that's short enough to need no moth may have none" {
  plan = levels_of(1348, 12, 48, 40)[11].plan
  expect plan.moths.is_empty() and plan != bare_hall() and can_be_finished(plan)
}

test "every chamber is joined to the rest" (depth: Depth, seed: Int) {
  plan = plan_of(96, 60, depth, seed)
  plots = routes.explore(plan.cave, plan.start, _ => false).keys().map(at => (at.x / 24, at.y / 20))
  expect Set.of(plots).size == 12
}
