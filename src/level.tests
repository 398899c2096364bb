import ./flights { levels_of }
import ./plans { corridor }

// A fixture. Only this file can make a Level from a given plan.
pub fn level_of(plan: Plan) -> Level { Level.of(plan) else panic("it can't be finished") }

type Extent = Int where 0 <= it <= 130

// Expects the first draft to be played, since a later one would hide a fault in the digging.
fn plan_of(width: Size, height: Size, depth: Depth, seed: Int) -> Plan {
  var rng = random.new(seed), same_rng = random.new(seed)
  plan = Level.new(width, height, depth, edit rng).plan
  expect draft(width, height, depth, edit same_rng) == some(plan)
  plan
}

test "a level of any size has a far exit, and moths that can all be reached" (
  width: Extent,
  height: Extent,
  depth: Depth,
  seed: Int,
) {
  plan = plan_of(width, height, depth, seed)
  expect (plan.cave.width, plan.cave.height) == (max(width, 48), max(height, 40))
  expect plan.route.size > 25

  // A run's first 25 seconds are enough for 93 steps at half speed.
  expect not plan.moths.is_empty() or plan.route.size - 1 <= 93
  reachable = routes.explore(plan.cave, plan.start, _ => false)
  expect plan.moths.all(at => reachable.has(at) and not at.is_within(2, plan.exit))
}

test "a cave that's short enough to need no moth may have none" {
  plan = levels_of(1348, 12, 48, 40)[11].plan
  expect plan.moths.is_empty() and plan != bare_hall() and can_be_finished(plan)
}

test "every chamber is joined to the rest" (depth: Depth, seed: Int) {
  plan = plan_of(96, 60, depth, seed)
  plots = routes.explore(plan.cave, plan.start, _ => false).keys().map(at => (at.x / 24, at.y / 20))
  expect Set.of(plots).size == 12
}

test "a draft that has no exit or can't be finished is thrown away, and the next is played" {
  var drafts: List<Plan?> = [none, corridor(94, []), corridor(20, []), corridor(30, [])]
  expect first_sound_draft(() => drafts.remove(0)).plan == corridor(20, [])
  expect drafts.size == 1
}

test "if every draft is bad, the bat still gets a cave" {
  plan = first_sound_draft(() => corridor(94, [])).plan
  expect plan == bare_hall() and can_be_finished(plan)
}

// How many steps it is from `start` to each cell that has room to fly.
fn steps_from(cave: Cave, start: Point) -> Map<Point, Int> {
  var steps = Map.of_pairs([(start, 0)]), edge: List<Point> = [start], distance = 0
  while not edge.is_empty() {
    distance += 1
    var beyond = List<Point>()
    for at in edge.flat_map(from => Direction.all.map(way => from.step(way))) {
      if cave.is_roomy(at) and not steps.has(at) {
        steps[at] = distance
        beyond.push(at)
      }
    }

    edge = beyond
  }

  steps
}

fn expect_fair_owls(plan: Plan, owls: [Point]) {
  (out, back) = (steps_from(plan.cave, plan.start), steps_from(plan.cave, plan.exit))
  expect Set.of(owls).size == owls.size and owls.all(at => out.has(at))
  expect owls.all(at => at.squared_distance(plan.start) >= 256)
  expect owls.all(at => at.squared_distance(plan.exit) >= 49)
  shortest = out.keys().filter(at => out[at] + back[at] == out[plan.exit])
  expect owls.is_empty()
    or owls.any(
      owl => shortest.any(at => owl.is_within(6, at) and plan.cave.has_clear_line(owl, at))
    )
}

type Shallow = Int where 1 <= it <= 12

test "owls perch away from the start and the exit, and one is by a shortest way out" (
  width: Extent,
  height: Extent,
  depth: Shallow,
  seed: Int,
) {
  var rng = random.new(seed)
  level = Level.new(width, height, depth, edit rng)
  expect level.owls.size == [0, 1, 1, 2, 2, 3, 3, 4, 4, 4, 4, 4][depth - 1]
  expect_fair_owls(level.plan, level.owls)
}

test "there are fewer owls only if there's no room" (seed: Int) {
  (plan, count) = each((corridor(22, []), 0), (corridor(24, []), 2), (bare_hall(), 4))
  owls = perch_owls(plan, 4, random.new(seed))
  expect owls.size == count
  expect_fair_owls(plan, owls)
}

fn checksum(cells: [Point]) -> Int { cells.sum(at => at.x + 80 * at.y) }

// Players come back to a seed for its caves, so a change to any of these numbers is a bug.
test "seed 3 gives the air, exits, moths and owls that it always has" {
  levels = levels_of(3, 20)
  grid = cells_between(Point { x: 0, y: 0 }, Point { x: 79, y: 45 })
  for (depth, air, exit, moths, owl_count, owls) in [
    (1, 4084642, 3036, 12747, 0, 0),
    (2, 3589661, 2634, 18553, 1, 1716),
    (3, 3321035, 2634, 17804, 1, 2934),
    (4, 3246286, 2872, 7202, 2, 2654),
    (5, 2390907, 2873, 6049, 2, 4349),
    (6, 2783112, 2550, 7849, 3, 8448),
    (7, 2661786, 2628, 7629, 3, 6315),
    (8, 2705056, 873, 11982, 4, 10010),
    (9, 2794951, 2954, 9979, 4, 6392),
    (20, 2563410, 711, 3633, 4, 9315),
  ] {
    level = levels[depth - 1]
    expect checksum(grid.filter(at => level.plan.cave.is_open(at))) == air
    expect checksum([level.plan.exit]) == exit and checksum(level.plan.moths) == moths
    expect level.owls.size == owl_count and checksum(level.owls) == owls
  }
}
