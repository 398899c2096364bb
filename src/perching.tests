import ./cave { Cave }
import ./drafting { bare_hall }
import ./geometry { Direction }
import ./level { Level }
import ./plans { corridor }

// How many steps it is from `start` to each cell that has room to fly.
fn steps_from(cave: Cave, start: Point) -> Map<Point, Int> {
  var steps = Map.of_pairs([(start, 0)]), edge: List<Point> = [start], distance = 0
  while not edge.is_empty() {
    distance += 1
    var beyond = List<Point>()
    for at in edge.flat_map(from => Direction.all.map(way => from.step(way))) {
      if cave.is_roomy(at) and not steps.has(at) {
        steps[at] = distance
        beyond.push(at)
      }
    }

    edge = beyond
  }

  steps
}

fn expect_fair_owls(plan: Plan, owls: [Point]) {
  (out, back) = (steps_from(plan.cave, plan.start), steps_from(plan.cave, plan.exit))
  expect Set.of(owls).size == owls.size and owls.all(at => out.has(at))
  expect owls.all(at => at.squared_distance(plan.start) >= 256)
  expect owls.all(at => at.squared_distance(plan.exit) >= 49)
  shortest = out.keys().filter(at => out[at] + back[at] == out[plan.exit])
  expect owls.is_empty()
    or owls.any(
      owl => shortest.any(at => owl.is_within(6, at) and plan.cave.has_clear_line(owl, at))
    )
}

type Extent = Int where 0 <= it <= 130
type Shallow = Int where 1 <= it <= 12

test "owls perch away from the start and the exit, and one is by a shortest way out" (
  width: Extent,
  height: Extent,
  depth: Shallow,
  seed: Int,
) {
  var rng = random.new(seed)
  level = Level.new(width, height, depth, edit rng)
  expect level.owls.size == [0, 1, 1, 2, 2, 3, 3, 4, 4, 4, 4, 4][depth - 1]
  expect_fair_owls(level.plan, level.owls)
}

test "there are fewer owls only if there's no room" (seed: Int) {
  (plan, count) = each((corridor(22, []), 0), (corridor(24, []), 2), (bare_hall(), 4))
  owls = perch_owls(plan, 4, random.new(seed))
  expect owls.size == count
  expect_fair_owls(plan, owls)
}
