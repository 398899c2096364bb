import ./flights { levels_of }
import ./geometry { cells_between }
import ./plans { corridor }

// A fixture. Only this file can make a Level from a given plan.
pub fn level_of(plan: Plan) -> Level { Level.of(plan) else panic("it can't be finished") }

test "a draft that has no exit or can't be finished is thrown away, and the next is played" {
  var drafts: List<Plan?> = [none, corridor(94, []), corridor(20, []), corridor(30, [])]
  expect first_winnable_draft(() => drafts.remove(0)).plan == corridor(20, [])
  expect drafts.size == 1
}

test "if every draft is bad, the bat still gets a cave" {
  plan = first_winnable_draft(() => corridor(94, [])).plan
  expect plan == bare_hall() and can_be_finished(plan)
}

fn checksum(cells: [Point]) -> Int { cells.sum(at => at.x + 80 * at.y) }

// Players come back to a seed for its caves, so a change to any of these numbers is a bug.
test "seed 3 gives the air, exits, moths and owls that it always has" {
  levels = levels_of(3, 20)
  grid = cells_between(Point { x: 0, y: 0 }, Point { x: 79, y: 45 })
  for (depth, air, exit, moths, owl_count, owls) in [
    (1, 4084642, 3036, 12747, 0, 0),
    (2, 3589661, 2634, 18553, 1, 1716),
    (3, 3321035, 2634, 17804, 1, 2934),
    (4, 3246286, 2872, 7202, 2, 2654),
    (5, 2390907, 2873, 6049, 2, 4349),
    (6, 2783112, 2550, 7849, 3, 8448),
    (7, 2661786, 2628, 7629, 3, 6315),
    (8, 2705056, 873, 11982, 4, 10010),
    (9, 2794951, 2954, 9979, 4, 6392),
    (20, 2563410, 711, 3633, 4, 9315),
  ] {
    level = levels[depth - 1]
    expect checksum(grid.filter(at => level.plan.cave.is_open(at))) == air
    expect checksum([level.plan.exit]) == exit and checksum(level.plan.moths) == moths
    expect level.owls.size == owl_count and checksum(level.owls) == owls
  }
}
