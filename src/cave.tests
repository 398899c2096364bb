import ./sketch { cave_of, place_of, room }

const hall = """
  ###########
  #.........#
  #.a..#..b.#
  #.........#
  #.......c.#
  ###########
  """

test "a pillar blocks the line behind it, and no other" {
  cave = cave_of(hall)
  expect not cave.has_clear_line(place_of(hall, 'a'), place_of(hall, 'b'))
  expect cave.has_clear_line(place_of(hall, 'a'), place_of(hall, 'c'))
}

test "no line slips between rocks that touch at a corner" {
  drawing = """
    ####
    #a##
    ##b#
    ####
    """
  expect not cave_of(drawing).has_clear_line(place_of(drawing, 'a'), place_of(drawing, 'b'))
}

test "the edge and all beyond it stay rock" {
  expect not room(5, 5).is_open(Point { x: each(-1, 0, 4, 5), y: 2 })
  expect not room(5, 5).is_open(Point { x: 2, y: each(-1, 0, 4, 5) })
}

test "a roomy cell has no rock beside it" {
  expect cave_of(hall).is_roomy(place_of(hall, 'a'))
  expect not cave_of(hall).is_roomy(place_of(hall, 'c'))
  expect not cave_of(hall).is_roomy(Point { x: 4, y: 3 })
}

// Walks the line in steps so fine that they land on every edge and corner that it crosses.
fn passes_over(from: Point, to: Point, cell: Point) -> Bool {
  steps = 2 * max((to.x - from.x).abs(), 1) * max((to.y - from.y).abs(), 1)
  for step in 0..=steps {
    x = (from.x - cell.x) * steps + (to.x - from.x) * step
    y = (from.y - cell.y) * steps + (to.y - from.y) * step
    if 2 * x.abs() <= steps and 2 * y.abs() <= steps { return true }
  }

  false
}

type Inside = Int where 1 <= it <= 10
type Spot { x: Inside, y: Inside }

fn Spot.point(self) -> Point { Point { x: @x, y: @y } }

test "a line is blocked just when a walk along it hits a rock" (
  a: Spot,
  b: Spot,
  spots: List<Spot>,
) {
  rocks = spots.map(spot => spot.point())
  is_blocked = rocks.any(rock => passes_over(a.point(), b.point(), rock))
  expect room(12, 12, rocks).has_clear_line(a.point(), b.point()) == not is_blocked
}
