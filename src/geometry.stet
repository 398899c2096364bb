// Places and directions. A cave is a grid of square cells, with (0, 0) at the top left.

pub data Point { x: Int, y: Int }

pub table Direction | dx: Int | dy: Int {
  up                | 0       | -1
  down              | 0       | 1
  left              | -1      | 0
  right             | 1       | 0
}

pub fn Direction.opposite(self) -> Direction {
  match self {
    :up => :down
    :down => :up
    :left => :right
    :right => :left
  }
}

pub fn Point.offset(self, dx: Int, dy: Int) -> Point { Point { x: @x + dx, y: @y + dy } }

pub fn Point.step(self, direction: Direction) -> Point { @offset(direction.dx, direction.dy) }

// Distances are compared as squares, which keeps them exact.
pub fn Point.squared_distance(self, other: Point) -> Int {
  (@x - other.x) * (@x - other.x) + (@y - other.y) * (@y - other.y)
}

pub fn Point.is_within(self, distance: Int, other: Point) -> Bool {
  claim result == is_no_farther(distance, self, other)

  @squared_distance(other) <= distance * distance
}

pub spec fn is_no_farther(distance: Int, a: Point, b: Point) -> Bool {
  (a.x - b.x) * (a.x - b.x) + (a.y - b.y) * (a.y - b.y) <= distance * distance
}

// Whether two cells are the same, or share a side.
pub spec fn is_within_a_step(a: Point, b: Point) -> Bool {
  (a.x - b.x).abs() + (a.y - b.y).abs() <= 1
}

// Whether `to` shares a side with `from`, and is nearer to the goal.
pub spec fn is_a_step_nearer(from: Point, to: Point, goal: Point) -> Bool {
  is_within_a_step(from, to)
    and (goal.x - to.x).abs() + (goal.y - to.y).abs()
      < (goal.x - from.x).abs() + (goal.y - from.y).abs()
}

pub proof fn a_step_adds_a_cell(distance: Int, from: Point, to: Point, center: Point) {
  require distance >= 0, is_within_a_step(from, to), is_no_farther(distance, to, center)

  claim is_no_farther(distance + 1, from, center)

  prove (to.x - center.x).abs() <= distance
  prove (to.y - center.y).abs() <= distance

  if from.x == to.x {
    prove is_no_farther(distance + 1, from, center) by { cases from.y - to.y }
  } else {
    prove is_no_farther(distance + 1, from, center) by { cases from.x - to.x }
  }
}

// The cells of a rectangle, including both of these corners.
pub fn cells_between(top_left: Point, bottom_right: Point) -> List<Point> {
  var cells = List<Point>()
  for y in top_left.y..=bottom_right.y {
    for x in top_left.x..=bottom_right.x { cells.push(Point { x, y }) }
  }

  cells
}

pub fn Point.square(self, radius: Int) -> List<Point> {
  cells_between(@offset(-radius, -radius), @offset(radius, radius))
}

expect Point { x: 1, y: 1 }.square(2).size == 25
expect Point { x: 1, y: 1 }.step(:up) == Point { x: 1, y: 0 }
expect Point { x: 1, y: 1 }.is_within(5, Point { x: 4, y: -3 })
expect not Point { x: 1, y: 1 }.is_within(5, Point { x: 6, y: 2 })
expect Direction.all.map(way => way.opposite()) == [:down, :up, :right, :left]
