// The rock and the air of one cave, and which straight lines run clear of the rock.
import ./geometry { Point, is_a_step_nearer }

// Everything outside the grid is rock.
pub type Cave { pub readonly width: Size, pub readonly height: Size, is_air: List<Bool> }
  claim @is_air.size == @width * @height

pub fn Cave.solid(width: Size, height: Size) -> Cave {
  Cave { width, height, is_air: List.filled(width * height, false) }
}

pub fn Cave.is_open(self, at: Point) -> Bool {
  0 <= at.x < @width and 0 <= at.y < @height and @is_air[at.y * @width + at.x]
}

// Turns a cell to air, unless it's in the outermost ring of cells. Those stay rock, so that every
// wall that an echo can show is on the screen.
pub fn Cave.dig(edit self, at: Point) {
  if 0 < at.x < @width - 1 and 0 < at.y < @height - 1 { @is_air[at.y * @width + at.x] = true }
}

pub fn Cave.fill(edit self, at: Point) {
  if @is_open(at) { @is_air[at.y * @width + at.x] = false }
}

// Whether there's room to spread a pair of wings: the cell and all eight around it are air.
pub fn Cave.is_roomy(self, at: Point) -> Bool {
  claim result == has_air_around(self, at)

  if not @is_open(at) { return false }
  for y in at.y - 1..at.y + 2 {
    for x in at.x - 1..at.x + 2 {
      if not @is_open(Point { x, y }) { return false }
    }
  }

  true
}

pub spec fn has_air_around(cave: Cave, at: Point) -> Bool {
  cave.is_open(at) and every y in at.y - 1..at.y + 2 {
    every x in at.x - 1..at.x + 2 { cave.is_open(Point { x, y }) }
  }
}

// Whether the straight line between the centers of two cells meets only air. Grazing a corner
// counts as meeting a cell, so nothing slips between two rocks that touch diagonally.
pub fn Cave.has_clear_line(self, from: Point, to: Point) -> Bool {
  claim result == is_unobstructed(self, from, to)

  across = (to.x - from.x).abs()
  down = (to.y - from.y).abs()
  var first_row = 0

  // In each column, the line meets one run of rows, which starts no earlier than the last run did.
  for column in 0..across + 1 {
    invariant first_row == 0 or 2 * (column * down - (first_row - 1) * across) > across + down
    invariant every cell: Point {
      if line_meets(from, to, cell) and (cell.x - from.x).abs() < column { @is_open(cell) }
    }

    while 2 * (column * down - first_row * across) > across + down { first_row += 1 }
    var row = first_row
    while row <= down and 2 * (row * across - column * down) <= across + down {
      invariant every cell: Point {
        if line_meets(from, to, cell)
            and (cell.x - from.x).abs() == column
            and (cell.y - from.y).abs() < row {
          @is_open(cell)
        }
      }

      met = toward(from, to, column, row)
      prove line_meets(from, to, met)
      if not @is_open(met) { return false }
      row += 1
    }
  }

  true
}

// The cell that's this many columns and rows away from `from`, on the side where `to` is.
fn toward(from: Point, to: Point, columns: Int, rows: Int) -> Point {
  from.offset(
    if to.x < from.x { -columns } else { columns },
    if to.y < from.y { -rows } else { rows },
  )
}

pub spec fn is_unobstructed(cave: Cave, from: Point, to: Point) -> Bool {
  every cell: Point {
    if line_meets(from, to, cell) { cave.is_open(cell) }
  }
}

// The next cell on the way from `at` to `goal`, along the straight line that joins it to `start`.
// It shares a side with `at`, and the line meets it.
pub fn next_on_line(goal: Point, start: Point, at: Point) -> Point {
  claim if at != goal { is_a_step_nearer(at, result, goal) }
  claim if line_meets(goal, start, at) { line_meets(goal, start, result) }

  across = at.offset((goal.x - at.x).sign(), 0)
  down = at.offset(0, (goal.y - at.y).sign())
  if across == at { return down }
  if down == at { return across }
  if drift(goal, start, across) <= drift(goal, start, down) { across } else { down }
}

// How far a cell is to either side of a line, times the line's length.
fn drift(from: Point, to: Point, cell: Point) -> Int {
  ((cell.x - from.x) * (to.y - from.y) - (cell.y - from.y) * (to.x - from.x)).abs()
}

// A line meets a cell's square if the cell is between its ends, and the square's corners aren't all
// on one side of it.
pub spec fn line_meets(from: Point, to: Point, cell: Point) -> Bool {
  side = (cell.x - from.x) * (to.y - from.y) - (cell.y - from.y) * (to.x - from.x)
  min(from.x, to.x) <= cell.x <= max(from.x, to.x)
    and min(from.y, to.y) <= cell.y <= max(from.y, to.y)
    and 2 * side.abs() <= (to.x - from.x).abs() + (to.y - from.y).abs()
}
