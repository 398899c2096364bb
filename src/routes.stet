// Finds the routes along which a bat has room to fly.
import ./cave { Cave, has_air_around }
import ./geometry { Direction, Point }

// Maps each cell that a bat has room to fly to, nearest first, to the cell before it on the way.
// A route may end at a cell that `is_end` picks, but doesn't go on from there.
pub fn explore(cave: Cave, start: Point, is_end: fn(Point) -> Bool) -> Map<Point, Point?> {
  claim result.has(start)
  claim every at: Point {
    if result.has(at) { is_end(at) or has_neighbors(result, cave, at) }
  }

  var came_from = Map<Point, Point?>(), waiting = Deque<Point>()
  came_from[start] = none
  waiting.push_back(start)
  while waiting.pop_front() is some(at) {
    invariant came_from.has(start)
    invariant every cell: Point {
      if came_from.has(cell) {
        (any later in waiting { later == cell })
          or is_end(cell)
          or has_neighbors(came_from, cave, cell)
      }
    }

    if is_end(at) { continue }
    for done, way in Direction.all {
      invariant every cell: Point {
        if came_from.has(cell) and cell != at {
          (any later in waiting { later == cell })
            or is_end(cell)
            or has_neighbors(came_from, cave, cell)
        }
      }

      invariant every tried in Direction.all[..done] {
        if has_air_around(cave, at.step(tried)) { came_from.has(at.step(tried)) }
      }

      next = at.step(way)
      if not came_from.has(next) and cave.is_roomy(next) {
        came_from[next] = at
        waiting.push_back(next)
      }
    }
  }

  came_from
}

pub fn shortest_path(came_from: Map<Point, Point?>, end: Point) -> List<Point> {
  var backward: List<Point> = [end]
  while came_from[backward[backward.size - 1]] is some(earlier) { backward.push(earlier) }
  backward.reversed()
}

spec fn has_neighbors(cells: Map<Point, Point?>, cave: Cave, at: Point) -> Bool {
  every way in Direction.all {
    if has_air_around(cave, at.step(way)) { cells.has(at.step(way)) }
  }
}

// Whether these cells lead on from `start` a step at a time, with room to fly in each.
pub spec fn is_route(cave: Cave, start: Point, route: [Point]) -> Bool {
  route.size > 0 and route[0] == start and every i in 1..route.size {
    has_air_around(cave, route[i])
      and any way in Direction.all { route[i] == route[i - 1].step(way) }
  }
}

// No route leaves a set of cells that has all of its own neighbors.
pub proof fn stays_inside(cave: Cave, cells: Map<Point, Point?>, start: Point, route: [Point]) {
  require is_route(cave, start, route), cells.has(start)
  require every at: Point {
    if cells.has(at) { has_neighbors(cells, cave, at) }
  }

  claim cells.has(route[route.size - 1])

  if route.size > 1 { stays_inside(cave, cells, start, route[..route.size - 1]) }
}
