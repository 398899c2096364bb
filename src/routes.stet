// Finds the routes along which a bat has room to fly.
import ./cave { Cave }
import ./geometry { Direction, Point }

// Maps each cell that a bat has room to fly to, nearest first, to the cell before it on the way.
// A route may end at a cell that `is_end` picks, but doesn't go on from there.
pub fn explore(cave: Cave, start: Point, is_end: fn(Point) -> Bool) -> Map<Point, Point?> {
  var came_from = Map<Point, Point?>(), waiting = Deque<Point>()
  came_from[start] = none
  waiting.push_back(start)
  while waiting.pop_front() is some(at) {
    if is_end(at) { continue }
    for way in Direction.all {
      next = at.step(way)
      if not came_from.has(next) and cave.is_roomy(next) {
        came_from[next] = at
        waiting.push_back(next)
      }
    }
  }

  came_from
}

pub fn shortest_path(came_from: Map<Point, Point?>, end: Point) -> List<Point> {
  var backward: List<Point> = [end]
  while came_from[backward[backward.size - 1]] is some(earlier) { backward.push(earlier) }
  backward.reversed()
}
